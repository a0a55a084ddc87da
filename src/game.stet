// The player's progress through one puzzle. This knows nothing about the screen.
import ./puzzle { Puzzle }
import ./record { Record }
import ./rings { Position }

// The puzzle's first `dated` beams have been dated.
pub type Game {
  pub readonly puzzle: Puzzle,
  pub readonly dated: Size = 0,
  pub readonly mistakes: Size = 0,
  pub readonly is_won: Bool = false,
}
  claim @dated <= @puzzle.beams.size
  claim if @is_won { @dated == @puzzle.beams.size }

pub fn Game.new(take puzzle: Puzzle) -> Game {
  claim result.puzzle == old puzzle
  claim result.dated == 0 and result.mistakes == 0 and not result.is_won

  Game { puzzle }
}

pub fn Game.record(self) -> read Record { @puzzle.records[@dated] }

pub fn Game.is_dated(self, beam: Size) -> Bool { beam < @dated }

pub fn Game.is_shed_empty(self) -> Bool { @dated == @puzzle.beams.size }

// Returns whether the date was accepted. Too short an overlap is refused whether it's right or not,
// so it isn't a mistake.
pub fn Game.date(edit self, beam: Size, position: Position) -> Bool {
  require @dated <= beam < @puzzle.beams.size

  // A wrong date is never accepted, and a right one that overlaps enough is never refused.
  claim result
    == (position == @puzzle.beams[beam].truth
      and (old self).record().overlaps_enough(@puzzle.beams[beam].rings, position))

  // What's accepted is that beam alone, and it outscored every other position.
  claim if result {
    beam == old @dated
      and @dated == beam + 1
      and (old self).record().outscores_all(@puzzle.beams[beam].rings, position)
  }

  // The record grows by that beam's rings, and keeps the years that it had.
  claim if result {
    @record().first_year() < (old self).record().first_year()
      and @record().adds_to((old self).record(), @puzzle.beams[beam].rings, position)
  }

  // A wrong date is one mistake if it overlaps enough, and nothing else is.
  claim @mistakes == old @mistakes + if (old self).is_mistake(beam, position) { 1 } else { 0 }

  // She's never blamed for a true date, even one that she tries too early.
  claim if position == @puzzle.beams[beam].truth { @mistakes == old @mistakes }

  // With fewer than twenty rings on the record, a date is neither accepted nor held against her.
  claim if (old self).record().shared_rings(@puzzle.beams[beam].rings, position) < 20 {
    not result and @mistakes == old @mistakes
  }

  // Nor is she blamed for a beam that lies unmarked on the record's twentieth year.
  claim if position.gap is none and position.bark_year == (old self).record().first_year() + 19 {
    @mistakes == old @mistakes
  }

  claim if not result { @dated == old @dated }
  claim @puzzle == old @puzzle and @is_won == old @is_won

  if not @record().overlaps_enough(@puzzle.beams[beam].rings, position) { return false }
  if position != @puzzle.beams[beam].truth {
    @mistakes += 1
    return false
  }

  @dated += 1
  true
}

pub spec fn Game.is_mistake(self, beam: Size, position: Position) -> Bool {
  beam < @puzzle.beams.size
    and position != @puzzle.beams[beam].truth
    and @record().overlaps_enough(@puzzle.beams[beam].rings, position)
}

// Returns whether that's when the oldest barn was built. Nobody can know until the shed is empty.
pub fn Game.name_year(edit self, year: Int) -> Bool {
  require @is_shed_empty() and not @is_won
  claim result == @is_won
  claim @is_won
    == (@puzzle.beams.any(beam => beam.source.is_barn and beam.truth.bark_year == year)
      and @puzzle.beams.all(beam => not beam.source.is_barn or beam.truth.bark_year >= year))
  claim @mistakes == old @mistakes + if @is_won { 0 } else { 1 }
  claim @puzzle == old @puzzle and @dated == old @dated

  if year == @puzzle.barn_year() { @is_won = true } else { @mistakes += 1 }
  @is_won
}

// While beams are left, one of them has a true match on the record that `date` accepts.
pub proof fn the_player_is_never_stuck(game: Game) {
  require not game.is_shed_empty()

  spec next = game.puzzle.beams[game.dated]
  claim game.record().allows(next.rings, next.truth)
    and game.record().overlaps_enough(next.rings, next.truth)
}
