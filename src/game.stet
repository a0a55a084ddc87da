// The player's progress through one puzzle. This knows nothing about the screen.
import ./puzzle { Puzzle }
import ./record { Record, Verdict, min_overlap }
import ./rings { Position }

// A date that she has tried for a beam.
pub data Guess { beam: Size, position: Position }

// How many second opinions she has in each valley, at master level.
pub const max_opinions = 5

// A date that she asked about, when this many beams were dated. It lapses once another is.
pub data Opinion { beam: Size, position: Position, dated: Size }

// What comes of offering a date, asking for an opinion or naming the barn's year.
pub type Reply = accepted | refused(Refusal)

// Why she's refused. refusals.stet has the words for each.
pub type Refusal =
  | too_short
  | only_put_down
  // A wrong date at the ordinary level gets one of these three, by its verdict.
  | no_match
  | partial_match
  | near_miss(marked_year: Int?)
  // A wrong date at master level gets this.
  | not_its_date
  | no_opinions_left
  | wrong_year(Int)

pub spec fn Refusal.tells_how_well_it_matches(self) -> Bool {
  match self {
    :no_match | :partial_match | :near_miss(_) => true
    :too_short | :only_put_down | :not_its_date | :no_opinions_left | :wrong_year(_) => false
  }
}

// How well a beam matches the record at one date.
pub data Assessment { score: Int, verdict: Verdict }

// The puzzle's first `dated` beams have been dated.
pub type Game {
  pub readonly puzzle: Puzzle,
  pub readonly dated: Size = 0,
  pub readonly mistakes: Size = 0,
  // The wrong dates that have cost her a mistake.
  pub readonly paid_for: List<Guess> = [],
  // Every opinion that she has spent in this valley, even those that have lapsed.
  pub readonly opinions: List<Opinion> = [],
  pub readonly is_won: Bool = false,
}
  claim @dated <= @puzzle.beams.size
  claim if @is_won { @dated == @puzzle.beams.size }
  claim every opinion in @opinions { opinion.dated <= @dated }

  // Here and in `ask`, the 5 is written out so that a slip in `max_opinions` can't change both
  // sides.
  claim @opinions.size <= 5

pub fn Game.new(take puzzle: Puzzle) -> Game {
  claim result.puzzle == old puzzle
  claim result.dated == 0 and result.mistakes == 0 and not result.is_won
  claim result.paid_for.is_empty() and result.opinions.is_empty()

  Game { puzzle }
}

pub fn Game.record(self) -> read Record { @puzzle.records[@dated] }

pub fn Game.is_dated(self, beam: Size) -> Bool { beam < @dated }

pub fn Game.is_chain_dated(self) -> Bool { @dated == @puzzle.beams.size }

// Where each undated beam lies until she moves it, which is as far back as it could be dated.
pub fn Game.put_down_position(self) -> Position {
  Position { bark_year: @record().first_year() + min_overlap - 1 }
}

pub fn Game.opinions_left(self) -> Size { max_opinions - @opinions.size }

// Whether she has spent an opinion on that date since the record last grew.
pub fn Game.has_opinion(self, beam: Size, position: Position) -> Bool {
  claim result == any opinion in @opinions {
    opinion.beam == beam and opinion.position == position and opinion.dated == @dated
  }

  @opinions.has(Opinion { beam, position, dated: @dated })
}

// Asks for a second opinion on a date. She pays for it once, and only if she gets it.
pub fn Game.ask(edit self, beam: Size, position: Position) -> Reply {
  require @puzzle.level is :master and @dated <= beam < @puzzle.shed_size()

  spec was = old self
  spec is_short = was.record().shared_rings(was.puzzle.beam(beam).rings, position) < 20
  spec is_new = not was.has_opinion(beam, position)
  claim result
    == if is_short {
      Reply.refused(:too_short)
    } else if is_new and was.opinions.size == 5 {
      Reply.refused(:no_opinions_left)
    } else {
      Reply.accepted
    }

  claim @opinions
    == if result is :accepted and is_new {
      was.opinions + [Opinion { beam, position, dated: was.dated }]
    } else {
      was.opinions
    }

  claim if result is :accepted { @has_opinion(beam, position) }

  // So asking is never a mistake, and dates nothing.
  claim identical(self, Game { ..old self, opinions: @opinions })

  if not @record().overlaps_enough(@puzzle.beam(beam).rings, position) {
    return :refused(:too_short)
  }

  if @has_opinion(beam, position) { return :accepted }
  if @opinions_left() == 0 { return :refused(:no_opinions_left) }
  @opinions.push(Opinion { beam, position, dated: @dated })
  :accepted
}

// Returns none if she has to judge that date by eye. The screen has no other way to get a score.
pub fn Game.assess(self, beam: Size, position: Position) -> Assessment? {
  require beam < @puzzle.shed_size()
  claim (result is not none) == (@puzzle.level is :ordinary or @has_opinion(beam, position))
  claim if result is some(shown) {
    shown.score == @record().defined_score(@puzzle.beam(beam).rings, position)
      and shown.verdict == @record().defined_verdict(@puzzle.beam(beam).rings, position)
  }

  if @puzzle.level is :master and not @has_opinion(beam, position) { return none }
  rings = @puzzle.beam(beam).rings
  Assessment {
    score: @record().score(rings, position),
    verdict: @record().verdict(rings, position),
  }
}

// Offers a date for a beam. Too short an overlap is refused whether it's right or not, so it isn't
// a mistake.
pub fn Game.date(edit self, beam: Size, position: Position) -> Reply {
  require @dated <= beam < @puzzle.shed_size()

  // A wrong date is never accepted, and a right one that overlaps enough is never refused.
  claim (result is :accepted)
    == (@puzzle.is_true_date(beam, position)
      and (old self).record().overlaps_enough(@puzzle.beam(beam).rings, position))

  // A stray never gets into the record.
  claim if beam >= @puzzle.beams.size { result is :refused(_) and @record() == (old self).record() }

  // What's accepted is that beam alone, and it outscored every other position.
  claim if result is :accepted {
    beam == old @dated
      and @dated == beam + 1
      and (old self).record().outscores_all(@puzzle.beams[beam].rings, position)
  }

  // The record grows by that beam's rings, and keeps the years that it had.
  claim if result is :accepted {
    @record().first_year() < (old self).record().first_year()
      and @record().adds_to((old self).record(), @puzzle.beams[beam].rings, position)
  }

  // A mistake counts once, and is remembered for good. A try that's free isn't remembered.
  spec is_mistake = (old self).is_mistake(beam, position)
  claim @mistakes == old @mistakes + if is_mistake { 1 } else { 0 }
  claim @paid_for
    == if is_mistake { old @paid_for + [Guess { beam, position }] } else { old @paid_for }

  // She's never blamed for a true date, even one that she tries too early.
  claim if @puzzle.is_true_date(beam, position) { @mistakes == old @mistakes }

  // With fewer than twenty rings on the record, a date is neither accepted nor held against her.
  claim if (old self).record().shared_rings(@puzzle.beam(beam).rings, position) < 20 {
    result is :refused(_) and @mistakes == old @mistakes
  }

  // Nor is she blamed for a beam that lies unmarked on the record's twentieth year. The 19 is
  // written out for the same reason as in `is_mistake`.
  claim if position.mark is none and position.bark_year == (old self).record().first_year() + 19 {
    @mistakes == old @mistakes
  }

  // When the record grows every opinion lapses, and none is given back.
  claim @opinions == old @opinions
  claim if result is :accepted {
    every opinion in @opinions { not @has_opinion(opinion.beam, opinion.position) }
  }

  // At master level, a refusal never passes on the words that go with the score.
  claim if result is :refused(refusal) and @puzzle.level is :master {
    not refusal.tells_how_well_it_matches()
  }

  claim if result is :refused(_) { @dated == old @dated }
  claim @puzzle == old @puzzle and @is_won == old @is_won

  if not @record().overlaps_enough(@puzzle.beam(beam).rings, position) {
    return :refused(:too_short)
  }

  if @puzzle.is_true_date(beam, position) {
    @dated += 1
    return :accepted
  }

  if position == @put_down_position() { return :refused(:only_put_down) }
  guess = Guess { beam, position }
  if not @paid_for.has(guess) {
    @paid_for.push(guess)
    @mistakes += 1
  }

  :refused(@refusal_of_wrong_date(beam, position))
}

// This says no more than the score line does, so a wrong date doesn't buy a clue.
fn Game.refusal_of_wrong_date(self, beam: Size, position: Position) -> Refusal {
  if @puzzle.level is :master { return :not_its_date }
  match @record().verdict(@puzzle.beam(beam).rings, position) {
    :too_short => :too_short
    :poor => :no_match
    :promising => :partial_match
    :strong => :near_miss(position.marked_year())
  }
}

// A wrong date that overlaps enough, isn't where the beam was put down and hasn't been paid for.
// Every date for a stray is wrong. A beam is put down on the record's twentieth year, and the 19 is
// written out so that a slip in `min_overlap` or `put_down_position` can't change both sides.
pub spec fn Game.is_mistake(self, beam: Size, position: Position) -> Bool {
  beam < @puzzle.shed_size()
    and (beam >= @puzzle.beams.size or position != @puzzle.beams[beam].truth)
    and @record().overlaps_enough(@puzzle.beam(beam).rings, position)
    and not (position.mark is none and position.bark_year == @record().first_year() + 19)
    and not @paid_for.has(Guess { beam, position })
}

// Answers when the oldest barn was built. Nobody can know until the chain is dated.
pub fn Game.name_year(edit self, year: Int) -> Reply {
  require @is_chain_dated() and not @is_won
  claim (result is :accepted) == @is_won
  claim @is_won
    == (@puzzle.beams.any(beam => beam.source.is_barn and beam.truth.bark_year == year)
      and @puzzle.beams.all(beam => not beam.source.is_barn or beam.truth.bark_year >= year))
  claim @mistakes == old @mistakes + if @is_won { 0 } else { 1 }
  claim @puzzle == old @puzzle and @dated == old @dated and @opinions == old @opinions

  if year != @puzzle.barn_year() {
    @mistakes += 1
    return :refused(:wrong_year(year))
  }

  @is_won = true
  :accepted
}
