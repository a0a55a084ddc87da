// The interface's state, and the player's moves at the workbench: which beam she holds, where she
// has laid it, and what she can do with it.
part barn_year, scrolling, proofs/app, proofs/mistakes

import ./game { Assessment, Game, Guess, Opinion, Refusal, Reply }
import ./puzzle { Beam, Level, Puzzle }
import ./rings { Position, Year, present }
import ./shed { can_pick, names_between }
import ./valley

// What came of the player's last move.
pub type Notice = dated(beam: Size) | set_aside(beam: Size) | all_come_back | refused(Refusal)

// The screen itself shows an opinion or a win, so those need no notice.
table notice_of(reply: Reply) -> Notice? {
  :accepted         => none
  :refused(refusal) => :refused(refusal)
}

pub type App {
  pub readonly valley_number: Int,
  pub readonly game: Game,
  // The beam in hand, as an index for `Puzzle.beam`.
  pub readonly held: Size,
  // Each beam stays where it was left, while the player tries another.
  positions: List<Position>,
  // Whether each beam is set aside.
  pub readonly is_aside: List<Bool>,
  pub readonly middle_year: Int,
  // While she's zoomed in, this is how many years before the bark the lens is. It's always a year
  // that she could mark.
  pub readonly lens: Size? = none,
  pub readonly typed_year: Text = "",
  pub readonly notice: Notice? = none,
  pub is_reading_help: Bool = false,
  pub is_confirming_quit: Bool = false,
}
  claim @positions.size == @game.puzzle.shed_size() and @held < @positions.size

  // While any beam is undated, the one in hand is. It's never set aside.
  claim @game.is_chain_dated() or not @game.is_dated(@held)
  claim @is_aside.size == @positions.size and not @is_aside[@held]

  // Every beam lies on the record, and a mark or the lens is always between two of its rings.
  claim every n in 0..@positions.size {
    @game.record().allows(@game.puzzle.beam(n).rings, @positions[n])
  }
  claim if @lens is some(lens) { 0 < lens < @game.puzzle.beam(@held).rings.size }

  // At master level, a refusal never passes on the words that go with the score.
  claim if @notice is some(:refused(refusal)) and @game.puzzle.level is :master {
    not refusal.tells_how_well_it_matches()
  }

pub fn App.new(valley_number: Int, take puzzle: Puzzle) -> App {
  claim result.game == Game.new(old puzzle) and result.is_laid_out()

  App.laid_out(valley_number, Game.new(puzzle), none)
}

pub fn App.in_valley(number: Int, level: Level = :ordinary) -> App {
  App.new(number, valley.puzzle_for(number, level))
}

// Nothing is saved, so quitting would lose this.
pub fn App.has_work_to_lose(self) -> Bool { @game.dated > 0 and not @game.is_won }

pub fn App.beam(self) -> read Beam { @game.puzzle.beam(@held) }

pub fn App.position(self) -> Position { @positions[@held] }

pub fn App.level(self) -> Level { @game.puzzle.level }

pub fn App.overlaps_enough(self) -> Bool {
  @game.record().overlaps_enough(@beam().rings, @position())
}

// What she may see of how the beam in hand matches, where it lies.
pub fn App.assessment(self) -> Assessment? {
  // At master level, it takes an opinion on this very date.
  claim (result is not none) == (@level() is :ordinary or @game.has_opinion(@held, @position()))

  // A stray never reads "a strong match".
  claim if result is some(shown) and @held >= @game.puzzle.beams.size { shown.verdict != :strong }

  @game.assess(@held, @position())
}

// Lays every beam over the old end of the record, and picks up the first that's undated.
fn App.laid_out(valley_number: Int, take game: Game, notice: Notice?) -> App {
  require notice is none | some(:dated(_))
  claim result.game == old game and result.is_laid_out()

  start = game.put_down_position()
  positions = List.filled(game.puzzle.shed_size(), start)
  is_aside = List.filled(game.puzzle.shed_size(), false)
  held = shed.choices(game, is_aside).first() else 0
  middle_year = start.bark_year + middle_after_put_down
  App { valley_number, game, held, positions, is_aside, middle_year, notice }
}

// No beam is marked or set aside, and each shares just the twenty oldest years of the record. The
// 19 is written out, so that a slip in `min_overlap` or `put_down_position` can't change both
// sides.
pub spec fn App.is_laid_out(self) -> Bool {
  not @is_aside.has(true) and every position in @positions {
    position.mark is none and position.bark_year == @game.record().first_year() + 19
  }
}

// Picks up the beam that's `step` further down the shed, going around at the ends. It passes over
// those that are dated or set aside.
pub fn App.pick(edit self, step: Int) {
  require not @game.is_chain_dated()
  claim @game == old @game and @positions == old @positions and @is_aside == old @is_aside
  claim @lens is none
  claim if step == 1 { @holds_next_after(old @held) }

  choices = shed.choices(@game, @is_aside)
  at = choices.find(@held) else panic("the beam in hand is undated, and isn't set aside")
  @held = choices[(at + step).floor_mod(choices.size)]
  @lens = none
  @notice = none
}

// Whether the beam in hand is the first that she can pick after `from`, going around the shed. This
// goes by the names alone, and not by which beams are strays or the order that they're dated in.
pub spec fn App.holds_next_after(self, from: Size) -> Bool {
  spec puzzle = @game.puzzle
  from < puzzle.shed_size() and every beam in 0..puzzle.shed_size() {
    if can_pick(@game, @is_aside, beam) {
      names_between(puzzle.beam(from).source, @beam().source)
        <= names_between(puzzle.beam(from).source, puzzle.beam(beam).source)
    }
  }
}

// Sets the beam in hand aside, and picks up the next. If it's the last one left they all come back
// instead, since she has then ruled out the one that can be dated, and would be stuck.
pub fn App.set_aside(edit self) {
  require not @game.is_chain_dated()

  // It's never a mistake, spends no opinion, and changes nothing in the record. No beam moves.
  claim @game == old @game and @positions == old @positions

  // Every beam is treated alike. All that matters is whether she has another to pick up.
  spec was = old self
  spec has_another = any beam in 0..was.positions.size {
    beam != was.held and can_pick(was.game, was.is_aside, beam)
  }

  claim every beam in 0..@positions.size {
    @is_aside[beam] == (has_another and (beam == was.held or was.is_aside[beam]))
  }

  claim @notice == if has_another { Notice.set_aside(was.held) } else { Notice.all_come_back }
  claim @holds_next_after(was.held) and @lens is none

  if shed.choices(@game, @is_aside).size == 1 {
    @is_aside = List.filled(@is_aside.size, false)
    @pick(1)
    @notice = :all_come_back
  } else {
    beam = @held
    @pick(1)
    @is_aside[beam] = true
    @notice = :set_aside(beam)
  }
}

// The beam stops when its bark ring reaches either end of the record.
pub fn App.slide(edit self, years: Int) {
  claim @moved_only_the_beam_in_hand(old self) and @position().mark == (old self).position().mark

  first_year = @game.record().first_year()
  edit position = @positions[@held]
  position.bark_year = (position.bark_year + years).clamp(first_year, present)
  @notice = none
}

pub spec fn App.moved_only_the_beam_in_hand(self, before: App) -> Bool {
  @game == before.game
    and @held == before.held
    and @is_aside == before.is_aside
    and every n in 0..@positions.size { n == @held or @positions[n] == before.positions[n] }
}

// The lens starts on the mark if there is one, and otherwise in the middle of the overlap.
pub fn App.toggle_zoom(edit self) {
  claim identical(self, App { ..old self, lens: @lens })

  if @lens is not none {
    @lens = none
    return
  }

  position = @position()
  overlap = min(position.bark_year - @game.record().first_year() + 1, @beam().rings.size)
  @put_lens(position.mark else overlap / 2)
}

pub fn App.move_lens(edit self, years: Int) {
  claim identical(self, App { ..old self, lens: @lens })

  if @lens is some(lens) { @put_lens(lens - years) }
}

// The lens stops just short of the beam's ends.
fn App.put_lens(edit self, lens: Int) { @lens = lens.clamp(1, @beam().rings.size - 1) }

// Marks the year under the lens as the one with no ring, or takes that mark away.
pub fn App.toggle_mark(edit self) {
  claim @moved_only_the_beam_in_hand(old self)
    and @position().bark_year == (old self).position().bark_year

  lens = @lens else return
  edit position = @positions[@held]
  position.mark = if position.mark == lens { none } else { lens }
  @notice = none
}

// Dates the beam in hand to where it lies.
pub fn App.date(edit self) {
  require not @game.is_chain_dated()

  // It's the beam in hand that's judged, at the position on the screen.
  spec was = old self
  spec is_right = was.game.puzzle.is_true_date(was.held, was.position())
    and was.game.record().overlaps_enough(was.beam().rings, was.position())
  claim @game.dated == was.game.dated + if is_right { 1 } else { 0 }
  claim @game.mistakes
    == was.game.mistakes + if was.game.is_mistake(was.held, was.position()) { 1 } else { 0 }
  claim @game.paid_for
    == if was.game.is_mistake(was.held, was.position()) {
      was.game.paid_for + [Guess { beam: was.held, position: was.position() }]
    } else {
      was.game.paid_for
    }

  claim @game.puzzle == was.game.puzzle and @game.opinions == was.game.opinions and not @game.is_won
  claim if is_right { @is_laid_out() } else { @held == was.held and @positions == was.positions }
  claim is_right or @is_aside == was.is_aside

  match @game.date(@held, @position()) {
    :accepted => self = App.laid_out(@valley_number, @game, :dated(@held))
    :refused(refusal) => @notice = :refused(refusal)
  }
}

// Asks for a second opinion on the beam in hand, where it lies.
pub fn App.ask(edit self) {
  require @level() is :master and not @game.is_chain_dated()

  // An opinion is only ever spent on the date that's on the screen, and then it shows.
  claim @game.opinions == old @game.opinions
    or (@game.opinions
        == old @game.opinions + [Opinion { beam: @held, position: @position(), dated: @game.dated }]
      and @assessment() is not none)
  claim @held == old @held and @positions == old @positions and @game.mistakes == old @game.mistakes
  claim @is_aside == old @is_aside

  @notice = notice_of(@game.ask(@held, @position()))
}
