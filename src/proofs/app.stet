// "I'm never stuck", proved of the workbench. These functions play the game from any state, using
// only the moves that view.stet and ending.stet bind to keys. The program never calls them.
part of app

// Whatever she has done so far, she can still win, and without another mistake.
pub fn App.play_to_the_end(edit self) {
  require not @game.is_won
  claim never panics
  claim terminates
  claim @game.is_won and @game.mistakes == old @game.mistakes

  while not @game.is_chain_dated() {
    decreases @game.puzzle.beams.size - @game.dated

    @play_next_beam()
  }

  @type_year(@game.puzzle.barn_year())
  @name_year()
}

// Backspace, and then four digits.
fn App.type_year(edit self, year: Year) {
  claim @game == old @game
  claim @typed_year.size == 4 and @typed_year.to_int() == year

  while not @typed_year.is_empty() {
    decreases @typed_year.size

    @erase_digit()
  }

  @type_digit(digit_key(year / 1000))
  @type_digit(digit_key(year / 100 % 10))
  @type_digit(digit_key(year / 10 % 10))
  @type_digit(digit_key(year % 10))
  prove @typed_year.bytes
    == [48 + year / 1000, 48 + year / 100 % 10, 48 + year / 10 % 10, 48 + year % 10]
  prove value_of_digits(@typed_year.bytes, 10) == year by {
    unfold value_of_digits(@typed_year.bytes, 10) 5
  }
}

fn digit_key(digit: Int) -> Char { Char(u8(Int('0') + digit)) }

// She dates one more beam, without a mistake.
pub fn App.play_next_beam(edit self) {
  require not @game.is_chain_dated()
  claim @game.dated == old @game.dated + 1 and @game.mistakes == old @game.mistakes
  claim @game.puzzle == old @game.puzzle and not @game.is_won

  @bring_back_next_beam()
  @pick_up_next_beam()
  truth = copy @beam().truth
  @slide_to(truth.bark_year)
  if @position().mark != truth.mark {
    // A wrong mark comes off the way that it went on.
    @toggle_mark_at(truth.mark else @position().mark else panic("they differ"))
  }

  @date()
}

// The x key. If she has set the next beam aside, she does the same to the rest.
fn App.bring_back_next_beam(edit self) {
  require not @game.is_chain_dated()
  claim @game == old @game and not @is_aside[@game.dated]

  while @is_aside[@game.dated] {
    decreases @is_aside.count(is_aside => not is_aside)

    @set_aside()
    if @notice is some(:all_come_back) { return }
  }
}

// The ↓ key.
fn App.pick_up_next_beam(edit self) {
  require not @game.is_chain_dated() and not @is_aside[@game.dated]
  claim @game == old @game and @held == @game.dated

  spec wanted = @game.puzzle.beam(@game.dated).source
  while @held != @game.dated {
    decreases if @held == @game.dated { 0 } else { 1 + names_between(@beam().source, wanted) }

    spec from = @beam().source
    @pick(1)

    // A press never passes the beam that she wants, and no other beam has its name.
    prove names_between(from, @beam().source) <= names_between(from, wanted)
    prove @held == @game.dated or @beam().source != wanted
  }
}

// The ← and → keys.
fn App.slide_to(edit self, year: Int) {
  require @game.record().first_year() <= year <= present
  claim @game == old @game and @held == old @held and @position().bark_year == year

  while @position().bark_year != year {
    decreases (year - @position().bark_year).abs()

    if @position().bark_year < year { @slide(1) } else { @slide(-1) }
  }
}

// The z key, then the comma and the period, and then m.
fn App.toggle_mark_at(edit self, mark: Size) {
  require 0 < mark < @beam().rings.size
  claim @moved_only_the_beam_in_hand(old self)
  claim @position().bark_year == (old self).position().bark_year
  claim @position().mark == if (old self).position().mark == mark { none } else { mark }

  if @lens is none { @toggle_zoom() }
  while @lens is some(lens) and lens != mark {
    invariant @lens is not none
      and @game == old @game
      and @held == old @held
      and @positions == old @positions
    decreases (mark - (@lens else 0)).abs()

    if lens < mark { @move_lens(-1) } else { @move_lens(1) }
  }

  @toggle_mark()
}
