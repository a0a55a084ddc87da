// Typing the year that the oldest barn was built, on the last screen.
part of app

pub const year_digits = 4

pub fn App.type_digit(edit self, digit: Char) {
  require digit.is_digit()
  claim @game == old @game

  if @typed_year.size < year_digits { @typed_year.push_char(digit) }
}

pub fn App.erase_digit(edit self) {
  claim @game == old @game

  _ = @typed_year.pop()
}

// A year that's only partly typed isn't an answer yet.
pub fn App.name_year(edit self) {
  require @game.is_chain_dated() and not @game.is_won

  // The 4 is written out, so that a slip in `year_digits` can't change both sides.
  spec typed = old @typed_year
  claim @game.is_won == (typed.size >= 4 and typed.to_int() == @game.puzzle.barn_year())
  claim @game.mistakes
    == old @game.mistakes + if typed.size >= 4 and not @game.is_won { 1 } else { 0 }
  claim @game.puzzle == old @game.puzzle

  if @typed_year.size < year_digits { return }
  year = @typed_year.to_int() else panic("only digits are typed")
  @typed_year.clear()
  @notice = notice_of(@game.name_year(year))
}
