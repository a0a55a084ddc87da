// "A doubled Enter costs me nothing more", proved of the workbench. The program never calls this.
part of app

// Returns the count of mistakes after the first press, which may date the beam or not.
pub fn App.press_enter_twice(edit self) -> Size {
  require not @game.is_chain_dated()
  claim @game.mistakes == result

  @date()
  after_first = @game.mistakes
  if not @game.is_chain_dated() { @date() }
  after_first
}
