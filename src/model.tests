// Plays invented valleys by random keys, and compares each screen with a plain model of the game.
// The model follows README.md and NOTES.md, and takes nothing from the program but the rings and
// their true dates.
import ./player { Player, down, enter, left, page_down, page_up, player_with, right, up }
import ./puzzle { Beam, Level, Puzzle }
import ./screen_reader { Drawn, read_chart, squeezed }
import ./valley

table Key      | bytes: Str {
  earlier      | left
  later        | right
  ten_earlier  | page_up
  ten_later    | page_down
  previous     | up
  next         | down
  aside        | "x"
  zoom         | "z"
  lens_earlier | ","
  lens_later   | "."
  mark         | "m"
  date         | enter
  ask          | "s"
}

// A beam, and where it lies. `mark` is how many rings lie outside the marked year, or 0 if it has
// none.
data Timber {
  beam: Beam,
  is_stray: Bool = false,
  is_dated: Bool = false,
  is_aside: Bool = false,
  bark_year: Int = 0,
  mark: Int = 0,
}

// Its rings from the bark inward, one slot for each year.
fn Timber.row(self) -> List<Int?> {
  var row: List<Int?> = @beam.rings.map(width => some(Int(width)))
  if @mark > 0 { row.insert(@mark, none) }
  row
}

fn Timber.span(self) -> Text { "{@bark_year - @row().size + 1}–{@bark_year}" }

fn Timber.marked_year(self) -> Int? {
  if @mark > 0 { @bark_year - @mark } else { none }
}

fn Timber.can_be_picked(self) -> Bool { not @is_dated and not @is_aside }

fn Timber.true_mark(self) -> Int { @beam.truth.mark else 0 }

// A date for the beam in this slot of the shed.
data Guess { slot: Int, bark_year: Int, mark: Int }

// The record maps years to widths, and the shed is in order of name.
data Model {
  is_master: Bool,
  record: Map<Int, Int>,
  shed: List<Timber>,
  held: Int = 0,
  lens: Int? = none,
  tried: List<Guess> = [],
  paid_for: Set<Guess> = Set(),
  // The dates that she has asked about since the record last grew.
  opinions: Set<Guess> = Set(),
  opinions_left: Int = 5,
  // How the refusal begins, if the last key earned one.
  refusal: Text? = none,
  // What the screen says, if the last key was x.
  aside_notice: Text? = none,
}

fn Model.new(puzzle: Puzzle, level: Level) -> Model {
  timbers = puzzle.beams.map(beam => Timber { beam })
    + puzzle.strays.map(beam => Timber { beam, is_stray: true })
  var model = Model {
    is_master: level is :master,
    record: Map(),
    shed: timbers.sorted_by(timber => timber.beam.source.title),
  }

  for age, width in puzzle.records[0].widths { model.record[2026 - age] = width }
  model.lay_out()
  model
}

fn Model.first_year(self) -> Int { 2027 - @record.size }

fn Model.is_finished(self) -> Bool { @shed.count(timber => timber.is_dated) == 8 }

fn Model.guess(self) -> Guess {
  Guess { slot: @held, bark_year: @shed[@held].bark_year, mark: @shed[@held].mark }
}

fn Model.shows_score(self) -> Bool { not @is_master or @opinions.has(@guess()) }

fn Model.shared_years(self) -> Int { @shed[@held].bark_year - @first_year() + 1 }

fn Model.shared_rings(self) -> Int {
  @shed[@held].row().first_items(@shared_years()).count(slot => slot is not none)
}

// The years in which both the record and the beam in hand have a ring, newest first.
fn Model.years_in_common(self) -> List<Int> {
  timber = @shed[@held]
  var years = List<Int>()
  for age, slot in timber.row() {
    year = timber.bark_year - age
    if slot is not none and @record.has(year) { years.push(year) }
  }

  years
}

fn Model.lay_out(edit self) {
  start = @first_year() + 19
  for edit timber in @shed {
    timber.is_aside = false
    if not timber.is_dated { (timber.bark_year, timber.mark) = (start, 0) }
  }

  @held = @shed.find_where(timber => not timber.is_dated) else 0
  @lens = none
}

fn Model.press(edit self, key: Key) {
  timber = copy @shed[@held]
  @refusal = none
  @aside_notice = none
  match key {
    :earlier => @slide(-1)
    :later => @slide(1)
    :ten_earlier => @slide(-10)
    :ten_later => @slide(10)
    :previous => @pick(-1)
    :next => @pick(1)
    :aside => @set_aside()
    :zoom => {
      middle = max(min(@shared_years(), timber.beam.rings.size) / 2, 1)
      @lens = if @lens is not none { none } else if timber.mark > 0 { timber.mark } else { middle }
    }
    :lens_earlier => @lens = @lens.map(lens => min(lens + 1, timber.beam.rings.size - 1))
    :lens_later => @lens = @lens.map(lens => max(lens - 1, 1))
    :mark => if @lens is some(lens) {
      @shed[@held].mark = if timber.mark == lens { 0 } else { lens }
    }
    :date => @date(timber)
    :ask => if @is_master { @ask() }
  }
}

fn Model.ask(edit self) {
  guess = @guess()
  @tried.push(guess)
  if @opinions.has(guess) { return }
  if @shared_rings() < 20 {
    @refusal = "✗ A beam has to share at least 20 rings"
  } else if @opinions_left == 0 {
    @refusal = "✗ No second opinions are left."
  } else {
    @opinions.add(guess)
    @opinions_left -= 1
  }
}

fn Model.slide(edit self, years: Int) {
  year = (@shed[@held].bark_year + years).clamp(@first_year(), 2026)
  @shed[@held].bark_year = year
}

fn Model.pick(edit self, step: Int) {
  @lens = none
  loop {
    @held = (@held + step + @shed.size) % @shed.size
    if @shed[@held].can_be_picked() { return }
  }
}

fn Model.set_aside(edit self) {
  @shed[@held].is_aside = true
  @aside_notice = "The {@shed[@held].beam.source.title} is set aside."
  if not @shed.any(timber => timber.can_be_picked()) {
    for edit timber in @shed { timber.is_aside = false }
    @aside_notice = "That was the last beam left, so they all come back."
  }

  @pick(1)
}

fn Model.date(edit self, timber: Timber) {
  guess = @guess()
  @tried.push(guess)
  if @shared_rings() < 20 {
    @refusal = "✗ A beam has to share at least 20 rings"
    return
  }

  if timber.is_stray
      or timber.bark_year != timber.beam.truth.bark_year
      or timber.mark != timber.true_mark() {
    if timber.mark == 0 and @shared_years() == 20 {
      @refusal = "✗ That's only where it was put down."
    } else {
      @paid_for.add(guess)
      @refusal = match @score() {
        _ if @is_master => "✗ That isn't its date."
        score if score >= 15 => "✗ Close, but not the true match. Zoom in, and "
          + match timber.marked_year() {
            some(year) => "check the mark at {year}."
            none => "look where the rings clash."
          }
        score if score >= 2 => "✗ Only part of it matches."
        else => "✗ The rings don't match here."
      }
    }

    return
  }

  for age, slot in timber.row() {
    if slot is some(width) { _ = @record.get_or_insert(timber.bark_year - age, width) }
  }

  @shed[@held].is_dated = true
  @opinions = Set()
  @lay_out()
}

fn Model.score(self) -> Int {
  timber = @shed[@held]
  var score = if timber.mark > 0 { -1 } else { 0 }
  for age, slot in timber.row() {
    if slot is some(width) and @record.get(timber.bark_year - age) is some(known) {
      score += if (known - width).abs() <= 3 { 1 } else { -1 }
    }
  }

  score
}

fn Model.score_line(self) -> Text {
  timber = @shed[@held]
  score = @score()
  words = match score {
    _ if @shared_rings() < 20 => "too little overlap to tell"
    _ if not @shows_score() => "judge it by eye"
    _ if score >= 15 => "a strong match"
    _ if score >= 2 => "part of it matches"
    else => "no match"
  }

  shown = if @shows_score() { "{score}" } else { "?" }
  mark = timber.marked_year().map(year => " ∅ {year}") else ""
  "{timber.beam.source.title} at {timber.span()} score {shown} {words}{mark}"
}

// What the chart should have for this year. The widest ring, 32, fills a bar's rows.
fn Model.drawn_in(self, year: Int, bar_rows: Int) -> Drawn {
  timber = @shed[@held]
  known = @record.get(year) else 0
  width = (timber.row().get(timber.bark_year - year) else none) else 0

  var between = List<Text>()
  if @lens is none {
    if 1 <= known <= 4 and 1 <= width <= 4 { between.push("┃") }
  } else {
    if known > 0 { between.push("{known}") }
    if known > 0 and width > 0 and @shows_score() {
      between.push(if (known - width).abs() <= 3 { "=" } else { "✗" })
    }

    if width > 0 { between.push("{width}") }
    if timber.marked_year() == year { between.push("∅") }
  }

  Drawn {
    year,
    record_bar: (known * bar_rows * 8).ceil_div(32),
    beam_bar: (width * bar_rows * 8).ceil_div(32),
    between: between.join(" "),
  }
}

fn Model.shed_entry(self, slot: Int) -> Text {
  timber = @shed[slot]
  name = timber.beam.source.title
  if timber.is_dated { return "✓ {name} {timber.span()}" }
  tool_marks = match timber.beam.truth.bark_year {
    0..=1809 => "axe-hewn"
    1810..=1899 => "pit-sawn"
    else => "mill-sawn"
  }

  if timber.is_aside { return "- {name} {tool_marks}" }
  if slot == @held { "▸ {name} {tool_marks}" } else { "{name} {tool_marks}" }
}

// The true date of the newest undated beam that grew here.
fn Model.right_guess(self) -> Guess {
  slot = @shed.find_max_by(
    timber => (not timber.is_dated and not timber.is_stray, timber.beam.truth.bark_year)
  ) else panic("there are no beams")
  Guess { slot, bark_year: @shed[slot].beam.truth.bark_year, mark: @shed[slot].true_mark() }
}

// Returns a key that brings the beam nearer to that date, or none once it's there.
fn Model.key_toward(self, guess: Guess) -> Key? {
  if @shed[guess.slot].is_aside { return :aside }
  if @held != guess.slot { return :next }
  timber = @shed[@held]
  off = guess.bark_year - timber.bark_year
  if off > 0 {
    return if off > 5 { :ten_later } else { :later }
  }

  if off < 0 {
    return if off < -5 { :ten_earlier } else { :earlier }
  }

  if timber.mark == guess.mark { return none }
  lens = @lens else return :zoom
  target = if guess.mark > 0 { guess.mark } else { timber.mark }
  if lens < target { :lens_earlier } else if lens > target { :lens_later } else { :mark }
}

// Every valley here goes by this number, which is the longest that the game deals.
const shown_number = 99_999

// The program and the model, side by side.
data Pair { player: Player, model: Model }

// Types the keys into both, and compares them afterward.
fn Pair.press(edit self, keys: [Key]) {
  for key in keys { @model.press(key) }
  screen = @player.press(keys.map(key => key.bytes).join(""))
  lines = screen.lines().map(line => squeezed(line))

  for age, width in @player.app.game.record().widths { expect @model.record[2026 - age] == width }
  @model.expect_title(lines[0])
  expect screen.contains("In what year was the oldest barn built?") == @model.is_finished()
  expect screen.contains("another valley") == (@model.is_master and @model.is_finished())
  if @model.is_finished() {
    @model.expect_last_screen(screen, lines)
  } else {
    @model.expect_words_under_chart(screen, lines)
    @model.expect_shed(lines)
    @model.expect_chart(screen)
  }
}

fn Model.expect_title(self, line: Str) {
  mistakes = @paid_for.size.with_noun("mistake", "mistakes")
  name = if @is_master { "master valley" } else { "valley" }
  expect line == "Dating Old Timbers {name} {shown_number} {mistakes} record {@first_year()}–2026"
}

fn Model.expect_last_screen(self, screen: Str, lines: [Text]) {
  expect screen.contains("Every beam is dated.") != @is_master
  expect screen.contains("The valley's own beams are all dated.") == @is_master

  // She reads her answer off this list.
  for timber in @shed {
    expect lines.any(line => line.starts_with("{timber.beam.source.title} {timber.span()} ▆"))
      != timber.is_stray
  }

  strays = @shed.filter(timber => timber.is_stray).map(timber => timber.beam.source.title)
  if strays is [first, second] {
    expect lines.has("The {first} and the {second} grew in another valley.")
  }
}

// The score line, what came of the last key, and the count of opinions.
fn Model.expect_words_under_chart(self, screen: Str, lines: [Text]) {
  expect lines.has(@score_line())
  if @refusal is some(words) { expect lines.any(line => line.starts_with(words)) }
  if @aside_notice is some(words) { expect lines.has(words) }
  if @shed[@held].is_stray { expect not screen.contains("a strong match") }
  count = " " + @opinions_left.with_noun("opinion", "opinions")
  expect lines.any(line => line.ends_with(count)) == @is_master
}

fn Model.expect_shed(self, lines: [Text]) {
  rows = if @is_master { 5 } else { 4 }
  for row in 0..rows {
    expect lines.has("{@shed_entry(row)} {@shed_entry(row + rows)}")
  }
}

fn Model.expect_chart(self, screen: Str) {
  bark_year = @shed[@held].bark_year
  expect screen.contains(match @lens {
    none => "bark {bark_year}┘"
    some(lens) => "▲ {bark_year - lens}"
  })

  chart = read_chart(screen, is_zoomed: @lens is not none)
  expect chart.years.any(drawn => drawn.year == bark_year - (@lens else 0))
  for drawn in chart.years { expect drawn == @drawn_in(drawn.year, chart.bar_rows) }
  if @lens is none {
    for year in @years_in_common().first_items(70) {
      expect chart.years.any(drawn => drawn.year == year)
    }
  }
}

fn Pair.lay(edit self, guess: Guess) {
  var ahead = copy @model, keys = List<Key>()
  while ahead.key_toward(guess) is some(key) {
    ahead.press(key)
    keys.push(key)
  }

  @press(keys)
}

fn Pair.date(edit self, guess: Guess) {
  @lay(guess)
  @press([:date])
}

// Returns a date for the beam in hand at which it has about twenty rings on the record. The mark
// can be by the bark, on the record's first year or just off it.
fn Model.guess_near_old_end(self, choice: u8) -> Guess {
  years = 19 + Int(choice) % 3
  mark = [0, 1, years - 1, years][choice / 3 % 4]
  Guess { slot: @held, bark_year: @first_year() + years - 1, mark }
}

// Returns the next beam's true year, with a mark on any of its rings or none.
fn Model.guess_with_any_mark(self, choice: u8) -> Guess {
  guess = @right_guess()
  rings = @shed[guess.slot].beam.rings.size
  Guess { ..guess, mark: rings - 1 - choice % rings }
}

// Goes back to one of her earlier dates and presses the key, if any was for a beam that's still
// undated.
fn Pair.try_again(edit self, choice: u8, key: Key) {
  guesses = @model.tried.filter(guess => not @model.shed[guess.slot].is_dated)
  if guesses.is_empty() { return }
  @lay(guesses[choice % guesses.size])
  @press([key])
}

// Random keys alone would hardly ever find a match, a near miss, the least overlap that counts, a
// date that she has tried, her last opinion or the last beam left, so some kinds of step find those
// for them.
type Step =
  | press(Key)
  | hold(Key)
  | lay_next_beam
  | date_next_beam
  | date_near_old_end(u8)
  | date_with_any_mark(u8)
  | date_again(u8)
  | ask_three_years
  | ask_again(u8)
  | set_several_aside(u8)

type Steps = List<Step> where it.size <= 40

fn play_and_win(number: Int, level: Level, steps: Steps) {
  puzzle = valley.puzzle_for(number, level)
  var pair = Pair { player: player_with(puzzle, shown_number), model: Model.new(puzzle, level) }
  pair.press([])
  for step in steps {
    if pair.model.is_finished() { break }
    match step {
      :press(key) => pair.press([key])
      :hold(key) => pair.press(List.filled(12, key))
      :lay_next_beam => pair.lay(pair.model.right_guess())
      :date_next_beam => pair.date(pair.model.right_guess())
      :date_near_old_end(choice) => pair.date(pair.model.guess_near_old_end(choice))
      :date_with_any_mark(choice) => pair.date(pair.model.guess_with_any_mark(choice))
      :date_again(choice) => pair.try_again(choice, :date)
      :ask_three_years => for _ in 0..3 { pair.press([:later, :ask]) }
      :ask_again(choice) => pair.try_again(choice, :ask)
      :set_several_aside(count) => for _ in 0..count % 11 { pair.press([:aside]) }
    }
  }

  while not pair.model.is_finished() { pair.date(pair.model.right_guess()) }
  barns = puzzle.beams.filter(beam => beam.source.title.contains("Barn"))
  year = barns.map(beam => beam.truth.bark_year).min() else panic("there's no barn")
  won = pair.player.press("{year}{enter}")
  expect won.contains("The oldest barn was built in {year}.")
  expect won.contains("You asked for {5 - pair.model.opinions_left} second") == (level is :master)
  expect pair.player.app.game.mistakes == pair.model.paid_for.size
}

test "whatever she presses in any valley, the screen agrees with the model, and she can still win" (
  number: Int,
  steps: Steps,
) {
  set_time_limit(120s)
  run_as_written()
  play_and_win(number, :ordinary, steps)
}

test "the same holds in any master valley" (number: Int, steps: Steps) {
  set_time_limit(120s)
  run_as_written()
  play_and_win(number, :master, steps)
}

// A short run of random games might not get this far.
test "the model agrees as opinions lapse and run out" {
  lapse: Steps = [:ask_three_years, :press(:zoom), :date_next_beam, :ask_again(0)]
  run_out: Steps = [:press(:next), :press(:zoom), :ask_three_years, :ask_again(4), :ask_again(1)]
  play_and_win(2, :master, lapse + run_out)
}

test "the model agrees as beams are set aside and come back" {
  by_growth: Steps = [:set_several_aside(4), :press(:previous), :date_next_beam]
  by_the_last: Steps = [:ask_three_years, :press(:zoom), :set_several_aside(10), :ask_again(0)]
  play_and_win(1, each(:ordinary, :master), by_growth + by_the_last + [:set_several_aside(5)])
}

test "the model agrees as the chart scrolls" {
  play_and_win(0, :ordinary, [:lay_next_beam, :hold(:ten_later)])
  slide_back: Steps = [:ask_again(0), :press(:ten_earlier)]
  play_and_win(2, :master, [:press(:date), :date_next_beam, :date_next_beam] + slide_back)
}

test "the model agrees on marks that are off the chart, on it and by the bark" {
  marks: Steps = [:date_with_any_mark(0), :date_with_any_mark(60), :date_with_any_mark(92)]
  play_and_win(1, each(:ordinary, :master), marks + [:press(:zoom), :press(:ask), :press(:next)])
}
