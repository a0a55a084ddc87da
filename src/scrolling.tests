// Which years the zoomed-out chart shows, as she slides beams about.
import ./player { Player, down, enter, left, page_down, page_up, player_in, right, up }
import ./screen_reader { read_chart, years_lined_up }

// The first and last years on the chart.
fn years_on(screen: Str) -> (Int, Int) {
  years = read_chart(screen, is_zoomed: false).years
  (years[0].year, years[years.size - 1].year)
}

fn shows(screen: Str, oldest: Int, newest: Int) -> Bool {
  (first, last) = years_on(screen)
  first <= oldest and newest <= last
}

test "the rings that line up are in sight after a slide back, or after another beam's slide" {
  var player = player_in(86, :master)
  _ = player.lay(:holt_barn, 1981)
  _ = player.press(enter)
  _ = player.lay(:tithe_barn, 2026)
  slid_back = player.lay(:tithe_barn, 1941)
  expect shows(slid_back, 1894, 1941) and years_lined_up(slid_back) == [1896, 1912, 1913]

  expect player.press(down).contains("▸ Bridge pile")
  _ = player.lay(:bridge, 2026)
  picked_up = player.press(up)
  expect picked_up.contains("▸ Tithe Barn purlin") and picked_up.contains("bark 1941┘")
  expect shows(picked_up, 1894, 1941) and years_lined_up(picked_up) == [1896, 1912, 1913]
  expect player.mistakes_after_enter() == 0 and player.app.game.dated == 2
}

test "the record stays still while the shared years fit, and the newest 70 always show" {
  var player = player_in(1)
  at_first = years_on(player.lay(:holt_barn, 1956))
  for _ in 1956..1986 { expect years_on(player.press(right)) == at_first }
  expect shows(player.lay(:holt_barn, 2026), 1957, 2026)
  expect shows(player.lay(:holt_barn, 2006), 1937, 2006)
}

test "a wide chart scrolls no sooner than it must, and follows a resize with no key" {
  var player = player_in(1)
  player.session.resize((120, 24))
  expect years_on(player.lay(:holt_barn, 1956)) == (1903, 2015)
  for _ in 1956..1993 { expect years_on(player.press(right)) == (1903, 2015) }
  expect years_on(player.lay(:holt_barn, 1994)) == (1904, 2016)
  expect years_on(player.lay(:holt_barn, 2026)) == (1936, 2048)
  for _ in 1980..2026 { expect years_on(player.press(left)) == (1936, 2048) }
  expect years_on(player.lay(:holt_barn, 1979)) == (1935, 2047)

  _ = player.lay(:holt_barn, 2026)
  player.session.resize((80, 24))
  expect years_on(player.press("")) == (1956, 2028)
}

// The oldest and newest of the years that the chart has to show.
fn Player.years_needed(self) -> (Int, Int) {
  position = @app.position()
  years = List.filled_by(@app.beam().rings.size, ring => position.year_of(ring))
  shared = years.filter(year => year >= @app.game.record().first_year()).first_items(70)
  (shared[shared.size - 1], shared[0])
}

// Presses a key that slides the beam. The record may move only if a year that she needs would be
// out of sight, or the bark would be more than 12 years before the chart's middle or 34 after it.
fn Player.slide_by(edit self, key: Str) {
  (first, last) = years_on(@press(""))
  after = years_on(@press(key))
  (oldest, bark_year) = @years_needed()
  expect after.0 <= oldest and bark_year <= after.1

  middle = first + (last - first + 1) / 2
  if first <= oldest and -12 <= bark_year - middle <= 34 { expect after == (first, last) }
}

type Move = slide(key: u8, times: u8) | pick | set_aside | mark(u8) | resize(u8) | date_next_beam
type Moves = List<Move> where it.size <= 20

test "at any width, the years that she needs show, and a slide moves the record only if it must" (
  number: Int,
  moves: Moves,
) {
  set_time_limit(120s)
  run_as_written()
  var player = player_in(number)
  for move in moves {
    match move {
      :slide(key, times) => for _ in 0..=times % 8 {
        player.slide_by([left, right, page_up, page_down][key % 4])
      }
      :pick => _ = player.press(down)
      :set_aside => _ = player.press("x")
      :mark(years) => _ = player.press("z" + ",".repeat(years % 50) + "mz")
      :resize(extra) => player.session.resize((if extra < 128 { 80 + extra } else { 80 }, 24))
      :date_next_beam => player.app.play_next_beam()
    }

    if player.app.game.is_chain_dated() { return }
    (oldest, newest) = player.years_needed()
    expect shows(player.press(""), oldest, newest)
  }

  // A few moves seldom take a beam far, so she ends by trying the whole record, there and back.
  while player.app.position().bark_year < 2026 { player.slide_by(page_down) }
  while player.app.overlaps_enough() { player.slide_by(page_up) }
}
