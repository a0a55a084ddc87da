// Which years the zoomed-out chart shows, as she slides beams about.
import ./chart_reader { read_chart }
import ./player { down, enter, player_in, right, up }

// The first and last years on the chart.
fn years_on(screen: Str) -> (Int, Int) {
  years = read_chart(screen, is_zoomed: false).years
  (years[0].year, years[years.size - 1].year)
}

fn shows(screen: Str, oldest: Int, newest: Int) -> Bool {
  (first, last) = years_on(screen)
  first <= oldest and newest <= last
}

fn years_lined_up(screen: Str) -> List<Int> {
  drawn = read_chart(screen, is_zoomed: false).years
  drawn.filter(column => column.between == "┃").map(column => column.year)
}

test "the rings that line up are in sight after a slide back, or after another beam's slide" {
  var player = player_in(86, :master)
  _ = player.lay(:holt_barn, 1981)
  _ = player.press(enter)
  _ = player.lay(:tithe_barn, 2026)
  slid_back = player.lay(:tithe_barn, 1941)
  expect shows(slid_back, 1894, 1941) and years_lined_up(slid_back) == [1896, 1912, 1913]

  expect player.press(down).contains("▸ Bridge pile")
  _ = player.lay(:bridge, 2026)
  picked_up = player.press(up)
  expect picked_up.contains("▸ Tithe Barn purlin") and picked_up.contains("bark 1941┘")
  expect shows(picked_up, 1894, 1941) and years_lined_up(picked_up) == [1896, 1912, 1913]
  expect player.mistakes_after_enter() == 0 and player.app.game.dated == 2
}

test "the record stays still while the shared years fit, and the newest 70 always show" {
  var player = player_in(1)
  at_first = years_on(player.lay(:holt_barn, 1956))
  for _ in 1956..1986 { expect years_on(player.press(right)) == at_first }
  expect shows(player.lay(:holt_barn, 2026), 1957, 2026)
  expect shows(player.lay(:holt_barn, 2006), 1937, 2006)
}
