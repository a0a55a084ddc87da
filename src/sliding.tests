// Sliding the beam in hand. scrolling.tests has how the chart follows it.
import ./player { down, left, page_down, page_up, right, screen_after, up }

test "the beam slides by one year or ten" {
  expect screen_after(right + right + left).contains("bark 1990┘")
  expect screen_after(page_down + page_down + page_up).contains("bark 1999┘")
}

test "the beam stops at the ends of the record, and the chart follows it" {
  expect screen_after(page_down.repeat(9)).contains("bark 2026┘")
  expect screen_after(page_up.repeat(9)).contains("bark 1970┘")
  expect screen_after(left).contains("too little overlap")
}

test "each beam stays where it was left" {
  expect screen_after(right + down).contains("Mill lintel at 1930–1989")
  expect screen_after(right + down + each(up, down)).contains("Holt Barn tie beam at 1940–1990")
}
