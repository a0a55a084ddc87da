import ./samples { barn, mill, small_puzzle }
import ./valley

test "dating the chain in order lengthens the record, and naming the year wins" {
  var game = Game.new(small_puzzle())
  expect game.date(0, mill().truth) and game.record().first_year() == 1940
  expect game.is_dated(0) and not game.is_dated(1) and not game.is_shed_empty()
  expect game.date(1, barn().truth) and game.record().first_year() == 1915
  expect game.name_year(1965) and game.is_won and game.mistakes == 0
}

test "a wrong year or a misplaced missing ring is a mistake, and leaves the record alone" {
  var game = Game.new(small_puzzle())
  wrong = each(
    Position { bark_year: 2001, gap: 15 },
    Position { bark_year: 2000, gap: 14 },
    Position { bark_year: 2000 },
  )
  expect not game.date(0, wrong)
  expect game.mistakes == 1 and game.record().first_year() == 1970
}

test "too short an overlap is refused, and isn't a mistake" {
  var game = Game.new(small_puzzle())
  expect not game.date(1, each(barn().truth, Position { bark_year: 1988 }))
  expect game.mistakes == 0 and game.dated == 0
}

test "the barn's first ring, or another beam's year, doesn't win" {
  var game = Game.new(small_puzzle())
  expect game.date(0, mill().truth) and game.date(1, barn().truth)
  expect not game.name_year(each(1915, 2000, 1964, 1966))
  expect not game.is_won and game.mistakes == 1
}

test "mistakes add up without a limit, and outlast a right answer" {
  var game = Game.new(small_puzzle())
  for _ in 0..300 { expect not game.date(1, Position { bark_year: 1989 }) }
  expect game.date(0, mill().truth) and game.date(1, barn().truth) and game.mistakes == 300
  expect not game.name_year(1915) and game.name_year(1965) and game.mistakes == 301
}

test "an invented puzzle can be played to the end" {
  var game = Game.new(valley.puzzle_for(each(0..4)))
  for n, beam in copy game.puzzle.beams { expect game.date(n, beam.truth) }
  barns = game.puzzle.beams.filter(beam => beam.source.is_barn)
  expect game.name_year(barns.map(beam => beam.truth.bark_year).min() else panic("no barn"))
}
