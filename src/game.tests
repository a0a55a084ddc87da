import ./samples { barn, mill, small_puzzle }
import ./valley

test "dating the chain in order lengthens the record, and naming the year wins" {
  var game = Game.new(small_puzzle())
  expect game.date(0, mill().truth) is :accepted and game.record().first_year() == 1940
  expect game.is_dated(0) and not game.is_dated(1) and not game.is_chain_dated()
  expect game.date(1, barn().truth) is :accepted and game.record().first_year() == 1915
  expect game.name_year(1965) is :accepted and game.is_won and game.mistakes == 0
}

test "a wrong year or a misplaced missing ring is a mistake, and leaves the record alone" {
  var game = Game.new(small_puzzle())
  wrong = each(
    Position { bark_year: 2001, mark: 15 },
    Position { bark_year: 2000, mark: 14 },
    Position { bark_year: 2000 },
  )
  expect game.date(0, wrong) is :refused(_)
  expect game.mistakes == 1 and game.record().first_year() == 1970
}

test "a wrong date's refusal goes by its verdict, and a near miss has the mark's year" {
  var game = Game.new(small_puzzle())
  expect game.date(0, Position { bark_year: 2010 }) == :refused(:no_match)
  expect game.date(0, Position { bark_year: 2000 }) == :refused(:partial_match)
  expect game.date(0, Position { bark_year: 2000, mark: 14 }) == :refused(:near_miss(1986))

  // Only a true date is likely to be strong with no mark, so this one has to stand in.
  whole_mill = samples.beam(:mill, 2000, 1940)
  game = Game.new(Puzzle.of(samples.living_tree(), [whole_mill, barn()]) else panic("it's fair"))
  expect game.refusal_of_wrong_date(0, whole_mill.truth) == :near_miss(none)
}

test "too short an overlap is refused, and isn't a mistake" {
  var game = Game.new(small_puzzle())
  expect game.date(1, each(barn().truth, Position { bark_year: 1988 })) is :refused(:too_short)
  expect game.mistakes == 0 and game.dated == 0
}

test "the barn's first ring, or another beam's year, doesn't win" {
  var game = Game.new(small_puzzle())
  expect game.date(0, mill().truth) is :accepted and game.date(1, barn().truth) is :accepted
  expect game.name_year(each(1915, 2000, 1964, 1966)) is :refused(_)
  expect not game.is_won and game.mistakes == 1
}

test "mistakes add up without a limit, and outlast a right answer" {
  var game = Game.new(small_puzzle())
  for bark_year in 1990..2020 {
    for mark in 1..=10 {
      expect game.date(1, Position { bark_year, mark }) is :refused(_)
    }
  }

  expect game.date(0, mill().truth) is :accepted
  expect game.date(1, barn().truth) is :accepted
  expect game.mistakes == 300
  expect game.name_year(1915) is :refused(_)
  expect game.name_year(1965) is :accepted
  expect game.mistakes == 301
}

test "a wrong date is refused however often it's tried, and costs one mistake" {
  var game = Game.new(small_puzzle())
  for _ in 0..300 {
    expect game.date(1, Position { bark_year: 1990 }) is :refused(_)
  }

  expect game.mistakes == 1 and game.dated == 0
}

test "a date that had too little overlap still costs a mistake once it has enough" {
  var game = Game.new(small_puzzle())
  wrong = Position { bark_year: 1980 }
  expect game.date(1, wrong) is :refused(_) and game.mistakes == 0
  expect game.date(0, mill().truth) is :accepted
  expect game.date(1, wrong) is :refused(_) and game.mistakes == 1
}

test "a true date is accepted even where the beam was put down" {
  beams = [mill(), samples.beam(:holt_barn, 1959, 1915)]
  var game = Game.new(Puzzle.of(samples.living_tree(), beams) else panic("it's fair"))
  expect game.date(0, mill().truth) is :accepted
  expect game.date(1, game.put_down_position()) is :accepted
}

test "the same wrong year for the barn counts each time" {
  var game = Game.new(small_puzzle())
  expect game.date(0, mill().truth) is :accepted and game.date(1, barn().truth) is :accepted
  expect game.name_year(1915) is :refused(_)
  expect game.name_year(1915) is :refused(_)
  expect game.mistakes == 2
}

test "an invented puzzle can be played to the end" {
  var game = Game.new(valley.puzzle_for(each(0..4)))
  for n, beam in copy game.puzzle.beams { expect game.date(n, beam.truth) is :accepted }
  barns = game.puzzle.beams.filter(beam => beam.source.is_barn)
  expect game.name_year(barns.map(beam => beam.truth.bark_year).min() else panic("no barn"))
    is :accepted
}
