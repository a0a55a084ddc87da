import ./samples { small_puzzle }

// The proof in proofs/app.stet is about this player. These runs show that its states do occur.
test "a valley can be won from the start" {
  var app = App.in_valley(1, each(:ordinary, :master))
  app.play_to_the_end()
  expect app.game.is_won and app.game.mistakes == 0
}

test "it can still be won after a wrong mark, a slide to either end and a wrong date" {
  var app = App.new(1, small_puzzle())
  for _ in 0..2 {
    app.slide(each(-100, 100))
    app.toggle_zoom()
    app.move_lens(each(-100, 100))
    app.toggle_mark()
    app.date()
    app.pick(-1)
  }

  mistakes = app.game.mistakes
  app.play_to_the_end()
  expect app.game.is_won and app.game.mistakes == mistakes
}

test "it can still be won, however many beams she has set aside" {
  var app = App.in_valley(1, each(:ordinary, :master))
  for _ in 0..each(1, 7, 9, 10) { app.set_aside() }
  app.play_to_the_end()
  expect app.game.is_won and app.game.mistakes == 0
}

test "dating a beam moves the others to the record's new old end, and clears their marks" {
  var app = App.new(1, small_puzzle())
  app.slide(30)
  app.toggle_zoom()
  app.toggle_mark()
  app.play_next_beam()
  expect app.beam().source == :holt_barn and app.position() == Position { bark_year: 1959 }
}
