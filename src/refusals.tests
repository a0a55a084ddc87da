// Random play hardly ever finds such a date.
test "a date that's strong but wrong, and has no mark, sends her to look for the clash" {
  expect words_for(:near_miss(none))
    == "Close, but not the true match. Zoom in, and look where the rings clash."
}
