test "rings count back a year each from the bark" {
  position = Position { bark_year: 1900 }
  expect [0, 1, 2, 3].map(ring => position.year_of(ring)) == [1900, 1899, 1898, 1897]
  expect position.marked_year() is none and position.oldest_year(4) == 1897
}

test "a missing ring shifts only the earlier rings" {
  position = Position { bark_year: 1900, mark: 2 }
  expect [0, 1, 2, 3].map(ring => position.year_of(ring)) == [1900, 1899, 1897, 1896]
  expect position.marked_year() == 1898 and position.oldest_year(4) == 1896
}

test "the marked year, and years past either end, have no ring" {
  position = Position { bark_year: 1900, mark: 2 }
  expect position.ring_in(each(1901, 1898, 1895), 4) is none
  expect position.ring_in(1900, 4) == 0 and position.ring_in(1896, 4) == 3
}

test "a ring can only be missing between two others" {
  expect Position { bark_year: 1900, mark: each(1, 3) }.suits(4)
  expect not Position { bark_year: 1900, mark: each(0, 4) }.suits(4)
}
