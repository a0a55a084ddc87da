// The years 2026 back to 2019.
fn sample() -> Record { Record.of_living_tree([10, 20, 30, 2, 25, 8, 16, 30]) }

test "rings agree within the tolerance, on either side" {
  expect sample().fit(each(17, 20, 23), 2025) == :agrees
  expect sample().fit(each(16, 24), 2025) == :clashes
  expect sample().fit(10, each(2018, 2027)) == :off_record
}

test "the score is agreements less clashes, and rings off the record don't count" {
  expect sample().score([8, 16, 30, 5, 5], Position { bark_year: 2021 }) == 3
  expect sample().score([8, 16, 1, 5, 5], Position { bark_year: 2021 }) == 1
  expect sample().score([8, 16, 30, 5, 5], Position { bark_year: 2020 }) == -2
}

test "marking the missing ring brings the earlier rings into line, for one point" {
  beam: List<Width> = [20, 30, 25, 8, 16]
  expect sample().score(beam, Position { bark_year: 2025 }) == -1
  expect sample().score(beam, Position { bark_year: 2025, mark: 2 }) == 4
  expect sample().is_best_match(beam, Position { bark_year: 2025, mark: 2 })
  expect not sample().is_best_match(beam, Position { bark_year: 2025, mark: each(none, 1, 3) })
}

test "a mark beyond the record doesn't tie with the true match" {
  expect sample().is_best_match([8, 16, 30, 5, 5], Position { bark_year: 2021 })
}

test "a tie isn't a best match" {
  repeating = Record.of_living_tree([5, 20, 30, 5, 20, 30])
  expect not repeating.is_best_match([5, 20, 30], Position { bark_year: each(2026, 2023) })
}

test "twenty shared rings are enough, and nineteen aren't" {
  record = Record.of_living_tree(List.filled(30, 10))
  expect record.first_year() == 1997
  beam: List<Width> = List.filled(40, 10)
  expect record.overlaps_enough(beam, Position { bark_year: 2016 })
  expect not record.overlaps_enough(beam, Position { bark_year: 2015 })
  expect record.overlaps_enough(beam[..20], Position { bark_year: 2026 })
  expect not record.overlaps_enough(beam[..19], Position { bark_year: 2026 })
}

test "a marked year on the record isn't a shared ring" {
  record = Record.of_living_tree(List.filled(30, 10))
  beam: List<Width> = List.filled(40, 10)
  mark = each(1, 19)
  expect not record.overlaps_enough(beam, Position { bark_year: 2016, mark })
  expect record.overlaps_enough(beam, Position { bark_year: 2017, mark })
  expect record.overlaps_enough(beam, Position { bark_year: 2016, mark: 20 })
}

test "a beam adds only the years before the record began" {
  longer = sample().extended([9, 15, 29, 5, 6], Position { bark_year: 2021 })
  expect longer.widths == [10, 20, 30, 2, 25, 8, 16, 30, 5, 6] and longer.first_year() == 2017
}

test "the added years allow for a missing ring" {
  longer = sample().extended([9, 29, 5, 6], Position { bark_year: 2021, mark: 1 })
  expect longer.width_in(2018) == 5 and longer.width_in(2017) == 6 and longer.first_year() == 2017
}

// Returns a beam that scores this much on a record whose widths are all 10.
fn beam_scoring(points: Int) -> List<Width> {
  agreeing: List<Width> = List.filled(points + 10, 10)
  clashing: List<Width> = List.filled(10, 20)
  agreeing + clashing
}

test "a verdict follows the score, once there's enough overlap" {
  record = Record.of_living_tree(List.filled(40, 10))
  at = Position { bark_year: 2026 }
  expect record.verdict(beam_scoring(15), at) == :strong
  expect record.verdict(beam_scoring(each(2, 14)), at) == :promising
  expect record.verdict(beam_scoring(1), at) == :poor
  expect record.verdict(List.filled(each(19, 30), 10), Position { bark_year: 2005 }) == :too_short
}

test "a narrow ring lines up only on a narrow year, and a missing ring doesn't" {
  record = Record.of_living_tree([4, 5, 1, 2, 20, 3])
  expect record.lined_up([4, 4, 5, 1, 2, 3, 3], Position { bark_year: 2026 }) == 3
  expect record.lined_up([4, 4, 1, 20, 3], Position { bark_year: 2026, mark: 2 }) == 3
}
