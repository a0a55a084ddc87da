import ./samples { barn, beam, living_tree, mill, small_puzzle, stray, widths }
import ./valley

fn is_offered(beams: [Beam]) -> Bool { Puzzle.of(living_tree(), beams) is not none }

test "a fair chain is offered, with the record at each step" {
  puzzle = small_puzzle()
  expect puzzle.records.map(record => record.first_year()) == [1970, 1940, 1915]
  expect puzzle.records[2].widths == widths(2026, 1915)
  expect puzzle.barn_year() == 1965
}

test "a chain has to end at a barn" { expect not is_offered([]) and not is_offered([mill()]) }

test "two beams from one place aren't offered, since the shed would show just one" {
  expect not is_offered([Beam { ..mill(), source: barn().source }, barn()])
}

test "the sources are in order of name" {
  expect Source.all.map(source => source.title).is_sorted()
}

test "a link needs twenty rings of overlap" {
  expect is_offered([mill(), beam(:holt_barn, 1959, 1915)])
  expect not is_offered([mill(), beam(:holt_barn, 1958, 1915)])
  expect not is_offered([barn()])
}

test "each beam has to lengthen the record" {
  expect is_offered([mill(), beam(:holt_barn, 1965, 1939)])
  expect not is_offered([mill(), beam(:holt_barn, 1965, 1940)])
}

test "a beam mustn't be datable before its turn" {
  expect is_offered([mill(), beam(:holt_barn, 1988, 1915)])
  expect not is_offered([mill(), beam(:holt_barn, 1989, 1915)])
}

test "a true match that another position beats isn't offered" {
  lookalike = Beam { ..barn(), rings: widths(2020, 1990) + widths(1934, 1915) }
  expect not is_offered([mill(), lookalike])
}

test "a missing ring that's put in the wrong place isn't offered" {
  misplaced = Beam { ..mill(), truth: Position { bark_year: 2000, mark: each(none, 14, 16) } }
  expect not is_offered([misplaced, barn()])
}

// Returns the beam with these rings too narrow to agree with the record.
fn spoiled(take timber: Beam, rings: [Size]) -> Beam {
  for ring in rings { timber.rings[ring] = 1 }
  timber
}

fn is_best_match(timber: Beam) -> Bool { living_tree().is_best_match(timber.rings, timber.truth) }

test "a true match that isn't strong isn't offered" {
  // It shares 21 years with the living tree, so three clashes leave it 15 points.
  whole = beam(:holt_barn, 1990, 1940)
  expect is_offered([spoiled(whole, [0, 1, 2])])

  faint = spoiled(whole, [0, 1, 2, 3])
  expect is_best_match(faint) and not is_offered([faint])
}

test "a beam that looks strong before its missing ring is marked isn't offered" {
  // Nearly all of the shared rings are on one side of the missing year, or nearly all on the other.
  missing = each(1975, 2015)
  lopsided = Beam {
    source: :holt_barn,
    rings: widths(2020, missing + 1) + widths(missing - 1, 1940),
    truth: Position { bark_year: 2020, mark: 2020 - missing },
  }

  expect is_best_match(lopsided) and not is_offered([lopsided])
}

test "a beam that shows no sign of a match before its missing ring is marked isn't offered" {
  hidden = spoiled(mill(), [0, 1, 2, 3, 26, 27, 28])
  expect living_tree().verdict(hidden.rings, hidden.truth) == :strong
  expect is_best_match(hidden) and not is_offered([hidden, barn()])
}

test "the tool marks change in 1810 and 1900" {
  tool_marks = [1809, 1810, 1899, 1900].map(year => beam(:inn, year, 1780).tool_marks())
  expect tool_marks == [:axe_hewn, :pit_sawn, :pit_sawn, :mill_sawn]
}

// Master valley 1, with the names of an ordinary valley's beams and no strays yet.
fn master_chain() -> Puzzle {
  ordinary = valley.puzzle_for(1)
  Puzzle.of(ordinary.records[0], ordinary.beams, :master) else panic("it's fair by eye")
}

test "a stray has 52 to 100 rings" {
  puzzle = master_chain()
  taken = [51, 52, 100, 101].map(rings => puzzle.with_strays([stray(:forge, rings)]) is not none)
  expect taken == [false, true, true, false]
}

test "a stray has a name of its own" {
  puzzle = master_chain()
  expect puzzle.with_strays([stray(:forge), stray(:school)]) is not none
  expect puzzle.with_strays([stray(:forge), stray(each(:forge, :inn))]) is none
}

test "a stray isn't a barn's beam, even if the valley has no barn of that name" {
  first = valley.puzzle_for(1)
  beams = [Beam { ..first.beams[0], source: :forge }] + first.beams[1..]
  puzzle = Puzzle.of(first.records[0], beams, :master) else panic("it's fair by eye")
  expect puzzle.with_strays([stray(:school)]) is not none
  expect puzzle.with_strays([stray(:holt_barn)]) is none
}

test "a stray that's strong only with a mark, or only on the last record, isn't offered" {
  puzzle = master_chain()
  record = puzzle.records[8].widths

  // Its outer rings are the record's oldest, with or without one missing.
  old_end = record.last_items(24)
  padding = List.filled(40, Width(32))
  rings = each(old_end + padding, old_end[..10] + old_end[11..] + padding)
  expect not puzzle.records[7].has_strong_match(rings)
  expect puzzle.with_strays([Beam { ..stray(:forge), rings }]) is none
}
