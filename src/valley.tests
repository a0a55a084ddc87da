test "the same number gives the same puzzle, and another gives another" {
  expect puzzle_for(7).beams == puzzle_for(7).beams
  expect puzzle_for(7).beams != puzzle_for(8).beams
}

// Players pass these numbers on, so a change to what the generator draws has to be deliberate.
test "a numbered valley is what it has always been" {
  (number, barn_year, years, total_width) =
    each((1, 1735, 345, 5658), (2, 1751, 354, 5526), (3, 1768, 341, 5633), (4, 1749, 346, 5618))
  puzzle = puzzle_for(number)
  widths = puzzle.records[8].widths
  expect puzzle.barn_year() == barn_year and widths.size == years
  expect widths.sum(width => Int(width)) == total_width
}

test "every tree is narrow in just the dry years, and only a dry year loses its ring" {
  (valley, puzzle) = invent(each(0..12))
  for age, width in puzzle.records[0].widths {
    expect is_narrow(width) == (valley.weather[age] is :dry)
  }

  for beam in puzzle.beams {
    for ring, width in beam.rings {
      expect is_narrow(width) == (valley.weather_in(beam.truth.year_of(ring)) is :dry)
    }

    if beam.truth.marked_year() is some(year) { expect valley.weather_in(year) is :dry }
  }
}

test "a valley has eight beams, three lacking a ring, and centuries of record" {
  puzzle = puzzle_for(each(0, 1, -1, Int.max_value(), Int.min_value()))
  expect Set.of(puzzle.beams.map(beam => beam.source.name)).size == 8 and puzzle.beams.size == 8
  expect puzzle.beams.count(beam => beam.truth.mark is not none) == 3
  expect puzzle.beams[0].truth.mark is none
  expect 280 <= puzzle.records[8].widths.size <= max_years
}

test "a missing year is narrow on the record, with ten shared rings on each side" {
  puzzle = puzzle_for(each(1..4))
  for n, beam in puzzle.beams {
    missing = beam.truth.marked_year() else continue
    record = puzzle.records[n]
    years = List.filled_by(beam.rings.size, ring => beam.truth.year_of(ring))
    shared_years = years.filter(year => record.width_in(year) is not none)
    expect shared_years.count(year => year > missing) >= 10
    expect shared_years.count(year => year < missing) >= 10
    expect record.width_in(missing) is some(width) and is_narrow(width)
  }
}

// The score by the README's words. A missing ring is a blank in the row of years.
fn plain_score(record: [Width], row: [Width?], bark_age: Int) -> Int {
  var points = 0
  for at, slot in row {
    if slot is some(width) {
      if record.get(bark_age + at) is some(known) {
        points += if (known - width).abs() <= 3 { 1 } else { -1 }
      }
    } else {
      points -= 1
    }
  }

  points
}

test "a plain search for the top score finds each true match, and no tie" {
  puzzle = puzzle_for(each(20..23))
  for n, beam in puzzle.beams {
    record = puzzle.records[n].widths
    var top = -1000, winners = List<Position>()
    for blank in 0..beam.rings.size {
      var row: List<Width?> = beam.rings.map(width => some(width))
      if blank > 0 { row.insert(blank, none) }
      for age in 0..record.size {
        points = plain_score(record, row, age)
        if points > top { (top, winners) = (points, []) }
        if points == top {
          winners.push(Position {
            bark_year: 2026 - age,
            mark: if blank > 0 { blank } else { none },
          })
        }
      }
    }

    expect winners == [beam.truth]
  }
}

// How many narrow rings each beam lines up, at its true date.
fn lined_up(puzzle: Puzzle) -> List<Int> {
  List.filled_by(8, n => puzzle.records[n].lined_up(puzzle.beams[n].rings, puzzle.beams[n].truth))
}

fn has_the_same_rings(one: Puzzle, other: Puzzle) -> Bool {
  one.records == other.records
    and one.beams.map(beam => (beam.rings, beam.truth))
      == other.beams.map(beam => (beam.rings, beam.truth))
}

test "a master valley has the ordinary one's rings, even if three narrow rings only just line up" {
  number = each(1, 3, 5, 23)
  master = puzzle_for(number, :master)
  expect has_the_same_rings(master, puzzle_for(number))
  if number is 5 | 23 { expect lined_up(master).count(pairs => pairs == 3) == 2 }
}

test "a master valley has other rings if an ordinary beam lines up fewer than three" {
  (number, source, pairs) = each((2, Source.mill, 2), (4, Source.chapel, 1))
  ordinary = puzzle_for(number)
  n = ordinary.beams.find_where(beam => beam.source == source) else panic("it has that beam")
  expect lined_up(ordinary)[n] == pairs

  master = puzzle_for(number, :master)
  expect master.records[0] != ordinary.records[0] and lined_up(master).all(count => count >= 3)
}

test "any master valley has the ordinary one's rings just if those are fair by eye" (number: Int) {
  set_time_limit(120s)
  ordinary = puzzle_for(number)
  expect has_the_same_rings(puzzle_for(number, :master), ordinary)
    == lined_up(ordinary).all(pairs => pairs >= 3)
}

test "an ordinary valley's beams have the names that they've always had" {
  expect puzzle_for(1).beams.map(beam => beam.source)
    == [:holt_barn, :inn, :mill, :granary, :chapel, :crag_barn, :bridge, :tithe_barn]
}

test "at master level the barns keep their names, and the other seven are shuffled" {
  number = each(1, 3, 5, 23)
  ordinary = puzzle_for(number).beams.map(beam => beam.source)
  master = puzzle_for(number, :master).beams.map(beam => beam.source)
  for n, source in master {
    if source.is_barn or ordinary[n].is_barn { expect source == ordinary[n] }
  }

  expect master != ordinary
}

test "the same number gives the same master valley, which has two strays" {
  number = each(2, 0, -1, Int.max_value(), Int.min_value())
  puzzle = puzzle_for(number, :master)
  expect puzzle == puzzle_for(number, :master)
  expect puzzle.beams.size == 8 and puzzle.strays.size == 2
}

// Players pass these on too. Valley 1 has the ordinary one's rings, and valley 2 doesn't.
test "a numbered master valley is what it has always been" {
  (number, barn_year, stray_widths) = each((1, 1735, [1328, 1340]), (2, 1749, [1188, 1378]))
  puzzle = puzzle_for(number, :master)
  expect puzzle.barn_year() == barn_year
  expect puzzle.strays.map(stray => stray.rings.sum(width => Int(width))) == stray_widths
}

test "any name but a barn's can be left for a stray" {
  var rng = random.new(1)
  left = List
    .filled_by(30, _ => shuffled_names(edit rng))
    .flat_map(sources => Source.all.filter(source => not sources.has(source)))
  expect left.size == 60 and not left.any(source => source.is_barn)
  expect Set.of(left.map(source => source.name)).size == 7
}

test "strays have all the tool marks, and dry years like any beam's" {
  set_time_limit(120s)
  strays = [1, 2, 3, 4].flat_map(number => puzzle_for(number, :master).strays)
  expect Set.of(strays.map(stray => stray.tool_marks().name)).size == 3
  expect strays.all(stray => stray.rings.count(width => is_narrow(width)) >= 3)
}
