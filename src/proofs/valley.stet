// Lemmas that carry what's known of each beam along the chain of records.
part of valley

// The record only ever takes rings from the beams, so it tells the weather if they do.
proof fn the_record_tells_the_weather(valley: Valley, puzzle: Puzzle, dated: Size) {
  require dated <= puzzle.beams.size and valley.is_told_by(puzzle.records[0])
  require every beam in puzzle.beams { valley.grew(beam) }
  claim every n in 0..dated + 1 { valley.is_told_by(puzzle.records[n]) }

  // By induction on the beams that are dated.
  if dated > 0 {
    the_record_tells_the_weather(valley, puzzle, dated - 1)
    prove is_link(puzzle.records[dated - 1], puzzle.beams[dated - 1], puzzle.records[dated])
    prove valley.grew(puzzle.beams[dated - 1])
  }
}

// Where the record begins once the first `dated` beams are on it.
spec fn start_after(living_tree: Record, beams: [Beam], dated: Int) -> Int {
  if 0 < dated <= beams.size { first_year_of(beams[dated - 1]) } else { living_tree.first_year() }
}

// A beam takes the record back to its own first ring, since its missing year was already there.
proof fn reaches_first_ring(before: Record, beam: Beam, after: Record) {
  require after.adds_to(before, beam.rings, beam.truth)
    and after.goes_back_with(beam.rings, beam.truth)
  require has_room_around_missing_ring(beam, before.first_year())
    and before.first_year() <= beam.truth.bark_year
  require first_year_of(beam) > 0
  require first_year_of(beam) <= before.first_year() or after.widths.size > before.widths.size
  claim after.first_year() == first_year_of(beam)
}
