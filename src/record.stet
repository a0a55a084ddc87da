// The valley's record of ring widths, and how well a beam matches it.
import ./rings { Position, Width, Year, is_narrow, present }

// Two trees never grow quite alike, so rings agree if their widths are this close.
pub const tolerance = 3

// A match over fewer rings than this could be luck.
pub const min_overlap = 20

// One width for each year, counting back from the present.
pub type Record { pub readonly widths: List<Width> } where 1 <= widths.size <= present

pub type Fit = agrees | clashes | off_record

// What a score suggests. Part of a beam matches if it's `promising`, as when a ring is missing.
pub type Verdict = too_short | poor | promising | strong

const promising_score = 2
const strong_score = 15

pub fn Record.of_living_tree(widths: [Width]) -> Record {
  require 1 <= widths.size <= present

  Record { widths }
}

pub fn Record.first_year(self) -> Year { present - @widths.size + 1 }

pub fn Record.width_in(self, year: Int) -> Width? {
  if @first_year() <= year <= present { @widths[present - year] } else { none }
}

pub fn Record.fit(self, width: Width, year: Int) -> Fit {
  known = @width_in(year) else return :off_record
  if (known - width).abs() <= tolerance { :agrees } else { :clashes }
}

// A point for each ring that agrees, less one for each that clashes. Marking a missing ring costs a
// point too, so that a mark which explains nothing can't tie with the true match.
pub fn Record.score(self, beam: [Width], position: Position) -> Int {
  claim result == @defined_score(beam, position)

  var points = -mark_cost(position)
  for ring, width in beam {
    match @fit(width, position.year_of(ring)) {
      :agrees => points += 1
      :clashes => points -= 1
      :off_record => {}
    }
  }

  points
}

fn mark_cost(position: Position) -> Int {
  if position.mark is none { 0 } else { 1 }
}

pub spec fn Record.defined_score(self, beam: [Width], position: Position) -> Int {
  @tally(beam, position, beam.size) - if position.mark is not none { 1 } else { 0 }
}

// The points for the beam's outermost `count` rings.
spec fn Record.tally(self, beam: [Width], position: Position, count: Int) -> Int {
  if not 0 < count <= beam.size { return 0 }
  ring = count - 1
  age = present
    - position.bark_year
    + ring
    + if position.mark is some(mark) and mark <= ring { 1 } else { 0 }
  points = if age >= @widths.size {
    0
  } else if -3 <= @widths[age] - beam[ring] <= 3 {
    1
  } else {
    -1
  }

  @tally(beam, position, ring) + points
}

// Whether the beam can be laid there. Its bark ring has to be somewhere on the record.
pub fn Record.allows(self, beam: [Width], position: Position) -> Bool {
  position.bark_year >= @first_year() and position.suits(beam.size)
}

// Whether enough of the beam's rings lie on the record to date it by. A marked year has no ring.
pub fn Record.overlaps_enough(self, beam: [Width], position: Position) -> Bool {
  claim result == (@shared_rings(beam, position) >= 20)

  beam.size >= min_overlap and position.year_of(min_overlap - 1) >= @first_year()
}

// How many of the beam's rings fall in a year that the record has.
pub spec fn Record.shared_rings(self, beam: [Width], position: Position) -> Int {
  @shared_among(position, beam.size)
}

// The same for its outermost `count` rings.
spec fn Record.shared_among(self, position: Position, count: Size) -> Int {
  // They're the outermost ones, so there are twenty just if the twentieth is among them.
  claim 0 <= result <= count
  claim if count > 0 {
    (result == count) == (position.year_of(count - 1) >= @first_year())
  }

  claim (result >= 20) == (count >= 20 and position.year_of(19) >= @first_year())

  if count == 0 { return 0 }
  ring = count - 1
  @shared_among(position, ring) + if @width_in(position.year_of(ring)) is none { 0 } else { 1 }
}

pub fn Record.verdict(self, beam: [Width], position: Position) -> Verdict {
  claim result == @defined_verdict(beam, position)

  // Nothing is called a match on fewer than twenty rings.
  claim (result is :too_short) == (@shared_rings(beam, position) < 20)

  if not @overlaps_enough(beam, position) { return :too_short }
  points = @score(beam, position)
  if points >= strong_score {
    :strong
  } else if points >= promising_score {
    :promising
  } else {
    :poor
  }
}

// The numbers are README.md's, written out so that a slip in a constant can't change both sides.
pub spec fn Record.defined_verdict(self, beam: [Width], position: Position) -> Verdict {
  if @shared_rings(beam, position) < 20 { return :too_short }
  points = @defined_score(beam, position)
  if points < 2 { :poor } else if points < 15 { :promising } else { :strong }
}

// How many of the beam's narrow rings fall on narrow years, which is what the eye goes by.
pub fn Record.lined_up(self, beam: [Width], position: Position) -> Int {
  claim result == @narrow_pairs(beam, position)

  var pairs = 0
  for ring, width in beam {
    if is_narrow(width) and @width_in(position.year_of(ring)) is some(known) and is_narrow(known) {
      pairs += 1
    }
  }

  pairs
}

pub spec fn Record.narrow_pairs(self, beam: [Width], position: Position) -> Int {
  @narrow_pairs_among(beam, position, beam.size)
}

// The same for its outermost `count` rings.
spec fn Record.narrow_pairs_among(self, beam: [Width], position: Position, count: Int) -> Int {
  if not 0 < count <= beam.size { return 0 }
  ring = count - 1
  age = present - position.year_of(ring)
  is_pair = age < @widths.size and @widths[age] <= 4 and beam[ring] <= 4
  @narrow_pairs_among(beam, position, ring) + if is_pair { 1 } else { 0 }
}

pub spec fn Record.outscores_all(self, beam: [Width], position: Position) -> Bool {
  every other: Position { @outscores(beam, position, other) }
}

spec fn Record.outscores(self, beam: [Width], position: Position, other: Position) -> Bool {
  is_rival = other != position
    and other.bark_year > present - @widths.size
    and (other.mark is none or (other.mark is some(mark) and 0 < mark < beam.size))
  not is_rival or @defined_score(beam, other) < @defined_score(beam, position)
}

pub fn Record.is_best_match(self, beam: [Width], position: Position) -> Bool {
  claim if result { @outscores_all(beam, position) }

  best = @score(beam, position)
  for bark_year in @first_year()..present + 1 {
    invariant every other: Position {
      if other.bark_year < bark_year { @outscores(beam, position, other) }
    }

    for mark in 0..max(beam.size, 1) {
      invariant every other: Position {
        if other.bark_year == bark_year and (other.mark else 0) < mark {
          @outscores(beam, position, other)
        }
      }

      rival = Position { bark_year, mark: if mark == 0 { none } else { mark } }
      if rival != position and @score(beam, rival) >= best { return false }
    }
  }

  true
}

// No year or mark of the beam is a strong match.
pub spec fn Record.is_nowhere_strong(self, beam: [Width]) -> Bool {
  every position: Position { not @is_strong_at(beam, position) }
}

spec fn Record.is_strong_at(self, beam: [Width], position: Position) -> Bool {
  position.bark_year > present - @widths.size
    and (position.mark is none or (position.mark is some(mark) and 0 < mark < beam.size))
    and @defined_verdict(beam, position) == :strong
}

pub fn Record.has_strong_match(self, beam: [Width]) -> Bool {
  claim result or @is_nowhere_strong(beam)

  for bark_year in @first_year()..present + 1 {
    invariant every other: Position {
      if other.bark_year < bark_year { not @is_strong_at(beam, other) }
    }

    for mark in 0..max(beam.size, 1) {
      invariant every other: Position {
        if other.bark_year == bark_year and (other.mark else 0) < mark {
          not @is_strong_at(beam, other)
        }
      }

      position = Position { bark_year, mark: if mark == 0 { none } else { mark } }
      if @verdict(beam, position) is :strong { return true }
    }
  }

  false
}

// Returns the record with the beam's rings added for the years before it began. It goes back as far
// as the beam has a ring for every year.
pub fn Record.extended(self, beam: [Width], position: Position) -> Record {
  claim result.adds_to(self, beam, position)
  claim result.goes_back_with(beam, position)

  var widths = copy @widths
  while widths.size < present and position.ring_in(present - widths.size, beam.size) is some(ring) {
    widths.push(beam[ring])
  }

  Record { widths }
}

// Every year of `before` is unchanged, and each new year has the beam's ring for that year.
pub spec fn Record.adds_to(self, before: Record, beam: [Width], position: Position) -> Bool {
  @widths.size >= before.widths.size
    and @widths[..before.widths.size] == before.widths
    and every age in before.widths.size..@widths.size {
      position.ring_in(present - age, beam.size) is some(ring) and @widths[age] == beam[ring]
    }
}

// It doesn't stop short: the beam has no ring for the year before it begins.
pub spec fn Record.goes_back_with(self, beam: [Width], position: Position) -> Bool {
  @widths.size == present or position.ring_in(present - @widths.size, beam.size) is none
}
