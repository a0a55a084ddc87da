// Tree rings, and the years that they fall in when a beam is laid somewhere.
//
// Rings are always counted from the bark inward, so ring 0 is the newest.

// The year of the living tree's bark ring.
pub const present = 2026

pub const max_width = 32
pub const max_narrow_width = 4

// The width of one ring, in tenths of a millimeter.
pub type Width = Int where 1 <= it <= max_width
pub type Year = Int where 0 <= it <= present

pub fn is_narrow(width: Width) -> Bool { width <= max_narrow_width }

// One way to lay a beam against the calendar. A mark says that the tree grew no ring in some year,
// and `mark` is the number of rings that grew after it. The player can mark any year, and a beam's
// true position marks the one whose ring is really missing.
pub data Position { bark_year: Year, mark: Size? = none }

pub fn Position.year_of(self, ring: Size) -> Int {
  if @mark is some(newer) and ring >= newer { @bark_year - ring - 1 } else { @bark_year - ring }
}

// The year of the innermost ring, for a beam of `ring_count` rings.
pub fn Position.oldest_year(self, ring_count: Size) -> Int { @year_of(ring_count - 1) }

// Returns the ring that falls in this year, for a beam of `ring_count` rings.
pub fn Position.ring_in(self, year: Year, ring_count: Size) -> Size? {
  claim every ring in 0..ring_count { (result == ring) == (@year_of(ring) == year) }
  claim if result is some(ring) { ring < ring_count }

  if year > @bark_year or @marked_year() == year { return none }
  age = @bark_year - year
  ring = if @mark is some(newer) and age > newer { age - 1 } else { age }
  if ring < ring_count { ring } else { none }
}

pub fn Position.marked_year(self) -> Int? { @mark.map(newer => @bark_year - newer) }

// A missing ring has to lie between two rings, or nothing would show it.
pub fn Position.suits(self, ring_count: Size) -> Bool {
  if @mark is some(newer) { 0 < newer < ring_count } else { true }
}

// No two rings share a year, and no ring falls in the marked one.
pub proof fn each_ring_has_its_own_year(position: Position, outer: Size, inner: Size) {
  claim if outer < inner { position.year_of(inner) < position.year_of(outer) }
  claim position.marked_year() != position.year_of(outer)
}

// With no ring missing, there's one a year. A missing ring moves each earlier one back a year, and
// leaves the later ones where they were.
pub proof fn a_missing_ring_shifts_the_earlier_ones(bark_year: Year, mark: Size, ring: Size) {
  claim Position { bark_year }.year_of(ring) == bark_year - ring
  claim Position { bark_year, mark }.year_of(ring)
    == Position { bark_year }.year_of(ring) - if ring < mark { 0 } else { 1 }
}
