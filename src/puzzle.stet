// A puzzle that's fit to offer. `Puzzle.of` is the only way to make one, and `with_strays` the only
// way to add to it. They refuse the rest.
import ./record { Record }
import ./rings { Position, Width, Year }

// The master level is played by eye, without the score.
pub type Level = ordinary | master

// How many of a beam's narrow rings have to fall on narrow years, for it to be dated by eye.
const min_lined_up = 3

const min_stray_rings = 52
const max_stray_rings = 100

// Where a beam came from.
pub table Source | title: Str           | is_barn: Bool {
  bridge         | "Bridge pile"        | false
  chapel         | "Chapel rafter"      | false
  crag_barn      | "Crag Barn cruck"    | true
  forge          | "Forge joist"        | false
  granary        | "Granary post"       | false
  holt_barn      | "Holt Barn tie beam" | true
  inn            | "Inn mantel"         | false
  mill           | "Mill lintel"        | false
  school         | "School sill"        | false
  tithe_barn     | "Tithe Barn purlin"  | true
}

pub data Beam { source: Source, rings: List<Width>, truth: Position }

// How a beam was cut, which hints at its age. The oldest way comes first.
pub table ToolMarks | title: Str {
  axe_hewn          | "axe-hewn"
  pit_sawn          | "pit-sawn"
  mill_sawn         | "mill-sawn"
}

pub fn Beam.tool_marks(self) -> ToolMarks {
  claim (result is :mill_sawn) == (@truth.bark_year >= 1900)
  claim (result is :axe_hewn) == (@truth.bark_year < 1810)

  year = @truth.bark_year
  if year >= 1900 { :mill_sawn } else if year >= 1810 { :pit_sawn } else { :axe_hewn }
}

// The beams are in the order that they can be dated, and `records[n]` is the record once the first
// n have been.
pub type Puzzle {
  pub readonly level: Level,
  pub readonly beams: List<Beam>,
  pub readonly records: List<Record>,
  // These grew in another valley. A stray's `truth` is its date there, and means nothing here.
  pub readonly strays: List<Beam> = [],
}
  claim @beams.size > 0 and @records.size == @beams.size + 1

  // There's a chain of overlapping beams, each with a true match that outscores the other
  // positions.
  claim every n in 0..@beams.size { is_link(@records[n], @beams[n], @records[n + 1]) }

  // The words beside the score lead to each of those matches.
  claim every n in 0..@beams.size { words_lead_to(@beams[n], @records[n]) }

  // At master level, so do the narrow rings.
  claim every n in 0..@beams.size {
    @level is :ordinary or @records[n].narrow_pairs(@beams[n].rings, @beams[n].truth) >= 3
  }

  // No beam overlaps enough before its turn, so those are the only records that it's dated on.
  claim every n in 0..@beams.size {
    every earlier in 0..n {
      not @records[earlier].overlaps_enough(@beams[n].rings, @beams[n].truth)
    }
  }

  // The player knows a beam by where it came from, so no two came from the same place.
  claim every n in 0..@beams.size {
    every earlier in 0..n { @beams[earlier].source != @beams[n].source }
  }

  // The chain ends at a barn, and nothing in it is older.
  claim @beams[@beams.size - 1].source.is_barn
  claim every beam in @beams {
    beam.truth.bark_year >= @beams[@beams.size - 1].truth.bark_year
  }

  // Only the master level has strays. They pass for the valley's own, and have names of their own.
  claim @level is :master or @strays.is_empty()
  claim every stray in @strays { 52 <= stray.rings.size <= 100 and not stray.source.is_barn }
  claim every n in 0..@strays.size {
    (every beam in @beams { beam.source != @strays[n].source })
      and every earlier in 0..n { @strays[earlier].source != @strays[n].source }
  }

  // A stray is never a strong match, at any stage.
  claim every stray in @strays {
    every record in @records { record.is_nowhere_strong(stray.rings) }
  }

pub spec fn is_link(before: Record, beam: Beam, after: Record) -> Bool {
  before.allows(beam.rings, beam.truth)
    and before.overlaps_enough(beam.rings, beam.truth)
    and before.outscores_all(beam.rings, beam.truth)
    and after.widths.size > before.widths.size
    and after.adds_to(before, beam.rings, beam.truth)
    and after.goes_back_with(beam.rings, beam.truth)
}

// The true match is strong. A beam that lacks a ring isn't strong at or just before its true year
// until it's marked, and partly matches at one of the two.
pub spec fn words_lead_to(beam: Beam, record: Record) -> Bool {
  bark_year = beam.truth.bark_year
  if record.defined_verdict(beam.rings, beam.truth) != :strong { return false }
  if beam.truth.mark is none { return true }
  if bark_year == 0 { return false }
  newer_part = record.defined_verdict(beam.rings, Position { bark_year })
  older_part = record.defined_verdict(beam.rings, Position { bark_year: bark_year - 1 })
  newer_part != :strong
    and older_part != :strong
    and (newer_part == :promising or older_part == :promising)
}

pub fn Puzzle.of(living_tree: Record, beams: [Beam], level: Level = :ordinary) -> Puzzle? {
  claim if result is some(puzzle) {
    puzzle.beams == beams and puzzle.records[0] == living_tree and puzzle.level == level
  }

  barn = try beams.last()
  if not barn.source.is_barn { return none }
  if beams.any(beam => beam.truth.bark_year < barn.truth.bark_year) { return none }

  var records: List<Record> = [living_tree]
  for n, beam in beams {
    if beams[..n].any(earlier => earlier.source == beam.source) { return none }
    if records[..n].any(earlier => earlier.overlaps_enough(beam.rings, beam.truth)) { return none }
    if level is :master and records[n].lined_up(beam.rings, beam.truth) < min_lined_up {
      return none
    }

    records.push(try link(records[n], beam))
  }

  Puzzle { level, beams, records }
}

// Returns the same puzzle with these strays in its shed, if they're fair.
pub fn Puzzle.with_strays(self, strays: [Beam]) -> Puzzle? {
  require @level is :master
  claim if result is some(puzzle) {
    puzzle.strays == strays
      and puzzle.beams == @beams
      and puzzle.records == @records
      and puzzle.level == @level
  }

  for n, stray in strays {
    if stray.source.is_barn or not min_stray_rings <= stray.rings.size <= max_stray_rings {
      return none
    }

    if @beams.any(beam => beam.source == stray.source) { return none }
    if strays[..n].any(earlier => earlier.source == stray.source) { return none }
    if @records.any(record => record.has_strong_match(stray.rings)) { return none }
  }

  Puzzle { ..self, strays }
}

// Returns the record once the beam is dated, if it's a fair next link.
fn link(before: Record, beam: Beam) -> Record? {
  claim if result is some(after) { is_link(before, beam, after) and words_lead_to(beam, before) }

  if not before.allows(beam.rings, beam.truth) { return none }
  if not before.overlaps_enough(beam.rings, beam.truth) { return none }
  if not beam.is_findable(before) { return none }
  if not before.is_best_match(beam.rings, beam.truth) { return none }
  after = before.extended(beam.rings, beam.truth)
  if after.widths.size > before.widths.size { after } else { none }
}

// Whether the verdicts lead to the true match. It has to look strong. Until a missing ring is
// marked, the rings on one side of it have to look promising, and the whole mustn't look strong.
pub fn Beam.is_findable(self, record: Record) -> Bool {
  claim result == words_lead_to(self, record)

  if record.verdict(@rings, @truth) != :strong { return false }
  if @truth.mark is none { return true }
  verdicts = [0, 1].map(slip => {
    record.verdict(@rings, Position { bark_year: @truth.bark_year - slip })
  })

  verdicts.has(:promising) and not verdicts.has(:strong)
}

// The shed's beams are numbered with the valley's own first, and then the strays.
pub fn Puzzle.shed_size(self) -> Size { @beams.size + @strays.size }

pub fn Puzzle.is_stray(self, index: Size) -> Bool { index >= @beams.size }

pub fn Puzzle.beam(self, index: Size) -> read Beam {
  require index < @shed_size()

  if @is_stray(index) { @strays[index - @beams.size] } else { @beams[index] }
}

// Returns the index of the shed's beam from that place.
pub fn Puzzle.find(self, source: Source) -> Size? {
  claim if result is some(index) { index < @shed_size() }
  claim every index in 0..@shed_size() { (result == index) == (@beam(index).source == source) }

  if @beams.find_where(beam => beam.source == source) is some(index) { return index }
  @strays.find_where(stray => stray.source == source).map(n => @beams.size + n)
}

pub fn Puzzle.is_true_date(self, index: Size, position: Position) -> Bool {
  claim result == (index < @beams.size and position == @beams[index].truth)

  not @is_stray(index) and position == @beams[index].truth
}

pub fn Puzzle.oldest_barn(self) -> read Beam { @beams[@beams.size - 1] }

// A barn went up in the year that its timber was felled.
pub fn Puzzle.barn_year(self) -> Year { @oldest_barn().truth.bark_year }

// The tool marks never point away from the beam to try next: none that comes after it looks newer.
pub proof fn the_next_beam_has_the_newest_tool_marks(puzzle: Puzzle, next: Size, later: Size) {
  require next < later < puzzle.beams.size

  claim Int(puzzle.beams[later].tool_marks()) <= Int(puzzle.beams[next].tool_marks())
}
