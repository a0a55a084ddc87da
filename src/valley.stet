// Invents a valley's weather, and grows its trees. It only proposes: `Puzzle.of` decides.
part proofs/valley

import random { Rng }
import ./puzzle { Beam, Level, Puzzle, Source, is_link }
import ./record { Record, min_overlap }
import ./rings { Position, Width, Year, is_narrow, max_narrow_width, max_width, present }

const living_rings = 90
const chain_size = 8

// The names of an ordinary valley's beams. Changing their order would change every valley.
const ordinary_sources: [Source; chain_size] = [
  :bridge,
  :chapel,
  :crag_barn,
  :granary,
  :holt_barn,
  :inn,
  :mill,
  :tithe_barn,
]

// How many years a beam shares with the record, and how many it adds.
const least_shared = 28
const most_shared = 56
const least_added = 24
const most_added = 44

// The record can't grow longer than this.
pub const max_years = living_rings + chain_size * most_added

const beams_missing_a_ring = 3

// A missing ring only shows if this many shared rings lie on each side of it.
const missing_ring_margin = 10

const dry_chance = 0.15

// How far one tree's ring can be from the usual width for its year.
const max_luck = 2

type Luck = Int where -max_luck <= it <= max_luck
type UsualWidth = Int where 8 <= it <= max_width - max_luck
type Weather = dry | fair(UsualWidth)

// The weather counts back from the present.
type Valley { weather: List<Weather> }

// It's short enough to pass on to a friend.
pub fn random_number() -> Int { 1 + Random.below(99_999) }

// The same number always gives the same puzzle.
pub fn puzzle_for(number: Int, level: Level = :ordinary) -> Puzzle {
  claim any valley: Valley { valley.grew_all(result) }

  // What she sees of that: a year that's narrow on the record, at any stage, is narrow or missing
  // in every beam, and no other year is.
  claim every record in result.records {
    every beam in result.beams { has_the_same_dry_years(beam, record) }
  }

  claim is_well_cut(result) and result.level == level
  claim result.strays.size == if level is :master { 2 } else { 0 }

  invent(number, level).1
}

fn invent(number: Int, level: Level = :ordinary) -> (Valley, Puzzle) {
  claim result.0.grew_all(result.1) and is_well_cut(result.1) and result.1.level == level
  claim result.1.strays.size == if level is :master { 2 } else { 0 }

  var rng = random.new(number)
  if level is :ordinary { return first_fair_valley(edit rng, ordinary_sources, level) }

  // All that this level adds is drawn from a stream of its own. So both levels see the same
  // proposals, and share a valley unless it's unfair by eye.
  var master_rng = random.stream(number, 1)
  sources = shuffled_names(edit master_rng)
  (valley, puzzle) = first_fair_valley(edit rng, sources, level)
  [first, second] =
    Source.all.filter(source => not sources.has(source)) else panic("two names are left")
  loop {
    strays = propose_strays(edit master_rng, [first, second])
    if puzzle.with_strays(strays) is some(with_strays) { return (valley, with_strays) }
  }
}

// Strays are real beams from another master valley, so that their sizes, dry years and tool marks
// are as likely as those of any beam that isn't a barn's.
fn propose_strays(edit rng: Rng, names: [Source]) -> List<Beam> {
  claim result.size == names.size

  (_, other) = first_fair_valley(edit rng, ordinary_sources, :master)
  var beams = other.beams.filter(beam => not beam.source.is_barn)
  rng.shuffle(edit beams)
  List.filled_by(names.size, n => Beam { ..beams[n], source: names[n] })
}

fn first_fair_valley(
  edit rng: Rng,
  sources: [Source; chain_size],
  level: Level,
) -> (Valley, Puzzle) {
  claim result.0.grew_all(result.1) and is_well_cut(result.1) and result.1.level == level

  loop {
    valley = Valley.new(edit rng)
    if valley.propose(edit rng, sources, level) is some(puzzle) { return (valley, puzzle) }
  }
}

// The barns keep their places among the sources, and the other places get any of the other names.
fn shuffled_names(edit rng: Rng) -> [Source; chain_size] {
  var names = Source.all.filter(source => not source.is_barn), sources = ordinary_sources
  rng.shuffle(edit names)
  for edit source in sources {
    if not source.is_barn { source = names.pop() else panic("there are names to spare") }
  }

  sources
}

fn Valley.new(edit rng: Rng) -> Valley {
  var weather = List<Weather>()
  for _ in 0..max_years {
    weather.push(
      if rng.chance(dry_chance) { :dry } else { :fair(rng.between(8, max_width - max_luck)) }
    )
  }

  Valley { weather }
}

fn Valley.weather_in(self, year: Int) -> Weather { @weather[present - year] }

fn ring_width(weather: Weather, luck: Luck) -> Width {
  claim is_narrow(result) == (weather is :dry)

  match weather {
    :dry => min(max_narrow_width, max_luck + 1 + luck)
    :fair(usual) => usual + luck
  }
}

// Returns one tree's rings, from its bark inward.
fn Valley.grow(self, edit rng: Rng, first_year: Int, bark_year: Int, missing: Int?) -> List<Width> {
  require first_year <= bark_year
  require if missing is some(year) { first_year < year < bark_year } else { true }
  claim result.size == bark_year - first_year + if missing is none { 1 } else { 0 }
  claim every ring in 0..result.size { @suits(grown_in(ring, bark_year, missing), result[ring]) }

  var widths = List<Width>()
  for year in reverse first_year..bark_year + 1 {
    invariant widths.size
      == bark_year + 1 - year - if missing is some(lost) and lost >= year { 1 } else { 0 }

    if year != missing {
      widths.push(ring_width(@weather_in(year), rng.between(-max_luck, max_luck)))
    }
  }

  widths
}

// What it draws from `rng` mustn't depend on the level, or on any name but a barn's.
fn Valley.propose(self, edit rng: Rng, sources: [Source; chain_size], level: Level) -> Puzzle? {
  claim if result is some(puzzle) {
    @grew_all(puzzle) and is_well_cut(puzzle) and puzzle.level == level
  }

  living_tree = Record.of_living_tree(@grow(edit rng, present - living_rings + 1, present, none))

  // The first beam is always whole, so that the player meets one difficulty at a time.
  var lacks_ring = List.filled_by(chain_size, n => 1 <= n <= beams_missing_a_ring)
  rng.shuffle(edit lacks_ring[1..])

  var beams = List<Beam>(), record = living_tree, max_shared = most_shared
  for n, source in chain_of_sources(edit rng, sources) {
    invariant every beam in beams { @grew(beam) }
    invariant record.first_year() == start_after(living_tree, beams, beams.size)
    invariant every k in 0..beams.size {
      has_room_around_missing_ring(beams[k], start_after(living_tree, beams, k))
        and first_year_of(beams[k]) > 0
    }

    invariant beams.size == n and record.widths.size <= living_rings + n * most_added

    added = rng.between(least_added, most_added)
    bark_year = record.first_year() + rng.between(least_shared, max_shared) - 1
    missing: Int? = if lacks_ring[n] {
      try @pick_dry_year(
        edit rng,
        record.first_year() + missing_ring_margin,
        bark_year - missing_ring_margin,
      )
    } else {
      none
    }

    beam = Beam {
      source,
      rings: @grow(edit rng, record.first_year() - added, bark_year, missing),
      truth: Position { bark_year, mark: missing.map(year => bark_year - year) },
    }

    // `Puzzle.of` would refuse it too, but there's no point in growing the rest.
    if not beam.is_findable(record) { return none }
    spec before = record
    record = record.extended(beam.rings, beam.truth)
    proof reaches_first_ring(before, beam, record)
    beams.push(beam)

    // The next beam mustn't reach far enough past this one to be dated without it.
    max_shared = min(most_shared, added + min_overlap - 1)
  }

  puzzle = try Puzzle.of(living_tree, beams, level)
  proof the_record_tells_the_weather(self, puzzle, puzzle.beams.size)
  puzzle
}

// Returns the sources in a random order that ends at a barn.
fn chain_of_sources(edit rng: Rng, sources: [Source; chain_size]) -> List<Source> {
  claim result.size == chain_size

  var chain = List.filled_by(chain_size, n => sources[n])
  loop {
    rng.shuffle(edit chain)
    if chain[chain.size - 1].is_barn { break }
  }

  chain
}

fn Valley.pick_dry_year(self, edit rng: Rng, first: Int, last: Int) -> Int? {
  claim if result is some(year) { first <= year <= last and @was_dry(year) }

  years = List.filled_by(last - first + 1, n => first + n)
  rng.choice(years.filter(year => @weather_in(year) is :dry))
}

// The rest of this file says what the claims above mean.

// The year of a tree's ring, if it grew none in `missing`.
spec fn grown_in(ring: Int, bark_year: Int, missing: Int?) -> Int {
  bark_year - ring - if missing is some(year) and year >= bark_year - ring { 1 } else { 0 }
}

// A ring of this width could have grown in that year. It's narrow just if the year was dry, and is
// otherwise close to the year's usual width.
spec fn Valley.suits(self, year: Int, width: Width) -> Bool {
  if not 0 <= present - year < @weather.size { return false }
  match @weather[present - year] {
    :dry => is_narrow(width)
    :fair(usual) => not is_narrow(width) and usual - max_luck <= width <= usual + max_luck
  }
}

spec fn Valley.was_dry(self, year: Int) -> Bool {
  0 <= present - year < @weather.size and @weather[present - year] is :dry
}

// The beam's stored date is when it really grew, and only a dry year has no ring.
spec fn Valley.grew(self, beam: Beam) -> Bool {
  (every ring in 0..beam.rings.size { @suits(beam.truth.year_of(ring), beam.rings[ring]) })
    and (if beam.truth.marked_year() is some(year) { @was_dry(year) } else { true })
}

spec fn Valley.is_told_by(self, record: Record) -> Bool {
  every age in 0..record.widths.size { @suits(present - age, record.widths[age]) }
}

// Every beam, and the record at every stage, shows this valley's weather.
spec fn Valley.grew_all(self, puzzle: Puzzle) -> Bool {
  (every beam in puzzle.beams { @grew(beam) })
    and every record in puzzle.records { @is_told_by(record) }
}

pub spec fn has_the_same_dry_years(beam: Beam, record: Record) -> Bool {
  (every ring in 0..beam.rings.size {
    if record.width_in(beam.truth.year_of(ring)) is some(known) {
      is_narrow(known) == is_narrow(beam.rings[ring])
    }
  })
    and (if beam.truth.marked_year() is some(year) and record.width_in(year) is some(known) {
      is_narrow(known)
    } else {
      true
    })
}

// The year of the beam's innermost ring.
spec fn first_year_of(beam: Beam) -> Int {
  beam.truth.bark_year - beam.rings.size + if beam.truth.mark is none { 1 } else { 0 }
}

// A missing year has at least ten rings on each side that the beam shares with a record which
// begins in `record_start`. The ten is NOTES.md's, and deliberately isn't `missing_ring_margin`.
spec fn has_room_around_missing_ring(beam: Beam, record_start: Int) -> Bool {
  year = beam.truth.marked_year() else return true
  year + 10 <= beam.truth.bark_year and year - 10 >= max(record_start, first_year_of(beam))
}

// Each missing ring shows on the record that its beam is dated against, and each beam takes the
// record all the way back to its first ring.
pub spec fn is_well_cut(puzzle: Puzzle) -> Bool {
  every n in 0..puzzle.beams.size {
    has_room_around_missing_ring(puzzle.beams[n], puzzle.records[n].first_year())
      and puzzle.records[n + 1].first_year() == first_year_of(puzzle.beams[n])
  }
}
