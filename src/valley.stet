// Invents a valley's weather, and grows its trees. It only proposes: `Puzzle.of` decides.
import random { Rng }
import ./puzzle { Beam, Puzzle, Source }
import ./record { Record, min_overlap }
import ./rings { Position, Width, Year, is_narrow, max_narrow_width, max_width, present }

const living_rings = 90

// How many years a beam shares with the record, and how many it adds.
const least_shared = 28
const most_shared = 56
const least_added = 24
const most_added = 44

// The record can't grow longer than this.
pub const max_years = living_rings + Source.all.size * most_added

const beams_missing_a_ring = 3

// A missing ring only shows if this many shared rings lie on each side of it.
const gap_margin = 10

const dry_chance = 0.15

// How far one tree's ring can be from the usual width for its year.
const max_luck = 2

type Luck = Int where -max_luck <= it <= max_luck
type UsualWidth = Int where 8 <= it <= max_width - max_luck
type Weather = dry | fair(UsualWidth)

// The weather counts back from the present.
type Valley { weather: List<Weather> }

// It's short enough to pass on to a friend.
pub fn random_number() -> Int { 1 + Random.below(99_999) }

// The same number always gives the same puzzle.
pub fn puzzle_for(number: Int) -> Puzzle { invent(number).1 }

fn invent(number: Int) -> (Valley, Puzzle) {
  var rng = random.new(number)
  loop {
    valley = Valley.new(edit rng)
    if valley.propose(edit rng) is some(puzzle) { return (valley, puzzle) }
  }
}

fn Valley.new(edit rng: Rng) -> Valley {
  var weather = List<Weather>()
  for _ in 0..max_years {
    weather.push(
      if rng.chance(dry_chance) { :dry } else { :fair(rng.between(8, max_width - max_luck)) }
    )
  }

  Valley { weather }
}

fn Valley.weather_in(self, year: Int) -> Weather { @weather[present - year] }

fn ring_width(weather: Weather, luck: Luck) -> Width {
  claim is_narrow(result) == (weather is :dry)

  match weather {
    :dry => min(max_narrow_width, max_luck + 1 + luck)
    :fair(usual) => usual + luck
  }
}

// Returns one tree's rings, from its bark inward.
fn Valley.grow(self, edit rng: Rng, first_year: Int, bark_year: Int, missing: Int?) -> List<Width> {
  var widths = List<Width>()
  for year in reverse first_year..bark_year + 1 {
    if year != missing {
      widths.push(ring_width(@weather_in(year), rng.between(-max_luck, max_luck)))
    }
  }

  widths
}

fn Valley.propose(self, edit rng: Rng) -> Puzzle? {
  living_tree = Record.of_living_tree(@grow(edit rng, present - living_rings + 1, present, none))

  // The first beam is always whole, so that the player meets one difficulty at a time.
  var lacks_ring = List.filled_by(Source.all.size, n => 1 <= n <= beams_missing_a_ring)
  rng.shuffle(edit lacks_ring[1..])

  var beams = List<Beam>(), record = living_tree, max_shared = most_shared
  for n, source in chain_of_sources(edit rng) {
    added = rng.between(least_added, most_added)
    bark_year = record.first_year() + rng.between(least_shared, max_shared) - 1
    missing: Int? = if lacks_ring[n] {
      try @pick_dry_year(edit rng, record.first_year() + gap_margin, bark_year - gap_margin)
    } else {
      none
    }

    beam = Beam {
      source,
      rings: @grow(edit rng, record.first_year() - added, bark_year, missing),
      truth: Position { bark_year, gap: missing.map(year => bark_year - year) },
    }

    // `Puzzle.of` would refuse it too, but there's no point in growing the rest.
    if not beam.is_findable(record) { return none }
    record = record.extended(beam.rings, beam.truth)
    beams.push(beam)

    // The next beam mustn't reach far enough past this one to be dated without it.
    max_shared = min(most_shared, added + min_overlap - 1)
  }

  Puzzle.of(living_tree, beams)
}

// Returns the sources in a random order that ends at a barn.
fn chain_of_sources(edit rng: Rng) -> List<Source> {
  var sources = List.filled_by(Source.all.size, n => Source.all[n])
  loop {
    rng.shuffle(edit sources)
    if sources[sources.size - 1].is_barn { break }
  }

  sources
}

fn Valley.pick_dry_year(self, edit rng: Rng, first: Int, last: Int) -> Int? {
  years = List.filled_by(last - first + 1, n => first + n)
  rng.choice(years.filter(year => @weather_in(year) is :dry))
}
