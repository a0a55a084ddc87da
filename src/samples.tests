// A small puzzle for tests, whose trees all grew exactly alike.
import random
import ./puzzle { Beam, Puzzle, Source }
import ./record { Record }
import ./rings { Position, Width, present }

// Returns the widths from `newest` back to `oldest`. 1985 was dry.
pub fn widths(newest: Int, oldest: Int) -> List<Width> {
  List.filled_by(newest - oldest + 1, age => width_in(newest - age))
}

fn width_in(year: Int) -> Width {
  var rng = random.new(year)
  if year == 1985 { 2 } else { rng.between(8, 32) }
}

pub fn beam(source: Source, bark_year: Int, oldest: Int) -> Beam {
  Beam { source, rings: widths(bark_year, oldest), truth: Position { bark_year } }
}

pub fn living_tree() -> Record { Record.of_living_tree(widths(present, 1970)) }

// It grew no ring in 1985.
pub fn mill() -> Beam {
  Beam {
    source: :mill,
    rings: widths(2000, 1986) + widths(1984, 1940),
    truth: Position { bark_year: 2000, mark: 15 },
  }
}

pub fn barn() -> Beam { beam(:holt_barn, 1965, 1915) }

pub fn small_puzzle() -> Puzzle {
  Puzzle.of(living_tree(), [mill(), barn()]) else panic("the sample is fair")
}

// This grew in other weather. In its own valley, it was felled in 2000.
pub fn stray(source: Source, ring_count: Size = 60) -> Beam {
  Beam { source, rings: widths(ring_count, 1), truth: Position { bark_year: 2000 } }
}
