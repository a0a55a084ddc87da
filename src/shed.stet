// The order of the beams in the shed. A beam is known by its index for `Puzzle.beam`.
import ./game { Game }
import ./puzzle { Puzzle, Source }

// Returns the beams' indexes in order of name, since the puzzle's own order is the answer.
pub fn in_order_of_name(puzzle: Puzzle) -> List<Size> {
  // Every beam is there, and nothing else.
  claim every beam in 0..puzzle.shed_size() { result.has(beam) }
  claim every beam in result { beam < puzzle.shed_size() }
  claim is_in_order_of_name(puzzle, result)

  var listed = List<Size>()
  for at, source in Source.all {
    invariant every beam in 0..puzzle.shed_size() {
      if Int(puzzle.beam(beam).source) < at { listed.has(beam) }
    }

    invariant every beam in listed {
      beam < puzzle.shed_size() and Int(puzzle.beam(beam).source) < at
    }

    if puzzle.find(source) is some(beam) { listed.push(beam) }
  }

  listed
}

// Returns the beams that she can pick up, in the same order.
pub fn choices(game: Game, is_aside: [Bool]) -> List<Size> {
  require is_aside.size == game.puzzle.shed_size()
  claim every beam in 0..is_aside.size {
    if can_pick(game, is_aside, beam) { result.has(beam) }
  }

  claim every beam in result { can_pick(game, is_aside, beam) }
  claim is_in_order_of_name(game.puzzle, result)

  in_order_of_name(game.puzzle).filter(beam => not game.is_dated(beam) and not is_aside[beam])
}

// The names strictly rise, so no beam is there twice.
pub spec fn is_in_order_of_name(puzzle: Puzzle, beams: [Size]) -> Bool {
  every slot in 0..beams.size {
    every above in 0..slot {
      beams[above] < puzzle.shed_size()
        and beams[slot] < puzzle.shed_size()
        and Int(puzzle.beam(beams[above]).source) < Int(puzzle.beam(beams[slot]).source)
    }
  }
}

pub spec fn can_pick(game: Game, is_aside: [Bool], beam: Int) -> Bool {
  game.dated <= beam < is_aside.size and not is_aside[beam]
}

// How many names she passes on the way down the shed from one to the other, going around at its
// end.
pub spec fn names_between(from: Source, to: Source) -> Int {
  if Int(from) < Int(to) {
    Int(to) - Int(from) - 1
  } else {
    Int(to) - Int(from) - 1 + Source.all.size
  }
}
