// The pages that explain the puzzle, one for each level. Each has to fit the smallest screen.
import extra/term_ui as ui
import ./colors
import ./game { max_opinions }
import ./keys
import ./puzzle { Level }
import ./record { min_overlap, tolerance }

pub fn show(level: Level) {
  ui.column(height: :fill, gap: 1, padding: (1, 1), () => match level {
    :ordinary => ordinary_rules()
    :master => master_rules()
  })

  keys.line([("Enter", "to the shed"), ("q", "quit")])
}

fn ordinary_rules() {
  ui.text(
    "Dry years leave narrow rings in every tree of this valley. You have the rings of one living "
      + "tree, and a shed of undated beams. When was the oldest barn built?"
  )
  pick_step()
  step(
    "Slide",
    "Move it along the old end of the record until the narrow rings line up. It scores 1 for "
      + "each ring within {tolerance} of the record's width, and loses 1 for each that isn't. "
      + "The true match has the top score.",
  )
  step(
    "Zoom",
    "If only part of it matches, the tree may have grown no ring in a dry year. Slide it until "
      + "the newer part matches, put the lens on the dry year where the ✗s begin, and mark it. "
      + "That costs 1, and moves all the earlier rings back a year. Until it's marked, "
      + "even the true year can read \"no match\". A wrong mark can still read \"a strong match\".",
  )
  step("Date", "Each beam that you date takes the record further into the past.")
  step("Master", "For the master level, by eye, use --master or press l after a win.")
}

fn master_rules() {
  ui.text(
    "Dry years leave narrow rings in every tree of this valley. There's no score at master level, "
      + "so date the beams by eye. When was the oldest barn built?"
  )
  pick_step()
  step(
    "Slide",
    "Move it along the old end of the record until its narrow rings line up. At least three "
      + "will. Date it, and the record grows into the past.",
  )
  step(
    "Zoom",
    "If the newer rings line up but the older ones all lie a year too late, the tree grew no "
      + "ring in a dry year. Find the narrow year of the record where the widths stop agreeing, "
      + "and mark it. That moves all the earlier rings back a year. "
      + "Until it's marked, fewer than three may line up.",
  )
  step(
    "Ask",
    "s spends one of your {max_opinions} second opinions on the beam as it lies. That date's score, "
      + "words, = and ✗ then show, until the record next grows. Asking is never a mistake.",
  )
  step(
    "Strays",
    "Two beams grew in another valley, and have no date here. They look like the rest, with any "
      + "tool marks. Date the other eight to finish.",
  )
}

fn pick_step() {
  step(
    "Pick",
    "Just one beam at a time reaches the record, which takes {min_overlap} shared rings. "
      + "Mill-sawn beams are the newest, then pit-sawn, then axe-hewn.",
  )
}

fn step(name: Str, words: Str) {
  ui.row(() => {
    ui.label(name, style: colors.hopeful, width: :fixed(7))
    ui.text(words, width: :fill)
  })
}
