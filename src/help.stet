// The page that explains the puzzle. It has to fit the smallest screen.
import extra/term_ui as ui
import ./colors
import ./keys
import ./record { min_overlap, tolerance }

pub fn show() {
  ui.column(height: :fill, gap: 1, padding: (1, 1), () => {
    ui.text(
      "Dry years leave narrow rings in every tree of this valley. You have the rings of one living "
        + "tree, and a shed of undated beams. When was the oldest barn built?"
    )
    step(
      "Pick",
      "Just one beam at a time reaches the record, which takes {min_overlap} shared rings. "
        + "Mill-sawn beams are the newest, then pit-sawn, then axe-hewn.",
    )
    step(
      "Slide",
      "Move it along the old end of the record until the narrow rings line up. It scores 1 for "
        + "each ring within {tolerance} of the record's width, and loses 1 for each that isn't. "
        + "The true match has the top score.",
    )
    step(
      "Zoom",
      "If only part of it matches, the tree may have grown no ring in a dry year. Slide it until "
        + "the newer part matches, put the lens on the dry year where the ✗s begin, and mark it. "
        + "That costs 1, and moves all the earlier rings back a year. Until it's marked, "
        + "even the true year can read \"no match\".",
    )
    step("Date", "Each beam that you date takes the record further into the past.")
  })

  keys.line([("Enter", "to the shed"), ("q", "quit")])
}

fn step(name: Str, words: Str) {
  ui.row(() => {
    ui.label(name, style: colors.hopeful, width: :fixed(7))
    ui.text(words, width: :fill)
  })
}
