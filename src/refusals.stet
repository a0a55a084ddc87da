// How a refusal reads, on the workbench and on the last screen.
import extra/term_ui as ui
import ./colors
import ./game { Refusal }
import ./record { min_overlap }

pub fn show(refusal: Refusal) { ui.label("✗ {words_for(refusal)}", style: colors.dry) }

// Even a poor score can be the true year's, if the mark is wrong. So each of the three that go by
// the score suggests zooming in.
fn words_for(refusal: Refusal) -> Text {
  match refusal {
    :too_short => "A beam has to share at least {min_overlap} rings with the record."
    :only_put_down => "That's only where it was put down. Slide it along the record first."
    :no_match => "The rings don't match here. Slide on, try another beam, or zoom in to see why."
    :partial_match => "Only part of it matches. Zoom in: is a ring missing?"
    :near_miss(some(year)) =>
      "Close, but not the true match. Zoom in, and check the mark at {year}."
    :near_miss(none) => "Close, but not the true match. Zoom in, and look where the rings clash."
    :not_its_date => "That isn't its date."
    :no_opinions_left => "No second opinions are left."
    :wrong_year(year) => "Not {year}. Look for the barn whose last ring is the earliest."
  }
}
