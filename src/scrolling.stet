// Which years the zoomed-out chart shows. No move scrolls it: the view calls `follow_beam`.
part of app

// How far the bark ring can get from the middle of the chart before the chart scrolls.
const room_before = 12
const room_after = 34

// The chart also scrolls to show the rings that the beam shares with the record, up to this many.
const rings_kept_in_view = 70

// With a mark among them, the oldest of those rings is `rings_kept_in_view` years before the bark.
// The bark is at most `room_after` years past the middle, so the chart's left half has to hold the
// rest. view.stet claims that the smallest screen has this many.
pub const min_chart_years = 2 * (rings_kept_in_view - room_after)

// When the beams are put down, the chart's middle is this many years after their bark rings. So on
// any screen, the chart stays still until a bark passes the record's 57th year. That's enough to
// reach every true date, since a beam shares at most 56 years with the record.
const middle_after_put_down = 3

// Scrolls a zoomed-out chart that's `years` wide, as little as it can. So calling it again changes
// nothing.
pub fn App.follow_beam(edit self, years: Size) {
  require years >= min_chart_years
  claim never panics
  claim identical(self, App { ..old self, middle_year: @middle_year })

  // The years that she needs are on the chart, wherever it was before.
  claim every ring in 0..70 {
    if @has_to_show(ring) {
      0 <= @position().year_of(ring) - (@middle_year - years / 2) < years
    }
  }

  position = @position()
  innermost = min(@beam().rings.size, rings_kept_in_view) - 1
  oldest = max(position.year_of(innermost), @game.record().first_year())
  latest_middle = min(position.bark_year + room_before, oldest + years / 2)
  @middle_year = @middle_year.clamp(position.bark_year - room_after, latest_middle)
}

// Whether the beam in hand has this ring on the record, and it's among the newest 70 that it has.
// Here and in the claim above, the 70 is written out so that a slip in `rings_kept_in_view` can't
// change both sides.
pub spec fn App.has_to_show(self, ring: Size) -> Bool {
  ring < 70
    and ring < @beam().rings.size
    and @position().year_of(ring) >= @game.record().first_year()
}
