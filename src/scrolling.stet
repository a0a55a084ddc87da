// Which years the zoomed-out chart shows. No move scrolls it: the view calls `follow_beam`.
part of app

// How far the bark ring can get from the middle of the chart before the chart scrolls.
const room_before = 12
const room_after = 34

// The chart also scrolls to show the rings that the beam shares with the record, up to this many.
// With a mark and `room_after`, they just fit the smallest screen.
const rings_kept_in_view = 70

// Scrolls a zoomed-out chart that's `years` wide, as little as it can. So calling it again changes
// nothing.
pub fn App.follow_beam(edit self, years: Size) {
  require years >= 73
  claim never panics
  claim identical(self, App { ..old self, middle_year: @middle_year })

  // The years that she needs are on the chart, wherever it was before.
  claim every ring in 0..70 {
    if @has_to_show(ring) {
      0 <= @position().year_of(ring) - (@middle_year - years / 2) < years
    }
  }

  position = @position()
  innermost = min(@beam().rings.size, rings_kept_in_view) - 1
  oldest = max(position.year_of(innermost), @game.record().first_year())
  latest_middle = min(position.bark_year + room_before, oldest + years / 2)
  @middle_year = @middle_year.clamp(position.bark_year - room_after, latest_middle)
}

// Whether the beam in hand has this ring on the record, and it's among the newest 70 that it has.
pub spec fn App.has_to_show(self, ring: Size) -> Bool {
  ring < 70
    and ring < @beam().rings.size
    and @position().year_of(ring) >= @game.record().first_year()
}
