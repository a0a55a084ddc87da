# Notes

## Open questions about the spec
None.

## Rules that must always hold
1. Each ring belongs to exactly one year, and a missing ring shifts all the earlier ones by one.
2. A dry year leaves a narrow ring, or none, in every tree.
3. I'm never stuck: there's always a chain of overlapping beams back to the barn.
4. The score never misleads me about a beam that I can date: its true match outscores every other
   position. That's every year of the record as it then stands, each with no mark and with one
   between any two rings. A tie isn't a win.
5. A wrong date never gets into my record, however often I try it, and a right one with enough
   overlap is never refused.
6. Each beam that I date lengthens the record, and changes no year that I already had.
7. I win only by naming the year that the oldest barn was built.
8. No position with fewer than 20 rings on the record is called a match, or accepted. A marked year
   has no ring, so it doesn't count.
9. I pay for a wrong date exactly once, and never while it has too little overlap or lies as it was
   put down.

## Other rules
- The present is 2026, and the living tree has 90 rings.
- The beams form one chain, so just one in the shed can be dated at a time.
- Three beams lack one ring each, and the first to be dated never does. The missing year is always
  a dry one that's already on the record, with at least ten shared rings on each side.
- A beam can have one mark at most. Marking another year moves it, and it slides with the beam.
- Picking a beam zooms out. Once every beam is dated, ? no longer shows the rules.
- A beam's bark ring can't be slid off either end of the record.
- Where a beam overlaps the record, the record keeps its own widths. They aren't averaged.
- A score of 15 is "a strong match", and one of 2 is "part of it matches". Every true match is
  strong. A beam that lacks a ring isn't strong at or just before its true year until it's marked,
  and partly matches at one of the two. The other can read "no match", and the rules page says so.
- A beam may partly match by luck before its turn. No puzzle is refused for that.
- A refusal gives away no more than the score. If the overlap is enough, it suggests zooming in,
  since only the mark may be wrong. But where the beam was put down, it says to slide it first.
- No two beams come from the same place. The shed lists them by name, which gives no hint of their
  order.
- Beams felled from 1900 are mill-sawn, those from 1810 pit-sawn, and older ones axe-hewn.
- A beam is put down unmarked, with its bark ring on the twentieth year of today's record. Sliding
  it away and back makes no difference. Dating a beam puts all the others down afresh.
- The same date is the same beam, bark year and mark, or no mark both times. Trying it again gives
  the usual refusal, and is free whatever came between. A free try doesn't use up its one mistake,
  and a new valley starts afresh. There's no limit on mistakes.
- Nothing is saved, so q asks first if a beam is dated and the game isn't won. After a win, n starts
  a random valley.
