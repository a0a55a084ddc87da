# Notes

## Open questions about the spec
None.

## Rules that must always hold
The rules on dry years, tool marks and true matches, here and below, speak of the valley's own
beams.

1. Each ring belongs to exactly one year, and a missing ring shifts all the earlier ones by one.
2. A dry year leaves a narrow ring, or none, in every tree.
3. I'm never stuck: there's always a chain of overlapping beams back to the barn, and I can finish
   it at either level, even with no opinions left.
4. The score never misleads me about a beam that I can date: its true match outscores every other
   position. That's every year of the record as it then stands, each with no mark and with one
   between any two rings. A tie isn't a win.
5. A right date with at least 20 rings on the record is never refused, and no other date gets into
   my record, however often I try it. Nothing with fewer is called a match. A marked year has no
   ring, so it doesn't count.
6. Each beam that I date lengthens the record, and changes no year that I already had.
7. I win only by naming the year that the oldest barn was built.
8. I pay for a wrong date exactly once, and never while it has too little overlap or lies as it was
   put down.
9. At master level, nothing shows a date's score, words or clashes unless I've spent an opinion on
   that date since the record last grew. I never get more than five.
10. A stray has no right date and never reads "a strong match", and nothing labels it before the
    last screen.
11. Setting a beam aside is never a mistake, spends no opinion, and changes nothing in my record. It
    treats every beam alike, so it gives me no hint of which are strays, or of the order that they
    go in.
12. Zoomed out, I can always see the years that my beam shares with the record, or at least the
    newest 70.
13. While my beam has a mark, the screen names its year.

## Other rules
These are the ones that neither SPEC.md nor README.md gives.

**The valley**
- The present is 2026, and the living tree has 90 rings. No two beams come from the same place.
- The first beam to be dated never lacks a ring. A missing year is already on the record, with at
  least ten shared rings on each side.
- Until it's marked, a beam that lacks a ring isn't strong at its true year or the one before, and
  partly matches at one of the two.
- Where a beam overlaps the record, the record keeps its own widths. They aren't averaged.

**The workbench**
- A beam's bark ring can't be slid off either end of the record.
- The record stays still while a beam slides, except as far as it takes to keep rule 12, and to keep
  the bark ring between 12 years before the chart's middle and 34 after it.
- A beam can have one mark at most. Marking another year moves it, and it slides with the beam.
- Picking a beam zooms out. Each beam stays where it was left, with its mark, even while it's set
  aside. Dating a beam puts all the others down afresh.
- x works zoomed in too, though only the zoomed-out screen names it, and says under the score what
  it did. On the last beam left, even if that's the only undated one, it sets nothing aside, and
  picks up the next one down.
- The same date is the same beam, bark year and mark. A free try doesn't use up its one mistake, and
  a new valley starts afresh.
- A refusal gives away no more than the score. If the overlap is enough, it suggests zooming in, and
  for a marked date that's strong it names the mark's year. Where the beam was put down, it says to
  slide it first, at either level.

**The other screens**
- The ordinary rules page warns that the true year can read "no match" until it's marked, and that a
  wrong mark can read "a strong match". The master's warns that fewer than three rings may line up
  until then.
- On the last screen, ? doesn't show the rules. A valley that's dealt by n or l opens without them.
- On the last screen, Backspace erases one digit, whether it's sent as byte 127 or as Ctrl-H.
- Nothing is saved, so q asks first if a beam is dated and the game isn't won.
- If a valley's number is too long for the title line, the game's name is left off to make room.

**The master level**
- The score line reads "?" and "judge it by eye", or "too little overlap to tell". A wrong date that
  would get a hint gets only "That isn't its date.", even after an opinion.
- The count of opinions left is at the end of the rule above the shed, beside its key. One that
  lapses isn't given back, and the winning screen counts those that were spent, even if that's 0.
- Where a date already has its opinion, s spends nothing. With too little overlap it gives Enter's
  refusal, even if no opinions are left.
- The strays are two real beams of another master valley, so they have any tool marks, and one may
  lack a ring of its own. Each has 52 to 100 rings. The last screen names them in order of name, and
  says "The valley's own beams are all dated."
- Barn beams keep their names, and are never strays. The other seven names, which include the Forge
  joist and the School sill, are shuffled.
- Master valley N has ordinary valley N's living tree and beams if each of those lines up three
  narrow rings, and otherwise others. A missing ring isn't one of the three. A number always gives
  the same master valley, within about a second.
