# Notes

## Open questions about the spec
None.

## Rules that must always hold
1. Each ring belongs to exactly one year, and a missing ring shifts all the earlier ones by one.
2. A dry year leaves a narrow ring, or none, in every tree.
3. I'm never stuck: there's always a chain of overlapping beams back to the barn.
4. The score never misleads me about a beam that I can date: its true match outscores every other
   position. That's every year of the record as it then stands, each with no mark and with one
   between any two rings. A tie isn't a win.
5. A wrong date never gets into my record, however often I try it, and a right one with enough
   overlap is never refused.
6. Each beam that I date lengthens the record, and changes no year that I already had.
7. I win only by naming the year that the oldest barn was built.
8. No position with fewer than 20 rings on the record is called a match, or accepted. A marked year
   has no ring, so it doesn't count.
9. I pay for a wrong date exactly once, and never while it has too little overlap or lies as it was
   put down.
10. At master level, nothing shows a date's score, words or clashes unless I've spent an opinion on
    that date since the record last grew. I never get more than five.
11. A stray never enters my record or reads "a strong match", and nothing labels it before the last
    screen.
12. I can always finish a master valley, even with no opinions left.
13. Setting a beam aside is never a mistake, spends no opinion, and changes nothing in my record.
14. x treats every beam alike, so it gives me no hint of which are strays, or of the order that they
    go in.
15. Zoomed out, I can always see the years that my beam shares with the record, or at least the
    newest 70.
16. While my beam has a mark, the screen names its year.

The rules on dry years, tool marks and true matches, here and below, speak of the valley's own
beams.

## Other rules
- The present is 2026, and the living tree has 90 rings.
- The beams form one chain, so just one in the shed can be dated at a time.
- Three beams lack one ring each, and the first to be dated never does. The missing year is always
  a dry one that's already on the record, with at least ten shared rings on each side.
- A beam can have one mark at most. Marking another year moves it, and it slides with the beam.
- Picking a beam zooms out. On the last screen, ? no longer shows the rules.
- The record stays still while a beam slides, except as far as it takes to keep rule 15, and to keep
  the bark ring between 12 years before the chart's middle and 34 after it.
- A beam's bark ring can't be slid off either end of the record.
- Where a beam overlaps the record, the record keeps its own widths. They aren't averaged.
- A score of 15 is "a strong match", and one of 2 is "part of it matches". Every true match is
  strong. A beam that lacks a ring isn't strong at or just before its true year until it's marked,
  and partly matches at one of the two. The other can read "no match", and the rules page says so.
  It also says that a wrong mark can still read "a strong match".
- A beam may partly match by luck before its turn. No puzzle is refused for that.
- A refusal gives away no more than the score. If the overlap is enough, it suggests zooming in,
  since only the mark may be wrong. For a marked date that's strong, it says to check the mark, and
  names its year. At master level it says only "That isn't its date.", even after an opinion. But
  where the beam was put down, it says to slide it first at either level.
- No two beams come from the same place. The shed lists them by name, which gives no hint of their
  order.
- Beams felled from 1900 are mill-sawn, those from 1810 pit-sawn, and older ones axe-hewn.
- A beam is put down unmarked, with its bark ring on the twentieth year of today's record. Sliding
  it away and back makes no difference. Dating a beam puts all the others down afresh.
- The same date is the same beam, bark year and mark, or no mark both times. Trying it again gives
  the usual refusal, and is free whatever came between. A free try doesn't use up its one mistake,
  and a new valley starts afresh. There's no limit on mistakes.
- Enter just after the rules close dates the beam, and is charged as usual.
- x sets the beam in hand aside, zoomed in or not, says so under the score, and picks up the next as
  ↓ does. ↑ and ↓ then pass over it. It keeps its place and tool marks in the shed, faint and with a
  `-`. Only the zoomed-out screen names the key, and it does nothing away from the workbench.
- Beams that are set aside all come back when the record grows. They also do when x is pressed on
  the last one that's left, even if it's the only undated beam. Then that one isn't set aside, the
  screen says that they all come back, and the next one down is picked up. Each lies where it was
  left, with its mark and its opinions. That's the only key for taking back a slip.
- On the last screen, Backspace erases one digit, whether it's sent as byte 127 or as Ctrl-H.
- If a valley's number is too long for the title line, the game's name is left off to make room.
- Nothing is saved, so q asks first if a beam is dated and the game isn't won. After a win, n starts
  a random valley at the same level, and l one at the other. Neither opens the rules.

## Other rules at master level
- The score line reads "?" and "judge it by eye", or "too little overlap to tell". The zoom has no
  = or ✗. The lines on narrow rings stay.
- The count of opinions left is at the end of the rule above the shed, beside its key.
- An opinion is for one date. It shows again, free, whenever the beam is back there, and s spends
  nothing there. When the record grows, every opinion lapses, and none is given back.
- With too little overlap, s spends and reveals nothing, and gives Enter's refusal, even if no
  opinions are left. Asking is never a mistake. The winning screen counts the opinions that were
  spent, even if that's 0. In ordinary play, s does nothing.
- Two of the ten beams are strays. Each has 52 to 100 rings, and any tool marks. Every date for one
  is wrong, and is refused and charged as usual. The last screen comes once the valley's own eight
  are dated, names the strays in order of name, and says "The valley's own beams are all dated."
- A rare beam of the valley's own has 51 rings, which no stray has. That's allowed.
- The strays are two real beams of another master valley, so one may lack a ring of its own.
- Barn beams keep their names, and are never strays. The other seven names, which include the Forge
  joist and the School sill, are shuffled.
- At its true date, each of the valley's own beams has at least three narrow rings on narrow years
  of the record that it's dated against. A missing ring isn't one of them. Until it's marked, fewer
  may line up, and the rules page says so.
- Narrow rings may line up perfectly at a wrong date, since the other widths tell it apart. No
  puzzle is refused for that.
- Master valley N has ordinary valley N's living tree and beams if they pass that check, and
  otherwise others. A number always gives the same master valley, within about a second.
