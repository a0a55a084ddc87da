# Dating Old Timbers

A puzzle for the terminal. Dry years leave narrow rings in every tree of an invented valley. You
have the rings of one living tree and a shed of eight undated beams. Slide each beam along the
record until it matches, and it takes the record further back, until you can name the year that the
oldest barn was built.

    stet build
    tmp/main        # a random valley
    tmp/main 1      # valley 1, which is the same every time

It needs a terminal of at least 80 by 24, and opens with the rules.

| Key | What it does |
|-|-|
| ↑ ↓ | Pick a beam. Just one at a time shares the 20 years with the record that dating takes |
| ← → | Slide it a year, or ten with PgUp and PgDn |
| z | Zoom in or out |
| , . | Move the lens, when zoomed in |
| m | Mark the year under the lens as one with no ring, or take the mark away |
| Enter | Date the beam where it lies |
| ? q | Show the rules, or quit |

A position scores 1 for each ring whose width is within 3 of the record's. It loses 1 for each other
ring on the record, and 1 for a mark. A barn was built in the year of its beam's bark ring.

## What's proved
- Each ring has one year, which no other ring of that beam has. A missing ring moves all the earlier
  ones back a year, and none of the later ones.
- Every puzzle that's offered has a chain of overlapping beams back to a barn, and each beam's true
  match outscores every other year and mark, on the record that it's dated against. This is checked
  on each puzzle before it's offered, and the proof is that the check lets no other kind through.
- Dating accepts a beam's true position whenever it overlaps enough, and never another. While beams
  are left, there's one that it would accept.
- Each dated beam lengthens the record with its own rings, and changes no year that was there.
- The game is won only once every beam is dated, and then by just the earliest barn's year.
- A ring is made narrow if the weather that it's grown in is dry, and only then.

## What's only tested
- That each tree is grown in the right years' weather, so that a beam's stored date is the real one.
- That a valley's number soon leads to a puzzle that passes the check.
- That "enough" overlap is 20 years, and the words beside the score.
- The screen and the keys, including that they can reach each true match. The tests play whole
  valleys by keyboard, and test/run.stet types into the built program.
