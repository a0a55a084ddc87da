# Dating Old Timbers

A puzzle for the terminal. Dry years leave narrow rings in every tree of an invented valley. You
have the rings of one living tree and a shed of eight undated beams. Slide each beam along the
record until it matches, and it takes the record further back, until you can name the year that the
oldest barn was built.

    stet build
    tmp/main             # a random valley
    tmp/main 1           # valley 1, which is the same every time
    tmp/main --master    # the master level, with or without a number

It needs a terminal of at least 80 by 24, and opens with the rules.

| Key | What it does |
|-|-|
| ↑ ↓ | Pick a beam. Just one at a time shares the 20 rings with the record that dating takes |
| x | Set the beam in hand aside, and pick up the next |
| ← → | Slide it a year, or ten with PgUp and PgDn |
| z | Zoom in or out |
| , . | Move the lens, when zoomed in |
| m | Mark the year under the lens as one with no ring, or take the mark away |
| Enter | Date the beam where it lies |
| s | Ask for a second opinion, at master level |
| n l | After a win, deal a valley at the same level, or at the other |
| ? q | Show the rules, or quit |

A position scores 1 for each ring whose width is within 3 of the record's. It loses 1 for each other
ring on the record, and 1 for a mark. It has enough overlap once 20 of the beam's rings lie on the
record. A marked year has no ring, so it doesn't count. A barn was built in the year of its beam's
bark ring.

A wrong date costs one mistake, however often you try it. It's free while it has too little overlap,
or while the beam lies as the game puts it down: unmarked, with its bark ring on the record's
twentieth year. Each wrong year for the barn costs one too.

Once you've ruled a beam out, x sets it aside, zoomed in or not, and costs nothing. It stays in the
shed, faint and with a `-`, and ↑ and ↓ pass over it. They all come back when the record grows, since
any of them may reach it then. They also all come back if you press x on the last beam that's left,
each where you left it. So if you set aside the wrong one, keep pressing x.

## The master level
There's no score, and the zoom has no = or ✗, so you date the beams by eye. At its true date, each
lines up at least three narrow rings with narrow years. Mistakes count as above, but the refusal
doesn't say how close you were.

You have five second opinions in each valley. s spends one on the beam as it lies, and shows that
date's score, words, = and ✗. They show again whenever the beam is back there, until the record
grows. Asking is never a mistake, and spends nothing if there's too little overlap.

The shed has ten beams. Two are strays, which grew in another valley and have no date here. They
look like the rest, and aren't named until you've dated the other eight.

## What's proved
Of the rings and the valley, at both levels, leaving out the strays:
- Each ring has one year, which no other ring of that beam has. A missing ring moves all the earlier
  ones back a year, and none of the later ones.
- In every valley, a beam's true date is when its tree really grew. A dry year is narrow or missing
  in every tree that lived through it, and narrow on the record at every stage. No other year is.
- A missing year is a dry one, with at least ten rings on each side that the beam shares with the
  record that it's dated against.
- The tool marks change in 1810 and 1900, and no undated beam has newer ones than the next to date.

Of the game, at both levels:
- The score is as it's described above. The verdict beside it changes at 2 and 15 points, and takes
  20 shared rings.
- Dating accepts a beam's true position whenever it shares 20 rings with the record, and never
  another. It accepts no date for a stray, so a stray never gets into the record.
- Each dated beam takes the record back to its own first ring, and changes no year that was there.
- The game is won only once all of the valley's own beams are dated, and then by just the earliest
  barn's year.
- A wrong date is free while it has fewer than 20 rings on the record, or lies as it was put down.
  The first other try of it costs a mistake, and no later one in that valley does. A wrong year for
  the barn costs one each time, and no other move does.
- Dating twice in a row never costs more than dating once, whether or not the first is accepted.
- The shed's list has every beam once, strays included. Until the last screen, the one in hand is
  undated and isn't set aside, and its bark ring is on the record.
- Setting a beam aside is never a mistake, spends no opinion, moves no beam and changes nothing in
  the record. When the record grows, every beam comes back.
- Setting aside treats every beam alike. It sets aside just the one in hand, or brings them all back
  if there's no other to pick up. Then it takes the next by name that's neither dated nor set aside,
  as a step down the shed does. That a stray is then drawn like the rest is only tested.
- You're never stuck, even with no opinions left or the next beam set aside. Whatever moves you've
  made, the moves that the keys stand for can still reach each true year and mark, type the barn's
  year and win, with no further mistake or crash. That proof stops at the moves: which key makes
  each is only tested.

Of the master level:
- The screen is given a date's score and verdict just if you've spent an opinion on that beam, year
  and mark since the record last grew. No refusal carries more of the verdict than too little
  overlap. That the screen then leaves out the score, the words, = and ✗ is only tested.
- You never get more than five opinions in a valley. Asking spends one just if the date has enough
  overlap, has no opinion yet and one is left, and it's never a mistake. When the record grows every
  opinion lapses, and none is given back.
- A master valley has two strays, and an ordinary one has none. The verdict that the screen is given
  for a stray is never "a strong match".

## What's checked on each puzzle
These are checked before a puzzle is offered, and the proof is that no other kind gets through.
- A chain of overlapping beams, each from a different place, leads back to a barn.
- Each beam's true match outscores every other year and mark, on the record that it's dated against.
- The true match is "a strong match" there. A beam that lacks a ring partly matches at its true year
  or the one before, and isn't strong at either until it's marked.
- At master level, each of those beams has at least three narrow rings on narrow years at its true
  date, on the record that it's dated against.
- A stray has 52 to 100 rings and a name of its own, which isn't a barn's. No year or mark of it is
  "a strong match" on the record at any stage.

So the words beside the score are only hints. A near miss can be strong too, and the true year can
read "no match" while the mark is wrong. A beam's scores before its turn aren't checked at all, so
it may read "part of it matches" by luck, at a year that's wrong. So may a stray.

## What's only tested
- That a valley's number soon leads to a puzzle that passes the check, and always to the same one.
- That the living tree has 90 rings, and that there are eight beams, of which three lack a ring and
  the first doesn't.
- That a master valley has the ordinary one's rings whenever those are fair by eye, that its barns
  keep their names, and that the other names are shuffled.
- That strays grew in another valley's weather, look like other beams, and aren't labeled before the
  last screen.
- All that's drawn, including the chart, the words for each verdict, refusal and tool mark, and the
  order of the names.
- Which key makes which move and how far it goes, the help, quitting and starting a new valley.
  src/model.tests plays random keys in random valleys at both levels, compares the screen with a
  plain model, and then wins the game. test/run.stet types into the built program.
