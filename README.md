# Dating Old Timbers

A puzzle for the terminal. Dry years leave narrow rings in every tree of an invented valley. You
have the rings of one living tree and a shed of eight undated beams. Slide each beam along the
record until it matches, and it takes the record further back, until you can name the year that the
oldest barn was built.

    stet build
    tmp/main             # a random valley
    tmp/main 1           # valley 1, which is the same every time
    tmp/main --master    # the master level, with or without a number

It needs a terminal of at least 80 by 24, and opens with the rules.

| Key | What it does |
|-|-|
| ↑ ↓ | Pick a beam. Just one at a time shares the 20 rings with the record that dating takes |
| x | Set the beam in hand aside, and pick up the next |
| ← → | Slide it a year, or ten with PgUp and PgDn |
| z | Zoom in or out |
| , . | Move the lens, when zoomed in |
| m | Mark the year under the lens as one with no ring, or take the mark away |
| Enter | Date the beam where it lies |
| s | Ask for a second opinion, at master level |
| n l | After a win, deal a valley at the same level, or at the other |
| ? q | Show the rules, or quit |

Zoomed out, the chart shows every year that the beam shares with the record. If they're more than
70, it shows at least the newest 70. While the beam has a mark, the score line ends with its year, as
`∅ 1915`, at both levels and zoomed in or not.

A position scores 1 for each ring whose width is within 3 of the record's. It loses 1 for each other
ring on the record, and 1 for a mark. It has enough overlap once 20 of the beam's rings lie on the
record. A marked year has no ring, so it doesn't count. A barn was built in the year of its beam's
bark ring.

A wrong date costs one mistake, however often you try it. It's free while it has too little overlap,
or while the beam lies as the game puts it down: unmarked, with its bark ring on the record's
twentieth year. Each wrong year for the barn costs one too.

Once you've ruled a beam out, x sets it aside, zoomed in or not, and costs nothing. It stays in the
shed, faint and with a `-`, and ↑ and ↓ pass over it. They all come back when the record grows, since
any of them may reach it then. They also all come back if you press x on the last beam that's left,
each where you left it. So if you set aside the wrong one, keep pressing x.

## The master level
There's no score, and the zoom has no = or ✗, so you date the beams by eye. At its true date, each
lines up at least three narrow rings with narrow years. Mistakes count as above, but the refusal
doesn't say how close you were.

You have five second opinions in each valley. s spends one on the beam as it lies, and shows that
date's score, words, = and ✗. They show again whenever the beam is back there, until the record
grows. Asking is never a mistake, and spends nothing if there's too little overlap.

The shed has ten beams. Two are strays, which grew in another valley and have no date here. They
look like the rest, and aren't named until you've dated the other eight.

## What's proved
The proofs cover the game's rules and moves. Which key makes each move, and all that's drawn, are
only tested. So is that the master's screen hides the score, the words, = and ✗, and that it draws a
stray like any other beam.

Of the valley's own beams, at both levels:
- Each ring has one year, which no other ring of that beam has. A missing ring moves all the earlier
  ones back a year, and none of the later ones.
- A beam's true date is when its tree really grew. A dry year is narrow or missing in every tree
  that lived through it, and is narrow on the record. No other year is.
- A missing year is a dry one. When it's the beam's turn to be dated, it shares at least ten rings
  with the record on each side of that year.
- The tool marks change in 1810 and 1900. No undated beam has newer marks than the one whose turn
  it is.

Of the game, at both levels:
- The score is as it's described above. With 20 rings on the record, a score of 2 or more is a
  partial match, and 15 or more is a strong one. With fewer rings, nothing is called a match.
- A beam's true date is accepted whenever it puts 20 rings on the record. No other date is accepted,
  so a stray never gets into the record.
- Each dated beam takes the record back to its own first ring, and changes no year that was there.
- You win only by dating all of the valley's own beams, and then naming the earliest barn's year.
- A wrong date is free while it has fewer than 20 rings on the record, or the beam lies as it was
  put down. Otherwise it costs one mistake, once in that valley. A wrong year for the barn costs one
  each time. Nothing else is a mistake.
- Dating twice in a row never costs more than dating once, whether or not the first is accepted.
- The shed lists every beam once, strays included. Until the last screen, the beam in hand is
  undated and isn't set aside, and its bark ring is on the record.
- Setting a beam aside is never a mistake, spends no opinion, moves no beam and changes nothing in
  the record. When the record grows, every beam comes back.
- Setting aside treats every beam alike. Only the one in hand is set aside, and if it's the last one
  left they all come back instead. You then hold the next one down the shed that's neither dated nor
  set aside.
- Wherever the chart was, scrolling it to the beam in hand brings in every year in which that beam
  has a ring on the record, or at least the newest 70. That it's scrolled before each screen is
  drawn, and no further than it has to be, is only tested.
- You're never stuck. Whatever you've done, there are still moves that win with no further mistake
  and no crash, even with no opinions left or the right beam set aside. That doesn't prove that you
  can find the dates by eye. The next section has the clues that you can count on.

Of the master level:
- A date's score and words are available exactly when you've spent an opinion on that beam, year and
  mark since the record last grew. A refusal may say that the overlap is too little, but never how
  well the rings match.
- You never get more than five opinions in a valley, and asking is never a mistake. Asking spends
  one only if the date has enough overlap and has no opinion yet. When the record grows every
  opinion lapses, and none is given back.
- A master valley has two strays, and an ordinary one has none. No opinion calls a stray a strong
  match.

## What's checked on each puzzle
Each puzzle is checked before it's offered, and it's proved that none gets through without these.
The valley's own beams are checked against the record as it stands at their turn.
- A chain of overlapping beams, each from a different place, leads back to a barn.
- Each beam's true match outscores every other year and mark, and is "a strong match".
- Until it's marked, a beam that lacks a ring partly matches at its true year or the one before, and
  isn't strong at either.
- At master level, each beam has at least three narrow rings on narrow years at its true date, once
  any missing ring is marked.
- A stray has 52 to 100 rings and a name of its own, which isn't a barn's. No year or mark of it is
  "a strong match" on the record at any stage.

So the words beside the score are only hints. A near miss can be strong too, and the true year can
read "no match" while the mark is wrong. A beam's scores before its turn aren't checked at all, so
it may read "part of it matches" by luck, at a year that's wrong. So may a stray.

The narrow rings are only hints too. Three or more can line up at a wrong date, and fewer at the
true year of a beam whose missing ring isn't marked yet.

## What's only tested
- That a valley's number soon leads to a puzzle that passes the check, and always to the same one.
- That the living tree has 90 rings, and that there are eight beams, of which three lack a ring and
  the first doesn't.
- That a master valley has the ordinary one's rings whenever those are fair by eye, that its barns
  keep their names, and that the other names are shuffled.
- That strays grew in another valley's weather, look like other beams, and aren't labeled before the
  last screen.
- All that's drawn, including the chart, the mark's year on the score line, the words for each
  verdict, refusal and tool mark, and the order of the names.
- Which key makes which move and how far it goes, the help, quitting and starting a new valley.
  src/model.tests plays random keys in random valleys at both levels, compares the screen with a
  plain model, and then wins the game. test/run.stet types into the built program.
