# Dating Old Timbers

This is a puzzle for the terminal, in which you date old beams by their tree rings. A tree grows one
ring a year, and dry years leave narrow rings in every tree of an invented valley. You start with a
shed of eight undated beams, and with the *record*, which is the ring widths of one living tree.
Each beam that you match to the record takes it further into the past. You win by dating them all,
and then naming the year that the oldest barn was built.

    stet build
    tmp/main             # a random valley
    tmp/main 1           # valley 1, which is the same every time
    tmp/main --master    # the master level, with or without a number

The game needs a terminal of at least 80 by 24, and opens with its rules.

## How to play
The chart shows the record above the beam in your hand, with a bar for each ring and the past on the
left. A beam's newest ring is its *bark ring*, which grew in the year that the tree was felled.

| Key | What it does |
|-|-|
| ↑ ↓ | Pick a beam from the shed |
| x | Set the beam in hand aside, and pick up the next |
| ← → | Slide the beam a year, or ten with PgUp and PgDn |
| z | Zoom in or out |
| , . | Move the lens a year earlier or later, when zoomed in |
| m | Mark the year under the lens as one with no ring, or take the mark away |
| Enter | Date the beam where it lies |
| s | Ask for a second opinion, at master level |
| n l | After a win, deal a random valley at the same level, or at the other |
| ? q | Show the rules, or quit |

**Pick a beam.** To be dated, a beam has to share 20 rings with the record, and just one at a time
reaches that far. The shed lists the beams by name, with their *tool marks*, which show how each was
cut. Beams felled from 1900 on are mill-sawn, those from 1810 are pit-sawn, and older ones are
axe-hewn. Try the newest kind first.

Once you've ruled a beam out, x sets it aside at no cost. It stays in the shed, faint and with a
`-`, and ↑ and ↓ pass over it. The beams all come back when the record grows, or when you press x on
the last one left. So if you set aside the wrong one, keep pressing x.

**Slide it** along the old end of the record until the narrow rings line up, which a solid line
shows. The beam scores 1 for each ring whose width is within 3 of the record's, and loses 1 for each
other ring on the record. With 20 rings on the record, a score of 2 or more reads "part of it
matches", and 15 or more reads "a strong match". The true date is strong and has the top score, but
a near miss can be strong too, and any beam can partly match by luck.

**Find a missing ring.** In a dry year a tree may grow no ring at all, so that all its older rings
lie a year too late. Three of the beams lack one ring each, and only part of such a beam matches.
1. Slide the beam until its newer rings line up. The score may still read "no match" there.
2. Zoom in. Each year now shows both widths, with = where they agree and ✗ where they clash. The
   *lens* is the pair of brackets around one year.
3. Read back from the bark to where the = give way to ✗, and put the lens on the narrow year there.
4. Press m to *mark* that year as one with no ring, which moves the older rings back a year. A mark
   costs one point, and the score line ends with its year, as in `∅ 1904`.

**Date it** with Enter. A wrong date is refused and costs one mistake, however often you try it.
It's free if fewer than 20 rings lie on the record, or if the beam lies as the game put it down,
unmarked and with its bark ring on the record's twentieth year.

**Name the year** once the beams are dated. A barn was built in the year of its beam's bark ring.
Each wrong answer costs a mistake, and there's no limit on mistakes.

## An example
Run `tmp/main 1`, and press Enter to close the rules. These keys date the first two beams, of which
the second lacks a ring.

| Press | The screen then says |
|-|-|
| ↓ four times, and PgDn three times | `Holt Barn tie beam at 1893–1986   score  46  a strong match` |
| Enter | `✓ Holt Barn tie beam: felled in 1986. The record now reaches 1893.` |
| ↓ four times, PgDn once, and → five times | `Inn mantel at 1863–1927           score  13  part of it matches` |
| z, and the comma six times | `▲ 1904`, under the narrow year where the run of ✗ begins |
| m | `Inn mantel at 1862–1927           score  29  a strong match  ∅ 1904` |
| Enter | `✓ Inn mantel: felled in 1927. The record now reaches 1862.` |

## The master level
Here there's no score, and the zoom has no = or ✗, so you date the beams by eye. At its true date,
with any missing ring marked, a beam lines up at least three narrow rings. It may do that at a wrong
date too, so compare the other widths. A refusal doesn't say how close you were.

You have five second opinions in each valley. Pressing s spends one on the beam as it lies, and
shows that date's score, words, = and ✗. They show again for free whenever the beam is back there,
until the record grows. Asking is never a mistake, and spends nothing if there's too little overlap.

The shed has ten beams. Two are *strays*, which grew in another valley and have no date here. They
look like the rest, and aren't named until you've dated the other eight.

## What's proved
The compiler proves these of the game's rules and moves, in every valley.
- Each ring has a year of its own, and a missing ring moves just the earlier ones back a year. Dry
  years, and no others, are narrow or missing in the valley's own beams.
- A puzzle is offered only once it has passed a check. A chain of overlapping beams leads back to a
  barn, and at its turn each beam's true date is strong and outscores every other year and mark. At
  master level it also lines up three narrow rings, and no stray is ever a strong match.
- Scores, their thresholds and mistakes are counted as this page says.
- A true date with 20 rings on the record is accepted, and no other date is. It lengthens the
  record, and changes no year that was there. You win only by dating all of the valley's own beams
  and naming the oldest barn's year.
- Setting a beam aside costs nothing, and treats every beam alike.
- At master level, a date's score is given out only for an opinion on that date since the record
  last grew. You never get more than five, and no refusal tells how well the rings match.
- You're never stuck. Whatever you've done, some moves still win with no further mistake. That
  doesn't prove that you can find them by eye.

## What's only tested
- All that's drawn is only tested, including that the master's screen hides the score and draws a
  stray like any other beam. So is which key makes which move, and so are the rules pages, quitting
  and dealing a new valley.
- That a valley's number soon gives a puzzle, and always the same one, is only tested. So is what
  the puzzle is made of, such as its eight beams, the three that lack a ring, and strays that pass
  for the valley's own.

`stet prove` checks the proofs, and `stet test --scripts` runs the tests. Those include random games
whose screens are compared with a plain model of the rules. NOTES.md has the finer rules, and
AGENTS.md is the guide to the code.
