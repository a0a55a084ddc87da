# Reviews

## 2027-01-07, at 7a30145: no bug found

**Tried**
- Played the built program in a terminal. Won master valley 1 with and without a mistake, set aside
  every beam, doubled Enter, slid and marked at both ends, and pressed keys behind the quit question.
  Typed 4,800 random keys at each level, resized from 1 by 1 to 250 by 70, and gave odd valley numbers.
- Scored every year and mark of every undated beam at every stage, with a separate scorer, in ordinary
  valleys 1 to 99,999 (all that can be dealt at random) and master valleys 1 to 8,000. Each true match
  was strong and the only best, and no stray was ever strong. The slowest valley took 0.9 s to invent.

**For the owner to decide.** No rule forbids these, but each can cost a player a mistake.
1. At master level, a wrong date can line up perfectly. In `--master 2009`, slide the Bridge pile to
   1963. Three narrow rings line up and no shared year has a dotted line, as the rules page asks. Enter
   says "That isn't its date." and costs a mistake, since it's 1972. Only the other rings' widths, or an
   opinion, tell them apart. 155 of the 8,000 valleys have such a date, for some beam or stray. Should
   those be refused? That would change them for players who have passed their numbers on.
2. The master's rules page says to slide until the narrow rings line up, and "At least three will."
   For a beam that lacks a ring, that may hold only once it's marked. In `--master 5`, date the Tithe
   Barn purlin at 1989. The Bridge pile then lines up two at 1929 and two at its true 1930, and four
   only with 1915 marked. She could set the right beam aside for that. Half of the valleys (4,029 of
   8,000) have such a beam. Should the page say "once any missing ring is marked"?
3. README.md says that a beam's scores aren't checked before its turn. In valley 51787, the Holt Barn
   tie beam (really 1810) scores 14 at 1964 with 1956 marked, and the refusal asks "is a ring missing?".
   That's one short of "a strong match". No valley that was tried reaches 15, but nothing prevents it.

## 2027-01-07, at 6c05282: one small bug

**Bug: Backspace doesn't erase on a terminal that sends it as Ctrl-H.**
- Input: a terminal whose Backspace sends the byte 8, with `stty erase ^H` to match, as on a VT100.
  In valley 1, date all eight beams, type 1736, and then press Backspace, 5 and Enter.
- Right answer: a win at 1735 with 0 mistakes, since that screen says "Backspace erase".
- What it did: 1736 stayed, and Enter said "Not 1736." and cost a mistake. Delete, Esc and Ctrl-U
  don't erase either, so the only way to clear a typo is to pay for it. A Backspace that sends the
  byte 127, as most do, works.

**Tried**, where the review above didn't look
- Won 16 valleys with a script that knew only what the built program drew, at both levels and four
  sizes, going on with n and l. It checked the zoomed-out bars and lines, the score, = and ✗ against
  the zoom's widths. All agreed, and no game had a mistake.
- Sent four signals, Ctrl-C, and Ctrl-Z with a resize before `fg`. The terminal was always put back.
  Tried pastes, keypad Enter, typing ahead, 40,000 keys at once, NO_COLOR, other TERMs and no terminal.
- Invented master valleys 91,000 to 99,999. Each had ten beams, and three of its own lacked a ring,
  never the first. The slowest took 0.7 s. Master valleys 1 to 200 have the ordinary one's beams
  exactly when those are fair by eye.

**For the owner to decide.** The three above are still open. No rule forbids these either.

4. The narrow rings that line up can all be off the screen. At 80 columns in `--master 86`, date the
   Holt Barn tie beam at 1981. Slide the Tithe Barn purlin to 2026, and back to its true 1941. Not one
   line shows, though three do if she comes from the left. After such a sweep, fewer than three show
   for some beam in 183 of 200 valleys. Should the chart keep the shared years in view?
5. A forgotten mark can be out of sight, and cost a mistake at the right year. In `--master 1`, slide
   the Holt Barn tie beam to its true 1986, mark 1915, which is before the record, and zoom out. The
   chart is just as it is unmarked, and Enter says "That isn't its date." In valley 1, a mark at 1893
   gets "look where the rings clash", though it causes no clash. Should the score line name the mark?
6. README.md says that a near miss can be strong, and that's usual: in 198 of 200 ordinary valleys, a
   mark on the wrong dry year reads "a strong match". In valley 1, date the Holt Barn tie beam at 1986.
   The Inn mantel at 1927 is then strong at 17 with 1915 marked, and Enter costs a mistake. The true
   1904 scores 29. Should the rules page say that strong isn't always right?
7. A doubled Enter on the rules page can cost a mistake. In valley 1, press →, ? and Enter twice. The
   first closes the rules, and the second dates the beam where it lies. Should that one be free?

**Since then,** the owner has settled all seven. The bug and 2, 4, 5 and 6 are fixed, and 1, 3 and 7
stay as they are. NOTES.md has the rules.
