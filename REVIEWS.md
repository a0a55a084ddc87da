# Reviews

## 2027-01-07, at 7a30145: no bug found

**Tried**
- Played the built program in a terminal. Won master valley 1 with and without a mistake, set aside
  every beam, doubled Enter, slid and marked at both ends, and pressed keys behind the quit question.
  Typed 4,800 random keys at each level, resized from 1 by 1 to 250 by 70, and gave odd valley numbers.
- Scored every year and mark of every undated beam at every stage, with a separate scorer, in ordinary
  valleys 1 to 99,999 (all that can be dealt at random) and master valleys 1 to 8,000. Each true match
  was strong and the only best, and no stray was ever strong. The slowest valley took 0.9 s to invent.

**For the owner to decide.** No rule forbids these, but each can cost a player a mistake.
1. At master level, a wrong date can line up perfectly. In `--master 2009`, slide the Bridge pile to
   1963. Three narrow rings line up and no shared year has a dotted line, as the rules page asks. Enter
   says "That isn't its date." and costs a mistake, since it's 1972. Only the other rings' widths, or an
   opinion, tell them apart. 155 of the 8,000 valleys have such a date, for some beam or stray. Should
   those be refused? That would change them for players who have passed their numbers on.
2. The master's rules page says to slide until the narrow rings line up, and "At least three will."
   For a beam that lacks a ring, that may hold only once it's marked. In `--master 5`, date the Tithe
   Barn purlin at 1989. The Bridge pile then lines up two at 1929 and two at its true 1930, and four
   only with 1915 marked. She could set the right beam aside for that. Half of the valleys (4,029 of
   8,000) have such a beam. Should the page say "once any missing ring is marked"?
3. README.md says that a beam's scores aren't checked before its turn. In valley 51787, the Holt Barn
   tie beam (really 1810) scores 14 at 1964 with 1956 marked, and the refusal asks "is a ring missing?".
   That's one short of "a strong match". No valley that was tried reaches 15, but nothing prevents it.
