# Notes

## Open questions about the spec
- **Which "other positions" does a true match have to outscore, and when?** Taken as every year of
  the record for the bark ring, each with no missing ring and with one marked between any two rings.
  It's judged on the record as it stands when that beam can be dated. Ties don't count as wins.
- **Does every beam lengthen the record?** The first sentence says so, so the beams form one chain,
  and just one beam in the shed can be dated at a time. Finding it is part of the puzzle.
- **When was a barn built?** Taken as the year of its beam's bark ring, when the tree was felled.

## Rules that must always hold
1. Each ring belongs to exactly one year, and a missing ring shifts all the earlier ones by one.
2. A dry year leaves a narrow ring, or none, in every tree.
3. I'm never stuck: there's always a chain of overlapping beams back to the barn.
4. The score never misleads me about a beam that I can date: its true match outscores every other
   position.
5. A wrong date never gets into my record, and a right one with enough overlap is never refused.
6. Each beam that I date lengthens the record, and changes no year that I already had.
7. I win only by naming the year that the oldest barn was built.
