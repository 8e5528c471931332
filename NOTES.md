# Notes

## Open questions
None.

## Rules that must always hold
1. Two tangles have the same normal form exactly when one can be slid into the other with the ends held. So strands that merely end in their starting order are never called untangled.
2. The normal form is Garside's: a count of half twists, followed by standard simple layers. It's the only test for sameness.
3. A product is one tangle followed by the other, and a braid times its inverse is untangled.
4. Where each strand ends, and how often each pair winds, is what I'd find by following the strands through my crossings.
5. Removing strands leaves the others tangled just as they were among themselves.
6. A crossing or a strand that isn't there is refused, even if the crossing would cancel or the plan has no rounds. A refusal changes nothing.
7. The list from `crossings()` gives the same braid back. Its `right_over`s come first, and no list of that shape for that tangle is shorter.
8. What's been done, followed by a plan, is the wanted tangle, in whatever order each round's moves are made. When strands are removed from a plan, the same holds for what's done and wanted without them.
9. Each move names the two strands that are really at its crossing by then, with the correct one on top, and no strand is in two moves of a round.
10. A plan has no more moves than my two lists together, as I gave them, or than the needed braid's `crossings()`. After a removal, it has no more than the old plan had among the remaining strands.
11. No two of a plan's moves can both be left out with the same tangle left. If the job can be done with no crossing at some position, the plan has none there.
12. Beyond what goes with the size of the braids, `crossings()` takes no time or memory for crossings that aren't in its answer. Planning, or removing strands from a plan, likewise takes no memory for crossings that are in neither my lists nor the plan.
13. A list of crossings, or a plan's rounds, reads back from JSON equal to what was written.

## Other rules that a user would notice
- A braid with no strands, or one, is always untangled.
- Braids with different numbers of strands are never equal.
- A strand's half turns with itself are 0.
- Naming a strand twice in a removal is the same as naming it once, and every strand may be removed.
- The same input always gives the same plan.
- Removing strands from a plan one at a time does the same job as removing them together, but may give other moves if the plan is shortened on the way.
- A plan takes under 10 seconds for 1,000 crossings in all, drawn at random on 3, 10, 24 or 1,000 strands, or to undo a plait of 600 on three of 24 strands. So does removing strands from such a plan.
- On 4 strands, planning from L2 L0 L1 repeated to L1 R0 R1 R2 repeated takes under 10 seconds for 10,000 crossings in all. L2 is `left_over(2)`, and R0 is `right_over(0)`.
- Two moves after a shared start of 200,000 crossings on 3 strands take under 2 seconds to plan.
- README.md has to warn that reducing a list may take time that grows with the square of its length, and give the slowest kinds of list to plan. It also has to say how to check a list's length before `crossings()`, and what a key for removals needs besides the rounds.
