# Notes

## Open questions
None.

## Rules that must always hold
1. Two tangles that can be slid into each other, with the ends held, have the same normal form.
2. Two tangles that can't never do. So strands that merely end in their starting order are never called untangled.
3. The normal form is Garside's: a count of half twists, followed by standard simple layers.
4. A product is one tangle followed by the other, and a braid times its inverse is untangled.
5. Where each strand ends, and how often each pair winds, is what I'd find by following the strands through my crossings.
6. Removing strands leaves the others tangled just as they were among themselves.
7. A crossing or a strand that isn't there is refused, and a refusal changes nothing.
8. The list from `crossings()` leaves the same tangle, so making a braid from it gives the same braid back.
9. That list's `right_over`s come first, and no list of that shape for that tangle is shorter.
10. What's been done, followed by a plan, is the wanted tangle, in whatever order each round's moves are made.
11. Each move names the two strands that are really at its crossing by then, with the correct one on top, and no strand is in two moves of a round.
12. A plan has no more moves than my two lists together, as I gave them, or than the needed braid's `crossings()`. No two of its moves can both be left out with the same tangle left. If the job can be done with no crossing at some position, it has none there.
13. When strands are removed from a plan, what's been done without them, followed by the new plan, is the wanted tangle without them.
14. That new plan never has more moves than the old one had among the remaining strands.
15. Planning, or removing strands from a plan, takes no memory for crossings that are in neither my lists nor the plan, beyond what goes with the size of the braids.
16. A list of crossings, or a plan's rounds, reads back from JSON equal to what was written.

## Other rules that a user would notice
- The left strand going over is positive, so half twists and layers are made of those crossings.
- Windings are counted in half turns. They have a sign, and opposite turns cancel.
- A braid may have no strands, or one. It's then always untangled. It may have up to 2^48, which is as many items as a List holds.
- A count of strands outside that range is the caller's mistake, so it's a panic at their call and not a `Problem`. They can check one first with `Strands.of`.
- `crossings()` takes no time or memory for crossings that aren't in its answer, beyond what goes with the size of the braid itself.
- A list from `crossings()` that's too long for memory is a panic too. README.md has to say how to check first.
- Reducing a list may take time that grows with the square of its length, and README.md has to warn of that. The normal form is the only test for sameness.
- Braids with different numbers of strands are never equal, and a product doesn't pad the narrower one.
- A strand's half turns with itself are 0.
- Naming a strand twice in a removal is the same as naming it once, and every strand may be removed.
- The half twists stay within ±(2^63 - 1), with the layers added on the upper side. A change is refused if it could pass that before anything cancels.
- If a call names several crossings or strands that aren't there, the failure names the first. It's `too_twisted` only if nothing else is wrong.
- A plan's moves name strands by where they started, before anything was done.
- A round lists its moves by rising position, and is never empty. After the first round, each move shares a strand with one in the round just before.
- The same input always gives the same plan, but two lists for one tangle may give different plans.
- A plan is refused for a crossing that isn't there, even if it would cancel. The failure names the first in `done`, or else the first in `wanted`.
- Two plans are equal exactly when their rounds are, even if they're for different strands or follow different lists. So removing a strand from equal plans may give different answers. A plan needn't be a key, and README.md has to say what a key for removals needs besides the rounds.
- Strands are removed from a plan as from a braid. They're named by where they started, the rest close up and are numbered afresh, and one that isn't there is refused even if the plan has no rounds. The old plan stays as it was.
- The new plan is the old one's moves among the remaining strands, each in the earliest round that it can reach, unless those break rule 12. It's then shortened, even if that takes more rounds. Removing no strands gives an equal plan.
- Removing strands one at a time does the same job as removing them together, but may give other moves if the plan is shortened on the way.
- A plan takes under 10 seconds for 1,000 crossings in all, drawn at random on 3, 10, 24 or 1,000 strands, or to undo a plait of 600 on three of 24 strands. So does removing strands from such a plan. Longer lists may be slow.
- When my two lists begin alike, that shared start only adds time in step with its length. Two moves after 200,000 crossings on 3 strands take under 2 seconds to plan.
- On 4 strands, planning from L2 L0 L1 repeated to L1 R0 R1 R2 repeated takes under 10 seconds for 10,000 crossings in all. README.md has to give the slowest kinds of list that remain.
