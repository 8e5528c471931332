# Notes

## Open questions
- **Which crossing is positive?** The spec doesn't say, and books differ. Here it's the left strand going over the right one, so half twists and layers are made of those.
- **In what unit does a pair wind?** Two strands that trade places have gone only halfway round each other, so windings are counted in half turns. They have a sign, and opposite turns cancel.
- **Should a bad count of strands, or a braid that's too twisted to spell, be a `Problem`?** The spec doesn't say. Here each is a panic, and README.md says how to check first. A `Problem` would make `Braid.untangled` and `crossings()` calls that can fail, and the second would need a made-up limit.
- **Should `crossings()` return a shorter list?** It spells the normal form as it stands, so on 1,000 strands, 100 crossings can come back as 100 million, and 10,000 would use up the memory. Canceling each negative half twist against a layer would give those back at their own length, but the list would no longer be the half twists followed by the layers.
- **Is it acceptable that time can grow with the square of a list's length?** The spec gives no sizes. This is Garside's usual algorithm, and 100,000 crossings that plait three strands out of four take 40 s. A caller who only wants to know whether two tangles are the same could be given a quicker test, which wouldn't produce the normal form.

## Rules that must always hold
1. Two tangles that can be slid into each other, with the ends held, have the same normal form.
2. Two tangles that can't never do. So strands that merely end in their starting order are never called untangled.
3. The normal form is Garside's: a count of half twists, followed by standard simple layers.
4. A product is one tangle followed by the other, and a braid times its inverse is untangled.
5. Where each strand ends, and how often each pair winds, is what I'd find by following the strands through my crossings.
6. Removing strands leaves the others tangled just as they were among themselves.
7. A crossing or a strand that isn't there is refused, and a refusal changes nothing.

## Other rules that a user would notice
- A braid may have no strands, or one. It's then always untangled. It may have up to 2^48, which is as many items as a List holds.
- A count of strands outside that range is the caller's mistake, so it's a panic at their call and not a `Problem`. They can check one first with `Strands.of`.
- Braids with different numbers of strands are never equal, and a product doesn't pad the narrower one.
- A strand's half turns with itself are 0.
- Naming a strand twice in a removal is the same as naming it once, and every strand may be removed.
- The half twists stay within ±(2^63 - 1), with the layers added on the upper side. A change is refused if it could pass that before anything cancels.
- If a call names several crossings or strands that aren't there, the failure names the first. It's `too_twisted` only if nothing else is wrong.
