# Reviews

## 2027-01-08, at 86cfa84

**No bug found.** L0 is `left_over(0)`, R1 is `right_over(1)`, and so on.

### What I tried
All of it was from a separate project that added the package. Drawn answers were judged by models that I wrote apart from the package.
- 8,000 drawn braids of 0 to 40 strands, half of them beside a disguised copy: sameness, ends, windings, removal, products, inverses, `crossings()`, the printed text and the README's `length_bound`.
- 60,000 drawn plans, each followed by two removals in turn: the tangle reached, the moves' names, the rounds, the count of moves, and wasted pairs in the short ones.
- The limit on half twists on both sides, the extreme Ints as positions and strands, a braid appended to itself, and braids and `rounds` as keys.
- The sizes that have to be prompt, where no plan or removal took 0.1 s. Also weaves on up to 1,000 strands, a million crossings, 100,000 strands, and `stet prove deps`, which passes.

### For the owner to decide
README.md or NOTES.md allows each of these, but they could hurt a user. The worst is first.
1. **A program that keeps plans in a Set or as Map keys no longer compiles.** `Set.of([a, b])` of two plans ran before the last ticket, which said that every existing call keeps its answers. Stet lets no type with its own equality be a key, so this is the price of comparing plans by their rounds alone.
2. **Equal plans can give different answers to `without`.** On 4 strands, take done L0 L1 L2 or done L1 L2, and want that followed by L1 L1. The two plans are equal, but without strand 0 one is L1 L1 and the other L0 L0. README.md suggests `rounds` as a key, so a caller who caches removals that way gets the wrong moves with no warning. Only NOTES.md mentions it.
3. **A removal may replan, and then take more rounds than the old plan.** The ticket only describes dropping moves. About 12% of my first removals left fewer moves than that. In 68 of the 60,000, a robot passed over one that it never passed over in the old plan. More rounds are rarer still: on 6 strands with nothing done, the plan for L1 L4 L2 L4 R1 R0 L4 L4 L4 R2 L2 R2 R3 R4 L3 has 8 rounds, and without strand 0 it has 9. A plan can also stay longer than the caller's lists would be without the strand, as NOTES.md shows.
4. **Planning a wide weave takes memory that grows with the square of its width.** Undoing the one row L0 R1 L2 R3 … on 20,001 strands took 1.6 GB and 9 s, for a plan of 20,000 moves. Running out stops the caller's program, and README.md gives no size at which to expect it.
5. **The fingerprint is weaker than README.md's 44 crossings suggest.** On 5 strands, R0 L3 R2 R2 R1 R1 R2 and R0 L1 L1 L3 L2 R1 R1 are different tangles with one fingerprint, by my copy of it. Plans stay right, and that copy's search for wasted pairs was fooled by none of 120,000 random and 900,000 repeating lists. But when it is fooled, it's slow: the benchmark's list on 24 strands took 18 s, against 0.2 s without those 44 crossings.

The time that grows with the square of a list's length, which the owner has accepted, is as README.md says. A plait of 10,000 crossings on 100 strands took 36 s.
