# Reviews

## 2027-01-08, at 86cfa84

**No bug found.** L0 is `left_over(0)`, R1 is `right_over(1)`, and so on.

### What I tried
All of it was from a separate project that added the package. Drawn answers were judged by models that I wrote apart from the package.
- 8,000 drawn braids of 0 to 40 strands, half of them beside a disguised copy: sameness, ends, windings, removal, products, inverses, `crossings()`, the printed text and the README's `length_bound`.
- 60,000 drawn plans, each followed by two removals in turn: the tangle reached, the moves' names, the rounds, the count of moves, and wasted pairs in the short ones.
- The limit on half twists on both sides, the extreme Ints as positions and strands, a braid appended to itself, and braids and `rounds` as keys.
- The sizes that have to be prompt, where no plan or removal took 0.1 s. Also weaves on up to 1,000 strands, a million crossings, 100,000 strands, and `stet prove deps`, which passes.

### For the owner to decide
README.md or NOTES.md allows each of these, but they could hurt a user. The worst is first.
1. **A program that keeps plans in a Set or as Map keys no longer compiles.** `Set.of([a, b])` of two plans ran before the last ticket, which said that every existing call keeps its answers. Stet lets no type with its own equality be a key, so this is the price of comparing plans by their rounds alone.
2. **Equal plans can give different answers to `without`.** On 4 strands, take done L0 L1 L2 or done L1 L2, and want that followed by L1 L1. The two plans are equal, but without strand 0 one is L1 L1 and the other L0 L0. README.md suggests `rounds` as a key, so a caller who caches removals that way gets the wrong moves with no warning. Only NOTES.md mentions it.
3. **A removal may replan, and then take more rounds than the old plan.** The ticket only describes dropping moves. About 12% of my first removals left fewer moves than that. In 68 of the 60,000, a robot passed over one that it never passed over in the old plan. More rounds are rarer still: on 6 strands with nothing done, the plan for L1 L4 L2 L4 R1 R0 L4 L4 L4 R2 L2 R2 R3 R4 L3 has 8 rounds, and without strand 0 it has 9. A plan can also stay longer than the caller's lists would be without the strand, as NOTES.md shows.
4. **Planning a wide weave takes memory that grows with the square of its width.** Undoing the one row L0 R1 L2 R3 … on 20,001 strands took 1.6 GB and 9 s, for a plan of 20,000 moves. Running out stops the caller's program, and README.md gives no size at which to expect it.
5. **The fingerprint is weaker than README.md's 44 crossings suggest.** On 5 strands, R0 L3 R2 R2 R1 R1 R2 and R0 L1 L1 L3 L2 R1 R1 are different tangles with one fingerprint, by my copy of it. Plans stay right, and that copy's search for wasted pairs was fooled by none of 120,000 random and 900,000 repeating lists. But when it is fooled, it's slow: the benchmark's list on 24 strands took 18 s, against 0.2 s without those 44 crossings.

The time that grows with the square of a list's length, which the owner has accepted, is as README.md says. A plait of 10,000 crossings on 100 strands took 36 s.

## 2027-01-08, a second review, at 0b2b931

**No bug found.** No answer was wrong, but some plain patterns cost far more than README.md would lead a caller to expect.

### What I tried
I looked where the first review didn't, again from a separate project.
- Every list of up to 8 crossings on 2 or 3 strands, 6 on 4, and 5 on 5, which is 181,328 lists. Each was reduced, and cut into a done and a wanted list, and each strand was removed from that plan. My own model, by Artin's loops, judged sameness and the rules for plans. It also judged the unproved rule that a removal keeps the old moves where it can.
- 60,000 plans from one repeating pattern to another, of about 1,000 crossings each, some with strands in bundles. Each reached its tangle, by `==`, within 0.3 s. Also ropes, chain links, one robot roaming among the rest, and long lists fed to `cross` one at a time.
- 1,500 braids, plans and removals as JavaScript and as Wasm, which gave the native build's answers.
- A caller's side of the types. Forging or editing a `Layer`, a `Braid` or a `Plan` doesn't compile. Plans inside lists, records and optionals are still compared by their rounds. An empty plan on 2^48 strands works, and so does the demo.

### For the owner to decide
README.md or NOTES.md names the gap behind each of the first four. The worst is first.
1. **A plan for a few thousand crossings can use up the memory.** Link each strand to the next, in alternate directions, as in L0 L0 R1 R1 L2 L2 R3 R3 …, and want nothing. The plan just retraces the list, but its memory grows with the cube of the width, where the first review found the square. README.md says that the braid's list "has to fit in memory", and that the longest found for 1,000 crossings had 2.8 million. This one has 10.6 million for 998, and 84 million for 1,998. It's the nearest thing to a bug, since the ticket for plans only allowed long lists to be slow.

   | Strands | Crossings | `Braid.of` | `Plan.of` |
   |-:|-|-:|-:|
   | 1,000 | 1,998 | 32 MB | 1.4 GB |
   | 2,000 | 3,998 | 93 MB | 11 GB |
   | 3,000 | 5,998 | 211 MB | I stopped it at 17 GB |
   | 1,000 | 9,990, with ten at each position | 213 MB | 12 GB |

2. **Planning can take time that grows with the cube of the length, even on 4 strands.** Done is L2 L0 L1 repeated 1,666 times, and L1 R0 R1 R2 repeated 1,250 times is wanted. That plan took 194 s, and has 7,498 moves. The needed braid and its `crossings()`, which is no longer, took about 1 ms. With 1,000, 2,000 and 4,000 crossings it took 0.2, 1.5 and 12 s, while 10,000 at random took 0.4 s. NOTES.md says that longer lists may be slow, and README.md says "at least with the square".
3. **`cross` can be 1,000 times slower than `Braid.of`, with only one kind of crossing.** On 5 strands, twist a rope of three by R0 R1, 50,000 times. `Braid.of` took 0.05 s, and `cross` took 54 s. Twisted the other way, by L0 L1, `cross` took 0.006 s. The owner has accepted time that grows with the square, but README.md's warning points at lists that use both kinds, and it offers `cross` as the way to save work.
4. **A small change after a long history is slow to plan.** On 3 strands, done is 200,000 random crossings, and the same list followed by L0 L1 is wanted. The plan of two moves took 56 s, where reducing done took 0.04 s. With 50,000 it took 5 s.
5. **`crossings()` is called "a way to save a braid", but it can't be written as JSON.** `json.encode(braid.crossings())` doesn't compile, and nor does a JSON record that holds a plan's `rounds`. A caller has to copy them into types of their own.
