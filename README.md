# braids

This package tells you whether two series of crossings leave the same tangle, and plans the moves that undo a tangle or turn it into another. It's for programs such as cable routers, weaving tools and planners for tethered robots.

Add it to your project with `stet add PATH/TO/THIS/FOLDER local/braids`. Read the [warnings](#warnings) before you give it very long lists, or input that you don't trust.

## Comparing two tangles

Picture some strands lying side by side, at positions that count from 0 on the left. You describe a tangle by listing which neighbors cross, in order. In `left_over(1)`, the strands at positions 1 and 2 trade places, and the one from the left passes on top. In `right_over(1)`, the one from the right does.

`Braid.of` turns such a list into a `Braid`. Two braids are equal exactly when one tangle can be slid into the other with the ends held, and a braid can be the key of a Map.

```stet name=compare
import local/braids { Braid, left_over, right_over }

fn main() {
  // Positions count from 0. In left_over(1), the strand at 1 passes over the one at 2.
  one = Braid.of(3, [left_over(0), left_over(1), left_over(0)])
  other = Braid.of(3, [left_over(1), left_over(0), left_over(1)])
  Console.print("{one == other}")  // true
  Console.print("{one.times(other.inverse()).is_untangled()}")  // true

  weave = Braid.of(3, [left_over(0), right_over(1)])
  Console.print("{weave}")  // -1 half twists, then [0, 2, 1], then [1, 2, 0]

  // A plait's strands end in order, and no two wind round each other, but it's tangled.
  plait = weave.times(weave).times(weave)
  Console.print("{plait.ends()} {plait.half_turns(0, 1)}")  // [0, 1, 2] 0
  Console.print("{plait.is_untangled()} {plait.without([1]).is_untangled()}")  // false true
}
```

A braid prints its *normal form*, which is Garside's standard way to write a tangle. Each tangle has just one, and working it out is called *reducing* the list. It's a count of half twists, followed by some layers:

- A *half twist* turns the whole row of strands over, so that every pair crosses once, with the left strand on top. A negative count turns the row the other way.
- A *layer* is a stretch of `left_over`s in which no two strands cross twice. It's written as the position where each strand ends, so in `[0, 2, 1]` the first strand stays put and the other two trade places.

## Planning a way out of a tangle

Give `Plan.of` the crossings that have been done and the ones that are wanted, both from the same straight start. To free the strands, give an empty list as what's wanted. The plan comes in *rounds*, and the moves of a round can all be made at once.

```stet name=plan
import local/braids { Plan, left_over, right_over }

fn main() {
  freeing = Plan.of(3, [left_over(0), right_over(1)], [])
  Console.print("{freeing.rounds}")  // [[2 over 0 at position 1], [0 over 1 at position 0]]

  // The moves of a round happen at once.
  wanted = [left_over(0), left_over(0), right_over(4), left_over(2)]
  plan = Plan.of(6, [left_over(0), left_over(3)], wanted)
  Console.print("{plan.rounds.size} rounds, {plan.crossings().size} moves")  // 2 rounds, 4 moves
  Console.print("{plan.rounds[1]}")  // [2 over 3 at position 2, 5 over 4 at position 4]

  move = plan.rounds[0][0]
  Console.print("{move.over} {move.under} {move.crossing == left_over(0)}")  // 1 0 true
}
```

A `Move` has its `crossing`, and the strands that go `over` and `under`, named by where they started before anything was done. No strand is in two moves of a round, and each move is in the earliest round that it can reach. `plan.crossings()` lists the crossings round by round.

A plan needn't be the shortest possible, but:

- It has no more moves than your two lists together, or than the `crossings()` of the braid that's needed, which is the inverse of done followed by wanted.
- No two of its moves, however far apart, can both be left out.
- If the job can be done with no crossing at some position, it has none there.

**Plan from your own list if you still have it.** Two lists for one tangle may give different plans, and yours usually gives far fewer moves than a list that a braid gave back. Undoing 200 random crossings on 24 strands took 136 moves from the list itself, and 728 from its braid's `crossings()`.

demo/main.stet is a longer example, with three tethered robots and how to free them. Build it with `stet build demo/main.stet -o tmp/demo`.

## Calls

A strand is named by the position where it starts.

| Call | What it does |
|-|-|
| `Braid.of(strands, crossings)` | Reduces a list of crossings. `Braid.untangled(strands)` has none. |
| `a == b`, `is_untangled()` | Says whether a tangle can be slid into another, or pulled straight. |
| `half_twists`, `layers()` | These give the normal form. Each layer has its strands' `ends` and its `crossings()`. |
| `times(other)`, `inverse()` | Returns this braid followed by another, or the one that undoes it. |
| `cross(crossing)`, `append(other)` | Adds to the end of a braid in place, which saves copying it. For a long list, `Braid.of` can be far faster than `cross`. |
| `ends()`, `end_of(strand)` | Says where strands end. |
| `half_turns(a, b)` | Counts a pair's crossings, as +1 with the left strand over and -1 with the right. Two make a full turn. |
| `windings()` | Lists the pairs whose count isn't 0. |
| `without(strands)` | Pulls some strands out, and closes up the rest. |
| `crossings()` | Returns a list that leaves the same tangle, which is a way to save a braid. |
| `Plan.of(strands, done, wanted)` | Plans the moves from one list's tangle to another's. The plan has its `rounds` and its `crossings()`. |
| `plan.without(strands)` | Returns a plan for the strands that remain when some are pulled out. |

A call fails with a `Problem` if it names a crossing or a strand that isn't there, if it joins braids with different numbers of strands, or if the half twists might outgrow an Int.

## What's proved

These hold for any number of strands and crossings, as long as memory lasts. Nothing is proved about time or memory, so a list from `crossings()` may not fit.

Two lists are "the same tangle" if one can be slid into the other by Artin's three moves, which sliding.stet defines. proved.stet, proved_plans.stet and proved_removal.stet state the laws that compare calls.

**Braids**

- Two lists of crossings give equal braids exactly when they're the same tangle.
- A braid is called untangled exactly when its crossings can be slid away. So it never is if a strand ends out of place, or a pair winds.
- The half twists followed by the layers are the same tangle as your crossings. No layer is straight or a half twist, and none could give a crossing to the one before it. A layer's `crossings()` take each strand to its place in `ends`.
- A product is one tangle followed by the other. Every braid has an inverse, and their product is untangled in either order.
- `left_over` and `right_over` cross the strands that you name, and wind them by +1 and -1.
- Ends and windings are what following the strands through your crossings finds (following.stet). `windings()` has one entry for each pair whose count isn't 0, in order of the first strand and then the second.
- Removing strands leaves the tangle that you'd get by leaving out their crossings (erasing.stet).
- `Braid.of` gives a braid back from its `crossings()`. That list has its `right_over`s first, and no list of that shape for the same tangle is shorter.
- A list with one kind of crossing comes back at its own length, and no crossing comes back at a position that your list didn't use. A braid's list is empty exactly when it's untangled.

**Plans**

- What's been done, followed by a plan, is the wanted tangle, in whatever order each round's moves are made. A plan has no rounds exactly when the two are the same tangle already.
- In any such order, each move names the two strands that are at its crossing when its turn comes, with the correct one on top.
- No round is empty, its moves are by rising position, and no strand is in two of them. After the first round, each move shares a strand with one in the round just before.
- A plan has no more moves than your two lists together, or than the needed braid's `crossings()`.
- No two of its moves can both be left out. If the job can be done with no crossing at some position, the plan has none there.

**Taking strands out of a plan**

- What's been done without those strands, followed by the new plan, is the wanted tangle without them.
- The new plan has no more moves than the old one had among the remaining strands. That limits moves and not rounds: rarely, it has more rounds than the old one.
- The rules for plans hold for the remaining strands, after any number of removals. But "your two lists together" still counts the removed strands' crossings.
- Removing no strands gives an equal plan.
- Equal plans with the same count of strands and the same `done` list give the same answer when the same strands are removed.

**JSON**

- A list of crossings, or a plan's rounds, reads back equal to what was written.

**Refusals and panics**

- A crossing or a strand that isn't there is always refused. `Braid.of`, `Plan.of` and `without` refuse nothing else. A refused `cross` or `append` changes nothing.
- The `Problem` names the first crossing or strand that isn't there, looking at a plan's `done` before its `wanted`. If two braids have different counts of strands, it gives both, in order.
- If nothing else is wrong, `too_twisted` is given exactly when a change could pass a limit before anything cancels. The half twists can't go below -(2^63 - 1), and the half twists plus the layers can't go above 2^63 - 1. So `cross` only gives it for a braid that's already at the limit on that side.
- Given a count that is a `Strands`, no call panics unless memory runs out. Reducing, multiplying, inverting, removing strands and planning always come to an end.

`stet add` says that 4 loops may not terminate, because it doesn't use a package's claims. Those loops are in `push_and_settle`, `Layer.crossings`, `keeping_to` and `thinned`, and are proved to end. `stet prove deps` checks that in your project.

## What's only tested

- A removal keeps the old plan's own moves among the remaining strands, unless they break a rule for plans. The proof would allow other moves that do the same job.
- Two plans are equal exactly when their rounds are.
- The JSON has the names shown below, and reading refuses what's malformed.
- A braid, a move and a `Problem` print as they should, and `length_bound` below is as close as it says.
- Speed and memory are checked by scripts. test/growth.sh checks that the work on a short tangle grows about in step with the number of strands. test/prompt_plans.stet checks that plans for 1,000 random crossings, or a plait of 600, take under 10 s, as does removing strands from them. It also times a small change after a long history, and a change of pattern. test/plan_memory.stet holds two wide plans to 200 MB. On drawn jobs, test/plan_costs.sh checks that a plan's memory goes with its braid's, and that its work grows in step with a shared start, and about with the square of a repeating list at worst.

As a check on the definitions, the tests also compare sameness with two methods that share nothing with them: Artin's loops, up to 20 crossings, and Dynnikov's coordinates, from 33 to 140, where a list is reduced in halves. Ends, windings and removal are compared with plain models at those lengths too, and plans are judged by the coordinates and those models.

## Taking strands out of a plan

If you unplug a robot before the plan's first move, `without` gives a plan for the others, and leaves the old one as it was. Name strands by where they started, before anything was done. The rest close up and are numbered afresh, as in a braid.

```stet name=unplug
import local/braids { Plan, left_over, right_over }

fn main() {
  weave = [left_over(0), right_over(1)].list()
  plan = Plan.of(3, weave, [])
  Console.print("{plan.rounds}")  // [[2 over 0 at position 1], [0 over 1 at position 0]]

  // Strand 1's move is dropped, and strand 2 becomes strand 1.
  Console.print("{plan.without([1]).rounds}")  // [[1 over 0 at position 0]]

  // A plait falls apart without one of its strands, so the other two needn't move at all.
  plait = Plan.of(3, weave + weave + weave, [])
  Console.print("{plait.rounds.size} {plait.without([1]).rounds.size}")  // 6 0
}
```

The new plan has the old one's moves among the remaining strands, each in the earliest round that it can reach. But if two of those could now be left out, or they use a position that isn't needed, or outnumber the needed braid's `crossings()`, it's shortened as any plan is. Its moves may then be different ones, but there are never more.

## The list from `crossings()`

Every `right_over` in it comes before every `left_over`, and no list of that shape for the same tangle is shorter. Equal braids give the same list.

So a list with only one kind of crossing comes back at its own length, and an untangled braid gives an empty list. No crossing comes back at a position that your list didn't use.

A list that mixes the two kinds may come back longer than yours, since this needn't be the shortest list of any shape. `[left_over(0), right_over(1)]` comes back as `[right_over(1), right_over(0), left_over(1), left_over(0)]`.

## Saving as JSON

Crossings and moves can be written as JSON and read back. A `Braid` or a `Plan` can't, so save a braid's count of strands and its `crossings()`, or a plan's `rounds`.

```stet name=saving
import json
import local/braids { Braid, Crossing, Plan, left_over }

fn main() {
  braid = Braid.of(3, [left_over(1)])
  saved = json.encode(braid.crossings())
  Console.print(saved)  // [{"position":1,"over":"left"}]
  Console.print("{Braid.of(3, json.decode<List<Crossing>>(saved)) == braid}")  // true

  rounds = json.encode(Plan.of(3, [left_over(1)], []).rounds)
  Console.print(rounds)  // [[{"crossing":{"position":1,"over":"right"},"over":1,"under":2}]]
}
```

Reading refuses a missing field, or a side that isn't "left" or "right". It doesn't know how many strands you have, so a crossing that isn't there is only refused when you use it.

## Warnings

### Some long lists are slow

Reducing a list can take time that grows with the square of its length, even if it has only one kind of crossing. A plan for 1,000 crossings can take minutes, if they were chosen to be slow. [Speed](#speed) says which lists those are.

### Check a count of strands that comes from outside

`Braid.of`, `Braid.untangled` and `Plan.of` take a `Strands`, which is an Int from 0 to 2^48. Any other number, such as -1, panics at your call, and there's no `Problem` to catch. `Strands.of` returns none for such a number:

```stet name=strand_count
import local/braids { Braid, Strands }

fn main() {
  for arg in Env.args() {
    if arg.to_int() is some(count) and Strands.of(count) is some(strands) {
      Console.print("{Braid.untangled(strands).strands} strands")
    } else {
      Console.print("not a count of strands")
    }
  }
}
```

A count that passes may still be too large to use, since one crossing among a billion strands takes 16 GB. So if you don't trust its source, set a limit of your own too.

### Check the length of the list before you call `crossings()`

Each crossing takes about 9 bytes. One half twist that's been squared 40 times is still a tiny braid, but on three strands its list would take some 30 TB. If the list doesn't fit, the call uses up the memory and stops your program, with no `Problem`. No other call on a braid spells out half twists, so such a braid can still be compared, printed, multiplied and followed.

With n strands, a half twist takes n(n - 1)/2 crossings. But `half_twists` alone doesn't tell you the length, because negative ones cancel against the first layers, one each, and leave only the crossings that those layers lack. `length_bound` allows for that, and spells nothing out. Its answer is never less than the list's length, or more than twice it:

```stet name=length_bound
import local/braids { Braid, left_over, right_over }

fn length_bound(braid: Braid) -> i128 {
  last = braid.strands - 1
  var half_twists = braid.half_twists, bound: i128 = 0
  for layer in braid.layers() {
    cancels = half_twists < 0
    if cancels { half_twists += 1 }
    for start, end in layer.ends {
      bound += (end - if cancels { last - start } else { start }).abs()
    }
  }

  bound + i128(half_twists.abs()) * braid.strands * last / 2
}

fn main() {
  pair = Braid.of(1000, List.filled(100, right_over(0)))
  Console.print("{pair.half_twists} {length_bound(pair)} {pair.crossings().size}")  // -100 200 100

  var twisted = Braid.of(3, [left_over(0), left_over(1), left_over(0)])
  for _ in 0..40 { twisted = twisted.times(twisted) }
  Console.print("{length_bound(twisted)}")  // 3298534883328
}
```

### Don't store removals under a plan's rounds alone

Two plans are equal exactly when their rounds are. A `Plan` can't be the key of a Map or a Set, so use its `rounds` for that. But equal plans can give different answers when a strand is removed, so if you store removals under the rounds alone, you could get another plan's moves. Such a key also needs the count of strands and the `done` list, as well as the strands that are removed.

Where the others close up depends on where the removed strands lie, which the rounds don't say. So to store removals, use a key like this one:

```stet name=removal_key
import local/braids { Crossing, Move, Plan, left_over }

data RemovalKey { strands: Int, done: List<Crossing>, rounds: List<List<Move>>, removed: List<Int> }

// `strands` and `done` are what you gave to `Plan.of`.
fn removal_key(strands: Int, done: [Crossing], plan: Plan, removed: [Int]) -> RemovalKey {
  RemovalKey { strands, done, rounds: plan.rounds, removed }
}

fn main() {
  (long, short) = ([0, 1, 2].map(left_over), [1, 2].map(left_over))
  twist = [1, 1].map(left_over)
  (one, other) = (Plan.of(4, long, long + twist), Plan.of(4, short, short + twist))
  Console.print("{one == other} {one.without([0]) == other.without([0])}")  // true false

  var removals = Map<RemovalKey, Plan>()
  removals[removal_key(4, long, one, [0])] = one.without([0])
  Console.print("{removals.has(removal_key(4, short, other, [0]))}")  // false
}
```

For a second removal, pair the first one's key with the strands that you remove next.

## Speed

bench/main.stet took about this long to reduce each list, on one core.

| Strands | Crossings | Time |
|-:|-|-:|
| 3 | 1,000,000 at random | 0.3 s |
| 10 | 1,000,000 at random | 1.2 s |
| 30 | 100,000 at random | 0.4 s |
| 100 | 10,000 at random | 0.06 s |
| 300 | 2,000 at random | 0.02 s |
| 1,000 | 10,000 at random | 0.2 s |
| 4 | 10,000 of one pair, and then 10,000 of the other | 1 s |
| 100 | 2,000 that plait three of the strands | 1.2 s |

The last two rows are the slow kind: each new crossing has to be slid past many of the earlier ones, so twice as many take four times as long. With 10,000 crossings that plait takes over 30 s. This can happen to any long tangle that keeps to a few of the strands. So leave out the strands that never cross, if you can: on just its own three, a plait of 100,000 takes 0.06 s.

It can happen with only one kind of crossing too, and `cross` can be far slower than `Braid.of`. On 5 strands, `[right_over(0), right_over(1)]` repeated 50,000 times takes about a minute by `cross`, and under 0.1 s by `Braid.of`. So if you have the whole list, give it to `Braid.of`.

`crossings()` takes a few steps for each strand in each layer, and for each crossing that it returns.

`windings()` takes a step in each layer for each pair of strands that come near each other. `half_turns` follows just one pair.

A braid takes 16 bytes for each strand in each layer, and a little more for the layer itself.

### Plans

bench/plans.stet took about this long to plan each job. Where a row gives one list, the job is to undo it. It runs for five minutes, nearly all of them on the last row.

| Strands | Crossings | Moves | Time |
|-:|-|-:|-:|
| 3 | 1,000 at random | 362 | 0.001 s |
| 10 | 1,000 at random | 588 | 0.002 s |
| 24 | 1,000 at random | 642 | 0.005 s |
| 1,000 | 1,000 at random | 792 | 0.03 s |
| 24 | 10,000 at random | 6,124 | 0.2 s |
| 1,000 | 10,000 at random | 6,440 | 0.4 s |
| 24 | 100,000 at random | 61,756 | 19 s |
| 3 | from 200,000 at random, to the same and two more | 2 | 0.001 s |
| 4 | from 4,998 in one repeating pattern, to 5,000 in another | 7,498 | 0.9 s |
| 24 | 600 that plait three of the strands | 600 | 0.04 s |
| 1,000 | 1,000 that plait three of the strands | 1,000 | 2 s |
| 1,000 | 1,998 that link each strand to the next | 1,998 | 3 s |
| 1,000 | 1,000 that twist one pair, and then another the other way | 998 | 8 s |
| 24 | 1,000 built to fool the fingerprints | 700 | 14 s |
| 1,000 | the same | 700 | 230 s |

Removing the last strand from each of those plans took 3 s at most. A removal shortens what's left in the same way as planning does, so it can be slow for the same reasons.

Planning and removal take memory for your lists, and for reducing them as `Braid.of` does. The needed braid's `crossings()` is only spelled out if it's the plan.

When your two lists begin alike, that shared start only adds time in step with its length. For the rest of them, these are the slowest kinds that we know of:

- **Long lists with many wasted pairs,** such as random ones. A wasted pair is two crossings that can both be left out, and the search for those takes time that grows with the square of the length.
- **Lists that are slow to reduce,** such as a plait or two twisted pairs among many strands, or a long chain of links. Planning reduces the lists, usually twice.
- **Lists that fool the fingerprints,** as in the last two rows. These are the slowest of all. Wasted pairs are spotted by a cheap fingerprint, which tells nearly all tangles apart, and the outcome is checked once against the normal form. If a tangle fools the fingerprint, each pair is checked by itself, so the plan is still right. Those rows have a known tangle of 44 crossings that does, beside 150 wasted pairs around a long plait. But far fewer can do it. On 5 strands, R0 L3 R2 R2 R1 R1 R2 and R0 L1 L1 L3 L2 R1 R1 are different tangles with one fingerprint, where L3 is `left_over(3)` and R0 is `right_over(0)`. No drawn list in the tests has fooled it, but limit the time if your lists come from someone you don't trust.

## Where things are

| Files | What they hold |
|-|-|
| braids.stet | This is the module that callers import. Its parts are products.stet, windings.stet, removal.stet and listing.stet. |
| crossing.stet, layer.stet, reordering.stet, stack.stet | These have crossings and layers, and keep the layers in normal form. |
| planning.stet | This makes plans. bystanders.stet and wasted_pairs.stet shorten them, with help from fingerprint.stet and tags.stet, and rounds.stet gathers their rounds. |
| closing_up.stet, pulling_out.stet, tally.stet | These pull strands out, and renumber the rest. |
| sliding.stet, following.stet, erasing.stet, spelling.stet, counting.stet, commuting.stet, wasting.stet | These define the terms that the claims share, and are never compiled. |
| proved.stet, proved_plans.stet, proved_removal.stet | These state the laws that compare calls. A claim about one call is at the top of its function. |
| proofs/ | This has the lemmas that the claims rest on. `stet prove` checks them all. |
| tests/ | This has the tests that `stet test` runs, their models, and the shared helpers in lists.stet. Tests of private code are in a .tests file beside that code. |
| test/ | This has scripts, which only run with `stet test --scripts`. They measure time, work and memory, and run this page's programs from a new project. |
| bench/, demo/ | These have the benchmarks and the longer example. |
