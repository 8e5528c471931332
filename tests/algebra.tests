import braids { Braid, left_over, right_over }
import random
import ./lists { random_crossings, undone }
import ./words { Sample, braid }

test "a product is one list of crossings followed by the other" (sample: Sample) {
  crossings = sample.crossings()
  for cut in 0..=crossings.size {
    product =
      Braid.of(sample.strands, crossings[..cut]).times(Braid.of(sample.strands, crossings[cut..]))
    expect product == Braid.of(sample.strands, crossings)
  }
}

test "an inverse undoes each crossing, from the last to the first" (sample: Sample) {
  undoing = undone(sample.crossings())
  expect Braid.of(sample.strands, sample.crossings()).inverse() == Braid.of(sample.strands, undoing)
}

test "long braids obey the laws of a group" (seed: u64) {
  var rng = random.new(seed)
  strands = 2 + rng.below(12)
  a = Braid.of(strands, random_crossings(edit rng, strands, 100))
  b = Braid.of(strands, random_crossings(edit rng, strands, 100))
  c = Braid.of(strands, random_crossings(edit rng, strands, 100))
  expect a.times(a.inverse()).is_untangled() and a.inverse().times(a).is_untangled()
  expect a.times(b).times(c) == a.times(b.times(c))
  expect a.times(b).inverse() == b.inverse().times(a.inverse())
  expect a.times(Braid.untangled(strands)) == a and a.inverse().inverse() == a
}

test "order matters" {
  expect braid(3, "L0").times(braid(3, "L1")) != braid(3, "L1").times(braid(3, "L0"))
}

test "appending a braid's copy to it leaves the copy as it was" {
  var made = braid(3, "L0 R1")
  kept = copy made
  made.append(kept)
  made.append(kept)
  expect made == braid(3, "L0 R1 L0 R1 L0 R1")
  expect "{kept}" == "-1 half twists, then [0, 2, 1], then [1, 2, 0]"
}

test "braids too thin to cross still multiply and invert" {
  thin = Braid.untangled(each(0, 1))
  expect thin.times(thin.inverse()) == thin
}

test "braids of different numbers of strands can't be joined" {
  var made = braid(3, "L0")
  expect made.append(braid(4, "L0")) fails :strand_counts_differ(3, 4)
  expect made == braid(3, "L0")
}

// As many half twists as an Int can count, by repeated squaring.
fn most_twisted() -> Braid {
  twist = braid(3, "L0 L1 L0")
  var made = copy twist
  for _ in 0..62 { made = made.times(made).times(twist) }
  made
}

test "a braid at the limit has an inverse, and refuses to go past it" {
  var most = most_twisted(), least = most.inverse()
  expect most.half_twists == Int.max_value() and least.half_twists == -Int.max_value()
  expect most.times(least).is_untangled()
  expect most.cross(left_over(0)) fails :too_twisted
  expect least.cross(right_over(0)) fails :too_twisted
  expect most.append(most_twisted()) fails :too_twisted
  expect most == most_twisted() and least == most.inverse()

  most.cross(right_over(0))
  least.cross(left_over(0))
  expect most.inverse().times(most).is_untangled() and least.times(least.inverse()).is_untangled()
}

test "a crossing is refused at the limit, and not a step before it" {
  twist = braid(3, "L0 L1 L0")
  var high = most_twisted().times(twist.inverse()), low = high.inverse()

  // The new layer counts toward the limit.
  high.cross(left_over(0))
  expect high.half_twists == Int.max_value() - 1 and high.layers().size == 1
  expect high.cross(left_over(each(0, 1))) fails :too_twisted

  low.cross(right_over(0))
  expect low.half_twists == -Int.max_value()
  expect low.cross(right_over(0)) fails :too_twisted
}

test "a braid at the limit is refused for a caller's mistake first" {
  var most = most_twisted()
  expect most.cross(left_over(2)) fails :no_such_crossing(left_over(2))
  expect most.times(most_twisted().without([0])) fails :strand_counts_differ(3, 2)
}

test "the strands of a braid at the limit can be followed and removed" {
  var most = most_twisted()
  most.cross(right_over(0))
  expect "{most}" == "9,223,372,036,854,775,806 half twists, then [2, 0, 1]"
  expect most.ends() == [2, 0, 1]
  expect most.windings().map(winding => Int.max_value() - winding.half_turns) == [0, 0, 1]
  expect most.inverse().half_turns(0, 2) == -Int.max_value()
  expect most.without([2]).half_twists == Int.max_value()
}

test "a long list gives the same braid as its crossings added one at a time" (seed: u64) {
  var rng = random.new(seed)
  strands = 2 + rng.below(12)
  crossings = random_crossings(edit rng, strands, rng.below(300))
  var made = Braid.untangled(strands)
  for crossing in crossings { made.cross(crossing) }
  expect made == Braid.of(strands, crossings)
}
