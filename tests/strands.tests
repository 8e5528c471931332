import braids { Braid, Crossing, Strands, Winding }
import ./lists { listed }
import ./model
import ./words { LongSample, Sample, WideSample, braid }

test "a strand is named by where it starts" {
  made = braid(3, "L0 L1 L1 L1")
  expect made.ends() == [2, 0, 1] and made.end_of(0) == 2
  expect made.windings() == [
    Winding { first: 0, second: 1, half_turns: 1 },
    Winding { first: 0, second: 2, half_turns: 3 },
  ]
}

test "a plait is tangled, though its strands end in order and no pair winds" {
  plait = braid(3, "L0 R1 L0 R1 L0 R1")
  expect plait.ends() == [0, 1, 2] and plait.windings().is_empty()
  expect not plait.is_untangled()
}

test "ends and windings are what following the crossings finds" (sample: Sample) {
  expect_followed(sample.strands, sample.crossings())
}

test "a long list's ends and windings are what following it finds" (sample: LongSample) {
  expect_followed(sample.strands, sample.crossings())
}

test "a wide list's are too, though most of its strands never meet" (sample: WideSample) {
  expect_followed(sample.strands, sample.crossings())
}

test "strands that never meet still wind in a twist of them all" {
  twist = braid(6, "L0 L1 L0 L2 L1 L0 L3 L2 L1 L0 L4 L3 L2 L1 L0").crossings()
  twisting = each(twist, twist + twist, twist.map(crossing => crossing.inverse()))
  expect_followed(6, twisting + listed(each("", "L0", "R0", "L0 R1 L0", "R4 R4 L0")))
}

fn expect_followed(strands: Size, crossings: [Crossing]) {
  made = Braid.of(strands, crossings)
  trace = model.follow(strands, crossings)
  expect made.ends().map(end => trace.order[end]) == List.filled_by(strands, i => i)

  var windings = List<Winding>()
  for first in 0..strands {
    expect made.end_of(first) == trace.order.find(first)
    for second in 0..strands {
      half_turns = trace.half_turns(first, second)
      expect made.half_turns(first, second) == half_turns
      if first < second and half_turns != 0 { windings.push(Winding { first, second, half_turns }) }
    }
  }

  expect made.windings() == windings
}

test "a strand that isn't there is refused" {
  made = braid(3, "L0")
  bad = each(-1, 3, Int.max_value())
  expect made.end_of(bad) fails :no_such_strand(bad)
  expect made.half_turns(0, bad) fails :no_such_strand(bad)
  expect made.half_turns(bad, bad) fails :no_such_strand(bad)
}

test "a count of strands that's out of range can be told before it's used" {
  expect Strands.of(each(-1, (1 << 48) + 1, Int.min_value(), Int.max_value())) is none
}

test "a count of strands that's in range makes a braid" {
  count = each(0, 1, 2, 1 << 48)
  expect Strands.of(count) is some(strands) and Braid.of(strands, []).strands == count
}

test "a refusal names the first strand that isn't there" {
  made = braid(3, "L0")
  expect made.half_turns(7, -1) fails :no_such_strand(7)
  expect made.without([1, 7, -1, 9]) fails :no_such_strand(7)
}
