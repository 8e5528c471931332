// The list that `Braid.crossings` returns.

import braids { Braid, Crossing, Side }
import ./lists { listed }
import ./model
import ./words { LongSample, Sample, WideSample, all_words, braid }

test "a lone crossing comes back alone, however many strands there are" {
  expect braid(24, "R0").crossings() == listed("R0")
  expect braid(24, "R0").inverse().crossings() == listed("L0")
}

test "a right_over is slid ahead of the left_overs" {
  expect braid(4, "L0 R2").crossings() == listed("R2 L0")
  expect braid(3, "L0 L1 R0").crossings() == listed("R1 L0 L1")
}

test "a mixed list may come back longer, but spare strands add nothing" {
  strands = each(3, 24)
  expect braid(strands, "L0 R1").crossings() == listed("R1 R0 L1 L0")
  expect braid(strands, "L0 R1 L0 R1 L0 R1").crossings() == listed("R1 R0 R0 R0 R1 L0 L1 L1 L1 L0")
}

test "a negative half twist with no layer to cancel is spelled in full" {
  made = braid(3, "R0 R1 R0 R0 R1 R0 L0")
  expect made.half_twists == -2 and made.layers().size == 1
  spelled = made.crossings()
  expect spelled.size == 5 and spelled.all(crossing => crossing.over is :right)
  expect Braid.of(3, spelled) == made
}

test "an untangled braid has no crossings" {
  expect braid(3, "L0 L1 L0 R1 R0 R1").crossings().is_empty()
  expect Braid.of(each(0, 1, 1 << 48), []).crossings().is_empty()
}

fn rights_first(crossings: [Crossing]) -> List<Crossing> {
  crossings.sorted_by(crossing => crossing.over is :left)
}

test "a short tangle's list is as short as any that a search finds with its right_overs first" {
  (strands, length) = each((2, 8), (3, 6), (4, 5), (5, 4))

  // The shortest lists are tried first.
  var shortest = Map<List<List<Int>>, Size>()
  for crossings in all_words(strands, length) {
    if crossings != rights_first(crossings) { continue }
    size = Braid.of(strands, crossings).crossings().size
    expect shortest.get_or_insert(model.loops(strands, crossings), crossings.size) == size
  }
}

test "a list comes back with its right_overs first, and nothing to spare" (sample: Sample) {
  expect_good_listing(sample.strands, sample.crossings())
}

test "a long list comes back with nothing to spare too" (sample: LongSample) {
  expect_good_listing(sample.strands, sample.crossings())
}

test "a wide list comes back with nothing to spare too" (sample: WideSample) {
  expect_good_listing(sample.strands, sample.crossings())
}

fn expect_good_listing(strands: Size, crossings: [Crossing]) {
  spelled = Braid.of(strands, crossings).crossings()
  expect spelled == rights_first(spelled)

  used = Set.of(crossings.map(crossing => crossing.position))
  expect spelled.all(crossing => used.has(crossing.position))

  // These are other tangles, for which a list of the right shape is known.
  expect Braid.of(strands, rights_first(crossings)).crossings().size <= crossings.size
  for over in Side.all {
    one_kind = crossings.map(crossing => Crossing { ..crossing, over })
    expect Braid.of(strands, one_kind).crossings().size == crossings.size
  }
}

test "a layer adds its crossings to the length, or takes them off a negative half twist's" (
  sample: Sample,
) {
  made = Braid.of(sample.strands, sample.crossings())
  pairs = sample.strands * (sample.strands - 1) / 2
  sizes = made.layers().map(layer => layer.crossings().size)
  canceled = min(max(-made.half_twists, 0), sizes.size)
  expect made.crossings().size
    == made.half_twists.abs() * pairs - sizes[..canceled].sum() + sizes[canceled..].sum()
}
