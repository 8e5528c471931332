import braids { Braid, Crossing }
import random
import ./coordinates { coordinates }
import ./lists { random_crossings }
import ./model
import ./words { LongSample, Sample, WideSample, all_words }

test "short tangles have the same normal form exactly when they leave the same loops" {
  (strands, length) = each((2, 8), (3, 6), (4, 5), (5, 4))
  var by_loops = Map<List<List<Int>>, Braid>(), by_braid = Map<Braid, List<List<Int>>>()
  for crossings in all_words(strands, length) {
    braid = Braid.of(strands, crossings)
    loops = model.loops(strands, crossings)
    expect by_loops.get_or_insert(loops, braid) == braid
    expect by_braid.get_or_insert(braid, loops) == loops
  }
}

test "the normal form spells the tangle that it was made from" (sample: Sample) {
  braid = Braid.of(sample.strands, sample.crossings())
  spelled = braid.crossings()
  expect model.loops(sample.strands, spelled) == model.loops(sample.strands, sample.crossings())
  expect Braid.of(sample.strands, spelled) == braid
}

test "a long list's normal form spells its tangle, and its inverse undoes it" (sample: LongSample) {
  (strands, crossings) = (sample.strands, sample.crossings())
  braid = Braid.of(strands, crossings)
  expect coordinates(strands, braid.crossings()) == coordinates(strands, crossings)
  expect coordinates(strands, crossings + braid.inverse().crossings()) == coordinates(strands, [])
}

test "a long list with two crossings swapped is the same just when it should be" (
  sample: LongSample,
) {
  (strands, crossings) = (sample.strands, sample.crossings())

  // These two are on either side of the cut.
  middle = crossings.size / 2
  var swapped = copy crossings
  swapped.swap(middle - 1, middle)
  is_same = coordinates(strands, swapped) == coordinates(strands, crossings)
  expect (Braid.of(strands, swapped) == Braid.of(strands, crossings)) == is_same
}

test "no layer is straight or full, or could give a crossing to the one before" (sample: Sample) {
  expect_normal(sample.strands, sample.crossings())
}

test "a long list's layers are normal too" (sample: LongSample) {
  expect_normal(sample.strands, sample.crossings())
}

test "a wide list's normal form is normal, and spells its tangle" (sample: WideSample) {
  (strands, crossings) = (sample.strands, sample.crossings())
  expect_normal(strands, crossings)
  spelled = Braid.of(strands, crossings).crossings()
  expect coordinates(strands, spelled) == coordinates(strands, crossings)
}

fn expect_normal(strands: Size, crossings: [Crossing]) {
  layers = Braid.of(strands, crossings).layers()
  for at, layer in layers {
    expect 0 < layer.crossings().size < strands * (strands - 1) / 2
    if at == 0 { continue }

    // Neighbors that cross in this layer have already crossed in the one before.
    before = layers[at - 1]
    for i in 0..strands - 1 {
      if layer.ends[i] > layer.ends[i + 1] { expect before.starts[i] > before.starts[i + 1] }
    }
  }
}

// Slides the crossings from `at` on in some way that they allow, or else adds two that cancel.
fn slide(edit crossings: List<Crossing>, at: Size, spare: Crossing) {
  match copy crossings[at..min(at + 3, crossings.size)] {
    [a, b, ..] if a == b.inverse() => crossings.remove_range(at, at + 2)
    [a, b, ..] if (a.position - b.position).abs() > 1 => crossings.swap(at, at + 1)
    [a, b, c] if a == c and a.over == b.over and a != b => {
      (crossings[at], crossings[at + 1], crossings[at + 2]) = (b, a, b)
    }
    else => {
      crossings.insert(at, spare)
      crossings.insert(at, spare.inverse())
    }
  }
}

test "a long tangle keeps its normal form through much sliding, but not a change" (seed: u64) {
  var rng = random.new(seed)
  strands = 3 + rng.below(10)
  var crossings = random_crossings(edit rng, strands, 200)
  braid = Braid.of(strands, crossings)
  for spare in random_crossings(edit rng, strands, 500) {
    slide(edit crossings, rng.below(crossings.size), spare)
  }

  expect Braid.of(strands, crossings) == braid

  at = rng.below(crossings.size)
  crossings[at] = crossings[at].inverse()
  expect Braid.of(strands, crossings) != braid
}
