import random

fn layer_of(ends: [Size]) -> Layer {
  Layer { ends, starts: List.filled_by(ends.size, i => ends.find(i) else panic("not an order")) }
}

// All 24 layers of four strands.
fn all_layers() -> List<Layer> {
  var layers = List<Layer>()
  for code in 0..256 {
    ends: List<Size> = [code % 4, code / 4 % 4, code / 16 % 4, code / 64]
    if Set.of(ends).size == 4 { layers.push(layer_of(ends)) }
  }

  layers
}

test "a layer's crossings take each strand to its end, and cross no pair twice" {
  for layer in all_layers() {
    var order: List<Size> = [0, 1, 2, 3]
    for crossing in layer.crossings() {
      at = crossing.position
      expect crossing.over == :left and order[at] < order[at + 1]
      order.swap(at, at + 1)
    }

    expect order == layer.starts
    expect layer.is_straight() == (layer.crossings().size == 0)
    expect layer.is_half_twist() == (layer.crossings().size == 6)
  }
}

test "a layer pulls in a new crossing, but not one that it already ends with" {
  var first = Layer.single(3, 0), second = Layer.single(3, 0)
  expect not first.pull_from(edit second)

  second = Layer.single(3, 1)
  expect first.pull_from(edit second)
  expect first == layer_of([2, 0, 1]) and second.is_straight()
}

test "pulling loses no crossing, moves no end, and leaves nothing more to pull" {
  for a in all_layers() {
    for b in all_layers() {
      var first = copy a, second = copy b
      has_moved = first.pull_from(edit second)
      expect has_moved == (first != a)
      expect first == layer_of(first.ends) and second == layer_of(second.ends)
      expect first.ends.map(i => second.ends[i]) == a.ends.map(i => b.ends[i])
      expect (first.crossings() + second.crossings()).size == (a.crossings() + b.crossings()).size
      for at in 0..3 {
        expect first.can_finish_at(at) or not second.can_begin_at(at)
      }
    }
  }
}

test "a complement followed by its layer is a half twist" {
  for layer in all_layers() {
    var first = layer.complement(), second = copy layer
    _ = first.pull_from(edit second)
    expect first == Layer.half_twist(4) and second == Layer.straight(4)
  }
}

test "a half twist flips the layer that it's slid past" {
  for layer in all_layers() {
    var first = copy layer, second = Layer.half_twist(4), flipped = copy layer
    _ = first.pull_from(edit second)
    flipped.flip()
    expect first.is_half_twist() and second == flipped
  }
}

fn expect_same_pull(a: Layer, b: Layer) {
  var first = copy a, second = copy b, slow_first = copy a, slow_second = copy b
  first.pull_at_once(edit second)
  _ = slow_first.pull_singly(edit slow_second, a.strands() * a.strands())
  expect first == slow_first and second == slow_second
}

test "pulling all at once gives the same layers as pulling one by one" {
  for a in all_layers() {
    for b in all_layers() { expect_same_pull(a, b) }
  }
}

// A straight layer or a half twist, with some crossings added or taken away.
fn random_layer(edit rng: random.Rng, strands: Size) -> Layer {
  var layer = if rng.below(2) == 0 { Layer.straight(strands) } else { Layer.half_twist(strands) }
  for _ in 0..rng.below(1 << rng.below(12)) { layer.swap_starts(rng.below(strands - 1)) }
  layer
}

test "wide layers are pulled the same either way too" (seed: u64) {
  var rng = random.new(seed)
  strands = 2 + rng.below(60)
  first = random_layer(edit rng, strands)
  expect_same_pull(first, random_layer(edit rng, strands))
}
