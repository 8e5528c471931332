// Braids with many more strands than their tangles use. A test is only allowed so much time, so
// these also fail if the spare strands cost too much.

import braids { Braid, Crossing, Plan, Winding, left_over, right_over }
import random
import ./lists { plait, random_crossings }

test "a plait is reduced promptly beside many spare strands" {
  made = Braid.of(3000, plait(60))
  expect made.half_twists == -30 and made.layers().size == 60
  expect made.without(List.filled_by(2997, i => i + 3)) == Braid.of(3, plait(60))
}

test "a twisted pair is found promptly among many spare strands" {
  (crossing, half_turns) = each((left_over(7), 200), (right_over(7), -200))
  made = Braid.of(5000, List.filled(200, crossing))
  expect made.windings() == [Winding { first: 7, second: 8, half_turns }]
}

// A short tangle in up to three patches, which is the same however many strands lie between them.
fn patches(strands: Size, seed: u64) -> List<Crossing> {
  var rng = random.new(seed)
  kinds = random_crossings(edit rng, 4, 2 + rng.below(6)).map(crossing => {
    Crossing { ..crossing, position: crossing.position + rng.below(3) * (strands - 4) / 2 }
  })

  List.filled_by(40, _ => kinds[rng.below(kinds.size)])
}

type Call = of | cross | times | undo | without | ends | windings | layers | crossings | text | plan

// Makes a drawn tangle and one call on it, for test/growth.sh to count the work. The result only
// keeps the work from being dropped.
fn exercise(call: Call, seed: u64, strands: Size) -> Int {
  crossings = patches(strands, seed)
  var made = Braid.of(strands, crossings)
  match call {
    :of => made.half_twists
    :cross => {
      for crossing in crossings[..10] { made.cross(crossing) }
      made.half_twists
    }
    :times => made.times(made).half_twists
    :undo => made.times(made.inverse()).half_twists
    :without => made.without([1, strands / 2]).half_twists
    :ends => made.ends().size
    :windings => made.windings().size
    :layers => made.layers().size
    :crossings => made.crossings().size
    :text => "{made}".size
    :plan => Plan.of(strands, crossings[..20], crossings[20..]).rounds.size
  }
}
