// How many crossings of each kind a list has, in what order, and where. None of this is compiled.

import ./crossing { Crossing, Side }
import ./sliding { Route, Step, leads, slides }

part proofs/counting_laws

// Whether every crossing has the strand from this side on top.
pub spec fn all_over(side: Side, tangle: [Crossing]) -> Bool {
  every crossing in tangle { crossing.over == side }
}

// Whether every `right_over` comes before every `left_over`.
pub spec fn rights_come_first(tangle: [Crossing]) -> Bool {
  every later in 0..tangle.size {
    every earlier in 0..later {
      tangle[earlier].over is :right or tangle[later].over is :left
    }
  }
}

pub spec fn left_overs(tangle: [Crossing]) -> Int {
  tangle.count(crossing => crossing.over is :left)
}

// The `left_over`s, less the `right_over`s.
pub spec fn balance(tangle: [Crossing]) -> Int { 2 * left_overs(tangle) - tangle.size }

pub spec fn crosses_at(tangle: [Crossing], position: Int) -> Bool {
  any crossing in tangle { crossing.position == position }
}

// Whether a tangle only has crossings at positions where `other` has.
pub spec fn keeps_to(other: [Crossing], tangle: [Crossing]) -> Bool {
  every crossing in tangle { crosses_at(other, crossing.position) }
}
