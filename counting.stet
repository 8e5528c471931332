// How many crossings of each kind a list has, and in what order. None of this is compiled.

import ./crossing { Crossing, Side }

// Whether every crossing has the strand from this side on top.
pub spec fn all_over(side: Side, tangle: [Crossing]) -> Bool {
  every crossing in tangle { crossing.over == side }
}

// Whether every `right_over` comes before every `left_over`.
pub spec fn rights_come_first(tangle: [Crossing]) -> Bool {
  every later in 0..tangle.size {
    every earlier in 0..later {
      tangle[earlier].over is :right or tangle[later].over is :left
    }
  }
}
