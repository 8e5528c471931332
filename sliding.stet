// What it means for one tangle to be slid into another, with the ends held. This is Artin's
// definition of a braid. The package's claims rest on it, and it uses nothing of the code's.

import ./crossing { Crossing }

part proofs/sliding_laws

pub spec fn left(position: Int) -> [Crossing] { [Crossing { position, over: :left }] }

// The three basic ways to slide strands.
pub spec type Slide =
  // Two opposite crossings cancel.
  | cancel(Crossing)
  // Crossings that share no strand go in either order.
  | reorder(Size, Size)
  // A strand passes over the crossing of two others, on either side of it.
  | pass_over(Size)

pub spec fn Slide.fits(self, strands: Int) -> Bool {
  match self {
    :cancel(crossing) => 0 <= crossing.position < strands - 1
    :reorder(a, b) => a + 1 < b < strands - 1
    :pass_over(a) => a + 2 < strands
  }
}

pub spec fn Slide.from(self) -> [Crossing] {
  match self {
    :cancel(crossing) => [crossing, opposite(crossing)]
    :reorder(a, b) => left(a) + left(b)
    :pass_over(a) => left(a) + left(a + 1) + left(a)
  }
}

pub spec fn Slide.to(self) -> [Crossing] {
  match self {
    :cancel(_) => []
    :reorder(a, b) => left(b) + left(a)
    :pass_over(a) => left(a + 1) + left(a) + left(a + 1)
  }
}

// A basic slide, made forward or backward, somewhere in a longer tangle.
pub spec data Step { above: List<Crossing>, slide: Slide, below: List<Crossing>, is_forward: Bool }

pub spec fn Step.from(self) -> [Crossing] {
  @above + (if @is_forward { @slide.from() } else { @slide.to() }) + @below
}

pub spec fn Step.to(self) -> [Crossing] {
  @above + (if @is_forward { @slide.to() } else { @slide.from() }) + @below
}

// Whether taking these steps in order turns one tangle into the other.
pub spec fn leads(strands: Int, steps: [Step], from: [Crossing], to: [Crossing]) -> Bool {
  decreases steps.size

  if steps.size == 0 { return from == to }
  steps[0].slide.fits(strands)
    and from == steps[0].from()
    and leads(strands, steps[1..], steps[0].to(), to)
}

pub spec data Route { steps: List<Step> }

// Whether some steps turn one tangle into the other, however many it takes.
pub spec fn slides(strands: Int, from: [Crossing], to: [Crossing]) -> Bool {
  opaque

  any route: Route { leads(strands, route.steps, from, to) }
}

pub spec fn opposite(crossing: Crossing) -> Crossing {
  Crossing {
    position: crossing.position,
    over: if crossing.over is :left { :right } else { :left },
  }
}

// The opposite crossings, from the last to the first.
pub spec fn undoing(tangle: [Crossing]) -> [Crossing] {
  if tangle.size == 0 { [] } else { undoing(tangle[1..]) + [opposite(tangle[0])] }
}

// Whether every crossing is between two of this many strands.
pub spec fn all_fit(strands: Int, tangle: [Crossing]) -> Bool {
  every crossing in tangle { 0 <= crossing.position < strands - 1 }
}
