// Crossings, which are how a caller describes a tangle.

import json { Json }

pub type Side = left | right

// The strands that are at `position` and `position + 1` trade places, and the one that comes from
// the side `over` passes on top. Positions count from 0, on the left.
pub data Crossing is Json { position: Int, over: Side }

// The crossing that undoes this one.
pub fn Crossing.inverse(self) -> Crossing {
  claim result.position == @position and result.over != @over

  Crossing { position: @position, over: if @over is :left { :right } else { :left } }
}

// Whether a braid of this many strands has both of the strands that are to cross.
pub fn Crossing.fits(self, strands: Size) -> Bool { 0 <= @position < strands - 1 }
