// Crossings, which are how a caller describes a tangle.

pub type Side = left | right

// The strands that are at `position` and `position + 1` trade places, and the one that comes from
// the side `over` passes on top. Positions count from 0, on the left.
pub data Crossing { position: Int, over: Side }
