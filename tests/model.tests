// A slow judge of tangles that knows nothing of layers or half twists.
//
// Put a loop round each strand at the start, and drag the loops to the end. Artin showed that two
// tangles can be slid into each other exactly when they leave the same loops.

import braids { Crossing }

// A loop is the strands that it goes round, numbered from 1, and negative when it goes backward.
pub fn loops(strands: Size, crossings: [Crossing]) -> List<List<Int>> {
  var loops = List.filled_by(strands, i => copy [i + 1][..])
  for crossing in crossings {
    at = crossing.position
    (left, right) = (copy loops[at], copy loops[at + 1])
    (loops[at], loops[at + 1]) = match crossing.over {
      :left => (tightened(left + right + backward(left)), left)
      :right => (right, tightened(backward(right) + left + right))
    }
  }

  loops
}

fn backward(path: [Int]) -> List<Int> { path.reversed().map(step => -step) }

fn tightened(path: [Int]) -> List<Int> {
  var tight = List<Int>()
  for step in path {
    if tight.last() == -step { _ = tight.pop() } else { tight.push(step) }
  }

  tight
}
