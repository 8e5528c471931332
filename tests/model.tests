// A slow judge of tangles that knows nothing of layers or half twists.
//
// Put a loop round each strand at the start, and drag the loops to the end. Artin showed that two
// tangles can be slid into each other exactly when they leave the same loops.

import braids { Crossing, Side }

// A loop is the strands that it goes round, numbered from 1, and negative when it goes backward.
pub fn loops(strands: Size, crossings: [Crossing]) -> List<List<Int>> {
  var loops = List.filled_by(strands, i => copy [i + 1][..])
  for crossing in crossings {
    at = crossing.position
    (left, right) = (copy loops[at], copy loops[at + 1])
    (loops[at], loops[at + 1]) = match crossing.over {
      :left => (tightened(left + right + backward(left)), left)
      :right => (right, tightened(backward(right) + left + right))
    }
  }

  loops
}

fn backward(path: [Int]) -> List<Int> { path.reversed().map(step => -step) }

fn tightened(path: [Int]) -> List<Int> {
  var tight = List<Int>()
  for step in path {
    if tight.last() == -step { _ = tight.pop() } else { tight.push(step) }
  }

  tight
}

// Who is on each side of each crossing, by where they started, and their order at the end.
pub data Trace { meetings: List<(Size, Size, Side)>, order: List<Size> }

pub fn follow(strands: Size, crossings: [Crossing]) -> Trace {
  var trace = Trace { meetings: [], order: List.filled_by(strands, i => i) }
  for crossing in crossings {
    at = crossing.position
    trace.meetings.push((trace.order[at], trace.order[at + 1], crossing.over))
    trace.order.swap(at, at + 1)
  }

  trace
}

pub fn Trace.half_turns(self, a: Size, b: Size) -> Int {
  @meetings.count(met => met == (a, b, :left) or met == (b, a, :left))
    - @meetings.count(met => met == (a, b, :right) or met == (b, a, :right))
}

// The crossings between strands that aren't removed, at their positions among those strands.
pub fn without(strands: Size, crossings: [Crossing], removed: [Int]) -> List<Crossing> {
  var order = List.filled_by(strands, i => i), rest = List<Crossing>()
  for crossing in crossings {
    at = crossing.position
    if not removed.has(order[at]) and not removed.has(order[at + 1]) {
      position = order[..at].count(strand => not removed.has(strand))
      rest.push(Crossing { position, over: crossing.over })
    }

    order.swap(at, at + 1)
  }

  rest
}
