// Finds all the crossings that can go from one layer to the one before it, by Thurston's merge
// sort. That takes about n log n steps for n strands, however many crossings move.
//
// A strand is named here by its position between the two layers. Strand i enters the first layer at
// `starts[i]`, and leaves the second at `ends[i]`. Pulling a crossing makes two neighbors trade
// places, so pulling all that can move puts the strands in a new order.

// Returns the order that the strands `from..to` are left in, once all that can have traded places.
pub fn reordered(starts: [Size], ends: [Size], from: Size, to: Size) -> List<Size> {
  require from <= to <= starts.size == ends.size
  proved require every end in ends { end < ends.size }
  decreases to - from
  claim result.size == to - from and every strand in result { from <= strand < to }
  claim is_reachable(starts, ends, result) and is_stuck(starts, ends, result)

  // Strands that take no part in a tangle come in long runs of this kind.
  if all_can_trade(starts, ends, from, to) { return List.filled_by(to - from, i => to - 1 - i) }

  middle = from + (to - from) / 2
  merged(starts, ends, reordered(starts, ends, from, middle), reordered(starts, ends, middle, to))
}

fn all_can_trade(starts: [Size], ends: [Size], from: Size, to: Size) -> Bool {
  require from <= to <= starts.size == ends.size
  claim result == every b in from..to {
    every a in from..b { can_trade(starts, ends, a, b) }
  }

  for next in from + 1..to {
    if starts[next - 1] >= starts[next] or ends[next - 1] <= ends[next] { return false }
  }

  true
}

// Takes each strand of `right` in turn as far to the left as it can go.
fn merged(starts: [Size], ends: [Size], left: [Size], right: [Size]) -> List<Size> {
  proved require starts.size == ends.size >= left.size + right.size,
    every end in ends { end < ends.size }
  proved require every a in left { a < ends.size }, every b in right { b < ends.size }
  proved require every a in left {
    every b in right { a < b }
  }

  proved require is_reachable(starts, ends, left), is_reachable(starts, ends, right)
  proved require is_stuck(starts, ends, left), is_stuck(starts, ends, right)
  claim result.size == left.size + right.size
  claim every strand in result { left.has(strand) or right.has(strand) }
  claim is_reachable(starts, ends, result) and is_stuck(starts, ends, result)

  tails = tails_of(starts, ends, left)
  var order = List<Size>(), l: Size = 0, r: Size = 0
  order.reserve(left.size + right.size)
  while l < left.size or r < right.size {
    invariant l <= left.size and r <= right.size and order.size == l + r

    // The strands that are placed are in their final order.
    invariant is_reachable(starts, ends, order) and is_stuck(starts, ends, order)

    // The strands that are placed may come before all the rest.
    invariant every a in order {
      every i in l..left.size { may_precede(starts, ends, a, left[i]) }
    }

    invariant every a in order {
      every i in r..right.size { may_precede(starts, ends, a, right[i]) }
    }

    // The last of them can't trade with the one that will come next.
    invariant if l + r > 0 and l < left.size {
      not can_trade(starts, ends, order[l + r - 1], left[l])
    }

    invariant if l + r > 0
        and r < right.size
        and (l == left.size or tails[l].lets_by(starts[right[r]], ends[right[r]])) {
      not can_trade(starts, ends, order[l + r - 1], right[r])
    }

    decreases left.size + right.size - l - r

    if r < right.size and (l == left.size or tails[l].lets_by(starts[right[r]], ends[right[r]])) {
      order.push(right[r])
      r += 1
    } else {
      order.push(left[l])
      l += 1
    }
  }

  order
}

// All that has to be known of a group of strands, to say whether another can pass them.
data Group { last_start: Size, first_end: Size }

fn Group.lets_by(self, start: Size, end: Size) -> Bool { @last_start < start and end < @first_end }

// Returns a Group for each strand in `order`, made of it and all that follow it.
fn tails_of(starts: [Size], ends: [Size], order: [Size]) -> List<Group> {
  proved require starts.size == ends.size, every strand in order { strand < ends.size }
  claim result.size == order.size
  claim every i in 0..order.size { is_tail(starts, ends, order, result, i) }

  var group = Group { last_start: 0, first_end: ends.size }
  var tails = List.filled(order.size, group)
  for at, strand in reverse order {
    invariant tails.size == order.size and group == tail_at(tails, at, ends.size)

    group.last_start = max(group.last_start, starts[strand])
    group.first_end = min(group.first_end, ends[strand])
    tails[at] = group
  }

  tails
}

// The claims are written in these terms, which are never compiled.

// Whether `a` and `b` cross in the second layer but not the first, given that `a` is on the left.
pub spec fn can_trade(starts: [Size], ends: [Size], a: Int, b: Int) -> Bool {
  0 <= a < starts.size
    and 0 <= b < starts.size == ends.size
    and starts[a] < starts[b]
    and ends[a] > ends[b]
}

spec fn may_precede(starts: [Size], ends: [Size], a: Int, b: Int) -> Bool {
  a < b or (b < a and can_trade(starts, ends, b, a))
}

// Whether each pair that has traded places was allowed to.
pub spec fn is_reachable(starts: [Size], ends: [Size], order: [Size]) -> Bool {
  every j in 0..order.size {
    every i in 0..j { may_precede(starts, ends, order[i], order[j]) }
  }
}

// Whether no more neighbors can trade places.
pub spec fn is_stuck(starts: [Size], ends: [Size], order: [Size]) -> Bool {
  every i in 1..order.size { not can_trade(starts, ends, order[i - 1], order[i]) }
}

// Past the last strand is an empty group.
spec fn tail_at(tails: [Group], at: Int, strands: Size) -> Group {
  tails.get(at) else Group { last_start: 0, first_end: strands }
}

// Whether the group at `i` covers the strands from there on, and is no wider than it has to be.
spec fn is_tail(starts: [Size], ends: [Size], order: [Size], tails: [Group], i: Int) -> Bool {
  require 0 <= i < order.size == tails.size, starts.size == ends.size
  require every strand in order { strand < ends.size }

  next = tail_at(tails, i + 1, ends.size)
  tails[i].last_start == max(next.last_start, starts[order[i]])
    and tails[i].first_end == min(next.first_end, ends[order[i]])
    and every j in i..order.size {
      starts[order[j]] <= tails[i].last_start and tails[i].first_end <= ends[order[j]]
    }
}
