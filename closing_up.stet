// How positions are renumbered when some strands are removed.

// Where the strand at `at` is, once the gaps on its left have closed.
pub spec fn rank(is_kept: [Bool], at: Int) -> Int {
  require 0 <= at <= is_kept.size
  claim 0 <= result <= at

  if at == 0 { 0 } else { rank(is_kept, at - 1) + Int(is_kept[at - 1]) }
}

pub spec fn kept_count(is_kept: [Bool]) -> Int { rank(is_kept, is_kept.size) }

pub spec fn are_ranks(counts: [Size], is_kept: [Bool]) -> Bool {
  counts.size == is_kept.size + 1 and every at in 0..counts.size { counts[at] == rank(is_kept, at) }
}

pub fn count_kept(is_kept: [Bool]) -> Size {
  claim result == kept_count(is_kept)

  ranks(is_kept)[is_kept.size]
}

// Returns where each strand is once the gaps have closed, and last of all, how many are kept.
pub fn ranks(is_kept: [Bool]) -> List<Size> {
  claim are_ranks(result, is_kept)

  var ranks: List<Size> = [0]
  ranks.reserve(is_kept.size)
  for index, keeps in is_kept { ranks.push(ranks[index] + Int(keeps)) }

  ranks
}

// The strand at position i goes to `targets[i]`. Returns the same for just the strands that are
// kept, given which those are on this side and on the far one.
pub fn closed_up(targets: [Size], kept_here: [Bool], kept_there: [Bool]) -> List<Size> {
  require kept_here.size == targets.size
  proved require every target in targets { target < kept_there.size }
  claim result.size == kept_count(kept_here)
  claim every at in 0..result.size {
    result[at] == rank(kept_there, targets[nth_kept(kept_here, at)])
  }

  new_positions = ranks(kept_there)
  var closed = List<Size>()
  for index, target in targets {
    invariant closed.size == rank(kept_here, index)

    if kept_here[index] { closed.push(new_positions[target]) }
  }

  closed
}

// Where the strand that closes up to `at` was.
pub spec fn nth_kept(is_kept: [Bool], at: Int) -> Int {
  opaque

  require 0 <= at < kept_count(is_kept)
  claim 0 <= result < is_kept.size and is_kept[result] and rank(is_kept, result) == at

  nth_kept_before(is_kept, at, is_kept.size)
}

spec fn nth_kept_before(is_kept: [Bool], at: Int, end: Int) -> Int {
  require 0 <= end <= is_kept.size, 0 <= at < rank(is_kept, end)
  claim 0 <= result < end and is_kept[result] and rank(is_kept, result) == at

  if at < rank(is_kept, end - 1) { nth_kept_before(is_kept, at, end - 1) } else { end - 1 }
}

pub proof fn ranks_rise(is_kept: [Bool], a: Int, b: Int) {
  require 0 <= a <= b <= is_kept.size
  decreases b
  claim rank(is_kept, a) <= rank(is_kept, b)
  claim if a < b and is_kept[a] { rank(is_kept, a) < rank(is_kept, b) }

  if a < b { ranks_rise(is_kept, a, b - 1) }
}

pub proof fn rank_is_undone(is_kept: [Bool], at: Int) {
  require 0 <= at < is_kept.size
  claim if is_kept[at] {
    rank(is_kept, at) < kept_count(is_kept) and nth_kept(is_kept, rank(is_kept, at)) == at
  }
}

// Whether following `there` and then `back` takes each strand that's kept to where it was.
pub spec fn leads_back(there: [Size], back: [Size]) -> Bool {
  every i, target in there { target < back.size and back[target] == i }
}

pub proof fn fits_in(there: [Size], back: [Size]) {
  require leads_back(there, back)
  claim there.size <= back.size

  pigeonhole_in_range(there, target => target, 0, back.size)
}
