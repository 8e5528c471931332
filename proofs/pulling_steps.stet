// Why a count of the kept strands before each position is enough to pull the others out.

part of pulling_out

proof fn erasing_the_next(tangle: [Crossing], done: Int, start: [Bool]) {
  require 0 <= done < tangle.size, start.size <= 1 << 48

  spec is_kept = kept_along(tangle[..done], start)
  claim kept_along(tangle[..done + 1], start) == kept_after(tangle[done].position, is_kept)
  claim erased(tangle[..done + 1], start)
    == erased(tangle[..done], start) + remnant(tangle[done], is_kept)
}

proof fn ranks_after(at: Int, is_kept: [Bool], before: [Size]) {
  require 0 <= at < is_kept.size - 1, are_ranks(before, is_kept)
  claim (before[at + 2] - before[at] == 2) == (is_kept[at] and is_kept[at + 1])
  claim before[at] <= before[at + 1] <= before[at + 2]
  claim every i in 0..before.size {
    rank(kept_after(at, is_kept), i)
      == if i == at + 1 { before[at] + before[at + 2] - before[at + 1] } else { before[i] }
  } by {
    // Only the count between the two strands that cross can change.
    crossing_shifts_one_rank(at, is_kept, i)
  }
}

// `gone` has each removed strand before `end`, once.
proof fn counting_the_rest(strands: Strands, removed: [Int], gone: [Int], end: Int) {
  require 0 <= end <= strands, gone.all_distinct(strand => strand)
  require every strand in gone { 0 <= strand < end }
  require every strand in 0..end { gone.has(strand) == removed.has(strand) }
  decreases end
  claim rank(all_but(strands, removed), end) == end - gone.size

  if gone.find(end - 1) is some(at) {
    counting_the_rest(strands, removed, gone.without(at), end - 1)
  } else if end > 0 {
    counting_the_rest(strands, removed, gone, end - 1)
  }
}
