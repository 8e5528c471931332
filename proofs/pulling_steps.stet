// Why strands can be pulled out one crossing at a time, and how many are left.

part of pulling_out

proof fn erasing_the_next(tangle: [Crossing], done: Int, start: [Bool]) {
  require 0 <= done < tangle.size, start.size <= 1 << 48

  spec is_kept = kept_along(tangle[..done], start)
  claim kept_along(tangle[..done + 1], start) == kept_after(tangle[done].position, is_kept)
  claim erased(tangle[..done + 1], start)
    == erased(tangle[..done], start) + remnant(tangle[done], is_kept)
}

// `gone` has each removed strand before `end`, once.
proof fn counting_the_rest(strands: Strands, removed: [Int], gone: [Int], end: Int) {
  require 0 <= end <= strands, gone.all_distinct(strand => strand)
  require every strand in gone { 0 <= strand < end }
  require every strand in 0..end { gone.has(strand) == removed.has(strand) }
  decreases end
  claim rank(all_but(strands, removed), end) == end - gone.size

  if gone.find(end - 1) is some(at) {
    counting_the_rest(strands, removed, gone.without(at), end - 1)
  } else if end > 0 {
    counting_the_rest(strands, removed, gone, end - 1)
  }
}
