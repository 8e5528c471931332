// Why strands can be pulled out one crossing at a time, and how many are left.

part of pulling_out

proof fn erasing_the_next(tangle: [Crossing], index: Int, start: [Bool]) {
  require 0 <= index < tangle.size, start.size <= 1 << 48

  spec is_kept = kept_along(tangle[..index], start)
  claim kept_along(tangle[..index + 1], start) == kept_after(tangle[index].position, is_kept)
  claim erased(tangle[..index + 1], start)
    == erased(tangle[..index], start) + remnant(tangle[index], is_kept)
}

// `gone` has each removed strand before `end`, once.
proof fn counting_the_rest(strands: Strands, removed: [Int], gone: [Int], end: Int) {
  require 0 <= end <= strands, gone.all_distinct(strand => strand)
  require every strand in gone { 0 <= strand < end }
  require every strand in 0..end { gone.has(strand) == removed.has(strand) }
  decreases end
  claim rank(all_but(strands, removed), end) == end - gone.size

  if gone.find(end - 1) is some(at) {
    counting_the_rest(strands, removed, gone.without(at), end - 1)
  } else if end > 0 {
    counting_the_rest(strands, removed, gone, end - 1)
  }
}
