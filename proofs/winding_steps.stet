// Why a pair of strands that never meet needn't be followed.

part of braids

// Two strands that never meet cross once in each backward layer, and in no other.
proof fn staying_apart(braid: Braid, a: Int, a_stray: Int, b: Int, b_stray: Int) {
  require 0 <= a < b < braid.strands, a + a_stray < b - b_stray
  require braid.stays_within(a, a_stray), braid.stays_within(b, b_stray)
  claim half_turns_along(braid.tangle(), a, b) == braid.half_twists + braid.backward_layers()

  layers = all_spelled(braid.stack)
  apart_so_far(braid, a, b, braid.stack.size)
  following_joins(layers, twists(braid.strands, braid.half_twists), a, b)
  following_twists(braid.strands, braid.half_twists, end_along(layers, a), end_along(layers, b))
}

proof fn apart_so_far(braid: Braid, a: Int, b: Int, count: Int) {
  require 0 <= a < b < braid.strands, 0 <= count <= braid.stack.size
  require every depth in 0..=count { braid.lane(a, depth) < braid.lane(b, depth) }
  decreases count

  spec so_far = all_spelled(braid.stack[..count])
  claim 0 <= end_along(so_far, a) < braid.strands and 0 <= end_along(so_far, b) < braid.strands
  claim half_turns_along(so_far, a, b) == min(count, braid.backward_layers())

  if count > 0 {
    apart_so_far(braid, a, b, count - 1)
    following_one_more(braid.stack, count - 1, a, b)
    prove braid.lane(a, count - 1) < braid.lane(b, count - 1)
      and braid.lane(a, count) < braid.lane(b, count)
  }
}
