// Keeps track of a group of strands as it mingles with the others.

import ./closing_up { are_ranks, rank, ranks }
import ./erasing { crossing_shifts_one_rank, kept_after }
import ./layer { Strands }

pub type Tally {
  // How many of the group's strands are before each position, and last of all, how many it has.
  before: List<Size>,
  // Whether the strand at each position is in the group. Only the claims need this.
  pub readonly is_member: ProofOnly<List<Bool>>,
}
  claim are_ranks(@before, @is_member)

// Whose strands make a crossing. If both are in the group, or both outside it, this has the
// position that the crossing would have among just those strands.
pub type Meeting = members(Int) | outsiders(Int) | one_of_each

pub fn Tally.of(is_member: [Bool]) -> Tally {
  claim result.is_member == is_member

  Tally { before: ranks(is_member), is_member: proof_only(is_member) }
}

// The group of the first `count` strands.
pub fn Tally.of_first(strands: Strands, count: Size) -> Tally {
  claim result.is_member == first_strands(strands, count)

  before: List<Size> = List.filled_by(strands + 1, at => min(at, count))
  Tally { before, is_member: proof_only(first_strands(strands, count)) }
}

// Makes the strands at `at` and `at + 1` trade places, and returns whose they are.
pub fn Tally.cross(edit self, at: Int) -> Meeting {
  proved require 0 <= at < @is_member.size - 1

  spec was_member = old @is_member
  claim @is_member == kept_after(at, was_member)
  claim result == meeting_at(at, was_member)

  // The counts on either side of the pair differ by how many of the two are in the group.
  proof ranks_after(at, was_member, @before)
  @is_member = proof_only(kept_after(at, was_member))
  match @before[at + 2] - @before[at] {
    2 => :members(@before[at])
    0 => :outsiders(at - @before[at])
    else => {
      // Only the count between the two changes. It now takes in the strand from the right, in place
      // of the one from the left.
      @before[at + 1] = @before[at] + (@before[at + 2] - @before[at + 1])
      :one_of_each
    }
  }
}

// The claims are written in these terms, which are never compiled.

// Says of each strand whether it's one of the first `count`.
pub spec fn first_strands(strands: Strands, count: Int) -> [Bool] {
  opaque

  claim result.size == strands and every at in 0..strands { result[at] == (at < count) }

  range_list(0, strands).map(at => at < count)
}

pub spec fn meeting_at(at: Int, is_member: [Bool]) -> Meeting {
  require 0 <= at < is_member.size - 1

  if is_member[at] != is_member[at + 1] { return :one_of_each }
  if is_member[at] { :members(rank(is_member, at)) } else { :outsiders(at - rank(is_member, at)) }
}

proof fn ranks_after(at: Int, is_member: [Bool], before: [Size]) {
  require 0 <= at < is_member.size - 1, are_ranks(before, is_member)
  claim (before[at + 2] - before[at] == 2) == (is_member[at] and is_member[at + 1])
  claim before[at] <= before[at + 1] <= before[at + 2]
  claim every i in 0..before.size {
    rank(kept_after(at, is_member), i)
      == if i == at + 1 { before[at] + before[at + 2] - before[at + 1] } else { before[i] }
  } by {
    // Only the count between the two strands that cross can change.
    crossing_shifts_one_rank(at, is_member, i)
  }
}
