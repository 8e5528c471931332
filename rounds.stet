// Gathers crossings into rounds, whose crossings can all be made at once.

import ./commuting { all_apart, are_side_by_side, is_as_good, overtaking }
import ./crossing { Crossing }
import ./layer { Strands }
import ./sliding { all_fit, stays }

part proofs/round_steps

// Puts each crossing in the earliest round that it can reach, and each round in order of position.
pub fn in_rounds(crossings: [Crossing]) -> List<List<Crossing>> {
  claim are_tight(result)
  claim every strands: Strands {
    if all_fit(strands, crossings) { is_as_good(strands, crossings, in_turn(result)) }
  }

  var rounds = List<List<Crossing>>()
  prove every strands: Strands { is_as_good(strands, crossings, crossings) } by {
    stays(strands, crossings)
  }

  for index, crossing in crossings {
    invariant are_tight(rounds)
    invariant every strands: Strands {
      if all_fit(strands, crossings) {
        is_as_good(strands, crossings, in_turn(rounds) + crossings[index..])
      }
    }

    spec before = rounds
    add_to_rounds(edit rounds, crossing)
    prove every strands: Strands {
      if all_fit(strands, crossings) {
        is_as_good(strands, crossings, in_turn(rounds) + crossings[index + 1..])
      }
    } by {
      slipping_in(strands, crossings, index, in_turn(before), in_turn(rounds))
    }
  }

  rounds
}

fn add_to_rounds(edit rounds: List<List<Crossing>>, crossing: Crossing) {
  claim if are_tight(old rounds) { are_tight(rounds) }
  claim if are_tight(old rounds) {
    is_slipped_in(in_turn(old rounds), crossing, in_turn(rounds))
  }

  var at = rounds.size
  while at > 0 and not is_in_the_way(rounds[at - 1], crossing) {
    // The crossing shares no lane with the rounds that it has passed.
    invariant at <= rounds.size
      and every later in at..rounds.size { all_apart(rounds[later], crossing) }

    at -= 1
  }

  if at == rounds.size { rounds.push([]) }
  spec before = rounds
  place = rounds[at].find_where(other => other.position > crossing.position) else rounds[at].size
  rounds[at].insert(place, crossing)
  proof inserting(before, at, place, crossing, rounds)
  proof if are_tight(old rounds) { staying_tight(before, at, place, crossing, rounds) }
  prove in_turn(before) == in_turn(old rounds)
}

// Whether the round uses either of the crossing's two lanes.
fn is_in_the_way(round: [Crossing], crossing: Crossing) -> Bool {
  claim result == not all_apart(round, crossing)

  round.any(other => (i128(other.position) - crossing.position).abs() <= 1)
}

// The crossings of one round after another.
pub spec fn in_turn(rounds: [List<Crossing>]) -> [Crossing] { rounds.flat_map(round => round) }

// Whether each round can be made at once, isn't empty, and has nothing that could have gone sooner.
pub spec fn are_tight(rounds: [List<Crossing>]) -> Bool {
  every at in 0..rounds.size { rounds[at].size > 0 and is_tight_at(rounds, at) }
}

pub spec fn is_tight_at(rounds: [List<Crossing>], at: Int) -> Bool {
  require 0 <= at < rounds.size

  are_side_by_side(rounds[at])
    and (at == 0 or every crossing in rounds[at] { not all_apart(rounds[at - 1], crossing) })
}
