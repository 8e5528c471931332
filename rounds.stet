// Gathers crossings into rounds, whose crossings can all be made at once.

import ./crossing { Crossing }

// Puts each crossing in the earliest round that it can reach, and each round in order of position.
pub fn in_rounds(crossings: [Crossing]) -> List<List<Crossing>> {
  var rounds = List<List<Crossing>>()
  for crossing in crossings { add_to_rounds(edit rounds, crossing) }
  rounds
}

fn add_to_rounds(edit rounds: List<List<Crossing>>, crossing: Crossing) {
  var at = rounds.size
  while at > 0 and not is_in_the_way(rounds[at - 1], crossing) { at -= 1 }

  if at == rounds.size { rounds.push([]) }
  place = rounds[at].find_where(other => other.position > crossing.position) else rounds[at].size
  rounds[at].insert(place, crossing)
}

// Whether the round uses either of the crossing's two lanes.
fn is_in_the_way(round: [Crossing], crossing: Crossing) -> Bool {
  round.any(other => (i128(other.position) - crossing.position).abs() <= 1)
}
