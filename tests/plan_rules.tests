// Ways to write plans, and to judge them by the models, which share nothing with the planner.

import braids { Braid, Crossing, Move, Plan }
import ./coordinates { coordinates }
import ./lists { listed }
import ./model

pub fn planned(strands: Size, done: Str, wanted: Str) -> Plan {
  Plan.of(strands, listed(done), listed(wanted))
}

// A plan, and the lists that it's for.
pub data Job { strands: Size, done: List<Crossing>, wanted: List<Crossing>, plan: Plan }

// The crossings before the cut have been done, and the rest are wanted.
pub fn Job.of(strands: Size, crossings: [Crossing], cut: Size) -> Job {
  done = crossings[..cut % (crossings.size + 1)]
  wanted = crossings[done.size..]
  Job { strands, done, wanted, plan: Plan.of(strands, done, wanted) }
}

pub fn shown(rounds: [List<Move>]) -> Text {
  rounds.map(round => round.map(shown_move).join(", ")).join(" | ")
}

pub fn shown_move(move: Move) -> Text {
  side = if move.crossing.over is :left { "L" } else { "R" }
  "{side}{move.crossing.position} ({move.over} over {move.under})"
}

// Checks the rules that every plan keeps, however it was made.
pub fn expect_plan_for(strands: Size, done: [Crossing], wanted: [Crossing], plan: Plan) {
  expect plan.crossings() == plan.rounds.flat_map(round => round.map(move => move.crossing))
  expect_tight_rounds(plan.rounds)
  expect_to_arrive(strands, done, plan.rounds.flat_map(round => copy round), wanted)
  expect_to_arrive(strands, done, plan.rounds.flat_map(round => round.reversed()), wanted)

  needed = Braid.of(strands, done).inverse().times(Braid.of(strands, wanted))
  expect plan.crossings().size <= needed.crossings().size
  expect not has_bystander(strands, plan.crossings())
  expect not has_wasted_pair(strands, plan.crossings())
}

fn expect_tight_rounds(rounds: [List<Move>]) {
  for at, round in rounds {
    expect not round.is_empty() and round.map(move => move.crossing.position).is_sorted()
    expect movers(round).size == 2 * round.size
    if at > 0 {
      expect round.all(move => movers([move]).has_any(movers(rounds[at - 1])))
    }
  }
}

fn movers(moves: [Move]) -> Set<Size> {
  Set.of(moves.map(move => move.over) + moves.map(move => move.under))
}

// Checks that these moves leave the wanted tangle, and that each names the strands that meet.
fn expect_to_arrive(strands: Size, done: [Crossing], moves: [Move], wanted: [Crossing]) {
  whole = done + moves.map(move => move.crossing)
  expect coordinates(strands, whole) == coordinates(strands, wanted)

  meetings = model.follow(strands, whole).meetings
  for at, move in moves {
    (left, right, over) = meetings[done.size + at]
    expect (move.over, move.under) == if over is :left { (left, right) } else { (right, left) }
  }
}

// Whether these crossings meet the rules that keep a plan short.
pub fn is_lean(strands: Size, crossings: [Crossing]) -> Bool {
  crossings.size <= Braid.of(strands, crossings).crossings().size
    and not has_bystander(strands, crossings)
    and not has_wasted_pair(strands, crossings)
}

// A position can be done without exactly when the tangle is its two sides, set next to each other.
fn has_bystander(strands: Size, crossings: [Crossing]) -> Bool {
  whole = coordinates(strands, crossings)
  all = List.filled_by(strands, strand => Int(strand))
  Set.of(crossings.map(crossing => crossing.position)).any(position => {
    left = model.without(strands, crossings, all[position + 1..])
    right = model.without(strands, crossings, all[..position + 1])
    beside =
      right.map(crossing => Crossing { ..crossing, position: crossing.position + position + 1 })
    coordinates(strands, left + beside) == whole
  })
}

// Leaving out a pair only keeps the windings if it's two opposite crossings of the same strands.
fn has_wasted_pair(strands: Size, crossings: [Crossing]) -> Bool {
  pairs = model.follow(strands, crossings).meetings.map(((a, b, _)) => (min(a, b), max(a, b)))
  for last, later in crossings {
    for first, earlier in crossings[..last] {
      if earlier.over == later.over or pairs[first] != pairs[last] { continue }
      between = coordinates(strands, crossings[first + 1..last])
      if coordinates(strands, crossings[first..last + 1]) == between { return true }
    }
  }

  false
}
