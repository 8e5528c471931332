// Plans of moves. They're judged by the models, which share nothing with the planner.

import braids { Braid, Crossing, Plan, left_over }
import ./lists { fixed_random_crossings, listed, plait, shifted, undone }
import ./plan_rules { Job, expect_plan_for, planned, shown, shown_move }
import ./words { LongSample, Sample, WideSample, all_words }

test "a weave is undone from its end, and a move prints who goes over whom" {
  plan = planned(3, "L0 R1", "")
  expect shown(plan.rounds) == "L1 (2 over 0) | R0 (0 over 1)"
  expect "{plan.rounds[0][0]}" == "2 over 0 at position 1"
}

test "a plait is undone in six moves, however many strands there are" {
  expect shown(planned(each(3, 24), "L0 R1 L0 R1 L0 R1", "").rounds)
    == "L1 (1 over 2) | R0 (2 over 0) | L1 (0 over 1) | R0 (1 over 2) | L1 (2 over 0) | R0 (0 over 1)"
}

test "moves that share no strand are made at once" {
  plan = planned(6, "", "L0 L0 R4 L2 R1")
  expect shown(plan.rounds)
    == "L0 (0 over 1), L2 (2 over 3), R4 (5 over 4) | L0 (1 over 0) | R1 (3 over 1)"
  expect plan.crossings() == listed("L0 L2 R4 L0 R1")
}

// The moves at these positions, in the rounds that have any, with the first round as 1.
fn moves_at(plan: Plan, positions: [Int]) -> Text {
  var found = List<Text>()
  for at, round in plan.rounds {
    for move in round {
      if positions.has(move.crossing.position) { found.push("{at + 1}: {shown_move(move)}") }
    }
  }

  found.join(", ")
}

test "what's been done and is wanted is left as it is" {
  expect shown(planned(6, "L0 L3", "L0 L0 R4 L2").rounds)
    == "L0 (1 over 0), R3 (3 over 4) | L2 (2 over 3), R4 (5 over 4)"
}

test "a wasted pair is left out, even if its crossings are at different positions" {
  plan = planned(6, "L0 L1 L0 R1 L3 R4", "")
  expect moves_at(plan, [0, 1]) == "1: R0 (0 over 2), 2: R1 (1 over 2)"
}

test "a strand that only passed by is left alone" {
  plan = planned(6, "L0 L1 R0 R0 R1 R0 L3 R4 L3 R4 L3 R4", "")
  expect moves_at(plan, [0, 1, 2]) == "1: L1 (1 over 2), 2: L1 (2 over 1)"
}

test "there are no rounds between two lists for the same tangle" {
  expect planned(3, "L0 L1 L0", "L1 L0 L1").rounds.is_empty()
}

test "two tangles that share a fingerprint still get a plan from one to the other" {
  (done, wanted) = (listed("R0 L3 R2 R2 R1 R1 R2"), listed("R0 L1 L1 L3 L2 R1 R1"))
  expect Braid.of(5, done) != Braid.of(5, wanted)
  expect shown(Plan.of(5, done, wanted).rounds)
    == "L2 (4 over 2) | L1 (0 over 2) | L1 (2 over 0) | L2 (2 over 4) | L2 (4 over 2) | "
      + "L1 (0 over 2) | L1 (2 over 0) | L2 (2 over 4) | R1 (4 over 0) | R1 (0 over 4)"
}

test "two empty lists need no rounds, on any count of strands" {
  expect planned(each(0, 1, 2, 1 << 48), "", "").rounds.is_empty()
}

test "plans are equal exactly when their rounds are, whatever they start from" {
  expect planned(3, "", "") == planned(4, "L2", "L2")
  expect planned(2, "", "L0") == planned(5, "L3", "L3 L0")
  expect planned(2, "", "L0") != planned(2, "", "R0")

  // These have the same crossing, but the strands have traded places.
  expect planned(2, "", "L0") != planned(2, "L0", "L0 L0")
}

test "a plan's rounds can be a key" {
  plans = [planned(2, "", "L0"), planned(5, "L3", "L3 L0"), planned(2, "", "R0")]
  expect Set.of(plans.map(plan => plan.rounds)).size == 2
}

test "a refusal names the first bad crossing that was done, or else the first that's wanted" {
  expect planned(3, "L0 R5 L5", "L2") fails :no_such_crossing(Crossing {
    position: 5,
    over: :right,
  })

  expect planned(3, "L0", "L2") fails :no_such_crossing(Crossing { position: 2, over: :left })
  expect planned(3, "", "R-1 L2") fails :no_such_crossing(Crossing { position: -1, over: :right })
  expect planned(each(0, 1), "L0", "L0") fails :no_such_crossing(Crossing {
    position: 0,
    over: :left,
  })
}

test "a shared start still names the strands, and is still checked" {
  expect shown(planned(3, "L0", "L0 L1").rounds) == "L1 (0 over 2)"
  expect shown(planned(3, "L0 L1 L1", "L0 L1 L1 L0").rounds) == "L0 (1 over 0)"

  start = each("L0 R5", "R5 L0 L0")
  expect planned(3, start, "{start} L1") fails :no_such_crossing(Crossing {
    position: 5,
    over: :right,
  })
}

test "a long shared start adds no moves" {
  wanted = fixed_random_crossings(24, 10_200)
  expect Plan.of(24, wanted[..10_000], wanted).crossings().size <= 200
}

test "a job with a shared start gets a good plan" (sample: LongSample, start: u8, cut: u8) {
  crossings = sample.crossings()
  done = crossings[..Int(cut) % (crossings.size + 1)]
  shared = Int(start) % (done.size + 1)
  wanted = done[..shared] + crossings[done.size..]
  plan = Plan.of(sample.strands, done, wanted)
  expect plan.crossings().size <= crossings.size - shared
  expect_plan_for(sample.strands, done, wanted, plan)
}

test "every short job gets a good plan" {
  (strands, length) = each((2, 6), (3, 5), (4, 4), (5, 3))
  for crossings in all_words(strands, length) {
    expect_good_plan(strands, crossings, crossings.size / 2)
  }
}

test "a drawn job gets a good plan" (sample: Sample, cut: u8) {
  expect_good_plan(sample.strands, sample.crossings(), cut)
}

test "a long job gets a good plan" (sample: LongSample, cut: u8) {
  expect_good_plan(sample.strands, sample.crossings(), cut)
}

test "a wide job gets a good plan" (sample: WideSample, cut: u8) {
  expect_good_plan(sample.strands, sample.crossings(), cut)
}

// Strand 0 sets out over the others, waits while they tangle, and comes home. The plait beside them
// makes the braid's own list a long one.
test "a detour over a tangle is left out" (sample: Sample) {
  out = List.filled_by(sample.strands, position => left_over(position))
  beside = shifted(plait(20), sample.strands + 1)
  done = out + sample.crossings() + undone(out) + beside
  plan = Plan.of(sample.strands + 4, done, [])
  expect plan.crossings().all(crossing => crossing.position != 0)
  expect plan.crossings().size <= sample.crossings().size + beside.size
  expect_good_plan(sample.strands + 4, done, done.size)
}

fn expect_good_plan(strands: Size, crossings: [Crossing], cut: Size) {
  job = Job.of(strands, crossings, cut)
  expect job.plan == Plan.of(strands, job.done, job.wanted)
  expect job.plan.crossings().size <= crossings.size
  expect_plan_for(strands, job.done, job.wanted, job.plan)
}
