// Taking strands out of a plan.

import braids { Braid, Crossing, Plan }
import ./lists { listed, plait }
import ./model
import ./plan_rules { Job, expect_plan_for, is_lean, planned, shown }
import ./words { LongSample, Sample, WideSample, all_words }

test "a removed strand's moves are dropped, and the old plan stays as it was" {
  plan = planned(3, "L0 R1", "")
  expect shown(plan.without([1]).rounds) == "L0 (1 over 0)"
  expect shown(plan.without([2]).rounds) == "R0 (0 over 1)"
  expect plan.without([0]).rounds.is_empty()
  expect shown(plan.rounds) == "L1 (2 over 0) | R0 (0 over 1)"
}

test "the strands that remain close up, and are numbered afresh" {
  rest = planned(6, "", "L0 L0 R4 L2 R1").without([0])
  expect shown(rest.rounds) == "L1 (1 over 2), R3 (4 over 3) | R0 (2 over 0)"
  expect rest.crossings() == listed("L1 R3 R0")
}

test "a move that no longer has to wait goes to an earlier round" {
  plan = planned(6, "L0 L3", "L0 L0 R4 L2")
  expect plan.rounds.size == 2
  expect shown(plan.without([4]).rounds) == "L0 (1 over 0), L2 (2 over 3)"
}

test "a strand may be named twice, and a second removal goes by the new names" {
  plan = planned(6, "L0 L3", "L0 L0 R4 L2")
  expect shown(plan.without([5, 2, 5]).rounds) == "L0 (1 over 0), R2 (2 over 3)"
  expect plan.without([2]).without([4]) == plan.without([5, 2, 5])
}

test "a strand with no moves closes up from where it is, and not from where it started" {
  plan = planned(4, "L0 L1 L2", "L0 L1 L2 L1 L1")
  expect shown(plan.rounds) == "L1 (2 over 3) | L1 (3 over 2)"
  expect shown(plan.without([0]).rounds) == "L1 (1 over 2) | L1 (2 over 1)"
  expect shown(plan.without([1]).rounds) == "L0 (1 over 2) | L0 (2 over 1)"
}

test "no strands may be removed, or all of them" {
  plan = planned(3, "L0 R1", "")
  expect plan.without([]) == plan
  expect plan.without([0, 1, 2]).rounds.is_empty()
}

test "removing no strands needs no memory for them" {
  plan = planned(1 << 48, "L0", "L0")
  expect plan.without([]) == plan
}

test "a refusal names the first strand that isn't there, even if there are no rounds" {
  plan = planned(3, each("L0 R1", "L0 R0", ""), "")
  expect plan.without([1, 3, -1]) fails :no_such_strand(3)

  bad = each(3, -1, Int.min_value(), Int.max_value())
  expect plan.without([bad]) fails :no_such_strand(bad)
  expect planned(0, "", "").without([0]) fails :no_such_strand(0)
}

test "a plan for two empty lists loses strands, however many it has" {
  strands = each(3, 1 << 48)
  rest = planned(strands, "", "").without([strands - 1, 0, 0])
  expect rest.without([strands - 3]).rounds.is_empty()
  expect rest.without([strands - 2]) fails :no_such_strand(_)
}

test "a pair of moves that only a removed strand kept apart is left out" {
  expect planned(3, "L0 R1 L0 R1 L0 R1", "").without([each(0..3)]).rounds.is_empty()
}

test "a strand that's now a bystander is left alone" {
  plan = planned(4, "", "L1 L2 L1 R0 L2 L1 R0 L2 R1")
  expect model.without(4, plan.crossings(), [0]) == listed("L0 L1 L0 L1 R0 R1")
  expect plan.without([0]).crossings() == listed("L0 L0")
}

test "the smaller braid's list is used if it's shorter than the moves that are left" {
  plan = planned(5, "", "L0 L2 L3 R2 R1 R3 R2")
  expect model.without(5, plan.crossings(), [1]) == listed("L1 L2 R1 R0 R2 R1")
  expect plan.without([1]).crossings() == listed("R0 R2 R1 L0")
}

test "moves that break no rule are kept, even if planning afresh would take fewer" {
  wanted = listed("L1 L0 L2 R1 L0 L0 R2 R1 R0")
  expect model.without(4, wanted, [1]) == listed("L0 R1 L0 L0")
  expect Plan.of(4, [], wanted).without([1]).crossings() == listed("R1 R0 L1 L0 L0 L0")
}

test "a removal may leave fewer moves in more rounds" {
  plan = planned(6, "", "L1 L4 L2 L4 R1 R0 L4 L4 L4 R2 L2 R2 R3 R4 L3")
  expect plan.crossings().size == 13 and plan.rounds.size == 8

  rest = plan.without([0])
  expect rest.crossings().size == 10 and rest.rounds.size == 9
  expect shown(rest.rounds)
    == "R1 (2 over 1) | L0 (0 over 2), R2 (3 over 1) | R3 (4 over 1) | L2 (3 over 4) | "
      + "L2 (4 over 3) | L2 (3 over 4) | L2 (4 over 3) | L2 (3 over 4) | L2 (4 over 3)"
}

test "removing strands in turn may give other moves than removing them together" {
  plan = planned(5, "", "L2 R1 L0 R3 L1 R0 R1 R2 R3")
  (in_turn, together) = (plan.without([4]).without([0]), plan.without([4, 0]))
  expect shown(in_turn.rounds) == "R0 (1 over 0) | R1 (2 over 0) | R1 (0 over 2) | L0 (1 over 0)"
  expect shown(together.rounds) == "L1 (1 over 2) | R0 (2 over 0) | R0 (0 over 2) | R1 (1 over 2)"
  expect in_turn != together
  expect Braid.of(3, in_turn.crossings()) == Braid.of(3, together.crossings())
}

test "strands can be removed from a small change after a long history" {
  history = plait(192_000)
  plan = Plan.of(3, history, history + listed("L0 L1"))
  expect plan.without([0]).rounds.is_empty()
  expect shown(plan.without([1]).rounds) == "L0 (0 over 1)"
  expect shown(plan.without([2]).rounds) == "L0 (0 over 1)"
}

test "any strands can be removed from the plan for a short job" {
  (strands, length) = each((2, 4), (3, 5), (4, 3))
  for crossings in all_words(strands, length) {
    for removed in subsets(strands) {
      expect_good_removal(strands, crossings, crossings.size / 2, removed)
    }
  }
}

test "any strands can be removed from the plan for a drawn job" (sample: Sample, cut: u8) {
  for removed in subsets(sample.strands) {
    expect_good_removal(sample.strands, sample.crossings(), cut, removed)
  }
}

test "strands can be removed from a long plan" (sample: LongSample, cut: u8, picks: [u8; 3]) {
  for count in 0..=picks.size {
    removed = picks[..count].map(pick => Int(pick) % sample.strands)
    expect_good_removal(sample.strands, sample.crossings(), cut, removed)
  }
}

test "strands can be removed from a wide plan" (sample: WideSample, cut: u8, picks: List<u8>) {
  removed = picks.map(pick => Int(pick) % sample.strands)
  expect_good_removal(sample.strands, sample.crossings(), cut, removed)
}

test "strands can be removed one after another" (sample: LongSample, cut: u8, pick: u16) {
  var job = Job.of(sample.strands, sample.crossings(), cut)
  while job.strands > 0 { job = job.checked_without([Int(pick) % job.strands]) }
}

fn subsets(strands: Size) -> List<List<Int>> {
  all = List.filled_by(strands, strand => Int(strand))
  List.filled_by(1 << strands, bits => all.filter(strand => (bits >> strand) & 1 == 1))
}

fn expect_good_removal(strands: Size, crossings: [Crossing], cut: Size, removed: [Int]) {
  _ = Job.of(strands, crossings, cut).checked_without(removed)
}

// Removes strands from the plan, and judges it by the lists that the model leaves.
fn Job.checked_without(self, removed: [Int]) -> Job {
  strands = @strands - Set.of(removed).size
  done = model.without(@strands, @done, removed)
  wanted = model.without(@strands, @wanted, removed)
  plan = @plan.without(removed)
  expect_plan_for(strands, done, wanted, plan)
  expect plan.without([]) == plan
  expect plan.without([strands]) fails :no_such_strand(strands)
  expect Braid.of(@strands, @done).without(removed).times(Braid.of(strands, plan.crossings()))
    == Braid.of(@strands, @wanted).without(removed)

  // The old moves among the remaining strands are kept, unless they'd break a rule for plans.
  old_moves = model.without(@strands, @done + @plan.crossings(), removed)[done.size..]
  if is_lean(strands, old_moves) {
    expect plan.crossings() == round_by_round(strands, old_moves)
  } else {
    expect plan.crossings().size < old_moves.size
  }

  Job { strands, done, wanted, plan }
}

// Sorts crossings by the earliest round that each can be in, and then by position.
fn round_by_round(strands: Size, crossings: [Crossing]) -> List<Crossing> {
  var free_from = List.filled(strands, 0), timed = List<(Int, Crossing)>()
  for crossing in crossings {
    at = crossing.position
    round = max(free_from[at], free_from[at + 1])
    timed.push((round, crossing))
    (free_from[at], free_from[at + 1]) = (round + 1, round + 1)
  }

  timed.sorted_by(((round, crossing)) => (round, crossing.position)).map(pair => pair.1)
}
