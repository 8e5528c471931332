#!/bin/sh
# Checks what plans cost, on the drawn jobs in tests/plan_costs.tests. `stet eval --cost` counts
# work and memory, so the machine doesn't matter.
set -eu

# Prints what a call cost, so long as it returned. If it has an `each`, this is the costliest case.
# Its result is multiplied by 0 so that all the cases that return are printed as one.
cost() {
  stet eval tests/plan_costs.tests --cost --for 5m "$1 * 0" | grep -A 1 -F '* 0 => 0'
}

work() {
  cost "$1" | sed -n 's/^ *cost.*: \([0-9]*\) units.*/\1/p' | grep .
}

# Prints the most bytes that a call holds at once.
memory() {
  cost "$1" | sed -n 's/^ *cost.*: .* \([0-9]*\) bytes of heap.*/\1/p' | grep .
}

# `at_most MEASURE CALL FACTOR OTHER` checks that one call takes at most so many times another.
at_most() {
  taken=$("$1" "$2")
  base=$("$1" "$4")
  if [ "$taken" -gt $(($3 * base)) ]; then
    echo "$2 took $((taken / base)) times the $1 of $4, and not at most $3"
    exit 1
  fi
}

# Planning and removal hold a few braids at once, and nothing much larger.
for seed in $(seq 24); do
  at_most memory "plan_drifting($seed, 600)" 4 "reduce_drifting($seed, 600)"
done

# A shared start only adds work in step with its length.
for seed in $(seq 12); do
  at_most work "plan_after_history($seed, 8000)" 10 "plan_after_history($seed, 1000)"
done

# Four times the length takes 16 times the work if it grows with the square, and 64 with the cube.
# In a few of these jobs, each wasted pair only shows once the one before it has gone.
seeds='u64(each(0..1000))'
at_most work "plan_between_patterns($seeds, 480)" 24 "plan_between_patterns($seeds, 120)"
