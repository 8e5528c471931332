#!/bin/sh
# Checks that no call pays for every pair of strands, when few of them cross. The same drawn tangle
# on 8 times the strands may take 16 times the work, where a step for each pair would take 64.
# `stet eval --cost` counts work, so the speed of the machine doesn't matter.
set -eu

# Prints the units of work for a call, a seed and a count of strands.
work() {
  stet eval tests/wide.tests --cost "exercise(:$1, $2, $3)" |
    sed -n 's/^ *cost: \([0-9]*\) units.*/\1/p' | grep .
}

for call in of cross times undo without ends windings layers crossings text plan; do
  for seed in 1 2 3 4; do
    narrow=$(work $call $seed 200)
    wide=$(work $call $seed 1600)
    if [ "$wide" -gt $((16 * narrow)) ]; then
      echo "$call, seed $seed: 8 times the strands took $((wide / narrow)) times the work"
      exit 1
    fi
  done
done
