#!/bin/sh
# Follows many lessons from full searches, to find what goes wrong in one of hundreds.
# From the project's top: stet build && slow/survey.sh [FIRST_SEED LAST_SEED]
set -eu

export PROGRAM="${PROGRAM:-$PWD/tmp/main}"
tests="$PWD/test"
folder=$(mktemp -d)
trap 'rm -r "$folder"' EXIT
cd "$folder"

# Given a symmetry, a budget, a seed and a paper, prints that paper, or else the least that will do.
paper_for() {
  "$PROGRAM" --symmetry "$1" --steps "$2" --seed "$3" --paper "$4" --out trial 2>&1 > /dev/null |
    sed -n 's/.*paper of at least \([0-9]*\) mm.*/\1/p' | grep . || echo "$4"
}

status=0
for seed in $(seq "${1:-0}" "${2:-49}"); do
  slack=$((seed % 10))
  for options in "4 $((6 + slack))" "6 $((5 + slack))" "12 $((7 + slack))"; do
    other=$(paper_for $options "$seed" $((seed % 2 ? 100 : 100 + seed * 37 % 321)))
    for paper in 210 "$other"; do
      for script in follow.py follow_arcs.py; do
        python3 "$tests/$script" $options "$seed" "$paper" > log 2>&1 || { cat log; status=1; }
      done
    done
  done
done
exit $status
