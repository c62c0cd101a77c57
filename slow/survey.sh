#!/bin/sh
# Follows many lessons from full searches, to find what goes wrong in one of hundreds.
# From the project's top: stet build && slow/survey.sh [FIRST_SEED LAST_SEED]
set -eu

export PROGRAM="${PROGRAM:-$PWD/tmp/main}"
tests="$PWD/test"
folder=$(mktemp -d)
trap 'rm -r "$folder"' EXIT
cd "$folder"

status=0
for seed in $(seq "${1:-0}" "${2:-49}"); do
  slack=$((seed % 10))
  for options in "4 $((6 + slack))" "6 $((5 + slack))" "12 $((7 + slack))"; do
    for script in follow.py follow_arcs.py; do
      python3 "$tests/$script" $options "$seed" > log 2>&1 || { cat log; status=1; }
    done
  done
done
exit $status
