#!/bin/sh
# Runs the built program, whose vector instructions the other tests only imitate.
set -eu

# Fails unless the fast and the plain version print the same.
expect_agreement() {
  "$PROGRAM" "$@" > fast
  "$PROGRAM" "$@" --plain > plain
  diff plain fast
}

# A lesson-sized run.
expect_agreement history
[ "$(wc -l < fast)" -eq 101 ]

for accidents in 0 0.01 37.5 100; do
  expect_agreement history --goblins 83 --rounds 300 --generations 4 --accidents $accidents --seed 9
done
