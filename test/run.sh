#!/bin/sh
# Runs the built program, whose vector instructions the other tests only imitate.
set -eu

# Fails unless the fast and the plain version print the same.
expect_agreement() {
  "$PROGRAM" "$@" > fast
  "$PROGRAM" "$@" --plain > plain
  diff plain fast
}

# A lesson-sized run has the same history on every machine. This checksum is that of
# `history --plain`, which takes too long to run here in full. slow/lesson.sh does that.
[ "$("$PROGRAM" history | cksum)" = "2547677985 10605" ]
for cores in 1 3; do
  [ "$(STET_CORES=$cores "$PROGRAM" history | cksum)" = "2547677985 10605" ]
done

expect_agreement history --generations 10

for accidents in 0 0.01 37.5 100; do
  expect_agreement history --goblins 83 --rounds 300 --generations 4 --accidents $accidents --seed 9
done

# So has a large village, which gives each core several parts. This is `--plain`'s checksum too,
# of all that follows the heading.
[ "$("$PROGRAM" standings 2 --goblins 3000 | tail -n +4 | cksum)" = "3741311705 91202" ]

# The replays of a goblin's matches add up to what the vectors counted, in a large village too.
"$PROGRAM" matches 3 2500 --goblins 5000 > matches
tail -n 1 matches | grep -qE '^These add up to ([0-9]+), and the village counted \1\.$'
