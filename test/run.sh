#!/bin/sh
# Runs the built program, whose vector instructions the other tests only imitate.
set -eu

# Fails unless the fast and the plain version print the same.
expect_agreement() {
  "$PROGRAM" "$@" > fast
  "$PROGRAM" "$@" --plain > plain
  diff plain fast
}

# A lesson-sized run has the same history on every machine. This checksum is that of
# `history --plain`, which takes too long to run here in full. slow/lesson.sh does that.
[ "$("$PROGRAM" history | cksum)" = "2547677985 10605" ]
for cores in 1 3; do
  [ "$(STET_CORES=$cores "$PROGRAM" history | cksum)" = "2547677985 10605" ]
done

expect_agreement history --generations 10

for accidents in 0 0.01 37.5 100; do
  expect_agreement history --goblins 83 --rounds 300 --generations 4 --accidents $accidents --seed 9
done

# So has a large village, which gives each core several parts. This is `--plain`'s checksum too,
# of all that follows the heading.
[ "$("$PROGRAM" standings 2 --goblins 3000 | tail -n +4 | cksum)" = "3741311705 91202" ]

# The replays of a goblin's matches add up to what the vectors counted, in a large village too.
"$PROGRAM" matches 3 2500 --goblins 5000 > matches
tail -n 1 matches | grep -qE '^These add up to ([0-9]+), and the village counted \1\.$'

# A contest of lesson-sized villages.
"$PROGRAM" contest 3 > contest
diff - contest <<'END'
200 goblins, 100 rounds a match, 5% accidents, 3% turnover, seed 1
Personalities: the starters

3 villages of 100 generations

Seed  Trust  Winner
   1  53.9%  Patience
   2  33.1%  Wary
   3  39.7%  Wary

Trust ended high in 0, mixed in 1 and low in 2.

Place  Personality  Points  Wins  Survived  Began  Ended  Lasted
    1  Wary             46     2         3     22  60-88     100
    2  Trickster        40     0         3     22  43-73     100
    3  Patience         38     1         3     22  17-75     100
    4  Copycat          32     0         3     22     22     100
    5  Switcher         24     0         0     22      0   50-55
    6  Sneak            18     0         0     22      0      21
    7  Grudge           12     0         0     22      0      20
    8  Grabber           6     0         0     23      0      15
    9  Sunny             0     0         0     23      0       4

Some began with an extra goblin. For an even start, use --goblins 207.
END

expect_agreement contest 5 --goblins 83 --rounds 30 --generations 10 --turnover 20

# In a long contest, the last village is still its seed's history, and the points still add up: each
# village has 36 pairs, who share 2 each.
small="--goblins 12 --rounds 5 --generations 3 --turnover 30"
"$PROGRAM" contest 50000 $small > contest
trust=$("$PROGRAM" history $small --seed 50000 | awk 'END { print $2 }')
[ "$(awk '$1 == 50000 { print $2 }' contest)" = "$trust" ]
[ "$(grep -A 9 '^Place' contest | awk '{ total += $3 } END { print total }')" = 3600000 ]

# In a lesson, and in a large village, --with-starters is like naming the saved starters first.
"$PROGRAM" starters > starters.txt
printf 'goblin Mine\n  at first: cheat\n  if they cheated: cheat\n  otherwise: share\n' > mine.txt
for size in "" "--goblins 3000 --generations 5"; do
  "$PROGRAM" history starters.txt mine.txt $size > saved
  "$PROGRAM" history mine.txt --with-starters $size > joined
  diff saved joined
done
