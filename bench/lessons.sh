#!/bin/bash
# Times each built program that's named on a class's lessons, with a file for each student. Builds
# that give the same answers print the same checksum.
set -eu

here=$(dirname "$0")
work=$(mktemp -d)
trap 'rm -r "$work"' EXIT
awk -v work="$work" '/^goblin/ { file = sprintf("%s/%02d.txt", work, ++n) } n { print > file }' \
  "$here/class.txt"
files=("$here/../src/starters.txt" "$work"/*.txt)

for program in "$@"; do
  echo "$program"
  TIMEFORMAT="  300 lessons: %R s"
  time for accidents in 1 5 20; do
    for seed in {1..100}; do
      "$program" run "${files[@]}" --accidents $accidents --seed $seed
    done
  done > "$work/charts"

  env time -f "  one lesson: %M KB" "$program" run "${files[@]}" > /dev/null
  env time -f "  3,000 goblins: %e s, %M KB" \
    "$program" run "${files[@]}" --goblins 3000 >> "$work/charts"
  # The headings name the temporary files, which differ each time.
  echo "  checksum: $(grep -v '^Personalities: ' "$work/charts" | cksum)"
done 2>&1
