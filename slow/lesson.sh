#!/bin/sh
# Compares whole lesson-sized runs with the plain version. PROGRAM is the path of the built program.
set -eu

for options in "" "--seed 2 --accidents 1" "--seed 3 --accidents 20 --turnover 10"; do
  fast=$("$PROGRAM" history $options)
  plain=$("$PROGRAM" history $options --plain)
  [ "$fast" = "$plain" ] || { echo "the versions differ for: history $options"; exit 1; }
done
