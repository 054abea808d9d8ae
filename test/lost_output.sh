#!/bin/sh
# Runs the built program with output that can't be written.
set -eu

# Fails unless the program exited with 3, and said why and nothing else.
expect_reported() {
  code=$1
  [ "$code" = 3 ] && [ "$(wc -l < said)" -eq 1 ] &&
    grep -q '^goblins: the output is incomplete: .' said && return
  echo "$2 exited with $code, and said: $(cat said)"
  exit 1
}

expect_loss_reported() {
  code=0
  "$PROGRAM" "$@" > /dev/full 2> said || code=$?
  expect_reported $code "$* > /dev/full"

  code=0
  "$PROGRAM" "$@" >&- 2> said || code=$?
  expect_reported $code "$* >&-"
}

for help in --help -h help "run --help"; do
  expect_loss_reported $help
done

for command in run "contest 2" history "standings 1" "matches 1 1" "replay 1 1 2" starters; do
  expect_loss_reported $command --goblins 9
  expect_loss_reported $command --help
done
