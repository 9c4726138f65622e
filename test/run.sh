#!/bin/sh
# Plays the built program, $PROGRAM. It runs in an empty folder.
set -eu

# A keeper who changes nothing loses.
yes go | head -n 50 | "$PROGRAM" --seed 1 > out
grep -q '^YOU LOSE' out

# A very long line is one mistake, and the game goes on.
{ head -c 10000000 /dev/zero | tr '\0' x; printf '\nquit\n'; } | "$PROGRAM" > out
grep -q "^I don't follow" out
grep -q '^You hang up the keys' out
