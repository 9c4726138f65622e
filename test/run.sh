#!/bin/sh
# Plays the built program, $PROGRAM. It runs in an empty folder.
set -eu

# A keeper who changes nothing loses.
yes go | head -n 50 | "$PROGRAM" --seed 1 > out
grep -q '^YOU LOSE' out

# A whole season, won with two overhauls of Agnes and one of Bertha.
printf '%s\n' 'fire bertha all' 'charge all' go go go \
  'repair agnes 22' 'fire diesel 21-8' go go \
  'fire diesel off' 'repair bertha 23' go go go go \
  'repair agnes 22' 'fire diesel 21-8' go go \
  'fire diesel 15-22' go go go | "$PROGRAM" --seed 12 > out
grep -q '^YOU WIN' out
grep -q '^Cuts in 0 of 336 hours' out

# This checksum pins the printed rows of all 336 hours of that season, which has no cuts. Renew it
# only when a change is meant to alter those rows, through the weather, the dice, the numbers, a
# rule or the log's layout. Compare the old rows with the new first, and say why in the commit.
test "$(grep '^[0-2][0-9] ' out | cksum)" = '3001746098 26880'

# Each day's printed energy adds up.
grep '^Energy' out | tr -d , | awk '$2 != $6 + $9 + $12 { bad = 1 } END { exit bad || NR != 14 }'

# So does each printed hour's: the wind and the machines give what's used, stored and lost.
grep '^[0-2][0-9] ' out |
  awk '$6 + $7 + $8 + $9 != $4 + $10 + $12 { bad = 1 } END { exit bad || NR != 336 }'

# The printed cash changes by just the printed sales and costs.
tr -d , < out | awk '
  BEGIN { cash = 40000 }
  /^Money/ { cash += $2 - $5 - $8 - $11 }
  /Cash: / { sub(/.*Cash: /, ""); shown++; if ($1 != cash) bad = 1 }
  END { exit bad || shown < 15 }'

# This one pins the 35 rows that lead up to another season's first cut, at 11:00 on day 2. Renew it
# on the same terms. A change to what happens during a cut should move neither checksum.
printf '%s\n' 'fire bertha 13-22' 'cut terraces' go go | "$PROGRAM" --seed 158 > out
test "$(grep '^[0-2][0-9] ' out | head -n 35 | cksum)" = '3983361825 2800'

# A very long line is one mistake, and the game goes on.
{ head -c 10000000 /dev/zero | tr '\0' x; printf '\nquit\n'; } | "$PROGRAM" > out
grep -q "^I don't follow" out
grep -q '^You hang up the keys' out

# So is a very long throttle.
{ printf 'throttle '; head -c 10000000 /dev/zero | tr '\0' 2; echo; } | "$PROGRAM" > out
grep -q '^Give the throttle in kW' out
