#!/bin/sh
# Plays the built program, $PROGRAM. It runs in an empty folder.
set -eu
here=$(dirname "$0")

"$PROGRAM" --help | grep -q usage

# A whole game that's won, and one that's lost.
"$PROGRAM" --seed 1 < "$here/winning-orders.txt" > won
tail -n 1 won | grep -qxF 'The sea rose 0.53 m, and 57 of 60 homes still stand. You win.'
echo 'next 30' | "$PROGRAM" --seed 1 > lost
tail -n 1 lost | grep -q 'You lose'

# Bytes that aren't text, a very long line and a last line with no newline are all answered.
{
  printf '\377\000\n'
  printf 'cut '
  yes 'abc1-20' | head -n 100000 | tr '\n' ' '
  printf '\nnext'
} | "$PROGRAM" --seed 1 > odd
grep -qF "That isn't a command" odd
grep -qF 'Cut A1-3 A5-6 B6 B8 C2, for 50 loads of wood.' odd
grep -qF '== Year 1:' odd

# Each of many orders looks ahead for all the seedlings that a first year can pay for.
for _ in $(seq 200); do
  printf 'cut ABC1-20\nplant apple ABC1-20\nplant red ABC1-20\nundo\n'
done | "$PROGRAM" --seed 1 > crowded
test "$(grep -cxF "Seedlings may be too dry on B4 by the year's end." crowded)" -eq 200
