#!/bin/sh
# Plays the built program, $PROGRAM. It runs in an empty folder.
set -eu
here=$(dirname "$0")

"$PROGRAM" --help | grep -q usage

# A whole game that's won, and one that's lost.
"$PROGRAM" --seed 1 < "$here/winning-orders.txt" > won
tail -n 1 won | grep -qxF 'The sea rose 0.53 m, and 57 of 60 homes still stand. You win.'
echo 'next 30' | "$PROGRAM" --seed 1 > lost
tail -n 1 lost | grep -q 'You lose'

# A game can be won with orders in only every third year.
"$PROGRAM" --seed 4 < "$here/every-third-year-orders.txt" > won
tail -n 1 won | grep -qxF 'The sea rose 0.53 m, and 46 of 60 homes still stand. You win.'

# Bytes that aren't text, a very long line and a last line with no newline are all answered.
{
  printf '\377\000\n'
  printf 'cut '
  yes 'abc1-20' | head -n 100000 | tr '\n' ' '
  printf '\nnext'
} | "$PROGRAM" --seed 1 > odd
grep -qF "That isn't a command" odd
grep -qF 'Cut A1-3 A5-6 B6 B8 C2, for 50 loads of wood.' odd
grep -qF '== Year 1:' odd

# Each of many orders looks ahead for all the seedlings that a first year can pay for.
for _ in $(seq 200); do
  printf 'cut ABC1-20\nplant apple ABC1-20\nplant red ABC1-20\nundo\n'
done | "$PROGRAM" --seed 1 > crowded
test "$(grep -cxF "Seedlings may be too dry on B4 by the year's end." crowded)" -eq 200

# In a great storm's year, each order and each forecast looks ahead to the storm too.
{
  echo 'next 9'
  for _ in $(seq 200); do
    printf 'cut ABC1-20\nplant apple ABC20-1\nstorm\nundo\n'
  done
} | "$PROGRAM" --seed 1 > stormy
test "$(grep -cF 'The great storm will tear out' stormy)" -eq 200
test "$(grep -cF 'came after the leanest river:' stormy)" -eq 200

# Each coast can be played to its end, and no other starts a game.
for coast in delta ponds dam; do
  echo 'next 30' | "$PROGRAM" --seed 1 --coast "$coast" > lost
  head -n 1 lost | grep -qF "(seed 1, $coast)"
  tail -n 1 lost | grep -q 'You lose'
done
code=0
"$PROGRAM" --coast reef < /dev/null > reef 2> error || code=$?
test "$code" -eq 2
test ! -s reef
grep -qF 'bay, delta, ponds, dam' error

# Many sluices each look ahead for a shore full of seedlings, and undo puts all of their mud back.
{
  echo 'next 5'
  for _ in $(seq 100); do
    printf 'cut ABC1-20\nplant apple ABC1-20\nsluice\nsluice\nundo\n'
  done
  echo next
} | "$PROGRAM" --seed 1 --coast dam > sluiced
test "$(grep -cxF 'Opened the sluice for 500 units, for 4 days. The dam holds 4000.' sluiced)" -eq 100
grep -qF 'and it now holds 6000.' sluiced

# Many undos each look ahead for a shore full of seedlings. A very long one takes back every plot,
# even the cuts whose wood was spent, and leaves nothing for a second one.
{
  printf 'cut ABC1-20\nfence C8\nplant apple ABC1-20\nplant red ABC1-20\n'
  for _ in $(seq 200); do
    printf 'undo C8\nfence C8\n'
  done
  printf 'undo '
  yes 'abc1-20' | head -n 100000 | tr '\n' ' '
  printf '\nundo ABC1-20\n'
} | "$PROGRAM" --seed 1 > regretted
test "$(grep -cxF "Took back this year's work on C8." regretted)" -eq 200
test "$(grep -cF 'the wood cut there is already spent.' regretted)" -eq 0
tail -n 2 regretted | grep -qF 'Not A1-20 B1-20 C1-20: nothing planted, fenced or cut there'
tail -n 1 regretted | grep -qF 'labor 12 | wood 0 |'
