#!/bin/sh
# Plays the built program, $PROGRAM, in an empty folder.
set -eu

expect_text() {
  grep -qF -- "$1" out || { echo "expected '$1', but got: $(tail -n 20 out)"; exit 1; }
}

# Offers every pair of hoops in turn. The duel refuses the rest, so this finishes any draft.
draft() {
  for keep in a b c d e f g h i j k l m n; do
    for toss in a b c d e f g h i j k l m n; do echo "$keep $toss"; done
  done
}

"$PROGRAM" --help > out
expect_text usage

printf 'a n\nb m\ne k\nabdabe\nsolve\ngo\n' | "$PROGRAM" --seed 7 > out
expect_text 'D (limit 4) falls on beat 7: it waits too long after beat 3, as the routine repeats.'
expect_text 'Your rival wins, 50 to 30.'

# The star's opening move is the longest search.
for seed in 1 2 3; do
  { echo pass; draft; echo solve; echo go; } | "$PROGRAM" --seed "$seed" --rival star > out
  expect_text 'No routine scores more with your hoops.'
done

# A routine has no length limit. In this one, A falls only where the routine repeats.
{
  printf 'a n\nb m\ne k\n'
  awk 'BEGIN { for (i = 0; i < 100000; i++) printf "ba"; print "bb" }'
  echo bac
  echo go
} | "$PROGRAM" --seed 7 > out
expect_text 'A (limit 3) falls on beat 200003'
expect_text 'B A B B (200,002 beats), or rehearse another.'
grep -q '^200003 .* X .*You drop A!$' out || { echo "the show doesn't reach A's fall"; exit 1; }
expect_text 'Your rival wins, 50 to -44.'
