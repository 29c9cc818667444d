#!/bin/sh
# Plays the built program, $PROGRAM, in an empty folder.
set -eu

expect_text() {
  grep -qF -- "$1" out || { echo "expected '$1', but got: $(tail -n 20 out)"; exit 1; }
}

# Offers every pair of hoops in turn. The duel refuses the rest, so this finishes any draft.
draft() {
  for keep in a b c d e f g h i j k l m n; do
    for toss in a b c d e f g h i j k l m n; do echo "$keep $toss"; done
  done
}

"$PROGRAM" --help > out
expect_text usage

printf 'a n\nb m\ne k\nabdabe\nsolve\ngo\n' | "$PROGRAM" --seed 7 > out
expect_text 'D (limit 4) falls on beat 7: it waits too long after beat 3, as the routine repeats.'
expect_text 'Your rival wins, 50 to 30.'

# The star's opening move is the longest search.
for seed in 1 2 3; do
  { echo pass; draft; echo solve; echo go; } | "$PROGRAM" --seed "$seed" --rival star > out
  expect_text 'No routine scores more with your hoops.'
done

# A routine has no length limit. In this one, A falls only where the routine repeats.
for show in go short; do
  {
    printf 'a n\nb m\ne k\n'
    awk 'BEGIN { for (i = 0; i < 100000; i++) printf "ba"; print "bb" }'
    echo bac
    echo "$show"
  } | "$PROGRAM" --seed 7 > out
  expect_text 'A (limit 3) falls on beat 200003'
  expect_text 'B A B B (200,002 beats), or rehearse another.'
  grep -q '^200003 .* X .*You drop A!$' out || { echo "$show doesn't reach A's fall"; exit 1; }
  expect_text 'Your rival wins, 50 to -44.'
done
if grep -q '^200004 ' out; then echo "short goes on after the last fall"; exit 1; fi

# Of 15,000 deals that were timed, this is among the slowest to review. It gets two seconds of
# processor time, so that a busy machine doesn't count against it.
printf 'pass\nc f\nb i\ng m\nwhy\n' | (ulimit -t 2; "$PROGRAM" --seed 6113 --rival rookie) > out
expect_text "3. You kept B and tossed I: you're 22 behind. D M was 21 better."
expect_text 'Your costliest turn was turn 3.'

# There's no limit on trying again.
{
  printf 'a n\nb m\n'
  awk 'BEGIN { for (i = 0; i < 1000; i++) print "f k\nabf\ngo\nundo" }'
  printf 'e k\nwhy\nnext\n'
} | "$PROGRAM" --seed 7 > out
[ "$(grep -c '^Your rival wins, 52 to 26\.$' out)" = 1000 ] || { echo "a retry differed"; exit 1; }
expect_text "5. You kept E and tossed K: you're 20 behind. F K was 6 better."
expect_text 'KEEP EVERY HOOP UP: deal 8, against the pro'
