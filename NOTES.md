# Notes

## Open questions about the spec
None.

## Rules that must always hold
1. My hoop scores exactly when no gap between its pushes exceeds its limit, including the gap where
   the routine repeats.
2. A routine that the computer calls safe never drops a hoop, however long it's repeated.
3. My rival and I are judged by the same count, on every hoop that we took or were handed.
4. Each turn keeps one hoop from the rack and tosses a cheaper one from the rack to the other
   performer. No other hoop moves, and a refused turn changes nothing. Apart from `undo` and `next`,
   no line takes a hoop out of a hand.
5. The show that I watch is the one that's scored: a hoop falls on the first beat that it has waited
   too long.
6. When the computer says that no routine can do something, none can.
7. I only ever keep and toss hoops by typing their two letters apart, with a space, a tab or a comma
   between them.
8. A refused line changes nothing: not the rack, the hands, the turn or my rehearsed routine.
9. Whenever a refusal names a routine, that's the one that `go` then performs.
10. Every lead that `why` gives is exact: from there I can force that much, and no more.
11. After `undo`, the duel goes on exactly as if I had never made that move.
12. `go` and `short` only perform a routine that I rehearsed since my hand last changed.
13. `short` gives the same scores and the same winner as `go`.
14. A fall is never scored unseen, so `short` runs on to the last fall.
15. `why` says "You drafted perfectly." exactly when none of my choices gave anything away, counting
    whether I opened or passed.
16. When `why` says that opening or passing was N better, making that choice on the same deal starts
    me exactly N higher.

## Other rules
- The opener takes turns 1, 4 and 5, and the other performer takes 2, 3 and 6. Two hoops are left.
- In the draft, two hoops that aren't apart are refused for that, ahead of any other reason. A
  carriage return or a form feed doesn't set them apart. A routine's letters may run together.
- "Cheaper" means strictly less applause.
- Applause runs from 1 to 20, and no two hoops in a deal have the same. Limits run from 2 to 9.
- Every hoop is set spinning just before beat 1. A push can't lift a hoop that has fallen.
- A routine names only your own hoops, has no rests, and may be of any length. It may leave a hoop
  out, and that hoop then falls.
- Once you've rehearsed a routine, your own or `solve`'s, a typo leaves it standing. The refusal of a
  hoop that isn't yours, or of a line that can't be read, is then followed by a line that names it.
- `go`'s show lasts until every hoop has been tried by the gap where its routine repeats.
- `short`'s show ends when both routines have been played through once, or on the last fall of either
  performer if that's later. The shorter routine repeats until then. Every line is one that `go`
  prints, and nothing marks the cut. With no routine rehearsed, it replies as `go` does. No prompt
  mentions it.
- On a terminal, any show unfolds a line at a time, in at most about 15 seconds.
- The board says "about" what share of the beats a hand needs. The number is rounded up, so it's over
  100% exactly when there aren't enough beats. A hand at or under 100% may still have no safe routine.
- A fallen hoop costs its applause.
- Where several choices of hoops score the same, `hint`, `solve` and the rival give up the dearest
  hoop that they can, then the next dearest, even if another choice has a shorter routine.
- Equal scores are a tie, and a score can be negative.
- The same seed, rival and moves give the same duel, whether or not you ask for hints.
- After a show, everything is as it was just before it, including the rehearsed routine.
- `why` reviews a finished draft, before or after a show, within two seconds. It changes nothing.
- A lead is your final score less the rival's, if from there on you both draft perfectly and perform
  best-scoring routines, whichever rival you chose and whatever you rehearsed. `why` gives the lead
  before turn 1, with whoever really opened, and after each turn. A pass gets no line.
- Opening or passing is a choice of yours, made before turn 1. It gives away the starting lead that
  the other choice gives, less the one that you got. If that's more than zero, `why`'s first line adds
  "Opening was N better." or "Passing was N better." Turn 1 is compared only with other moves.
- For a turn that gave something away, `why` names its performer's best move and the difference. Among
  equal moves, that's the earliest letter to keep, then the earliest to toss.
- `why` ends with whichever gave away most, of your choice to open or pass and your three turns, or
  says that you drafted perfectly. The earliest wins a tie, so that choice goes ahead of any turn.
- `undo` takes back your latest move or your pass, with the rival's turns since, and forgets your
  rehearsed routine. It works at any time, and can be repeated back to the start of the deal.
- `next`, at any time, is a fresh start on the seed that's one higher, against the same rival. After
  the largest seed, 9223372036854775807, comes 0. Nothing carries over, not even a move to undo.
- Only `quit` or the end of the input leaves. They're the same, and both exit with 0.
