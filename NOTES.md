# Notes

## Rules that must always hold
1. My hoop scores exactly when no gap between its pushes exceeds its limit, including the gap where
   the routine repeats.
2. A routine that the computer calls safe never drops a hoop, however long it's repeated. When the
   computer says that no routine can do something, none can.
3. My rival and I are judged by the same count, on every hoop that we took or were handed.
4. Each turn keeps one hoop from the rack and tosses a cheaper one from the rack to the other
   performer. No other hoop moves, and only `undo` and `next` take a hoop out of a hand. A refused
   line changes nothing: not the rack, the hands, the turn or my rehearsed routine.
5. I only ever keep and toss hoops by typing their two letters apart, with a space, a tab or a comma
   between them.
6. The show that I watch is the one that's scored: a hoop falls on the first beat that it has waited
   too long, and no fall is scored unseen. So `short` runs on to the last fall, and gives the same
   scores and the same winner as `go`.
7. `go` and `short` only perform a routine that I rehearsed since my hand last changed. Whenever a
   refusal names a routine, that's the one that `go` then performs.
8. Every lead that `why` gives is exact: from there I can force that much, and no more. When it says
   that opening or passing was N better, that choice on the same deal starts me exactly N higher.
9. `why` says "You drafted perfectly." exactly when none of my choices gave anything away, counting
   whether I opened or passed.
10. After `undo`, the duel goes on exactly as if I had never made that move.

## Other rules
**The deal and the draft**
- Applause runs from 1 to 20, and no two hoops in a deal have the same. Limits run from 2 to 9.
- The opener takes turns 1, 4 and 5, and the other performer takes 2, 3 and 6.
- Two hoops that aren't apart are refused for that, ahead of any other reason. A carriage return or a
  form feed doesn't set them apart.
- The board says "about" what share of the beats a hand needs. The number is rounded up, so it's over
  100% exactly when there aren't enough beats. A hand at or under 100% may still have no safe routine.
- The same seed, rival and moves give the same duel, whether or not you ask for hints.

**Routines and shows**
- A routine has no rests. It may leave a hoop out, and that hoop then falls.
- Every hoop is set spinning just before beat 1. A push can't lift a hoop that has fallen.
- Where several choices of hoops score the same, `hint`, `solve` and the rival give up the dearest
  hoop that they can, then the next dearest.
- `go`'s show lasts until every hoop has been tried by the gap where its routine repeats.
- In `short`'s show, the shorter routine repeats until the end, and nothing marks the cut. With no
  routine rehearsed, `short` replies as `go` does.
- On a terminal, any show unfolds a line at a time, in at most about 15 seconds.
- Equal scores are a tie, and a score can be negative.

**The review**
- A lead is your final score less the rival's, if from there on you both draft perfectly and perform
  best-scoring routines, whichever rival you chose and whatever you rehearsed. `why` starts with the
  lead before turn 1, with whoever really opened.
- For a turn that gave something away, `why` names its performer's best move and the difference. Among
  equal moves, that's the earliest letter to keep, then the earliest to toss.
- Of two choices that cost you the same, `why` calls the earlier one your costliest. Opening or
  passing comes before any turn.

**Going back, going on and leaving**
- `undo` forgets your rehearsed routine. It works at any time, and can be repeated back to the start
  of the deal.
- `next` works at any time, and keeps the same rival. After the largest seed, 9223372036854775807,
  comes 0.
- Only `quit` or the end of the input leaves. They're the same, and both exit with 0.
