# Notes

## Open questions about the spec
- **What does a fallen hoop cost?** The spec says that it doesn't score, and that you must perform
  with everything you hold. If a fall were free, you could ignore a gift, and no gift could hurt. So
  a fallen hoop's applause is taken off your score.
- **What is "cheaper"?** It's read as strictly less applause.

## Rules that must always hold
1. My hoop scores exactly when no gap between its pushes exceeds its limit, including the gap where
   the routine repeats.
2. A routine that the computer calls safe never drops a hoop, however long it's repeated.
3. My rival and I are judged by the same count, on every hoop that we took or were handed.
4. Each turn keeps one hoop from the rack and tosses a cheaper one from the rack to the other
   performer. No other hoop moves, and a refused turn changes nothing.
5. The show that I watch is the one that's scored: a hoop falls on the first beat that it has waited
   too long.
6. When the computer says that no routine can do something, none can.
