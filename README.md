# Keep Every Hoop Up

A drafting duel against the computer, played a line at a time in a terminal.

Fourteen hoops hang on a rack. Each has its **applause**, and a **limit**: the most beats that may
pass from one push to the next. On your turn, keep one hoop and toss a cheaper one to your rival.
When you each hold six, you both write a repeating routine with one push on each beat, and the two
acts are played out side by side. A hoop that stays up earns its applause, and one that falls costs
you as much, so a gift with the wrong limit can wreck an act.

## Playing

    stet build
    tmp/main

| Type | To |
|-|-|
| `C H` | keep hoop C and toss hoop H, in the draft |
| `pass` | let your rival open the draft |
| `C H C J` | rehearse that routine, after the draft, and see what would fall |
| `go` | perform the routine that you last rehearsed |
| `hint` | get a suggested move, or after the draft, the score to aim for |
| `solve` | have the computer write your best routine |
| `look`, `help`, `quit` | see the hoops, see the rules, or leave |

`--seed N` replays a deal. `--rival` chooses who drafts against you: the `rookie`, the `pro` (the
default) or the `star`, who drafts perfectly. All three write a best-scoring routine for their hoops.

The computer first chooses which hoops to keep up, by score alone, and then writes the shortest
routine for those. Another choice of hoops may score as much in fewer beats.

Here's a whole duel, lost by grabbing the dearest hoops:

    printf 'a n\nb m\ne k\nsolve\ngo\n' | tmp/main --seed 7

## How sure it is

**Proved**
- A hoop stays up exactly when no gap between its pushes exceeds its limit, including the gap where
  the routine repeats. Such a hoop is never left too long, however often the routine repeats. Any
  other falls on the first beat that it has waited too long.
- A rehearsal's headline says "Safe" exactly when that holds for every hoop that's rehearsed.
- The judge scores both performers by the same count, over every hoop that they hold, and names the
  one with the higher score as the winner.
- A turn is accepted exactly when the draft is still on, both hoops are on the rack and the tossed
  one is cheaper. It gives one to each performer and moves no other. A refused turn changes nothing.

**Checked on every call:** each routine that the computer's search finds is put through the proved
rule before it's used.

**Only tested**
- That the search finds a routine whenever there is one. This is tried for every set of up to six
  limits, against a model that follows every possible show.
- That the computer's routines score the most, and are the shortest for the hoops that they keep up.
- How well the rivals draft.
- Reading your lines, passing the right hoops and routines to the rehearsal and the judge, and all
  that's printed. The printed show is compared with a separate countdown for each hoop.
