# Keep Every Hoop Up

This is a drafting duel against the computer, played a line at a time in a terminal.

Fourteen hoops hang on a rack. Each has its **applause**, and a **limit**: the most beats that may
pass from one push to the next. You and your rival draft six each, and then you each write a
repeating routine with one push on each beat. A hoop that stays up earns its applause, and one that
falls costs you as much. The higher score wins.

## Playing a duel

Run `stet build`, and then `tmp/main`. Add `--seed N` to replay a deal. Add `--rival rookie` for an
easier rival than the usual `pro`, or `--rival star` for one who drafts perfectly. All three write a
best-scoring routine for their hoops.

1. **Draft.** On your turn, type `C H` to keep hoop C and toss the cheaper hoop H to your rival. Put
   a space, a tab or a comma between the letters. A gift with the wrong limit can wreck an act. You
   open the draft, unless you type `pass` first.
2. **Rehearse.** Type a routine of your own hoops, such as `C H C J` or `chcj`, to see what would
   fall. Try as many as you like. If you mistype one, the one before still stands, and the game names
   it. A routine may be of any length, but a terminal cuts a typed line at 4,095 characters. Piped
   input has no limit.
3. **Perform.** Type `go` to see your latest routine and your rival's played side by side. `short`
   ends that show once both have been played through, or on the last fall if that's later.
4. **Review.** Once the draft is over, `why` gives your lead after each turn, if from there on you
   both play perfectly. It names a better move wherever there was one, and ends with the choice that
   cost you most. Opening or passing counts as a choice, and it says if the other was better.

A show or a review changes nothing, so you can perform again, or go back and try another move.

| Type | To |
|-|-|
| `hint` | get a suggested move, or after the draft, the score to aim for |
| `solve` | have the computer write your best routine, after the draft |
| `undo` | take back your latest move or pass, and the rival's turns since |
| `next` | start afresh on the deal whose seed is one higher |
| `look`, `help`, `quit` | see the hoops, see the rules, or leave |

The computer first chooses which hoops to keep up, by score alone, and then writes the shortest
routine for those. Another choice of hoops may score as much in fewer beats.

## An example

These commands play a whole duel, which is lost by grabbing the dearest hoops, and review it.

    stet build
    printf 'a n\nb m\ne k\nabd\nshort\nwhy\n' | tmp/main --seed 7

Here is some of what the game prints, with `...` where lines are left out.

    KEEP EVERY HOOP UP: deal 7, against the pro
    ...
    The rack       A   B   C   D   E   F   G   H   I   J   K   L   M   N
      applause    20  19  18  17  15  13  12  11   8   6   4   3   2   1
      limit        3   3   4   4   5   7   9   9   6   6   8   7   9   8
    ...
    You keep A (applause 20, limit 3) and toss N (applause 1, limit 8).
    Rival keeps C (applause 18, limit 4) and tosses D (applause 17, limit 4).
    ...
    Rehearsing A B D (3 beats).
    Not every hoop stays up. This would score 30.
    ...
     hoop    A  B  D  E  I  L  |   C  F  G  K  M  N
    limit    3  3  4  5  6  7  |   4  7  9  8  9  8
        1  >(A) 2  3  4  5  6  | >(C) 6  8  7  8  7
    ...
        5    2 (B) 2  X  1  2  |   3  4  7 (K) 4  3   You drop E!
    ...
    Your rival wins, 50 to 30.
    ...
    4. You kept B and tossed M: you're 14 behind. E F was 12 better.
    ...
    Your costliest turn was turn 4.

## How sure it is

**The main rules are proved,** for every deal and for routines of any length.
`stet prove --list-claims` gives the full list.
- A hoop stays up exactly when no gap between its pushes exceeds its limit, including the gap where
  the routine repeats. A rehearsal says "Safe" exactly when all of your hoops stay up.
- Both performers are scored by the same count, and the higher score wins. `go` and `short` perform
  the routine that you last rehearsed, last until every fall, and give the same result.
- Only legal moves are accepted, and a refused line changes nothing. `undo` leaves the duel exactly as
  it was before your latest move or pass.
- The computer writes a best-scoring routine for a hand. When it says that a gift clashes, no routine
  can keep all of your hoops up. The star drafts perfectly.
- The leads that `why` works out are exact, and it says "You drafted perfectly." exactly when none of
  your choices gave anything away.

**Some things are checked on every call.** The computer's routines are safe because each one that its
search finds is put through the proved rule for falls. The program would stop at one that failed, and
also at a malformed deal or an impossible lead.

**Other things are only tested,** often against slow, plain models.
- The proofs don't rule out a crash or an endless search, or show that `why` answers within its two
  seconds. The slowest known deals took about 0.6 seconds when they were last timed.
- Reading your options and lines is tested, and so is most of the way from a proved rule to the
  screen: the board, the hints, the wording of scores and leads, and the show's rows and pace.
- Tests also cover dealing, the order of the turns, that `pass` lets the rival open, which deal `next`
  starts, and that typing `solve` gets you the computer's routine.
- They check how well the rookie and the pro draft, and the better moves and the costliest choice
  that `why` names.

NOTES.md has the finer rules, and AGENTS.md has a map of the code.
