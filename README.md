# Keep Every Hoop Up

A drafting duel against the computer, played a line at a time in a terminal.

Fourteen hoops hang on a rack. Each has its **applause**, and a **limit**: the most beats that may
pass from one push to the next. On your turn, keep one hoop and toss a cheaper one to your rival.
When you each hold six, you both write a repeating routine with one push on each beat, and the two
acts are played out side by side. A hoop that stays up earns its applause, and one that falls costs
you as much, so a gift with the wrong limit can wreck an act.

## Playing

    stet build
    tmp/main

| Type | To |
|-|-|
| `C H` | keep hoop C and toss hoop H, in the draft |
| `pass` | let your rival open the draft |
| `C H C J` | rehearse that routine, after the draft, and see what would fall |
| `go` | perform the routine that you last rehearsed |
| `short` | perform it in a shorter show |
| `hint` | get a suggested move, or after the draft, the score to aim for |
| `solve` | have the computer write your best routine |
| `why` | review the finished draft, and see which choice cost you most |
| `undo` | take back your latest move or pass, and the rival's turns since |
| `next` | start the deal whose seed is one higher |
| `look`, `help`, `quit` | see the hoops, see the rules, or leave |

A move needs a space, a tab or a comma between its two letters, so a stray `hi` can't spend your
turn. A routine's letters may run together. If you mistype one, the routine that you rehearsed
before still stands, and the game names it.

A terminal limits a line to 4,095 characters, counting spaces, so a longer routine is cut there before
the game sees it. The rehearsal says how many beats it got. Piped input has no limit.

The game stays on after a show, so you can perform again, or `undo` and try another move. `why` gives
your lead after each turn, if from there on you both play perfectly, and a better move wherever
there was one. Opening or passing counts as a choice too, and `why` says if the other was better.

`short` ends the show once both routines have been played through, with the same scores as `go`. If a
hoop falls later than that, it runs on to the last fall, so you see every fall that's scored.

`--seed N` replays a deal. `--rival` chooses who drafts against you: the `rookie`, the `pro` (the
default) or the `star`, who drafts perfectly. All three write a best-scoring routine for their hoops.

The computer first chooses which hoops to keep up, by score alone, and then writes the shortest
routine for those. Another choice of hoops may score as much in fewer beats.

Here's a whole duel, lost by grabbing the dearest hoops, and its review:

    printf 'a n\nb m\ne k\nsolve\ngo\nwhy\n' | tmp/main --seed 7

## How sure it is

The steps from your typing to the proved rules, and from their answers to the screen, are mostly only
tested, as listed at the end.

**Proved**, for every deal and for routines of any length
- A hoop stays up exactly when no gap between its pushes exceeds its limit, including the gap where
  the routine repeats. Such a hoop is never left too long, however often the routine repeats. Any
  other falls on the first beat that it has waited too long.
- After the draft, a routine is rehearsed exactly when it names only your hoops. Its headline says
  "Safe" exactly when every hoop that you hold stays up.
- The judge scores both performers by the same count, over every hoop that they hold, and the one with
  the higher score is announced as the winner. Any show, full or short, is long enough to reach every
  fall.
- `short` prints the same lines as `go`, except that it may leave out the last beats, so its scores
  and winner are the same. It ends when both routines have been played through, or on the last fall
  if that's later.
- Your move is accepted exactly when the draft is still on, you typed its two letters apart, both
  hoops are on the rack and the tossed one is cheaper. It gives one to each performer and moves no
  other. You never move for the rival, and only `undo` and `next` take a hoop out of a hand.
- Apart from `pass`, `undo` and `next`, no line moves a hoop unless it has a space, a tab or a comma
  between its letters.
- A refused move, routine, `pass`, `solve` or `undo` changes nothing, and nor does an unreadable line.
- "That gift clashes!" comes exactly when some routine could keep all of your hoops up before the
  gift, and none can after it. "No routine scores more" comes exactly when none does.
- `go` and `short` perform the routine that you last rehearsed, and only if no hoop has moved since.
  After a rehearsal, the reply to a refused routine or an unreadable line ends by naming the routine
  that `go` would perform.
- `go`, `short`, `why`, `hint`, `look` and `help` change nothing, and no line but `quit` ends the game.
- Every lead that `why` gives is exact: from that point in the draft you can force that much, however
  the rival drafts and performs, and no more. Putting the lead into words is only tested.
- `why` says that opening or passing was N better exactly when that choice, on the same deal, starts
  you higher, and N is exactly how much higher.
- `why` says "You drafted perfectly." exactly when neither your choice to open or pass nor any of your
  turns lowered the lead that you could force.
- `undo` leaves the duel exactly as it was before your latest move or pass, whatever you asked,
  rehearsed or performed in between.
- `next` is exactly a fresh start on the next seed, so nothing carries over. That the game remembers
  which seed you're on is only tested.
- A routine that the computer writes, for the rival or for you, pushes only that performer's hoops,
  and no routine scores more with them. No shorter routine keeps the same hoops up.
- The star drafts perfectly: on each of its turns, any lead that it could force before its move,
  however you draft and perform, it can still force after it.

**Checked on every call:** each routine that the computer's search finds is put through the proved
rule for falls before it's used, and the program would stop at one that failed. It's this check that
makes the computer's own routines safe. The program would also stop at a deal that wasn't 14 hoops in
order of applause, or at a lead too large for 14 hoops to give.

**Only tested**
- That the computer always answers. The proofs cover the answers that it gives, and don't rule out a
  crash or an endless search. The searches are run on every set of up to six limits.
- The better moves that `why` names, how much better they were, and which choice was your costliest.
  Whole reviews are compared with a model that tries both openers and every move.
- That `why` answers within two seconds. The slowest deals found take 0.8 to 1.7 seconds.
- Dealing, the order of the turns, that `pass` lets the rival open, and how well the rookie and the
  pro draft.
- Reading your options, and which command or hoops a line names.
- That the game uses the proved rules where it should: that a move or a routine that you type reaches
  its rule, that typing `solve` gets you the computer's routine, and that each message reaches the
  screen.
- The rest of what's printed: the board, the hints, the reasons for a refusal or a fall, routines and
  scores as they're shown, and the show's rows and pace. Tests follow whole duels from the printed
  lines, and compare the printed show with a separate countdown for each hoop.
