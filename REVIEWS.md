# Reviews

## 2027-01-09, at 3dab083: no bug found

**Tried**
- 2,000 duels through the built program, against all three rivals, with and without `pass`, compared
  with a model written apart from it. Clash warnings, shares of the beats, the routine's hint, best
  scores, ties between choices, reasons for falls, each row of `go` and `short`, and every line of
  `why` agreed. So did a move replayed after `undo`, and `next` with a fresh start.
- The search for a shortest routine, on all 299,592 lists of up to six limits, in every order. Each
  length matched the model's. The slowest took 0.25 s, for 42 beats.
- Odd lines (NUL, bad UTF-8, a byte-order mark, CR, form feed, stray commas), 15,000 random lines,
  the smallest and largest seeds, bad options, closed input, and the game's output as its input.
- A routine of 3,000,002 beats, with a typo, `go` and `short`: 5 s and 290 MB.
- On a terminal: `go`, `short`, typing ahead and Ctrl-D. A show of 3,000 beats took 15 s.

**For the owner to decide.** None of these is a bug.
1. `short` can run past the end that its ticket gives, to show a late fall. This is the open question
   in NOTES.md, and its example does show 8 beats, not 6.
2. `hint` and `solve` can point to a much longer routine than the best score needs. With
   `--seed 3490`, after `h l`, `c f` and `e i`, `hint` says to give up G and write 18 beats for 35.
   `cgecgk` scores 35 in 6. In 8% of 4,000 random drafts, a shorter routine scored as much. It's
   documented, but it makes the puzzle harder and `short` longer.
3. `why` has little room under its two seconds. Over 4,000 more deals, half took under 0.12 s, but
   `--seed 21540 --rival rookie`, after `h l`, `j n` and `b d`, took 0.9 to 1.6 s. The deal in
   test/run.sh took 1.1 to 1.4 s. A slower machine could miss the limit, and fail that test.

**What's called proved.** In a scratch copy, all 147 claims still held with two slips put in: typing
`solve` rehearsed a one-beat routine, and a duel forgot its seed, so `next` always gave deal 1. The
real program does neither, and has tests for both. README.md now names them as only tested.

## 2027-01-09, at d239ba2: no bug found

This one looked where the review above didn't. It didn't check again what README.md calls proved.

**Tried**, all through the built program
- 150 sessions of 80 mixed lines, with 1,414 undos, 589 shows and 89 new deals. Every reply matched a
  fresh game that was given only the moves and the routine that still stood.
- 300 duels against builds from before each of the last three tickets. The deals, the rival's moves
  and the replies differed only as the tickets asked, and the star's opening is no slower.
- Taking `why`'s advice by `undo`, on 240 deals. It always led to "You drafted perfectly.", and to
  exactly the starting lead against the star, or at least that against the others. The star never
  gave anything away.
- The rivals' strength, in 2,700 duels. Following `hint` and then `solve` won 88% against the rookie,
  46% against the pro and 14% against the star.
- `why` on the two slowest known deals, with and without `pass`, in 364 drafts that included every
  opening move of mine. None took over 0.9 s of processor time.
- On a terminal: Ctrl-C, Ctrl-S, a resize, and being stopped and resumed in a show; a hangup, arrow
  keys, and Ctrl-D in mid-line. Also input that's non-blocking, a folder, or without its last newline,
  and output to a full disk. Memory stayed at 14 MB over 3,000 uses of `next`.

**For the owner to decide.** None of these is a bug.
1. The open question about `short` comes up often. In 374 of 1,000 duels against the pro, played by
   `hint` and `solve`, it ran past its ticket's cut to show a late fall, by at most 4 beats.
2. `why` never blames a `pass`, though the opener could force a win in 210 of 240 deals. With
   `--seed 7 --rival star`, after `pass`, `c j`, `h k` and `e m`, I lose by 1 and read "You drafted
   perfectly." Without the pass, I start 1 ahead. The ticket asks for this ("A pass gets no line"),
   but it also asks to be shown what lost the duel.
3. On a terminal, a pasted routine of 6,000 beats was rehearsed as its first 4,095. That's the
   terminal's limit on a line, and the reply does give the length. Through a pipe, there's no limit.
