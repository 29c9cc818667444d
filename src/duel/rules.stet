// The terms that the duel's claims are written in.
part of duel

// Your lines are only read when it isn't the rival's turn.
spec fn awaits_you(draft: Draft) -> Bool { draft.is_over() or draft.mover() == :you }

// The deal is the same, and each hoop that had been taken or handed over is still in that hand.
spec fn keeps_hands(earlier: Draft, later: Draft) -> Bool {
  later.hoops == earlier.hoops and every id in 0..hoop_count {
    if earlier.places[id] != :rack { later.places[id] == earlier.places[id] }
  }
}

// `later` is `earlier` after one move or pass of yours, and any turns that the rival took after it.
spec fn is_one_move_on(earlier: Draft, later: Draft) -> Bool {
  turn = earlier.turns_taken
  later.hoops == earlier.hoops
    and earlier.mover() == :you
    and if later.opener == earlier.opener {
      turn < later.turns_taken
        and later.moves[..turn] == earlier.moves
        and every after in turn + 1..later.turns_taken { later.mover_on(after) == :rival }
    } else {
      turn == 0 and every after in 0..later.turns_taken { later.mover_on(after) == :rival }
    }
}

// Whether this line may change the duel. It refuses any other, or just answers it.
spec fn acts_on(duel: Duel, command: Command) -> Bool {
  draft = duel.draft
  match command {
    :blank | :unknown | :word(:go | :help | :hint | :look | :short | :why) => false
    :word(:pass) => draft.turns_taken == 0
    :word(:next | :quit) => true
    :word(:solve) => draft.is_over()
    :word(:undo) => draft.turns_taken > 0 or draft.opener == :rival
    :hoops(ids, _) if draft.is_over() => every id in ids { draft.places[id] == :held(:you) }
    :hoops(ids, spacing) => ids is [keep, toss]
      and spacing == :apart
      and is_legal(draft, draft.places, Move { keep, toss })
  }
}
