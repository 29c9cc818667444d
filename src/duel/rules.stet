// What each line that you type may do to the duel, and what it's answered with.
part of duel

// Every way in which a line changes the duel.
spec fn is_right_change(before: Duel, line: [u8], after: Duel) -> Bool {
  draft = before.draft
  match parse(line) {
    // Hoops move for a pass before turn 1, and for a legal move whose letters you typed apart.
    :word(:pass) if draft.turns_taken == 0 => makes_one_move(before, after)
    :hoops([keep, toss], _) if has_letters_apart(line) and allows(draft, Move { keep, toss }) =>
      plays(before, Move { keep, toss }, after)

    // After the draft, a routine of your own hoops, or `solve`'s, becomes the rehearsed one.
    :hoops(ids, _) if draft.is_over() and are_yours(draft, ids) =>
      identical(after, Duel { ..before, stage: :rehearsed(ids) })
    :word(:solve) if draft.is_over() =>
      after.stage is :rehearsed(_) and identical(after, Duel { ..before, stage: after.stage })

    // `undo` works once you've moved or passed.
    :word(:undo) if draft.turns_taken > 0 or draft.opener == :rival =>
      takes_back_one_move(before, after)

    // `next` is a fresh start, so nothing carries over.
    :word(:next) => identical(after, Duel.new(next_seed(before.seed), before.skill))

    // Only `quit` leaves.
    :word(:quit) => identical(after, Duel { ..before, stage: :left })

    // Asking costs nothing, and nor does a show or a refused line.
    else => identical(after, before)
  }
}

// The replies that are proved. `duel` is as the line left it.
spec fn is_right_reply(duel: Duel, line: [u8], reply: Reply) -> Bool {
  match parse(line) {
    :word(:go) => reply == duel.put_on_show(:full)
    :word(:short) => reply == duel.put_on_show(:short)
    :word(:why) if duel.draft.is_over() => reply == :answer(review(duel.draft, duel.outlook))
    :word(:next) => reply == :answer(duel.opening())
    :word(_) => true

    // Unless you gave a command, `go` would now perform what you just typed, or you're told what.
    :hoops(ids, _) if duel.stage is :rehearsed(routine) and routine == ids => true
    :blank | :unknown | :hoops(_, _) =>
      reply is :answer(lines) and names_any_rehearsed_routine(duel, lines)
  }
}

// Only the draft changes, by one move or pass of yours and the rival's turns after it.
spec fn makes_one_move(before: Duel, after: Duel) -> Bool {
  identical(after, Duel { ..before, draft: after.draft })
    and keeps_hands(before.draft, after.draft)
    and if awaits_you(before.draft) { is_one_move_on(before.draft, after.draft) }
}

// The one move is this one, so you get the hoop that you kept, and the rival gets the other.
spec fn plays(before: Duel, move: Move, after: Duel) -> Bool {
  places = after.draft.places
  makes_one_move(before, after)
    and if awaits_you(before.draft) {
      places[move.keep] == :held(:you) and places[move.toss] == :held(:rival)
    }
}

// The draft goes back to just before your latest move or pass, and your routine is forgotten.
spec fn takes_back_one_move(before: Duel, after: Duel) -> Bool {
  identical(after, Duel { ..before, draft: after.draft, stage: :preparing })
    and every earlier: Draft {
      if is_one_move_on(earlier, before.draft) { after.draft == earlier }
    }
}

spec fn names_any_rehearsed_routine(duel: Duel, lines: [Text]) -> Bool {
  :rehearsed(routine) = duel.stage else return true
  lines.last() == "Type go to perform {spell(routine)}, or rehearse another."
}

spec fn allows(draft: Draft, move: Move) -> Bool {
  not draft.is_over() and is_legal(draft, draft.places, move)
}

spec fn are_yours(draft: Draft, ids: [HoopId]) -> Bool {
  every id in ids { draft.places[id] == :held(:you) }
}

// Your lines are only read when it isn't the rival's turn.
spec fn awaits_you(draft: Draft) -> Bool { draft.is_over() or draft.mover() == :you }

// The deal is the same, and each hoop that had been taken or handed over is still in that hand.
spec fn keeps_hands(earlier: Draft, later: Draft) -> Bool {
  later.hoops == earlier.hoops and every id in 0..hoop_count {
    if earlier.places[id] != :rack { later.places[id] == earlier.places[id] }
  }
}

// `later` is `earlier` after one move or pass of yours, and any turns that the rival took after it.
spec fn is_one_move_on(earlier: Draft, later: Draft) -> Bool {
  turn = earlier.turns_taken
  later.hoops == earlier.hoops
    and earlier.mover() == :you
    and if later.opener == earlier.opener {
      turn < later.turns_taken
        and later.moves[..turn] == earlier.moves
        and every after in turn + 1..later.turns_taken { later.mover_on(after) == :rival }
    } else {
      turn == 0 and every after in 0..later.turns_taken { later.mover_on(after) == :rival }
    }
}
