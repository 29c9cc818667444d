// States rules that span several of the player's lines.
part of duel

// You make a move or pass, type anything that leaves the draft as it is, and then undo. That gives
// the very duel that you had before, so it answers every later line as if you had never moved.
pub fn undo_leaves_no_trace(
  before: Duel,
  move: [u8],
  asides: [List<u8>],
  undo: [u8],
) -> ProofOnly<Bool> {
  proved require not before.has_left() and awaits_you(before.draft)
  claim result

  if parse(move) is :word(:next | :undo) or parse(undo) != :word(:undo) { return proof_only(true) }

  var duel = copy before
  _ = duel.respond(move)
  if duel.draft == before.draft { return proof_only(true) }

  moved = copy duel
  for aside in asides {
    invariant identical(duel, Duel { ..moved, stage: duel.stage }) and not duel.has_left()

    if parse(aside) is :word(:next | :quit | :undo) { continue }
    _ = duel.respond(aside)
    if duel.draft != moved.draft { return proof_only(true) }
  }

  _ = duel.respond(undo)
  proof_only(identical(duel, before))
}

// `short` prints what `go` does, less some of the last beats, so it has the same scores and winner.
pub fn short_only_leaves_out_beats(take duel: Duel, short: [u8], go: [u8]) -> ProofOnly<Bool> {
  proved require not duel.has_left() and parse(short) == :word(:short) and parse(go) == :word(:go)
  claim result

  cut = duel.respond(short)
  full = duel.respond(go)
  :rehearsed(routine) = duel.stage else return proof_only(cut == full)

  proof short_is_cut_from_full(
    duel.draft,
    routine,
    duel.outlook.best_routine(hand_set(duel.draft, :rival)),
    Afterword { remark: duel.remark(routine), seed: duel.seed, skill: duel.skill },
  )
  proof_only(
    cut is :show(cut_show) and full is :show(full_show) and is_cut_from(cut_show, full_show)
  )
}
