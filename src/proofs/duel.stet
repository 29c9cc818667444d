// States a rule that spans several of the player's lines.
part of duel

// You make a move or pass, type anything that leaves the draft as it is, and then undo. That gives
// the very duel that you had before, so it answers every later line as if you had never moved.
pub fn undo_leaves_no_trace(
  before: Duel,
  move: [u8],
  asides: [List<u8>],
  undo: [u8],
) -> ProofOnly<Bool> {
  proved require not before.is_over() and awaits_you(before.draft)
  claim result

  if parse(move) is :word(:next | :undo) or parse(undo) != :word(:undo) { return proof_only(true) }

  var duel = copy before
  _ = duel.respond(move)
  if duel.draft == before.draft { return proof_only(true) }

  moved = copy duel
  for aside in asides {
    invariant identical(duel, Duel { ..moved, stage: duel.stage }) and not duel.is_over()

    if parse(aside) is :word(:next | :quit | :undo) { continue }
    _ = duel.respond(aside)
    if duel.draft != moved.draft { return proof_only(true) }
  }

  _ = duel.respond(undo)
  proof_only(identical(duel, before))
}
