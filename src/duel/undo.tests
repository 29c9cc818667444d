// Most other inputs are refused, and would leave too little to undo.
type PlayInput = Input
  where it is :advance(_, _) | :word(:undo | :pass | :hint | :solve | :go | :short)

test "undo takes back your moves one at a time, with the rival's replies, and shows the board" {
  var duel = Duel.new(7, :pro)
  expect duel.say("undo") == nothing_to_undo
  start = duel.say("look")
  _ = duel.say("a n")
  middle = duel.say("look")
  reply = duel.say("b m")
  expect duel.say("hi") == needs_a_space

  expect duel.say("undo") == "You take back keeping B and tossing M.\n{middle}"
  expect duel.say("b m") == reply
  expect duel.say("UNDO") == "You take back keeping B and tossing M.\n{middle}"
  expect duel.say("undo") == "You take back keeping A and tossing N.\n{start}"
  expect duel.say("undo") == nothing_to_undo

  _ = duel.say("pass")
  expect duel.say("undo") == "You take back your pass.\n{start}"
  expect duel.say("undo 1") == not_understood
}

test "undoing your first move after a pass leaves the pass standing" {
  var duel = duel_after(14, :star, ["pass", "f j", "d e", "m n"])
  for move in ["M and tossing N", "D and tossing E", "F and tossing J"] {
    expect duel.say("undo").starts_with("You take back keeping {move}.")
  }

  expect duel.say("pass") == "You can only pass before the first turn."
}

test "undo forgets the rehearsed routine, even if you then draft the same hand" {
  var duel = duel_after(7, :pro, moves_in_deal_7 + ["abd"])
  expect duel.say("undo").ends_with("such as E K.")
  expect duel.say("go").starts_with(nothing_rehearsed)
  expect duel.reply_to("?") == [not_understood]

  _ = duel.say(each("e k", "f k"))
  expect duel.say("go").starts_with(nothing_rehearsed)
}

test "after undo, the duel is one in which that move was never made" (
  seed: Int,
  passes: Bool,
  inputs: List<PlayInput>,
) {
  fresh = Duel.new(seed, if seed % 2 == 0 { :rookie } else { :pro })
  start: List<PlayInput> = if passes { [:word(:pass)] } else { [] }

  // This takes back three moves and a pass, and then finds nothing left.
  all_the_way_back: List<PlayInput> = List.filled(5, :word(:undo))

  var duel = copy fresh, standing = List<List<u8>>()
  for input in start + inputs + all_the_way_back {
    line = duel.line_for(input)
    reply = duel.say(line)
    if reply.starts_with("You keep") or reply.starts_with("Rival keeps") { standing.push(line) }
    if input != :word(:undo) { continue }

    expect (reply == nothing_to_undo) == (standing.pop() is none)
    var replayed = copy fresh
    for move in standing { _ = replayed.say(move) }
    expect duel == replayed
  }
}
