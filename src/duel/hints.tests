test "the draft's hint is a legal move, and doesn't change the rival's replies" {
  var hinted = Duel.new(7, :pro)
  var unaided = copy hinted
  move = hinted.computer_move(:pro)
  expect hinted.say("hint").ends_with("and toss {letter(move.toss)}.")
  expect hinted.say("solve") == "Finish the draft first, or type hint."

  line = line_of(move)
  reply = hinted.say(line)
  expect reply.starts_with("You keep") and reply == unaided.say(line)
}

test "the draft's hint is the pro's, whoever you face" {
  var duel = Duel.new(7, each(:rookie, :star)), against_pro = Duel.new(7, :pro)
  expect duel.say("hint") == against_pro.say("hint")
}

test "the draft's hint follows the draft, through a move, a pass and an undo" {
  opening_hint = "A pro would keep H (applause 11, limit 9) and toss J."
  var duel = Duel.new(7, :pro)
  expect duel.say("hint") == opening_hint
  _ = duel.say("a n")
  expect duel.say("hint") == "A pro would keep H (applause 11, limit 9) and toss M."

  duel = duel_after(7, :star, ["pass"])
  expect duel.say("hint") == "A pro would keep F (applause 13, limit 7) and toss M."
  _ = duel.say("undo")
  expect duel.say("hint") == opening_hint
}

test "the routine's hint gives the target, and solve reaches it" {
  var duel = duel_after(7, :pro, moves_in_deal_7)
  expect duel.say("hint")
    == "The best that you can score is 30: give up E, I, L, in a routine of 3 beats."
  expect duel.say("solve").contains("This would score 30.")
  expect duel.say("go").contains("No routine scores more with your hoops.")
}

test "of two choices that score the same, the dearest hoop is given up, though it takes longer" {
  var duel = duel_after(370, :pro, ["a b", "c e", "g h"])
  expect duel.say("ac").contains("This would score 20.")
  expect duel.say("hint")
    == "The best that you can score is 20: give up C, in a routine of 14 beats."
  expect duel.reply_to("solve")[0] == "Rehearsing A G K A M G A N K A G M A N (14 beats)."
}
