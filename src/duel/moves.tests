import ../fixtures { hoops_with }
import ../model { DraftModel }
import ../search { safe_routine }

fn filled(fillers: [Filler]) -> Text { fillers.map(filler => filler.text).join("") }

test "the rival answers a turn with two of its own" {
  var duel = Duel.new(7, :pro)
  expect duel.reply_to("a n")[..3] == [
    "You keep A (applause 20, limit 3) and toss N (applause 1, limit 8).",
    "Rival keeps C (applause 18, limit 4) and tosses D (applause 17, limit 4).",
    "Rival keeps G (applause 12, limit 9) and tosses L (applause 3, limit 7).",
  ]
  expect board(duel.draft).last_items(4) == [
    "Your hoops     A   D   L    need about 73% of the beats",
    "  applause    20  17   3",
    "  limit        3   4   7",
    "",
  ]
}

test "a refused line says why, and doesn't cost the turn" {
  var duel = duel_after(7, :pro, ["a n"])
  before = duel.draft
  expect duel.say("b") == "Name two hoops: one to keep, then a cheaper one to toss."
  expect duel.say("b c") == "C has already left the rack."
  expect duel.say("m b") == "B isn't cheaper than M. Name the one to keep first."
  expect duel.say("b z") == "Type hoops by their letters, or type help for the commands."
  expect duel.say("pass") == "You can only pass before the first turn."
  expect duel.draft == before
}

test "a stray word doesn't spend your turn" {
  var duel = Duel.new(7, :pro)
  for word in ["hi", "hm", "ah", "eh"] { expect duel.say(word) == needs_a_space }

  expect duel.reply_to("h i")[..3] == [
    "You keep H (applause 11, limit 9) and toss I (applause 8, limit 6).",
    "Rival keeps F (applause 13, limit 7) and tosses M (applause 2, limit 9).",
    "Rival keeps G (applause 12, limit 9) and tosses J (applause 6, limit 6).",
  ]
}

test "a missing space is the first reason to refuse two hoops, and no reason for other counts" {
  var duel = Duel.new(7, :pro)
  for line in [" AN ", ",an,", "na", "aa"] { expect duel.say(line) == needs_a_space }
  for line in ["a", "abc", "ab c"] {
    expect duel.say(line) == "Name two hoops: one to keep, then a cheaper one to toss."
  }

  expect duel.say("n a") == "A isn't cheaper than N. Name the one to keep first."
  expect duel.reply_to("a,n")[0]
    == "You keep A (applause 20, limit 3) and toss N (applause 1, limit 8)."
  expect duel.say("ab") == needs_a_space
  expect duel.say("a b") == "A has already left the rack."
  expect duel.reply_to("B\tM")[0]
    == "You keep B (applause 19, limit 3) and toss M (applause 2, limit 9)."
}

test "two hoops are a move only with a space, a tab or a comma between them" (
  keep: HoopId,
  toss: HoopId,
  before: List<Filler>,
  between: List<Filler>,
  after: List<Filler>,
) {
  var duel = Duel.new(7, :rookie)
  fresh = duel.draft
  reply = duel.say("{filled(before)}{letter(keep)}{filled(between)}{letter(toss)}{filled(after)}")

  is_apart = between.any(filler => filler is :space | :tab | :comma)
  expect (reply == needs_a_space) == not is_apart
  if is_apart and keep < toss {
    expect duel.draft.places[keep] == :held(:you) and duel.draft.places[toss] == :held(:rival)
  } else {
    expect duel.draft == fresh
  }
}

test "passing lets the rival open" {
  var duel = Duel.new(7, :pro)
  expect duel.say("pass").contains("Your turn (then: you, rival, rival, you).")
  expect duel.draft.turns_taken == 1
}

test "a stray word doesn't cost you the chance to pass" {
  var duel = Duel.new(5, :pro)
  expect duel.say("hm") == needs_a_space
  expect duel.reply_to("pass")[0]
    == "Rival keeps A (applause 18, limit 4) and tosses B (applause 17, limit 3)."
}

test "a pass can't start the draft again, after the rival's opening or at the end" {
  var duel = duel_after(7, :pro, each(moves_in_deal_7, ["pass"]))
  before = duel.draft
  expect duel.say("pass") == "You can only pass before the first turn."
  expect duel.draft == before
}

test "after a pass you have the last turn, and a loose hand can all stay up" {
  hoops = hoops_with([9; 14])
  var duel = Duel {
    seed: 7,
    skill: :pro,
    draft: Draft.new(hoops, :you),
    outlook: Outlook.new(hoops),
  }

  var reply = duel.say("pass")
  for turn in 1..=3 {
    expect reply.contains("Your turn (the last).") == (turn == 3)
    reply = duel.grab_dearest()
  }

  expect duel.say("hint").ends_with("keep every hoop up, in a routine of 6 beats.")
  expect duel.say("solve").contains("Safe: every hoop stays up.")
}

test "in a duel, the star's replies give nothing away, whoever opens" {
  set_time_limit(120s)
  var duel = Duel.new(5, :star)
  outlook = copy duel.outlook
  var model = DraftModel.new(outlook)
  if each(false, true) {
    best = model.lead(Draft.new(duel.draft.hoops, :rival))
    _ = duel.say("pass")
    expect model.lead(duel.draft) == best
  }

  while not duel.draft.is_over() {
    rack = duel.draft.hoops_in(:rack)
    move = Move { keep: rack[1].id, toss: rack[3].id }
    var before_reply = copy duel.draft
    before_reply.play(move)
    _ = duel.say(line_of(move))
    expect model.lead(duel.draft) == model.lead(before_reply)
  }
}

test "a gift is said to clash only if no routine can keep the hand up" {
  var clashes = 0
  for seed in 0..10 {
    var duel = Duel.new(seed, :pro)
    while not duel.draft.is_over() {
      reply = duel.grab_dearest()
      if reply.contains("clashes") {
        clashes += 1
        expect reply.count("clashes") == 1 and safe_routine(duel.draft.hand(:you)) is none
      }
    }
  }

  expect clashes > 0
}
