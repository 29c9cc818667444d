import ./command { Word }
import ./fixtures { hoops_with }
import ./model { DraftModel }
import ./search { safe_routine }

// The lines that are printed when this one is typed.
fn Duel.reply_to(edit self, line: [u8]) -> List<Text> { @respond(line).lines() }

fn Duel.say(edit self, line: [u8]) -> Text { @reply_to(line).join("\n") }

fn Duel.say_all(edit self, lines: [Str]) {
  for line in lines { _ = @say(line) }
}

fn duel_after(seed: Int, skill: Skill, lines: [Str]) -> Duel {
  var duel = Duel.new(seed, skill)
  duel.say_all(lines)
  duel
}

fn line_of(move: Move) -> Text { "{letter(move.keep)} {letter(move.toss)}" }

// Keeps the dearest hoop on the rack, tosses the next dearest, and returns the reply.
fn Duel.grab_dearest(edit self) -> Text {
  rack = @draft.hoops_in(:rack)
  @say(line_of(Move { keep: rack[0].id, toss: rack[1].id }))
}

fn Duel.finish_draft(edit self) {
  while not @draft.is_over() { expect @grab_dearest().starts_with("You keep") }
}

// Against the pro, these leave you with A, B, D, E, I and L, whose limits are 3, 3, 4, 5, 6 and 7.
const moves_in_deal_7: List<Str> = ["a n", "b m", "e k"]

const needs_a_space: Str = "Put a space between the hoop to keep and the hoop to toss."
const not_understood: Str = "Type hoops by their letters, or type help for the commands."
const nothing_rehearsed: Str = "You haven't rehearsed a routine yet."
const nothing_to_undo: Str = "There's nothing to take back."

test "the rival answers a turn with two of its own" {
  var duel = Duel.new(7, :pro)
  expect duel.reply_to("a n")[..3] == [
    "You keep A (applause 20, limit 3) and toss N (applause 1, limit 8).",
    "Rival keeps C (applause 18, limit 4) and tosses D (applause 17, limit 4).",
    "Rival keeps G (applause 12, limit 9) and tosses L (applause 3, limit 7).",
  ]
  expect board(duel.draft).last_items(4) == [
    "Your hoops     A   D   L    need about 73% of the beats",
    "  applause    20  17   3",
    "  limit        3   4   7",
    "",
  ]
}

test "a refused line says why, and doesn't cost the turn" {
  var duel = duel_after(7, :pro, ["a n"])
  before = duel.draft
  expect duel.say("b") == "Name two hoops: one to keep, then a cheaper one to toss."
  expect duel.say("b c") == "C has already left the rack."
  expect duel.say("m b") == "B isn't cheaper than M. Name the one to keep first."
  expect duel.say("b z") == "Type hoops by their letters, or type help for the commands."
  expect duel.say("pass") == "You can only pass before the first turn."
  expect duel.draft == before
}

test "a stray word doesn't spend your turn" {
  var duel = Duel.new(7, :pro)
  for word in ["hi", "hm", "ah", "eh"] { expect duel.say(word) == needs_a_space }

  expect duel.reply_to("h i")[..3] == [
    "You keep H (applause 11, limit 9) and toss I (applause 8, limit 6).",
    "Rival keeps F (applause 13, limit 7) and tosses M (applause 2, limit 9).",
    "Rival keeps G (applause 12, limit 9) and tosses J (applause 6, limit 6).",
  ]
}

test "a stray word doesn't cost you the chance to pass" {
  var duel = Duel.new(5, :pro)
  expect duel.say("hm") == needs_a_space
  expect duel.reply_to("pass")[0]
    == "Rival keeps A (applause 18, limit 4) and tosses B (applause 17, limit 3)."
}

test "a missing space is the first reason to refuse two hoops, and no reason for other counts" {
  var duel = Duel.new(7, :pro)
  for line in [" AN ", ",an,", "na", "aa"] { expect duel.say(line) == needs_a_space }
  for line in ["a", "abc", "ab c"] {
    expect duel.say(line) == "Name two hoops: one to keep, then a cheaper one to toss."
  }

  expect duel.say("n a") == "A isn't cheaper than N. Name the one to keep first."
  expect duel.reply_to("a,n")[0]
    == "You keep A (applause 20, limit 3) and toss N (applause 1, limit 8)."
  expect duel.say("ab") == needs_a_space
  expect duel.say("a b") == "A has already left the rack."
  expect duel.reply_to("B\tM")[0]
    == "You keep B (applause 19, limit 3) and toss M (applause 2, limit 9)."
}

// All that may stand around or between the hoops on a line.
table Filler      | text: Str {
  space           | " "
  tab             | "\t"
  comma           | ","
  carriage_return | "\r"
  form_feed       | "\u{c}"
}

fn filled(fillers: [Filler]) -> Text { fillers.map(filler => filler.text).join("") }

test "two hoops are a move only with a space, a tab or a comma between them" (
  keep: HoopId,
  toss: HoopId,
  before: List<Filler>,
  between: List<Filler>,
  after: List<Filler>,
) {
  var duel = Duel.new(7, :rookie)
  fresh = duel.draft
  reply = duel.say("{filled(before)}{letter(keep)}{filled(between)}{letter(toss)}{filled(after)}")

  is_apart = between.any(filler => filler is :space | :tab | :comma)
  expect (reply == needs_a_space) == not is_apart
  if is_apart and keep < toss {
    expect duel.draft.places[keep] == :held(:you) and duel.draft.places[toss] == :held(:rival)
  } else {
    expect duel.draft == fresh
  }
}

test "passing lets the rival open" {
  var duel = Duel.new(7, :pro)
  expect duel.say("pass").contains("Your turn (then: you, rival, rival, you).")
  expect duel.draft.turns_taken == 1
}

test "the board doesn't say that a hoop of limit 3 needs at least 34% of the beats" {
  var duel = Duel.new(5, :pro)
  lines = duel.reply_to("pass")
  expect lines.has("Your hoops     B    need about 34% of the beats")
  expect lines.has("Rival's        A    need about 25% of the beats")
}

test "a pass can't start the draft again, after the rival's opening or at the end" {
  var duel = duel_after(7, :pro, each(moves_in_deal_7, ["pass"]))
  before = duel.draft
  expect duel.say("pass") == "You can only pass before the first turn."
  expect duel.draft == before
}

test "in a duel, the star's replies give nothing away, whoever opens" {
  set_time_limit(120s)
  var duel = Duel.new(5, :star)
  outlook = copy duel.outlook
  var model = DraftModel.new(outlook)
  if each(false, true) {
    best = model.lead(Draft.new(duel.draft.hoops, :rival))
    _ = duel.say("pass")
    expect model.lead(duel.draft) == best
  }

  while not duel.draft.is_over() {
    rack = duel.draft.hoops_in(:rack)
    move = Move { keep: rack[1].id, toss: rack[3].id }
    var before_reply = copy duel.draft
    before_reply.play(move)
    _ = duel.say(line_of(move))
    expect model.lead(duel.draft) == model.lead(before_reply)
  }
}

test "a gift is said to clash only if no routine can keep the hand up" {
  var clashes = 0
  for seed in 0..10 {
    var duel = Duel.new(seed, :pro)
    while not duel.draft.is_over() {
      reply = duel.grab_dearest()
      if reply.contains("clashes") {
        clashes += 1
        expect reply.count("clashes") == 1 and safe_routine(duel.draft.hand(:you)) is none
      }
    }
  }

  expect clashes > 0
}

test "after the draft, a row of your own hoops is rehearsed" {
  var duel = duel_after(7, :pro, moves_in_deal_7)
  expect duel.say("a b d").contains("This would score 30.")

  reminder = "Type go to perform A B D (3 beats), or rehearse another."
  expect duel.reply_to("a b c") == ["C isn't one of your hoops.", reminder]
  expect duel.reply_to("a h") == ["H isn't one of your hoops.", reminder]
}

test "go performs the last routine that was accepted, and the duel stays on" {
  var duel = duel_after(7, :pro, moves_in_deal_7)
  expect duel.say("go").starts_with(nothing_rehearsed)
  duel.say_all(["a", "a b d", "a b c"])

  show = duel.say("go")
  expect show.contains("You perform A B D (3 beats).")
  expect show.contains("Your rival wins, 50 to 30.")
  expect not duel.has_left()
}

test "after a show you can perform the same routine again, or another, or go back" {
  var duel = duel_after(7, :pro, moves_in_deal_7 + ["abd", "undo", "f k"])
  expect duel.say("abe") == "E isn't one of your hoops."
  _ = duel.say("abf")
  show = duel.say("go")
  expect show.contains("Your rival wins, 52 to 26.")
  expect duel.reply_to("x")
    == [not_understood, "Type go to perform A B F (3 beats), or rehearse another."]
  expect duel.say("go") == show

  _ = duel.say("solve")
  expect duel.say("go").contains("Your rival wins, 52 to 38.")
  expect duel.say("undo").starts_with("You take back keeping F and tossing K.")
  expect duel.say("go").starts_with(nothing_rehearsed)
}

test "after a typo, you're told which routine go would still perform" {
  var duel = duel_after(370, :pro, ["a b", "c e", "g h"])
  expect duel.reply_to("acb") == ["B isn't one of your hoops."]
  expect duel.reply_to("acx") == [not_understood]

  _ = duel.say("ac")
  reminder = "Type go to perform A C (2 beats), or rehearse another."
  expect duel.reply_to("acb") == ["B isn't one of your hoops.", reminder]
  expect duel.reply_to("acx") == [not_understood, reminder]
  expect duel.reply_to("go").has("You perform A C (2 beats).")
}

test "the routine that's named after a typo is the latest, whether it's yours or solve's" {
  var duel = duel_after(370, :pro, ["a b", "c e", "g h", "ac", "hint", "solve"])
  reminder = "Type go to perform A G K A M G A N K A G M A N (14 beats), or rehearse another."
  expect duel.reply_to("b") == ["B isn't one of your hoops.", reminder]
  expect duel.reply_to("go on") == [not_understood, reminder]

  _ = duel.say("ac")
  expect duel.reply_to("?")
    == [not_understood, "Type go to perform A C (2 beats), or rehearse another."]
}

test "a line that isn't a routine leaves the rehearsed one in place" {
  var duel = duel_after(7, :pro, moves_in_deal_7 + ["b a"])
  _ = duel.say(each("hint", "look", "help", "pass", "short", "why", "", "what?"))
  expect duel.say("go").contains("You perform B A (2 beats).")
}

test "the draft's hint is a legal move, and doesn't change the rival's replies" {
  var hinted = Duel.new(7, :pro)
  var unaided = copy hinted
  move = hinted.computer_move(:pro)
  expect hinted.say("hint").ends_with("and toss {letter(move.toss)}.")
  expect hinted.say("solve") == "Finish the draft first, or type hint."

  line = line_of(move)
  reply = hinted.say(line)
  expect reply.starts_with("You keep") and reply == unaided.say(line)
}

test "the draft's hint is the pro's, whoever you face" {
  var duel = Duel.new(7, each(:rookie, :star)), against_pro = Duel.new(7, :pro)
  expect duel.say("hint") == against_pro.say("hint")
}

test "the draft's hint follows the draft, through a move, a pass and an undo" {
  opening_hint = "A pro would keep H (applause 11, limit 9) and toss J."
  var duel = Duel.new(7, :pro)
  expect duel.say("hint") == opening_hint
  _ = duel.say("a n")
  expect duel.say("hint") == "A pro would keep H (applause 11, limit 9) and toss M."

  duel = duel_after(7, :star, ["pass"])
  expect duel.say("hint") == "A pro would keep F (applause 13, limit 7) and toss M."
  _ = duel.say("undo")
  expect duel.say("hint") == opening_hint
}

test "equal scores are a tie" {
  var duel = duel_after(7, :pro, ["h j", "c l", "e n"])
  expect duel.say("hint")
    == "The best that you can score is 53: give up I, M, in a routine of 8 beats."
  _ = duel.say("solve")
  :show(show) = duel.respond("go") else panic("go gives a show")
  expect show.ending == [
    "",
    "You    B +19  C +18  E +15  H +11  I -8   M -2   = 53",
    "Rival  A +20  F +13  G +12  J +6   L +3   N -1   = 53",
    "",
    "It's a tie at 53. You share the bow.",
    "No routine scores more with your hoops.",
    "To play this deal again: --seed 7 --rival pro",
    "Type why to review the draft, undo to go back, next for a new deal, or quit.",
  ]
}

test "a late first push drops a hoop from a hand that can all stay up, and solve keeps it up" {
  var duel = duel_after(-22, :pro, ["c n", "f l", "b i"])
  expect duel.say("hint")
    == "The best that you can score is 63: keep every hoop up, in a routine of 7 beats."
  expect duel.reply_to("mkjfcb") == [
    "Rehearsing M K J F C B (6 beats).",
    "Not every hoop stays up. This would score 27.",
    "  B (limit 4) falls on beat 4: its first push comes too late.",
    "Type go to perform it, or rehearse another.",
  ]
  expect duel.reply_to("solve") == [
    "Rehearsing B C F B J K M (7 beats).",
    "Safe: every hoop stays up. This would score 63.",
    "Type go to perform it, or rehearse another.",
  ]
}

test "a show ends with how to play the same duel again, and what you can do now" {
  var duel = Duel.new(-12, :rookie)
  duel.finish_draft()
  _ = duel.say("solve")
  expect duel.reply_to("go").last_items(2) == [
    "To play this deal again: --seed -12 --rival rookie",
    "Type why to review the draft, undo to go back, next for a new deal, or quit.",
  ]
}

test "the routine's hint gives the target, and solve reaches it" {
  var duel = duel_after(7, :pro, moves_in_deal_7)
  expect duel.say("hint")
    == "The best that you can score is 30: give up E, I, L, in a routine of 3 beats."
  expect duel.say("solve").contains("This would score 30.")
  expect duel.say("go").contains("No routine scores more with your hoops.")
}

test "of two choices that score the same, the dearest hoop is given up, though it takes longer" {
  var duel = duel_after(370, :pro, ["a b", "c e", "g h"])
  expect duel.say("ac").contains("This would score 20.")
  expect duel.say("hint")
    == "The best that you can score is 20: give up C, in a routine of 14 beats."
  expect duel.reply_to("solve")[0] == "Rehearsing A G K A M G A N K A G M A N (14 beats)."
}

test "after a weak act, the best one is shown" {
  var duel = duel_after(7, :pro, moves_in_deal_7 + ["a"])
  expect duel.say("go").contains("Your hoops could have scored 30, with A B D (3 beats).")
}

const review_of_deal_7: Str = """
  With perfect play, you start 1 ahead.
  1. You kept A and tossed N: you're 5 behind. G I was 6 better.
  2. Rival kept C and tossed D: you're 3 behind. F J was 2 better.
  3. Rival kept G and tossed L: you're 2 behind. G H was 1 better.
  4. You kept B and tossed M: you're 14 behind. E F was 12 better.
  5. You kept E and tossed K: you're 20 behind. F K was 6 better.
  6. Rival kept F and tossed I: you're 20 behind.
  Your costliest turn was turn 4.
  """

test "why reviews a finished draft, whatever you rehearsed" {
  var duel = Duel.new(7, :pro)
  for line in moves_in_deal_7 {
    expect duel.say("why") == "Finish the draft first, or type hint."
    _ = duel.say(line)
  }

  expect duel.say("why") == review_of_deal_7
  _ = duel.say("a")
  expect duel.say(" WHY ") == review_of_deal_7
  _ = duel.say("go")
  expect duel.say("why") == review_of_deal_7
}

test "why gives no line to a pass, or to a move that was taken back" {
  var duel = duel_after(14, :star, ["pass", "f j", "d e", "m n"])
  expect duel.reply_to("why") == [
    "With perfect play, you start level.",
    "1. Rival kept A and tossed B: you're level.",
    "2. You kept F and tossed J: you're level.",
    "3. You kept D and tossed E: you're level.",
    "4. Rival kept G and tossed I: you're level.",
    "5. Rival kept H and tossed K: you're level.",
    "6. You kept M and tossed N: you're level.",
    "You drafted perfectly.",
  ]

  duel.say_all(["undo", "undo", "undo", "m n", "k l", "f g"])
  expect duel.reply_to("why") == [
    "With perfect play, you start level.",
    "1. Rival kept A and tossed B: you're level.",
    "2. You kept M and tossed N: you're 12 behind. D E was 12 better.",
    "3. You kept K and tossed L: you're 37 behind. D E was 25 better.",
    "4. Rival kept C and tossed E: you're 37 behind.",
    "5. Rival kept D and tossed I: you're 37 behind.",
    "6. You kept F and tossed G: you're 40 behind. F H was 3 better.",
    "Your costliest turn was turn 3.",
  ]
}

test "why holds the rookie to perfect play, and names the earlier of two equal slips" {
  var duel = duel_after(9, :rookie, ["d l", "h k", "c m"])
  expect duel.reply_to("why") == [
    "With perfect play, you start 11 ahead.",
    "1. You kept D and tossed L: you're 14 behind. C E was 25 better.",
    "2. Rival kept F and tossed G: you're 7 behind. C E was 7 better.",
    "3. Rival kept A and tossed N: you're 25 ahead. C E was 32 better.",
    "4. You kept H and tossed K: you're 21 ahead. C E was 4 better.",
    "5. You kept C and tossed M: you're 4 behind. C E was 25 better.",
    "6. Rival kept B and tossed E: you're 4 behind.",
    "Your costliest turn was turn 1.",
  ]
}

test "why blames a pass that gave away a won duel" {
  var duel = duel_after(7, :star, ["pass", "c j", "h k", "e m"])
  expect duel.reply_to("why") == [
    "With perfect play, you start 1 behind. Opening was 2 better.",
    "1. Rival kept G and tossed I: you're 1 behind.",
    "2. You kept C and tossed J: you're 1 behind.",
    "3. You kept H and tossed K: you're 1 behind.",
    "4. Rival kept A and tossed B: you're 1 behind.",
    "5. Rival kept F and tossed L: you're 1 behind.",
    "6. You kept E and tossed M: you're 1 behind.",
    "Your costliest choice was to pass.",
  ]
}

test "why blames opening, when a pass was better" {
  var duel = duel_after(88, :pro, ["e i", "a b", "c h"])
  expect duel.reply_to("why") == [
    "With perfect play, you start 4 behind. Passing was 8 better.",
    "1. You kept E and tossed I: you're 4 behind.",
    "2. Rival kept D and tossed N: you're 22 ahead. A B was 26 better.",
    "3. Rival kept F and tossed G: you're 34 ahead. A B was 12 better.",
    "4. You kept A and tossed B: you're 34 ahead.",
    "5. You kept C and tossed H: you're 34 ahead.",
    "6. Rival kept J and tossed K: you're 34 ahead.",
    "Your costliest choice was to open.",
  ]
}

test "why names a pass ahead of an equally costly turn, and not once it's taken back" {
  var duel = duel_after(7, :pro, ["pass", "f m", "g i", "a b"])
  expect duel.reply_to("why") == [
    "With perfect play, you start 1 behind. Opening was 2 better.",
    "1. Rival kept H and tossed J: you're 1 ahead. G I was 2 better.",
    "2. You kept F and tossed M: you're 1 ahead.",
    "3. You kept G and tossed I: you're 1 behind. G L was 2 better.",
    "4. Rival kept C and tossed L: you're level. A B was 1 better.",
    "5. Rival kept E and tossed N: you're level.",
    "6. You kept A and tossed B: you're level.",
    "Your costliest choice was to pass.",
  ]

  duel.say_all(["undo", "undo", "undo", "undo"] + moves_in_deal_7)
  expect duel.say("why") == review_of_deal_7
}

test "why says that a pass was better, but names a turn that cost more" {
  var duel = duel_after(84, :pro, ["e n", "h m", "g j"])
  expect duel.reply_to("why") == [
    "With perfect play, you start 1 behind. Passing was 2 better.",
    "1. You kept E and tossed N: you're 8 behind. B C was 7 better.",
    "2. Rival kept D and tossed K: you're 6 ahead. B C was 14 better.",
    "3. Rival kept B and tossed C: you're 6 ahead.",
    "4. You kept H and tossed M: you're 6 ahead.",
    "5. You kept G and tossed J: you're 6 ahead.",
    "6. Rival kept F and tossed L: you're 6 ahead.",
    "Your costliest turn was turn 1.",
  ]
}

test "why doesn't blame a pass that was the better choice" {
  var duel = duel_after(88, :star, ["pass", "a b", "f h", "d m"])
  expect duel.reply_to("why") == [
    "With perfect play, you start 4 ahead.",
    "1. Rival kept E and tossed I: you're 4 ahead.",
    "2. You kept A and tossed B: you're 4 ahead.",
    "3. You kept F and tossed H: you're 4 ahead.",
    "4. Rival kept C and tossed L: you're 4 ahead.",
    "5. Rival kept G and tossed N: you're 4 ahead.",
    "6. You kept D and tossed M: you're 4 ahead.",
    "You drafted perfectly.",
  ]
}

// Makes the best move on each of your turns, and returns the review.
fn Duel.review_of_best_moves(edit self) -> List<Text> {
  while not @draft.is_over() { _ = @say(line_of(@computer_move(:star))) }
  @reply_to("why")
}

// Reads the lead in a line of a review.
fn lead_in(line: Str) -> Int {
  words = line.words().list()
  at = words.find_where(word => word is "ahead." | "behind.") else return 0
  amount = words[at - 1].to_int() else panic("a lead is a number")
  if words[at] == "ahead." { amount } else { -amount }
}

test "of opening and passing on one deal, why blames the one that starts lower, by the difference" {
  set_time_limit(120s)

  // Deal 14 starts level, and on deals 84 and 88 a pass is better.
  var opened = Duel.new(each(0, 1, 2, 3, 4, 5, 6, 7, 14, 84, 88), :rookie)
  var passed = copy opened
  _ = passed.say("pass")
  (opening, passing) = (opened.review_of_best_moves(), passed.review_of_best_moves())

  for (lines, other, choice, better) in [
    (opening, passing, "open", "Passing"),
    (passing, opening, "pass", "Opening"),
  ] {
    missed = lead_in(other[0]) - lead_in(lines[0])
    if missed > 0 {
      expect lines[0].ends_with(". {better} was {missed} better.")
      expect lines[7] == "Your costliest choice was to {choice}."
    } else {
      expect not lines[0].contains("better") and lines[7] == "You drafted perfectly."

      // A player who's praised has ended with all that either choice could have forced.
      expect lead_in(lines[6]) >= max(lead_in(opening[0]), lead_in(passing[0]))
    }
  }
}

test "undo takes back your moves one at a time, with the rival's replies, and shows the board" {
  var duel = Duel.new(7, :pro)
  expect duel.say("undo") == nothing_to_undo
  start = duel.say("look")
  _ = duel.say("a n")
  middle = duel.say("look")
  reply = duel.say("b m")
  expect duel.say("hi") == needs_a_space

  expect duel.say("undo") == "You take back keeping B and tossing M.\n{middle}"
  expect duel.say("b m") == reply
  expect duel.say("UNDO") == "You take back keeping B and tossing M.\n{middle}"
  expect duel.say("undo") == "You take back keeping A and tossing N.\n{start}"
  expect duel.say("undo") == nothing_to_undo

  _ = duel.say("pass")
  expect duel.say("undo") == "You take back your pass.\n{start}"
  expect duel.say("undo 1") == not_understood
}

test "undoing your first move after a pass leaves the pass standing" {
  var duel = duel_after(14, :star, ["pass", "f j", "d e", "m n"])
  for move in ["M and tossing N", "D and tossing E", "F and tossing J"] {
    expect duel.say("undo").starts_with("You take back keeping {move}.")
  }

  expect duel.say("pass") == "You can only pass before the first turn."
}

test "undo forgets the rehearsed routine, even if you then draft the same hand" {
  var duel = duel_after(7, :pro, moves_in_deal_7 + ["abd"])
  expect duel.say("undo").ends_with("such as E K.")
  expect duel.say("go").starts_with(nothing_rehearsed)
  expect duel.reply_to("?") == [not_understood]

  _ = duel.say(each("e k", "f k"))
  expect duel.say("go").starts_with(nothing_rehearsed)
}

test "next forgets the draft and the rehearsed routine" {
  var duel = duel_after(7, :pro, moves_in_deal_7 + ["abd", each("look", "go")])
  fresh = Duel.new(8, :pro)
  expect duel.reply_to(" Next ") == fresh.opening() and duel == fresh
  expect duel.say("undo") == nothing_to_undo
  expect duel.say("go").starts_with(nothing_rehearsed)
}

const short_show_of_deal_7: Str = """
  You perform A B D (3 beats).
  Rival performs C F G C K M N (7 beats).

  (A) is a push, and > is the top of a routine. A number is the beats that a hoop
  has left, so a 1 has to be pushed next. X is a fall.

           You               |   Rival
   hoop    A  B  D  E  I  L  |   C  F  G  K  M  N
  limit    3  3  4  5  6  7  |   4  7  9  8  9  8
      1  >(A) 2  3  4  5  6  | >(C) 6  8  7  8  7
      2    2 (B) 2  3  4  5  |   3 (F) 7  6  7  6
      3    1  2 (D) 2  3  4  |   2  6 (G) 5  6  5
      4  >(A) 1  3  1  2  3  |  (C) 5  8  4  5  4
      5    2 (B) 2  X  1  2  |   3  4  7 (K) 4  3   You drop E!
      6    1  2 (D) .  X  1  |   2  3  6  7 (M) 2   You drop I!
      7  >(A) 1  3  .  .  X  |   1  2  5  6  8 (N)  You drop L!

  You    A +20  B +19  D +17  E -15  I -8   L -3   = 30
  Rival  C +18  F +13  G +12  K +4   M +2   N +1   = 50

  Your rival wins, 50 to 30.
  No routine scores more with your hoops.
  To play this deal again: --seed 7 --rival pro
  Type why to review the draft, undo to go back, next for a new deal, or quit.
  """

// Checks that `short` changes nothing, and prints `go`'s show with only this many of its beats.
fn Duel.check_short(edit self, beats: Int) {
  before = copy self
  :show(short) = @respond("short") else panic("short gives a show")
  expect self == before

  :show(full) = @respond("go") else panic("go gives a show")
  expect short == Show { ..full, beats: full.beats[..beats] }
}

test "short plays both routines through once, and go still plays the full show" {
  var duel = duel_after(7, :pro, moves_in_deal_7 + ["solve"])
  expect duel.say("short") == "\n{short_show_of_deal_7}"
  expect duel.reply_to("go").count(line => line.contains(" | ")) == 3 + 16
  duel.check_short(beats: 7)
}

test "short lasts as long as the longer routine, whoever's that is" {
  var duel = duel_after(10, :pro, ["d f", "b g", "h k", "solve"])
  for _ in 0..2 { duel.check_short(beats: 12) }

  duel = duel_after(4, :pro, ["b l", "d j", "c k"])
  for routine in ["solve", "b"] {
    _ = duel.say(routine)
    duel.check_short(beats: 16)
  }

  duel = duel_after(40, :pro, ["c e", "b n", "h m", "bcbhjk", "bca"])
  duel.check_short(beats: 6)
}

test "short runs on to a later fall, whoever's that is" {
  // The routines have 3 and 6 beats.
  var duel = duel_after(40, :pro, ["c e", "b n", "h m", "bcf"])
  duel.check_short(beats: 8)
  expect duel.say("short").contains("You drop H!\n\n")

  // These have 8 and 6.
  duel = duel_after(8, :pro, ["a b", "c f", "g i", "solve"])
  duel.check_short(beats: 9)
  expect duel.say("short").contains("Rival drops L!\n\n")

  // These have 7 and 6, and the late fall decides the duel.
  duel = duel_after(-22, :pro, ["c n", "f l", "b i", "solve"])
  duel.check_short(beats: 9)
  expect duel.say("short").contains("Rival drops N!\n\n")
  expect duel.reply_to("short").has("You win, 63 to 62. Take a bow!")

  // These have 2 and 6.
  duel = duel_after(370, :pro, ["a b", "c e", "g h", "ac"])
  duel.check_short(beats: 9)
  expect duel.say("short").contains("You drop N!\n\n")

  // These have 8 and 7, and D only falls where its routine repeats.
  duel = duel_after(7, :pro, moves_in_deal_7 + ["abdabdbb"])
  duel.check_short(beats: 10)
  expect duel.say("short").contains("You drop D!\n\n")
}

test "with no routine rehearsed since your hand changed, short replies as go does" {
  lines: List<Str> = each(
    [],
    moves_in_deal_7,
    moves_in_deal_7 + ["abd", "undo"],
    moves_in_deal_7 + ["abd", "undo", "e k"],
    moves_in_deal_7 + ["abd", "undo", "f k"],
    moves_in_deal_7 + ["abd", "short", "next"],
  )
  var duel = duel_after(7, :pro, lines)
  reply = duel.say("short")
  expect reply.starts_with(nothing_rehearsed) and reply == duel.say("go")
}

test "short is read like any other word, and the prompt still names only go" {
  var duel = duel_after(7, :pro, ["a n", "b m", "f k", "abf"])
  for typo in ["shorts", "short go"] {
    expect duel.reply_to(typo)
      == [not_understood, "Type go to perform A B F (3 beats), or rehearse another."]
  }

  expect duel.say(" SHORT ") == duel.say("short")
  duel.check_short(beats: 8)
}

const help_page: Str = """
  Each hoop has its applause, and a limit: the most beats from one push to the
  next. On your turn, keep one hoop and toss a cheaper one to your rival. When
  you each hold six, write a routine that repeats, with one push on each beat.
  A hoop that stays up earns its applause. One that falls costs you as much.

  In the draft
    C H        keep hoop C, and toss hoop H
    pass       let your rival open the draft
  After the draft
    C H C J    rehearse this routine, as often as you like
    go         perform the routine that you last rehearsed
    short      perform it in a shorter show
    solve      have the computer write your best routine
    why        review the draft, turn by turn
  At any time
    hint       ask for a nudge
    look       see the hoops again
    undo       take back your latest move
    next       start the next deal
    help       see this page
    quit       leave the ring
  """

const first_board_of_deal_7: Str = """
  The rack       A   B   C   D   E   F   G   H   I   J   K   L   M   N
    applause    20  19  18  17  15  13  12  11   8   6   4   3   2   1
    limit        3   3   4   4   5   7   9   9   6   6   8   7   9   8
  """

const middle_board_of_deal_7: Str = """
  The rack       B   E   F   H   I   J   K   M
    applause    19  15  13  11   8   6   4   2
    limit        3   5   7   9   6   6   8   9

  Rival's        C   G   N    need about 49% of the beats
    applause    18  12   1
    limit        4   9   8

  Your hoops     A   D   L    need about 73% of the beats
    applause    20  17   3
    limit        3   4   7
  """

const last_board_of_deal_7: Str = """
  Rival's        C   F   G   K   M   N    need about 87% of the beats
    applause    18  13  12   4   2   1
    limit        4   7   9   8   9   8

  Your hoops     A   B   D   E   I   L    need about 143% of the beats
    applause    20  19  17  15   8   3
    limit        3   3   4   5   6   7
  """

// A blank line gets just the prompt, which `look` and `help` end with too.
fn Duel.check_prompt(edit self, hoops: Str, prompt: [Str]) {
  asked = prompt.join("\n")
  expect @say("") == asked
  expect @say("look") == "\n{hoops}\n\n{asked}"
  expect @say("help") == "{help_page}\n\n{asked}"
}

test "in the draft, the prompt gives the turns to come and a move to try" {
  var duel = Duel.new(7, :pro)
  duel.check_prompt(first_board_of_deal_7, [
    "Your turn (then: rival, rival, you, you, rival).",
    "Type a hoop to keep and a cheaper one to toss, such as A N.",
  ])

  _ = duel.say("a n")
  duel.check_prompt(middle_board_of_deal_7, [
    "Your turn (then: you, rival).",
    "Type a hoop to keep and a cheaper one to toss, such as B M.",
  ])
}

test "after the draft, the prompt asks for a routine, and then names the one that's rehearsed" {
  var duel = duel_after(7, :pro, moves_in_deal_7)
  duel.check_prompt(last_board_of_deal_7, [
    "Write a routine of any length, with a hoop for each beat, such as A B D E I L.",
    "You'll see it rehearsed before you perform. For help, type hint or solve.",
  ])

  _ = duel.say("abd")
  duel.check_prompt(last_board_of_deal_7, [
    "Type go to perform A B D (3 beats), or rehearse another.",
  ])
}

test "help lists every word" {
  var duel = Duel.new(7, :pro)
  page = duel.say("help")
  for word in Word.all { expect page.contains("\n  {word.name} ") }
}

// Something that a player might type.
type Input =
  | word(Word)
  | advance(u8, u8)  // a legal move, or two of your own hoops once the draft is over
  | pair(HoopId, Filler?, HoopId)
  | own_hoops(List<u8>)
  | noise(List<u8>)

fn Duel.line_for(self, input: Input) -> List<u8> {
  hand = @draft.hand(:you)
  match input {
    :word(word) => word.name.bytes
    :advance(first, second) => {
      var hoops = if @draft.is_over() { hand } else { @draft.hoops_in(:rack) }
      one = hoops.remove(first % hoops.size).id
      other = hoops[second % hoops.size].id
      line_of(Move { keep: min(one, other), toss: max(one, other) }).bytes
    }
    :pair(keep, between, toss) => "{letter(keep)}{between?.text else ""}{letter(toss)}".bytes
    :own_hoops(_) if hand.is_empty() => []
    :own_hoops(picks) => picks.map(pick => u8('a' + hand[pick % hand.size].id))
    :noise(bytes) => bytes
  }
}

// How each reply begins that tells you of a change.
const confirmations: List<Text> = [
  "You keep", "Rival keeps", "Rehearsing", "You leave", "You take back",
  "KEEP EVERY HOOP UP",
]

// Checks that the line gets an answer, and that it changes nothing unless the answer says so.
fn Duel.check_answer(edit self, input: Input) {
  before = (@draft, @stage)
  reply = @respond(@line_for(input))
  lines = reply.lines()
  expect not lines.is_empty()
  expect (reply is :show(_)) == lines.any(line => line.starts_with("You perform"))

  is_confirmed = confirmations.any(start => lines.any(line => line.starts_with(start)))
  expect is_confirmed or (@draft, @stage) == before
}

test "whatever is typed gets an answer, and the duel can still be finished" (
  seed: Int,
  early: List<Input>,
  late: List<Input>,
) {
  var duel = Duel.new(seed, :pro)
  for input in early {
    duel.check_answer(input)
    if duel.has_left() { return }
  }

  duel.finish_draft()
  for input in late {
    duel.check_answer(input)
    if duel.has_left() { return }
    duel.finish_draft()
  }

  _ = duel.say("solve")
  expect duel.say("go").contains("No routine scores more with your hoops.")
}

// Most other inputs are refused, and would leave too little to undo.
type PlayInput = Input
  where it is :advance(_, _) | :word(:undo | :pass | :hint | :solve | :go | :short)

test "after undo, the duel is one in which that move was never made" (
  seed: Int,
  passes: Bool,
  inputs: List<PlayInput>,
) {
  fresh = Duel.new(seed, if seed % 2 == 0 { :rookie } else { :pro })
  start: List<PlayInput> = if passes { [:word(:pass)] } else { [] }

  // This takes back three moves and a pass, and then finds nothing left.
  all_the_way_back: List<PlayInput> = List.filled(5, :word(:undo))

  var duel = copy fresh, standing = List<List<u8>>()
  for input in start + inputs + all_the_way_back {
    line = duel.line_for(input)
    reply = duel.say(line)
    if reply.starts_with("You keep") or reply.starts_with("Rival keeps") { standing.push(line) }
    if input != :word(:undo) { continue }

    expect (reply == nothing_to_undo) == (standing.pop() is none)
    var replayed = copy fresh
    for move in standing { _ = replayed.say(move) }
    expect duel == replayed
  }
}

// Each `next` or `why` among these starts a search, so longer lists are slow.
type Inputs = List<Input> where it.size <= 64

test "whatever came before it, a typo names the routine that go performs, if there is one" (
  inputs: Inputs,
  has_stray_hoop: Bool,
) {
  var duel = duel_after(7, :pro, moves_in_deal_7), standing: Text? = none
  for input in inputs {
    if input is :word(:quit) { continue }
    reply = duel.reply_to(duel.line_for(input))
    if duel.has_left() { return }
    if reply[0].strip_prefix("Rehearsing ") is some(rest) { standing = rest.trim_suffix(".") }
    if not duel.draft.is_over() {
      standing = none
      duel.finish_draft()
    }
  }

  stray = letter(duel.draft.hand(:rival)[0].id)
  refusal = if has_stray_hoop { "{stray} isn't one of your hoops." } else { not_understood }
  own = letter(duel.draft.hand(:you)[0].id)
  reply = duel.reply_to(if has_stray_hoop { "{own}{stray}" } else { "{own}z" })
  if standing is some(routine) {
    expect reply == [refusal, "Type go to perform {routine}, or rehearse another."]
    for word in ["go", "short"] { expect duel.reply_to(word).has("You perform {routine}.") }
  } else {
    expect reply == [refusal]
  }
}

test "after a pass you have the last turn, and a loose hand can all stay up" {
  hoops = hoops_with([9; 14])
  var duel = Duel {
    seed: 7,
    skill: :pro,
    draft: Draft.new(hoops, :you),
    outlook: Outlook.new(hoops),
  }

  var reply = duel.say("pass")
  for turn in 1..=3 {
    expect reply.contains("Your turn (the last).") == (turn == 3)
    reply = duel.grab_dearest()
  }

  expect duel.say("hint").ends_with("keep every hoop up, in a routine of 6 beats.")
  expect duel.say("solve").contains("Safe: every hoop stays up.")
}
