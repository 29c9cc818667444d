const review_of_deal_7: Str = """
  With perfect play, you start 1 ahead.
  1. You kept A and tossed N: you're 5 behind. G I was 6 better.
  2. Rival kept C and tossed D: you're 3 behind. F J was 2 better.
  3. Rival kept G and tossed L: you're 2 behind. G H was 1 better.
  4. You kept B and tossed M: you're 14 behind. E F was 12 better.
  5. You kept E and tossed K: you're 20 behind. F K was 6 better.
  6. Rival kept F and tossed I: you're 20 behind.
  Your costliest turn was turn 4.
  """

// Makes the best move on each of your turns, and returns the review.
fn Duel.review_of_best_moves(edit self) -> List<Text> {
  while not @draft.is_over() { _ = @say(line_of(@computer_move(:star))) }
  @reply_to("why")
}

// Reads the lead in a line of a review.
fn lead_in(line: Str) -> Int {
  words = line.words().list()
  at = words.find_where(word => word is "ahead." | "behind.") else return 0
  amount = words[at - 1].to_int() else panic("a lead is a number")
  if words[at] == "ahead." { amount } else { -amount }
}

test "why reviews a finished draft, whatever you rehearsed" {
  var duel = Duel.new(7, :pro)
  for line in moves_in_deal_7 {
    expect duel.say("why") == "Finish the draft first, or type hint."
    _ = duel.say(line)
  }

  expect duel.say("why") == review_of_deal_7
  _ = duel.say("a")
  expect duel.say(" WHY ") == review_of_deal_7
  _ = duel.say("go")
  expect duel.say("why") == review_of_deal_7
}

test "why gives no line to a pass, or to a move that was taken back" {
  var duel = duel_after(14, :star, ["pass", "f j", "d e", "m n"])
  expect duel.reply_to("why") == [
    "With perfect play, you start level.",
    "1. Rival kept A and tossed B: you're level.",
    "2. You kept F and tossed J: you're level.",
    "3. You kept D and tossed E: you're level.",
    "4. Rival kept G and tossed I: you're level.",
    "5. Rival kept H and tossed K: you're level.",
    "6. You kept M and tossed N: you're level.",
    "You drafted perfectly.",
  ]

  duel.say_all(["undo", "undo", "undo", "m n", "k l", "f g"])
  expect duel.reply_to("why") == [
    "With perfect play, you start level.",
    "1. Rival kept A and tossed B: you're level.",
    "2. You kept M and tossed N: you're 12 behind. D E was 12 better.",
    "3. You kept K and tossed L: you're 37 behind. D E was 25 better.",
    "4. Rival kept C and tossed E: you're 37 behind.",
    "5. Rival kept D and tossed I: you're 37 behind.",
    "6. You kept F and tossed G: you're 40 behind. F H was 3 better.",
    "Your costliest turn was turn 3.",
  ]
}

test "why holds the rookie to perfect play, and names the earlier of two equal slips" {
  var duel = duel_after(9, :rookie, ["d l", "h k", "c m"])
  expect duel.reply_to("why") == [
    "With perfect play, you start 11 ahead.",
    "1. You kept D and tossed L: you're 14 behind. C E was 25 better.",
    "2. Rival kept F and tossed G: you're 7 behind. C E was 7 better.",
    "3. Rival kept A and tossed N: you're 25 ahead. C E was 32 better.",
    "4. You kept H and tossed K: you're 21 ahead. C E was 4 better.",
    "5. You kept C and tossed M: you're 4 behind. C E was 25 better.",
    "6. Rival kept B and tossed E: you're 4 behind.",
    "Your costliest turn was turn 1.",
  ]
}

test "why blames a pass that gave away a won duel" {
  var duel = duel_after(7, :star, ["pass", "c j", "h k", "e m"])
  expect duel.reply_to("why") == [
    "With perfect play, you start 1 behind. Opening was 2 better.",
    "1. Rival kept G and tossed I: you're 1 behind.",
    "2. You kept C and tossed J: you're 1 behind.",
    "3. You kept H and tossed K: you're 1 behind.",
    "4. Rival kept A and tossed B: you're 1 behind.",
    "5. Rival kept F and tossed L: you're 1 behind.",
    "6. You kept E and tossed M: you're 1 behind.",
    "Your costliest choice was to pass.",
  ]
}

test "why blames opening, when a pass was better" {
  var duel = duel_after(88, :pro, ["e i", "a b", "c h"])
  expect duel.reply_to("why") == [
    "With perfect play, you start 4 behind. Passing was 8 better.",
    "1. You kept E and tossed I: you're 4 behind.",
    "2. Rival kept D and tossed N: you're 22 ahead. A B was 26 better.",
    "3. Rival kept F and tossed G: you're 34 ahead. A B was 12 better.",
    "4. You kept A and tossed B: you're 34 ahead.",
    "5. You kept C and tossed H: you're 34 ahead.",
    "6. Rival kept J and tossed K: you're 34 ahead.",
    "Your costliest choice was to open.",
  ]
}

test "why names a pass ahead of an equally costly turn, and not once it's taken back" {
  var duel = duel_after(7, :pro, ["pass", "f m", "g i", "a b"])
  expect duel.reply_to("why") == [
    "With perfect play, you start 1 behind. Opening was 2 better.",
    "1. Rival kept H and tossed J: you're 1 ahead. G I was 2 better.",
    "2. You kept F and tossed M: you're 1 ahead.",
    "3. You kept G and tossed I: you're 1 behind. G L was 2 better.",
    "4. Rival kept C and tossed L: you're level. A B was 1 better.",
    "5. Rival kept E and tossed N: you're level.",
    "6. You kept A and tossed B: you're level.",
    "Your costliest choice was to pass.",
  ]

  duel.say_all(["undo", "undo", "undo", "undo"] + moves_in_deal_7)
  expect duel.say("why") == review_of_deal_7
}

test "why says that a pass was better, but names a turn that cost more" {
  var duel = duel_after(84, :pro, ["e n", "h m", "g j"])
  expect duel.reply_to("why") == [
    "With perfect play, you start 1 behind. Passing was 2 better.",
    "1. You kept E and tossed N: you're 8 behind. B C was 7 better.",
    "2. Rival kept D and tossed K: you're 6 ahead. B C was 14 better.",
    "3. Rival kept B and tossed C: you're 6 ahead.",
    "4. You kept H and tossed M: you're 6 ahead.",
    "5. You kept G and tossed J: you're 6 ahead.",
    "6. Rival kept F and tossed L: you're 6 ahead.",
    "Your costliest turn was turn 1.",
  ]
}

test "why doesn't blame a pass that was the better choice" {
  var duel = duel_after(88, :star, ["pass", "a b", "f h", "d m"])
  expect duel.reply_to("why") == [
    "With perfect play, you start 4 ahead.",
    "1. Rival kept E and tossed I: you're 4 ahead.",
    "2. You kept A and tossed B: you're 4 ahead.",
    "3. You kept F and tossed H: you're 4 ahead.",
    "4. Rival kept C and tossed L: you're 4 ahead.",
    "5. Rival kept G and tossed N: you're 4 ahead.",
    "6. You kept D and tossed M: you're 4 ahead.",
    "You drafted perfectly.",
  ]
}

test "of opening and passing on one deal, why blames the one that starts lower, by the difference" {
  set_time_limit(120s)

  // Deal 14 starts level, and on deals 84 and 88 a pass is better.
  var opened = Duel.new(each(0, 1, 2, 3, 4, 5, 6, 7, 14, 84, 88), :rookie)
  var passed = copy opened
  _ = passed.say("pass")
  (opening, passing) = (opened.review_of_best_moves(), passed.review_of_best_moves())

  for (lines, other, choice, better) in [
    (opening, passing, "open", "Passing"),
    (passing, opening, "pass", "Opening"),
  ] {
    missed = lead_in(other[0]) - lead_in(lines[0])
    if missed > 0 {
      expect lines[0].ends_with(". {better} was {missed} better.")
      expect lines[7] == "Your costliest choice was to {choice}."
    } else {
      expect not lines[0].contains("better") and lines[7] == "You drafted perfectly."

      // A player who's praised has ended with all that either choice could have forced.
      expect lead_in(lines[6]) >= max(lead_in(opening[0]), lead_in(passing[0]))
    }
  }
}
