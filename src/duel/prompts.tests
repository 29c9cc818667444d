import ../command { Word }

const help_page: Str = """
  Each hoop has its applause, and a limit: the most beats from one push to the
  next. On your turn, keep one hoop and toss a cheaper one to your rival. When
  you each hold six, write a routine that repeats, with one push on each beat.
  A hoop that stays up earns its applause. One that falls costs you as much.

  In the draft
    C H        keep hoop C, and toss hoop H
    pass       let your rival open the draft
  After the draft
    C H C J    rehearse this routine, as often as you like
    go         perform the routine that you last rehearsed
    short      perform it in a shorter show
    solve      have the computer write your best routine
    why        review the draft, turn by turn
  At any time
    hint       ask for a nudge
    look       see the hoops again
    undo       take back your latest move
    next       start the next deal
    help       see this page
    quit       leave the ring
  """

const first_board_of_deal_7: Str = """
  The rack       A   B   C   D   E   F   G   H   I   J   K   L   M   N
    applause    20  19  18  17  15  13  12  11   8   6   4   3   2   1
    limit        3   3   4   4   5   7   9   9   6   6   8   7   9   8
  """

const middle_board_of_deal_7: Str = """
  The rack       B   E   F   H   I   J   K   M
    applause    19  15  13  11   8   6   4   2
    limit        3   5   7   9   6   6   8   9

  Rival's        C   G   N    need about 49% of the beats
    applause    18  12   1
    limit        4   9   8

  Your hoops     A   D   L    need about 73% of the beats
    applause    20  17   3
    limit        3   4   7
  """

const last_board_of_deal_7: Str = """
  Rival's        C   F   G   K   M   N    need about 87% of the beats
    applause    18  13  12   4   2   1
    limit        4   7   9   8   9   8

  Your hoops     A   B   D   E   I   L    need about 143% of the beats
    applause    20  19  17  15   8   3
    limit        3   3   4   5   6   7
  """

// A blank line gets just the prompt, which `look` and `help` end with too.
fn Duel.check_prompt(edit self, hoops: Str, prompt: [Str]) {
  asked = prompt.join("\n")
  expect @say("") == asked
  expect @say("look") == "\n{hoops}\n\n{asked}"
  expect @say("help") == "{help_page}\n\n{asked}"
}

test "in the draft, the prompt gives the turns to come and a move to try" {
  var duel = Duel.new(7, :pro)
  duel.check_prompt(first_board_of_deal_7, [
    "Your turn (then: rival, rival, you, you, rival).",
    "Type a hoop to keep and a cheaper one to toss, such as A N.",
  ])

  _ = duel.say("a n")
  duel.check_prompt(middle_board_of_deal_7, [
    "Your turn (then: you, rival).",
    "Type a hoop to keep and a cheaper one to toss, such as B M.",
  ])
}

test "after the draft, the prompt asks for a routine, and then names the one that's rehearsed" {
  var duel = duel_after(7, :pro, moves_in_deal_7)
  duel.check_prompt(last_board_of_deal_7, [
    "Write a routine of any length, with a hoop for each beat, such as A B D E I L.",
    "You'll see it rehearsed before you perform. For help, type hint or solve.",
  ])

  _ = duel.say("abd")
  duel.check_prompt(last_board_of_deal_7, [
    "Type go to perform A B D (3 beats), or rehearse another.",
  ])
}

test "the board doesn't say that a hoop of limit 3 needs at least 34% of the beats" {
  var duel = Duel.new(5, :pro)
  lines = duel.reply_to("pass")
  expect lines.has("Your hoops     B    need about 34% of the beats")
  expect lines.has("Rival's        A    need about 25% of the beats")
}

test "help lists every word" {
  var duel = Duel.new(7, :pro)
  page = duel.say("help")
  for word in Word.all { expect page.contains("\n  {word.name} ") }
}
