const short_show_of_deal_7: Str = """
  You perform A B D (3 beats).
  Rival performs C F G C K M N (7 beats).

  (A) is a push, and > is the top of a routine. A number is the beats that a hoop
  has left, so a 1 has to be pushed next. X is a fall.

           You               |   Rival
   hoop    A  B  D  E  I  L  |   C  F  G  K  M  N
  limit    3  3  4  5  6  7  |   4  7  9  8  9  8
      1  >(A) 2  3  4  5  6  | >(C) 6  8  7  8  7
      2    2 (B) 2  3  4  5  |   3 (F) 7  6  7  6
      3    1  2 (D) 2  3  4  |   2  6 (G) 5  6  5
      4  >(A) 1  3  1  2  3  |  (C) 5  8  4  5  4
      5    2 (B) 2  X  1  2  |   3  4  7 (K) 4  3   You drop E!
      6    1  2 (D) .  X  1  |   2  3  6  7 (M) 2   You drop I!
      7  >(A) 1  3  .  .  X  |   1  2  5  6  8 (N)  You drop L!

  You    A +20  B +19  D +17  E -15  I -8   L -3   = 30
  Rival  C +18  F +13  G +12  K +4   M +2   N +1   = 50

  Your rival wins, 50 to 30.
  No routine scores more with your hoops.
  To play this deal again: --seed 7 --rival pro
  Type why to review the draft, undo to go back, next for a new deal, or quit.
  """

// Checks that `short` changes nothing, and prints `go`'s show with only this many of its beats.
fn Duel.check_short(edit self, beats: Int) {
  before = copy self
  :show(short) = @respond("short") else panic("short gives a show")
  expect self == before

  :show(full) = @respond("go") else panic("go gives a show")
  expect short == Show { ..full, beats: full.beats[..beats] }
}

test "go performs the last routine that was accepted, and the duel stays on" {
  var duel = duel_after(7, :pro, moves_in_deal_7)
  expect duel.say("go").starts_with(nothing_rehearsed)
  duel.say_all(["a", "a b d", "a b c"])

  show = duel.say("go")
  expect show.contains("You perform A B D (3 beats).")
  expect show.contains("Your rival wins, 50 to 30.")
  expect not duel.has_left()
}

test "after a show you can perform the same routine again, or another, or go back" {
  var duel = duel_after(7, :pro, moves_in_deal_7 + ["abd", "undo", "f k"])
  expect duel.say("abe") == "E isn't one of your hoops."
  _ = duel.say("abf")
  show = duel.say("go")
  expect show.contains("Your rival wins, 52 to 26.")
  expect duel.reply_to("x")
    == [not_understood, "Type go to perform A B F (3 beats), or rehearse another."]
  expect duel.say("go") == show

  _ = duel.say("solve")
  expect duel.say("go").contains("Your rival wins, 52 to 38.")
  expect duel.say("undo").starts_with("You take back keeping F and tossing K.")
  expect duel.say("go").starts_with(nothing_rehearsed)
}

test "a show ends with how to play the same duel again, and what you can do now" {
  var duel = Duel.new(-12, :rookie)
  duel.finish_draft()
  _ = duel.say("solve")
  expect duel.reply_to("go").last_items(2) == [
    "To play this deal again: --seed -12 --rival rookie",
    "Type why to review the draft, undo to go back, next for a new deal, or quit.",
  ]
}

test "equal scores are a tie" {
  var duel = duel_after(7, :pro, ["h j", "c l", "e n"])
  expect duel.say("hint")
    == "The best that you can score is 53: give up I, M, in a routine of 8 beats."
  _ = duel.say("solve")
  :show(show) = duel.respond("go") else panic("go gives a show")
  expect show.ending == [
    "",
    "You    B +19  C +18  E +15  H +11  I -8   M -2   = 53",
    "Rival  A +20  F +13  G +12  J +6   L +3   N -1   = 53",
    "",
    "It's a tie at 53. You share the bow.",
    "No routine scores more with your hoops.",
    "To play this deal again: --seed 7 --rival pro",
    "Type why to review the draft, undo to go back, next for a new deal, or quit.",
  ]
}

test "after a weak act, the best one is shown" {
  var duel = duel_after(7, :pro, moves_in_deal_7 + ["a"])
  expect duel.say("go").contains("Your hoops could have scored 30, with A B D (3 beats).")
}

test "short plays both routines through once, and go still plays the full show" {
  var duel = duel_after(7, :pro, moves_in_deal_7 + ["solve"])
  expect duel.say("short") == "\n{short_show_of_deal_7}"
  expect duel.reply_to("go").count(line => line.contains(" | ")) == 3 + 16
  duel.check_short(beats: 7)
}

test "short lasts as long as the longer routine, whoever's that is" {
  var duel = duel_after(10, :pro, ["d f", "b g", "h k", "solve"])
  for _ in 0..2 { duel.check_short(beats: 12) }

  duel = duel_after(4, :pro, ["b l", "d j", "c k"])
  for routine in ["solve", "b"] {
    _ = duel.say(routine)
    duel.check_short(beats: 16)
  }

  duel = duel_after(40, :pro, ["c e", "b n", "h m", "bcbhjk", "bca"])
  duel.check_short(beats: 6)
}

test "short runs on to a later fall, whoever's that is" {
  // The routines have 3 and 6 beats.
  var duel = duel_after(40, :pro, ["c e", "b n", "h m", "bcf"])
  duel.check_short(beats: 8)
  expect duel.say("short").contains("You drop H!\n\n")

  // These have 8 and 6.
  duel = duel_after(8, :pro, ["a b", "c f", "g i", "solve"])
  duel.check_short(beats: 9)
  expect duel.say("short").contains("Rival drops L!\n\n")

  // These have 7 and 6, and the late fall decides the duel.
  duel = duel_after(-22, :pro, ["c n", "f l", "b i", "solve"])
  duel.check_short(beats: 9)
  expect duel.say("short").contains("Rival drops N!\n\n")
  expect duel.reply_to("short").has("You win, 63 to 62. Take a bow!")

  // These have 2 and 6.
  duel = duel_after(370, :pro, ["a b", "c e", "g h", "ac"])
  duel.check_short(beats: 9)
  expect duel.say("short").contains("You drop N!\n\n")

  // These have 8 and 7, and D only falls where its routine repeats.
  duel = duel_after(7, :pro, moves_in_deal_7 + ["abdabdbb"])
  duel.check_short(beats: 10)
  expect duel.say("short").contains("You drop D!\n\n")
}

test "with no routine rehearsed since your hand changed, short replies as go does" {
  lines: List<Str> = each(
    [],
    moves_in_deal_7,
    moves_in_deal_7 + ["abd", "undo"],
    moves_in_deal_7 + ["abd", "undo", "e k"],
    moves_in_deal_7 + ["abd", "undo", "f k"],
    moves_in_deal_7 + ["abd", "short", "next"],
  )
  var duel = duel_after(7, :pro, lines)
  reply = duel.say("short")
  expect reply.starts_with(nothing_rehearsed) and reply == duel.say("go")
}

test "short is read like any other word, and the prompt still names only go" {
  var duel = duel_after(7, :pro, ["a n", "b m", "f k", "abf"])
  for typo in ["shorts", "short go"] {
    expect duel.reply_to(typo)
      == [not_understood, "Type go to perform A B F (3 beats), or rehearse another."]
  }

  expect duel.say(" SHORT ") == duel.say("short")
  duel.check_short(beats: 8)
}
