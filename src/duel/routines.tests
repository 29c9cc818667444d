// Each `next` or `why` among these starts a search, so longer lists are slow.
type Inputs = List<Input> where it.size <= 64

test "after the draft, a row of your own hoops is rehearsed" {
  var duel = duel_after(7, :pro, moves_in_deal_7)
  expect duel.say("a b d").contains("This would score 30.")

  reminder = "Type go to perform A B D (3 beats), or rehearse another."
  expect duel.reply_to("a b c") == ["C isn't one of your hoops.", reminder]
  expect duel.reply_to("a h") == ["H isn't one of your hoops.", reminder]
}

test "a late first push drops a hoop from a hand that can all stay up, and solve keeps it up" {
  var duel = duel_after(-22, :pro, ["c n", "f l", "b i"])
  expect duel.say("hint")
    == "The best that you can score is 63: keep every hoop up, in a routine of 7 beats."
  expect duel.reply_to("mkjfcb") == [
    "Rehearsing M K J F C B (6 beats).",
    "Not every hoop stays up. This would score 27.",
    "  B (limit 4) falls on beat 4: its first push comes too late.",
    "Type go to perform it, or rehearse another.",
  ]
  expect duel.reply_to("solve") == [
    "Rehearsing B C F B J K M (7 beats).",
    "Safe: every hoop stays up. This would score 63.",
    "Type go to perform it, or rehearse another.",
  ]
}

test "a line that isn't a routine leaves the rehearsed one in place" {
  var duel = duel_after(7, :pro, moves_in_deal_7 + ["b a"])
  _ = duel.say(each("hint", "look", "help", "pass", "short", "why", "", "what?"))
  expect duel.say("go").contains("You perform B A (2 beats).")
}

test "after a typo, you're told which routine go would still perform" {
  var duel = duel_after(370, :pro, ["a b", "c e", "g h"])
  expect duel.reply_to("acb") == ["B isn't one of your hoops."]
  expect duel.reply_to("acx") == [not_understood]

  _ = duel.say("ac")
  reminder = "Type go to perform A C (2 beats), or rehearse another."
  expect duel.reply_to("acb") == ["B isn't one of your hoops.", reminder]
  expect duel.reply_to("acx") == [not_understood, reminder]
  expect duel.reply_to("go").has("You perform A C (2 beats).")
}

test "the routine that's named after a typo is the latest, whether it's yours or solve's" {
  var duel = duel_after(370, :pro, ["a b", "c e", "g h", "ac", "hint", "solve"])
  reminder = "Type go to perform A G K A M G A N K A G M A N (14 beats), or rehearse another."
  expect duel.reply_to("b") == ["B isn't one of your hoops.", reminder]
  expect duel.reply_to("go on") == [not_understood, reminder]

  _ = duel.say("ac")
  expect duel.reply_to("?")
    == [not_understood, "Type go to perform A C (2 beats), or rehearse another."]
}

test "whatever came before it, a typo names the routine that go performs, if there is one" (
  inputs: Inputs,
  has_stray_hoop: Bool,
) {
  var duel = duel_after(7, :pro, moves_in_deal_7), standing: Text? = none
  for input in inputs {
    if input is :word(:quit) { continue }
    reply = duel.reply_to(duel.line_for(input))
    if duel.has_left() { return }
    if reply[0].strip_prefix("Rehearsing ") is some(rest) { standing = rest.trim_suffix(".") }
    if not duel.draft.is_over() {
      standing = none
      duel.finish_draft()
    }
  }

  stray = letter(duel.draft.hand(:rival)[0].id)
  refusal = if has_stray_hoop { "{stray} isn't one of your hoops." } else { not_understood }
  own = letter(duel.draft.hand(:you)[0].id)
  reply = duel.reply_to(if has_stray_hoop { "{own}{stray}" } else { "{own}z" })
  if standing is some(routine) {
    expect reply == [refusal, "Type go to perform {routine}, or rehearse another."]
    for word in ["go", "short"] { expect duel.reply_to(word).has("You perform {routine}.") }
  } else {
    expect reply == [refusal]
  }
}
