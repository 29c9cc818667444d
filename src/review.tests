import ./draft { Move }
import ./fixtures { random_draft }
import ./model { DraftModel }

fn modeled_lead(edit model: DraftModel, draft: Draft) -> Int {
  if draft.opener == :you { model.lead(draft) } else { -model.lead(draft) }
}

fn in_words(lead: Int) -> Text {
  if lead == 0 { "level" } else { "{lead.abs()} {if lead < 0 { "behind" } else { "ahead" }}" }
}

// Writes the review by trying both openers, and every move on every turn, with no pruning.
fn modeled_review(finished: Draft, outlook: Outlook) -> List<Text> {
  var model = DraftModel.new(outlook), draft = Draft.new(finished.hoops, finished.opener)
  start = modeled_lead(edit model, draft)
  missed = modeled_lead(edit model, Draft.new(draft.hoops, draft.opener.other())) - start
  (chosen, other) = if draft.opener == :you { ("open", "Passing") } else { ("pass", "Opening") }
  var lines: List<Text> = ["With perfect play, you start {in_words(start)}."]

  // The choice to open or pass counts as turn 0.
  var your_slips = List<(Int, Int)>()
  if missed > 0 {
    lines[0] += " {other} was {missed} better."
    your_slips.push((-missed, 0))
  }

  for at, move in finished.moves {
    (name, sign) = if draft.mover() == :you { ("You", 1) } else { ("Rival", -1) }
    var choices = List<(Int, Text)>()
    for keep in draft.hoops_in(:rack) {
      for toss in draft.hoops_in(:rack) {
        var next = copy draft
        next.play(Move { keep: keep.id, toss: toss.id }) catch _ { continue }
        worth = sign * modeled_lead(edit model, next)
        choices.push((-worth, "{letter(keep.id)} {letter(toss.id)}"))
      }
    }

    draft.play(move)
    lead = modeled_lead(edit model, draft)
    (negated_best, best_move) = choices.sorted()[0]
    slip = -negated_best - sign * lead
    better = if slip > 0 { " {best_move} was {slip} better." } else { "" }
    played = "{name} kept {letter(move.keep)} and tossed {letter(move.toss)}"
    lines.push("{at + 1}. {played}: you're {in_words(lead)}.{better}")
    if name == "You" and slip > 0 { your_slips.push((-slip, at + 1)) }
  }

  (_, turn) = your_slips.min() else return lines + ["You drafted perfectly."]
  if turn == 0 { return lines + ["Your costliest choice was to {chosen}."] }
  lines + ["Your costliest turn was turn {turn}."]
}

test "a review says what trying every move finds, whoever opens" {
  set_time_limit(120s)
  seed = each(0..4)
  draft = random_draft(seed, if seed % 2 == 0 { :you } else { :rival })
  outlook = Outlook.new(draft.hoops)
  expect review(draft, outlook) == modeled_review(draft, outlook)
}

test "the costliest turn is yours, and the earliest of those that gave away most" {
  draft = random_draft(0, :you)
  expect conclusion(draft, [0, -2, 20, 20, 17, 14, 14]) == "Your costliest turn was turn 4."
  expect conclusion(draft, [0, -3, 20, 20, 17, 14, 14]) == "Your costliest turn was turn 1."
  expect conclusion(draft, [0, 0, 20, 20, 20, 19, 30]) == "Your costliest turn was turn 5."
  expect conclusion(draft, [0, 0, 20, 25, 25, 25, 30]) == "You drafted perfectly."
  expect conclusion(random_draft(0, :rival), [0, 9, 8, 8, 8, 8, 6])
    == "Your costliest turn was turn 6."
}

test "opening or passing is the costliest choice, unless a turn of yours gave away more" {
  // Starting 2 behind, and not 2 ahead, gives away 4.
  (opened, passed) = (random_draft(0, :you), random_draft(0, :rival))
  expect conclusion(opened, [-2, -6, 9, 9, 5, 1, 1]) == "Your costliest choice was to open."
  expect conclusion(opened, [-2, -6, 9, 9, 5, 0, 0]) == "Your costliest turn was turn 5."
  expect conclusion(passed, [-2, 9, 5, 1, 1, 1, -3]) == "Your costliest choice was to pass."
  expect conclusion(passed, [-2, 9, 4, 1, 1, 1, -3]) == "Your costliest turn was turn 2."
}
