import ./fixtures { random_draft }

type TurnsTaken = Int where 1 <= it <= 6

test "each hand's share of the beats is rounded up, and is only said to be about that" (
  seed: u32,
  opener: Performer,
  turns: TurnsTaken,
) {
  draft = random_draft(seed, opener, turns)
  (performer, title) = each((Performer.you, "Your hoops"), (Performer.rival, "Rival's"))
  heading = board(draft).first_where(line => line.starts_with(title)) else panic("it has a table")

  // Over this many beats, each hoop needs a whole number of pushes.
  var beats = 1
  for hoop in draft.hand(performer) { beats *= hoop.limit }

  pushes = draft.hand(performer).sum(hoop => beats / hoop.limit)
  var percent = 0
  while percent * beats < 100 * pushes { percent += 1 }

  expect heading.cut_text("need ").1 == "about {percent}% of the beats"
}
