import ./fixtures { random_draft, sample_deal }

test "a turn keeps one hoop and tosses the other" {
  var draft = Draft.new(sample_deal(), :you)
  draft.play(Move { keep: 1, toss: 5 })
  expect draft.hand(:you).map(hoop => hoop.id) == [1]
  expect draft.hand(:rival).map(hoop => hoop.id) == [5]
  expect draft.hoops_in(:rack).size == 12
}

test "a refusal says what's wrong" {
  var draft = Draft.new(sample_deal(), :you)
  draft.play(Move { keep: 1, toss: 5 })
  expect draft.play(Move { keep: 1, toss: 6 }) fails :taken(1)
  expect draft.play(Move { keep: 0, toss: 5 }) fails :taken(5)
  expect draft.play(Move { keep: 3, toss: 2 }) fails :not_cheaper
  expect draft.play(Move { keep: 3, toss: 3 }) fails :not_cheaper
}

test "the order snakes, and each performer has three turns" {
  draft = Draft.new(sample_deal(), :rival)
  expect List.filled_by(turn_count, turn => draft.mover_on(turn))
    == [:rival, :you, :you, :rival, :rival, :you]
}

test "any draft can be played to its end, and leaves two hoops" (seed: u32, opener: Performer) {
  var draft = random_draft(seed, opener)
  expect draft.hand(:you).size == 6 and draft.hand(:rival).size == 6
  [dear, cheap] = draft.hoops_in(:rack) else panic("two hoops are left")
  expect draft.play(Move { keep: dear.id, toss: cheap.id }) fails :draft_over
}

test "a draft rewinds to just what it was before each turn" (seed: u32, opener: Performer) {
  finished = random_draft(seed, opener)
  for turns in 0..=turn_count {
    expect finished.rewound_to(turns) == random_draft(seed, opener, turns)
  }
}
