import ./draft { Move }
import ./fixtures { hoops_with, random_draft, sample_deal }

test "a hoop earns its applause if it stays up, and costs as much if it falls" {
  hand = hoops_with([2, 4, 4])
  expect score(hand, [0, 1, 0, 2]) == 14 + 13 + 12
  expect score(hand, [0, 1, 2]) == -14 + 13 + 12
  expect score(hand, [0]) == 14 - 13 - 12
}

test "a gift counts, whether or not it's pushed" {
  var draft = Draft.new(sample_deal(), :you)
  draft.play(Move { keep: 0, toss: 3 })
  draft.play(Move { keep: 1, toss: 2 })
  expect judge(draft, [0, 2], [1, 3]) == Verdict { your_score: 26, rival_score: 24, winner: :you }
  expect judge(draft, [0], [1, 3]) == Verdict { your_score: 2, rival_score: 24, winner: :rival }
  expect judge(draft, [0], [1]) == Verdict { your_score: 2, rival_score: 2, winner: none }
}

test "trading seats trades the scores" (seed: u32, first: Routine, second: Routine) {
  verdict = judge(random_draft(seed, :you), first, second)
  expect judge(random_draft(seed, :rival), second, first) == Verdict {
    your_score: verdict.rival_score,
    rival_score: verdict.your_score,
    winner: verdict.winner.map(winner => winner.other()),
  }
}
