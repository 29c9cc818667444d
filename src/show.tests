import random
import ./draft { Move, Performer }
import ./fixtures { random_draft, sample_deal }

test "a full show of four hoops, line by line" {
  var draft = Draft.new(sample_deal(), :you)
  draft.play(Move { keep: 0, toss: 3 })
  draft.play(Move { keep: 1, toss: 2 })
  expect perform(draft, [2, 0, 2], [1, 3], :full)[6..] == [
    "         You               |   Rival",
    " hoop    A  C              |   B  D",
    "limit    2  3              |   4  4",
    "    1  > 1 (C)             | >(B) 3",
    "    2   (A) 2              |   3 (D)",
    "    3    1 (C)             | >(B) 3",
    "    4  > X (C)             |   3 (D)              You drop A!",
    "    5   (.) 2              | >(B) 3",
    "    6    . (C)             |   3 (D)",
    "",
    "You    A -14  C +12  = -2",
    "Rival  B +13  D +11  = 24",
    "",
    "Your rival wins, 24 to -2.",
  ]
}

test "a win and a tie are announced" {
  expect announce(Verdict { your_score: 5, rival_score: -1, winner: :you })
    == "You win, 5 to -1. Take a bow!"
  expect announce(Verdict { your_score: 5, rival_score: 5, winner: none })
    == "It's a tie at 5. You share the bow."
}

// Half of these push every hoop in turn, so that some hoops stay up.
fn random_routine(hand: [Hoop], edit rng: random.Rng) -> Routine {
  var pushes = if rng.chance(0.5) { hand.map(hoop => hoop.id) } else { [] }
  for _ in 0..rng.between(1, 12) {
    pushes.insert(rng.below(pushes.size + 1), hand[rng.below(hand.size)].id)
  }

  pushes
}

// Reads one side of the printed show, checks it against a countdown for each hoop, and returns the
// score that a spectator would give.
fn watch(rows: [Text], column: Int, hand: [Hoop], routine: Routine) -> Int {
  var total = 0
  for at, hoop in hand {
    var left: Int = hoop.limit
    for beat, row in rows {
      is_pushed = routine[beat % routine.size] == hoop.id
      var expected = "."
      if left > 0 {
        left = if is_pushed { hoop.limit } else { left - 1 }
        expected = if is_pushed { "{letter(hoop.id)}" } else if left == 0 { "X" } else { "{left}" }
      }

      expect "{Char(row[column + 3 * at])}" == expected
    }

    total += if left > 0 { hoop.applause } else { -hoop.applause }
  }

  total
}

test "what the audience sees is what's scored" (seed: u32, length: Length) {
  draft = random_draft(seed, :you)
  var rng = random.new(seed)
  yours = random_routine(draft.hand(:you), edit rng)
  rivals = random_routine(draft.hand(:rival), edit rng)
  lines = perform(draft, yours, rivals, length)
  rows = lines[9..lines.size - 5]

  expect lines[lines.size - 4].ends_with("= {watch(rows, 9, draft.hand(:you), yours)}")
  expect lines[lines.size - 3].ends_with("= {watch(rows, 31, draft.hand(:rival), rivals)}")
}

// The hoops that one side of a row marks as falling, in the words that call them out.
fn cry(subject: Str, row: Str, column: Int, hand: [Hoop]) -> List<Text> {
  var fallen = List<Text>()
  for at, hoop in hand {
    if row[column + 3 * at] == 'X' { fallen.push("{letter(hoop.id)}") }
  }

  if fallen.is_empty() { [] } else { ["{subject} {fallen.join(", ")}!"] }
}

fn expect_tally(tally: Str, rows: [Text], column: Int, hand: [Hoop]) {
  for at, hoop in hand {
    sign = if rows.any(row => row[column + 3 * at] == 'X') { "-" } else { "+" }
    expect tally.contains("{letter(hoop.id)} {sign}{hoop.applause} ")
  }
}

test "each fall is called out on its beat, and taken off in the tally" (
  seed: u32,
  opener: Performer,
  length: Length,
) {
  draft = random_draft(seed, opener)
  (your_hand, rival_hand) = (draft.hand(:you), draft.hand(:rival))
  var rng = random.new(seed)
  yours = random_routine(your_hand, edit rng)
  rivals = random_routine(rival_hand, edit rng)
  lines = perform(draft, yours, rivals, length)
  rows = lines[9..lines.size - 5]

  for beat, row in rows {
    cries = cry("You drop", row, 9, your_hand) + cry("Rival drops", row, 31, rival_hand)
    expect row[..5].trim() == "{beat + 1}"
    expect row[min(50, row.size)..] == cries.join(" ")
  }

  expect_tally(lines[lines.size - 4], rows, 9, your_hand)
  expect_tally(lines[lines.size - 3], rows, 31, rival_hand)
}

test "a short show is the full one, cut once both routines are played and no fall is left" (
  seed: u32,
  opener: Performer,
) {
  draft = random_draft(seed, opener)
  var rng = random.new(seed)
  yours = random_routine(draft.hand(:you), edit rng)
  rivals = random_routine(draft.hand(:rival), edit rng)
  full = perform(draft, yours, rivals, :full)

  var rows = copy full[9..full.size - 5]
  while rows.size > max(yours.size, rivals.size) and not rows[rows.size - 1].contains("X") {
    _ = rows.pop()
  }

  expect perform(draft, yours, rivals, :short) == full[..9] + rows + full.last_items(5)
}
