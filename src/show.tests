import random
import ./draft { Move, Performer }
import ./fixtures { random_draft, sample_deal }

const afterword = Afterword { remark: "Well spun.", seed: 5, skill: :pro }

test "a full show of four hoops, line by line" {
  var draft = Draft.new(sample_deal(), :you)
  draft.play(Move { keep: 0, toss: 3 })
  draft.play(Move { keep: 1, toss: 2 })
  expect perform(draft, [2, 0, 2], [1, 3], :full, afterword).lines() == [
    "",
    "You perform C A C (3 beats).",
    "Rival performs B D (2 beats).",
    "",
    legend,
    "",
    "         You               |   Rival",
    " hoop    A  C              |   B  D",
    "limit    2  3              |   4  4",
    "    1  > 1 (C)             | >(B) 3",
    "    2   (A) 2              |   3 (D)",
    "    3    1 (C)             | >(B) 3",
    "    4  > X (C)             |   3 (D)              You drop A!",
    "    5   (.) 2              | >(B) 3",
    "    6    . (C)             |   3 (D)",
    "",
    "You    A -14  C +12  = -2",
    "Rival  B +13  D +11  = 24",
    "",
    "Your rival wins, 24 to -2.",
    "Well spun.",
    "To play this deal again: --seed 5 --rival pro",
    "Type why to review the draft, undo to go back, next for a new deal, or quit.",
  ]
}

test "a win and a tie are announced" {
  expect announce(Verdict { your_score: 5, rival_score: -1, winner: :you })
    == "You win, 5 to -1. Take a bow!"
  expect announce(Verdict { your_score: 5, rival_score: 5, winner: none })
    == "It's a tie at 5. You share the bow."
}

// Half of these push every hoop in turn, so that some hoops stay up.
fn random_routine(hand: [Hoop], edit rng: random.Rng) -> Routine {
  var pushes = if rng.chance(0.5) { hand.map(hoop => hoop.id) } else { [] }
  for _ in 0..rng.between(1, 12) {
    pushes.insert(rng.below(pushes.size + 1), hand[rng.below(hand.size)].id)
  }

  pushes
}

// Where things are in a beat's row. Each hoop has a cell, and a side's column is its first cell's.
const beat_number_width = 5
const your_column = 9
const rival_column = 31
const cell_width = 3
const cries_column = 50

// Which lines of the ending have the tallies.
const your_tally_line = 1
const rival_tally_line = 2

// One performer's act, and where to find it in the printed show.
data Side { hand: List<Hoop>, routine: Routine, column: Int, tally_line: Int }

// What a row shows for the hoop at this position in the hand.
fn Side.cell(self, row: Str, at: Int) -> Char { Char(row[@column + cell_width * at]) }

// A finished draft, with a routine for each performer.
data Bill { draft: Draft, yours: Side, rivals: Side }

fn random_bill(seed: Int, opener: Performer) -> Bill {
  draft = random_draft(seed, opener)
  (your_hand, rival_hand) = (draft.hand(:you), draft.hand(:rival))
  var rng = random.new(seed)
  yours = Side {
    hand: your_hand,
    routine: random_routine(your_hand, edit rng),
    column: your_column,
    tally_line: your_tally_line,
  }

  rivals = Side {
    hand: rival_hand,
    routine: random_routine(rival_hand, edit rng),
    column: rival_column,
    tally_line: rival_tally_line,
  }

  Bill { draft, yours, rivals }
}

fn Bill.show(self, length: Length) -> Show {
  perform(@draft, @yours.routine, @rivals.routine, length, afterword)
}

// Reads this side of the printed rows, checks it against a countdown for each hoop, and returns the
// score that a spectator would give.
fn Side.watch(self, rows: [Text]) -> Int {
  var total = 0
  for at, hoop in @hand {
    var left: Int = hoop.limit
    for beat, row in rows {
      is_pushed = @routine[beat % @routine.size] == hoop.id
      var expected = "."
      if left > 0 {
        left = if is_pushed { hoop.limit } else { left - 1 }
        expected = if is_pushed { "{letter(hoop.id)}" } else if left == 0 { "X" } else { "{left}" }
      }

      expect "{@cell(row, at)}" == expected
    }

    total += if left > 0 { hoop.applause } else { -hoop.applause }
  }

  total
}

test "what the audience sees is what's scored" (seed: u32, length: Length) {
  bill = random_bill(seed, :you)
  show = bill.show(length)
  for side in [bill.yours, bill.rivals] {
    expect show.ending[side.tally_line].ends_with("= {side.watch(show.beats)}")
  }
}

// The hoops that this side of a row marks as falling, in the words that call them out.
fn Side.cry(self, subject: Str, row: Str) -> List<Text> {
  var fallen = List<Text>()
  for at, hoop in @hand {
    if @cell(row, at) == 'X' { fallen.push("{letter(hoop.id)}") }
  }

  if fallen.is_empty() { [] } else { ["{subject} {fallen.join(", ")}!"] }
}

test "each fall is called out on its beat, and taken off in the tally" (
  seed: u32,
  opener: Performer,
  length: Length,
) {
  bill = random_bill(seed, opener)
  show = bill.show(length)
  for beat, row in show.beats {
    cries = bill.yours.cry("You drop", row) + bill.rivals.cry("Rival drops", row)
    expect row[..beat_number_width].trim() == "{beat + 1}"
    expect row[min(cries_column, row.size)..] == cries.join(" ")
  }

  for side in [bill.yours, bill.rivals] {
    for at, hoop in side.hand {
      sign = if show.beats.any(row => side.cell(row, at) == 'X') { "-" } else { "+" }
      expect show.ending[side.tally_line].contains("{letter(hoop.id)} {sign}{hoop.applause} ")
    }
  }
}

test "a short show is the full one, cut once both routines are played and no fall is left" (
  seed: u32,
  opener: Performer,
) {
  bill = random_bill(seed, opener)
  full = bill.show(:full)
  once_through = max(bill.yours.routine.size, bill.rivals.routine.size)

  var rows = copy full.beats
  while rows.size > once_through and not rows[rows.size - 1].contains("X") { _ = rows.pop() }

  expect bill.show(:short).lines() == full.heading + rows + full.ending
}
