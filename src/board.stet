// Draws the rack and the two hands.
import ./draft { Draft, Performer }
import ./hoop { Hoop, letter }
import ./search { load_percent }

fn row(title: Str, cells: [Text]) -> Text {
  "{title.pad_end(12)}{cells.map(cell => cell.pad_start(4)).join("")}"
}

fn hoop_table(title: Str, hoops: [Hoop], remark: Str) -> List<Text> {
  [
    row(title, hoops.map(hoop => "{letter(hoop.id)}")) + remark,
    row("  applause", hoops.map(hoop => "{hoop.applause}")),
    row("  limit", hoops.map(hoop => "{hoop.limit}")),
    "",
  ]
}

fn hand_table(draft: Draft, performer: Performer) -> List<Text> {
  hand = draft.hand(performer)
  if hand.is_empty() { return [] }

  title = if performer == :you { "Your hoops" } else { "Rival's" }
  hoop_table(title, hand, "    need about {load_percent(hand)}% of the beats")
}

pub fn board(draft: Draft) -> List<Text> {
  var lines: List<Text> = [""]
  if not draft.is_over() { lines += hoop_table("The rack", draft.hoops_in(:rack), "") }

  lines + hand_table(draft, :rival) + hand_table(draft, :you)
}

pub fn describe(hoop: Hoop) -> Text {
  "{letter(hoop.id)} (applause {hoop.applause}, limit {hoop.limit})"
}
