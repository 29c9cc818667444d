// The helpers that all of the duel's tests share, and the tests of `next` and of any line at all.
// Each other command's tests are in duel/, beside its code.
import ./command { Word }

// Against the pro, these leave you with A, B, D, E, I and L, whose limits are 3, 3, 4, 5, 6 and 7.
const moves_in_deal_7: List<Str> = ["a n", "b m", "e k"]

const needs_a_space: Str = "Put a space between the hoop to keep and the hoop to toss."
const not_understood: Str = "Type hoops by their letters, or type help for the commands."
const nothing_rehearsed: Str = "You haven't rehearsed a routine yet."
const nothing_to_undo: Str = "There's nothing to take back."

// The lines that are printed when this one is typed.
fn Duel.reply_to(edit self, line: [u8]) -> List<Text> { @respond(line).lines() }

fn Duel.say(edit self, line: [u8]) -> Text { @reply_to(line).join("\n") }

fn Duel.say_all(edit self, lines: [Str]) {
  for line in lines { _ = @say(line) }
}

fn duel_after(seed: Int, skill: Skill, lines: [Str]) -> Duel {
  var duel = Duel.new(seed, skill)
  duel.say_all(lines)
  duel
}

fn line_of(move: Move) -> Text { "{letter(move.keep)} {letter(move.toss)}" }

// Keeps the dearest hoop on the rack, tosses the next dearest, and returns the reply.
fn Duel.grab_dearest(edit self) -> Text {
  rack = @draft.hoops_in(:rack)
  @say(line_of(Move { keep: rack[0].id, toss: rack[1].id }))
}

fn Duel.finish_draft(edit self) {
  while not @draft.is_over() { expect @grab_dearest().starts_with("You keep") }
}

// All that may stand around or between the hoops on a line.
table Filler      | text: Str {
  space           | " "
  tab             | "\t"
  comma           | ","
  carriage_return | "\r"
  form_feed       | "\u{c}"
}

// Something that a player might type.
type Input =
  | word(Word)
  | advance(u8, u8)  // a legal move, or two of your own hoops once the draft is over
  | pair(HoopId, Filler?, HoopId)
  | own_hoops(List<u8>)
  | noise(List<u8>)

fn Duel.line_for(self, input: Input) -> List<u8> {
  hand = @draft.hand(:you)
  match input {
    :word(word) => word.name.bytes
    :advance(first, second) => {
      var hoops = if @draft.is_over() { hand } else { @draft.hoops_in(:rack) }
      one = hoops.remove(first % hoops.size).id
      other = hoops[second % hoops.size].id
      line_of(Move { keep: min(one, other), toss: max(one, other) }).bytes
    }
    :pair(keep, between, toss) => "{letter(keep)}{between?.text else ""}{letter(toss)}".bytes
    :own_hoops(_) if hand.is_empty() => []
    :own_hoops(picks) => picks.map(pick => u8('a' + hand[pick % hand.size].id))
    :noise(bytes) => bytes
  }
}

// How each reply begins that tells you of a change.
const confirmations: List<Text> = [
  "You keep", "Rival keeps", "Rehearsing", "You leave", "You take back",
  "KEEP EVERY HOOP UP",
]

// Checks that the line gets an answer, and that it changes nothing unless the answer says so.
fn Duel.check_answer(edit self, input: Input) {
  before = (@draft, @stage)
  reply = @respond(@line_for(input))
  lines = reply.lines()
  expect not lines.is_empty()
  expect (reply is :show(_)) == lines.any(line => line.starts_with("You perform"))

  is_confirmed = confirmations.any(start => lines.any(line => line.starts_with(start)))
  expect is_confirmed or (@draft, @stage) == before
}

test "whatever is typed gets an answer, and the duel can still be finished" (
  seed: Int,
  early: List<Input>,
  late: List<Input>,
) {
  var duel = Duel.new(seed, :pro)
  for input in early {
    duel.check_answer(input)
    if duel.has_left() { return }
  }

  duel.finish_draft()
  for input in late {
    duel.check_answer(input)
    if duel.has_left() { return }
    duel.finish_draft()
  }

  _ = duel.say("solve")
  expect duel.say("go").contains("No routine scores more with your hoops.")
}

test "next forgets the draft and the rehearsed routine" {
  var duel = duel_after(7, :pro, moves_in_deal_7 + ["abd", each("look", "go")])
  fresh = Duel.new(8, :pro)
  expect duel.reply_to(" Next ") == fresh.opening() and duel == fresh
  expect duel.say("undo") == nothing_to_undo
  expect duel.say("go").starts_with(nothing_rehearsed)
}
