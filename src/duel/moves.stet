// The draft's turns: your move or pass, and the rival's replies.
part of duel

const clash_warning: Str = "That gift clashes! No routine can keep all of your hoops up now."

fn Duel.pass(edit self) -> List<Text> {
  claim identical(self, old self) or makes_one_move(old self, self)

  if @draft.turns_taken > 0 { return ["You can only pass before the first turn."] }

  @draft = Draft.new(@draft.hoops, :rival)
  @hand_over()
}

fn Duel.take_turn(edit self, ids: [HoopId], spacing: Spacing) -> List<Text> {
  // This is take_turn's share of is_right_change, whose proof is much steadier with it.
  claim if ids is [keep, toss] and spacing == :apart and allows(old @draft, Move { keep, toss }) {
    plays(old self, Move { keep, toss }, self)
  } else {
    identical(self, old self)
  }

  [keep, toss] = ids else return ["Name two hoops: one to keep, then a cheaper one to toss."]
  if spacing == :together {
    return ["Put a space between the hoop to keep and the hoop to toss."]
  }

  move = Move { keep, toss }
  @draft.play(move) catch refusal { return [explain(refusal, move)] }

  ["You keep {describe(@draft.hoops[keep])} and toss {describe(@draft.hoops[toss])}."]
    + @hand_over()
}

fn explain(refusal: Refusal, move: Move) -> Text {
  match refusal {
    :draft_over => "The draft is over."
    :taken(id) => "{letter(id)} has already left the rack."
    :not_cheaper =>
      "{letter(move.toss)} isn't cheaper than {letter(move.keep)}. Name the one to keep first."
  }
}

// Lets the rival move until it's the player's turn, or the draft ends.
fn Duel.hand_over(edit self) -> List<Text> {
  claim awaits_you(@draft) and keeps_hands(old @draft, @draft)
  claim @draft.opener == old @draft.opener
    and @draft.moves[..old @draft.turns_taken] == old @draft.moves
  claim every turn in old @draft.turns_taken..@draft.turns_taken { @draft.mover_on(turn) == :rival }

  var lines = List<Text>()
  while not @draft.is_over() and @draft.mover() == :rival { lines += @rival_turn() }

  lines + @situation()
}

// Each turn has its own random numbers, so the same deal and moves always get the same replies.
fn Duel.computer_move(self, skill: Skill) -> Move {
  var rng = random.stream(@seed, @draft.turns_taken)
  choose_move(@draft, @outlook, skill, edit rng)
}

fn Duel.your_hoops_fit(self) -> Bool {
  claim result == can_stay_up(@draft.hand(:you))

  @outlook.sacrifices(@your_hand_set()).is_empty()
}

fn Duel.rival_turn(edit self) -> List<Text> {
  proved require @draft.mover() == :rival

  // The warning comes exactly when this gift leaves you with no safe routine, and you had one.
  claim result.has(clash_warning)
    == (can_stay_up((old @draft).hand(:you)) and not can_stay_up(@draft.hand(:you)))

  claim if @skill == :star { gives_nothing_away(old @draft, @draft.places) }

  fitted = @your_hoops_fit()
  move = @computer_move(@skill)
  @draft.play(move) catch _ { panic("the rival only makes legal moves") }
  prove @draft.places == played(old @draft.places, :rival, move)

  kept = describe(@draft.hoops[move.keep])
  var lines: List<Text> = ["Rival keeps {kept} and tosses {describe(@draft.hoops[move.toss])}."]
  if fitted and not @your_hoops_fit() { lines.push(clash_warning) }

  lines
}
