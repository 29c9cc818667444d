// What the game says to guide you: its opening, the help page and the prompts.
part of duel

const how_to_play: Str = """
  Each hoop has its applause, and a limit: the most beats from one push to the
  next. On your turn, keep one hoop and toss a cheaper one to your rival. When
  you each hold six, write a routine that repeats, with one push on each beat.
  A hoop that stays up earns its applause. One that falls costs you as much.
  """

const commands: Str = """
  In the draft
    C H        keep hoop C, and toss hoop H
    pass       let your rival open the draft
  After the draft
    C H C J    rehearse this routine, as often as you like
    go         perform the routine that you last rehearsed
    short      perform it in a shorter show
    solve      have the computer write your best routine
    why        review the draft, turn by turn
  At any time
    hint       ask for a nudge
    look       see the hoops again
    undo       take back your latest move
    next       start the next deal
    help       see this page
    quit       leave the ring
  """

const too_early: Str = "Finish the draft first, or type hint."

pub fn Duel.opening(self) -> List<Text> {
  title = "KEEP EVERY HOOP UP: deal {@seed}, against the {@skill.name}"
  [title, "", how_to_play, "Type hint if you're stuck, or help for the commands."] + @situation()
}

fn Duel.situation(self) -> List<Text> { board(@draft) + [@prompt()] }

fn Duel.prompt(self) -> Text {
  if @stage is :rehearsed(routine) {
    return "Type go to perform {spell(routine)}, or rehearse another."
  }

  if @draft.is_over() {
    example = @draft.hand(:you).map(hoop => "{letter(hoop.id)}").join(" ")
    return "Write a routine of any length, with a hoop for each beat, such as {example}.\n"
      + "You'll see it rehearsed before you perform. For help, type hint or solve."
  }

  order = List.filled_by(turn_count, turn => @draft.mover_on(turn).name)[@draft.turns_taken + 1..]
  later = if order.is_empty() { "the last" } else { "then: {order.join(", ")}" }
  rack = @draft.hoops_in(:rack)
  example = "{letter(rack[0].id)} {letter(rack[rack.size - 1].id)}"
  "Your turn ({later}).\nType a hoop to keep and a cheaper one to toss, such as {example}."
}

// If you meant to replace a rehearsed routine, you need to know that it still stands.
fn Duel.refuse_typo(self, reason: Str) -> List<Text> {
  claim names_any_rehearsed_routine(self, result)

  if @stage is :rehearsed(_) { [reason, @prompt()] } else { [reason] }
}
