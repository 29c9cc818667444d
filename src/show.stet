// Plays both acts side by side, a line for each beat, and announces the verdict.
import ./draft { Draft }
import ./hoop { Hoop, letter }
import ./judge { Verdict, judge }
import ./rehearsal { spell }
import ./rival { Skill }
import ./spin { Routine, fall_beat, pushed_on }

const legend: Str = """
  (A) is a push, and > is the top of a routine. A number is the beats that a hoop
  has left, so a 1 has to be pushed next. X is a fall.
  """

pub type Length = full | short

// Every line of a show. `beats` has one for each beat.
pub data Show { heading: List<Text>, beats: List<Text>, ending: List<Text> }

// What a show's ending needs from the duel: a remark on your act, and how to play the deal again.
pub data Afterword { remark: Text, seed: Int, skill: Skill }

pub fn Show.lines(take self) -> List<Text> {
  claim result == old @heading + old @beats + old @ending

  // There may be millions of beats, so they stay in the list that they're in.
  Show { heading, beats, ending } = take self
  var lines = beats
  lines.replace_range(0, 0, heading)
  lines + ending
}

data Spinner { hoop: Hoop, fell: Size? }
type Act { routine: read Routine, spinners: List<Spinner> }

fn Act.new(hand: [Hoop], routine: Routine) -> Act {
  Act { routine, spinners: hand.map(hoop => Spinner { hoop, fell: fall_beat(routine, hoop) }) }
}

fn Act.beats(self, length: Length) -> Int {
  claim result >= @routine.size
  claim if length == :short {
    (every spinner in @spinners {
      if spinner.fell is some(fell) { fell < result }
    }) and (result == @routine.size or any spinner in @spinners { spinner.fell == result - 1 })
  } else {
    every spinner in @spinners { @routine.size + spinner.hoop.limit <= result }
  }

  match length {
    // Long enough for every hoop to be tried by the gap where the routine repeats.
    :full => @routine.size
      + (@spinners.map(spinner => spinner.hoop.limit).max() else panic("an act has hoops"))
    // Once through, and on to any later fall, since a fall that's scored has to be seen.
    :short => {
      var beats: Int = @routine.size
      for spinner in @spinners {
        if spinner.fell is some(fell) { beats = max(beats, fell + 1) }
      }

      beats
    }
  }
}

fn Act.cell(self, spinner: Spinner, beat: Size) -> Text {
  hoop = spinner.hoop
  is_pushed = pushed_on(@routine, beat) == hoop.id
  if spinner.fell is some(fell) and fell <= beat {
    return if fell == beat { " X " } else if is_pushed { "(.)" } else { " . " }
  }

  if is_pushed { return "({letter(hoop.id)})" }

  var waited = 1
  while waited <= beat and pushed_on(@routine, beat - waited) != hoop.id { waited += 1 }
  " {hoop.limit - waited} "
}

fn Act.row(self, beat: Size) -> Text {
  mark = if beat % @routine.size == 0 { ">" } else { " " }
  "{mark}{@spinners.map(spinner => @cell(spinner, beat)).join("")}"
}

fn Act.names(self) -> Text {
  @spinners.map(spinner => "  {letter(spinner.hoop.id)}").join("")
}

fn Act.limits(self) -> Text { @spinners.map(spinner => "  {spinner.hoop.limit}").join("") }

fn Act.falls_on(self, beat: Size) -> List<Text> {
  @spinners.filter(spinner => spinner.fell == beat).map(spinner => "{letter(spinner.hoop.id)}")
}

fn Act.tally(self) -> Text {
  @spinners
    .map(spinner => {
      sign = if spinner.fell is none { "+" } else { "-" }
      "{letter(spinner.hoop.id)} {sign}{spinner.hoop.applause}".pad_end(7)
    })
    .join("")
}

fn columns(label: Str, left: Str, right: Str, remark: Str = "") -> Text {
  "{label.pad_start(5)}  {left.pad_end(19)} | {right.pad_end(19)}  {remark}".trim_end()
}

fn beat_line(yours: Act, rivals: Act, beat: Size) -> Text {
  var cries = List<Text>()
  your_falls = yours.falls_on(beat)
  rival_falls = rivals.falls_on(beat)
  if not your_falls.is_empty() { cries.push("You drop {your_falls.join(", ")}!") }
  if not rival_falls.is_empty() { cries.push("Rival drops {rival_falls.join(", ")}!") }

  columns("{beat + 1}", yours.row(beat), rivals.row(beat), cries.join(" "))
}

fn announce(verdict: Verdict) -> Text {
  claim result.starts_with("You win") == (verdict.winner == :you)
  claim result.starts_with("Your rival wins") == (verdict.winner == :rival)

  match verdict.winner {
    some(:you) => "You win, {verdict.your_score} to {verdict.rival_score}. Take a bow!"
    some(:rival) => "Your rival wins, {verdict.rival_score} to {verdict.your_score}."
    none => "It's a tie at {verdict.your_score}. You share the bow."
  }
}

fn heading(yours: Act, rivals: Act) -> List<Text> {
  [
    "",
    "You perform {spell(yours.routine)}.",
    "Rival performs {spell(rivals.routine)}.",
    "",
    legend,
    "",
    columns("", "  You", "  Rival"),
    columns("hoop", yours.names(), rivals.names()),
    columns("limit", yours.limits(), rivals.limits()),
  ]
}

fn ending(yours: Act, rivals: Act, verdict: Verdict, afterword: Afterword) -> List<Text> {
  [
    "",
    "You    {yours.tally()}= {verdict.your_score}",
    "Rival  {rivals.tally()}= {verdict.rival_score}",
    "",
    announce(verdict),
    afterword.remark,
    "To play this deal again: --seed {afterword.seed} --rival {afterword.skill.name}",
    "Type why to review the draft, undo to go back, next for a new deal, or quit.",
  ]
}

pub fn perform(
  draft: Draft,
  your_routine: Routine,
  rival_routine: Routine,
  length: Length,
  afterword: Afterword,
) -> Show {
  // The show has a line for every beat up to the last fall, so none is scored unseen.
  spec shown = result.beats.size
  claim every hoop in draft.hand(:you) {
    if fall_beat(your_routine, hoop) is some(fell) { fell < shown }
  }

  claim every hoop in draft.hand(:rival) {
    if fall_beat(rival_routine, hoop) is some(fell) { fell < shown }
  }

  // Both routines are played through, and a short show only goes on from there to end on a fall.
  claim shown >= max(your_routine.size, rival_routine.size)
  claim if length == :short and shown > max(your_routine.size, rival_routine.size) {
    (any hoop in draft.hand(:you) { fall_beat(your_routine, hoop) == shown - 1 })
      or (any hoop in draft.hand(:rival) { fall_beat(rival_routine, hoop) == shown - 1 })
  }

  // The judge's verdict is the last word before the remark.
  spec verdict = judge(draft, your_routine, rival_routine)
  claim any at in 1..result.ending.size {
    result.ending[at - 1] == announce(verdict) and result.ending[at] == afterword.remark
  }

  // The length decides how many beats there are, and nothing else.
  spec your_act = Act.new(draft.hand(:you), your_routine)
  spec rival_act = Act.new(draft.hand(:rival), rival_routine)
  claim shown == max(your_act.beats(length), rival_act.beats(length))
  claim result.heading == heading(your_act, rival_act)
  claim every beat in 0..shown { result.beats[beat] == beat_line(your_act, rival_act, beat) }
  claim result.ending == ending(your_act, rival_act, verdict, afterword)

  yours = Act.new(draft.hand(:you), your_routine)
  rivals = Act.new(draft.hand(:rival), rival_routine)
  beats = max(yours.beats(length), rivals.beats(length))
  Show {
    heading: heading(yours, rivals),
    beats: List.filled_by(beats, beat => beat_line(yours, rivals, beat)),
    ending: ending(yours, rivals, judge(draft, your_routine, rival_routine), afterword),
  }
}

// `cut` is `full` less any number of its last beats.
pub spec fn is_cut_from(cut: Show, full: Show) -> Bool {
  cut.heading == full.heading
    and cut.beats.size <= full.beats.size
    and cut.beats == full.beats[..cut.beats.size]
    and cut.ending == full.ending
}

pub proof fn short_is_cut_from_full(
  draft: Draft,
  your_routine: Routine,
  rival_routine: Routine,
  afterword: Afterword,
) {
  claim if perform(draft, your_routine, rival_routine, :short, afterword) returns cut {
    if perform(draft, your_routine, rival_routine, :full, afterword) returns full {
      is_cut_from(cut, full)
    }
  }
}
