// Follows whole duels from the printed lines alone, and checks what the computer says and does.
import random
import ./duel { Duel }
import ./hoop { Hoop, HoopId, deal, letter }
import ./judge { score }
import ./model { can_keep_up, highest_score }
import ./rival { Skill }
import ./spin { Routine, fall_beat }

const clash_warning: Str = "That gift clashes! No routine can keep all of your hoops up now."

type Spectator {
  hoops: List<Hoop>,
  yours: List<Hoop> = [],
  rivals: List<Hoop> = [],
  clash_turn: Int? = none,  // counted from 1
}

fn Spectator.rack(self) -> List<Hoop> {
  @hoops.filter(hoop => not @yours.has(hoop) and not @rivals.has(hoop))
}

// The hoops that a text names by their letters, in order.
fn letters_in(text: Str) -> List<HoopId> {
  text.words().filter_map(word => {
    name = word.trim_chars(",")
    if name.size == 1 { HoopId.of(Int(name[0]) - 'A') } else { none }
  })
}

fn line_after(lines: [Text], prefix: Str) -> Text {
  [rest] = lines.filter_map(line => line.strip_prefix(prefix).map(rest => "{rest}"))
    else panic("one line should start with {prefix}")
  rest
}

// Returns the hoop that was kept and the one that was tossed.
fn Spectator.read_move(self, line: Str) -> (Hoop, Hoop) {
  [keep, toss] = letters_in(line).map(id => @hoops[id]) else panic("a move names two hoops")
  expect @rack().has(keep) and @rack().has(toss) and toss.applause < keep.applause
  for hoop in [keep, toss] {
    expect line.contains("{letter(hoop.id)} (applause {hoop.applause}, limit {hoop.limit})")
  }

  (keep, toss)
}

fn Spectator.watch_turns(edit self, lines: [Text]) {
  var clashes = 0
  for at, line in lines {
    if line.starts_with("You keep") {
      (keep, toss) = @read_move(line)
      @yours.push(keep)
      @rivals.push(toss)
    } else if line.starts_with("Rival keeps") {
      (keep, toss) = @read_move(line)
      is_clash = can_keep_up(@yours) and not can_keep_up(@yours + [toss])
      expect (lines[at + 1] == clash_warning) == is_clash
      @rivals.push(keep)
      @yours.push(toss)
      if is_clash {
        clashes += 1
        @clash_turn = @yours.size
      }
    }
  }

  expect lines.count(line => line == clash_warning) == clashes
  expect_table(lines, "The rack", if @yours.size < 6 { @rack() } else { [] })
  expect_table(lines, "Your hoops", @yours)
  expect_table(lines, "Rival's", @rivals)
}

// The board has no table for a place that's empty.
fn expect_table(lines: [Text], title: Str, unsorted: [Hoop]) {
  hoops = unsorted.sorted_by(hoop => hoop.id)
  top = lines.find_where(line => line.starts_with(title))
  expect (top is none) == hoops.is_empty()
  at = top else return

  expect letters_in(lines[at]) == hoops.map(hoop => hoop.id)
  expect lines[at + 1].words().filter_map(word => word.to_int())
    == hoops.map(hoop => Int(hoop.applause))
  expect lines[at + 2].words().filter_map(word => word.to_int())
    == hoops.map(hoop => Int(hoop.limit))
}

// Plays your turns at random.
fn Spectator.draft(edit self, edit duel: Duel, passes: Bool, edit rng: random.Rng) {
  if passes { @watch_turns(duel.respond("pass").lines()) }
  for _ in 0..3 {
    pair = rng.sample(@rack(), 2).sorted_by(hoop => hoop.applause)
    @watch_turns(duel.respond("{letter(pair[1].id)} {letter(pair[0].id)}").lines())
    expect @yours.has(pair[1]) and @rivals.has(pair[0])
  }

  expect @yours.size == 6 and @rivals.size == 6
}

// The hint has to describe the routine that `solve` writes, and no routine may score more.
fn Spectator.check_help(self, edit duel: Duel) {
  best = highest_score(@yours)
  hint = line_after(duel.respond("hint").lines(), "The best that you can score is {best}: ")
  routine: Routine = letters_in(line_after(duel.respond("solve").lines(), "Rehearsing "))
  expect routine.all(id => @yours.has(@hoops[id])) and score(@yours, routine) == best
  expect hint.contains("in a routine of {routine.size} beat")
  expect letters_in(hint) == @yours.map(hoop => hoop.id).filter(id => not routine.has(id)).sorted()
}

fn Spectator.check_rehearsal(self, edit duel: Duel, routine: Routine) {
  lines = duel.respond(routine.map(id => "{letter(id)}").join(" ")).lines()
  var falls = 0
  for hoop in @yours {
    fell = fall_beat(routine, hoop) else continue
    falls += 1
    _ = line_after(lines, "  {letter(hoop.id)} (limit {hoop.limit}) falls on beat {fell + 1}: ")
  }

  headline = if falls == 0 { "Safe: every hoop stays up." } else { "Not every hoop stays up." }
  expect lines[1] == "{headline} This would score {score(@yours, routine)}."
  expect lines.size == falls + 3
  expect letters_in(line_after(duel.respond("").lines(), "Type go to perform ")) == routine
}

fn Spectator.watch_show(self, edit duel: Duel, yours: Routine) {
  @check_rehearsal(edit duel, yours)
  lines = duel.respond("go").lines()
  expect letters_in(line_after(lines, "You perform ")) == yours

  rivals: Routine = letters_in(line_after(lines, "Rival performs "))
  rival_score = highest_score(@rivals)
  expect rivals.all(id => @rivals.has(@hoops[id])) and score(@rivals, rivals) == rival_score

  your_score = score(@yours, yours)
  expect lines.any(
    line => line.starts_with(
      if your_score > rival_score {
        "You win, {your_score} to {rival_score}."
      } else if your_score < rival_score {
        "Your rival wins, {rival_score} to {your_score}."
      } else {
        "It's a tie at {your_score}."
      }
    )
  )

  best = highest_score(@yours)
  expect lines.has("No routine scores more with your hoops.") == (your_score == best)
  if your_score != best {
    better: Routine = letters_in(line_after(lines, "Your hoops could have scored {best}, with "))
    expect score(@yours, better) == best
  }
}

// Returns the turn whose gift clashed, if any did.
fn watch_duel(seed: Int, skill: Skill, passes: Bool) -> Int? {
  var rng = random.new(seed), duel = Duel.new(seed, skill)
  var spectator = Spectator { hoops: deal(edit rng) }
  spectator.draft(edit duel, passes, edit rng)
  spectator.check_help(edit duel)

  routine = rng.sample(spectator.yours, rng.between(1, 6)).map(hoop => hoop.id)
  spectator.watch_show(edit duel, routine)
  spectator.clash_turn
}

test "in any duel, clashes are announced and the rival gets the most from its own hoops" (
  seed: Int,
  passes: Bool,
) {
  _ = watch_duel(seed, if seed % 2 == 0 { :rookie } else { :pro }, passes)
}

test "the same holds against the star, whoever opens" {
  _ = watch_duel(11, :star, passes: each(false, true))
}

// Any two hoops can stay up, so turns 1 and 2 have no clashes.
test "a clash is announced on each turn that can have one, including the last" {
  expect watch_duel(13, :pro, passes: false) == 3
  expect watch_duel(10, :pro, passes: true) == 4
  expect watch_duel(2, :pro, passes: true) == 5
  expect watch_duel(3, :pro, passes: false) == 6
}
