// The duel that's being played. It takes the player's lines and returns the lines to print.
part proofs/duel

import random
import ./board { board, describe }
import ./command { Command, Spacing, has_letters_apart, parse }
import ./draft { Draft, Move, Refusal, turn_count }
import ./hoop { HoopId, deal, hoop_count, letter }
import ./judge { earnings, is_best_act, is_unbeatable, score }
import ./outlook { HoopSet, Outlook, hand_set }
import ./perfect { gives_nothing_away, is_legal, played }
import ./rehearsal { rehearse, spell }
import ./review { review }
import ./rival { Skill, choose_move }
import ./shorten { wastes_no_beats }
import ./show { Afterword, Length, Show, is_cut_from, perform, short_is_cut_from_full }
import ./spin { Routine, can_stay_up, keeps_up }

const how_to_play: Str = """
  Each hoop has its applause, and a limit: the most beats from one push to the
  next. On your turn, keep one hoop and toss a cheaper one to your rival. When
  you each hold six, write a routine that repeats, with one push on each beat.
  A hoop that stays up earns its applause. One that falls costs you as much.
  """

const commands: Str = """
  In the draft
    C H        keep hoop C, and toss hoop H
    pass       let your rival open the draft
  After the draft
    C H C J    rehearse this routine, as often as you like
    go         perform the routine that you last rehearsed
    short      perform it in a shorter show
    solve      have the computer write your best routine
    why        review the draft, turn by turn
  At any time
    hint       ask for a nudge
    look       see the hoops again
    undo       take back your latest move
    next       start the next deal
    help       see this page
    quit       leave the ring
  """

const clash_warning: Str = "That gift clashes! No routine can keep all of your hoops up now."
const praise: Str = "No routine scores more with your hoops."
const too_early: Str = "Finish the draft first, or type hint."

// On a terminal, a show unfolds a line at a time, and any other answer comes at once.
pub type Reply = answer(List<Text>) | show(Show)

pub fn Reply.lines(take self) -> List<Text> {
  claim if old self is :answer(lines) { result == lines }
  claim if old self is :show(show) { result == show.heading + show.beats + show.ending }

  match take self {
    :answer(lines) => lines
    :show(show) => show.lines()
  }
}

type Stage = preparing | rehearsed(Routine) | left

pub type Duel { seed: Int, skill: Skill, draft: Draft, outlook: Outlook, stage: Stage = :preparing }
  claim @outlook.hoops == @draft.hoops
  claim if @stage is :rehearsed(routine) {
    @draft.is_over() and every id in routine { @draft.places[id] == :held(:you) }
  }

// Your lines are only read when it isn't the rival's turn.
spec fn awaits_you(draft: Draft) -> Bool { draft.is_over() or draft.mover() == :you }

// The deal is the same, and each hoop that had been taken or handed over is still in that hand.
spec fn keeps_hands(earlier: Draft, later: Draft) -> Bool {
  later.hoops == earlier.hoops and every id in 0..hoop_count {
    if earlier.places[id] != :rack { later.places[id] == earlier.places[id] }
  }
}

// `later` is `earlier` after one move or pass of yours, and any turns that the rival took after it.
spec fn is_one_move_on(earlier: Draft, later: Draft) -> Bool {
  turn = earlier.turns_taken
  later.hoops == earlier.hoops
    and earlier.mover() == :you
    and if later.opener == earlier.opener {
      turn < later.turns_taken
        and later.moves[..turn] == earlier.moves
        and every after in turn + 1..later.turns_taken { later.mover_on(after) == :rival }
    } else {
      turn == 0 and every after in 0..later.turns_taken { later.mover_on(after) == :rival }
    }
}

// Whether this line may change the duel. It refuses any other, or just answers it.
spec fn acts_on(duel: Duel, command: Command) -> Bool {
  draft = duel.draft
  match command {
    :blank | :unknown | :word(:go | :help | :hint | :look | :short | :why) => false
    :word(:pass) => draft.turns_taken == 0
    :word(:next | :quit) => true
    :word(:solve) => draft.is_over()
    :word(:undo) => draft.turns_taken > 0 or draft.opener == :rival
    :hoops(ids, _) if draft.is_over() => every id in ids { draft.places[id] == :held(:you) }
    :hoops(ids, spacing) => ids is [keep, toss]
      and spacing == :apart
      and is_legal(draft, draft.places, Move { keep, toss })
  }
}

pub fn Duel.new(seed: Int, skill: Skill) -> Duel {
  claim awaits_you(result.draft) and result.skill == skill

  var rng = random.new(seed)
  hoops = deal(edit rng)
  Duel { seed, skill, draft: Draft.new(hoops, :you), outlook: Outlook.new(hoops) }
}

pub fn Duel.has_left(self) -> Bool { @stage == :left }

pub fn Duel.opening(self) -> List<Text> {
  title = "KEEP EVERY HOOP UP: deal {@seed}, against the {@skill.name}"
  [title, "", how_to_play, "Type hint if you're stuck, or help for the commands."] + @situation()
}

pub fn Duel.respond(edit self, line: [u8]) -> Reply {
  require not @has_left()
  claim if awaits_you(old @draft) { awaits_you(@draft) }
  claim keeps_hands(old @draft, @draft) or parse(line) is :word(:next | :undo)
  claim @skill == old @skill

  // Asking costs nothing, and nor does a show or a refused line.
  claim acts_on(old self, parse(line)) or identical(self, old self)

  // Only `quit` leaves.
  claim @has_left() == (parse(line) == :word(:quit))

  // Only a routine or `solve` replaces the one that you rehearsed. `next` and `undo` forget it.
  claim if parse(line) is not :hoops(_, _) | :word(:solve | :next | :undo) {
    @has_left() or @stage == old @stage
  }

  // Apart from these three words, no hoop moves until you type letters apart.
  claim @draft == old @draft
    or parse(line) is :word(:pass | :next | :undo)
    or has_letters_apart(line)

  claim if parse(line) == :word(:go) { result == @put_on_show(:full) }
  claim if parse(line) == :word(:short) { result == @put_on_show(:short) }
  claim if parse(line) == :word(:why) and @draft.is_over() {
    result == :answer(review(@draft, @outlook))
  }

  // `undo` goes back to just before your latest move, which is any other change to the draft.
  claim if parse(line) == :word(:undo) {
    every earlier: Draft {
      if is_one_move_on(earlier, old @draft) {
        identical(self, Duel { ..old self, draft: earlier, stage: :preparing })
      }
    }
  } else if parse(line) != :word(:next) and awaits_you(old @draft) {
    identical(self, Duel { ..old self, draft: @draft, stage: @stage })
      and (@draft == old @draft or is_one_move_on(old @draft, @draft))
  }

  // A routine stands only if you just rehearsed it, or if it stood before and no hoop has moved.
  claim if @stage is :rehearsed(routine) {
    @draft == old @draft
      and (old @stage == @stage
        or parse(line) == :word(:solve)
        or (parse(line) is :hoops(ids, _) and ids == routine))
  }

  // `next` is a fresh start, so nothing carries over.
  claim if parse(line) == :word(:next) {
    identical(self, Duel.new(next_seed(old @seed), old @skill)) and result == :answer(@opening())
  }

  // Unless you gave a command, `go` would now perform what you just typed, or you're told what.
  claim if parse(line) is not :word(_) and @stage is :rehearsed(routine) {
    (parse(line) is :hoops(ids, _) and ids == routine)
      or (result is :answer(lines)
        and lines.last() == "Type go to perform {spell(routine)}, or rehearse another.")
  }

  answer: List<Text> = match parse(line) {
    :blank => [@prompt()]
    :unknown => @refuse_typo("Type hoops by their letters, or type help for the commands.")
    :word(:go) => return @put_on_show(:full)
    :word(:help) => [how_to_play, "", commands, "", @prompt()]
    :word(:hint) => [if @draft.is_over() { @routine_hint() } else { @draft_hint() }]
    :word(:look) => @situation()
    :word(:next) => @next_deal()
    :word(:pass) => @pass()
    :word(:quit) => @quit()
    :word(:short) => return @put_on_show(:short)
    :word(:solve) => @solve()
    :word(:undo) => @undo()
    :word(:why) => if @draft.is_over() { review(@draft, @outlook) } else { [too_early] }
    :hoops(ids, spacing) => if @draft.is_over() {
      @try_routine(ids)
    } else {
      @take_turn(ids, spacing)
    }
  }

  :answer(answer)
}

pub fn Duel.quit(edit self) -> List<Text> {
  @stage = :left
  ["You leave the ring."]
}

fn next_seed(seed: Int) -> Int {
  claim result == seed + 1 or (seed == Int.max_value() and result == 0)

  seed.checked_add(1) else 0
}

fn Duel.next_deal(edit self) -> List<Text> {
  self = Duel.new(next_seed(@seed), @skill)
  @opening()
}

fn Duel.situation(self) -> List<Text> { board(@draft) + [@prompt()] }

fn Duel.prompt(self) -> Text {
  if @stage is :rehearsed(routine) {
    return "Type go to perform {spell(routine)}, or rehearse another."
  }

  if @draft.is_over() {
    example = @draft.hand(:you).map(hoop => "{letter(hoop.id)}").join(" ")
    return "Write a routine of any length, with a hoop for each beat, such as {example}.\n"
      + "You'll see it rehearsed before you perform. For help, type hint or solve."
  }

  order = List.filled_by(turn_count, turn => @draft.mover_on(turn).name)[@draft.turns_taken + 1..]
  later = if order.is_empty() { "the last" } else { "then: {order.join(", ")}" }
  rack = @draft.hoops_in(:rack)
  example = "{letter(rack[0].id)} {letter(rack[rack.size - 1].id)}"
  "Your turn ({later}).\nType a hoop to keep and a cheaper one to toss, such as {example}."
}

// If you meant to replace a rehearsed routine, you need to know that it still stands.
fn Duel.refuse_typo(self, reason: Str) -> List<Text> {
  if @stage is :rehearsed(_) { [reason, @prompt()] } else { [reason] }
}

fn Duel.pass(edit self) -> List<Text> {
  claim if awaits_you(old @draft) { @draft == old @draft or is_one_move_on(old @draft, @draft) }

  if @draft.turns_taken > 0 { return ["You can only pass before the first turn."] }

  @draft = Draft.new(@draft.hoops, :rival)
  @hand_over()
}

fn Duel.take_turn(edit self, ids: [HoopId], spacing: Spacing) -> List<Text> {
  claim if ids is [keep, toss]
      and spacing == :apart
      and not (old @draft).is_over()
      and is_legal(old @draft, old @draft.places, Move { keep, toss }) {
    if awaits_you(old @draft) {
      @draft.places[keep] == :held(:you) and @draft.places[toss] == :held(:rival)
    }
  } else {
    identical(self, old self)
  }

  claim if awaits_you(old @draft) { @draft == old @draft or is_one_move_on(old @draft, @draft) }

  [keep, toss] = ids else return ["Name two hoops: one to keep, then a cheaper one to toss."]
  if spacing == :together {
    return ["Put a space between the hoop to keep and the hoop to toss."]
  }

  move = Move { keep, toss }
  @draft.play(move) catch refusal { return [explain(refusal, move)] }

  ["You keep {describe(@draft.hoops[keep])} and toss {describe(@draft.hoops[toss])}."]
    + @hand_over()
}

fn explain(refusal: Refusal, move: Move) -> Text {
  match refusal {
    :draft_over => "The draft is over."
    :taken(id) => "{letter(id)} has already left the rack."
    :not_cheaper =>
      "{letter(move.toss)} isn't cheaper than {letter(move.keep)}. Name the one to keep first."
  }
}

fn Duel.undo(edit self) -> List<Text> {
  claim identical(self, old self) or (@stage == :preparing and @draft.mover() == :you)
  claim every earlier: Draft {
    if is_one_move_on(earlier, old @draft) { @draft == earlier and @stage == :preparing }
  }

  movers = List.filled_by(@draft.turns_taken, turn => @draft.mover_on(turn))

  prove every earlier: Draft {
    if is_one_move_on(earlier, @draft) and earlier.opener == @draft.opener {
      movers[earlier.turns_taken] == :you
    }
  }

  if movers.find_last_where(mover => mover == :you) is some(turn) {
    Move { keep, toss } = @draft.moves[turn]
    @take_back("keeping {letter(keep)} and tossing {letter(toss)}", @draft.rewound_to(turn))
  } else if @draft.opener == :rival {
    @take_back("your pass", Draft.new(@draft.hoops, :you))
  } else {
    ["There's nothing to take back."]
  }
}

fn Duel.take_back(edit self, what: Str, take earlier: Draft) -> List<Text> {
  proved require earlier.hoops == @draft.hoops

  @stage = :preparing
  @draft = earlier
  ["You take back {what}."] + @situation()
}

// Lets the rival move until it's the player's turn, or the draft ends.
fn Duel.hand_over(edit self) -> List<Text> {
  claim awaits_you(@draft) and keeps_hands(old @draft, @draft)
  claim @draft.opener == old @draft.opener
    and @draft.moves[..old @draft.turns_taken] == old @draft.moves
  claim every turn in old @draft.turns_taken..@draft.turns_taken { @draft.mover_on(turn) == :rival }

  var lines = List<Text>()
  while not @draft.is_over() and @draft.mover() == :rival { lines += @rival_turn() }

  lines + @situation()
}

// Each turn has its own random numbers, so the same deal and moves always get the same replies.
fn Duel.computer_move(self, skill: Skill) -> Move {
  var rng = random.stream(@seed, @draft.turns_taken)
  choose_move(@draft, @outlook, skill, edit rng)
}

fn Duel.your_hand_set(self) -> HoopSet { hand_set(@draft, :you) }

fn Duel.your_hoops_fit(self) -> Bool {
  claim result == can_stay_up(@draft.hand(:you))

  @outlook.sacrifices(@your_hand_set()).is_empty()
}

fn Duel.rival_turn(edit self) -> List<Text> {
  proved require @draft.mover() == :rival

  // The warning comes exactly when this gift leaves you with no safe routine, and you had one.
  claim result.has(clash_warning)
    == (can_stay_up((old @draft).hand(:you)) and not can_stay_up(@draft.hand(:you)))

  claim if @skill == :star { gives_nothing_away(old @draft, @draft.places) }

  fitted = @your_hoops_fit()
  move = @computer_move(@skill)
  @draft.play(move) catch _ { panic("the rival only makes legal moves") }
  prove @draft.places == played(old @draft.places, :rival, move)

  kept = describe(@draft.hoops[move.keep])
  var lines: List<Text> = ["Rival keeps {kept} and tosses {describe(@draft.hoops[move.toss])}."]
  if fitted and not @your_hoops_fit() { lines.push(clash_warning) }

  lines
}

fn Duel.try_routine(edit self, routine: Routine) -> List<Text> {
  proved require @draft.is_over()

  // A routine is taken exactly when it's all your own hoops, and it's tried on your whole hand.
  claim if every id in routine { @draft.places[id] == :held(:you) } {
    @stage == :rehearsed(routine)
      and result.size >= 2
      and result[1].starts_with("Safe") == keeps_up(routine, @draft.hand(:you))
  } else {
    identical(self, old self) and result.size == if @stage is :rehearsed(_) { 2 } else { 1 }
  }

  if routine.first_where(id => @draft.places[id] != :held(:you)) is some(stray) {
    return @refuse_typo("{letter(stray)} isn't one of your hoops.")
  }

  @stage = :rehearsed(routine)
  rehearse(@draft.hand(:you), routine) + ["Type go to perform it, or rehearse another."]
}

fn Duel.put_on_show(self, length: Length) -> Reply {
  // You perform what you rehearsed, and the rival gets the most that it can from its own hoops.
  claim before perform(draft, yours, rivals, shown, _) {
    draft == @draft
      and shown == length
      and @stage == :rehearsed(yours)
      and is_best_act(draft.hand(:rival), rivals)
      and wastes_no_beats(draft.hand(:rival), rivals)
  }

  claim before Duel.remark(_, performed) { @stage == :rehearsed(performed) }
  claim (perform called) == (@stage is :rehearsed(_))
  claim (result is :show(_)) == (@stage is :rehearsed(_))

  :rehearsed(routine) =
    @stage else return :answer(["You haven't rehearsed a routine yet.", @prompt()])
  rival_routine = @outlook.best_routine(hand_set(@draft, :rival))
  afterword = Afterword { remark: @remark(routine), seed: @seed, skill: @skill }
  :show(perform(@draft, routine, rival_routine, length, afterword))
}

// What's said of your act, after the verdict.
fn Duel.remark(self, performed: Routine) -> Text {
  claim (result == praise)
    == is_unbeatable(@draft.hand(:you), earnings(@draft.hand(:you), performed))

  best = @outlook.best_score(@your_hand_set())
  if score(@draft.hand(:you), performed) == best { return praise }

  "Your hoops could have scored {best}, with {spell(@outlook.best_routine(@your_hand_set()))}."
}

fn Duel.draft_hint(self) -> Text {
  move = @computer_move(:pro)
  "A pro would keep {describe(@draft.hoops[move.keep])} and toss {letter(move.toss)}."
}

// Says what to aim for, and leaves the routine to the player.
fn Duel.routine_hint(self) -> Text {
  hand = @your_hand_set()
  dropped = @outlook.sacrifices(hand).map(hoop => "{letter(hoop.id)}")
  plan = if dropped.is_empty() { "keep every hoop up" } else { "give up {dropped.join(", ")}" }
  beats = @outlook.best_routine(hand).size.with_noun("beat", "beats")
  "The best that you can score is {@outlook.best_score(hand)}: {plan}, in a routine of {beats}."
}

fn Duel.solve(edit self) -> List<Text> {
  claim if @draft.is_over() {
    @stage is :rehearsed(routine)
      and is_best_act(@draft.hand(:you), routine)
      and wastes_no_beats(@draft.hand(:you), routine)
  }

  if not @draft.is_over() { return [too_early] }

  @try_routine(@outlook.best_routine(@your_hand_set()))
}
