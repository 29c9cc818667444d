// The duel that's being played. It takes the player's lines and returns the lines to print.
part duel/hints, duel/moves, duel/prompts, duel/routines, duel/rules, duel/shows, duel/undo
part proofs/duel

import random
import ./board { board, describe }
import ./command { Command, Spacing, has_letters_apart, parse }
import ./draft { Draft, Move, Refusal, turn_count }
import ./hoop { HoopId, deal, hoop_count, letter }
import ./judge { earnings, is_best_act, is_unbeatable, score }
import ./outlook { HoopSet, Outlook, hand_set }
import ./perfect { gives_nothing_away, is_legal, played }
import ./rehearsal { rehearse, spell }
import ./review { review }
import ./rival { Skill, choose_move }
import ./shorten { wastes_no_beats }
import ./show { Afterword, Length, Show, is_cut_from, perform, short_is_cut_from_full }
import ./spin { Routine, can_stay_up, keeps_up }

// On a terminal, a show unfolds a line at a time, and any other answer comes at once.
pub type Reply = answer(List<Text>) | show(Show)

pub fn Reply.lines(take self) -> List<Text> {
  claim if old self is :answer(lines) { result == lines }
  claim if old self is :show(show) { result == show.heading + show.beats + show.ending }

  match take self {
    :answer(lines) => lines
    :show(show) => show.lines()
  }
}

type Stage = preparing | rehearsed(Routine) | left

pub type Duel { seed: Int, skill: Skill, draft: Draft, outlook: Outlook, stage: Stage = :preparing }
  claim @outlook.hoops == @draft.hoops
  claim if @stage is :rehearsed(routine) {
    @draft.is_over() and every id in routine { @draft.places[id] == :held(:you) }
  }

pub fn Duel.new(seed: Int, skill: Skill) -> Duel {
  claim awaits_you(result.draft) and result.skill == skill

  var rng = random.new(seed)
  hoops = deal(edit rng)
  Duel { seed, skill, draft: Draft.new(hoops, :you), outlook: Outlook.new(hoops) }
}

pub fn Duel.has_left(self) -> Bool { @stage == :left }

pub fn Duel.respond(edit self, line: [u8]) -> Reply {
  require not @has_left()
  claim if awaits_you(old @draft) { awaits_you(@draft) }
  claim keeps_hands(old @draft, @draft) or parse(line) is :word(:next | :undo)
  claim @skill == old @skill

  // Asking costs nothing, and nor does a show or a refused line.
  claim acts_on(old self, parse(line)) or identical(self, old self)

  // Only `quit` leaves.
  claim @has_left() == (parse(line) == :word(:quit))

  // Only a routine or `solve` replaces the one that you rehearsed. `next` and `undo` forget it.
  claim if parse(line) is not :hoops(_, _) | :word(:solve | :next | :undo) {
    @has_left() or @stage == old @stage
  }

  // Apart from these three words, no hoop moves until you type letters apart.
  claim @draft == old @draft
    or parse(line) is :word(:pass | :next | :undo)
    or has_letters_apart(line)

  claim if parse(line) == :word(:go) { result == @put_on_show(:full) }
  claim if parse(line) == :word(:short) { result == @put_on_show(:short) }
  claim if parse(line) == :word(:why) and @draft.is_over() {
    result == :answer(review(@draft, @outlook))
  }

  // `undo` goes back to just before your latest move, which is any other change to the draft.
  claim if parse(line) == :word(:undo) {
    every earlier: Draft {
      if is_one_move_on(earlier, old @draft) {
        identical(self, Duel { ..old self, draft: earlier, stage: :preparing })
      }
    }
  } else if parse(line) != :word(:next) and awaits_you(old @draft) {
    identical(self, Duel { ..old self, draft: @draft, stage: @stage })
      and (@draft == old @draft or is_one_move_on(old @draft, @draft))
  }

  // A routine stands only if you just rehearsed it, or if it stood before and no hoop has moved.
  claim if @stage is :rehearsed(routine) {
    @draft == old @draft
      and (old @stage == @stage
        or parse(line) == :word(:solve)
        or (parse(line) is :hoops(ids, _) and ids == routine))
  }

  // `next` is a fresh start, so nothing carries over.
  claim if parse(line) == :word(:next) {
    identical(self, Duel.new(next_seed(old @seed), old @skill)) and result == :answer(@opening())
  }

  // Unless you gave a command, `go` would now perform what you just typed, or you're told what.
  claim if parse(line) is not :word(_) and @stage is :rehearsed(routine) {
    (parse(line) is :hoops(ids, _) and ids == routine)
      or (result is :answer(lines)
        and lines.last() == "Type go to perform {spell(routine)}, or rehearse another.")
  }

  answer: List<Text> = match parse(line) {
    :blank => [@prompt()]
    :unknown => @refuse_typo("Type hoops by their letters, or type help for the commands.")
    :word(:go) => return @put_on_show(:full)
    :word(:help) => [how_to_play, "", commands, "", @prompt()]
    :word(:hint) => [if @draft.is_over() { @routine_hint() } else { @draft_hint() }]
    :word(:look) => @situation()
    :word(:next) => @next_deal()
    :word(:pass) => @pass()
    :word(:quit) => @quit()
    :word(:short) => return @put_on_show(:short)
    :word(:solve) => @solve()
    :word(:undo) => @undo()
    :word(:why) => if @draft.is_over() { review(@draft, @outlook) } else { [too_early] }
    :hoops(ids, spacing) => if @draft.is_over() {
      @try_routine(ids)
    } else {
      @take_turn(ids, spacing)
    }
  }

  :answer(answer)
}

pub fn Duel.quit(edit self) -> List<Text> {
  @stage = :left
  ["You leave the ring."]
}

fn next_seed(seed: Int) -> Int {
  claim result == seed + 1 or (seed == Int.max_value() and result == 0)

  seed.checked_add(1) else 0
}

fn Duel.next_deal(edit self) -> List<Text> {
  self = Duel.new(next_seed(@seed), @skill)
  @opening()
}

fn Duel.your_hand_set(self) -> HoopSet { hand_set(@draft, :you) }
