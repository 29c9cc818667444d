// The duel that's being played. It takes the player's lines and returns the lines to print.
part duel/hints, duel/moves, duel/prompts, duel/routines, duel/rules, duel/shows, duel/undo
part duel/why, proofs/duel

import random
import ./board { board, describe }
import ./command { Spacing, has_letters_apart, parse }
import ./draft { Draft, Move, Refusal, turn_count }
import ./hoop { HoopId, deal, hoop_count, letter }
import ./judge { earnings, is_best_act, is_unbeatable, score }
import ./outlook { HoopSet, Outlook, hand_set }
import ./perfect { gives_nothing_away, is_legal, played }
import ./rehearsal { rehearse, spell }
import ./review { review }
import ./rival { Skill, choose_move }
import ./shorten { wastes_no_beats }
import ./show { Afterword, Length, Show, is_cut_from, perform, short_is_cut_from_full }
import ./spin { Routine, can_stay_up, keeps_up }

// On a terminal, a show unfolds a line at a time, and any other answer comes at once.
pub type Reply = answer(List<Text>) | show(Show)

pub fn Reply.lines(take self) -> List<Text> {
  claim if old self is :answer(lines) { result == lines }
  claim if old self is :show(show) { result == show.heading + show.beats + show.ending }

  match take self {
    :answer(lines) => lines
    :show(show) => show.lines()
  }
}

type Stage = preparing | rehearsed(Routine) | left

pub type Duel { seed: Int, skill: Skill, draft: Draft, outlook: Outlook, stage: Stage = :preparing }
  claim @outlook.hoops == @draft.hoops
  claim if @stage is :rehearsed(routine) { @draft.is_over() and are_yours(@draft, routine) }

pub fn Duel.new(seed: Int, skill: Skill) -> Duel {
  claim awaits_you(result.draft) and result.skill == skill

  var rng = random.new(seed)
  hoops = deal(edit rng)
  Duel { seed, skill, draft: Draft.new(hoops, :you), outlook: Outlook.new(hoops) }
}

pub fn Duel.has_left(self) -> Bool { @stage == :left }

// The rules that these claims name are in duel/rules.stet.
pub fn Duel.respond(edit self, line: [u8]) -> Reply {
  require not @has_left()
  claim is_right_change(old self, line, self)
  claim is_right_reply(self, line, result)
  claim if awaits_you(old @draft) { awaits_you(@draft) }

  answer: List<Text> = match parse(line) {
    :blank => [@prompt()]
    :unknown => @refuse_typo("Type hoops by their letters, or type help for the commands.")
    :word(:go) => return @put_on_show(:full)
    :word(:help) => [how_to_play, "", commands, "", @prompt()]
    :word(:hint) => [if @draft.is_over() { @routine_hint() } else { @draft_hint() }]
    :word(:look) => @situation()
    :word(:next) => @next_deal()
    :word(:pass) => @pass()
    :word(:quit) => @quit()
    :word(:short) => return @put_on_show(:short)
    :word(:solve) => @solve()
    :word(:undo) => @undo()
    :word(:why) => @why()
    :hoops(ids, spacing) => if @draft.is_over() {
      @try_routine(ids)
    } else {
      @take_turn(ids, spacing)
    }
  }

  :answer(answer)
}

pub fn Duel.quit(edit self) -> List<Text> {
  @stage = :left
  ["You leave the ring."]
}

fn next_seed(seed: Int) -> Int {
  claim result == seed + 1 or (seed == Int.max_value() and result == 0)

  seed.checked_add(1) else 0
}

fn Duel.next_deal(edit self) -> List<Text> {
  self = Duel.new(next_seed(@seed), @skill)
  @opening()
}

fn Duel.your_hand_set(self) -> HoopSet { hand_set(@draft, :you) }
