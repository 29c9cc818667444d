// Looks ahead in the draft, to choose a move for the rival or a hint, and to work out the leads and
// the better moves that `why` gives. A move is worth the lead that it leaves once both performers
// have written their best routines, so a gift is chosen for the harm that its limit does to the
// other hand.
part proofs/rival

import random
import ./draft { Draft, Move, Performer, Place, turn_count }
import ./hoop { HoopId, hoop_count, max_applause }
import ./outlook { HoopSet, Outlook, hand_set, is_in, members, only }
import ./perfect {
  can_force, gives_nothing_away, held_by, is_exact_lead, is_legal, played, smaller_leads_follow,
  two_goals_settle_the_lead,
}

// A rival plays the draft's last `exact_turns` perfectly. Before that, it tries each move in a
// number of drafts that are finished at random.
pub table Skill | exact_turns: Int | trials: Int {
  rookie        | 1                | 1
  pro           | 2                | 8
  star          | turn_count       | 0
}

// A draft as the chooser sees it, in a form that's cheap to copy.
data Position { own: HoopSet, other: HoopSet, turn: Int }

type Lookahead { draft: read Draft, outlook: read Outlook, chooser: Performer }

// Your final score less the rival's. No hoop adds more than its applause to that.
pub type Lead = Int where -max_lead <= it <= max_lead
const max_lead = hoop_count * max_applause

// Sets up a search, and gives the position that stands for the draft as it is now.
fn look_ahead(draft: Draft, outlook: Outlook, chooser: Performer) -> (Lookahead, Position) {
  claim result.0.places(result.1) == draft.places
  claim (result.1.own & result.1.other) == 0
  claim every move: Move { result.1.allows(move) == is_legal(draft, draft.places, move) }

  lookahead = Lookahead { draft, outlook, chooser }
  position = Position {
    own: hand_set(draft, chooser),
    other: hand_set(draft, chooser.other()),
    turn: draft.turns_taken,
  }

  proof lookahead.legal_moves(position)
  (lookahead, position)
}

// The ids on the rack, and so the dearest hoop first.
fn Position.rack(self) -> List<HoopId> {
  claim every id: HoopId { result.has(id) == @is_free(id) }
  claim every at in 0..result.size {
    every later in at + 1..result.size { result[at] < result[later] }
  }

  var ids = List<HoopId>()
  ids.reserve(hoop_count)
  for id in 0..hoop_count {
    invariant every each: HoopId { ids.has(each) == (each < id and @is_free(each)) }

    if ((@own | @other) & only(id)) == 0 { ids.push(id) }
  }

  ids
}

fn Position.moves(self) -> List<Move> {
  claim every move: Move { result.has(move) == @allows(move) }

  rack = @rack()
  var moves = List<Move>()
  moves.reserve(rack.size * (rack.size - 1) / 2)
  for at, keep in rack {
    invariant every move: Move {
      moves.has(move) == (@allows(move) and rack[..at].has(move.keep))
    }

    for done, toss in rack[at + 1..] {
      invariant every move: Move {
        moves.has(move)
          == (@allows(move)
            and (rack[..at].has(move.keep)
              or (move.keep == keep and rack[at + 1..][..done].has(move.toss))))
      }

      moves.push(Move { keep, toss })
    }
  }

  moves
}

fn Lookahead.is_own_turn(self, position: Position) -> Bool {
  @draft.mover_on(position.turn) == @chooser
}

fn Lookahead.after(self, position: Position, move: Move) -> Position {
  claim result.turn == position.turn + 1
  claim if @is_valid(position) and position.turn < turn_count and position.allows(move) {
    @is_valid(result)
      and @places(result) == played(@places(position), @draft.mover_on(position.turn), move)
  }

  (gained, given) = if @is_own_turn(position) {
    (move.keep, move.toss)
  } else {
    (move.toss, move.keep)
  }

  proof setting_a_bit(position.own, gained)
  proof setting_a_bit(position.other, given)
  Position {
    own: position.own | only(gained),
    other: position.other | only(given),
    turn: position.turn + 1,
  }
}

fn Lookahead.lead(self, position: Position) -> Int {
  claim if @is_valid(position) and position.turn == turn_count {
    every lead: Int { @forces(position, lead) == (lead <= result) }
  }

  proof @final_hands(position)
  @outlook.best_score(position.own) - @outlook.best_score(position.other)
}

// The final lead if both play perfectly, held to the range `low..=high`. This is alpha-beta search.
fn Lookahead.exact_lead(self, position: Position, low: Int, high: Int) -> Int {
  proved require @is_valid(position) and low <= high
  claim low <= result <= high
  claim every lead in low + 1..=high { @forces(position, lead) == (lead <= result) }

  if position.turn == turn_count { return @lead(position).clamp(low, high) }

  var floor = low, ceiling = high
  is_own_turn = @is_own_turn(position)
  moves = position.moves()
  proof @one_turn(position, moves)
  for at, move in moves {
    invariant low <= floor <= ceiling <= high
      and if is_own_turn { ceiling == high } else { floor == low }
    invariant every goal in low + 1..=high {
      if is_own_turn {
        (goal <= floor) == any tried in moves[..at] { @forces_after(position, tried, goal) }
      } else {
        (goal <= ceiling) == every tried in moves[..at] { @forces_after(position, tried, goal) }
      }
    }

    lead = @exact_lead(@after(position, move), floor, ceiling)
    if is_own_turn { floor = lead } else { ceiling = lead }
    if floor == ceiling { break }
  }

  if is_own_turn { floor } else { ceiling }
}

fn Lookahead.random_lead(self, start: Position, edit rng: random.Rng) -> Int {
  var position = start, rack = start.rack()
  rng.shuffle(edit rack)
  for pair in rack.chunks(2) {
    if position.turn == turn_count { break }
    position = @after(position, Move { keep: min(pair[0], pair[1]), toss: max(pair[0], pair[1]) })
  }

  @lead(position)
}

// Chooses for whoever's turn it is.
pub fn choose_move(draft: Draft, outlook: Outlook, skill: Skill, edit rng: random.Rng) -> Move {
  require not draft.is_over()
  proved require outlook.hoops == draft.hoops
  claim is_legal(draft, draft.places, result)
  claim if skill == :star {
    gives_nothing_away(draft, played(draft.places, draft.mover(), result))
  }

  (lookahead, position) = look_ahead(draft, outlook, draft.mover())
  var best: Move? = none, best_worth = Int.min_value()
  moves = position.moves()
  proof lookahead.one_turn(position, moves)
  for at, move in moves {
    invariant if best is some(chosen) {
      position.allows(chosen)
    } else {
      best_worth == Int.min_value()
    }

    invariant if skill == :star {
      every lead in Int.min_value() + 1..=Int.max_value() {
        if lead <= best_worth {
          best is some(chosen) and lookahead.forces_after(position, chosen, lead)
        } else {
          every tried in moves[..at] { not lookahead.forces_after(position, tried, lead) }
        }
      }
    }

    next = lookahead.after(position, move)
    var worth = 0
    if turn_count - position.turn <= skill.exact_turns {
      worth = lookahead.exact_lead(next, best_worth, Int.max_value())
      proof lookahead.forces_up_to(position, move, worth)
    } else {
      for _ in 0..skill.trials { worth += lookahead.random_lead(next, edit rng) }
    }

    if worth > best_worth {
      best = move
      best_worth = worth
    }
  }

  best else panic("an unfinished draft has a move")
}

// Your final lead, if from here on you both draft perfectly and perform best-scoring routines.
pub fn perfect_lead(draft: Draft, outlook: Outlook) -> Lead {
  proved require outlook.hoops == draft.hoops
  claim is_exact_lead(draft, draft.places, draft.turns_taken, result)

  (lookahead, position) = look_ahead(draft, outlook, :you)
  lead = lookahead.exact_lead(position, -max_lead - 1, max_lead + 1)
  proof two_goals_settle_the_lead(draft, draft.places, draft.turns_taken, lead)
  lead
}

// The first move, by the hoop to keep and then the hoop to toss, that leaves you with this lead.
pub fn first_move_to(draft: Draft, outlook: Outlook, lead: Lead) -> Move? {
  require not draft.is_over()
  proved require outlook.hoops == draft.hoops
  claim if result is some(move) {
    is_legal(draft, draft.places, move)
      and is_exact_lead(
        draft,
        played(draft.places, draft.mover(), move),
        draft.turns_taken + 1,
        lead,
      )
  }

  (lookahead, position) = look_ahead(draft, outlook, :you)
  for move in position.moves() {
    // The narrowest range that tells this lead from all others is the quickest to search.
    if lookahead.exact_lead(lookahead.after(position, move), lead - 1, lead + 1) == lead {
      spec places = played(draft.places, draft.mover(), move)
      proof two_goals_settle_the_lead(draft, places, draft.turns_taken + 1, lead)
      return move
    }
  }

  none
}
