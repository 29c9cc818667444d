// Chooses a move in the draft. A move is worth the lead that it leaves once both performers have
// written their best routines, so a gift is chosen for the harm that its limit does to the other
// hand.
import random
import ./draft { Draft, Move, Performer, turn_count }
import ./hoop { HoopId, hoop_count }
import ./outlook { HoopSet, Outlook, only, set_of }

// A rival plays the draft's last `exact_turns` perfectly. Before that, it tries each move in a
// number of drafts that are finished at random.
pub table Skill | exact_turns: Int | trials: Int {
  rookie        | 1                | 1
  pro           | 2                | 8
  star          | turn_count       | 0
}

// A draft as the chooser sees it, in a form that's cheap to copy.
data Position { own: HoopSet, other: HoopSet, turn: Int }

type Lookahead { draft: read Draft, outlook: read Outlook, chooser: Performer }

// The ids on the rack, and so the dearest hoop first.
fn Position.rack(self) -> List<HoopId> {
  var ids = List<HoopId>()
  for id in 0..hoop_count {
    if ((@own | @other) & only(id)) == 0 { ids.push(id) }
  }

  ids
}

fn Position.moves(self) -> List<Move> {
  rack = @rack()
  var moves = List<Move>()
  for at, keep in rack {
    for toss in rack[at + 1..] { moves.push(Move { keep, toss }) }
  }

  moves
}

fn Lookahead.is_own_turn(self, position: Position) -> Bool {
  @draft.mover_on(position.turn) == @chooser
}

fn Lookahead.after(self, position: Position, move: Move) -> Position {
  (gained, given) = if @is_own_turn(position) {
    (move.keep, move.toss)
  } else {
    (move.toss, move.keep)
  }

  Position {
    own: position.own | only(gained),
    other: position.other | only(given),
    turn: position.turn + 1,
  }
}

fn Lookahead.lead(self, position: Position) -> Int {
  @outlook.best_score(position.own) - @outlook.best_score(position.other)
}

// The final lead if both play perfectly, held to the range `low..=high`. This is alpha-beta search.
fn Lookahead.exact_lead(self, position: Position, low: Int, high: Int) -> Int {
  if position.turn == turn_count { return @lead(position).clamp(low, high) }

  var floor = low, ceiling = high
  is_own_turn = @is_own_turn(position)
  for move in position.moves() {
    lead = @exact_lead(@after(position, move), floor, ceiling)
    if is_own_turn { floor = lead } else { ceiling = lead }
    if floor == ceiling { break }
  }

  if is_own_turn { floor } else { ceiling }
}

fn Lookahead.random_lead(self, start: Position, edit rng: random.Rng) -> Int {
  var position = start, rack = start.rack()
  rng.shuffle(edit rack)
  for pair in rack.chunks(2) {
    if position.turn == turn_count { break }
    position = @after(position, Move { keep: min(pair[0], pair[1]), toss: max(pair[0], pair[1]) })
  }

  @lead(position)
}

// Chooses for whoever's turn it is.
pub fn choose_move(draft: Draft, outlook: Outlook, skill: Skill, edit rng: random.Rng) -> Move {
  require not draft.is_over()

  chooser = draft.mover()
  lookahead = Lookahead { draft, outlook, chooser }
  position = Position {
    own: set_of(draft.hand(chooser)),
    other: set_of(draft.hand(chooser.other())),
    turn: draft.turns_taken,
  }

  var best: Move? = none, best_worth = Int.min_value()
  for move in position.moves() {
    next = lookahead.after(position, move)
    var worth = 0
    if turn_count - position.turn <= skill.exact_turns {
      worth = lookahead.exact_lead(next, best_worth, Int.max_value())
    } else {
      for _ in 0..skill.trials { worth += lookahead.random_lead(next, edit rng) }
    }

    if worth > best_worth {
      best = move
      best_worth = worth
    }
  }

  best else panic("an unfinished draft has a move")
}
