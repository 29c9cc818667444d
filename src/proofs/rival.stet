// Ties a Position, and the search through it, to the draft that it stands for.
part of rival

spec fn Lookahead.places(self, position: Position) -> [Place] {
  range_list(0, hoop_count).map(id => if is_in(position.own, id) {
    Place.held(@chooser)
  } else if is_in(position.other, id) {
    Place.held(@chooser.other())
  } else {
    Place.rack
  })
}

spec fn Lookahead.is_valid(self, position: Position) -> Bool {
  @outlook.hoops == @draft.hoops
    and (position.own & position.other) == 0
    and 0 <= position.turn <= turn_count
}

spec fn Lookahead.forces(self, position: Position, lead: Int) -> Bool {
  can_force(@draft, @places(position), position.turn, @chooser, lead)
}

spec fn Lookahead.forces_after(self, position: Position, move: Move, lead: Int) -> Bool {
  can_force(
    @draft,
    played(@places(position), @draft.mover_on(position.turn), move),
    position.turn + 1,
    @chooser,
    lead,
  )
}

spec fn Position.is_free(self, id: HoopId) -> Bool { not is_in(@own, id) and not is_in(@other, id) }

spec fn Position.allows(self, move: Move) -> Bool {
  @is_free(move.keep) and @is_free(move.toss) and move.keep < move.toss
}

proof fn Lookahead.legal_moves(self, position: Position) {
  claim every move: Move {
    is_legal(@draft, @places(position), move) == position.allows(move)
  }
}

proof fn Lookahead.one_turn(self, position: Position, moves: [Move]) {
  require 0 <= position.turn < turn_count,
    every move: Move { moves.has(move) == position.allows(move) }
  claim every lead: Int {
    @forces(position, lead)
      == if @draft.mover_on(position.turn) == @chooser {
        any move in moves { @forces_after(position, move, lead) }
      } else {
        every move in moves { @forces_after(position, move, lead) }
      }
  }

  @legal_moves(position)
}

proof fn Lookahead.final_hands(self, position: Position) {
  claim if @is_valid(position) {
    held_by(@draft, @places(position), @chooser) == members(@draft.hoops, position.own)
      and held_by(@draft, @places(position), @chooser.other())
        == members(@draft.hoops, position.other)
  } by {
    prove every id: HoopId { not (is_in(position.own, id) and is_in(position.other, id)) }
  }
}

proof fn setting_a_bit(set: HoopSet, id: HoopId) {
  claim every other: HoopId {
    is_in(set | only(id), other) == (other == id or is_in(set, other))
  }
}

proof fn Lookahead.forces_up_to(self, position: Position, move: Move, lead: Int) {
  claim every smaller: Int {
    if smaller <= lead and @forces_after(position, move, lead) {
      @forces_after(position, move, smaller)
    }
  } by {
    smaller_leads_follow(
      @draft,
      played(@places(position), @draft.mover_on(position.turn), move),
      position.turn + 1,
      @chooser,
      lead,
      smaller,
    )
  }
}
