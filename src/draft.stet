// The draft: on each turn, a performer keeps one hoop and tosses a cheaper one to the other.
import ./hoop { Deal, Hoop, HoopId, hoop_count }
import ./perfect { played }

// Two hoops are left over, so that even the last turn is a choice.
pub const turn_count = 6

pub type Performer = you | rival
pub type Place = rack | held(Performer)
pub data Move { keep: HoopId, toss: HoopId }
pub type Refusal = draft_over | taken(HoopId) | not_cheaper

pub table Performer.other(self) -> Performer {
  :you   => :rival
  :rival => :you
}

pub type Draft {
  pub readonly hoops: Deal,
  pub readonly places: List<Place>,
  pub readonly opener: Performer,
  pub readonly turns_taken: Int,
  pub readonly moves: List<Move>,
}
  claim @places.size == hoop_count and 0 <= @turns_taken <= turn_count

  // Each performer gains exactly one hoop on every turn.
  claim @places.count(place => place == :held(:you)) == @turns_taken
  claim @places.count(place => place == :held(:rival)) == @turns_taken

  // The record of the moves is complete, so they can be played again.
  claim @moves.size == @turns_taken and @places == places_after(@opener, @moves)

spec fn places_after(opener: Performer, moves: [Move]) -> [Place] {
  last = moves.last() else return range_list(0, hoop_count).map(_ => Place.rack)
  turn = moves.size - 1
  played(places_after(opener, moves[..turn]), mover_in_order(opener, turn), last)
}

pub fn Draft.new(take hoops: Deal, opener: Performer) -> Draft {
  Draft { hoops, places: List.filled(hoop_count, Place.rack), opener, turns_taken: 0, moves: [] }
}

pub fn Draft.is_over(self) -> Bool { @turns_taken == turn_count }

// The order snakes, to make up for the opener's first pick.
fn mover_in_order(opener: Performer, turn: Int) -> Performer {
  if turn is 0 | 3 | 4 { opener } else { opener.other() }
}

pub fn Draft.mover_on(self, turn: Int) -> Performer { mover_in_order(@opener, turn) }

pub fn Draft.mover(self) -> Performer { @mover_on(@turns_taken) }

pub fn Draft.hoops_in(self, place: Place) -> List<Hoop> {
  @hoops.filter(hoop => @places[hoop.id] == place)
}

pub fn Draft.hand(self, performer: Performer) -> List<Hoop> { @hoops_in(:held(performer)) }

pub fn Draft.play(edit self, move: Move) {
  claim succeeds
    == (old @turns_taken < turn_count
      and old @places[move.keep] == :rack
      and old @places[move.toss] == :rack
      and @hoops[move.toss].applause < @hoops[move.keep].applause)
  claim if fails { identical(self, old self) }
  claim @hoops == old @hoops and @opener == old @opener
  claim if succeeds {
    @turns_taken == old @turns_taken + 1
      and @moves == old @moves + [move]
      and @places[move.keep] == :held((old self).mover())
      and @places[move.toss] is :held(receiver)
      and receiver != (old self).mover()
      and every id in 0..hoop_count {
        id == move.keep or id == move.toss or @places[id] == (old @places)[id]
      }
  }

  if @is_over() { fail Refusal.draft_over }
  if @places[move.keep] != :rack { fail Refusal.taken(move.keep) }
  if @places[move.toss] != :rack { fail Refusal.taken(move.toss) }
  if @hoops[move.toss].applause >= @hoops[move.keep].applause { fail Refusal.not_cheaper }

  mover = @mover()
  @places[move.keep] = :held(mover)
  @places[move.toss] = :held(mover.other())
  @turns_taken += 1
  @moves.push(move)
}

// The draft as it stood when this many turns had been taken.
pub fn Draft.rewound_to(self, turns: Int) -> Draft {
  require 0 <= turns <= @turns_taken
  claim result.hoops == @hoops and result.opener == @opener and result.moves == @moves[..turns]

  var earlier = Draft.new(@hoops, @opener)
  for move in @moves[..turns] {
    earlier.play(move) catch _ { panic("the move was legal the first time") }
  }

  earlier
}
