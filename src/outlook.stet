// Works out the best act for every hand that a deal could give.
part proofs/outlook

import ./draft { Draft, Performer, turn_count }
import ./hoop { Deal, Hoop, HoopId, Limit, are_distinct, hoop_count }
import ./judge { earned, earnings, is_best_act, is_unbeatable }
import ./search { safe_routine }
import ./shorten { shortest_routine, wastes_no_beats }
import ./spin { Routine, can_stay_up, gaps_fit, keeps_up, more_pushes_do_no_harm }

const set_count = 1 << hoop_count

// Some of a deal's hoops, with a bit for each.
pub type HoopSet = Int where 0 <= it < set_count

pub fn only(id: HoopId) -> HoopSet { 1 << id }

pub fn is_in(set: HoopSet, id: HoopId) -> Bool { (set & only(id)) != 0 }

pub fn set_of(hoops: [Hoop]) -> HoopSet { hoops.sum(hoop => only(hoop.id)) }

pub fn hand_set(draft: Draft, performer: Performer) -> HoopSet {
  claim every id in 0..hoop_count { is_in(result, id) == (draft.places[id] == :held(performer)) }
  claim members(draft.hoops, result) == draft.hand(performer)

  proof sum_sets_bits(draft, performer, hoop_count)
  set_of(draft.hand(performer))
}

// The best that a hand can do: the hoops to keep up, and the score with the rest on the floor.
data Prospect { kept: HoopSet, score: Int }

// `prospects` is indexed by hand. Sets that are too large to be a hand have none.
pub type Outlook { pub readonly hoops: Deal, prospects: List<Prospect?> }
  claim are_right(@hoops, @prospects)

spec fn are_right(hoops: Deal, prospects: [Prospect?]) -> Bool {
  prospects.size <= set_count and every hand in 0..prospects.size {
    if prospects[hand] is some(prospect) { is_right(hoops, hand, prospect) }
  }
}

spec fn is_right(hoops: Deal, hand: HoopSet, prospect: Prospect) -> Bool {
  opaque
  (prospect.kept & hand) == prospect.kept
    and can_stay_up(members(hoops, prospect.kept))
    and (prospect.kept == hand) == can_stay_up(members(hoops, hand))
    and prospect.score == 2 * applause_in(hoops, prospect.kept) - applause_in(hoops, hand)
    and is_unbeatable(members(hoops, hand), prospect.score)
}

spec fn applause_in(hoops: Deal, set: HoopSet) -> Int {
  members(hoops, set).sum(hoop => hoop.applause)
}

pub fn members(hoops: Deal, set: HoopSet) -> List<Hoop> {
  claim are_distinct(result)

  hoops.filter(hoop => is_in(set, hoop.id))
}

// Whether there's a routine depends only on the limits, which many hands share.
type Searched = Map<List<Limit>, Bool>

fn can_all_stay_up(hoops: [Hoop], edit searched: Searched) -> Bool {
  proved require are_distinct(hoops) and not hoops.is_empty() and is_sound(searched)
  claim result == can_stay_up(hoops)
  claim is_sound(searched)

  by_limit = hoops.sorted_by(hoop => hoop.limit)
  limits = by_limit.map(hoop => hoop.limit)
  proof order_is_ignored(hoops, by_limit)
  proof only_limits_matter(by_limit)
  searched.get_or_insert_by(limits, () => safe_routine(hoops) is not none)
}

// Counting upward reaches each hand after all of its parts.
pub fn Outlook.new(take hoops: Deal) -> Outlook {
  claim result.hoops == hoops

  proof empty_hand_is_right(hoops)
  var outlook = Outlook { hoops, prospects: [Prospect { kept: 0, score: 0 }] }
  var searched = Searched()
  for hand in 1..set_count {
    prospect = outlook.appraise(hand, edit searched)
    outlook.prospects.push(prospect)
  }

  outlook
}

fn Outlook.prospect(self, hand: HoopSet) -> Prospect {
  claim is_right(@hoops, hand, result)

  @prospects[hand] else panic("a hand has at most one hoop for each turn")
}

fn Outlook.appraise(self, hand: HoopSet, edit searched: Searched) -> Prospect? {
  proved require hand != 0 and is_sound(searched)
  claim is_sound(searched)
  claim if result is some(prospect) { is_right(@hoops, hand, prospect) }

  hoops = members(@hoops, hand)
  proof some_bit_is_set(@hoops, hand)
  if hoops.size > turn_count { return none }

  // A hand can only stay up whole if it can without any one hoop, which saves most searches.
  var parts_fit = true, sacrifices = List<Prospect>()
  for at, hoop in hoops {
    invariant parts_fit or not can_stay_up(hoops)
    invariant sacrifices.size == at
      and every done in 0..at { gives_up(@hoops, hand, hoops[done], sacrifices[done]) }

    rest = hand - only(hoop.id)
    without = @prospect(rest)
    proof giving_up(@hoops, hand, hoop, without)
    if without.kept != rest { parts_fit = false }
    sacrifices.push(Prospect { kept: without.kept, score: without.score - hoop.applause })
  }

  if parts_fit and can_all_stay_up(hoops, edit searched) {
    return Prospect { kept: hand, score: hoops.sum(hoop => hoop.applause) }
  }

  best = sacrifices.max_by(sacrifice => sacrifice.score) else panic("the hand has a hoop")
  proof best_sacrifice_is_right(@hoops, hand, sacrifices, best)
  best
}

pub fn Outlook.best_score(self, hand: HoopSet) -> Int {
  claim is_unbeatable(members(@hoops, hand), result)
  claim any routine: Routine { earnings(members(@hoops, hand), routine) == result }

  proof score_is_reached(@hoops, hand, @prospect(hand))
  @prospect(hand).score
}

// The hoops that the best act lets fall. There are none if some routine keeps the whole hand up.
pub fn Outlook.sacrifices(self, hand: HoopSet) -> List<Hoop> {
  claim result.is_empty() == can_stay_up(members(@hoops, hand))

  dropped: HoopSet = hand - @prospect(hand).kept
  proof some_bit_is_set(@hoops, dropped)
  members(@hoops, dropped)
}

// The shortest routine for the kept hoops. Keeping others may score as much in fewer beats.
pub fn Outlook.best_routine(self, hand: HoopSet) -> Routine {
  require hand != 0
  claim is_best_act(members(@hoops, hand), result)
  claim wastes_no_beats(members(@hoops, hand), result)

  prospect = @prospect(hand)
  routine =
    shortest_routine(members(@hoops, prospect.kept)) else panic("the kept hoops have a routine")
  proof keeping_earns_the_score(@hoops, hand, prospect, routine)

  routine
}
