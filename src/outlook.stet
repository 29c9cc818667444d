// Works out the best act for every hand that a deal could give.
import ./draft { turn_count }
import ./hoop { Deal, Hoop, HoopId, Limit, are_distinct, hoop_count }
import ./search { safe_routine }
import ./shorten { shortest_routine }
import ./spin { Routine }

const set_count = 1 << hoop_count

// Some of a deal's hoops, with a bit for each.
pub type HoopSet = Int where 0 <= it < set_count

pub fn only(id: HoopId) -> HoopSet { 1 << id }

pub fn set_of(hoops: [Hoop]) -> HoopSet { hoops.sum(hoop => only(hoop.id)) }

// The best that a hand can do: the hoops to keep up, and the score with the rest on the floor.
data Prospect { kept: HoopSet, score: Int }

// `prospects` is indexed by hand. Sets that are too large to be a hand have none.
pub type Outlook { hoops: Deal, prospects: List<Prospect?> }

fn members(hoops: Deal, set: HoopSet) -> List<Hoop> {
  claim are_distinct(result)

  hoops.filter(hoop => (set & only(hoop.id)) != 0)
}

// Whether there's a routine depends only on the limits, which many hands share.
type Searched = Map<List<Limit>, Bool>

fn can_all_stay_up(hoops: [Hoop], edit searched: Searched) -> Bool {
  proved require are_distinct(hoops)

  limits = hoops.map(hoop => hoop.limit).sorted()
  searched.get_or_insert_by(limits, () => safe_routine(hoops) is not none)
}

// Counting upward reaches each hand after all of its parts.
pub fn Outlook.new(take hoops: Deal) -> Outlook {
  var outlook = Outlook { hoops, prospects: [Prospect { kept: 0, score: 0 }] }
  var searched = Searched()
  for hand in 1..set_count {
    prospect = outlook.appraise(hand, edit searched)
    outlook.prospects.push(prospect)
  }

  outlook
}

fn Outlook.prospect(self, hand: HoopSet) -> Prospect {
  @prospects[hand] else panic("a hand has at most one hoop for each turn")
}

fn Outlook.appraise(self, hand: HoopSet, edit searched: Searched) -> Prospect? {
  hoops = members(@hoops, hand)
  if hoops.size > turn_count { return none }

  // A hand can only stay up whole if it can without any one hoop, which saves most searches.
  var parts_fit = true, sacrifices = List<Prospect>()
  for hoop in hoops {
    rest = hand - only(hoop.id)
    without = @prospect(rest)
    if without.kept != rest { parts_fit = false }
    sacrifices.push(Prospect { kept: without.kept, score: without.score - hoop.applause })
  }

  if parts_fit and can_all_stay_up(hoops, edit searched) {
    return Prospect { kept: hand, score: hoops.sum(hoop => hoop.applause) }
  }

  sacrifices.max_by(sacrifice => sacrifice.score)
}

pub fn Outlook.best_score(self, hand: HoopSet) -> Int { @prospect(hand).score }

// The hoops that the best act lets fall. There are none if some routine keeps the whole hand up.
pub fn Outlook.sacrifices(self, hand: HoopSet) -> List<Hoop> {
  members(@hoops, hand - @prospect(hand).kept)
}

// The shortest routine for the kept hoops. Keeping others may score as much in fewer beats.
pub fn Outlook.best_routine(self, hand: HoopSet) -> Routine {
  require hand != 0

  shortest_routine(members(@hoops, @prospect(hand).kept))
    else panic("the kept hoops have a routine")
}
