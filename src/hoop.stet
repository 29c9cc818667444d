// The hoops that the performers draft and spin.
import random

pub const hoop_count = 14
pub const max_applause = 20

// A hoop's place on the rack, which the player sees as a letter.
pub type HoopId = Int where 0 <= it < hoop_count
pub type Applause = Int where 1 <= it <= max_applause

// The longest gap, in beats, that a hoop survives between one push and the next.
pub type Limit = Int where 2 <= it <= 9

pub data Hoop { id: HoopId, applause: Applause, limit: Limit }

pub spec fn are_distinct(hoops: [Hoop]) -> Bool {
  every at in 0..hoops.size {
    every later in at + 1..hoops.size { hoops[at].id != hoops[later].id }
  }
}

pub fn letter(id: HoopId) -> Char { Char(u8('A' + id)) }

// A duel's hoops, dearest first. No two are worth the same, so of any two, one can be tossed.
pub type Deal = List<Hoop> where is_deal(it)

fn is_deal(hoops: [Hoop]) -> Bool {
  hoops.size == hoop_count and every at in 0..hoop_count {
    hoops[at].id == at
      and every later in at + 1..hoop_count { hoops[later].applause < hoops[at].applause }
  }
}

// With these limits, six hoops usually ask for a little more than one performer can give.
const limit_bag: List<Limit> = [2, 3, 3, 4, 4, 5, 5, 6, 6, 6, 7, 7, 7, 8, 8, 8, 9, 9, 9, 9]

// How far a hoop's limit may stray from its rank in applause.
const bargain_spread = 7

// Tight hoops tend to earn more applause, but there are bargains and duds.
pub fn deal(edit rng: random.Rng) -> Deal {
  var ranked = List<(Int, Limit)>()
  for limit in rng.sample(limit_bag, hoop_count) {
    ranked.push((limit + rng.below(bargain_spread), limit))
  }

  ranked.sort_by(((rank, _)) => rank)

  values = rng.sample(List.filled_by(max_applause, at => at + 1), hoop_count).sorted().reversed()
  List.filled_by(hoop_count, id => Hoop { id, applause: values[id], limit: ranked[id].1 })
}

test "every seed deals a full rack, and deals it again the same" (seed: u32) {
  var rng = random.new(seed), again = random.new(seed)
  hoops = deal(edit rng)
  expect is_deal(hoops)
  expect hoops == deal(edit again)
}
