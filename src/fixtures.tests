// Hoops and drafts that several modules' tests share.
import random
import ./draft { Draft, Move, Performer, turn_count }
import ./hoop { Deal, Hoop, Limit, deal }

// Hoops with these limits. The first is worth 14, the next 13, and so on.
pub fn hoops_with(limits: [Limit]) -> List<Hoop> {
  List.filled_by(limits.size, id => Hoop { id, applause: 14 - id, limit: limits[id] })
}

pub fn sample_deal() -> Deal { hoops_with([2, 4, 3, 4, 5, 6, 5, 8, 6, 7, 9, 8, 7, 9]) }

// A random deal, after this many random turns.
pub fn random_draft(seed: Int, opener: Performer, turns: Int = turn_count) -> Draft {
  var rng = random.new(seed)
  var draft = Draft.new(deal(edit rng), opener)
  for _ in 0..turns {
    pair = rng.sample(draft.hoops_in(:rack), 2).sorted_by(hoop => hoop.applause)
    draft.play(Move { keep: pair[1].id, toss: pair[0].id })
  }

  draft
}

// Every ascending list of up to `most` limits.
pub fn all_limit_lists(most: Int) -> List<List<Limit>> {
  var lists: List<List<Limit>> = [[]], done = 0
  while done < lists.size {
    limits = lists[done]
    done += 1
    if limits.size == most { continue }
    for limit in (limits.last() else 2)..=9 { lists.push(limits + [Limit(limit)]) }
  }

  lists
}
