import ./fixtures { random_draft, sample_deal }
import ./hoop { Applause }
import ./judge { score }
import ./model { highest_score }

test "an overloaded hand gives up what costs least" {
  outlook = Outlook.new(sample_deal())

  // Limits 2, 4, 3 and 4: losing the cheapest hoop wouldn't help, as 2 and 3 leave no room.
  hand = set_of(sample_deal()[..4])
  expect outlook.sacrifices(hand).map(hoop => hoop.id) == [2]
  expect outlook.best_score(hand) == 14 + 13 - 12 + 11
  expect outlook.best_routine(hand) == [0, 1, 0, 3]
}

test "the best routine is shortest for its own hoops, and others may tie it in fewer beats" {
  applause: List<Applause> = [20, 19, 18, 17, 16, 15, 14, 13, 12, 11, 10, 9, 8, 4]
  limits: List<Limit> = [9, 9, 3, 9, 9, 3, 9, 9, 9, 5, 9, 7, 9, 7]
  hoops = List.filled_by(hoop_count, id => Hoop { id, applause: applause[id], limit: limits[id] })
  hand = [2, 5, 9, 11, 12, 13].map(id => hoops[id])

  routine = Outlook.new(hoops).best_routine(set_of(hand))
  expect score(hand, routine) == 35 and routine.size == 18
  expect shortest_routine(hand.filter(hoop => routine.has(hoop.id)))?.size == 18
  expect score(hand, [2, 5, 11, 2, 5, 12]) == 35
}

test "the best score is what the judge gives, and no choice of hoops beats it" {
  for seed in 0..25 {
    draft = random_draft(seed, :you)
    outlook = Outlook.new(draft.hoops)
    for hand in [draft.hand(:you), draft.hand(:rival)] {
      var scores = List<Int>()
      for choice in 1..1 << hand.size {
        chosen = hand.filter(hoop => (choice >> (hand.find(hoop) else panic("it's held"))) % 2 == 1)
        if safe_routine(chosen) is some(routine) { scores.push(score(hand, routine)) }
      }

      expect highest_score(hand) == scores.max()
      expect outlook.best_score(set_of(hand)) == scores.max()
      expect score(hand, outlook.best_routine(set_of(hand))) == scores.max()
    }
  }
}
