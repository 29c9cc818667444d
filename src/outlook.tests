import ./fixtures { random_draft, sample_deal }
import ./judge { score }

test "an overloaded hand gives up what costs least" {
  outlook = Outlook.new(sample_deal())

  // Limits 2, 4, 3 and 4: losing the cheapest hoop wouldn't help, as 2 and 3 leave no room.
  hand = set_of(sample_deal()[..4])
  expect outlook.sacrifices(hand).map(hoop => hoop.id) == [2]
  expect outlook.best_score(hand) == 14 + 13 - 12 + 11
  expect outlook.best_routine(hand) == [0, 1, 0, 3]
}

test "the best score is what the judge gives, and no choice of hoops beats it" {
  for seed in 0..25 {
    draft = random_draft(seed, :you)
    outlook = Outlook.new(draft.hoops)
    for hand in [draft.hand(:you), draft.hand(:rival)] {
      var scores = List<Int>()
      for choice in 1..1 << hand.size {
        chosen = hand.filter(hoop => (choice >> (hand.find(hoop) else panic("it's held"))) % 2 == 1)
        if safe_routine(chosen) is some(routine) { scores.push(score(hand, routine)) }
      }

      expect outlook.best_score(set_of(hand)) == scores.max()
      expect score(hand, outlook.best_routine(set_of(hand))) == scores.max()
    }
  }
}
