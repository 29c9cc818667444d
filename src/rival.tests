import ./fixtures { hoops_with, random_draft }
import ./model { DraftModel }
import ./outlook { set_of }

fn final_lead(draft: Draft, outlook: Outlook, performer: Performer) -> Int {
  outlook.best_score(set_of(draft.hand(performer)))
    - outlook.best_score(set_of(draft.hand(performer.other())))
}

// Plays out every move that the draft accepts, with no pruning.
fn plain_lead(draft: Draft, outlook: Outlook, performer: Performer) -> Int {
  if draft.is_over() { return final_lead(draft, outlook, performer) }

  var leads = List<Int>()
  for keep in draft.hoops_in(:rack) {
    for toss in draft.hoops_in(:rack) {
      var next = copy draft
      next.play(Move { keep: keep.id, toss: toss.id }) catch _ { continue }
      leads.push(plain_lead(next, outlook, performer))
    }
  }

  (if draft.mover() == performer { leads.max() } else { leads.min() }) else panic("there's a move")
}

test "the star's moves are as good as any, over the last three turns" {
  for seed in 0..8 {
    var draft = random_draft(seed, :you, turns: 3), rng = random.new(seed)
    outlook = Outlook.new(draft.hoops)
    best = plain_lead(draft, outlook, :you)
    while not draft.is_over() {
      draft.play(choose_move(draft, outlook, :star, edit rng))
      expect plain_lead(draft, outlook, :you) == best
    }
  }
}

test "the star gives nothing away on any of the six turns" {
  set_time_limit(120s)
  seed = each(0..3)
  var draft = random_draft(seed, if seed % 2 == 0 { :you } else { :rival }, turns: 0)
  var rng = random.new(seed)
  outlook = Outlook.new(draft.hoops)
  var model = DraftModel.new(outlook)
  best = model.lead(draft)
  while not draft.is_over() {
    draft.play(choose_move(draft, outlook, :star, edit rng))
    expect model.lead(draft) == best
  }
}

test "the pro gives nothing away on the last two turns" (seed: u32, opener: Performer) {
  var draft = random_draft(seed, opener, turns: 4), rng = random.new(seed)
  outlook = Outlook.new(draft.hoops)
  best = plain_lead(draft, outlook, :you)
  while not draft.is_over() {
    draft.play(choose_move(draft, outlook, :pro, edit rng))
    expect plain_lead(draft, outlook, :you) == best
  }
}

test "every rival tosses the hoop that clashes, and not the cheapest" {
  // You hold five hoops of limit 6. Of K, L, M and N, only L won't fit beside them.
  var draft = Draft.new(hoops_with([6, 6, 9, 9, 6, 9, 6, 9, 6, 9, 9, 3, 9, 9]), :you)
  for (keep, toss) in [(0, 2), (3, 4), (5, 6), (1, 7), (8, 9)] { draft.play(Move { keep, toss }) }
  expect draft.mover() == :rival

  var rng = random.new(1)
  expect choose_move(draft, Outlook.new(draft.hoops), each(Skill.all), edit rng)
    == Move { keep: 10, toss: 11 }
}

test "the pro outdrafts the rookie, and both only make legal moves" {
  var pro_wins = 0
  for seed in 0..20 {
    var draft = random_draft(seed, if seed % 2 == 0 { :you } else { :rival }, turns: 0)
    var rng = random.new(seed)
    outlook = Outlook.new(draft.hoops)
    while not draft.is_over() {
      skill: Skill = if draft.mover() == :rival { :pro } else { :rookie }
      draft.play(choose_move(draft, outlook, skill, edit rng))
    }

    if final_lead(draft, outlook, :rival) > 0 { pro_wins += 1 }
  }

  expect pro_wins >= 15
}

test "the perfect lead is what trying every move gives, over the last three turns" (
  seed: u32,
  opener: Performer,
) {
  finished = random_draft(seed, opener)
  outlook = Outlook.new(finished.hoops)
  for turns in 3..=turn_count {
    draft = finished.rewound_to(turns)
    expect perfect_lead(draft, outlook) == plain_lead(draft, outlook, :you)
  }
}

test "of the moves that leave the same lead, the first is by the kept hoop, then the tossed one" {
  // Every hand stays up, so a move is worth the difference in applause.
  var draft = Draft.new(hoops_with([9; 14]), :rival)
  for keep in [0, 2, 4, 6, 8] { draft.play(Move { keep, toss: keep + 1 }) }
  outlook = Outlook.new(draft.hoops)

  // You're 1 behind, and K, L, M and N are left.
  expect perfect_lead(draft, outlook) == 2
  expect first_move_to(draft, outlook, 2) == Move { keep: 10, toss: 13 }
  expect first_move_to(draft, outlook, 1) == Move { keep: 10, toss: 12 }
  expect first_move_to(draft, outlook, 0) == Move { keep: 10, toss: 11 }
  expect first_move_to(draft, outlook, each(-1, 3)) is none
}
