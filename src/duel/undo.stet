// Takes back your latest move or pass.
part of duel

fn Duel.undo(edit self) -> List<Text> {
  claim identical(self, old self)
    or (takes_back_one_move(old self, self) and @draft.mover() == :you)

  movers = List.filled_by(@draft.turns_taken, turn => @draft.mover_on(turn))

  prove every earlier: Draft {
    if is_one_move_on(earlier, @draft) and earlier.opener == @draft.opener {
      movers[earlier.turns_taken] == :you
    }
  }

  if movers.find_last_where(mover => mover == :you) is some(turn) {
    Move { keep, toss } = @draft.moves[turn]
    @take_back("keeping {letter(keep)} and tossing {letter(toss)}", @draft.rewound_to(turn))
  } else if @draft.opener == :rival {
    @take_back("your pass", Draft.new(@draft.hoops, :you))
  } else {
    ["There's nothing to take back."]
  }
}

fn Duel.take_back(edit self, what: Str, take earlier: Draft) -> List<Text> {
  proved require earlier.hoops == @draft.hoops

  @stage = :preparing
  @draft = earlier
  ["You take back {what}."] + @situation()
}
