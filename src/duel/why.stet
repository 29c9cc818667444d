// What `why` says. src/review.stet writes the review.
part of duel

fn Duel.why(self) -> List<Text> {
  if @draft.is_over() { review(@draft, @outlook) } else { [too_early] }
}
