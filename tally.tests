type Weight = Int where it > 0
type Score = Int where 0 <= it <= 3

fn event(draws: [(Weight, Score)]) -> Tally {
  if draws.is_empty() { return Tally.certain(0) }
  Tally.mix(draws.map(((weight, score)) => Part { weight, tally: Tally.certain(score) }))
}

// Otherwise its numbers would grow with each event, even where the answer's don't.
test "a tally keeps no trace of weights that don't change its probabilities" (
  draws: List<(Weight, Score)>,
  weights: List<Weight>,
) {
  if weights.is_empty() { return }
  before = event(draws)
  expect Tally.mix(weights.map(weight => Part { weight, tally: before })) == before
}
