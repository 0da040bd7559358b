type Weight = Int where it > 0
type Score = Int where 0 <= it <= 3

fn mixed(draws: [(Weight, Tally)]) -> Tally {
  var mix = Mix(), total = Whole(0)
  for (weight, tally) in draws {
    mix.add(weight, tally)
    total = total.add(Whole(weight))
  }

  mix.finish(total)
}

fn event(draws: [(Weight, Score)]) -> Tally {
  if draws.is_empty() { return Tally.certain(0) }
  mixed(draws.map(((weight, score)) => (weight, Tally.certain(score))))
}

// Otherwise its numbers would grow with each event, even where the answer's don't.
test "a tally keeps no trace of weights that don't change its probabilities" (
  draws: List<(Weight, Score)>,
  weights: List<Weight>,
) {
  if weights.is_empty() { return }
  before = event(draws)
  expect mixed(weights.map(weight => (weight, before))) == before
}
