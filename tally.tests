type Weight = Int where it > 0
type Score = Int where 0 <= it <= 3

fn mixed(draws: [(Weight, Tally)]) -> Tally {
  var mix = Mix(), total = Whole(0)
  for (weight, tally) in draws {
    mix.add(weight, tally)
    total = total.add(Whole(weight))
  }

  mix.finish(total)
}

fn event(draws: [(Weight, Int)]) -> Tally {
  if draws.is_empty() { return Tally.certain(0) }
  mixed(draws.map(((weight, score)) => (weight, Tally.certain(score))))
}

// Otherwise its numbers would grow with each event, even where the answer's don't.
test "a tally keeps no trace of weights that don't change its probabilities" (
  draws: List<(Weight, Score)>,
  weights: List<Weight>,
) {
  if weights.is_empty() { return }
  more = List<(Weight, Int)>.filled_by(each(0, 2 * few_outcomes), score => (6, score))
  before = event(draws.map(((weight, score)) => (weight, Int(score))) + more)
  expect mixed(weights.map(weight => (weight, before))) == before
}

// Picks one of the bags by tossing coins. Each has its own prize and its own odds of winning that.
fn bags(first: Weight, count: Weight) -> Tally {
  if count == 1 { return event([(1, first), (first, 0)]) }
  mixed([(1, bags(first, count / 2)), (1, bags(first + count / 2, count - count / 2))])
}

test "outcomes that each have their own odds don't get one huge denominator" {
  scaled = bags(1, 2048).long else panic("so many outcomes are scaled")
  expect scaled.portions.size == 2049
  expect scaled.portions.count(portion => portion.amount.top is :large(_)) == 1
}
