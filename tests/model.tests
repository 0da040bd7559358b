// Compares the search with a plain full search, which shares none of its code or its arithmetic.

import big
import lookahead { Fraction, GameError, Limits, Memory, check, search }
import random
import ./helpers { Advice, Advising, plenty, search_with_unknown_limits }
import ./trees { Branch, Kind, Tree, chance, leaf, opponent, player }

// A fraction that's never reduced.
data Exact { top: big.Integer, bottom: big.Integer }

fn exact(n: Int) -> Exact {
  Exact { top: big.Integer.from_int(n), bottom: big.Integer.from_int(1) }
}

fn Exact.plus(self, other: Exact) -> Exact {
  Exact {
    top: @top.mul(other.bottom).add(other.top.mul(@bottom)),
    bottom: @bottom.mul(other.bottom),
  }
}

fn Exact.share(self, weight: Int, total: big.Integer) -> Exact {
  Exact { top: @top.mul_int(weight), bottom: @bottom.mul(total) }
}

fn Exact.is_below(self, other: Exact) -> Bool {
  @top.mul(other.bottom).compare(other.top.mul(@bottom)) < 0
}

fn Exact.matches(self, fraction: Fraction) -> Bool {
  @top.mul(fraction.denominator()) == fraction.numerator().mul(@bottom)
}

// `endings` has a score and a probability for each path that best play can take.
data Plain { move: Int?, value: Exact, endings: List<(Int, Exact)> }

fn full_search(tree: Tree, depth: Int) -> Plain {
  if depth == 0 or tree.kind is :over {
    return Plain { move: none, value: exact(tree.score), endings: [(tree.score, exact(1))] }
  }

  if tree.kind is :chance {
    var total = big.Integer.from_int(0), value = exact(0), endings = List<(Int, Exact)>()
    for branch in tree.branches { total = total.add_int(branch.weight) }
    for branch in tree.branches {
      if branch.weight == 0 { continue }
      drawn = full_search(branch.tree, depth - 1)
      value = value.plus(drawn.value.share(branch.weight, total))
      for (score, probability) in drawn.endings {
        endings.push((score, probability.share(branch.weight, total)))
      }
    }

    return Plain { move: none, value, endings }
  }

  below = tree.branches.map(branch => full_search(branch.tree, depth - 1))
  var best = 0
  for i, each in below {
    if tree.kind is :player and below[best].value.is_below(each.value) { best = i }
    if tree.kind is :opponent and each.value.is_below(below[best].value) { best = i }
  }

  Plain { ..below[best], move: best }
}

fn count_positions(tree: Tree, depth: Int) -> Int {
  if depth == 0 or tree.kind is :over { return 1 }
  followed = tree.branches.filter(branch => tree.kind is not :chance or branch.weight > 0)
  1 + followed.sum(branch => count_positions(branch.tree, depth - 1))
}

fn expect_same_as_full_search(tree: Tree, depth: Size, limits: Limits) {
  answer = search(tree, depth, limits)
  expect answer.positions_examined <= check(tree, depth, limits)
  expect check(tree, depth, limits) == count_positions(tree, depth)
  expect_matches_model(answer.advice(), full_search(tree, depth))
}

fn expect_matches_model(advice: Advice<Int>, plain: Plain) {
  expect advice.best_move == plain.move
  expect plain.value.matches(advice.expected_score)

  var spread = Map<Int, Exact>()
  for (score, probability) in plain.endings {
    spread[score] = probability.plus(spread.get(score) else exact(0))
  }

  expect advice.spread.map(outcome => outcome.score) == spread.keys().sorted()
  for outcome in advice.spread { expect spread[outcome.score].matches(outcome.probability) }
}

// Makes a tree that keeps the rules. The first weight of an event is never 0.
fn random_tree(edit rng: random.Rng, height: Int, scores: [Int], weights: [Int]) -> Tree {
  score = scores[rng.below(scores.size)]
  if height == 0 or rng.below(8) == 0 { return leaf(score) }
  kinds: List<Kind> = [:player, :opponent, :chance, :chance]
  var branches = List<Branch>()
  for i in 0..1 + rng.below(3) {
    weight = if i > 0 and rng.below(6) == 0 { 0 } else { weights[rng.below(weights.size)] }
    branches.push(Branch { weight, tree: random_tree(edit rng, height - 1, scores, weights) })
  }

  Tree { kind: kinds[rng.below(kinds.size)], score, branches }
}

type Depth = Int where 0 <= it <= 6

test "small scores, which often tie and reach the limits" (seed: u64, depth: Depth) {
  var rng = random.new(seed)
  tree = random_tree(edit rng, 6, [-2, -1, 0, 1, 2], [1, 1, 2, 3])
  expect_same_as_full_search(tree, depth, Limits { lowest: -2, highest: 2 })
  expect_same_as_full_search(tree, 6, Limits { lowest: -2, highest: 2 })
  expect_same_as_full_search(tree, 6, Limits { lowest: -3, highest: 50 })
}

test "scores and weights at the ends of an Int" (seed: u64, score: Int) {
  (least, most) = (Int.min_value(), Int.max_value())
  var rng = random.new(seed)
  tree = random_tree(edit rng, 4, [least, least + 1, score, most], [1, 1 << 31, most - 1, most])
  expect_same_as_full_search(tree, 4, Limits { lowest: least, highest: most })
}

// Makes a chance event with up to hundreds of outcomes. Its draws lead to spreads of very different
// sizes, or of much the same, which may or may not share their scores.
fn random_event(edit rng: random.Rng, size: Int, scores: Int, weights: [Int]) -> Tree {
  if size <= 1 { return leaf(rng.below(scores)) }
  var draws = List<(Int, Tree)>(), left = size
  while left > 0 {
    part = min(left, rng.choice([1, (size + 7) / 8, size / 2, size - 1]) else never)
    draws.push((weights[rng.below(weights.size)], random_event(edit rng, part, scores, weights)))
    left -= part
  }

  chance(draws)
}

test "spreads of many outcomes, whatever their odds" (seed: u64) {
  var rng = random.new(seed)
  scores = rng.choice([40, 100, 10_000]) else never
  weights: List<Int> = if rng.below(3) == 0 { [1, 7, Int.max_value()] } else { [1, 1, 2, 999] }
  tree = random_event(edit rng, 200, scores, weights)
  answer = search(tree, 200, Limits { lowest: 0, highest: scores })
  expect_matches_model(answer.advice(), full_search(tree, 200))
}

test "limits that allow only one score" (seed: u64, score: Int) {
  var rng = random.new(seed)
  tree = random_tree(edit rng, 4, [score], [1, 2])
  expect_same_as_full_search(tree, 4, Limits { lowest: score, highest: score })
}

test "limits that aren't known end in a full search's answer, wherever they start" (
  seed: u64,
  first_guess: Int,
  far: Int,
) {
  var rng = random.new(seed)
  guess = each(0, first_guess)
  var memory = Memory<Tree>(Limits { lowest: guess, highest: guess }, each(0, 5, plenty))
  for scores in [[0, 1, 2, 3], [-9, -1, 4, 30], [Int.min_value(), far, 0, Int.max_value()]] {
    tree = random_tree(edit rng, 3, scores, [1, 2])
    answer = search_with_unknown_limits(tree, 3, edit memory)
    expect_matches_model(answer.advice(), full_search(tree, 3))
  }
}

// Gives each score outside the limits a new one inside them.
fn mended(tree: Tree, limits: Limits, score: Int) -> Tree {
  Tree {
    kind: tree.kind,
    score: if limits.lowest <= tree.score <= limits.highest { tree.score } else { score },
    branches: tree.branches.map(branch => Branch {
      ..branch,
      tree: mended(branch.tree, limits, score),
    }),
  }
}

test "a bad score is reported, unless no allowed score there would change the answer" (seed: u64) {
  limits = Limits { lowest: -2, highest: 2 }
  var rng = random.new(seed)
  tree = random_tree(edit rng, 3, [-2, -2, -1, -1, 0, 1, 1, 2, 2, each(-3, 3)], [1, 2])
  answer = search(tree, 3, limits) catch error {
    expect error.problem == :score_outside_limits(error.position.score, limits)
    expect error.position.score.abs() == 3
    return
  }

  for score in -2..=2 {
    expect_matches_model(answer.advice(), full_search(mended(tree, limits, score), 3))
  }
}

// Replaces some of a tree's positions. The first tree has a fault at each, and the second an ending
// with a score of its own, from -2 to 2.
fn broken_and_mended(edit rng: random.Rng, tree: Tree) -> (Tree, Tree) {
  faults = [leaf(-3), leaf(3), player([]), opponent([]), chance([]), chance([(-1, leaf(0))])]
  var broken = tree, repaired = tree
  for i, branch in tree.branches {
    // The first branch is seldom skipped, so a fault there would end most searches.
    (with_fault, without) = if i > 0 and rng.below(5) == 0 {
      (faults[rng.below(faults.size)], leaf(rng.below(5) - 2))
    } else {
      broken_and_mended(edit rng, branch.tree)
    }

    broken.branches[i].tree = with_fault
    repaired.branches[i].tree = without
  }

  (broken, repaired)
}

test "faults of every kind are reported, or don't matter however each is mended" (seed: u64) {
  limits = Limits { lowest: -2, highest: 2 }
  var rng = random.new(seed), skipped = 0

  // Few trees have faults that are all skipped, so this goes on until it has seen two.
  while skipped < 2 {
    tree = random_tree(edit rng, 3, [-2, -1, 0, 1, 2], [1, 2])
    (broken, repaired) = broken_and_mended(edit rng, tree)
    answer = search(broken, 4, limits) catch error {
      expect check(error.position, 1, limits) fails GameError { problem: error.problem, .. }
      continue
    }

    expect_matches_model(answer.advice(), full_search(repaired, 4))
    if check(broken, 4, limits) fails GameError { .. } { skipped += 1 }
  }
}

test "any tree at all is answered or refused, without a panic" (tree: Tree) {
  limits = Limits { lowest: -3, highest: 3 }
  if check(tree, 4, limits) succeeds {
    expect_same_as_full_search(tree, 4, limits)
  } else if search(tree, 4, limits) returns answer {
    expect answer.spread.all(outcome => -3 <= outcome.score <= 3)
  }
}

test "a draw that can't happen may lead anywhere" {
  tree = chance([(1, leaf(0)), (0, opponent([]))])
  expect_same_as_full_search(tree, 4, Limits { lowest: -3, highest: 3 })
}
