import lookahead {
  AnswerWithMemory, Fraction, GameError, Limits, Memory, Position, Turn, Weighted, check_with,
  search, search_with,
}
import ./dice { Coins, Pig, Pot, Reroll, pig_limits, pot_limits, reroll_limits }
import ./helpers { Advising, plenty }
import ./trees { Tree, die, leaf, opponent, player }

test "each position of 100 coin tosses is worked out once" {
  var memory = Memory<Coins>(Limits { lowest: 0, highest: 100 }, plenty)
  answer = search_with(Coins { tosses_left: 100 }, 100, edit memory)
  expect answer.best_move is none and answer.expected_score == Fraction(50)
  expect answer.spread.size == 101
  expect "{answer.spread[0]}" == "0: 1/1267650600228229401496703205376"
  expect answer.positions_examined == 10_101
  expect memory.size() == 5151 and answer.answered_from_memory == 10_101 - 5151
}

// Draws cards from 60 red and 60 black, and doesn't put them back. The score is the reds drawn.
data Cards { draws_left: Int, reds: Int = 0, blacks: Int = 0 }

Cards is Position {
  Move = Bool
  Draw = Bool

  fn turn(self) -> Turn<Bool, Bool> {
    if @draws_left == 0 { return :over }
    :chance([
      Weighted { draw: true, weight: 60 - @reds },
      Weighted { draw: false, weight: 60 - @blacks },
    ])
  }

  fn after_move(self, _move: Bool) -> Cards { self }

  fn after_draw(self, is_red: Bool) -> Cards {
    Cards {
      draws_left: @draws_left - 1,
      reds: @reds + Int(is_red),
      blacks: @blacks + Int(not is_red),
    }
  }

  fn score(self) -> Int { @reds }
}

test "each position of 40 cards is worked out once, though the odds differ at each" {
  var memory = Memory<Cards>(Limits { lowest: 0, highest: 40 }, plenty)
  answer = search_with(Cards { draws_left: 40 }, 40, edit memory)
  expect answer.expected_score == Fraction(20) and answer.spread.size == 41
  expect "{answer.spread[0]}" == "0: 55/1503067836783313719"
  expect answer.positions_examined == 1641 and answer.answered_from_memory == 780
  expect memory.size() == 861
}

test "Pot at depth 60, and then at lesser depths" {
  var memory = Memory<Pot>(pot_limits, plenty)
  answer = search_with(Pot {}, 60, edit memory)
  expect answer.best_move == :roll and answer.expected_score == Fraction(492_303_203, 60_466_176)
  expect answer.positions_examined <= 50_000
  expect answer.spread.map(outcome => "{outcome}") == [
    "0: 9440899/15116544",
    "20: 6029263/60466176",
    "21: 717965/7558272",
    "22: 1121479/15116544",
    "23: 1638515/30233088",
    "24: 1064147/30233088",
    "25: 115373/6718464",
  ]

  one_step = search_with(Pot {}, 1, edit memory)
  expect one_step.best_move == :stop and one_step.expected_score == Fraction(0)
  four_steps = search_with(Pot {}, 4, edit memory)
  expect four_steps.best_move == :roll and four_steps.expected_score == Fraction(50, 9)
  expect check_with(Pot {}, 60, edit memory) <= 14_161
}

test "Pig at depth 20" {
  set_time_limit(120s)
  var memory = Memory<Pig>(pig_limits, plenty)
  answer = search_with(Pig { players_bank: 40, opponents_bank: 45, pot: 12 }, 20, edit memory)
  expect answer.best_move == :roll and answer.expected_score == Fraction(281_405_093, 60_466_176)
  expect answer.spread.size == 103
  expect answer.positions_examined <= 3_000_000 and memory.size() <= 303_845
}

test "a game that was searched to its end serves every depth that's enough, and no other" {
  var memory = Memory<Reroll>(reroll_limits, plenty)
  start = Reroll { rolls_left: 3 }
  first = search_with(start, 10, edit memory)
  expect first.expected_score == Fraction(14, 3)
  expect "{first.spread}" == "[1: 1/18, 2: 1/18, 3: 1/18, 4: 1/6, 5: 1/3, 6: 1/3]"

  later = search_with(Reroll { rolls_left: 2, face: 4 }, 10, edit memory)
  expect later.best_move == :roll and later.expected_score == Fraction(17, 4)
  expect later.positions_examined == 1 and later.answered_from_memory == 1

  for depth in [50, 5] {
    again = search_with(start, Size(depth), edit memory)
    expect again == AnswerWithMemory { ..first, positions_examined: 1, answered_from_memory: 1 }
  }

  shallow = search_with(start, 2, edit memory)
  expect shallow.expected_score == Fraction(7, 2)
  expect "{shallow.spread}" == "[1: 1/6, 2: 1/6, 3: 1/6, 4: 1/6, 5: 1/6, 6: 1/6]"
  expect search_with(start, 4, edit memory).expected_score == Fraction(17, 4)
  expect search_with(start, 10, edit memory).positions_examined == 1
}

test "a game that ends on the last step hasn't run out of depth" {
  var memory = Memory<Coins>(Limits { lowest: 0, highest: 10 }, plenty)
  _ = search_with(Coins { tosses_left: 10 }, 9, edit memory)
  expect search_with(Coins { tosses_left: 10 }, 10, edit memory).expected_score == Fraction(5)
  expect search_with(Coins { tosses_left: 10 }, 11, edit memory).positions_examined == 1
}

const tree_limits = Limits { lowest: 0, highest: 10 }

test "with no repeated position, a memory skips just what a search without one does" {
  tree = player([leaf(5), opponent([leaf(4), leaf(99)]), die([2, 3, 98])])
  var memory = Memory<Tree>(tree_limits, plenty)
  answer = search_with(tree, 2, edit memory)
  expect answer.positions_examined == search(tree, 2, tree_limits).positions_examined
  expect answer.answered_from_memory == 0
}

test "a move that was refuted stays refuted, until there's less for it to beat" {
  reply = opponent([leaf(5), leaf(3)])
  var memory = Memory<Tree>(tree_limits, plenty)
  _ = search_with(player([leaf(5), reply]), 2, edit memory)
  for rival in [5, 6] {
    again = search_with(player([die([rival]), reply]), 2, edit memory)
    expect again.best_move == 0 and again.positions_examined == 4
  }

  answer = search_with(player([leaf(2), reply]), 2, edit memory)
  expect answer.best_move == 1 and answer.expected_score == Fraction(3)
}

test "a line that was skipped didn't run out of depth" {
  reply = opponent([leaf(4), player([player([leaf(1)])])])
  var memory = Memory<Tree>(tree_limits, plenty)
  _ = search_with(player([leaf(5), reply]), 2, edit memory)
  expect search_with(player([leaf(5), reply]), 9, edit memory).positions_examined == 1
  expect search_with(player([leaf(6), reply]), 9, edit memory).positions_examined == 3
}

test "a position that was cut short is searched in full the second time" {
  reply = opponent([leaf(8), leaf(6), leaf(4), leaf(2)])
  var memory = Memory<Tree>(tree_limits, plenty)
  examined = [8, 6, 4, 1].map(rival => {
    search_with(player([leaf(rival), reply]), 2, edit memory).positions_examined
  })

  expect examined == [4, 7, 3, 3]
}

test "a small memory gives the same answer, and holds no more than it may" {
  capacity = each(0, 1, 50)
  var memory = Memory<Pot>(pot_limits, capacity)
  answer = search_with(Pot {}, 12, edit memory)
  plain = search(Pot {}, 12, pot_limits)
  expect answer.advice() == plain.advice()
  expect memory.size() == capacity
  if capacity == 0 {
    expect answer.answered_from_memory == 0
    expect answer.positions_examined == plain.positions_examined
  }
}

test "a full memory still takes in new positions" {
  var memory = Memory<Coins>(Limits { lowest: 0, highest: 3000 }, 1000)
  for heads in 100..=2000 by 100 {
    answer = search_with(Coins { tosses_left: 10, heads }, 10, edit memory)
    expect answer.expected_score == Fraction(heads + 5)
    expect memory.size() == min(heads / 100 * 66, 1000)
  }

  answer = search_with(Coins { tosses_left: 30 }, 30, edit memory)
  expect answer.expected_score == Fraction(15) and answer.positions_examined <= 10_000
  memory.clear()
  expect memory.size() == 0
  expect search_with(Coins { tosses_left: 30 }, 30, edit memory).positions_examined == 931
}

test "a memory keeps the newest entries, and forgets none before it has to" {
  capacity = each(1, 2, 3, 7)
  var memory = Memory<Coins>(Limits { lowest: 0, highest: 30 }, capacity)
  for newest in 0..=30 {
    _ = search_with(Coins { tosses_left: 0, heads: newest }, 0, edit memory)
    for heads in 0..=newest {
      var probed = copy memory
      answer = search_with(Coins { tosses_left: 0, heads }, 0, edit probed)
      expect answer.answered_from_memory == Int(heads > newest - capacity)
    }
  }
}

test "a memory takes no room for entries that it doesn't hold yet" {
  var memory = Memory<Pot>(pot_limits, Int.max_value())
  expect search_with(Pot {}, 4, edit memory).expected_score == Fraction(50, 9)
}

test "a memory is still good to use after a failure" {
  limits = Limits { lowest: 0, highest: 9 }
  var memory = Memory<Coins>(limits, plenty)
  for _ in 0..2 {
    expect search_with(Coins { tosses_left: 10 }, 10, edit memory) fails GameError {
      problem: :score_outside_limits(10, limits),
      ..,
    }
  }

  expect search_with(Coins { tosses_left: 9 }, 9, edit memory).expected_score == Fraction(9, 2)
}

test "a check finds a fault that a search with the same memory skipped" {
  tree = player([leaf(10), leaf(99)])
  var memory = Memory<Tree>(tree_limits, plenty)
  answer = search_with(tree, 1, edit memory)
  expect answer.best_move == 0 and answer.expected_score == Fraction(10)
  expect answer.positions_examined == 2
  expect check_with(tree, 1, edit memory) fails GameError {
    problem: :score_outside_limits(99, tree_limits),
    ..,
  }
}

test "a check examines what follows each position once, and a later one can start from there" {
  var memory = Memory<Coins>(Limits { lowest: 0, highest: 100 }, plenty)
  expect check_with(Coins { tosses_left: 100 }, 100, edit memory) == 10_101
  expect check_with(Coins { tosses_left: 100 }, 500, edit memory) == 1
  expect check_with(Coins { tosses_left: 101, heads: -1 }, 100, edit memory) fails GameError {
    problem: :score_outside_limits(-1, memory.limits),
    ..,
  }
}

test "passing a check says nothing of a depth that ends on a bad estimate, or goes further" {
  tree = player([Tree { ..player([player([leaf(11)])]), score: 99 }])
  var memory = Memory<Tree>(tree_limits, plenty)
  expect check_with(tree, 2, edit memory) == 3
  expect check_with(tree, each(1, 3), edit memory) fails GameError { .. }

  ended = Tree { ..player([leaf(1)]), score: 99 }
  expect check_with(ended, 1, edit memory) == 2
  expect check_with(ended, 0, edit memory) fails GameError { .. }
}

test "a search and a check share their entries, and neither forgets what the other learned" {
  var memory = Memory<Coins>(Limits { lowest: 0, highest: 10 }, 66)
  _ = search_with(Coins { tosses_left: 10 }, 10, edit memory)
  _ = check_with(Coins { tosses_left: 10 }, 10, edit memory)
  expect search_with(Coins { tosses_left: 10 }, 10, edit memory).positions_examined == 1
  expect check_with(Coins { tosses_left: 10 }, 10, edit memory) == 1
}
