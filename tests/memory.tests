import lookahead { Fraction, GameError, Limits, Memory, search, search_with }
import ./dice { Coins, Pot, pot_limits }

const plenty = 1_000_000

test "each position of 100 coin tosses is worked out once" {
  var memory = Memory<Coins>(Limits { lowest: 0, highest: 100 }, plenty)
  answer = search_with(Coins { tosses_left: 100 }, 100, edit memory)
  expect answer.best_move is none and answer.expected_score == Fraction(50)
  expect answer.spread.size == 101
  expect "{answer.spread[0]}" == "0: 1/1267650600228229401496703205376"
  expect answer.positions_examined == 10_101
  expect memory.size() == 5151 and answer.answered_from_memory == 10_101 - 5151
}

test "a small memory gives the same answer, and holds no more than it may" {
  capacity = each(0, 1, 50)
  var memory = Memory<Pot>(pot_limits, capacity)
  answer = search_with(Pot {}, 12, edit memory)
  plain = search(Pot {}, 12, pot_limits)
  expect answer.best_move == plain.best_move and answer.expected_score == plain.expected_score
  expect answer.spread == plain.spread
  expect memory.size() == capacity
  if capacity == 0 {
    expect answer.answered_from_memory == 0
    expect answer.positions_examined == plain.positions_examined
  }
}

test "a full memory still takes in new positions" {
  var memory = Memory<Coins>(Limits { lowest: 0, highest: 3000 }, 1000)
  for heads in 100..=2000 by 100 {
    answer = search_with(Coins { tosses_left: 10, heads }, 10, edit memory)
    expect answer.expected_score == Fraction(heads + 5)
    expect memory.size() == min(heads / 100 * 66, 1000)
  }

  answer = search_with(Coins { tosses_left: 30 }, 30, edit memory)
  expect answer.expected_score == Fraction(15) and answer.positions_examined <= 10_000
  memory.clear()
  expect memory.size() == 0
  expect search_with(Coins { tosses_left: 30 }, 30, edit memory).positions_examined == 931
}

test "a memory keeps the newest entries, and forgets none before it has to" {
  capacity = each(1, 2, 3, 7)
  var memory = Memory<Coins>(Limits { lowest: 0, highest: 30 }, capacity)
  for newest in 0..=30 {
    _ = search_with(Coins { tosses_left: 0, heads: newest }, 0, edit memory)
    for heads in 0..=newest {
      var probed = copy memory
      answer = search_with(Coins { tosses_left: 0, heads }, 0, edit probed)
      expect answer.answered_from_memory == Int(heads > newest - capacity)
    }
  }
}

test "a memory takes no room for entries that it doesn't hold yet" {
  var memory = Memory<Pot>(pot_limits, Int.max_value())
  expect search_with(Pot {}, 4, edit memory).expected_score == Fraction(50, 9)
}

test "a memory is still good to use after a failure" {
  limits = Limits { lowest: 0, highest: 9 }
  var memory = Memory<Coins>(limits, plenty)
  for _ in 0..2 {
    expect search_with(Coins { tosses_left: 10 }, 10, edit memory) fails GameError {
      problem: :score_outside_limits(10, limits),
      ..,
    }
  }

  expect search_with(Coins { tosses_left: 9 }, 9, edit memory).expected_score == Fraction(9, 2)
}
