// Compares calls that share a memory with the same calls without one, in random games.

import lookahead { Answer, AnswerWithMemory, Memory, Position, search, search_with }
import random
import ./mazes { Maze, limits, rooms }

const plenty = 1_000_000

fn expect_same(answer: AnswerWithMemory<Int>, plain: Answer<Int>) {
  expect answer.best_move == plain.best_move
  expect answer.expected_score == plain.expected_score
  expect answer.spread == plain.spread
}

test "any calls in any order get the same answers" (seed: u64, has_loops: Bool) {
  var rng = random.new(seed)
  capacity = [0, 1, 2, 5, 20, plenty, plenty, plenty][rng.below(8)]
  var memory = Memory<Maze>(limits, capacity)
  for _ in 0..20 {
    (maze, depth) = (Maze { seed, has_loops, room: rng.below(rooms) }, Size(rng.below(8)))
    expect_same(search_with(maze, depth, edit memory), search(maze, depth, limits))
    expect memory.size() <= capacity
  }
}

// Counts the steps that lead on from each different pair of position and depth left.
fn count_steps(maze: Maze, depth: Size) -> Int {
  var level = Set.of([maze]), steps = 0
  for _ in 0..depth {
    next = level.keys().flat_map(each => each.next())
    steps += next.size
    level = Set.of(next)
  }

  steps
}

test "no pair of position and depth left is searched more than twice" (seed: u64) {
  maze = Maze { seed, has_loops: true }
  var memory = Memory<Maze>(limits, plenty)
  expect search_with(maze, 24, edit memory).positions_examined <= 1 + 2 * count_steps(maze, 24)
}

test "a game that was solved once is played out without searching again" (seed: u64) {
  var rng = random.new(seed), maze = Maze { seed, has_loops: false }
  var memory = Memory<Maze>(limits, plenty)
  var answer = search_with(maze, rooms, edit memory)
  while maze.turn() is not :over {
    next = maze.next()
    maze = if answer.best_move is some(move) {
      maze.after_move(move)
    } else {
      next[rng.below(next.size)]
    }

    answer = search_with(maze, rooms, edit memory)
    expect answer.positions_examined == 1 and answer.answered_from_memory == 1
  }
}
