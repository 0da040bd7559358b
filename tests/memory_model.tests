// Compares calls that share a memory with the same calls without one, in random games.

import lookahead {
  GameError, Limits, Memory, Position, TighterLimits, check, check_with, search, search_with,
}
import random
import ./helpers { Advising, plenty }
import ./mazes { Maze, limits, rooms }

fn fault_in(maze: Maze, depth: Size, within: Limits) -> GameError<Maze>? {
  _ = check(maze, depth, within) catch error { return error }
  none
}

fn expect_same_check(maze: Maze, depth: Size, edit memory: Memory<Maze>) {
  examined = check_with(maze, depth, edit memory) catch error {
    expect fault_in(maze, depth, memory.limits) == error
    return
  }

  expect examined <= check(maze, depth, memory.limits)
}

fn expect_same_search(maze: Maze, depth: Size, edit memory: Memory<Maze>) {
  answer = search_with(maze, depth, edit memory) catch error {
    expect fault_in(maze, depth, memory.limits) is not none
    expect [0, 1].any(steps => fault_in(error.position, Size(steps), memory.limits) == error)
    return
  }

  // If there are faults, the two may skip different ones. But no answer depends on any.
  plain = search(maze, depth, memory.limits) catch _ { return }
  expect answer.advice() == plain.advice()
}

fn random_capacity(edit rng: random.Rng) -> Int {
  [0, 1, 2, 5, 20, plenty, plenty, plenty][rng.below(8)]
}

// A run of calls from random rooms, at depths below `depths`. About one in `check_one_in` is a
// check.
data Calls { count: Int, depths: Int, check_one_in: Int }

fn expect_same_calls(calls: Calls, maze: Maze, edit rng: random.Rng, edit memory: Memory<Maze>) {
  capacity = memory.capacity
  for _ in 0..calls.count {
    start = Maze { ..maze, room: rng.below(rooms) }
    depth = Size(rng.below(calls.depths))
    if rng.below(calls.check_one_in) == 0 {
      expect_same_check(start, depth, edit memory)
    } else {
      expect_same_search(start, depth, edit memory)
    }

    expect memory.size() <= capacity
  }
}

test "any calls in any order get the same answers and errors" (
  seed: u64,
  has_loops: Bool,
  has_faults: Bool,
) {
  var rng = random.new(seed)
  capacity = random_capacity(edit rng)
  var memory = Memory<Maze>(limits, capacity)
  maze = Maze { seed, has_loops, has_faults }
  expect_same_calls(Calls { count: 30, depths: 8, check_one_in: 3 }, maze, edit rng, edit memory)
  expect memory.capacity == capacity
}

// The limits start too tight for the maze, so searches skip scores that later come to count.
test "widenings among the calls change no answer or error" (
  seed: u64,
  has_loops: Bool,
  has_faults: Bool,
) {
  var rng = random.new(seed)
  capacity = random_capacity(edit rng)
  var current = Limits { lowest: -1 - rng.below(3), highest: 1 + rng.below(3) }
  var memory = Memory<Maze>(current, capacity)
  maze = Maze { seed, has_loops, has_faults }
  for _ in 0..6 {
    expect_same_calls(Calls { count: 20, depths: 6, check_one_in: 4 }, maze, edit rng, edit memory)
    (down, up) = ([-1, 0, 0, 1, 1, 9][rng.below(6)], [-1, 0, 0, 1, 1, 9][rng.below(6)])
    asked = Limits { lowest: current.lowest - down, highest: current.highest + up }
    if down < 0 or up < 0 {
      expect memory.widen(asked) fails TighterLimits { asked, current }
    } else {
      memory.widen(asked)
      current = asked
    }

    expect memory.limits == current and memory.capacity == capacity
  }
}

test "whatever was searched and checked, in either order, outlasts any widening" (
  seed: u64,
  has_loops: Bool,
) {
  var rng = random.new(seed), memory = Memory<Maze>(limits, plenty)
  var asked = List<(Maze, Size)>()
  for step in 1..=5 {
    maze = Maze { seed, has_loops, room: rng.below(rooms) }
    depth = Size(rng.below(8))
    is_checked_first = rng.below(2) == 0
    if is_checked_first { expect_same_check(maze, depth, edit memory) }
    expect_same_search(maze, depth, edit memory)
    if not is_checked_first { expect_same_check(maze, depth, edit memory) }
    asked.push((maze, depth))

    memory.widen(Limits { lowest: -3 - step / 2, highest: 3 + (step + 1) / 2 })
    for (earlier, steps) in asked {
      answer = search_with(earlier, steps, edit memory)
      expect answer.advice() == search(earlier, steps, memory.limits).advice()
      expect answer.positions_examined == 1 and check_with(earlier, steps, edit memory) == 1
    }
  }
}

// Counts the steps that lead on from each different pair of position and depth left.
fn count_steps(maze: Maze, depth: Size) -> Int {
  var level = Set.of([maze]), steps = 0
  for _ in 0..depth {
    next = level.keys().flat_map(each => each.next())
    steps += next.size
    level = Set.of(next)
  }

  steps
}

test "no pair of position and depth left is searched more than twice, or checked twice" (
  seed: u64,
) {
  maze = Maze { seed, has_loops: true }
  var memory = Memory<Maze>(limits, plenty)
  steps = count_steps(maze, 24)
  expect search_with(maze, 24, edit memory).positions_examined <= 1 + 2 * steps
  expect check_with(maze, 24, edit memory) <= 1 + steps
}

test "a game that was solved once is played out without searching again" (seed: u64) {
  var rng = random.new(seed), maze = Maze { seed, has_loops: false }
  var memory = Memory<Maze>(limits, plenty)
  var answer = search_with(maze, rooms, edit memory)
  while maze.turn() is not :over {
    next = maze.next()
    maze = if answer.best_move is some(move) {
      maze.after_move(move)
    } else {
      next[rng.below(next.size)]
    }

    answer = search_with(maze, rooms, edit memory)
    expect answer.positions_examined == 1 and answer.answered_from_memory == 1
  }
}
