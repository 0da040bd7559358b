#!/bin/sh
# Releases programs that have a claim of their own, so the package's are proved again for the game.
set -eu
. test/support/user_project.sh

# The arguments are the tests' file that has a game, and the game's type.
release_game() {
  as_user "tests/$1.tests" >src/game.stet
  release true <<END
import games/lookahead { Limits, Memory }
import ./game { $2 }

fn depth_for(turns: u8) -> Size {
  claim result >= turns

  2 * Int(turns)
}

fn main() {
  var memory = Memory<$2>(Limits { lowest: 0, highest: 1 }, 1000)
  lookahead.widen_to_fit($2 {}, depth_for(2), edit memory)
  plain = lookahead.search($2 {}, depth_for(2), memory.limits)
  remembered = lookahead.search_with($2 {}, depth_for(2), edit memory)
  Console.print("{plain.spread == remembered.spread}")
}
END
}

release_game dice Pot
release_game connect_four ConnectFour

# These two games might panic, and are only released without a memory. Their proofs are the first to
# be lost when a lemma gets slow. The third argument is a position.
release_search() {
  as_user "tests/$1.tests" >src/game.stet
  release 1 <<END
import games/lookahead { Limits }
import ./game { $2 }

fn depth_for(turns: u8) -> Size {
  claim result >= turns

  2 * Int(turns)
}

fn main() {
  answer = lookahead.search($3, depth_for(0), Limits { lowest: -3, highest: 3 })
  Console.print("{answer.positions_examined}")
}
END
}

release_search trees Tree 'Tree { kind: :over }'
release_search mazes Maze 'Maze { seed: 1, has_loops: false }'
