#!/bin/sh
# Releases programs that have a claim of their own, so the package's are proved again for the game.
set -eu

package=$PWD
work=$(mktemp -d)
trap 'rm -rf "$work"' EXIT

stet new "$work/user" tool empty
cd "$work/user"
stet add "$package" games/lookahead

# The arguments are the tests' file that has a game, and the game's type.
release() {
  sed 's|^import lookahead|import games/lookahead|' "$package/tests/$1.tests" >src/game.stet
  cat >src/main.stet <<END
import games/lookahead { Limits, Memory }
import ./game { $2 }

fn depth_for(turns: u8) -> Size {
  claim result >= turns

  2 * Int(turns)
}

fn main() {
  var memory = Memory<$2>(Limits { lowest: 0, highest: 1 }, 1000)
  lookahead.widen_to_fit($2 {}, depth_for(2), edit memory)
  plain = lookahead.search($2 {}, depth_for(2), memory.limits)
  remembered = lookahead.search_with($2 {}, depth_for(2), edit memory)
  Console.print("{plain.spread == remembered.spread}")
}
END
  stet release
  out/main | grep -x true
}

release dice Pot
release connect_four ConnectFour
