#!/bin/sh
# Releases programs for the tests' games in a new project, as a user would.
set -eu
. test/support/user_project.sh

as_user tests/dice.tests >src/dice.stet
as_user tests/connect_four.tests >src/connect_four.stet

release 305/54 <<'END'
import games/lookahead
import ./dice { Pig, pig_limits }

fn main() { Console.print("{lookahead.search(Pig {}, 6, pig_limits).expected_score}") }
END

release 0 <<'END'
import games/lookahead
import ./connect_four { ConnectFour, connect_four_limits }

fn main() {
  Console.print("{lookahead.search(ConnectFour {}, 6, connect_four_limits).expected_score}")
}
END

release 305/54 <<'END'
import games/lookahead { Memory }
import ./dice { Pig, pig_limits }

fn main() {
  var memory = Memory<Pig>(pig_limits, 1_000_000)
  Console.print("{lookahead.search_with(Pig {}, 6, edit memory).expected_score}")
}
END

release passed <<'END'
import games/lookahead { Memory }
import ./dice { Pot, pot_limits }

fn main() {
  var memory = Memory<Pot>(pot_limits, 1_000_000)
  _ = lookahead.check_with(Pot {}, 8, edit memory)
  Console.print("passed")
}
END

release passed <<'END'
must terminate

import games/lookahead { Memory }
import ./dice { Reroll, reroll_limits }

fn main() {
  var memory = Memory<Reroll>(reroll_limits, 1_000_000)
  _ = lookahead.check_with(Reroll { rolls_left: 3 }, 8, edit memory)
  Console.print("passed")
}
END

# This is what the README says to do if a claim of the user's own gets a release refused.
release 305/54 <<'END'
import games/lookahead
import ./dice { Pig, pig_limits }

fn depth_for(turns: u8) -> Size {
  tested claim result >= turns

  2 * Int(turns)
}

fn main() { Console.print("{lookahead.search(Pig {}, depth_for(3), pig_limits).expected_score}") }
END

# The package's proofs may not go through again for another game. So that no game can be refused
# for them, a program that uses all of the package has to be released without proving any.
for rule in '' 'must terminate'; do
  release '305/54 305/54 true' <<END
$rule

import games/lookahead { Fraction, Limits, Memory }
import ./dice { Pig, pig_limits }

fn main() {
  var memory = Memory<Pig>(Limits { lowest: 0, highest: 1 }, 1000)
  lookahead.widen_to_fit(Pig {}, 6, edit memory)
  memory.widen(Limits { lowest: -1000, highest: 1000 })
  memory.clear()
  _ = lookahead.check_with(Pig {}, 6, edit memory)
  _ = lookahead.check(Pig {}, 6, pig_limits)
  plain = lookahead.search(Pig {}, 6, pig_limits).expected_score
  remembered = lookahead.search_with(Pig {}, 6, edit memory).expected_score
  half = plain.add(Fraction(1, 2)).sub(remembered)
  is_right = half.to_float() == 0.5 and half.compare(plain) < 0 and memory.size() > 0
  Console.print("{plain} {remembered} {is_right}")
}
END
  stet prove -v >"$work/proved"
  if grep -E '^deps/|^Proved +[0-9]+ claim' "$work/proved"; then exit 1; fi
done
