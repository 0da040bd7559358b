// A game with no chance in it, whose own code is loops and arithmetic on bits.

import lookahead { Limits, Position, Turn }

// Each column has seven bits, of which the highest is always free.
pub data ConnectFour { players: u64 = 0, opponents: u64 = 0, is_players_turn: Bool = true }

pub const connect_four_limits = Limits { lowest: -1, highest: 1 }

fn has_four(pieces: u64) -> Bool {
  for step in [1, 6, 7, 8] {
    pairs = pieces & (pieces >> step)
    if (pairs & (pairs >> (2 * step))) != 0 { return true }
  }

  false
}

pub ConnectFour is Position {
  Move = u64
  Draw = Bool

  fn turn(self) -> Turn<u64, Bool> {
    if @score() != 0 { return :over }
    var moves = List<u64>()
    for column in 0..7 {
      bottom = u64(1) << (7 * column)
      free = ((@players | @opponents) + bottom) & (bottom * 63)
      if free != 0 { moves.push(free) }
    }

    if moves.is_empty() { return :over }
    if @is_players_turn { :player(moves) } else { :opponent(moves) }
  }

  fn after_move(self, move: u64) -> ConnectFour {
    var next = ConnectFour { ..self, is_players_turn: not @is_players_turn }
    if @is_players_turn { next.players |= move } else { next.opponents |= move }
    next
  }

  fn after_draw(self, _draw: Bool) -> ConnectFour { self }
  fn score(self) -> Int {
    if has_four(@players) { 1 } else { -Int(has_four(@opponents)) }
  }
}
