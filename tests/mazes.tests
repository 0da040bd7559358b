// Random games of a few positions, each of which can be reached in many ways.

import lookahead { Limits, Position, Turn, Weighted }
import random

pub const rooms = 12
pub const limits = Limits { lowest: -3, highest: 3 }

// The seed decides what happens in each room. A move or a draw is the room that it leads to.
// Without loops that's always a later one, so every line ends.
pub data Maze { seed: u64, has_loops: Bool, has_faults: Bool = false, room: Int = 0 }

fn Maze.is_faulty(self, edit rng: random.Rng) -> Bool { @has_faults and rng.below(25) == 0 }

pub Maze is Position {
  Move = Int
  Draw = Int

  fn turn(self) -> Turn<Int, Int> {
    var rng = random.new(@seed +% u64(@room))
    if @room == rooms - 1 or rng.below(6) == 0 { return :over }
    first = if @has_loops { 0 } else { @room + 1 }
    count = if @is_faulty(edit rng) { 0 } else { 1 + rng.below(3) }
    doors = List<Int>.filled_by(count, _ => first + rng.below(rooms - first))
    match rng.below(3) {
      0 => :player(doors)
      1 => :opponent(doors)
      else => :chance(List.filled_by(count, i => Weighted {
        draw: doors[i],
        weight: if @is_faulty(edit rng) { -1 } else { Int(i == 0) + rng.below(3) },
      }))
    }
  }

  fn after_move(self, room: Int) -> Maze { Maze { ..self, room } }
  fn after_draw(self, room: Int) -> Maze { Maze { ..self, room } }

  fn score(self) -> Int {
    var rng = random.new(~@seed +% u64(@room))
    if @is_faulty(edit rng) { 4 + @room } else { rng.below(7) - 3 }
  }
}

// The positions that can come next.
pub fn Maze.next(self) -> List<Maze> {
  match @turn() {
    :over => []
    :player(moves) | :opponent(moves) => moves.map(move => @after_move(move))
    :chance(draws) => draws.filter(each => each.weight > 0).map(each => @after_draw(each.draw))
  }
}
