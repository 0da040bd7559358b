// A wide game is searched in memory that's in proportion to its width.

import lookahead { Answer, Fraction, Limits, Position, Turn, Weighted, search }
import tasks

// Draws one of the bags, which are numbered from 1, and then a ball from it. Bag n has n winning
// balls and n losing ones.
data Bags { count: Size, bag: Int = 0, has_won: Bool? = none }

Bags is Position {
  Move = Bool
  Draw = Int

  fn turn(self) -> Turn<Bool, Int> {
    if @has_won is not none { return :over }
    if @bag == 0 {
      return :chance(List.filled_by(@count, i => Weighted { draw: i + 1, weight: 1 }))
    }

    :chance([Weighted { draw: 1, weight: @bag }, Weighted { draw: 0, weight: @bag }])
  }

  fn after_move(self, _move: Bool) -> Bags { self }

  fn after_draw(self, draw: Int) -> Bags {
    if @bag == 0 { Bags { ..self, bag: draw } } else { Bags { ..self, has_won: draw == 1 } }
  }

  fn score(self) -> Int { Int(@has_won == true) }
}

const bytes_per_bag = 1000

fn search_in_little_memory(bags: Bags) -> Answer<Bool> {
  limits = tasks.Limits { memory: bags.count * bytes_per_bag }
  tasks.isolated(limits: limits, () => search(bags, 2, Limits { lowest: 0, highest: 1 }))
}

test "even odds take little memory, however many ways they're written" {
  expect search_in_little_memory(Bags { count: 5000 }).expected_score == Fraction(1, 2)
}
