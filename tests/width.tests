// A wide game is searched in memory that's in proportion to its width.

import lookahead { Answer, Fraction, Limits, Position, Turn, Weighted, search }
import tasks

// Draws one of the bags, which are numbered from 1, and then a ball from it. Bag n has n losing
// balls, and `extra_winners` more than that which win. A win scores n, up to `top_prize`.
data Bags {
  count: Size,
  extra_winners: Int = 0,
  top_prize: Int = 1,
  bag: Int = 0,
  has_won: Bool? = none,
}

Bags is Position {
  Move = Bool
  Draw = Int

  fn turn(self) -> Turn<Bool, Int> {
    if @has_won is not none { return :over }
    if @bag == 0 {
      return :chance(List.filled_by(@count, i => Weighted { draw: i + 1, weight: 1 }))
    }

    :chance([
      Weighted { draw: 1, weight: @bag + @extra_winners },
      Weighted { draw: 0, weight: @bag },
    ])
  }

  fn after_move(self, _move: Bool) -> Bags { self }

  fn after_draw(self, draw: Int) -> Bags {
    if @bag == 0 { Bags { ..self, bag: draw } } else { Bags { ..self, has_won: draw == 1 } }
  }

  fn score(self) -> Int {
    if @has_won == true { min(@bag, @top_prize) } else { 0 }
  }
}

const bytes_per_draw = 1000

fn search_in_little_memory(bags: Bags) -> Answer<Bool> {
  limits = tasks.Limits { memory: bags.count * bytes_per_draw }
  tasks.isolated(limits: limits, () => search(bags, 2, Limits {
    lowest: 0,
    highest: bags.top_prize,
  }))
}

test "even odds take little memory, however many ways they're written" {
  expect search_in_little_memory(Bags { count: 5000 }).expected_score == Fraction(1, 2)
}

test "so do any odds, whether the bags share a prize or each has its own" (extra_winners: u16) {
  top_prize = each(1, 1000)
  answer = search_in_little_memory(Bags { count: 1000, extra_winners, top_prize })
  expect answer.spread.size == top_prize + 1
}

// A row of chance events with so many draws each, and perhaps a move before each. Draw n weighs
// 1 + n % `weights`, and adds n times its event's stride to the score, which wraps at `scores`.
data Row {
  widths: [Size; 3],
  strides: [u8; 3],
  weights: Int,
  scores: Int,
  has_moves: Bool,
  at: Int = 0,
  has_moved: Bool = false,
  sum: Int = 0,
}

Row is Position {
  Move = Bool
  Draw = Int

  fn turn(self) -> Turn<Bool, Int> {
    width = @widths.get(@at) else return :over
    if @has_moves and not @has_moved { return :player([true]) }
    :chance(List.filled_by(width, n => Weighted { draw: n, weight: 1 + n % @weights }))
  }

  fn after_move(self, _move: Bool) -> Row { Row { ..self, has_moved: true } }

  fn after_draw(self, n: Int) -> Row {
    Row { ..self, at: @at + 1, has_moved: false, sum: @sum + n * @strides[@at] }
  }

  fn score(self) -> Int { @sum % @scores }
}

test "room goes by the draws and the different outcomes, whatever follows each draw" (
  strides: [u8; 3],
  weights: u8,
  fewer_scores: u8,
  has_moves: Bool,
) {
  set_time_limit(120s)
  widths: [Size; 3] = each([300, 300, 1], [1, 600, 100], [150, 2, 300])
  scores = 400 - Int(fewer_scores)
  row = Row { widths, strides, weights: Int(weights) + 1, scores, has_moves }
  room = tasks.Limits { memory: (widths.sum() + scores) * bytes_per_draw }
  _ = tasks.isolated(limits: room, () => search(row, 6, Limits { lowest: 0, highest: scores }))
}
