// Small games in which many orders of rolls lead to the same position, for the other tests.

import lookahead { Limits, Position, Turn, Weighted }

pub type Choice = stop | keep | roll | hold

fn die() -> Turn<Choice, Int> {
  :chance(List.filled_by(6, i => Weighted { draw: i + 1, weight: 1 }))
}

// Tosses coins, and scores the heads.
pub data Coins { tosses_left: Int, heads: Int = 0 }

pub Coins is Position {
  Move = Choice
  Draw = Int

  fn turn(self) -> Turn<Choice, Int> {
    if @tosses_left == 0 { return :over }
    :chance([Weighted { draw: 1, weight: 1 }, Weighted { draw: 0, weight: 1 }])
  }

  fn after_move(self, _move: Choice) -> Coins { self }

  fn after_draw(self, heads: Int) -> Coins {
    Coins { tosses_left: @tosses_left - 1, heads: @heads + heads }
  }

  fn score(self) -> Int { @heads }
}

pub type Phase = choosing | rolling | finished

// Adds rolls to a pot until the player stops, or a 1 empties it.
pub data Pot { pot: Int = 0, phase: Phase = :choosing }

pub const pot_limits = Limits { lowest: 0, highest: 200 }

pub Pot is Position {
  Move = Choice
  Draw = Int

  fn turn(self) -> Turn<Choice, Int> {
    match @phase {
      :choosing => :player([:stop, :roll])
      :rolling => die()
      :finished => :over
    }
  }

  fn after_move(self, move: Choice) -> Pot {
    Pot { ..self, phase: if move is :roll { :rolling } else { :finished } }
  }

  fn after_draw(self, face: Int) -> Pot {
    if face == 1 { Pot { phase: :finished } } else { Pot { pot: @pot + face } }
  }

  fn score(self) -> Int { @pot }
}
