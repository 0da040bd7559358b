// Small games in which many orders of rolls lead to the same position, for the other tests.

import lookahead { Limits, Position, Turn, Weighted }

pub type Choice = stop | keep | roll | hold

fn die() -> Turn<Choice, Int> {
  :chance(List.filled_by(6, i => Weighted { draw: i + 1, weight: 1 }))
}

// Tosses coins, and scores the heads.
pub data Coins { tosses_left: Int, heads: Int = 0 }

pub Coins is Position {
  Move = Choice
  Draw = Int

  fn turn(self) -> Turn<Choice, Int> {
    if @tosses_left == 0 { return :over }
    :chance([Weighted { draw: 1, weight: 1 }, Weighted { draw: 0, weight: 1 }])
  }

  fn after_move(self, _move: Choice) -> Coins { self }

  fn after_draw(self, heads: Int) -> Coins {
    Coins { tosses_left: @tosses_left - 1, heads: @heads + heads }
  }

  fn score(self) -> Int { @heads }
}

pub type Phase = choosing | rolling | finished

// Adds rolls to a pot until the player stops, or a 1 empties it.
pub data Pot { pot: Int = 0, phase: Phase = :choosing }

pub const pot_limits = Limits { lowest: 0, highest: 200 }

pub Pot is Position {
  Move = Choice
  Draw = Int

  fn turn(self) -> Turn<Choice, Int> {
    match @phase {
      :choosing => :player([:stop, :roll])
      :rolling => die()
      :finished => :over
    }
  }

  fn after_move(self, move: Choice) -> Pot {
    Pot { ..self, phase: if move is :roll { :rolling } else { :finished } }
  }

  fn after_draw(self, face: Int) -> Pot {
    if face == 1 { Pot { phase: :finished } } else { Pot { pot: @pot + face } }
  }

  fn score(self) -> Int { @pot }
}

// Rolls a die until the player keeps its face, or no rolls are left. The face is 0 while it rolls.
pub data Reroll { rolls_left: Int, face: Int = 0 }

pub const reroll_limits = Limits { lowest: 0, highest: 6 }

pub Reroll is Position {
  Move = Choice
  Draw = Int

  fn turn(self) -> Turn<Choice, Int> {
    if @face == 0 { die() } else if @rolls_left == 0 { :over } else { :player([:keep, :roll]) }
  }

  fn after_move(self, move: Choice) -> Reroll {
    if move is :keep { Reroll { ..self, rolls_left: 0 } } else { Reroll { ..self, face: 0 } }
  }

  fn after_draw(self, face: Int) -> Reroll { Reroll { rolls_left: @rolls_left - 1, face } }
  fn score(self) -> Int { @face }
}

// Two sides race to bank 100.
pub data Pig {
  players_bank: Int = 0,
  opponents_bank: Int = 0,
  pot: Int = 0,
  is_players_turn: Bool = true,
  is_rolling: Bool = false,
}

pub const pig_limits = Limits { lowest: -200, highest: 200 }

fn Pig.passed(self) -> Pig {
  Pig { ..self, pot: 0, is_players_turn: not @is_players_turn, is_rolling: false }
}

pub Pig is Position {
  Move = Choice
  Draw = Int

  fn turn(self) -> Turn<Choice, Int> {
    if max(@players_bank, @opponents_bank) >= 100 { return :over }
    if @is_rolling { return die() }
    moves: List<Choice> = if @pot > 0 { [:roll, :hold] } else { [:roll] }
    if @is_players_turn { :player(moves) } else { :opponent(moves) }
  }

  fn after_move(self, move: Choice) -> Pig {
    if move is :roll { return Pig { ..self, is_rolling: true } }
    var next = @passed()
    if @is_players_turn { next.players_bank += @pot } else { next.opponents_bank += @pot }
    next
  }

  fn after_draw(self, face: Int) -> Pig {
    if face == 1 { @passed() } else { Pig { ..self, pot: @pot + face, is_rolling: false } }
  }

  fn score(self) -> Int {
    if @players_bank >= 100 { return 200 }
    if @opponents_bank >= 100 { return -200 }
    @players_bank - @opponents_bank + if @is_players_turn { @pot } else { -@pot }
  }
}
