// Games that are written out as trees, for the other tests.

import lookahead { Position, Turn, Weighted }

// A move or a draw is the index of a branch. The score of a tree that has branches is an estimate.
pub data Tree { kind: Kind, score: Int = 0, branches: List<Branch> = [] }
pub data Branch { weight: Int, tree: Tree }
pub type Kind = over | player | opponent | chance

pub Tree is Position {
  Move = Int
  Draw = Int

  fn turn(self) -> Turn<Int, Int> {
    indexes = List<Int>.filled_by(@branches.size, i => i)
    match @kind {
      :over => :over
      :player => :player(indexes)
      :opponent => :opponent(indexes)
      :chance => :chance(indexes.map(i => Weighted { draw: i, weight: @branches[i].weight }))
    }
  }

  fn after_move(self, move: Int) -> Tree { @branches[move].tree }
  fn after_draw(self, draw: Int) -> Tree { @branches[draw].tree }
  fn score(self) -> Int { @score }
}

pub fn leaf(score: Int) -> Tree { Tree { kind: :over, score } }

pub fn player(trees: [Tree]) -> Tree {
  Tree { kind: :player, branches: trees.map(tree => Branch { weight: 1, tree }) }
}

pub fn opponent(trees: [Tree]) -> Tree { Tree { ..player(trees), kind: :opponent } }

pub fn chance(draws: [(Int, Tree)]) -> Tree {
  Tree { kind: :chance, branches: draws.map(((weight, tree)) => Branch { weight, tree }) }
}

// A chance event whose draws are equally likely, and end the game.
pub fn die(scores: [Int]) -> Tree { chance(scores.map(score => (1, leaf(score)))) }
