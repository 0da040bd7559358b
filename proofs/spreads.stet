// Why the tally that the search carries up is the one that best play gives.

part of explore

// Whether a verdict's tally is that of the position that its move leads to.
spec fn Task.is_tallied_after_move<P: Position>(self, verdict: Verdict<P.Move>) -> Bool {
  :inside(outlook) = verdict else return true
  outlook.best_move is some(move)
    and is_tally_of(outlook.tally, @position.after_move(move), @depth - 1, @limits)
}

// Once the move is known to be the full search's, its tally is the position's.
proof fn Task.tally_follows_move<P: Position>(
  self,
  side: Side,
  moves: [P.Move],
  verdict: Verdict<P.Move>,
) {
  require @is_choice(side, moves), moves.size > 0, @is_tallied_after_move(verdict)
  claim if @is_answered_by(verdict) { @is_tallied_by(verdict) }
}

// Whether the parts give each score the weight that the first `done` draws do.
spec fn Task.is_mixed_so_far<P: Position>(
  self,
  draws: [Weighted<P.Draw>],
  done: Int,
  parts: [Part],
) -> Bool {
  opaque

  0 <= done <= draws.size and every mending: Mending<P> {
    every score: Int {
      if mending.limits == @limits {
        weighted_sum(chances_of(parts, score))
          .equals(weighted_sum(draw_chances(@position, draws, @depth - 1, mending, score)[..done]))
      }
    }
  }
}

proof fn Task.mix_takes_draw<P: Position>(
  self,
  draws: [Weighted<P.Draw>],
  at: Int,
  parts: [Part],
  drawn: P,
  part: Part,
) {
  require 0 <= at < draws.size, part.weight == draws[at].weight, @is_mixed_so_far(draws, at, parts)
  require identical(drawn, @position.after_draw(draws[at].draw))
  require is_tally_of(part.tally, drawn, @depth - 1, @limits)
  claim @is_mixed_so_far(draws, at + 1, parts + [part])

  prove every mending: Mending<P> {
    every score: Int {
      if mending.limits == @limits {
        weighted_sum(chances_of(parts + [part], score)).equals(
          weighted_sum(draw_chances(@position, draws, @depth - 1, mending, score)[..at + 1])
        )
      }
    }
  } by {
    shares = draw_chances(@position, draws, @depth - 1, mending, score)
    if mending.limits == @limits { chances_take_part(parts, part, score, shares, at) }
  }
}

// This is apart from the lemma above so that it needn't be proved again for each game.
proof fn chances_take_part(parts: [Part], part: Part, score: Int, shares: [Share], at: Int) {
  spec sum = weighted_sum(chances_of(parts, score))
  spec chance = part.tally.chance(score)

  require 0 <= at < shares.size, shares[at].weight == part.weight
  require sum.equals(weighted_sum(shares[..at])), chance.equals(shares[at].value)

  spec all = chances_of(parts + [part], score)
  claim weighted_sum(all).equals(weighted_sum(shares[..at + 1]))

  prove all[..parts.size] == chances_of(parts, score)
  prove all[parts.size] == Share { weight: part.weight, value: chance }
  prove weighted_sum(all) == sum.plus(chance.times(part.weight))
  ratio.sum_takes_share(shares, at, sum, chance, chance.times(part.weight))
}

proof fn Task.ends_mix<P: Position>(self, draws: [Weighted<P.Draw>], parts: [Part], mixed: Tally) {
  require @is_event(draws), full_search.are_weights_allowed(draws)
  require @is_mixed_so_far(draws, draws.size, parts), mixed.is_mix_of(parts)
  require weight_of(means_of(parts)) == full_search.total_weight(draws)
  claim is_tally_of(mixed, @position, @depth, @limits)

  prove every mending: Mending<P> {
    every score: Int {
      if mending.limits == @limits {
        mixed.chance(score).equals(full_chance(@position, @depth, mending, score))
      }
    }
  } by {
    shares = draw_chances(@position, draws, @depth - 1, mending, score)
    total = full_search.total_weight(draws)
    prove full_chance(@position, @depth, mending, score) == weighted_mean(shares)
    prove weight_of(shares) == total and weight_of(chances_of(parts, score)) == total
    if mending.limits == @limits {
      ratio.scaling_equals(weighted_sum(chances_of(parts, score)), weighted_sum(shares), total)
    }
  }
}
