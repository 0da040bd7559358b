// Adding up the tallies of a chance event's draws.

part of tally

// One draw of a chance event, and what follows it.
pub spec data Part { weight: Int, tally: Tally } where weight > 0

// The tally of a chance event, as its draws come in. Dividing by the total weight comes last, since
// whole numbers are the cheapest to add.
pub type Mix {
  // The draws' short lists, times their weights.
  loose: List<Portion>,

  // How many of those there were when equal scores were last combined.
  combined_size: Size,

  // The draws' long lists, times their weights, which are added up in pairs as they come.
  long: List<Scaled>,

  pub readonly parts: ProofOnly<List<Part>>,
}
  // Any bet on the portions so far pays the weighted sum of what it does on their parts.
  claim all_possible(@loose) and is_sum_of(@loose, @long, @parts)
  claim every limits: Limits {
    if @parts.all(part => part.tally.is_within(limits)) {
      are_within(@loose, limits) and all_within(@long, limits)
    }
  }

pub fn Mix.new() -> Mix {
  claim result.parts.is_empty()

  Mix { loose: [], combined_size: 0, long: [], parts: proof_only([]) }
}

// Takes in a draw. Equal scores are combined whenever the list has doubled, so that its room goes
// by the different outcomes, and not by the draws times the outcomes of each.
internal fn Mix.add(edit self, weight: Int, tally: Tally) {
  proved require weight > 0
  claim identical(@parts, old @parts + [Part { weight, tally }])

  spec part = Part { weight, tally }
  push_weighted(edit @loose, weight, tally.short)
  push_long(edit @long, weight, tally)
  proof lists_take_part(old @loose, @loose, old @long, @long, @parts, part)
  @parts = proof_only(@parts + [part])
  if @loose.size > 2 * (@combined_size + few_outcomes) { @combine_equal_scores() }
}

// Returns the event's tally, once all of its draws are in.
internal fn Mix.finish(take self, total: Whole) -> Tally {
  spec parts = old @parts
  proved require total.value() == weight_of(means_of(parts)) > 0
  claim result.mean().equals(weighted_mean(means_of(parts)))
  claim result.is_mix_of(parts)
  claim every limits: Limits {
    if parts.all(part => part.tally.is_within(limits)) { result.is_within(limits) }
  }

  @combine_equal_scores()

  // A tally has room for a few outcomes and one long list.
  if @loose.size > few_outcomes or @long.size > 1 { @gather_into_one_list(total) }
  @divided_by(total)
}

fn Mix.combine_equal_scores(edit self) {
  claim each_score_once(@loose) and identical(@parts, old @parts)

  sort_and_combine(edit @loose)
  proof sum_is_kept(old @loose, @loose, @long, @parts)
  @combined_size = @loose.size
}

fn Mix.gather_into_one_list(edit self, total: Whole) {
  proved require each_score_once(@loose) and (@loose.size > 0 or @long.size > 0)
  proved require total.value() > 0
  claim @loose.is_empty() and @long.size == 1 and identical(@parts, old @parts)

  if not @loose.is_empty() { @long.push(Scaled(@loose.take())) }
  prove every payoff: Payoff {
    all_pay(@long, payoff) == expected(old @loose, payoff).plus(all_pay(old @long, payoff))
  }

  sum = sum_of_lists(@long.take()).reduced(total)
  @long.push(sum)
}

fn Mix.divided_by(take self, total: Whole) -> Tally {
  spec parts = old @parts
  proved require each_score_once(@loose) and @long.size <= 1
  proved require total.value() == weight_of(means_of(parts)) > 0
  claim every payoff: Payoff {
    result.pays(payoff).equals(weighted_mean(shares_of(parts, payoff)))
  }

  claim every limits: Limits {
    if parts.all(part => part.tally.is_within(limits)) { result.is_within(limits) }
  }

  prove total.value() == total_weight(parts)
  short =
    @loose.map(portion => Outcome { score: portion.score, probability: portion.amount.over(total) })
  long = if @long.first() is some(list) { some(Box.of(list.over(total))) } else { none }
  proof sum_gives_means(@loose, @long, portions_of(short), long, parts)
  Tally { short, long }
}

// Adds a tally's long list to the others, with its unit multiplied by a weight.
fn push_long(edit lists: List<Scaled>, weight: Int, tally: Tally) {
  proved require weight > 0
  claim every payoff: Payoff {
    all_pay(lists, payoff)
      .equals(all_pay(old lists, payoff).plus(pays_if_any(tally.long, payoff).times(weight)))
  }

  claim every limits: Limits {
    if all_within(old lists, limits) and tally.is_within(limits) { all_within(lists, limits) }
  }

  list = tally.long else return
  add_lists_of_like_size(edit lists)
  added = list.times(Whole(weight))
  prove every payoff: Payoff {
    all_pay(lists + [added], payoff)
      .equals(all_pay(old lists, payoff).plus(list.pays(payoff).times(weight)))
  } by {
    ratio.sums_of_equals(
      all_pay(lists, payoff),
      all_pay(old lists, payoff),
      added.pays(payoff),
      list.pays(payoff).times(weight),
    )
  }

  lists.push(added)
}
