// Measures searches whose fractions or spreads grow very large. It goes by CPU time, since scripts
// run side by side.

import big
import lookahead { Answer, Fraction, Limits, Memory, Outcome, Position, Turn, Weighted }
import random
import unix { Process }
import ../test/support/solving { solve, solve_with }

fn draw_up_to(highest: Size) -> Turn<Int, Int> {
  :chance(List.filled_by(highest, i => Weighted { draw: i + 1, weight: 1 }))
}

// A side takes one of the offers of tickets, and then from 1 to `most_others` more are sold. The
// score is 1 if one of the side's tickets wins.
data Raffle {
  offers: List<Int>,
  is_players_turn: Bool = true,
  most_others: Size = 50_000,
  tickets: Int = 0,
  others: Int = 0,
  has_won: Bool? = none,
}

Raffle is Position {
  Move = Int
  Draw = Int

  fn turn(self) -> Turn<Int, Int> {
    if @tickets == 0 {
      return if @is_players_turn { :player(@offers) } else { :opponent(@offers) }
    }

    if @others == 0 { return draw_up_to(@most_others) }
    if @has_won is not none { return :over }
    :chance([Weighted { draw: 1, weight: @tickets }, Weighted { draw: 0, weight: @others }])
  }

  fn after_move(self, tickets: Int) -> Raffle { Raffle { ..self, tickets } }

  fn after_draw(self, draw: Int) -> Raffle {
    if @others == 0 { return Raffle { ..self, others: draw } }
    Raffle { ..self, has_won: draw == 1 }
  }

  fn score(self) -> Int { Int(@has_won == true) }
}

// Draws a number from 1 to 5,000, and then another. The score is their sum.
data Sums { draws_left: Int = 2, sum: Int = 0 }

Sums is Position {
  Move = Int
  Draw = Int

  fn turn(self) -> Turn<Int, Int> {
    if @draws_left == 0 { :over } else { draw_up_to(5000) }
  }

  fn after_move(self, _move: Int) -> Sums { self }
  fn after_draw(self, draw: Int) -> Sums { Sums { draws_left: @draws_left - 1, sum: @sum + draw } }
  fn score(self) -> Int { @sum }
}

// A run of chance events that all have the same draws. Each adds to the score, or ends the game.
data Run { draws: List<Weighted<Step>>, steps_left: Size, points: Int = 0 }
type Step = gain(Int) | end

Run is Position {
  Move = Int
  Draw = Step

  fn turn(self) -> Turn<Int, Step> {
    if @steps_left == 0 { :over } else { :chance(@draws) }
  }

  fn after_move(self, _move: Int) -> Run { self }

  fn after_draw(self, step: Step) -> Run {
    match step {
      :gain(points) => Run { ..self, steps_left: max(@steps_left - 1, 0), points: @points + points }
      :end => Run { ..self, steps_left: 0 }
    }
  }

  fn score(self) -> Int { @points }
}

fn run(steps: Size, draws: [(Int, Step)]) -> Run {
  Run { draws: draws.map(((weight, draw)) => Weighted { draw, weight }), steps_left: steps }
}

fn cpu_time() -> Duration { Duration.from_ms(Process.read_clock(:thread) / 1_000_000) }

fn up_to(highest: Size) -> Limits { Limits { lowest: 0, highest } }

fn time_raffle(raffle: Raffle) -> (Answer<Int>, Duration) {
  start = cpu_time()
  answer = solve(raffle, 3, up_to(1))
  (answer, cpu_time() - start)
}

// A choice has to take at most twice as long as each of its moves alone, one after the other.
// A shared machine's speed can change between the two timings, so it gets three tries.
fn time_choice(raffle: Raffle) -> Answer<Int> {
  for _ in 0..3 {
    var alone = 0s
    for offer in raffle.offers { alone += time_raffle(Raffle { ..raffle, offers: [offer] }).1 }
    (answer, took) = time_raffle(raffle)
    if took <= alone * 2 { return answer }
    Log.line("{raffle} took {took}, and its moves alone took {alone}")
  }

  panic("a choice is too slow")
}

fn time_largest_choices() {
  for offers in [[1, 2], [2, 1]] {
    answer = time_choice(Raffle { offers })
    value = answer.expected_score.to_float() else panic("the raffle's mean is too large")
    if answer.best_move != 2 or value.to_fixed(9) != "0.000395882" {
      panic("the raffle's answer is wrong")
    }
  }
}

// The second move may be better, worse or just as good, and its draws may or may not have bounds.
fn time_random_choices() {
  var rng = random.new(1)
  for round in 0..12 {
    offers: List<Int> = [1 + rng.below(3), 1 + rng.below(3)]
    scale = rng.choice([1, 1000, 1_000_000]) else never
    _ = time_choice(Raffle {
      offers: offers.map(offer => offer * scale),
      is_players_turn: round % 2 == 0,
      most_others: 8000 + rng.below(4000),
    })
  }
}

// Returns the expected score and the spread, which have to take at most 10 seconds.
fn time_run(game: Run, highest: Size, has_memory: Bool) -> (Fraction, List<Outcome>) {
  start = cpu_time()
  found = if has_memory {
    var memory = Memory<Run>(up_to(highest), 1_000_000)
    answer = solve_with(game, game.steps_left, edit memory)
    (answer.expected_score, answer.spread)
  } else {
    answer = solve(game, game.steps_left, up_to(highest))
    (answer.expected_score, answer.spread)
  }

  took = cpu_time() - start
  if took > 10s {
    Log.line("{game} took {took}")
    panic("a run of chance events is too slow")
  }

  found
}

fn power(base: Int, exponent: Size) -> big.Integer { big.Integer.from_int(base).pow(exponent) }

fn is_ratio(fraction: Fraction, top: big.Integer, bottom: big.Integer) -> Bool {
  fraction.numerator().mul(bottom) == top.mul(fraction.denominator())
}

fn time_coins() {
  (mean, spread) = time_run(run(600, [(1, :gain(1)), (1, :gain(0))]), 600, true)
  if mean != Fraction(300)
      or spread.size != 601
      or not is_ratio(spread[0].probability, power(1, 1), power(2, 600)) {
    panic("the answer for the coins is wrong")
  }
}

fn time_machine() {
  (mean, spread) = time_run(run(3650, [(999, :gain(1)), (1, :end)]), 3650, false)
  (all, lasting) = (power(1000, 3650), power(999, 3650))
  if not is_ratio(mean, all.sub(lasting).mul_int(999), all)
      or spread.size != 3651
      or spread[0] != Outcome { score: 0, probability: Fraction(1, 1000) } {
    panic("the answer for the machine is wrong")
  }
}

// Without a memory, a run can only be long if one draw goes on. With one, any number may.
fn time_random_runs() {
  var rng = random.new(1)
  for round in 0..8 {
    has_memory = round % 2 == 0
    var draws = List<(Int, Step)>()
    for _ in 0..rng.below(3) + Int(not has_memory) { draws.push((1 + rng.below(9), :end)) }
    draws.push((1 + rng.below(if has_memory { 9 } else { 2000 }), :gain(1)))
    if has_memory { draws.push((1 + rng.below(9), :gain(0))) }
    rng.shuffle(edit draws)
    steps = if has_memory { 240 } else { 3000 }
    (_, spread) = time_run(run(steps, draws), steps, has_memory)
    if spread.size != steps + 1 { panic("a run's spread lacks a score") }
  }
}

// This goes by the most room that the process has taken, so it has to come first.
fn measure_sums() {
  answer = solve(Sums {}, 2, up_to(10_000))
  :ok(_, _, peak) = Process.resource_usage() else panic("the room that was taken is unknown")
  if peak >= 100_000_000 {
    Log.line("the sums took {peak} bytes")
    panic("a search takes too much room")
  }

  if answer.expected_score != Fraction(5001)
      or answer.spread.size != 9999
      or answer.spread[0] != Outcome { score: 2, probability: Fraction(1, 25_000_000) }
      or answer.spread[4999] != Outcome { score: 5001, probability: Fraction(1, 5000) } {
    panic("the answer for the sums is wrong")
  }
}

fn main() {
  measure_sums()
  time_random_choices()
  time_largest_choices()
  time_random_runs()
  time_machine()
  time_coins()
}
