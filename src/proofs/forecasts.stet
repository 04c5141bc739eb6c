// Why a forecast that holds for one turn from every spot gives the limit of the gain per turn.
part of circuit

pub spec fn Circuit.is_playable(self) -> Bool {
  is_order(@order, @lesson.games.size) and go_by(@lesson.games, @modulus)
}

// The numerator for the spot that a player is at. A proof's place and fortune have no limit.
spec fn Circuit.value(self, values: Values, place: Int, fortune: Int, last: LastResult) -> Int {
  number = (place % @order.size * @modulus + fortune.floor_mod(@modulus)) * 3 + Int(last)
  if 0 <= number < values.numerators.size { values.numerators[number].value() } else { 0 }
}

spec fn Circuit.value_after(
  self,
  values: Values,
  place: Int,
  fortune: Int,
  outcome: Outcome,
) -> Int {
  @value(values, place + 1, fortune + outcome.change, result_of(outcome.change))
}

spec fn Circuit.sum_after(
  self,
  values: Values,
  place: Int,
  fortune: Int,
  outcomes: [Outcome],
) -> Int {
  outcomes.sum(outcome => outcome.weight.value() * @value_after(values, place, fortune, outcome))
}

spec fn Circuit.balances(
  self,
  forecast: Forecast,
  place: Int,
  fortune: Int,
  last: LastResult,
) -> Bool {
  require @is_playable(), place >= 0

  game = game_for(@lesson, @order, place + 1)
  (outcomes, whole) = (odds(game, fortune, last), game.whole.value())
  (gains, head_starts) = (forecast.gains, forecast.head_starts)
  gain_after = @sum_after(gains, place, fortune, outcomes)
  surplus = winnings_of(outcomes) * gains.denominator.value() - gain_after
  gain_after == whole * @value(gains, place, fortune, last)
    and whole * @value(head_starts, place, fortune, last)
        - @sum_after(head_starts, place, fortune, outcomes)
      == surplus * head_starts.denominator.value()
}

spec fn Circuit.balances_at(self, forecast: Forecast, place: Int, fortune: Int) -> Bool {
  require @is_playable(), place >= 0

  @balances(forecast, place, fortune, :won)
    and @balances(forecast, place, fortune, :lost)
    and @balances(forecast, place, fortune, :neither)
}

spec fn Circuit.is_confirmed(self, forecast: Forecast) -> Bool {
  @is_playable() and every place in 0..@order.size {
    every fortune in 0..@modulus { @balances_at(forecast, place, fortune) }
  }
}

proof fn multiples_leave_nothing(n: Int, times: Int, divisor: Int) {
  require divisor > 0
  claim (n + times * divisor).floor_mod(divisor) == n.floor_mod(divisor)
}

proof fn same_value_after(
  circuit: Circuit,
  values: Values,
  place: Int,
  fortune: Int,
  outcome: Outcome,
) {
  require place >= 0
  claim circuit.value_after(values, place, fortune, outcome) == circuit.value_after(
    values,
    place % circuit.order.size,
    fortune.floor_mod(circuit.modulus),
    outcome,
  )

  (size, modulus) = (circuit.order.size, circuit.modulus)
  multiples_leave_nothing(place % size + 1, place / size, size)
  multiples_leave_nothing(
    fortune.floor_mod(modulus) + outcome.change,
    fortune.floor_div(modulus),
    modulus,
  )
}

proof fn same_values(
  circuit: Circuit,
  values: Values,
  place: Int,
  fortune: Int,
  last: LastResult,
  outcomes: [Outcome],
) {
  require place >= 0

  spec (first, left) = (place % circuit.order.size, fortune.floor_mod(circuit.modulus))
  claim circuit.value(values, place, fortune, last) == circuit.value(values, first, left, last)
  claim circuit.sum_after(values, place, fortune, outcomes)
    == circuit.sum_after(values, first, left, outcomes)

  prove every outcome in outcomes {
    circuit.value_after(values, place, fortune, outcome)
      == circuit.value_after(values, first, left, outcome)
  } by {
    same_value_after(circuit, values, place, fortune, outcome)
  }
}

// What holds in the first round, for each remainder, holds in every round for every fortune.
proof fn balances_everywhere(
  circuit: Circuit,
  forecast: Forecast,
  place: Int,
  fortune: Int,
  last: LastResult,
) {
  require circuit.is_confirmed(forecast), place >= 0
  claim circuit.balances(forecast, place, fortune, last)

  (first, left) = (place % circuit.order.size, fortune.floor_mod(circuit.modulus))
  game = game_for(circuit.lesson, circuit.order, place + 1)
  prove circuit.balances(forecast, first, left, last)
  remainders.remainder_decides(circuit.lesson.games, circuit.modulus, game, fortune, last)
  same_values(circuit, forecast.gains, place, fortune, last, odds(game, fortune, last))
  same_values(circuit, forecast.head_starts, place, fortune, last, odds(game, fortune, last))
}

// The fortune that's forecast after `to_go` more turns, plus the head start then, in the forecast's
// units.
spec fn Circuit.worth(
  self,
  forecast: Forecast,
  place: Int,
  to_go: Int,
  fortune: Int,
  last: LastResult,
) -> Int {
  scale = forecast.head_starts.denominator.value()
  scale * forecast.gains.denominator.value() * fortune
    + scale * to_go * @value(forecast.gains, place, fortune, last)
    + @value(forecast.head_starts, place, fortune, last)
}

spec fn Circuit.total_worth(
  self,
  forecast: Forecast,
  place: Int,
  to_go: Int,
  paths: [Path],
) -> Int {
  paths.sum(path => path.weight * @worth(forecast, place, to_go, path.fortune, path.last))
}

spec fn Circuit.worth_after(
  self,
  forecast: Forecast,
  place: Int,
  to_go: Int,
  fortune: Int,
  outcome: Outcome,
) -> Int {
  outcome.weight.value()
    * @worth(forecast, place + 1, to_go, fortune + outcome.change, result_of(outcome.change))
}

proof fn worth_has_three_parts(
  circuit: Circuit,
  forecast: Forecast,
  place: Int,
  to_go: Int,
  fortune: Int,
  outcomes: [Outcome],
) {
  spec scale = forecast.head_starts.denominator.value()
  claim outcomes.sum(outcome => circuit.worth_after(forecast, place, to_go, fortune, outcome))
    == scale * forecast.gains.denominator.value() * (
      fortune * weight_of(outcomes) + winnings_of(outcomes)
    )
      + scale * to_go * circuit.sum_after(forecast.gains, place, fortune, outcomes)
      + circuit.sum_after(forecast.head_starts, place, fortune, outcomes)

  if outcomes.size > 0 {
    worth_has_three_parts(circuit, forecast, place, to_go, fortune, outcomes[..outcomes.size - 1])
  }
}

proof fn branches_scale_worth(
  circuit: Circuit,
  forecast: Forecast,
  place: Int,
  to_go: Int,
  path: Path,
  outcomes: [Outcome],
) {
  spec next = outcomes.map(outcome => Path {
    fortune: path.fortune + outcome.change,
    last: result_of(outcome.change),
    weight: path.weight * outcome.weight.value(),
  })

  claim total_weight(next) == path.weight * weight_of(outcomes)
  claim circuit.total_worth(forecast, place + 1, to_go, next)
    == path.weight
      * outcomes.sum(outcome => circuit.worth_after(forecast, place, to_go, path.fortune, outcome))

  if outcomes.size > 0 {
    branches_scale_worth(circuit, forecast, place, to_go, path, outcomes[..outcomes.size - 1])
  }
}

proof fn branches_keep_worth(
  circuit: Circuit,
  forecast: Forecast,
  place: Int,
  to_go: Int,
  path: Path,
) {
  require circuit.is_confirmed(forecast), place >= 0

  spec game = game_for(circuit.lesson, circuit.order, place + 1)
  claim total_weight(branches(path, game)) == game.whole.value() * path.weight
  claim circuit.total_worth(forecast, place + 1, to_go, branches(path, game))
    == game.whole.value() * path.weight
      * circuit.worth(forecast, place, to_go + 1, path.fortune, path.last)

  outcomes = odds(game, path.fortune, path.last)
  prove weight_of(outcomes) == game.whole.value()
  balances_everywhere(circuit, forecast, place, path.fortune, path.last)
  worth_has_three_parts(circuit, forecast, place, to_go, path.fortune, outcomes)
  prove outcomes.sum(outcome => circuit.worth_after(forecast, place, to_go, path.fortune, outcome))
    == game.whole.value() * circuit.worth(forecast, place, to_go + 1, path.fortune, path.last)
  branches_scale_worth(circuit, forecast, place, to_go, path, outcomes)
}

proof fn turn_keeps_worth(
  circuit: Circuit,
  forecast: Forecast,
  place: Int,
  to_go: Int,
  paths: [Path],
) {
  require circuit.is_confirmed(forecast), place >= 0

  spec game = game_for(circuit.lesson, circuit.order, place + 1)
  claim total_weight(one_turn_later(paths, game)) == game.whole.value() * total_weight(paths)
  claim circuit.total_worth(forecast, place + 1, to_go, one_turn_later(paths, game))
    == game.whole.value() * circuit.total_worth(forecast, place, to_go + 1, paths)

  if paths.last() is some(path) {
    turn_keeps_worth(circuit, forecast, place, to_go, paths[..paths.size - 1])
    branches_keep_worth(circuit, forecast, place, to_go, path)
  }
}

// Whether playing `order` is going round the circuit from this place.
pub spec fn Circuit.follows(self, order: [Size], place: Int) -> Bool {
  place >= 0
    and order.size > 0
    and order.size % @order.size == 0
    and every turn, game in order { game == @order[(place + turn) % @order.size] }
}

proof fn plays_the_same_game(circuit: Circuit, order: [Size], place: Int, played: Int) {
  require circuit.is_playable(), circuit.follows(order, place), played >= 0
  claim is_order(order, circuit.lesson.games.size)
  claim order[played % order.size] == circuit.order[(place + played) % circuit.order.size]
}

proof fn turns_keep_worth(
  circuit: Circuit,
  forecast: Forecast,
  order: [Size],
  place: Int,
  turns: Int,
  to_go: Int,
) {
  require circuit.is_confirmed(forecast), circuit.follows(order, place), turns >= 0

  spec paths = paths_after(circuit.lesson, order, turns)
  claim total_weight(paths) > 0
  claim circuit.total_worth(forecast, place + turns, to_go, paths)
    == total_weight(paths)
      * circuit.worth(forecast, place, turns + to_go, circuit.lesson.start, :neither)

  if turns > 0 {
    plays_the_same_game(circuit, order, place, turns - 1)
    turns_keep_worth(circuit, forecast, order, place, turns - 1, to_go + 1)
    turn_keeps_worth(
      circuit,
      forecast,
      place + turns - 1,
      to_go,
      paths_after(circuit.lesson, order, turns - 1),
    )
  }
}

// No numerator is further than this from zero.
spec fn reach(values: Values) -> Int { values.numerators.sum(n => n.value().abs()) }

proof fn values_are_in_reach(
  circuit: Circuit,
  values: Values,
  place: Int,
  fortune: Int,
  last: LastResult,
) {
  claim circuit.value(values, place, fortune, last).abs() <= reach(values)
}

// With no turns to go, all that parts the worth from the fortune is a head start.
proof fn worth_ends_near_fortune(circuit: Circuit, forecast: Forecast, place: Int, paths: [Path]) {
  require every path in paths { path.weight >= 0 }

  spec unit = forecast.head_starts.denominator.value() * forecast.gains.denominator.value()
  claim (
    circuit.total_worth(forecast, place, 0, paths)
      - unit * paths.sum(path => path.weight * path.fortune)
  ).abs() <= reach(forecast.head_starts) * total_weight(paths)

  if paths.last() is some(path) {
    worth_ends_near_fortune(circuit, forecast, place, paths[..paths.size - 1])
    values_are_in_reach(circuit, forecast.head_starts, place, path.fortune, path.last)
    head_start = circuit.value(forecast.head_starts, place, path.fortune, path.last)
    prove circuit.worth(forecast, place, 0, path.fortune, path.last)
      == unit * path.fortune + head_start
    prove (path.weight * head_start).abs() <= reach(forecast.head_starts) * path.weight
  }
}

proof fn stays_near(
  circuit: Circuit,
  forecast: Forecast,
  order: [Size],
  place: Int,
  gain: Fraction,
  turns: Int,
) {
  require circuit.is_confirmed(forecast), circuit.follows(order, place), turns >= 0
  require gain.denominator == forecast.gains.denominator
  require gain.numerator.value()
    == circuit.value(forecast.gains, place, circuit.lesson.start, :neither)

  spec (paths, start) = (paths_after(circuit.lesson, order, turns), circuit.lesson.start)
  claim is_near(paths, start, turns, gain, 2 * reach(forecast.head_starts))

  turns_keep_worth(circuit, forecast, order, place, turns, 0)
  worth_ends_near_fortune(circuit, forecast, place + turns, paths)
  values_are_in_reach(circuit, forecast.head_starts, place, start, :neither)
  (whole, unit) = (total_weight(paths), gain.denominator.value())
  gap = paths.sum(path => path.weight * path.fortune) * unit
    - (start * unit + turns * gain.numerator.value()) * whole
  first = circuit.value(forecast.head_starts, place, start, :neither)
  scale = forecast.head_starts.denominator.value()
  prove (scale * gap - whole * first).abs() <= reach(forecast.head_starts) * whole
  gap_is_small(gap, first, reach(forecast.head_starts), whole, scale, unit)
}

proof fn gap_is_small(gap: Int, first: Int, bound: Int, whole: Int, scale: Int, unit: Int) {
  require whole > 0, scale > 0, unit > 0, first.abs() <= bound
  require (scale * gap - whole * first).abs() <= bound * whole
  claim gap.abs() <= 2 * bound * whole * unit
}

proof fn gain_is_the_limit(
  circuit: Circuit,
  forecast: Forecast,
  order: [Size],
  place: Int,
  gain: Fraction,
) {
  require circuit.is_confirmed(forecast), circuit.follows(order, place)
  require gain.denominator == forecast.gains.denominator
  require gain.numerator.value()
    == circuit.value(forecast.gains, place, circuit.lesson.start, :neither)
  claim tends_to(circuit.lesson, order, gain)

  (lesson, slack) = (circuit.lesson, Count { value: 2 * reach(forecast.head_starts) })
  prove every turns: Count {
    if turns.value >= 0 {
      is_near(paths_after(lesson, order, turns.value), lesson.start, turns.value, gain, slack.value)
    }
  } by {
    stays_near(circuit, forecast, order, place, gain, turns.value)
  }
}
