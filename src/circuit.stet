// Playing an order forever is a walk among a few spots, since all that matters is the place in the
// order, the fortune's remainder and the last result.
part proofs/forecasts

import big { Integer }
import parallel
import ./fraction { Fraction }
import ./games { Game, LastResult, Outcome, State, odds, weight_of, weighted_winnings, winnings_of }
import ./lessons { Lesson }
import ./orders { Order, is_order }
import ./paths {
  Count, Path, branches, game_for, is_near, one_turn_later, paths_after, result_of, stays_within,
  tends_to, total_weight,
}
import ./remainders { Modulus, go_by }
import ./walks { Node, Values, Walk }

// The state's fortune is only a remainder.
data Spot { place: Size, state: State }

pub data Circuit { lesson: Lesson, order: Order, modulus: Modulus } where order.size > 0

fn Circuit.game(self, place: Size) -> read Game { orders.next_game(@lesson.games, @order, place) }

// Spots are numbered by place, then by remainder and then by last result.
fn Circuit.number(self, place: Size, state: State) -> Size {
  (place % @order.size * @modulus + state.fortune.floor_mod(@modulus)) * 3 + Int(state.last)
}

fn Circuit.spots(self) -> List<Spot> {
  var spots = List<Spot>()
  for place in 0..@order.size {
    for fortune in 0..@modulus {
      for last in LastResult.all { spots.push(Spot { place, state: State { fortune, last } }) }
    }
  }

  spots
}

// Last results that lead to the same rule have the same future. Sending them all to one spot makes
// the walk much quicker to work out.
fn Circuit.stand_in(self, place: Size, state: State) -> Size {
  game = @game(place)
  rule = game.rule_for(state)
  last = LastResult.all.first_where(last => game.rule_for(State { ..state, last }) == rule)
  @number(place, State { ..state, last: last else panic("the state's own result fits") })
}

fn Circuit.walk(self) -> Walk {
  Walk.new(@spots().map(spot => {
    moves = @game(spot.place).outcomes(spot.state).map(outcome => {
      (@stand_in(spot.place + 1, spot.state.after(outcome.change)), copy outcome.weight)
    })

    Node.new(@number(spot.place, spot.state), moves)
  }))
}

fn Circuit.start(self, place: Size) -> Size {
  @number(place, State { fortune: @lesson.start, last: :neither })
}

// Returns the long-run gain of each rotation of the order, by the place that it begins from.
pub fn Circuit.gains(self) -> List<Fraction> {
  proved require @is_playable()
  claim result.size == @order.size
  claim every place, gain in result {
    every order: Order {
      if @follows(order, place) { tends_to(@lesson, order, gain) }
    }
  }

  forecast = @forecast()
  if not @confirms(forecast) { panic("the forecast holds from each turn to the next") }
  gains = List.filled_by(@order.size, place => forecast.gains.at(@start(place)))
  prove every place, gain in gains {
    every order: Order {
      if @follows(order, place) { tends_to(@lesson, order, gain) }
    }
  } by {
    gain_is_the_limit(self, forecast, order, place, gain)
  }

  gains
}

// From each spot, the expected winnings over many turns are that many of its gain, plus its head
// start, less the head start at the end. A head start counts in units of the gains' denominator.
data Forecast { gains: Values, head_starts: Values }

fn Circuit.forecast(self) -> Forecast {
  (walk, spots) = (@walk(), @spots())
  winnings = spots.map(spot => weighted_winnings(@game(spot.place).outcomes(spot.state)))
  gains = walk.averages(winnings)
  unit = gains.denominator.to_integer()
  surplus = List.filled_by(spots.size, at => {
    usual = gains.numerators[at].mul(@game(spots[at].place).whole.to_integer())
    winnings[at].mul(unit).sub(usual)
  })

  Forecast { gains, head_starts: walk.totals(surplus) }
}

// A forecast that holds for one turn from every spot holds for any number of turns. This goes back
// to the games themselves, so it doesn't depend on how the forecast was found.
fn Circuit.confirms(self, forecast: Forecast) -> Bool {
  proved require @is_playable()
  claim if result { @is_confirmed(forecast) }

  for place in 0..@order.size {
    for fortune in 0..@modulus {
      if not LastResult.all.all(last => @holds_at(forecast, place, State { fortune, last })) {
        return false
      }
    }
  }

  true
}

// Whether a turn is expected to leave the gain as it is, and to win that gain plus whatever head
// start it uses up.
fn Circuit.holds_at(self, forecast: Forecast, place: Size, state: State) -> Bool {
  proved require @is_playable()
  claim if result { @balances(forecast, place, state.fortune, state.last) }

  (gains, head_starts) = (forecast.gains.numerators, forecast.head_starts.numerators)
  (game, here) = (@game(place), @number(place, state))
  outcomes = game.outcomes(state)
  var gain_after = Integer.from_int(0), head_start_after = Integer.from_int(0)
  for at, outcome in outcomes {
    invariant gain_after.value() == @sum_after(forecast.gains, place, state.fortune, outcomes[..at])
    invariant head_start_after.value()
      == @sum_after(forecast.head_starts, place, state.fortune, outcomes[..at])

    (next, weight) = (@number(place + 1, state.after(outcome.change)), outcome.weight.to_integer())
    gain_after = gain_after.add(weight.mul(gains[next]))
    head_start_after = head_start_after.add(weight.mul(head_starts[next]))
  }

  prove game == game_for(@lesson, @order, place + 1)
  prove gain_after.value() == @sum_after(forecast.gains, place, state.fortune, outcomes)
  prove head_start_after.value() == @sum_after(forecast.head_starts, place, state.fortune, outcomes)
  whole = game.whole.to_integer()
  surplus = weighted_winnings(outcomes).mul(forecast.gains.denominator.to_integer()).sub(gain_after)
  (gain, head_start) = (gains[here], head_starts[here])
  prove gain.value() == @value(forecast.gains, place, state.fortune, state.last)
  prove head_start.value() == @value(forecast.head_starts, place, state.fortune, state.last)
  used_up = whole.mul(head_start).sub(head_start_after)
  gain_after.compare(whole.mul(gain)) == 0
    and used_up.compare(surplus.mul(forecast.head_starts.denominator.to_integer())) == 0
}

// `game` and `rule` are positions, and `part` is the long-run share of turns that use the rule.
pub data Share { game: Size, rule: Size, part: Fraction }

// Returns a share for every rule of the order's games, in the file's sequence. They're worked out
// apart from the order's `gain`, and then checked against it.
pub fn Circuit.shares(self, gain: Fraction) -> List<Share> {
  var rules = List<(Size, Size)>()
  for at, game in @lesson.games {
    if not @order.has(at) { continue }
    for rule in 0..=game.rules.size { rules.push((at, rule)) }
  }

  (walk, spots) = (@walk(), @spots())
  shares = parallel.map(rules, ((at, rule)) => {
    game = @lesson.games[at]
    uses = spots.map(spot => {
      is_used = @order[spot.place] == at and game.rule_for(spot.state) == rule
      if is_used { game.whole.to_integer() } else { Integer.from_int(0) }
    })

    Share { game: at, rule, part: walk.averages(uses).at(@start(0)) }
  })

  if not @explains(shares, gain) { panic("the shares add up to one, and give the gain") }
  shares
}

// Whether the shares add up to one, and weight their rules' average winnings to the gain.
fn Circuit.explains(self, shares: [Share], gain: Fraction) -> Bool {
  var total = Fraction.of(0, 1), weighted = Fraction.of(0, 1)
  for share in shares {
    game = @lesson.games[share.game]
    winnings = Fraction {
      numerator: weighted_winnings(game.outcomes_of(share.rule)).mul(share.part.numerator),
      denominator: game.whole.mul(share.part.denominator),
    }

    total = total.plus(share.part).lowest_terms()
    weighted = weighted.plus(winnings).lowest_terms()
  }

  total.equals(Fraction.of(1, 1)) and weighted.equals(gain)
}
