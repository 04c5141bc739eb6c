// Judges an order quickly, if its games see no more of a fortune than its remainder.
//
// A fortune is its remainder plus its excess, which is a multiple of the modulus. The excess
// changes no odds, so only its average is kept. That leaves few states, whatever the prizes are.
part proofs/excess

import big { Integer, Nat }
import ./distribution { weight_at }
import ./fraction { Fraction }
import ./games { Game, Outcome, State, Turns, last_result, odds, weight_of }
import ./lessons { Lesson }
import ./merging { merges, same_sums }
import ./orders { Order, is_order }
import ./paths {
  Path, is_average, one_turn_later, paths_after, result_of, total_weight, weight_ending,
}
import ./remainders { Modulus, go_by }

pub fn expected_fortune(lesson: Lesson, order: Order, turns: Turns, modulus: Modulus) -> Fraction {
  proved require is_order(order, lesson.games.size), go_by(lesson.games, modulus)
  claim is_average(result, paths_after(lesson, order, turns))

  var chances = RemainderChances.certain(lesson.start, modulus)
  for played in 0..turns {
    invariant chances.modulus == modulus
    invariant merges(chances.weights, remainders_of(paths_after(lesson, order, played), modulus))
    invariant chances.excess.value() == paths_excess(paths_after(lesson, order, played), modulus)

    game = orders.next_game(lesson.games, order, played)
    proof remainders_flow_like_paths(
      chances.weights,
      paths_after(lesson, order, played),
      lesson.games,
      game,
      modulus,
    )
    chances = chances.after(game)
  }

  proof remainders_average_like_paths(chances.weights, paths_after(lesson, order, turns), modulus)
  chances.expected_fortune()
}

// The chance of each remainder and last result is its weight divided by `whole`, and the expected
// excess is `excess` divided by `whole`.
type RemainderChances { modulus: Modulus, weights: Map<State, Nat>, excess: Integer, whole: Nat }
  claim @whole.value() > 0
  // The chances add up to one.
  claim @weights.values().sum(weight => weight.value()) == @whole.value()
  // Each state has a remainder for its fortune, and one that can't be reached isn't kept.
  claim every state, weight in @weights { 0 <= state.fortune < @modulus and weight.value() > 0 }

fn RemainderChances.certain(fortune: Int, modulus: Modulus) -> RemainderChances {
  remainder = fortune.floor_mod(modulus)
  var weights = Map<State, Nat>()
  weights[State { fortune: remainder, last: :neither }] = Nat.from_u64(1)
  excess = Integer.from_int(fortune - remainder)
  RemainderChances { modulus, weights, excess, whole: Nat.from_u64(1) }
}

// Returns the chances after one more turn.
fn RemainderChances.after(self, game: Game) -> RemainderChances {
  claim result.modulus == @modulus and result.whole.value() == @whole.value() * game.whole.value()
  claim every target: State {
    weight_at(result.weights, target)
      == remainder_inflow(@weights.entry_list(), game, @modulus, target)
  }

  claim result.excess.value()
    == game.whole.value() * @excess.value() + turn_excess(@weights.entry_list(), game, @modulus)

  entries = @weights.entry_list()
  var weights = Map<State, Nat>(), added = Integer.from_int(0)
  for at, entry in entries {
    invariant every state, weight in weights {
      0 <= state.fortune < @modulus and weight.value() > 0
    }

    invariant weights.values().sum(weight => weight.value())
      == entries[..at].sum(each => each.value.value()) * game.whole.value()
    invariant every target: State {
      weight_at(weights, target) == remainder_inflow(entries[..at], game, @modulus, target)
    }

    invariant added.value() == turn_excess(entries[..at], game, @modulus)

    outcomes = game.outcomes(entry.key)
    add_outcomes(entry.key, entry.value, outcomes, @modulus, edit weights, edit added)
  }

  excess = @excess.mul(game.whole.to_integer()).add(added)
  RemainderChances { modulus: @modulus, weights, excess, whole: @whole.mul(game.whole) }
}

// Splits one state's weight among its outcomes, and adds each part to the remainder that it leads
// to, and to the excess.
fn add_outcomes(
  from: State,
  weight: Nat,
  outcomes: [Outcome],
  modulus: Modulus,
  edit weights: Map<State, Nat>,
  edit excess: Integer,
) {
  proved require weight.value() > 0
  proved require every state, each in weights { 0 <= state.fortune < modulus and each.value() > 0 }
  claim every state, each in weights { 0 <= state.fortune < modulus and each.value() > 0 }
  claim weights.values().sum(each => each.value())
    == (old weights).values().sum(each => each.value()) + weight.value() * weight_of(outcomes)
  claim every target: State {
    weight_at(weights, target)
      == weight_at(old weights, target)
        + weight.value() * weight_to_remainder(outcomes, from.fortune, modulus, target)
  }

  claim excess.value()
    == (old excess).value() + weight.value() * outcomes_excess(outcomes, from.fortune, modulus)

  for at, outcome in outcomes {
    invariant weights.values().sum(each => each.value())
      == (old weights).values().sum(each => each.value())
        + weight.value() * weight_of(outcomes[..at])
    invariant every target: State {
      weight_at(weights, target)
        == weight_at(old weights, target)
          + weight.value() * weight_to_remainder(outcomes[..at], from.fortune, modulus, target)
    }

    invariant excess.value()
      == (old excess).value()
        + weight.value() * outcomes_excess(outcomes[..at], from.fortune, modulus)

    prove outcomes_excess(outcomes[..at + 1], from.fortune, modulus)
      == outcomes_excess(outcomes[..at], from.fortune, modulus)
        + outcome.weight.value() * excess_of(from.fortune + outcome.change, modulus)
    if outcome.weight.is_zero() { continue }
    (to, flow) = (from.after(outcome.change), weight.mul(outcome.weight))
    remainder = to.fortune.floor_mod(modulus)
    edit total = weights.get_or_insert(State { ..to, fortune: remainder }, Nat.zero())
    total = total.add(flow)
    if remainder != to.fortune {
      excess = excess.add(flow.to_integer().mul_int(to.fortune - remainder))
    }
  }
}

// This is the expected excess plus the expected remainder.
fn RemainderChances.expected_fortune(self) -> Fraction {
  claim result.denominator == @whole
  claim result.numerator.value()
    == @excess.value() + @weights.entry_list().sum(entry => entry.key.fortune * entry.value.value())

  Fraction { numerator: distribution.weighted_fortunes(@weights).add(@excess), denominator: @whole }
}
