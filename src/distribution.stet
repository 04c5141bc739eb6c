// The exact probability of every state that a player could be in, and how a turn changes it.
import big { Integer, Nat }
import ./fraction { Fraction }
import ./games { Game, Outcome, State, weight_of }

// A state's probability is its weight divided by `whole`.
pub type Distribution { pub readonly weights: Map<State, Nat>, pub readonly whole: Nat }
  claim @whole.value() > 0
  // The probabilities add up to one.
  claim @weights.values().sum(weight => weight.value()) == @whole.value()
  // A state that can't be reached isn't kept.
  claim every _, weight in @weights { weight.value() > 0 }

// The probability that pours from one state into another during a turn.
pub data Stream { from: State, to: State, weight: Nat }

pub fn Distribution.certain(fortune: Int) -> Distribution {
  var weights = Map<State, Nat>()
  weights[State { fortune, last: :neither }] = Nat.from_u64(1)
  Distribution { weights, whole: Nat.from_u64(1) }
}

// Returns the distribution after one more turn.
pub fn Distribution.after(self, game: Game) -> Distribution {
  claim result.whole.value() == @whole.value() * game.whole.value()

  // A state's chance is the sum, over all states, of the chance of being there and moving to it.
  claim every target: State {
    weight_at(result.weights, target) == inflow(@weights.entry_list(), game, target)
  }

  Distribution { weights: gather(@streams(game)), whole: @whole.mul(game.whole) }
}

// Splits each state's probability among the outcomes that can happen there. The weights are shares
// of the next distribution's `whole`.
pub fn Distribution.streams(self, game: Game) -> List<Stream> {
  claim every stream in result { stream.weight.value() > 0 }
  claim volume(result) == @whole.value() * game.whole.value()
  claim every target: State {
    volume_into(result, target) == inflow(@weights.entry_list(), game, target)
  }

  entries = @weights.entry_list()
  var streams = List<Stream>()
  for at, entry in entries {
    invariant volume(streams) == entries[..at].sum(each => each.value.value()) * game.whole.value()
    invariant every target: State {
      volume_into(streams, target) == inflow(entries[..at], game, target)
    }

    streams.append(split(entry.key, entry.value, game.outcomes(entry.key)))
  }

  streams
}

fn split(from: State, weight: Nat, outcomes: [Outcome]) -> List<Stream> {
  claim if weight.value() > 0 {
    every stream in result { stream.weight.value() > 0 }
  }

  claim volume(result) == weight.value() * weight_of(outcomes)
  claim every target: State {
    volume_into(result, target) == weight.value() * weight_toward(outcomes, from, target)
  }

  var streams = List<Stream>()
  for outcome in outcomes {
    if outcome.weight.is_zero() { continue }
    to = from.after(outcome.change)
    streams.push(Stream { from, to, weight: weight.mul(outcome.weight) })
  }

  streams
}

fn gather(streams: [Stream]) -> Map<State, Nat> {
  proved require every stream in streams { stream.weight.value() > 0 }
  claim every _, weight in result { weight.value() > 0 }
  claim result.values().sum(weight => weight.value()) == volume(streams)
  claim every target: State { weight_at(result, target) == volume_into(streams, target) }

  var weights = Map<State, Nat>()
  for at, stream in streams {
    invariant weights.values().sum(weight => weight.value()) == volume(streams[..at])
    invariant every target: State {
      weight_at(weights, target) == volume_into(streams[..at], target)
    }

    edit weight = weights.get_or_insert(stream.to, Nat.zero())
    weight = weight.add(stream.weight)
  }

  weights
}

pub fn Distribution.expected_fortune(self) -> Fraction {
  claim result.denominator == @whole
  claim result.numerator.value()
    == @weights.entry_list().sum(entry => entry.key.fortune * entry.value.value())

  Fraction { numerator: weighted_fortunes(@weights), denominator: @whole }
}

pub fn weighted_fortunes(weights: Map<State, Nat>) -> Integer {
  claim result.value() == weights.entry_list().sum(entry => entry.key.fortune * entry.value.value())

  var total = Integer.from_int(0)
  for state, weight in weights {
    total = total.add(weight.to_integer().mul_int(state.fortune))
  }

  total
}

// Returns each possible fortune with its probability, from the lowest fortune to the highest.
pub fn Distribution.fortunes(self) -> List<(Int, Fraction)> {
  // The probabilities add up to one.
  claim every (_, chance) in result { chance.denominator == @whole }
  claim result.sum(((_, chance)) => chance.numerator.value()) == @whole.value()

  // Each has all of its fortune's probability, whatever the last result was, and none is zero.
  claim every (fortune, chance) in result {
    chance.numerator.value() == weight_of_fortune(@weights.entry_list(), fortune) > 0
  }

  // No fortune is left out, or listed twice.
  claim every state, _ in @weights { result.any(((fortune, _)) => fortune == state.fortune) }
  claim every at in 1..result.size { result[at - 1].0 < result[at].0 }

  by_fortune = @by_fortune()
  sorted = by_fortune.entry_list().sorted_by(entry => entry.key)
  var listed = List<(Int, Fraction)>()
  for at, entry in sorted {
    invariant listed.size == at
    invariant listed.sum(((_, chance)) => chance.numerator.value())
      == sorted[..at].sum(each => each.value.value())
    invariant every earlier, (fortune, chance) in listed {
      fortune == sorted[earlier].key
        and chance.numerator.value() == sorted[earlier].value.value()
        and chance.denominator == @whole
    }

    listed.push((entry.key, Fraction.share(entry.value, @whole)))
  }

  listed
}

fn Distribution.by_fortune(self) -> Map<Int, Nat> {
  claim result.values().sum(weight => weight.value()) == @whole.value()
  claim every fortune, weight in result {
    weight.value() == weight_of_fortune(@weights.entry_list(), fortune) > 0
  }

  claim every state, _ in @weights { result.has(state.fortune) }

  var totals = Map<Int, Nat>()
  entries = @weights.entry_list()
  for at, entry in entries {
    invariant totals.values().sum(weight => weight.value())
      == entries[..at].sum(each => each.value.value())
    invariant every fortune: Int {
      (if totals.get(fortune) is some(weight) { weight.value() } else { 0 })
        == weight_of_fortune(entries[..at], fortune)
    }

    invariant every _, weight in totals { weight.value() > 0 }
    invariant every earlier in entries[..at] { totals.has(earlier.key.fortune) }

    edit total = totals.get_or_insert(entry.key.fortune, Nat.zero())
    total = total.add(entry.value)
  }

  totals
}

pub spec fn weight_of_fortune(entries: [MapEntry<State, Nat>], fortune: Int) -> Int {
  entries.sum(entry => if entry.key.fortune == fortune { entry.value.value() } else { 0 })
}

pub spec fn weight_at(weights: Map<State, Nat>, state: State) -> Int {
  if weights.get(state) is some(weight) { weight.value() } else { 0 }
}

spec fn volume(streams: [Stream]) -> Int { streams.sum(stream => stream.weight.value()) }

spec fn volume_into(streams: [Stream], target: State) -> Int {
  streams.sum(stream => if stream.to == target { stream.weight.value() } else { 0 })
}

pub spec fn inflow(entries: [MapEntry<State, Nat>], game: Game, target: State) -> Int {
  entries.sum(entry => {
    entry.value.value() * weight_toward(game.outcomes(entry.key), entry.key, target)
  })
}

// The weight of the outcomes that take a player from one state to the other.
pub spec fn weight_toward(outcomes: [Outcome], from: State, to: State) -> Int {
  outcomes.sum(outcome => if leads(outcome, from, to) { outcome.weight.value() } else { 0 })
}

pub spec fn leads(outcome: Outcome, from: State, to: State) -> Bool {
  to.fortune == from.fortune + outcome.change
    and (to.last == :won) == (outcome.change > 0)
    and (to.last == :lost) == (outcome.change < 0)
}
