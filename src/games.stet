// Betting games, whose odds may depend on the player's fortune and last result.
import big { Integer, Nat }

// With at most this much staked on each of at most this many turns, a fortune fits in an Int.
pub const max_amount = 1_000_000_000
pub const max_turns = 1_000_000_000

pub type Amount = Int where -max_amount <= it <= max_amount
pub type Divisor = Int where 1 <= it <= max_amount
pub type Turns = Int where 1 <= it <= max_turns

// It's `neither` before the first turn, and after a turn that left the fortune alone.
pub type LastResult = won | lost | neither

// All that a game can see of a player.
pub data State { fortune: Int, last: LastResult }

pub fn State.after(self, change: Amount) -> State {
  State { fortune: @fortune + change, last: last_result(change) }
}

pub fn last_result(change: Amount) -> LastResult {
  if change > 0 { :won } else if change < 0 { :lost } else { :neither }
}

pub type Condition =
  | remainder(divisor: Divisor, remainder: Amount)
  | below(Int)
  | exactly(Int)
  | above(Int)
  | last(LastResult)

// What a condition means. A proof's fortune has no limit, so this doesn't take a State.
pub spec fn is_met(condition: Condition, fortune: Int, last: LastResult) -> Bool {
  match condition {
    :remainder(divisor, left) => 0 <= left < divisor and (fortune - left) % divisor == 0
    :below(limit) => fortune < limit
    :exactly(wanted) => fortune == wanted
    :above(limit) => fortune > limit
    :last(wanted) => last == wanted
  }
}

pub fn Condition.holds(self, state: State) -> Bool {
  claim result == is_met(self, state.fortune, state.last)

  match self {
    // A player who is in debt has a remainder from 0 up too, so -1 mod 3 is 2.
    :remainder(divisor, remainder) => state.fortune.floor_mod(divisor) == remainder
    :below(limit) => state.fortune < limit
    :exactly(fortune) => state.fortune == fortune
    :above(limit) => state.fortune > limit
    :last(result) => state.last == result
  }
}

// An outcome's probability is its weight divided by its game's `whole`.
pub data Outcome { change: Amount, weight: Nat }

pub data Rule { conditions: List<Condition>, outcomes: List<Outcome> }

pub spec fn fits(rule: Rule, fortune: Int, last: LastResult) -> Bool {
  every condition in rule.conditions { is_met(condition, fortune, last) }
}

pub fn Rule.applies(self, state: State) -> Bool {
  claim result == fits(self, state.fortune, state.last)

  @conditions.all(condition => condition.holds(state))
}

pub spec fn weight_of(outcomes: [Outcome]) -> Int {
  outcomes.sum(outcome => outcome.weight.value())
}

// All of a game's probabilities share one denominator, so that a turn needs no division.
pub type Game {
  pub readonly name: Text,
  pub readonly description: Text,
  pub readonly rules: List<Rule>,
  pub readonly otherwise: List<Outcome>,
  pub readonly whole: Nat,
}
  claim @whole.value() > 0
  // Whichever rule applies, the chances add up to one.
  claim every rule in @rules { weight_of(rule.outcomes) == @whole.value() }
  claim weight_of(@otherwise) == @whole.value()

// Returns none unless every rule's weights add up to `whole`.
pub fn Game.checked(
  name: Str,
  description: Str,
  rules: [Rule],
  otherwise: [Outcome],
  whole: Nat,
) -> Game? {
  claim (result is not none)
    == (whole.value() > 0
      and weight_of(otherwise) == whole.value()
      and every rule in rules { weight_of(rule.outcomes) == whole.value() })

  // Nothing is mended.
  claim if result is some(game) {
    game.name == name
      and game.rules == rules
      and game.otherwise == otherwise
      and game.whole == whole
  }

  if whole.is_zero() or not adds_up(otherwise, whole) { return none }
  if not rules.all(rule => adds_up(rule.outcomes, whole)) { return none }
  Game { name, description, rules, otherwise, whole }
}

fn adds_up(outcomes: [Outcome], whole: Nat) -> Bool {
  claim result == (weight_of(outcomes) == whole.value())

  var total = Nat.zero()
  for at, outcome in outcomes {
    invariant total.value() == weight_of(outcomes[..at])

    total = total.add(outcome.weight)
  }

  total.compare(whole) == 0
}

// The outcomes that a game offers to a player.
pub spec fn odds(game: Game, fortune: Int, last: LastResult) -> [Outcome] {
  // They're those of the first rule that fits, and `otherwise` is used only if none does.
  claim every at, rule in game.rules {
    if fits(rule, fortune, last)
        and every earlier in 0..at { not fits(game.rules[earlier], fortune, last) } {
      result == rule.outcomes
    }
  }

  claim if every rule in game.rules { not fits(rule, fortune, last) } { result == game.otherwise }

  for rule in game.rules {
    if fits(rule, fortune, last) { return rule.outcomes }
  }

  game.otherwise
}

// Returns the outcomes of the first rule that applies.
pub fn Game.outcomes(self, state: State) -> [Outcome] {
  claim result == odds(self, state.fortune, state.last)
  claim weight_of(result) == @whole.value()

  match @rules.find_where(rule => rule.applies(state)) {
    some(at) => @rules[at].outcomes
    none => @otherwise
  }
}

// Returns the position of the rule that gives the outcomes. `otherwise` comes after the others.
pub fn Game.rule_for(self, state: State) -> Size {
  @rules.find_where(rule => rule.applies(state)) else @rules.size
}

pub fn Game.outcomes_of(self, rule: Size) -> [Outcome] {
  if rule == @rules.size { @otherwise } else { @rules[rule].outcomes }
}

pub spec fn winnings_of(outcomes: [Outcome]) -> Int {
  outcomes.sum(outcome => outcome.weight.value() * outcome.change)
}

// Returns the average winnings of these outcomes, times their game's `whole`.
pub fn weighted_winnings(outcomes: [Outcome]) -> Integer {
  claim result.value() == winnings_of(outcomes)

  var total = Integer.from_int(0)
  for outcome in outcomes {
    total = total.add(outcome.weight.to_integer().mul_int(outcome.change))
  }

  total
}
