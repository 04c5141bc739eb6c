// One sample player, whose luck comes from a seed, unless a turn's result is given.
import big { Nat }
import random
import ./distribution { leads }
import ./games { Amount, Game, LastResult, Outcome, State, odds, weight_of }
import ./paths { result_of }

pub type Player { pub readonly state: State, luck: random.Rng }

pub fn Player.new(fortune: Int, seed: Int) -> Player {
  Player { state: State { fortune, last: :neither }, luck: random.new(seed) }
}

// Whether the game gives this move a chance above zero.
pub spec fn is_possible_move(game: Game, from: State, to: State) -> Bool {
  any outcome in odds(game, from.fortune, from.last) {
    outcome.weight.value() > 0 and leads(outcome, from, to)
  }
}

pub fn Player.play(edit self, game: Game) {
  claim is_possible_move(game, old @state, @state)

  outcomes = game.outcomes(@state)
  ticket = draw_below(edit @luck, game.whole)
  @state = @state.after(outcomes[holder_of(ticket, outcomes)].change)
}

// Whether the move has the given result, and no outcome that could give it is for a smaller amount.
pub spec fn is_given_move(game: Game, from: State, to: State, given: LastResult) -> Bool {
  result_of(to.fortune - from.fortune) == given
    and every outcome in odds(game, from.fortune, from.last) {
      if can_give(outcome, given) { (to.fortune - from.fortune).abs() <= outcome.change.abs() }
    }
}

pub spec fn can_give(outcome: Outcome, given: LastResult) -> Bool {
  outcome.weight.value() > 0 and result_of(outcome.change) == given
}

// Returns the player after a turn whose result is given, or none if that result has no chance. It
// uses up no luck.
pub fn Player.following(self, game: Game, given: LastResult) -> Player? {
  claim (result is not none)
    == any outcome in odds(game, @state.fortune, @state.last) { can_give(outcome, given) }
  claim if result is some(next) { is_possible_move(game, @state, next.state) }
  claim if result is some(next) { is_given_move(game, @state, next.state, given) }

  change = try smallest_change(game.outcomes(@state), given)
  Player { ..self, state: @state.after(change) }
}

// Returns none if the result can't happen. An outcome with no chance isn't a prize or a loss.
fn smallest_change(outcomes: [Outcome], given: LastResult) -> Amount? {
  fitting = outcomes.filter(outcome => {
    not outcome.weight.is_zero() and games.last_result(outcome.change) == given
  })

  fitting.min_by(outcome => outcome.change.abs())?.change
}

// Each outcome holds as many tickets as its weight. Returns the position of the one with `ticket`.
fn holder_of(ticket: Nat, outcomes: [Outcome]) -> Size {
  proved require ticket.value() < weight_of(outcomes)
  claim result < outcomes.size
  claim 0 <= ticket.value() - weight_of(outcomes[..result]) < outcomes[result].weight.value()

  var left = ticket
  for at, outcome in outcomes {
    invariant left.value() == ticket.value() - weight_of(outcomes[..at])

    left = left.checked_sub(outcome.weight) else return at
  }

  panic("some outcome holds every ticket")
}

// Every number is equally likely, since a draw that's too large is thrown away.
fn draw_below(edit luck: random.Rng, limit: Nat) -> Nat {
  proved require limit.value() > 0
  claim result.value() < limit.value()

  bits = limit.bit_length()
  loop {
    drawn = Nat.from_bytes(luck.bytes(bits.ceil_div(8))).low_bits(bits)
    if drawn.compare(limit) < 0 { return drawn }
  }
}
