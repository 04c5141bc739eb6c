// One sample player, whose luck comes from a seed.
import big { Nat }
import random
import ./distribution { leads }
import ./games { Game, Outcome, State, odds, weight_of }

pub type Player { pub readonly state: State, luck: random.Rng }

pub fn Player.new(fortune: Int, seed: Int) -> Player {
  Player { state: State { fortune, last: :neither }, luck: random.new(seed) }
}

// Whether the game gives this move a chance above zero.
pub spec fn is_possible_move(game: Game, from: State, to: State) -> Bool {
  any outcome in odds(game, from.fortune, from.last) {
    outcome.weight.value() > 0 and leads(outcome, from, to)
  }
}

pub fn Player.play(edit self, game: Game) {
  claim is_possible_move(game, old @state, @state)

  outcomes = game.outcomes(@state)
  ticket = draw_below(edit @luck, game.whole)
  @state = @state.after(outcomes[holder_of(ticket, outcomes)].change)
}

// Each outcome holds as many tickets as its weight. Returns the position of the one with `ticket`.
fn holder_of(ticket: Nat, outcomes: [Outcome]) -> Size {
  proved require ticket.value() < weight_of(outcomes)
  claim result < outcomes.size
  claim 0 <= ticket.value() - weight_of(outcomes[..result]) < outcomes[result].weight.value()

  var left = ticket
  for at, outcome in outcomes {
    invariant left.value() == ticket.value() - weight_of(outcomes[..at])

    left = left.checked_sub(outcome.weight) else return at
  }

  panic("some outcome holds every ticket")
}

// Every number is equally likely, since a draw that's too large is thrown away.
fn draw_below(edit luck: random.Rng, limit: Nat) -> Nat {
  proved require limit.value() > 0
  claim result.value() < limit.value()

  bits = limit.bit_length()
  loop {
    drawn = Nat.from_bytes(luck.bytes(bits.ceil_div(8))).low_bits(bits)
    if drawn.compare(limit) < 0 { return drawn }
  }
}
