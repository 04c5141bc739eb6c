// Playing an order forever is a walk among a few spots, since all that matters is the place in the
// order, the fortune's remainder and the last result.
import big { Integer }
import parallel
import ./fraction { Fraction }
import ./games { Game, LastResult, State, weighted_winnings }
import ./lessons { Lesson }
import ./orders { Order }
import ./remainders { Modulus }
import ./walks { Node, Walk }

// The state's fortune is only a remainder.
data Spot { place: Size, state: State }

pub data Circuit { lesson: Lesson, order: Order, modulus: Modulus } where order.size > 0

fn Circuit.game(self, place: Size) -> read Game { orders.next_game(@lesson.games, @order, place) }

// Spots are numbered by place, then by remainder and then by last result.
fn Circuit.number(self, place: Size, state: State) -> Size {
  (place % @order.size * @modulus + state.fortune.floor_mod(@modulus)) * 3 + Int(state.last)
}

fn Circuit.spots(self) -> List<Spot> {
  var spots = List<Spot>()
  for place in 0..@order.size {
    for fortune in 0..@modulus {
      for last in LastResult.all { spots.push(Spot { place, state: State { fortune, last } }) }
    }
  }

  spots
}

// Last results that lead to the same rule have the same future. Sending them all to one spot makes
// the walk much quicker to work out.
fn Circuit.stand_in(self, place: Size, state: State) -> Size {
  game = @game(place)
  rule = game.rule_for(state)
  last = LastResult.all.first_where(last => game.rule_for(State { ..state, last }) == rule)
  @number(place, State { ..state, last: last else panic("the state's own result fits") })
}

fn Circuit.walk(self) -> Walk {
  Walk.new(@spots().map(spot => {
    moves = @game(spot.place).outcomes(spot.state).map(outcome => {
      (@stand_in(spot.place + 1, spot.state.after(outcome.change)), copy outcome.weight)
    })

    Node.new(@number(spot.place, spot.state), moves)
  }))
}

fn Circuit.start(self, place: Size) -> Size {
  @number(place, State { fortune: @lesson.start, last: :neither })
}

// Returns the long-run gain of each rotation of the order, by the place that it begins from.
pub fn Circuit.gains(self) -> List<Fraction> {
  winnings = @spots().map(spot => weighted_winnings(@game(spot.place).outcomes(spot.state)))
  gains = @walk().averages(winnings)
  List.filled_by(@order.size, place => gains.at(@start(place)))
}

// `game` and `rule` are positions, and `part` is the long-run share of turns that use the rule.
pub data Share { game: Size, rule: Size, part: Fraction }

// Returns a share for every rule of the order's games, in the file's sequence.
pub fn Circuit.shares(self) -> List<Share> {
  var rules = List<(Size, Size)>()
  for at, game in @lesson.games {
    if not @order.has(at) { continue }
    for rule in 0..=game.rules.size { rules.push((at, rule)) }
  }

  (walk, spots) = (@walk(), @spots())
  parallel.map(rules, ((at, rule)) => {
    game = @lesson.games[at]
    uses = spots.map(spot => {
      is_used = @order[spot.place] == at and game.rule_for(spot.state) == rule
      if is_used { game.whole.to_integer() } else { Integer.from_int(0) }
    })

    Share { game: at, rule, part: walk.averages(uses).at(@start(0)) }
  })
}
