// Which orders get a tank, and why. The report's turns and shares are for the same orders.
import ./leaders { LongRun }
import ./orders { Order }
import ./search { Search }

// An order has only the first of these that fits. So `best` and `leader` always mix games, and a
// `leader` has overtaken the best order.
pub type Role = alone(game: Size) | best | leader

// The orders are in the sequence in which they're shown.
pub data Lineup { roles: Map<Order, Role> }

pub fn Lineup.new(found: Search, long_run: LongRun?) -> Lineup {
  claim every order: Order {
    result.roles.get(order) == role_earned(order, found, long_run)
  }

  var roles = Map<Order, Role>()
  for trial in found.alone() { roles[trial.order] = :alone(trial.order[0]) }
  _ = roles.get_or_insert(found.best.order, :best)
  if long_run is some(known) { _ = roles.get_or_insert(known.leader, :leader) }
  Lineup { roles }
}

pub fn Lineup.orders(self) -> List<Order> { @roles.keys() }

pub fn Lineup.role(self, order: Order) -> Role {
  @roles.get(order) else panic("only an order in the lineup is drawn")
}

// This is none for an order that gets no tank.
pub spec fn role_earned(order: Order, found: Search, long_run: LongRun?) -> Role? {
  if order.size == 1 and found.trials.any(trial => trial.order == order) { return :alone(order[0]) }
  if order == found.best.order { return :best }
  if long_run is some(known) and order == known.leader { :leader } else { none }
}
