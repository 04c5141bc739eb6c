// Repeating orders of a lesson's games, such as ABB.
import ./games { Game }

// The positions of the games, in the order that they're played before it starts again.
pub type Order = List<Size>

// Returns the game that's played once `turns_played` turns are over.
pub fn next_game(games: [Game], order: Order, turns_played: Size) -> read Game {
  require order.size > 0

  games[order[turns_played % order.size]]
}

pub fn name(games: [Game], order: Order) -> Text { order.map(game => games[game].name).join("") }

// Whether the order is a shorter one over again, as ABAB is.
pub fn is_repetition(order: Order) -> Bool {
  for period in 1..order.size {
    if order.size % period == 0 and order[period..] == order[..order.size - period] { return true }
  }

  false
}

// Returns the first `length` games that are played if the order begins at this place.
pub fn played_from(order: Order, place: Size, length: Size) -> Order {
  require order.size > 0

  List.filled_by(length, turn => order[(place + turn) % order.size])
}

// Whether one order is the other begun at some place, as BBA is ABB.
pub fn is_rotation(order: Order, other: Order) -> Bool {
  for place in 0..other.size {
    if order == played_from(other, place, other.size) { return true }
  }

  false
}

// Whether the order sorts before all its other rotations. Every order is a rotation of just one
// such order, or a repetition of that.
pub fn is_first_rotation(order: Order) -> Bool {
  for place in 1..order.size {
    if played_from(order, place, order.size) <= order { return false }
  }

  true
}

pub spec fn is_order(order: [Size], game_count: Int) -> Bool {
  order.size > 0 and every game in order { game < game_count }
}

// Returns every order of 1 to `max_length` games. Shorter ones come first, and those of one length
// are sorted by their games' positions.
pub fn up_to(max_length: Size, game_count: Size) -> List<Order> {
  claim every order: Order {
    result.has(order) == (is_order(order, game_count) and order.size <= max_length)
  }

  claim every later in 0..result.size {
    every earlier in 0..later { result[earlier].size <= result[later].size }
  }

  var all = List<Order>(), longest: List<Order> = [[]]
  for length in 0..max_length {
    invariant every order: Order {
      longest.has(order) == (order.size == length and every game in order { game < game_count })
    }

    longest = one_longer(longest, game_count)
    all.extend(longest)
  }

  all
}

fn one_longer(orders: [Order], game_count: Size) -> List<Order> {
  claim every order: Order { result.has(order) == extends(order, orders, game_count) }

  var longer = List<Order>()
  for at, shorter in orders {
    for game in 0..game_count {
      invariant every order: Order {
        longer.has(order)
          == (extends(order, orders[..at], game_count) or extends(order, [shorter], game))
      }

      longer.push(shorter + [game])
    }
  }

  longer
}

// Whether the order is one of `shorter`, followed by one more game.
spec fn extends(order: [Size], shorter: [Order], game_count: Int) -> Bool {
  order.size > 0 and order[order.size - 1] < game_count and shorter.has(order[..order.size - 1])
}
