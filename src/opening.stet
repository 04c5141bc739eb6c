// The only place where the duck's given turns are played. A session shows the moves made here, so
// it has no way to meet a result that can't happen.
import ./games { LastResult }
import ./lessons { Lesson }
import ./orders { Order, is_order }
import ./paths { game_for }
import ./player { Player, is_given_move, is_possible_move }
import ./tosses { Tosses, Unusable }

// How an order begins. `players` has its duck at the start, and after each given turn.
pub type Opening {
  pub readonly lesson: Lesson,
  pub readonly order: Order,
  pub readonly given: List<LastResult>,
  pub readonly players: List<Player>,
}
  claim is_order(@order, @lesson.games.size) and @players.size == @given.size + 1
  claim @players[0].state.fortune == @lesson.start and @players[0].state.last == :neither
  claim every turn in 1..=@given.size {
    acts_out(@lesson, @order, turn, @players[turn - 1], @players[turn], @given[turn - 1])
  }

// Whether the move has a chance in that turn's game, and is the one for the given result.
pub spec fn acts_out(
  lesson: Lesson,
  order: Order,
  turn: Int,
  from: Player,
  to: Player,
  given: LastResult,
) -> Bool {
  require is_order(order, lesson.games.size), turn >= 1

  game = game_for(lesson, order, turn)
  is_possible_move(game, from.state, to.state) and is_given_move(game, from.state, to.state, given)
}

// Fails if this order's duck would have to make a move that has no chance.
pub fn Opening.new(take lesson: Lesson, take order: Order, tosses: Tosses) -> Opening {
  require order.size > 0, order.all(game => game < lesson.games.size)
  claim if succeeds {
    result.lesson == lesson and result.order == order and result.given == tosses.given
  }

  var players: List<Player> = [Player.new(lesson.start, tosses.seed)]
  for played, given in tosses.given {
    (game, player) = (orders.next_game(lesson.games, order, played), players[played])
    next = player.following(game, given) else {
      move = "{verb(given)} on turn {played + 1} of order {orders.name(lesson.games, order)}"
      cause = "game {game.name} gives that no chance at fortune {player.state.fortune}"
      fail Unusable { reason: "the duck would have to {move}, and {cause}" }
    }

    players.push(next)
  }

  Opening { lesson, order, given: tosses.given, players }
}

table verb(given: LastResult) -> Str {
  :won     => "win"
  :lost    => "lose"
  :neither => "stay"
}
