// Plays one order turn by turn, keeping the distribution and the sample player in step. All that's
// printed or drawn of a turn comes from here.
import ./distribution { Distribution, inflow, weight_at }
import ./fraction { Fraction }
import ./games { Game, LastResult, State, max_turns }
import ./lessons { Lesson }
import ./merging { merges }
import ./orders { Order, is_order }
import ./paths { game_for, is_average, is_table, paths_after }
import ./player { Player, is_given_move, is_possible_move }
import ./tosses { Tosses }

pub type Session {
  pub readonly lesson: Lesson,
  pub readonly order: Order,
  pub readonly turns_played: Size,
  pub readonly distribution: Distribution,
  pub readonly player: Player,
  pub readonly given: List<LastResult>,
}
  claim is_order(@order, @lesson.games.size)
  claim merges(@distribution.weights, paths_after(@lesson, @order, @turns_played))
  // The player is never anywhere that the distribution calls impossible.
  claim weight_at(@distribution.weights, @player.state) > 0

pub fn Session.new(take lesson: Lesson, take order: Order, tosses: Tosses) -> Session {
  require order.size > 0, order.all(game => game < lesson.games.size)
  claim result.lesson == lesson and result.order == order and result.turns_played == 0
  claim result.player.state.fortune == lesson.start and result.player.state.last == :neither
  claim result.given == tosses.given

  distribution = Distribution.certain(lesson.start)
  player = Player.new(lesson.start, tosses.seed)
  Session { lesson, order, turns_played: 0, distribution, player, given: tosses.given }
}

pub fn Session.next_game(self) -> read Game {
  claim result == game_for(@lesson, @order, @turns_played + 1)

  orders.next_game(@lesson.games, @order, @turns_played)
}

pub fn Session.play(edit self) {
  require @turns_played < max_turns
  claim @lesson == old @lesson and @order == old @order and @turns_played == old @turns_played + 1
  claim is_possible_move(game_for(@lesson, @order, @turns_played), old @player.state, @player.state)
  claim @given == old @given
  claim if @given.get(old @turns_played) is some(given) {
    is_given_move(game_for(@lesson, @order, @turns_played), old @player.state, @player.state, given)
  }

  game = orders.next_game(@lesson.games, @order, @turns_played)
  proof merging.flows_like_paths(
    @distribution.weights,
    paths_after(@lesson, @order, @turns_played),
    game,
  )
  spec (before, from) = (@distribution, @player.state)
  @distribution = @distribution.after(game)
  match @given.get(@turns_played) {
    some(given) => @player.follow(game, given)
    none => @player.play(game)
  }

  proof possible_moves_receive_flow(before, game, from, @player.state)
  @turns_played += 1
}

pub fn Session.fortunes(self) -> List<(Int, Fraction)> {
  claim is_table(result, paths_after(@lesson, @order, @turns_played))
  claim result.any(((fortune, _)) => fortune == @player.state.fortune)

  proof merging.averages_like_paths(
    @distribution.weights,
    paths_after(@lesson, @order, @turns_played),
  )
  proof merging.holds_fortunes_like_paths(
    @distribution.weights,
    paths_after(@lesson, @order, @turns_played),
  )
  @distribution.fortunes()
}

pub fn Session.expected_fortune(self) -> Fraction {
  claim is_average(result, paths_after(@lesson, @order, @turns_played))

  proof merging.averages_like_paths(
    @distribution.weights,
    paths_after(@lesson, @order, @turns_played),
  )
  @distribution.expected_fortune()
}

proof fn possible_moves_receive_flow(before: Distribution, game: Game, from: State, to: State) {
  require weight_at(before.weights, from) > 0, is_possible_move(game, from, to)
  claim inflow(before.weights.entry_list(), game, to) > 0
}
