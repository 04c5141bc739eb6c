// Plays one order turn by turn, keeping the distribution and the sample player in step. All that's
// printed or drawn of a turn comes from here.
import ./distribution { Distribution, inflow, weight_at }
import ./fraction { Fraction }
import ./games { Game, State, max_turns }
import ./merging { merges }
import ./opening { Opening }
import ./orders
import ./paths { Path, game_for, is_average, is_table, paths_after }
import ./player { Player, is_given_move, is_possible_move }

pub type Session {
  pub readonly opening: Opening,
  pub readonly turns_played: Size,
  pub readonly distribution: Distribution,
  pub readonly player: Player,
}
  claim merges(@distribution.weights, paths_after(@opening.lesson, @opening.order, @turns_played))
  // The player keeps to the opening for as long as that lasts.
  claim if @opening.players.get(@turns_played) is some(played) { @player.state == played.state }
  // The player is never anywhere that the distribution calls impossible.
  claim weight_at(@distribution.weights, @player.state) > 0

pub spec fn Session.paths(self) -> [Path] {
  paths_after(@opening.lesson, @opening.order, @turns_played)
}

pub fn Session.new(take opening: Opening) -> Session {
  claim identical(result.opening, opening) and result.turns_played == 0
  claim result.player.state.fortune == opening.lesson.start and result.player.state.last == :neither

  distribution = Distribution.certain(opening.lesson.start)
  player = copy opening.players[0]
  Session { opening, turns_played: 0, distribution, player }
}

pub fn Session.next_game(self) -> read Game {
  claim result == game_for(@opening.lesson, @opening.order, @turns_played + 1)

  orders.next_game(@opening.lesson.games, @opening.order, @turns_played)
}

pub fn Session.play(edit self) {
  require @turns_played < max_turns
  claim identical(@opening, old @opening) and @turns_played == old @turns_played + 1

  spec played = game_for((old @opening).lesson, (old @opening).order, old @turns_played + 1)
  claim is_possible_move(played, old @player.state, @player.state)
  claim if @opening.given.get(old @turns_played) is some(given) {
    is_given_move(played, old @player.state, @player.state, given)
  }

  game = orders.next_game(@opening.lesson.games, @opening.order, @turns_played)
  proof merging.flows_like_paths(@distribution.weights, @paths(), game)
  spec (before, from) = (@distribution, @player.state)
  @distribution = @distribution.after(game)
  match @opening.players.get(@turns_played + 1) {
    some(next) => @player = next
    none => @player.play(game)
  }

  proof possible_moves_receive_flow(before, game, from, @player.state)
  @turns_played += 1
}

pub fn Session.fortunes(self) -> List<(Int, Fraction)> {
  claim is_table(result, @paths())
  claim result.any(((fortune, _)) => fortune == @player.state.fortune)

  proof merging.averages_like_paths(@distribution.weights, @paths())
  proof merging.holds_fortunes_like_paths(@distribution.weights, @paths())
  @distribution.fortunes()
}

pub fn Session.expected_fortune(self) -> Fraction {
  claim is_average(result, @paths())

  proof merging.averages_like_paths(@distribution.weights, @paths())
  @distribution.expected_fortune()
}

proof fn possible_moves_receive_flow(before: Distribution, game: Game, from: State, to: State) {
  require weight_at(before.weights, from) > 0, is_possible_move(game, from, to)
  claim inflow(before.weights.entry_list(), game, to) > 0
}
