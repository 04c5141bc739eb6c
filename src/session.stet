// Plays one order turn by turn, keeping the distribution and the sample player in step.
import ./distribution { Distribution, weight_at }
import ./games { Game }
import ./player { Player }

pub type Session { pub readonly distribution: Distribution, pub readonly player: Player }
  // The player is never anywhere that the distribution calls impossible.
  claim weight_at(@distribution.weights, @player.state) > 0

pub fn Session.new(start: Int, seed: Int) -> Session {
  Session { distribution: Distribution.certain(start), player: Player.new(start, seed) }
}

pub fn Session.play(edit self, game: Game) {
  @distribution = @distribution.after(game)
  @player.play(game)
}
