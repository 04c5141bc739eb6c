// The long run can be worked out exactly when all that the games see of a fortune is its remainder.
import ./games { Game }

pub const max_modulus = 60

pub type Modulus = Int where 1 <= it <= max_modulus

pub type Refusal = compares(game: Text) | too_many_remainders

// Returns the least common multiple of the games' `mod` numbers.
pub fn modulus(games: [Game]) -> Modulus {
  if games.first_where(game => compares_fortune(game)) is some(game) {
    fail Refusal.compares(game.name)
  }

  var common: Modulus = 1
  for condition in games.flat_map(game => game.rules).flat_map(rule => rule.conditions) {
    :remainder(divisor, _) = condition else continue
    common =
      Modulus.of(common / common.gcd(divisor) * divisor) else fail Refusal.too_many_remainders
  }

  common
}

fn compares_fortune(game: Game) -> Bool {
  game.rules.any(rule => {
    rule.conditions.any(condition => condition is :below(_) | :exactly(_) | :above(_))
  })
}
