// Finds whether all that the games see of a fortune is its remainder, and by what modulus. If so,
// the quick search can judge their orders, and their long run can be worked out exactly.
import ./games { Condition, Game, LastResult, fits, is_met, odds }

pub const max_modulus = 60

pub type Modulus = Int where 1 <= it <= max_modulus

pub type Refusal = compares(game: Text) | too_many_remainders

// Returns the least common multiple of the games' `mod` numbers.
pub fn modulus(games: [Game]) -> Modulus {
  claim if succeeds { go_by(games, result) }
  claim if fails {
    every other in 1..=max_modulus { not go_by(games, other) }
  }

  if games.first_where(game => compares_fortune(game)) is some(game) {
    fail Refusal.compares(game.name)
  }

  for common in 1..=max_modulus {
    if games.all(game => goes_by(game, common)) { return common }
  }

  fail Refusal.too_many_remainders
}

fn compares_fortune(game: Game) -> Bool {
  game.rules.any(rule => {
    rule.conditions.any(condition => condition is :below(_) | :exactly(_) | :above(_))
  })
}

fn goes_by(game: Game, common: Modulus) -> Bool {
  game.rules.all(rule => rule.conditions.all(condition => repeats_every(condition, common)))
}

fn repeats_every(condition: Condition, common: Modulus) -> Bool {
  match condition {
    :remainder(divisor, _) => common % divisor == 0
    :last(_) => true
    :below(_) | :exactly(_) | :above(_) => false
  }
}

// Whether the games see no more of a fortune than its remainder by `common`.
pub spec fn go_by(games: [Game], common: Modulus) -> Bool {
  every game in games { goes_by(game, common) }
}

pub proof fn remainder_decides(
  games: [Game],
  common: Modulus,
  game: Game,
  fortune: Int,
  last: LastResult,
) {
  require go_by(games, common), games.has(game)
  claim odds(game, fortune, last) == odds(game, fortune.floor_mod(common), last)

  prove every rule in game.rules {
    fits(rule, fortune, last) == fits(rule, fortune.floor_mod(common), last)
  }
}
