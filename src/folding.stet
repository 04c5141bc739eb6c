// Why games that see only a fortune's remainder can be played on the remainders alone, with the
// rest of each fortune set aside.
import ./distribution { Distribution, all_taken, excess, folded_inflow, folded_toward, taken_by }
import ./games { Game, Outcome, State, odds, weight_of }
import ./merging { merges, same_sums }
import ./paths { Path, one_turn_later, result_of, total_weight, weight_ending }
import ./remainders { Modulus, go_by }

// The same paths, with only the remainders of their fortunes.
pub spec fn folded(paths: [Path], modulus: Modulus) -> [Path] {
  paths.map(path => Path { ..path, fortune: path.fortune.floor_mod(modulus) })
}

// What folding takes off the paths' weighted fortunes.
pub spec fn total_excess(paths: [Path], modulus: Modulus) -> Int {
  paths.sum(path => path.weight * excess(path.fortune, modulus))
}

proof fn folds_early_or_late(fortune: Int, change: Int, modulus: Modulus) {
  claim (fortune + change).floor_mod(modulus)
    == (fortune.floor_mod(modulus) + change).floor_mod(modulus)
}

proof fn outcomes_fold(path: Path, outcomes: [Outcome], modulus: Modulus, target: State) {
  spec next = outcomes.map(outcome => Path {
    fortune: path.fortune + outcome.change,
    last: result_of(outcome.change),
    weight: path.weight * outcome.weight.value(),
  })

  spec left = path.fortune.floor_mod(modulus)
  claim weight_ending(folded(next, modulus), target.fortune, target.last)
    == path.weight * folded_toward(outcomes, left, modulus, target)
  claim total_excess(next, modulus)
    == path.weight
      * (weight_of(outcomes) * excess(path.fortune, modulus) + taken_by(outcomes, left, modulus))

  if outcomes.last() is some(outcome) {
    outcomes_fold(path, outcomes[..outcomes.size - 1], modulus, target)
    folds_early_or_late(path.fortune, outcome.change, modulus)
    prove excess(path.fortune + outcome.change, modulus)
      == excess(path.fortune, modulus) + excess(left + outcome.change, modulus)
    (rest, weight) = (outcomes[..outcomes.size - 1], outcome.weight.value())
    prove total_excess(next, modulus)
      == total_excess(next[..next.size - 1], modulus)
        + path.weight * weight * excess(path.fortune + outcome.change, modulus)
    prove weight_of(outcomes) == weight_of(rest) + weight
    prove taken_by(outcomes, left, modulus)
      == taken_by(rest, left, modulus) + weight * excess(left + outcome.change, modulus)
  }
}

proof fn paths_fold(paths: [Path], games: [Game], game: Game, modulus: Modulus, target: State) {
  require go_by(games, modulus), games.has(game)
  claim weight_ending(folded(one_turn_later(paths, game), modulus), target.fortune, target.last)
    == folded(paths, modulus).sum(path => {
      path.weight
        * folded_toward(odds(game, path.fortune, path.last), path.fortune, modulus, target)
    })

  claim total_excess(one_turn_later(paths, game), modulus)
    == game.whole.value() * total_excess(paths, modulus) + folded(paths, modulus).sum(path => {
      path.weight * taken_by(odds(game, path.fortune, path.last), path.fortune, modulus)
    })

  if paths.last() is some(path) {
    paths_fold(paths[..paths.size - 1], games, game, modulus, target)
    remainders.remainder_decides(games, modulus, game, path.fortune, path.last)
    prove weight_of(odds(game, path.fortune, path.last)) == game.whole.value()
    outcomes_fold(path, odds(game, path.fortune, path.last), modulus, target)
  }
}

// A turn has the same effect, whether the paths are folded before it or after.
pub proof fn flows_like_paths(
  before: Distribution,
  paths: [Path],
  games: [Game],
  game: Game,
  modulus: Modulus,
) {
  require merges(before, folded(paths, modulus)), go_by(games, modulus), games.has(game)

  spec (entries, later) = (before.weights.entry_list(), one_turn_later(paths, game))
  claim every target: State {
    folded_inflow(entries, game, modulus, target)
      == weight_ending(folded(later, modulus), target.fortune, target.last)
  } by {
    paths_fold(paths, games, game, modulus, target)
    same_sums(before, folded(paths, modulus), (fortune, last) => {
      folded_toward(odds(game, fortune, last), fortune, modulus, target)
    })
  }

  claim total_excess(later, modulus)
      == game.whole.value() * total_excess(paths, modulus) + all_taken(entries, game, modulus) by {
    paths_fold(paths, games, game, modulus, State { fortune: 0, last: :neither })
    same_sums(before, folded(paths, modulus), (fortune, last) => {
      taken_by(odds(game, fortune, last), fortune, modulus)
    })
  }
}

pub proof fn loses_only_the_excess(paths: [Path], modulus: Modulus) {
  claim total_weight(folded(paths, modulus)) == total_weight(paths)
  claim folded(paths, modulus).sum(path => path.weight * path.fortune)
      + total_excess(paths, modulus)
    == paths.sum(path => path.weight * path.fortune)

  if paths.size > 0 { loses_only_the_excess(paths[..paths.size - 1], modulus) }
}
