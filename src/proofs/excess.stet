// Why a turn can be played on the remainders alone, with each fortune's excess added up apart.
part of quick_search

// All of a fortune but its remainder.
spec fn excess_of(fortune: Int, modulus: Modulus) -> Int { fortune - fortune.floor_mod(modulus) }

// The same paths, with only the remainders of their fortunes.
spec fn remainders_of(paths: [Path], modulus: Modulus) -> [Path] {
  paths.map(path => Path { ..path, fortune: path.fortune.floor_mod(modulus) })
}

// The paths' weighted excess.
spec fn paths_excess(paths: [Path], modulus: Modulus) -> Int {
  paths.sum(path => path.weight * excess_of(path.fortune, modulus))
}

spec fn remainder_inflow(
  entries: [MapEntry<State, Nat>],
  game: Game,
  modulus: Modulus,
  target: State,
) -> Int {
  entries.sum(entry => {
    entry.value.value()
      * weight_to_remainder(game.outcomes(entry.key), entry.key.fortune, modulus, target)
  })
}

// The weight of the outcomes that take this fortune to the target's remainder and last result.
spec fn weight_to_remainder(
  outcomes: [Outcome],
  fortune: Int,
  modulus: Modulus,
  target: State,
) -> Int {
  outcomes.sum(outcome => {
    if target.fortune == (fortune + outcome.change).floor_mod(modulus)
        and target.last == last_result(outcome.change) {
      outcome.weight.value()
    } else {
      0
    }
  })
}

// The weighted excess that a turn adds, from these remainders.
spec fn turn_excess(entries: [MapEntry<State, Nat>], game: Game, modulus: Modulus) -> Int {
  entries.sum(entry => {
    entry.value.value() * outcomes_excess(game.outcomes(entry.key), entry.key.fortune, modulus)
  })
}

// The weighted excess that these outcomes lead to. It's opaque because the proof of
// `merging.same_sums` gets lost in its products.
spec fn outcomes_excess(outcomes: [Outcome], fortune: Int, modulus: Modulus) -> Int {
  opaque

  outcomes.sum(outcome => outcome.weight.value() * excess_of(fortune + outcome.change, modulus))
}

proof fn same_remainder_after(fortune: Int, change: Int, modulus: Modulus) {
  claim (fortune + change).floor_mod(modulus)
    == (fortune.floor_mod(modulus) + change).floor_mod(modulus)
}

proof fn outcomes_go_by_remainder(
  path: Path,
  outcomes: [Outcome],
  modulus: Modulus,
  target: State,
) {
  spec next = outcomes.map(outcome => Path {
    fortune: path.fortune + outcome.change,
    last: result_of(outcome.change),
    weight: path.weight * outcome.weight.value(),
  })

  spec remainder = path.fortune.floor_mod(modulus)
  claim weight_ending(remainders_of(next, modulus), target.fortune, target.last)
    == path.weight * weight_to_remainder(outcomes, remainder, modulus, target)
  claim paths_excess(next, modulus)
    == path.weight * (
      weight_of(outcomes) * excess_of(path.fortune, modulus)
        + outcomes_excess(outcomes, remainder, modulus)
    )

  if outcomes.last() is some(outcome) {
    outcomes_go_by_remainder(path, outcomes[..outcomes.size - 1], modulus, target)
    same_remainder_after(path.fortune, outcome.change, modulus)
    prove excess_of(path.fortune + outcome.change, modulus)
      == excess_of(path.fortune, modulus) + excess_of(remainder + outcome.change, modulus)
    (rest, weight) = (outcomes[..outcomes.size - 1], outcome.weight.value())
    prove paths_excess(next, modulus)
      == paths_excess(next[..next.size - 1], modulus)
        + path.weight * weight * excess_of(path.fortune + outcome.change, modulus)
    prove weight_of(outcomes) == weight_of(rest) + weight
    prove outcomes_excess(outcomes, remainder, modulus)
      == outcomes_excess(rest, remainder, modulus)
        + weight * excess_of(remainder + outcome.change, modulus)
  }
}

proof fn paths_go_by_remainder(
  paths: [Path],
  games: [Game],
  game: Game,
  modulus: Modulus,
  target: State,
) {
  require go_by(games, modulus), games.has(game)
  claim weight_ending(
    remainders_of(one_turn_later(paths, game), modulus),
    target.fortune,
    target.last,
  )
    == remainders_of(paths, modulus).sum(path => {
      path.weight
        * weight_to_remainder(odds(game, path.fortune, path.last), path.fortune, modulus, target)
    })

  claim paths_excess(one_turn_later(paths, game), modulus)
    == game.whole.value() * paths_excess(paths, modulus)
      + remainders_of(paths, modulus).sum(path => {
        path.weight * outcomes_excess(odds(game, path.fortune, path.last), path.fortune, modulus)
      })

  if paths.last() is some(path) {
    paths_go_by_remainder(paths[..paths.size - 1], games, game, modulus, target)
    remainders.remainder_decides(games, modulus, game, path.fortune, path.last)
    prove weight_of(odds(game, path.fortune, path.last)) == game.whole.value()
    outcomes_go_by_remainder(path, odds(game, path.fortune, path.last), modulus, target)
  }
}

// A turn has the same effect, whether the remainders are taken before it or after.
proof fn remainders_flow_like_paths(
  before: Map<State, Nat>,
  paths: [Path],
  games: [Game],
  game: Game,
  modulus: Modulus,
) {
  require merges(before, remainders_of(paths, modulus)), go_by(games, modulus), games.has(game)

  spec (entries, later) = (before.entry_list(), one_turn_later(paths, game))
  claim every target: State {
    remainder_inflow(entries, game, modulus, target)
      == weight_ending(remainders_of(later, modulus), target.fortune, target.last)
  } by {
    paths_go_by_remainder(paths, games, game, modulus, target)
    same_sums(before, remainders_of(paths, modulus), (fortune, last) => {
      weight_to_remainder(odds(game, fortune, last), fortune, modulus, target)
    })
  }

  claim paths_excess(later, modulus)
      == game.whole.value() * paths_excess(paths, modulus)
        + turn_excess(entries, game, modulus) by {
    // The lemma says the same of the excess for any target.
    paths_go_by_remainder(paths, games, game, modulus, State { fortune: 0, last: :neither })
    same_sums(before, remainders_of(paths, modulus), (fortune, last) => {
      outcomes_excess(odds(game, fortune, last), fortune, modulus)
    })
  }
}

proof fn remainders_lack_only_the_excess(paths: [Path], modulus: Modulus) {
  claim total_weight(remainders_of(paths, modulus)) == total_weight(paths)
  claim remainders_of(paths, modulus).sum(path => path.weight * path.fortune)
      + paths_excess(paths, modulus)
    == paths.sum(path => path.weight * path.fortune)

  if paths.size > 0 {
    remainders_lack_only_the_excess(paths[..paths.size - 1], modulus)
  }
}

proof fn remainders_average_like_paths(weights: Map<State, Nat>, paths: [Path], modulus: Modulus) {
  require merges(weights, remainders_of(paths, modulus))
  claim weights.values().sum(weight => weight.value()) == total_weight(paths)
  claim weights.entry_list().sum(entry => entry.key.fortune * entry.value.value())
      + paths_excess(paths, modulus)
    == paths.sum(path => path.weight * path.fortune)

  merging.averages_like_paths(weights, remainders_of(paths, modulus))
  remainders_lack_only_the_excess(paths, modulus)
}
