// Why a distribution, which merges the paths that end alike, loses nothing by doing so.
import big { Nat }
import ./distribution { inflow, weight_at, weight_of_fortune, weight_toward }
import ./games { Game, LastResult, Outcome, State, odds }
import ./paths {
  Path, branches, one_turn_later, result_of, total_weight, weight_ending, weight_holding,
}

// Whether each state has just the weight of the paths that end in it.
pub spec fn merges(weights: Map<State, Nat>, paths: [Path]) -> Bool {
  (every path in paths {
    path.weight >= 0 and Int.min_value() <= path.fortune <= Int.max_value()
  })
    and every state: State {
      weight_at(weights, state) == weight_ending(paths, state.fortune, state.last)
    }
}

// What a path adds to a weighted sum by way of this entry.
spec fn contribution(
  entry: MapEntry<State, Nat>,
  path: Path,
  f: fn(Int, LastResult) -> Int,
) -> Int {
  if entry.key.fortune == path.fortune and entry.key.last == path.last {
    path.weight * f(path.fortune, path.last)
  } else {
    0
  }
}

// Anything that depends only on the state has the same weighted sum either way.
pub proof fn same_sums(weights: Map<State, Nat>, paths: [Path], f: fn(Int, LastResult) -> Int) {
  require merges(weights, paths)
  claim weights.entry_list()
      .sum(entry => entry.value.value() * f(entry.key.fortune, entry.key.last))
    == paths.sum(path => path.weight * f(path.fortune, path.last))

  entries = weights.entry_list()
  prove every entry in entries {
    entry.value.value() * f(entry.key.fortune, entry.key.last)
      == paths.sum(path => contribution(entry, path, f))
  } by {
    prove weight_at(weights, entry.key) == entry.value.value()
    sum_scaled(
      paths,
      f(entry.key.fortune, entry.key.last),
      path => if path.fortune == entry.key.fortune and path.last == entry.key.last {
        path.weight
      } else {
        0
      },
      path => contribution(entry, path, f),
    )
  }

  prove every path in paths {
    path.weight * f(path.fortune, path.last) == entries.sum(entry => contribution(entry, path, f))
  } by {
    state = State { fortune: path.fortune, last: path.last }
    prove path.weight <= weight_at(weights, state)
  }

  sum_by_rows_or_columns(
    entries,
    paths,
    (entry, path) => contribution(entry, path, f),
    entry => entry.value.value() * f(entry.key.fortune, entry.key.last),
    path => path.weight * f(path.fortune, path.last),
  )
}

// The outcome's weight, if it takes a player with this fortune to `target`.
spec fn landing(outcome: Outcome, fortune: Int, target: State) -> Int {
  if target.fortune == fortune + outcome.change and target.last == result_of(outcome.change) {
    outcome.weight.value()
  } else {
    0
  }
}

spec fn toward(game: Game, fortune: Int, last: LastResult, target: State) -> Int {
  odds(game, fortune, last).sum(outcome => landing(outcome, fortune, target))
}

proof fn branches_flow_toward(path: Path, game: Game, target: State) {
  claim weight_ending(branches(path, game), target.fortune, target.last)
    == path.weight * toward(game, path.fortune, path.last, target)

  outcomes = odds(game, path.fortune, path.last)
  sum_scaled(
    outcomes,
    path.weight,
    outcome => landing(outcome, path.fortune, target),
    outcome => path.weight * landing(outcome, path.fortune, target),
  )
}

proof fn paths_flow_toward(paths: [Path], game: Game, target: State) {
  claim weight_ending(one_turn_later(paths, game), target.fortune, target.last)
    == paths.sum(path => path.weight * toward(game, path.fortune, path.last, target))

  if paths.last() is some(path) {
    paths_flow_toward(paths[..paths.size - 1], game, target)
    branches_flow_toward(path, game, target)
  }
}

// A turn sends the same weight to each state, whether or not the paths were merged before it.
pub proof fn flows_like_paths(before: Map<State, Nat>, paths: [Path], game: Game) {
  require merges(before, paths)
  claim every target: State {
    inflow(before.entry_list(), game, target)
      == weight_ending(one_turn_later(paths, game), target.fortune, target.last)
  } by {
    paths_flow_toward(paths, game, target)
    same_sums(before, paths, (fortune, last) => toward(game, fortune, last, target))
    prove every from: State {
      toward(game, from.fortune, from.last, target)
        == weight_toward(game.outcomes(from), from, target)
    }
  }
}

pub proof fn averages_like_paths(weights: Map<State, Nat>, paths: [Path]) {
  require merges(weights, paths)
  claim weights.values().sum(weight => weight.value()) == total_weight(paths)
  claim weights.entry_list().sum(entry => entry.key.fortune * entry.value.value())
    == paths.sum(path => path.weight * path.fortune)

  same_sums(weights, paths, (_, _) => 1)
  same_sums(weights, paths, (fortune, _) => fortune)
}

pub proof fn holds_fortunes_like_paths(weights: Map<State, Nat>, paths: [Path]) {
  require merges(weights, paths)
  claim every wanted: Int {
    weight_of_fortune(weights.entry_list(), wanted) == weight_holding(paths, wanted)
  } by {
    same_sums(weights, paths, (fortune, _) => if fortune == wanted { 1 } else { 0 })
  }
}
