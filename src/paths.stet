// What the teacher's games mean, for claims alone: every way that the turns could go, one by one.
// This shares no code with the program, and never merges two paths.
import ./fraction { Fraction }
import ./games { Game, LastResult, max_amount, odds }
import ./lessons { Lesson }
import ./orders { is_order }

// Where one run of luck has left a player. Its weight is the product of its outcomes' weights, and
// its probability is its share of all the paths' weight.
pub spec data Path { fortune: Int, last: LastResult, weight: Int }

// Every path through the first `turns` turns, with the order's games played one after another.
pub spec fn paths_after(lesson: Lesson, order: [Size], turns: Int) -> [Path] {
  claim every path in result {
    path.weight >= 0 and (path.fortune - lesson.start).abs() <= max(turns, 0) * max_amount
  }

  if turns <= 0 or not is_order(order, lesson.games.size) {
    return [Path { fortune: lesson.start, last: :neither, weight: 1 }]
  }

  one_turn_later(paths_after(lesson, order, turns - 1), game_for(lesson, order, turns))
}

// The game that's played in a turn, counting from 1.
pub spec fn game_for(lesson: Lesson, order: [Size], turn: Int) -> Game {
  require is_order(order, lesson.games.size), turn >= 1

  lesson.games[order[(turn - 1) % order.size]]
}

pub spec fn one_turn_later(paths: [Path], game: Game) -> [Path] {
  paths.flat_map(path => branches(path, game))
}

pub spec fn branches(path: Path, game: Game) -> [Path] {
  odds(game, path.fortune, path.last).map(outcome => Path {
    fortune: path.fortune + outcome.change,
    last: result_of(outcome.change),
    weight: path.weight * outcome.weight.value(),
  })
}

pub spec fn result_of(change: Int) -> LastResult {
  if change > 0 { :won } else if change < 0 { :lost } else { :neither }
}

pub spec fn total_weight(paths: [Path]) -> Int { paths.sum(path => path.weight) }

pub spec fn weight_ending(paths: [Path], fortune: Int, last: LastResult) -> Int {
  paths.sum(path => if path.fortune == fortune and path.last == last { path.weight } else { 0 })
}

pub spec fn weight_holding(paths: [Path], fortune: Int) -> Int {
  paths.sum(path => if path.fortune == fortune { path.weight } else { 0 })
}

// Whether this is the paths' table of fortunes: each possible one in order, with its probability.
pub spec fn is_table(fortunes: [(Int, Fraction)], paths: [Path]) -> Bool {
  (every at in 1..fortunes.size { fortunes[at - 1].0 < fortunes[at].0 })
    and fortunes.sum(((_, chance)) => chance.numerator.value()) == total_weight(paths)
    and every (fortune, chance) in fortunes {
      chance.numerator.value() == weight_holding(paths, fortune) > 0
        and chance.denominator.value() == total_weight(paths)
    }
}

// Whether the fraction is the paths' expected fortune.
pub spec fn is_average(expected: Fraction, paths: [Path]) -> Bool {
  expected.numerator.value() == paths.sum(path => path.weight * path.fortune)
    and expected.denominator.value() == total_weight(paths)
}

// Whether `gain` is what the expected gain per turn tends to. This says more: however many turns
// are played, the expected gain is within one fixed amount of `gain` for each of them.
pub spec fn tends_to(lesson: Lesson, order: [Size], gain: Fraction) -> Bool {
  any slack: Count { stays_within(lesson, order, gain, slack) }
}

// An `any` or an `every` over Int would stop at 64 bits, and this has no limit.
pub spec data Count { value: Int }

pub spec fn stays_within(lesson: Lesson, order: [Size], gain: Fraction, slack: Count) -> Bool {
  every turns: Count {
    if turns.value >= 0 {
      is_near(paths_after(lesson, order, turns.value), lesson.start, turns.value, gain, slack.value)
    }
  }
}

// Whether the paths' expected fortune is within `slack` of `start` plus `turns` times `gain`.
pub spec fn is_near(paths: [Path], start: Int, turns: Int, gain: Fraction, slack: Int) -> Bool {
  (whole, unit) = (total_weight(paths), gain.denominator.value())
  expected = paths.sum(path => path.weight * path.fortune) * unit
  forecast = (start * unit + turns * gain.numerator.value()) * whole
  whole > 0 and (expected - forecast).abs() <= slack * whole * unit
}
