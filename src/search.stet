// Tries every short order of a lesson's games, to find the one with the highest expected fortune.
import ./distribution { Distribution }
import ./fraction { Fraction, at_most, at_most_is_transitive }
import ./games { Turns }
import ./lessons { Lesson }
import ./merging { merges }
import ./orders { Order, is_order }
import ./paths { is_average, paths_after }
import ./quick_search
import ./remainders { Modulus }

// What counts as a short search. Every trial is kept, so a much larger one would fill the memory.
pub type MaxLength = Int where 1 <= it <= 20
pub const max_orders = 1_000_000

pub fn is_short(lesson: Lesson, max_length: MaxLength) -> Bool {
  var total = 0, of_this_length = 1
  for _ in 0..max_length {
    of_this_length *= lesson.games.size
    total += of_this_length
    if total > max_orders { return false }
  }

  true
}

pub data Trial { order: Order, expected: Fraction }

pub type Search { pub readonly trials: List<Trial>, pub readonly best: Trial }
  claim @trials.has(@best)
  claim every trial in @trials { at_most(trial.expected, @best.expected) }

// Keeps every possible fortune, so it suits any games.
pub fn expected_fortune(lesson: Lesson, order: Order, turns: Turns) -> Fraction {
  proved require is_order(order, lesson.games.size)
  claim is_average(result, paths_after(lesson, order, turns))

  var distribution = Distribution.certain(lesson.start)
  for played in 0..turns {
    invariant merges(distribution.weights, paths_after(lesson, order, played))

    game = orders.next_game(lesson.games, order, played)
    proof merging.flows_like_paths(distribution.weights, paths_after(lesson, order, played), game)
    distribution = distribution.after(game)
  }

  proof merging.averages_like_paths(distribution.weights, paths_after(lesson, order, turns))
  distribution.expected_fortune()
}

// A tie goes to the order that's tried first, so the best is never a repetition of a shorter one.
pub fn run(lesson: Lesson, turns: Turns, max_length: MaxLength) -> Search {
  // Every order is tried, and nothing else is.
  claim every order: Order {
    result.trials.any(trial => trial.order == order)
      == (is_order(order, lesson.games.size) and order.size <= max_length)
  }

  // Each is judged by its true expected fortune after the last turn.
  claim every trial in result.trials {
    is_average(trial.expected, paths_after(lesson, trial.order, turns))
  }

  // The best beats every shorter order outright, so a mixed one beats each game alone.
  claim every trial in result.trials {
    if trial.order.size < result.best.order.size {
      not at_most(result.best.expected, trial.expected)
    }
  }

  modulus: Modulus? = remainders.modulus(lesson.games) catch _ { none }
  trials = orders.up_to(max_length, lesson.games.size).map(order => {
    expected = match modulus {
      some(common) => quick_search.expected_fortune(lesson, order, turns, common)
      none => expected_fortune(lesson, order, turns)
    }

    Trial { order, expected }
  })

  Search { best: trials[find_best(trials)], trials }
}

fn find_best(trials: [Trial]) -> Size {
  require trials.size > 0
  claim result < trials.size
  claim every trial in trials { at_most(trial.expected, trials[result].expected) }
  claim every earlier in trials[..result] { not at_most(trials[result].expected, earlier.expected) }

  var best: Size = 0
  for at, trial in trials {
    invariant every earlier in trials[..at] { at_most(earlier.expected, trials[best].expected) }

    if not trial.expected.is_at_most(trials[best].expected) {
      // What beats the best so far beats all that came before.
      prove every earlier in trials[..at] { not at_most(trial.expected, earlier.expected) } by {
        at_most_is_transitive(trial.expected, earlier.expected, trials[best].expected)
      }

      best = at
    }
  }

  best
}

// Returns each game's trial by itself.
pub fn Search.alone(self) -> List<Trial> { @trials.filter(trial => trial.order.size == 1) }

// Returns the trials from best to worst, leaving out repetitions of shorter orders.
pub fn Search.ranking(self) -> List<Trial> {
  claim every trial in result { @trials.has(trial) }
  claim every trial in @trials {
    if not orders.is_repetition(trial.order) { result.has(trial) }
  }

  var ranked = @trials.filter(trial => not orders.is_repetition(trial.order))
  ranked.sort_with((a, b) => not a.expected.is_at_most(b.expected))
  ranked
}
