// Ranks the orders that a search tried by their long-run gain.
import parallel
import ./circuit { Circuit, Share }
import ./fraction { Fraction, at_most }
import ./lessons { Lesson }
import ./orders { Order, is_order }
import ./paths { tends_to }
import ./remainders { Modulus, go_by }
import ./search { MaxLength, Search }

pub type LongRun {
  pub readonly gains: Map<Order, Fraction>,
  pub readonly leader: Order,
  modulus: Modulus,
}

pub fn run(lesson: Lesson, found: Search, max_length: MaxLength, modulus: Modulus) -> LongRun {
  proved require go_by(lesson.games, modulus)
  proved require every trial in found.trials { is_order(trial.order, lesson.games.size) }
  claim every order, gain in result.gains { tends_to(lesson, order, gain) }

  // The leader was tried, and no order that was tried has a higher gain.
  claim found.trials.any(trial => trial.order == result.leader)
  claim every trial in found.trials { trails(result.gains, trial.order, result.leader) }

  gains = all_gains(lesson, found, max_length, modulus)
  LongRun { leader: find_leader(found, gains), gains, modulus }
}

// One circuit gives the gains of all an order's rotations, and of their repetitions.
fn all_gains(
  lesson: Lesson,
  found: Search,
  max_length: MaxLength,
  modulus: Modulus,
) -> Map<Order, Fraction> {
  proved require go_by(lesson.games, modulus)
  proved require every trial in found.trials { is_order(trial.order, lesson.games.size) }
  claim every order, gain in result { tends_to(lesson, order, gain) }

  firsts =
    found.trials.map(trial => copy trial.order).filter(order => orders.is_first_rotation(order))
  solved = parallel.map(firsts, order => Circuit { lesson, order, modulus }.gains())
  var gains = Map<Order, Fraction>()
  for at, order in firsts {
    for place, gain in solved[at] {
      for rounds in 1..=max_length / order.size {
        gains[orders.played_from(order, place, rounds * order.size)] = gain
      }
    }
  }

  gains
}

fn gain_of(gains: Map<Order, Fraction>, order: Order) -> read Fraction {
  gains.get(order) else panic("every order that was tried has a gain")
}

// Whether both orders have a gain, and the first's is no higher.
pub spec fn trails(gains: Map<Order, Fraction>, order: Order, other: Order) -> Bool {
  gains.get(order) is some(gain) and gains.get(other) is some(higher) and at_most(gain, higher)
}

// A tie goes to the higher expected fortune, and then to the order that's tried first.
fn find_leader(found: Search, gains: Map<Order, Fraction>) -> Order {
  claim found.trials.any(trial => trial.order == result)
  claim every trial in found.trials { trails(gains, trial.order, result) }

  var leader: Size = 0
  for at, trial in found.trials {
    invariant leader < found.trials.size
    invariant every earlier in found.trials[..at] {
      trails(gains, earlier.order, found.trials[leader].order)
    }

    gain = gain_of(gains, trial.order)
    to_beat = gain_of(gains, found.trials[leader].order)
    if not to_beat.is_at_most(gain) { continue }
    if not gain.is_at_most(to_beat)
        or not trial.expected.is_at_most(found.trials[leader].expected) {
      leader = at
    }
  }

  found.trials[leader].order
}

pub fn LongRun.gain(self, order: Order) -> read Fraction { gain_of(@gains, order) }

pub fn LongRun.shares(self, lesson: Lesson, order: Order) -> List<Share> {
  Circuit { lesson, order, modulus: @modulus }.shares(@gain(order))
}

// Returns the first `count` orders by long-run gain, and then the best order if it isn't one of
// them. A rotation of a higher order is left out if it has the same gain.
pub fn LongRun.listed(self, found: Search, count: Size) -> List<Order> {
  var ranked = found.ranking().map(trial => (copy trial.order, copy @gain(trial.order)))
  ranked.sort_with((a, b) => not a.1.is_at_most(b.1))

  var listed = List<Order>()
  for (order, gain) in ranked {
    if listed.size == count { break }
    if not listed.any(higher => orders.is_rotation(order, higher) and gain.equals(@gain(higher))) {
      listed.push(order)
    }
  }

  listed.push_unique(found.best.order)
  listed
}
