// Ranks the orders that a search tried by their long-run gain.
import parallel
import ./circuit { Circuit, Share }
import ./fraction { Fraction }
import ./lessons { Lesson }
import ./orders { Order }
import ./remainders { Modulus }
import ./search { MaxLength, Search }

pub type LongRun {
  pub readonly gains: Map<Order, Fraction>,
  pub readonly leader: Order,
  modulus: Modulus,
}

pub fn run(lesson: Lesson, found: Search, max_length: MaxLength, modulus: Modulus) -> LongRun {
  gains = all_gains(lesson, found, max_length, modulus)
  LongRun { leader: find_leader(found, gains), gains, modulus }
}

// One circuit gives the gains of all an order's rotations, and of their repetitions.
fn all_gains(
  lesson: Lesson,
  found: Search,
  max_length: MaxLength,
  modulus: Modulus,
) -> Map<Order, Fraction> {
  firsts =
    found.trials.map(trial => copy trial.order).filter(order => orders.is_first_rotation(order))
  solved = parallel.map(firsts, order => Circuit { lesson, order, modulus }.gains())
  var gains = Map<Order, Fraction>()
  for at, order in firsts {
    for place, gain in solved[at] {
      for rounds in 1..=max_length / order.size {
        gains[orders.played_from(order, place, rounds * order.size)] = gain
      }
    }
  }

  gains
}

fn gain_of(gains: Map<Order, Fraction>, order: Order) -> read Fraction {
  gains.get(order) else panic("every order that was tried has a gain")
}

// A tie goes to the higher expected fortune, and then to the order that's tried first.
fn find_leader(found: Search, gains: Map<Order, Fraction>) -> Order {
  var leader: Size = 0
  for at, trial in found.trials {
    gain = gain_of(gains, trial.order)
    to_beat = gain_of(gains, found.trials[leader].order)
    if not to_beat.is_at_most(gain) { continue }
    if not gain.is_at_most(to_beat)
        or not trial.expected.is_at_most(found.trials[leader].expected) {
      leader = at
    }
  }

  found.trials[leader].order
}

pub fn LongRun.gain(self, order: Order) -> read Fraction { gain_of(@gains, order) }

pub fn LongRun.shares(self, lesson: Lesson, order: Order) -> List<Share> {
  Circuit { lesson, order, modulus: @modulus }.shares(@gain(order))
}

// Returns the first `count` orders by long-run gain, and then the best order if it isn't one of
// them. A rotation of a higher order is left out if it has the same gain.
pub fn LongRun.listed(self, found: Search, count: Size) -> List<Order> {
  var ranked = found.ranking().map(trial => (copy trial.order, copy @gain(trial.order)))
  ranked.sort_with((a, b) => not a.1.is_at_most(b.1))

  var listed = List<Order>()
  for (order, gain) in ranked {
    if listed.size == count { break }
    if not listed.any(higher => orders.is_rotation(order, higher) and gain.equals(@gain(higher))) {
      listed.push(order)
    }
  }

  listed.push_unique(found.best.order)
  listed
}

// Returns the orders that are shown side by side: those that the search compares, and then any
// leader that isn't one of them.
pub fn compared(found: Search, long_run: LongRun?) -> List<Order> {
  var shown = found.compared().map(trial => copy trial.order)
  if long_run is some(known) { shown.push_unique(known.leader) }
  shown
}
