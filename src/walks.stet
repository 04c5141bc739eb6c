// Works out exact long-run averages for a random walk among a few nodes, which is a Markov chain.
//
// Nodes are bypassed one at a time: whoever led to one now leads to wherever it did, and is
// credited with what would have been scored there. A node that's left with nowhere to go stands for
// a *rut*, a set of nodes that the walk never leaves. What it scores between two visits, per turn,
// is the rut's average. Nothing waits for the chances to settle, so a walk that cycles is no
// harder.
import big { Integer, Nat }
import ./fraction { Fraction, exact_quotient }

// What happens between being at a node and reaching another. Only the proportions matter: a move's
// chance is its share of the moves' weight, and the expected turns are in the same unit. A move
// from a node to itself isn't kept.
pub type Node { moves: Map<Size, Nat>, turns: Nat }

// Describes one turn at node `at`, given each next node with its weight.
pub fn Node.new(at: Size, moves: [(Size, Nat)]) -> Node {
  var node = Node { moves: Map(), turns: Nat.zero() }
  for (to, weight) in moves {
    node.turns = node.turns.add(weight)
    if to != at and not weight.is_zero() { node.add_move(to, weight) }
  }

  node
}

fn Node.add_move(edit self, to: Size, weight: Nat) {
  edit total = @moves.get_or_insert(to, Nat.zero())
  total = total.add(weight)
}

fn Node.is_rut(self) -> Bool { @moves.is_empty() }

fn Node.bulk(self) -> Int { @moves.size * @turns.bit_length() }

fn Node.weight(self) -> Nat {
  var total = Nat.zero()
  for _, weight in @moves { total = total.add(weight) }
  total
}

// Node `at` became `ours` times itself, plus `theirs` times node `via`, all over `common`.
type Bypass { at: Size, via: Size, ours: Nat, theirs: Nat, common: Nat }

// Replaces the move from this node, `at`, to the node `via` with the moves onward from there.
fn Node.bypass(edit self, at: Size, via: Size, onward: Node) -> Bypass {
  theirs = @moves.swap_remove(via) else panic("the node leads there")
  ours = onward.weight()
  for _, edit weight in @moves { weight = weight.mul(ours) }
  for to, weight in onward.moves {
    if to != at { @add_move(to, weight.mul(theirs)) }
  }

  @turns = @turns.mul(ours).add(onward.turns.mul(theirs))

  // If this weren't canceled, the numbers would double in length with each bypass.
  var common = @turns
  for _, weight in @moves { common = common.gcd(weight) }
  @turns = exact_quotient(@turns, common)
  for _, edit weight in @moves { weight = exact_quotient(weight, common) }
  Bypass { at, via, ours, theirs, common }
}

fn times(n: Integer, factor: Nat) -> Integer {
  Integer.from_sign_and_magnitude(n.negative, n.magnitude.mul(factor))
}

fn divided(n: Integer, divisor: Nat) -> Integer {
  Integer.from_sign_and_magnitude(n.negative, exact_quotient(n.magnitude, divisor))
}

// Every node but the ruts has been bypassed. Each leads only to those before it in `sequence`.
pub type Walk { nodes: List<Node>, sequence: List<Size>, bypasses: List<Bypass> }

pub fn Walk.new(take given: List<Node>) -> Walk {
  var nodes = given, sources = List.filled(nodes.size, Set<Size>())
  for at, node in nodes {
    for to, _ in node.moves { sources[to].add(at) }
  }

  var waiting = List.filled_by(nodes.size, at => Size(at))
  var ruts = List<Size>(), bypassed = List<Size>(), bypasses = List<Bypass>()

  // Any node would do, but it's much quicker to take one that makes few new moves, of short
  // numbers.
  while waiting.find_min_by(at => sources[at].size * nodes[at].bulk()) is some(cheapest) {
    via = waiting.swap_remove(cheapest)
    onward = copy nodes[via]
    if onward.is_rut() {
      ruts.push(via)
      continue
    }

    for to, _ in onward.moves { _ = sources[to].swap_remove(via) }
    for at in sources[via].keys() {
      bypasses.push(nodes[at].bypass(at, via, onward))
      for to, _ in onward.moves {
        if to != at { sources[to].add(at) }
      }
    }

    bypassed.push(via)
  }

  Walk { nodes, sequence: ruts + bypassed.reversed(), bypasses }
}

// Returns what each node is expected to score before it reaches the next, in its own unit.
fn Walk.credited(self, scores: [Integer]) -> Values {
  var credits = Values { numerators: copy scores, denominator: Nat.from_u64(1) }
  for step in @bypasses {
    own = times(credits.numerators[step.at], step.ours)
    credits.set(step.at, own.add(times(credits.numerators[step.via], step.theirs)), step.common)
  }

  credits
}

// Returns the long-run average score per turn, for a walk from each node. A node's score is
// weighted as its moves were, so a sure score of 1 is the sum of their weights. Outside a rut, the
// average is the mean of those of the nodes that come next.
pub fn Walk.averages(self, scores: [Integer]) -> Values {
  credits = @credited(scores)
  var values = Values.zeros(@nodes.size)
  for at in @sequence {
    node = @nodes[at]
    if node.is_rut() {
      values.set(at, times(credits.numerators[at], values.denominator), node.turns)
    } else {
      values.set(at, values.weighted_sum(node.moves), node.weight())
    }
  }

  Values { ..values, denominator: values.denominator.mul(credits.denominator) }
}

// Returns the expected total score from each node, until the walk is at one that stands for a rut.
pub fn Walk.totals(self, scores: [Integer]) -> Values {
  credits = @credited(scores)
  var values = Values.zeros(@nodes.size)
  for at in @sequence {
    node = @nodes[at]
    if node.is_rut() { continue }
    own = times(credits.numerators[at], values.denominator)
    values.set(at, own.add(values.weighted_sum(node.moves)), node.weight())
  }

  Values { ..values, denominator: values.denominator.mul(credits.denominator) }
}

// A fraction for each node.
pub data Values { numerators: List<Integer>, denominator: Nat } where not denominator.is_zero()

fn Values.zeros(count: Size) -> Values {
  Values { numerators: List.filled(count, Integer.from_int(0)), denominator: Nat.from_u64(1) }
}

pub fn Values.at(self, node: Size) -> Fraction {
  Fraction { numerator: @numerators[node], denominator: @denominator }
}

fn Values.weighted_sum(self, moves: Map<Size, Nat>) -> Integer {
  var total = Integer.from_int(0)
  for to, weight in moves { total = total.add(times(@numerators[to], weight)) }
  total
}

// Sets a numerator to `total` over `divisor`, and enlarges the denominator if that isn't whole.
fn Values.set(edit self, at: Size, total: Integer, divisor: Nat) {
  common = total.magnitude.gcd(divisor)
  if common != divisor {
    factor = exact_quotient(divisor, common)
    @denominator = @denominator.mul(factor)
    for edit numerator in @numerators { numerator = times(numerator, factor) }
  }

  @numerators[at] = divided(total, common)
}
