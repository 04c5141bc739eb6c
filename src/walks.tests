// Each node is given as its score for a turn, and the weight of its move to each node.
fn exact_averages(nodes: [(Int, List<u64>)]) -> Values {
  walk = Walk.new(List.filled_by(nodes.size, at => {
    weights = nodes[at].1
    Node.new(at, List.filled_by(weights.size, to => (Size(to), Nat.from_u64(weights[to]))))
  }))

  walk.averages(nodes.map(((score, weights)) => Integer.from_int(score * Int(weights.sum()))))
}

fn averages_of(nodes: [(Int, List<u64>)]) -> List<Text> {
  averages = exact_averages(nodes)
  List.filled_by(nodes.size, at => averages.at(at).exact())
}

expect averages_of([(-7, [3])]) == ["-7"]

test "a node counts by how often the walk is there" {
  expect averages_of([(1, [3, 1]), (0, [1, 1])]) == ["2/3", "2/3"]
}

test "a walk that cycles has an average too" {
  expect averages_of([(3, [0, 1, 0]), (-1, [0, 0, 5]), (0, [2, 0, 0])]) == ["2/3", "2/3", "2/3"]
}

test "each rut counts by its chance, and what's scored on the way doesn't count" {
  nodes: List<(Int, List<u64>)> = [
    (100, [0, 1, 1, 0, 0]),
    (100, [1, 0, 0, 1, 0]),
    (3, [0, 0, 1, 0, 0]),
    (0, [0, 0, 0, 0, 1]),
    (-1, [0, 0, 0, 1, 0]),
  ]
  expect averages_of(nodes) == ["11/6", "2/3", "3", "-1/2", "-1/2"]
}

// Most weights are zero, so that there are cycles and several ruts.
type Draw = Int where 0 <= it <= 7
type Score = Int where -9 <= it <= 9

// A walk that pauses on half of its turns has the same averages, and its chances settle.
test "the averages are what a long walk settles to" (drawn: [(Score, [Draw; 5]); 5]) {
  nodes = drawn.map(((score, draws)) => {
    var weights = draws.map(draw => u64(max(draw - 5, 0)))
    if weights.sum() == 0 { weights[draws[0] % 5] = 1 }
    (Int(score), weights)
  })

  var expected = nodes.map(((score, _)) => F64(score))
  for _ in 0..4000 {
    expected = List.filled_by(5, at => {
      weights = nodes[at].1
      var onward = 0.0
      for to, weight in weights { onward += F64(weight) * expected[to] }
      (expected[at] + onward / F64(weights.sum())) / 2.0
    })
  }

  averages = exact_averages(nodes)
  for at, value in expected { expect (averages.at(at).to_float() - value).abs() < 1e-9 }
}
