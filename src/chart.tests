import ./orders { Order }
import ./opening { Opening }
import ./tosses { Tosses }

fn labels(gains_seen: [F64]) -> Text {
  axis = Axis.covering(gains_seen, 310.0)
  List
    .filled_by(axis.high - axis.low + 1, at => label(F64(axis.low + at) * axis.step, axis.places))
    .join(" ")
}

expect labels([-0.87, 2.93]) == "-1 0 +1 +2 +3"
expect labels([-0.011]) == "-0.012 -0.01 -0.008 -0.006 -0.004 -0.002 0"
expect labels([2_400_000.0]) == "0 +500k +1M +1.5M +2M +2.5M"
expect labels([0.0]) == "-1 0 +1"

test "every gain is inside the plot" (a: Int, b: Int, divisor: u32) {
  seen: List<F64> = [F64(a) / (F64(divisor) + 1.0), F64(b) / (F64(divisor) + 1.0)]
  axis = Axis.covering(seen, 310.0)
  expect axis.high - axis.low <= 8
  expect seen.all(gain => -0.001 < axis.y(gain) < 310.001)
}

// Charts two turns of each order.
fn chart_of(games: Str, roles: [(Order, Role)]) -> Text {
  (lesson, lineup) = (lessons.parse(games), Lineup { roles: Map.of_pairs(roles) })
  films = lineup.orders().map(order => film.record(Opening(lesson, order, Tosses { seed: 1 }), 2))
  draw(lesson, films, lineup, Staging(films)).text()
}

test "a curve shows the gain since the start" {
  expect chart_of("start 50\ngame A\nalways: lose 1", [([0], :alone(0))])
    .contains("d='M0 0L130 155L260 310'")
}

test "the first and sixth games don't look alike" {
  games = "ABCDEF".char_list().map(name => "game {name}\nalways: stay\n").join("")
  is_alike = chart_of(games, [([0], :alone(0))]) == chart_of(games, [([5], :alone(5))])
  expect not is_alike
}

test "a leader doesn't hide a best order whose curve is the same" {
  games = "game A\nalways: win 1\ngame B\nalways: lose 1"
  drawn = chart_of(games, [([0, 1], :best), ([0, 1, 0], :leader)])
  expect drawn.count("stroke-dasharray") == 1 and drawn.count("fill='none'") == 1
}

test "games that share a curve each color a stripe of it" {
  games = "ABC".char_list().map(name => "game {name}\nalways: lose 1\n").join("")
  drawn = chart_of(games, [([0], :alone(0)), ([1], :alone(1)), ([2], :alone(2))])
  expect drawn.contains(
    each(
      "stroke='#45a5ff' d=",
      "stroke='#b08aff' stroke-dasharray='9 18' stroke-dashoffset='18' d=",
      "stroke='#ff86a6' stroke-dasharray='9 18' stroke-dashoffset='9' d=",
    )
  )
}
