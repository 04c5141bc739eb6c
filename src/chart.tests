import ./tosses { Tosses }

fn labels(gains_seen: [F64]) -> Text {
  axis = Axis.covering(gains_seen, 310.0)
  List
    .filled_by(axis.high - axis.low + 1, at => label(F64(axis.low + at) * axis.step, axis.places))
    .join(" ")
}

expect labels([-0.87, 2.93]) == "-1 0 +1 +2 +3"
expect labels([-0.011]) == "-0.012 -0.01 -0.008 -0.006 -0.004 -0.002 0"
expect labels([2_400_000.0]) == "0 +500k +1M +1.5M +2M +2.5M"
expect labels([0.0]) == "-1 0 +1"

test "every gain is inside the plot" (a: Int, b: Int, divisor: u32) {
  seen: List<F64> = [F64(a) / (F64(divisor) + 1.0), F64(b) / (F64(divisor) + 1.0)]
  axis = Axis.covering(seen, 310.0)
  expect axis.high - axis.low <= 8
  expect seen.all(gain => -0.001 < axis.y(gain) < 310.001)
}

test "a curve shows the gain since the start" {
  lesson = lessons.parse("start 50\ngame A\nalways: lose 1")
  films = [film.record(lesson, [0], 2, Tosses { seed: 1 })]
  expect draw(lesson, films, [0], staging.plan(films)).text().contains("d='M0 0L130 155L260 310'")
}

test "the first and sixth games don't look alike" {
  lesson = lessons.parse("ABCDEF".char_list().map(name => "game {name}\nalways: stay\n").join(""))
  (first, sixth) = (
    film.record(lesson, [0], 2, Tosses { seed: 1 }),
    film.record(lesson, [5], 2, Tosses { seed: 1 }),
  )
  plan = staging.plan([first, sixth])
  is_alike = draw(lesson, [first], [0], plan).text() == draw(lesson, [sixth], [0], plan).text()
  expect not is_alike
}

test "a leader doesn't hide a best order whose curve is the same" {
  lesson = lessons.parse("game A\nalways: win 1\ngame B\nalways: lose 1")
  orders: List<Order> = [[0, 1], [0, 1, 0]]
  films = orders.map(order => film.record(lesson, order, 2, Tosses { seed: 1 }))
  drawn = draw(lesson, films, [0, 1], staging.plan(films)).text()
  expect drawn.count("stroke-dasharray") == 1 and drawn.count("fill='none'") == 1
}

test "games that share a curve each color a stripe of it" {
  lesson = lessons.parse("ABC".char_list().map(name => "game {name}\nalways: lose 1\n").join(""))
  films = List.filled_by(3, game => film.record(lesson, [game], 2, Tosses { seed: 1 }))
  expect draw(lesson, films, [0], staging.plan(films))
    .text()
    .contains(
      each(
        "stroke='#45a5ff' d=",
        "stroke='#b08aff' stroke-dasharray='9 18' stroke-dashoffset='18' d=",
        "stroke='#ff86a6' stroke-dasharray='9 18' stroke-dashoffset='9' d=",
      )
    )
}
