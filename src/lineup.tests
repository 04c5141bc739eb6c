import ./lessons

const parrondo: Str = embed "../examples/parrondo.games"

// Parrondo's games, for four turns.
fn roles_up_to(max_length: search.MaxLength, has_long_run: Bool) -> List<(Text, Role)> {
  lesson = lessons.parse(parrondo)
  found = search.run(lesson, 4, max_length)
  long_run: LongRun? = if has_long_run { leaders.run(lesson, found, max_length, 3) } else { none }
  lineup = Lineup(found, long_run)
  lineup.orders().map(order => (orders.name(lesson.games, order), lineup.role(order)))
}

test "each game comes first, then the best order and then a leader that overtakes it" {
  expect roles_up_to(5, false) == [("A", :alone(0)), ("B", :alone(1)), ("AB", :best)]
  expect roles_up_to(5, true)
    == [("A", :alone(0)), ("B", :alone(1)), ("AB", :best), ("ABABB", :leader)]
}

test "no order is there twice" {
  expect roles_up_to(1, true) == [("A", :alone(0)), ("B", :alone(1))]
  expect roles_up_to(2, true) == [("A", :alone(0)), ("B", :alone(1)), ("AB", :best)]
}
