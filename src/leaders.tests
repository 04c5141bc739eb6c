import ./games { Turns }

const parrondo: Str = embed "../examples/parrondo.games"

fn listed_names(text: Str, turns: Turns, max_length: MaxLength) -> List<Text> {
  lesson = lessons.parse(text)
  found = search.run(lesson, turns, max_length)
  long_run = run(lesson, found, max_length, remainders.modulus(lesson.games))
  listed = long_run.listed(found, 5)
  expect listed[0] == long_run.leader
  listed.map(order => orders.name(lesson.games, order))
}

test "the best order follows the first five, and a rotation with the same gain is left out" {
  expect listed_names(parrondo, 4, 5) == ["ABABB", "ABB", "ABBBB", "ABABA", "ABBAA", "AB"]
  expect listed_names(parrondo, 40, 2) == ["AB", "B", "A"]
}

test "a tie goes to the higher expected fortune, and then to the shorter order" {
  bonus = """
    game A
      always: win 1
    game B
      if just won: win 1
      otherwise: win 9
    """
  expect listed_names(bonus, 3, 2) == ["B", "BA", "A"]
}

test "a lead that's too small for a float still decides" {
  close = """
    game A
      if just won: win 1 at 0.4, else lose 1
      if just lost: win 1 at 0.4, else lose 1
      otherwise: win 9
    game B
      always: win 1 at 0.400000000000000000000000000001, else lose 1
    """
  expect listed_names(close, 3, 2) == ["B", "AB", "A"]
}

// Sure outcomes are common, so that there are cycles, ruts and ties.
type Halves = Int where 0 <= it <= 2
type Change = Int where -3 <= it <= 3
type Divisor = Int where 1 <= it <= 4

data Coin { chance: Halves, heads: Change, tails: Change }
data ModelGame { divisor: Divisor, on_multiples: Coin, after_loss: Coin, otherwise: Coin }

fn move(change: Int) -> Text {
  if change > 0 { "win {change}" } else if change < 0 { "lose {-change}" } else { "stay" }
}

fn Coin.written(self) -> Text { "{move(@heads)} at {@chance}/2, else {move(@tails)}" }

fn ModelGame.written(self, name: Str) -> Text {
  """
    game {name}
    if fortune mod {@divisor} = 0: {@on_multiples.written()}
    if just lost: {@after_loss.written()}
    otherwise: {@otherwise.written()}
    """
}

test "rotations and repetitions get the gain that they have by themselves, and none beats the leader" (
  a: ModelGame,
  b: ModelGame,
  start: Change,
) {
  lesson = lessons.parse("start {start}\n{a.written("A")}\n{b.written("B")}")
  (found, modulus) = (search.run(lesson, 2, 4), remainders.modulus(lesson.games))
  long_run = run(lesson, found, 4, modulus)
  expect long_run.listed(found, 5)[0] == long_run.leader
  for trial in found.trials {
    gain = Circuit { lesson, order: trial.order, modulus }.gains()[0]
    expect gain.equals(long_run.gain(trial.order))
    expect gain.is_at_most(long_run.gain(long_run.leader))
  }
}
