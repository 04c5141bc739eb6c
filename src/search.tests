import big { Integer }
import ./games { Amount }
import ./remainders { Modulus }

const parrondo: Str = embed "../examples/parrondo.games"

fn ranked_names(text: Str, turns: Turns, max_length: MaxLength) -> List<Text> {
  lesson = lessons.parse(text)
  found = run(lesson, turns, max_length)
  expect found.ranking()[0] == found.best
  found.ranking().map(trial => orders.name(lesson.games, trial.order))
}

expect is_short(lessons.parse(parrondo), 18)
expect not is_short(lessons.parse(parrondo), 19)

test "a search is short up to a million orders, however many games there are" {
  (game_count, longest) = each((3, 12), (10, 5), (15, 5), (16, 4), (26, 4))
  text = List.filled_by(game_count, at => "game {Char(u8(65 + at))}\nalways: stay\n").join("")
  expect is_short(lessons.parse(text), longest)
  expect not is_short(lessons.parse(text), each(longest + 1, 20))
}

test "Parrondo's games lose alone, and ABABB wins the most, as the literature says" {
  found = run(lessons.parse(parrondo), 40, 5)
  expect found.alone().map(trial => trial.expected.numerator.sign()) == [-1, -1]
  expect found.best.order == [0, 1, 0, 1, 1]
  expect found.best.expected.numerator.sign() == 1
}

test "a tie goes to the shortest order, and then to the game that's defined first" {
  twins = "game B\nalways: lose 1\ngame A\nalways: lose 1"
  expect ranked_names(twins, 3, 2) == ["B", "A", "BA", "AB"]
}

test "a lead that's too small for a float still decides" {
  close = """
    game A
      always: win 1 at 0.4, else lose 1
    game B
      always: win 1 at 0.400000000000000000000000000001, else lose 1
    """
  expect ranked_names(close, 3, 2) == ["B", "BA", "AB", "A"]
}

// The model follows every path of wins and losses by itself, and never merges two.
type Sixths = Int where 0 <= it <= 6
type Stake = Int where 1 <= it <= 3
type FewTurns = Int where 1 <= it <= 5
type NearZero = Int where -3 <= it <= 3

data Coin { wins: Sixths, gain: Stake, loss: Stake }
data ModelGame { on_multiples: Coin, after_loss: Coin, otherwise: Coin }

fn Coin.written(self) -> Text { "win {@gain} at {@wins}/6, else lose {@loss}" }

fn ModelGame.written(self, name: Str) -> Text {
  """
    game {name}
    if fortune mod 3 = 0: {@on_multiples.written()}
    if just lost: {@after_loss.written()}
    otherwise: {@otherwise.written()}
    """
}

// Returns the expected fortune after these games, times 6 for each of them.
fn model_total(schedule: [ModelGame], fortune: Int, just_lost: Bool) -> Int {
  game = schedule.first() else return fortune
  coin = if fortune % 3 == 0 {
    game.on_multiples
  } else if just_lost {
    game.after_loss
  } else {
    game.otherwise
  }

  coin.wins * model_total(schedule[1..], fortune + coin.gain, false)
    + (6 - coin.wins) * model_total(schedule[1..], fortune - coin.loss, true)
}

test "every trial matches a model that follows each path" (
  a: ModelGame,
  b: ModelGame,
  start: NearZero,
  turns: FewTurns,
) {
  // A comparison changes how the orders are judged, even if it never holds.
  second = b.written("B").replace("game B", each("game B", "game B\nif fortune > 99: stay"))
  found = run(lessons.parse("start {start}\n{a.written("A")}\n{second}"), turns, 3)
  expect found.trials.size == 14
  for trial in found.trials {
    schedule = List.filled_by(turns, turn => [a, b][trial.order[turn % trial.order.size]])
    expected = Fraction.of(model_total(schedule, start, false), u64(Int(6).pow(turns)))
    expect trial.expected.exact() == expected.exact()
  }
}

// With a twin of one game, and perhaps fewer turns than an order has games, there are many ties.
test "the ranking begins with the best, and goes down by fortune, length and then the file" (
  a: ModelGame,
  b: ModelGame,
  turns: FewTurns,
) {
  found = run(lessons.parse("{a.written("Z")}\n{b.written("Y")}\n{a.written("X")}"), turns, 3)
  keys = found.ranking().map(trial => {
    schedule = List.filled_by(turns, turn => [a, b, a][trial.order[turn % trial.order.size]])
    (-model_total(schedule, 0, false), trial.order.size, trial.order)
  })

  expect keys.size == 3 + 6 + 24
  expect keys[0].2 == found.best.order
  for at in 1..keys.size { expect keys[at - 1] < keys[at] }
}

// With prizes like these, nearly every mix of results leads to a fortune of its own.
type Prize = Amount where it >= 1

data Lottery { small: Prize, large: Prize, loss: Prize, stays: Sixths }
data LotteryGame { on_multiples: Lottery, after_loss: Lottery, otherwise: Lottery }

// Each change, with its chance in tenths.
fn Lottery.outcomes(self) -> List<(Int, Int)> {
  [(@small, 2), (@large, 1), (0, @stays), (-@loss, 7 - @stays)]
}

fn Lottery.written(self) -> Text {
  "win {@small} at 0.2, win {@large} at 0.1, stay at 0.{@stays}, else lose {@loss}"
}

fn LotteryGame.written(self, name: Str, modulus: Modulus) -> Text {
  """
    game {name}
    if just lost: {@after_loss.written()}
    if fortune mod {modulus} = 0: {@on_multiples.written()}
    otherwise: {@otherwise.written()}
    """
}

// Works back from the last turn, with the winnings that are still to come from each remainder,
// after a loss and after any other result.
fn model_winnings(schedule: [LotteryGame], modulus: Modulus, start: Int) -> Fraction {
  var to_come = List.filled(2 * modulus, Integer.from_int(0)), whole = Integer.from_int(1)
  for game in reverse schedule {
    to_come = List.filled_by(2 * modulus, at => {
      lottery = if at >= modulus {
        game.after_loss
      } else if at == 0 {
        game.on_multiples
      } else {
        game.otherwise
      }

      var total = Integer.from_int(0)
      for (change, tenths) in lottery.outcomes() {
        next = (at + change).floor_mod(modulus) + if change < 0 { modulus } else { 0 }
        total = total.add(whole.mul_int(change).add(to_come[next]).mul_int(tenths))
      }

      total
    })

    whole = whole.mul_int(10)
  }

  Fraction { numerator: to_come[start.floor_mod(modulus)], denominator: whole.magnitude }
}

test "any games that the long run accepts are judged in good time, whatever their prizes" (
  a: LotteryGame,
  b: LotteryGame,
  modulus: Modulus,
  start: Amount,
) {
  text = "start {start}\n{a.written("A", modulus)}\n{b.written("B", modulus)}"
  for trial in run(lessons.parse(text), 20, 2).trials {
    schedule = List.filled_by(20, turn => [a, b][trial.order[turn % trial.order.size]])
    expect trial.expected.minus(start).equals(model_winnings(schedule, modulus, start))
  }
}

const streaks: Str = embed "../examples/streaks.games"

test "games that only see the last result can lose alone and win together" {
  lesson = lessons.parse(streaks)
  found = run(lesson, 12, 4)
  expect found.alone().all(trial => trial.expected.minus(lesson.start).numerator.negative)
  expect found.best.expected.minus(lesson.start).numerator.sign() == 1
}
