import ./lessons

fn after_turns(rules: Str, turns: Int) -> Distribution {
  game = lessons.parse("game A\n{rules}").games[0]
  var distribution = Distribution.certain(0)
  for _ in 0..turns { distribution = distribution.after(game) }
  distribution
}

fn Distribution.listed(self) -> Text {
  @fortunes().map(((fortune, chance)) => "{fortune}: {chance.exact()}").join(", ")
}

const fair_coin = "always: win 1 at 1/2, else lose 1"

expect Distribution.certain(7).listed() == "7: 1"
expect after_turns(fair_coin, 4).listed() == "-4: 1/16, -2: 1/4, 0: 3/8, 2: 1/4, 4: 1/16"
expect after_turns("always: win 2 at 1/3, else lose 3", 5).expected_fortune().exact() == "-20/3"

test "a fortune that can't be reached isn't listed" {
  expect after_turns("always: win 1 at 0, else lose 1", 3).listed() == "-3: 1"
}

test "the last result is remembered" {
  streak = "if just won: win 1\nif just lost: stay\notherwise: win 1 at 1/2, else lose 1"
  expect after_turns(streak, 3).listed() == "-2: 1/4, 0: 1/4, 3: 1/2"
}

test "probabilities stay exact far beyond a float's digits" {
  (fortune, chance) = after_turns(fair_coin, 100).fortunes()[50]
  expect fortune == 0
  expect chance.exact() == "12611418068195524166851562157/158456325028528675187087900672"
}
