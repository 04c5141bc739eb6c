import ./lessons

// Makes a game from each list of conditions, with a rule for each of them.
fn modulus_for(conditions: [List<Text>]) -> Modulus {
  games = List.filled_by(conditions.size, at => {
    rules = conditions[at].map(condition => "if {condition}: win 1\n").join("")
    "game {Char(u8(90 - at))}\n{rules}otherwise: stay\n"
  })

  modulus(lessons.parse(games.join("")).games)
}

expect modulus_for([[], ["just won"]]) == 1
expect modulus_for([["fortune mod 4 = 0 and fortune mod 6 = 2"], ["fortune mod 10 = 3"]]) == 60
expect modulus_for([["fortune mod 60 = 0", "fortune mod 60 = 1"]]) == 60

expect modulus_for([["fortune mod {each(61, 1_000_000_000)} = 0"]]) fails :too_many_remainders
expect modulus_for([["fortune mod 7 = 0"], ["fortune mod 9 = 0"]]) fails :too_many_remainders

test "the first game that compares is named, even if its rule is out of reach" {
  unreachable = "just won and fortune {each("<", "<=", "=", ">=", ">")} 5"
  expect modulus_for([
    ["fortune mod 61 = 0"],
    ["just won", unreachable],
    ["fortune = 0"],
  ]) fails :compares("Y")
}
