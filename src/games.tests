fn sure(change: Amount) -> List<Outcome> { [Outcome { change, weight: Nat.from_u64(2) }] }

fn holding(fortune: Int) -> State { State { fortune, last: :neither } }

expect holding(3).after(2) == State { fortune: 5, last: :won }
expect holding(0).after(-1) == State { fortune: -1, last: :lost }
expect holding(3).after(2).after(0) == holding(5)

expect Condition.remainder(3, 2).holds(holding(-1))
expect Condition.remainder(3, 0).holds(holding(-3))
expect not Condition.below(2).holds(holding(2))
expect not Condition.above(2).holds(holding(2))

test "the first rule whose conditions all hold gives the odds" {
  rules: List<Rule> = [
    Rule { conditions: [:above(0), :last(:won)], outcomes: sure(1) },
    Rule { conditions: [:above(0)], outcomes: sure(2) },
  ]
  game = Game.checked("A", "", rules, sure(3), Nat.from_u64(2)) else panic("it adds up")
  expect game.outcomes(State { fortune: 1, last: :won }) == sure(1)
  expect game.outcomes(State { fortune: 1, last: :lost }) == sure(2)
  expect game.outcomes(State { fortune: 0, last: :won }) == sure(3)
}

test "there's no game whose chances don't add up to one" {
  too_much = Rule { conditions: [], outcomes: sure(1) + sure(2) }
  expect Game.checked("A", "", [too_much], sure(1), Nat.from_u64(2)) is none
  expect Game.checked("A", "", [], sure(1), Nat.from_u64(3)) is none
  expect Game.checked("A", "", [], [], Nat.zero()) is none
}
