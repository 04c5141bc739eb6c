import ./tank { tank_of }

test "a column splits into a jet for each possible outcome, as thick as its chance" {
  tank = tank_of("win 2 at 1/4, win 1 at 0, else lose 1", 1)
  expect jets(tank, 1)
    == [Jet { from: 0, to: 2, chance: 0.25 }, Jet { from: 0, to: -1, chance: 0.75 }]
  drawn = draw(tank)[0].text()
  expect drawn.count("<path") == 2
  expect drawn.contains(`stroke-width="7"`) and drawn.contains(`stroke-width="21"`)
}

test "players who reached a fortune in different ways leave it in one jet" {
  tank = tank_of("win 1 at 1/2, else lose 1", 3)
  expect jets(tank, 3).filter(jet => jet.from == 0).map(jet => jet.chance) == [0.25, 0.25]
}
