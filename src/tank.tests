import ./film { film_of }
import ./games { Turns }

// Shows a lone game that has only these outcomes, in a tank that's 100 high.
pub fn tank_of(outcomes: Str, turns: Turns, start: Int = 0, seed: Int = 1) -> Tank {
  shown = film_of(outcomes, turns, start, seed)
  Tank.new(shown, Staging([shown]), 100.0)
}

test "a column's height is its probability once each turn has settled" {
  tank = tank_of("win 1 at 1/4, else lose 1", 2)
  expect [-2, -1, 0, 1, 2].map(column => tank.level_track(column).final_value())
    == ["0.5625", "0", "0.375", "0", "0.0625"]
  expect tank.level_during(1, 0, 0.0) == 1.0
  expect tank.level_during(1, 0, drained) == 0.0
  expect tank.level_during(1, 1, first_landing) == 0.0
  expect tank.level_during(1, 1, settled) == 0.25
}

test "no column overflows its glass" {
  tank =
    tank_of(each("stay", "win 1 at 1/2, else lose 1", "win 3 at 1/9, stay at 1/2, else lose 2"), 30)
  for camera in tank.cameras {
    for turn in camera.scene.turns.low - 1..=camera.scene.turns.high {
      for _, chance in tank.levels[turn] { expect camera.y(chance) >= -100.0 }
    }
  }
}

test "in a column of several fortunes, a label stands where its own fortune is" {
  tank = tank_of("win 35 at 1/37, else lose 1", 60)
  camera = tank.cameras[0]
  expect tank.staging.grid.stride == 5
  expect tank.fortune_axis(camera).any(label => {
    label.text().contains("x=\"{number(camera.x(-0.4))}\"") and label.text().contains(">0<")
  })
}
