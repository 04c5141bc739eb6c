import ./tank { tank_of }

test "the duck lands on the water of the player's column" {
  tank = tank_of("win 1 at 1/4, else lose 1", 1, start: 10, seed: each(0..10))

  // There are seven columns, for the fortunes 7 to 13, and the brim is at 100%.
  landing = if tank.film.frames[1].player == 11 { "501.4 -25" } else { "278.6 -75" }
  expect duck_track(tank).final_value() == landing
}

test "the wedge ends at the expected fortune, and the line stays at the start" {
  tank = tank_of("win 1 at 1/4, else lose 1", 1, start: 10)
  expect expected_fortune(tank).text().starts_with("<g transform='translate(334.3 0)'>")
  expect start_line(tank).text().starts_with("<g transform='translate(390 0)'>")
}
