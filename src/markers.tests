import ./film
import ./lessons
import ./staging
import ./opening { Opening }
import ./tosses { Tosses }

fn tank_of(outcomes: Str, turns: Int, seed: Int) -> Tank {
  shown = film.record(
    Opening(lessons.parse("start 10\ngame A\nalways: {outcomes}"), [0], Tosses { seed }),
    turns,
  )
  Tank.new(shown, staging.plan([shown]), 100.0)
}

test "the duck lands on the water of the player's column" {
  tank = tank_of("win 1 at 1/4, else lose 1", 1, each(0..10))

  // There are seven columns, for the fortunes 7 to 13, and the brim is at 100%.
  landing = if tank.film.frames[1].player == 11 { "501.4 -25" } else { "278.6 -75" }
  expect duck_track(tank).final_value() == landing
}

test "the wedge ends at the expected fortune, and the line stays at the start" {
  tank = tank_of("win 1 at 1/4, else lose 1", 1, 1)
  expect expected_fortune(tank).text().starts_with("<g transform='translate(334.3 0)'>")
  expect start_line(tank).text().starts_with("<g transform='translate(390 0)'>")
}
