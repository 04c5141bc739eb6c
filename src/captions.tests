import ./film { film_of }

expect shortened("a coin") == "a coin"
expect shortened("é".repeat(61)) == "é".repeat(59) + "…"
expect shortened("運".repeat(31)) == "運".repeat(29) + "…"

test "each frame has its own readout, and only the last is seen without animation" {
  shown = film_of("win 2", 3)
  readouts = readout(shown, Staging([shown])).map(html => html.xml())
  expect readouts.map(text => text.starts_with("<g>")) == [false, false, false, true]
  expect readouts[0].contains("expected</tspan> 0.0000")
  expect readouts[3].contains("duck</tspan> 6<") and readouts[3].contains(" 6.0000")
}

test "the box goes back to the first letter when the order repeats" {
  expect playing_track(3, Staging([film_of("win 2", 3)])).final_value() == "44 0"
  expect playing_track(3, Staging([film_of("win 2", 4)])).final_value() == "0 0"
}
