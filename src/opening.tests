// Returns none if the order's duck can follow the letters.
fn obstacle(order: Order, letters: Str) -> Text? {
  lesson = lessons.parse("""
    start 10
    game A
      if just lost: win 1 at 0, else stay
      otherwise: win 2 at 1/4, win 3 at 1/4, else lose 1
    game B
      if fortune = 12: win 1
      otherwise: win 1 at 1/2, else lose 1
    """)
  given = tosses.parse(letters, 9)
  _ = Opening(lesson, order, Tosses { given, seed: 1 }) catch e { return e.reason }
  none
}

test "a letter is judged by the rule that the duck has come to" {
  expect obstacle([0], "WLSW") is none
  expect obstacle([0], "WLW")
    == "the duck would have to win on turn 3 of order A, and game A gives that no chance at fortune 11"
  expect obstacle([0], "S")
    == "the duck would have to stay on turn 1 of order A, and game A gives that no chance at fortune 10"
  expect obstacle([1, 0], "WL") is none
  expect obstacle([0, 1], "WL")
    == "the duck would have to lose on turn 2 of order AB, and game B gives that no chance at fortune 12"
}
