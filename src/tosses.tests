expect parse("WWLSW", each(5, 6)) == [:won, :won, :lost, :neither, :won]

fn refusal_of(letters: Str, turns: Turns) -> Text {
  _ = parse(letters, turns) catch e { return e.reason }
  panic("the letters were accepted")
}

expect refusal_of("", 3) == "it has no letters: give W, L or S for each turn"
expect refusal_of("WL", 1) == "it has 2 letters, for only 1 turn"

test "the first unknown letter is named whole, even if there are too many" {
  letter = each("X", "w", " ", ",", "é", "🎲")
  expect refusal_of("W{letter}?", each(1, 3))
    == "letter 2 is `{letter}`, and not a capital W, L or S"
}

// Returns none if the order's duck can follow the letters.
fn obstacle(order: Order, letters: Str) -> Text? {
  lesson = lessons.parse("""
    start 10
    game A
      if just lost: win 1 at 0, else stay
      otherwise: win 2 at 1/4, win 3 at 1/4, else lose 1
    game B
      if fortune = 12: win 1
      otherwise: win 1 at 1/2, else lose 1
    """)
  Tosses { given: parse(letters, 9), seed: 1 }.check(lesson, order) catch e { return e.reason }
  none
}

test "a letter is judged by the rule that the duck has come to" {
  expect obstacle([0], "WLSW") is none
  expect obstacle([0], "WLW")
    == "the duck would have to win on turn 3 of order A, and game A gives that no chance at fortune 11"
  expect obstacle([0], "S")
    == "the duck would have to stay on turn 1 of order A, and game A gives that no chance at fortune 10"
  expect obstacle([1, 0], "WL") is none
  expect obstacle([0, 1], "WL")
    == "the duck would have to lose on turn 2 of order AB, and game B gives that no chance at fortune 12"
}
