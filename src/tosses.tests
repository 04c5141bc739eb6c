expect parse("WWLSW", each(5, 6)) == [:won, :won, :lost, :neither, :won]

fn refusal_of(letters: Str, turns: Turns) -> Text {
  _ = parse(letters, turns) catch e { return e.reason }
  panic("the letters were accepted")
}

expect refusal_of("", 3) == "it has no letters: give W, L or S for each turn"
expect refusal_of("WL", 1) == "it has 2 letters, for only 1 turn"

test "the first unknown letter is named whole, even if there are too many" {
  letter = each("X", "w", " ", ",", "é", "🎲")
  expect refusal_of("W{letter}?", each(1, 3))
    == "letter 2 is `{letter}`, and not a capital W, L or S"
}
