fn verdict_on(text: Str) -> Text {
  lesson = lessons.parse(text)
  verdict(lesson, search.run(lesson, 4, 2))
}

// Each game pays 1 on one parity. What it does on the other is the parameter.
fn parity_games(start: Int, otherwise: Str) -> Text {
  """
    start {start}
    game A
      if fortune mod 2 = 0: win 1
      otherwise: {otherwise}
    game B
      if fortune mod 2 = 1: win 1
      otherwise: {otherwise}
    """
}

expect verdict_on(parity_games(each(-100, 0, 100), "lose 2"))
  == "Every game loses by itself, yet repeating AB wins."

expect verdict_on(parity_games(0, "stay")) == "Repeating AB wins, and beats every game by itself."

expect verdict_on("game A\nalways: lose 1\ngame B\nalways: win 1")
  == "Game B wins by itself, and no order that was tried beats it."

expect verdict_on("start 100\ngame A\nalways: lose 1")
  == "No order that was tried wins. The best is A, which loses."

expect verdict_on("game A\nalways: win 1 at 1/2, else lose 1")
  == "No order that was tried wins. The best is A, which breaks even."
