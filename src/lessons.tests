import ./games { State }

const parrondo: Str = embed "../examples/parrondo.games"

// Describes the odds that the first game gives, as in "1 at 1/3, -1 at 2/3".
fn odds(text: Str, state: State) -> Text {
  game = parse(text).games[0]
  game.outcomes(state)
    .map(outcome => "{outcome.change} at {Fraction.share(outcome.weight, game.whole).exact()}")
    .join(", ")
}

fn holding(fortune: Int) -> State { State { fortune, last: :neither } }

fn mistake(text: Str) -> Text {
  _ = parse(text) catch e { return "{e.line_number}: {e.message}" }
  "none"
}

fn rule_mistake(rule: Str) -> Text { mistake("game A\n{rule}\notherwise: stay") }

test "Parrondo's games" {
  lesson = parse(parrondo)
  expect lesson.games.map(game => game.name) == ["A", "B"]
  expect lesson.games[0].description == "a coin that's slightly unfair"
  expect lesson.games[1].whole == Nat.from_u64(200)
  expect odds(parrondo, holding(0)) == "1 at 99/200, -1 at 101/200"
}

test "a file from a Windows editor" {
  expect parse("\u{feff}start -4\r\ngame A\r\n\talways: stay\r\n").start == -4
}

test "each rule keeps its own chances" {
  text = """
    game A
      if just won and fortune > 0: win 2 at 1/3, stay at 0.25, else lose 5
      if just lost: win 1 at 1/7, lose 1 at 6/7
      otherwise: lose 3
    """
  expect odds(text, State { fortune: 1, last: :won }) == "2 at 1/3, 0 at 1/4, -5 at 5/12"
  expect odds(text, State { fortune: 1, last: :lost }) == "1 at 1/7, -1 at 6/7"
  expect odds(text, State { fortune: 0, last: :won }) == "-3 at 1"
}

fn fortunes_where(condition: Str) -> List<Int> {
  text = "game A\nif {condition}: win 1\notherwise: stay"
  [-2, -1, 0, 1, 2].filter(fortune => odds(text, holding(fortune)) == "1 at 1")
}

expect fortunes_where("fortune < 1") == [-2, -1, 0]
expect fortunes_where("fortune <= 1") == [-2, -1, 0, 1]
expect fortunes_where("fortune = -1") == [-1]
expect fortunes_where("fortune >= 1") == [1, 2]
expect fortunes_where("fortune > 1") == [2]
expect fortunes_where("fortune mod 3 = 1") == [-2, 1]

test "chances that don't add up to one are refused" {
  expect mistake("game A\nalways: win 1 at 0.33, lose 1 at 2/3")
    == "2: the chances add up to 299/300, and not to 1"
  expect mistake("game A\nalways: win 1 at 60%, stay at 60%, else lose 1")
    == "2: the chances add up to 6/5, and not to 1"
  expect mistake("game A\nalways: win 1 at 100%, else lose 1") == "none"
}

// The proofs only say what an accepted file means, so this checks which are accepted.
test "a rule is accepted just if its chances add up to one" {
  (fifths, tenths) = (each(0..=5), each(0..=10))
  listed = "win 1 at {fifths}/5, stay at {tenths * 10}%"
  total = Fraction.of(2 * fifths + tenths, 10).exact()
  refusal = "2: the chances add up to {total}, and not to 1"
  expect rule_mistake("if just won: {listed}") == if total == "1" { "none" } else { refusal }
  expect rule_mistake("if just won: {listed}, else lose 1")
    == if 2 * fifths + tenths <= 10 { "none" } else { refusal }
}

test "a total that's off by less than a float can tell is refused" {
  third = each("0.33333333333333333333333333", "0.33333333333333333333333334")
  expect rule_mistake("if just won: win 1 at {third}, lose 1 at 2/3")
    .starts_with("2: the chances add up to")
}

test "a mistake in a rule names its line" {
  expect rule_mistake("if: stay").starts_with("2: expected a condition")
  expect rule_mistake("if just won and: stay").starts_with("2: expected a condition")
  expect rule_mistake("if fortune mod 0 = 0: stay").starts_with("2: `fortune mod M = R` needs")
  expect rule_mistake("if fortune mod 3 = 3: stay").starts_with("2: `fortune mod M = R` needs")
  expect rule_mistake("if just won:").starts_with("2: expected an outcome")
  expect rule_mistake("if just won: win -1").starts_with("2: a win or a loss is at least 1")
  expect rule_mistake("if just won: win 1000000001").starts_with("2: expected a whole number")
  expect rule_mistake("if just won: win 1 at 1/0").starts_with("2: expected a chance")
  expect rule_mistake("if just won: else stay, win 1 at 1").starts_with("2: expected outcomes")
  expect rule_mistake("always: stay").starts_with("3: this rule is never used")
}

test "a mistake in the file's shape names its line" {
  expect mistake("# empty").starts_with("1: there are no games")
  expect mistake("always: stay") == "1: expected `game A` before its rules"
  expect mistake("start 1\nstart 2") == "2: the start is given twice"
  expect mistake("game coin").starts_with("1: a game's name is one capital letter")
  expect mistake("game A\nalways: stay\ngame A") == "3: there's already a game A"
  expect mistake("\ngame A\nif just won: stay").starts_with("2: game A has to end with")
  expect mistake("hello").starts_with("1: expected `start N`")
}

// The proofs don't say that the other descriptions are accepted.
test "a description is refused just if it has a colon, after a rule's first word" {
  word = each("if", "always", "otherwise", "iffy", "If", "always,", "not if", "# if", ": if")
  rest = each("", " you dare", ":", ": stay", " : stay", "\tjust won: win 1", " a loser: 2 to 1")
  text = "game A\nalways: stay\ngame B:{each("", " ", " \t")}{word}{rest}\notherwise: stay"
  if word is "if" | "always" | "otherwise" and rest.contains(":") {
    expect mistake(text).starts_with("3: ") and mistake(text).contains("a line of its own")
  } else {
    expect parse(text).games[1].description == "{word}{rest}"
  }
}

test "a damaged file is read or refused, without a panic" (position: u16, new_byte: u8?) {
  var damaged = copy parrondo.bytes
  at = Int(position) % damaged.size
  if new_byte is some(byte) { damaged[at] = byte } else { damaged.truncate(at) }
  _ = mistake(damaged.utf8_lossy())
}
