fn circuit_of(text: Str, order: Order) -> Circuit {
  lesson = lessons.parse(text)
  Circuit { modulus: remainders.modulus(lesson.games), lesson, order }
}

fn exact_gains(text: Str, order: Order) -> List<Text> {
  circuit_of(text, order).gains().map(gain => gain.exact())
}

fn exact_shares(text: Str, order: Order) -> List<Text> {
  circuit = circuit_of(text, order)
  circuit.shares(circuit.gains()[0]).map(share => share.part.exact())
}

const fair_parrondo = """
  game A
    always: win 1 at 1/2, else lose 1
  game B
    if fortune mod 3 = 0: win 1 at 1/10, else lose 1
    otherwise: win 1 at 3/4, else lose 1
  """

test "Parrondo's fair games gain what the literature says" {
  expect exact_gains(fair_parrondo, [1]) == ["0"]
  expect exact_shares(fair_parrondo, [1]) == ["5/13", "8/13"]
  expect exact_gains(fair_parrondo, [0, 0, 1, 1]).all(gain => gain == "4/163")
  expect exact_gains(fair_parrondo, [0, 1, 0, 1, 1]).all(gain => gain == "3613392/47747645")
}

test "a rotation can fall into another rut, and so can another start" {
  parity = """
    game E
      if fortune mod 2 = 0: win 1 at 3/4, else lose 1
      otherwise: win 1 at 1/10, else lose 1
    game O
      if fortune mod 2 = 1: win 1 at 3/4, else lose 1
      otherwise: win 1 at 1/10, else lose 1
    """
  expect exact_gains(parity, [0, 1]) == ["1/2", "-4/5"]
  expect exact_gains("start -3\n{parity}", [0, 1]) == ["-4/5", "1/2"]
  expect exact_shares("start -3\n{parity}", [1, 0]) == ["1/2", "0", "1/2", "0"]
}

test "an outcome with no chance is no way out of a rut" {
  stuck = "game A\nif just won: lose 1 at 0, else win 2\nif just lost: lose 5\notherwise: win 1"
  expect exact_gains(stuck, [0]) == ["2"]
  expect exact_shares(stuck, [0]) == ["1", "0", "0"]
}

test "a forecast isn't confirmed if one number is wrong, or if every gain is" {
  circuit = circuit_of(fair_parrondo, [0, 1, 1])
  var forecast = circuit.forecast()
  expect circuit.confirms(forecast)

  at = each(0..27)
  match each("a gain", "a head start", "every gain") {
    "a gain" => forecast.gains.numerators[at] = forecast.gains.numerators[at].add_int(1)
    "a head start" =>
      forecast.head_starts.numerators[at] = forecast.head_starts.numerators[at].add_int(1)
    else => for edit gain in forecast.gains.numerators { gain = gain.add_int(1) }
  }

  expect not circuit.confirms(forecast)
}

test "shares have to add up to one, and to give the gain" {
  circuit = circuit_of(fair_parrondo, [1])
  (first, second, is_right) = each((5, 8, true), (10, 16, false), (6, 7, false))
  shares = [
    Share { game: 1, rule: 0, part: Fraction.of(first, 13) },
    Share { game: 1, rule: 1, part: Fraction.of(second, 13) },
  ]
  expect circuit.explains(shares, Fraction.of(0, 1)) == is_right
}
