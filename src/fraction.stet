// Exact fractions of any size.
import big { Integer, Nat }

// A fraction isn't kept in lowest terms, so compare two with `is_at_most` and not with `==`.
pub data Fraction { numerator: Integer, denominator: Nat } where not denominator.is_zero()

pub fn Fraction.of(numerator: Int, denominator: u64) -> Fraction {
  require denominator > 0

  Fraction { numerator: Integer.from_int(numerator), denominator: Nat.from_u64(denominator) }
}

// Returns the share of `whole` that `part` is.
pub fn Fraction.share(part: Nat, whole: Nat) -> Fraction {
  require not whole.is_zero()

  Fraction { numerator: part.to_integer(), denominator: whole }
}

pub spec data Ratio { top: Int, bottom: Int }

// The value of a chance as a teacher writes it, or none if it isn't written properly.
pub spec fn written_chance(text: [u8]) -> Ratio? {
  if text.cut('/') is (top, some(bottom)) {
    if not is_digits(top) or not is_digits(bottom) or value_of_digits(bottom, 10) == 0 {
      return none
    }

    return Ratio { top: value_of_digits(top, 10), bottom: value_of_digits(bottom, 10) }
  }

  is_percent = text.ends_with("%")
  (units, after_point) = (if is_percent { text[..text.size - 1] } else { text }).cut('.')
  decimals = after_point else []
  if not is_digits(units + decimals) { return none }
  scale = big.power(10, decimals.size)
  Ratio {
    top: value_of_digits(units, 10) * scale + value_of_digits(decimals, 10),
    bottom: if is_percent { 100 * scale } else { scale },
  }
}

spec fn is_digits(text: [u8]) -> Bool {
  0 < text.size <= big.max_decimal_digits and every c in text { '0' <= c <= '9' }
}

pub spec fn Fraction.ratio(self) -> Ratio {
  Ratio { top: @numerator.value(), bottom: @denominator.value() }
}

// Reads "1/3", "0.25" or "49.5%" exactly. There's no sign.
pub fn parse(text: Str) -> Fraction? {
  claim (result is none) == (written_chance(text) is none)
  claim if result is some(chance) {
    written_chance(text) == chance.ratio() and chance.numerator.value() >= 0
  }

  if text.cut('/') is (top, some(bottom)) {
    denominator = try Nat.parse_decimal(bottom)
    if denominator.is_zero() { return none }
    return Fraction.share(try Nat.parse_decimal(top), denominator)
  }

  (number, places_for_percent) = match text.strip_suffix("%") {
    some(percent) => (percent, 2)
    none => (text, 0)
  }

  (units, after_point) = number.cut('.')
  decimals = after_point else ""
  digits = try Nat.parse_decimal("{units}{decimals}")
  proof digits_join(units, decimals)
  Fraction.share(digits, Nat.from_u64(10).pow(decimals.size + places_for_percent))
}

proof fn digits_join(left: [u8], right: [u8]) {
  claim value_of_digits(left + right, 10)
    == value_of_digits(left, 10) * big.power(10, right.size) + value_of_digits(right, 10)

  if right.size > 0 { digits_join(left, right[..right.size - 1]) }
}

pub spec fn at_most(a: Fraction, b: Fraction) -> Bool {
  a.numerator.value() * b.denominator.value() <= b.numerator.value() * a.denominator.value()
}

pub proof fn at_most_is_transitive(a: Fraction, b: Fraction, c: Fraction) {
  claim if at_most(a, b) and at_most(b, c) { at_most(a, c) }
}

pub fn Fraction.is_at_most(self, other: Fraction) -> Bool {
  claim result == at_most(self, other)

  left = @numerator.mul(other.denominator.to_integer())
  right = other.numerator.mul(@denominator.to_integer())
  left.compare(right) <= 0
}

pub fn Fraction.equals(self, other: Fraction) -> Bool {
  @is_at_most(other) and other.is_at_most(self)
}

pub fn Fraction.plus(take self, other: Fraction) -> Fraction {
  left = @numerator.mul(other.denominator.to_integer())
  right = other.numerator.mul(@denominator.to_integer())
  Fraction { numerator: left.add(right), denominator: @denominator.mul(other.denominator) }
}

// Returns one minus the fraction.
pub fn Fraction.complement(self) -> Fraction {
  Fraction { ..self, numerator: @denominator.to_integer().sub(@numerator) }
}

pub fn Fraction.minus(self, n: Int) -> Fraction {
  Fraction { ..self, numerator: @numerator.sub(@denominator.to_integer().mul_int(n)) }
}

pub fn Fraction.to_float(self) -> F64 {
  @numerator.divide_to_float(@denominator.to_integer()) else panic("the fraction is too large")
}

pub fn Fraction.lowest_terms(self) -> Fraction {
  claim result.numerator.value() * @denominator.value()
    == @numerator.value() * result.denominator.value()

  common = @numerator.magnitude.gcd(@denominator)
  magnitude = exact_quotient(@numerator.magnitude, common)
  Fraction {
    numerator: Integer.from_sign_and_magnitude(@numerator.negative, magnitude),
    denominator: exact_quotient(@denominator, common),
  }
}

// Writes the fraction in lowest terms, as in "-3/4" or "2".
pub fn Fraction.exact(self) -> Text {
  Fraction { numerator, denominator } = @lowest_terms()
  if denominator == Nat.from_u64(1) { "{numerator}" } else { "{numerator}/{denominator}" }
}

// Rounds to `places` decimal places, with halves away from zero. A negative fraction keeps its
// sign however small it is, so that a tiny loss doesn't read as a draw.
pub fn Fraction.decimal(self, places: Size) -> Text {
  require places > 0

  digits = @rounded_magnitude(places).decimal().pad_start(places + 1, '0')
  point = digits.size - places
  sign = if @numerator.negative { "-" } else { "" }
  "{sign}{digits[..point]}.{digits[point..]}"
}

// Counts in units of the last place.
fn Fraction.rounded_magnitude(self, places: Size) -> Nat {
  claim big.is_rounded_quotient(
    result.value(),
    @numerator.magnitude.value() * big.power(10, places),
    @denominator.value(),
    :half_up,
  )

  doubled = @numerator.magnitude.mul(Nat.from_u64(10).pow(places)).shl(1)
  quotient(doubled.add(@denominator), @denominator.shl(1))
}

// The callers' divisors come from `gcd`, which the library only tests. So this checks that nothing
// is left over, since a probability mustn't be rounded.
pub fn exact_quotient(dividend: Nat, divisor: Nat) -> Nat {
  claim result.value() * divisor.value() == dividend.value() and divisor.value() > 0

  division = dividend.div_rem(divisor) else panic("the divisor is zero")
  if not division.remainder.is_zero() { panic("the divisor goes into the dividend exactly") }
  division.quotient
}

// Rounds down.
pub fn quotient(dividend: Nat, divisor: Nat) -> Nat {
  (dividend.div_rem(divisor) else panic("the divisor is zero")).quotient
}
