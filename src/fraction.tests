expect Fraction.of(-6, 8).exact() == "-3/4"
expect Fraction.of(6, 3).exact() == "2"
expect Fraction.of(0, 7).exact() == "0"
expect Fraction.of(1, 4).minus(1).exact() == "-3/4"
expect Fraction.of(-3, 4).to_float() == -0.75

expect Fraction.of(2, 3).decimal(4) == "0.6667"
expect Fraction.of(-25, 2).decimal(2) == "-12.50"
expect Fraction.of(-1, 8).decimal(2) == "-0.13"
expect Fraction.of(0, 5).decimal(2) == "0.00"
expect Fraction.of(-1, 1000).decimal(2) == "-0.00"

test "fractions that no float tells apart are still ordered" {
  larger = Fraction.of(Int.max_value(), u64(Int.max_value()) - 1)
  expect Fraction.of(1, 1).is_at_most(larger)
  expect not larger.is_at_most(Fraction.of(1, 1))
}

test "equal fractions are each at most the other" {
  expect Fraction.of(-1, 2).is_at_most(Fraction.of(-2, 4))
  expect Fraction.of(-2, 4).is_at_most(Fraction.of(-1, 2))
}

expect Fraction.of(1, 6).plus(Fraction.of(1, 3)).exact() == "1/2"
expect Fraction.of(1, 6).complement().exact() == "5/6"

expect parse("2/6")?.exact() == "1/3"
expect parse("0.1")?.exact() == "1/10"
expect parse("49.5%")?.exact() == "99/200"
expect parse("1")?.exact() == "1"
expect parse(each("", ".", "%", "1/0", "1/", "-1/2", "+1", "1.2.3", "1/2%", "1e3", "half")) is none
