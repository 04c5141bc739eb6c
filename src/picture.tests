import ./games { Amount }
import ./remainders { Modulus }
import ./lessons

type Stake = Amount where it >= 1
type Thousandths = Int where 0 <= it <= 1000
type FewTurns = Int where 1 <= it <= 5

test "any stakes can be drawn" (
  start: Amount,
  gain: Stake,
  loss: Stake,
  wins: Thousandths,
  turns: FewTurns,
  seed: Int,
  has_long_run: Bool,
) {
  lesson = lessons.parse("""
    start {start}
    game A
      always: win {gain} at {wins}/1000, else lose {loss}
    game B
      if just lost: win {loss} at {wins}/1000, else stay
      otherwise: lose 1
    """)
  modulus: Modulus? = if has_long_run { 1 } else { none }
  svg = draw(Findings(lesson, turns, 2, modulus, Tosses { seed }))
  expect svg.ends_with("</svg>\n")
  expect not svg.contains("NaN") and not svg.contains("inf;") and not svg.contains("\"inf\"")
}
