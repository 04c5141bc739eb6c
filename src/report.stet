// What the command prints.
import io
import unicode
import ./findings { Findings }
import ./fraction { Fraction }
import ./games { Turns }
import ./leaders { LongRun }
import ./lessons { Lesson }
import ./opening { Opening }
import ./orders { Order }
import ./search { Search, Trial }
import ./session { Session }

const orders_listed = 5

pub fn write(findings: Findings, is_exact: Bool, print: fn([u8]) fails io.Error) {
  if is_exact {
    for opening in findings.openings { print_turns(opening, findings.turns, print) }
  }

  print(summary(findings))
  if findings.long_run is some(long_run) {
    print("\n{long_run_summary(findings, long_run, is_exact)}")
  }
}

// Winning and losing are measured from the start, which needn't be zero.
table Prospect | verb: Str {
  losing       | "loses"
  fair         | "breaks even"
  winning      | "wins"
}

fn prospect(lesson: Lesson, trial: Trial) -> Prospect {
  spec total = trial.expected.numerator.value()
  spec at_start = lesson.start * trial.expected.denominator.value()
  claim (result == :winning) == (total > at_start)
  claim (result == :losing) == (total < at_start)

  prospect_of(trial.expected.minus(lesson.start))
}

fn prospect_of(gain: Fraction) -> Prospect {
  claim (result == :winning) == (gain.numerator.value() > 0)
  claim (result == :losing) == (gain.numerator.value() < 0)

  if gain.numerator.is_zero() {
    :fair
  } else if gain.numerator.negative {
    :losing
  } else {
    :winning
  }
}

// Says in one sentence what the search found.
pub fn verdict(lesson: Lesson, found: Search) -> Text {
  best = orders.name(lesson.games, found.best.order)
  outlook = prospect(lesson, found.best)
  if outlook != :winning {
    "No order that was tried wins. The best is {best}, which {outlook.verb}."
  } else if found.best.order.size == 1 {
    "Game {best} wins by itself, and no order that was tried beats it."
  } else if found.alone().all(trial => prospect(lesson, trial) == :losing) {
    "Every game loses by itself, yet repeating {best} wins."
  } else {
    "Repeating {best} wins, and beats every game by itself."
  }
}

fn summary(findings: Findings) -> Text {
  (lesson, found) = (findings.lesson, findings.search)
  tried = found.trials.size.with_noun("order", "orders")
  """
    Expected fortune after {findings.turns.with_noun("turn", "turns")}, starting from {lesson.start}

    Each game alone:
    {trial_table(lesson, found.alone())}
    Best of {tried}, up to length {findings.max_length}:
    {trial_table(lesson, found.ranking().first_items(orders_listed))}
    {verdict(lesson, found)}

    """
}

fn trial_table(lesson: Lesson, trials: [Trial]) -> Text {
  rows = trials.map(trial => {
    name = orders.name(lesson.games, trial.order)
    row: List<Text> = ["  {name}", trial.expected.decimal(4), prospect(lesson, trial).verb]
    row
  })

  unicode.format_table(rows, [:left, :right])
}

// Says in one sentence or two what leads in the long run.
pub fn long_run_verdict(lesson: Lesson, found: Search, long_run: LongRun) -> Text {
  leads = "In the long run the leader is {with_prospect(lesson, long_run, long_run.leader)}."
  if long_run.leader == found.best.order { return leads }
  "{leads} It overtakes {with_prospect(lesson, long_run, found.best.order)}."
}

fn with_prospect(lesson: Lesson, long_run: LongRun, order: Order) -> Text {
  "{orders.name(lesson.games, order)}, which {prospect_of(long_run.gain(order)).verb}"
}

fn long_run_summary(findings: Findings, long_run: LongRun, is_exact: Bool) -> Text {
  (lesson, found) = (findings.lesson, findings.search)
  tried = found.trials.size.with_noun("order", "orders")
  alone = found.alone().map(trial => copy trial.order)
  shares = findings.lineup.orders().map(order => share_line(lesson, long_run, order, is_exact))
  """
    Long-run gain per turn

    Each game alone:
    {gain_table(lesson, long_run, alone, is_exact)}
    Leaders of {tried}, up to length {findings.max_length}:
    {gain_table(lesson, long_run, long_run.listed(found, orders_listed), is_exact)}
    Share of turns under each rule:
    {shares.join("")}
    {long_run_verdict(lesson, found, long_run)}

    """
}

fn written(number: Fraction, is_exact: Bool) -> Text {
  if is_exact { number.exact() } else { number.decimal(4) }
}

fn gain_table(lesson: Lesson, long_run: LongRun, listed: [Order], is_exact: Bool) -> Text {
  rows = listed.map(order => {
    (name, gain) = (orders.name(lesson.games, order), long_run.gain(order))
    row: List<Text> = ["  {name}", written(gain, is_exact), prospect_of(gain).verb]
    row
  })

  unicode.format_table(rows, [:left, :right])
}

fn share_line(lesson: Lesson, long_run: LongRun, order: Order, is_exact: Bool) -> Text {
  shares = long_run.shares(lesson, order).map(share => {
    "{lesson.games[share.game].name}{share.rule + 1} {written(share.part, is_exact)}"
  })

  "  {orders.name(lesson.games, order)}: {shares.join(", ")}\n"
}

// Prints the exact probability of every possible fortune after each turn.
fn print_turns(opening: Opening, turns: Turns, print: fn([u8]) fails io.Error) {
  name = orders.name(opening.lesson.games, opening.order)
  var session = Session.new(opening)
  for _ in 0..turns {
    game = session.next_game().name
    session.play()
    expected = session.expected_fortune().exact()
    print("Order {name}, turn {session.turns_played}, game {game}: expected fortune {expected}\n")
    print(fortune_table(session))
    print("\n")
  }
}

fn fortune_table(session: Session) -> Text {
  rows = session.fortunes().map(((fortune, chance)) => {
    var row: List<Text> = ["  {fortune}", chance.exact()]
    if fortune == session.player.state.fortune { row.push("<- the player") }
    row
  })

  unicode.format_table(rows, [:right])
}
