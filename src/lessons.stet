// Reads the file in which a teacher defines games. README.md describes its format.
part proofs/reading

import big { Nat }
import ./fraction { Fraction, Ratio, exact_quotient, written_chance }
import ./games { Amount, Condition, Divisor, Game, Outcome, Rule }
import ./notation {
  WrittenGame, body, heading, hides_rule, spells_change, spells_condition, spells_conditions,
  spells_game, spells_outcome, spells_outcomes, written_games, written_start,
}

pub data Lesson { start: Amount, games: List<Game> } where games.size > 0

pub data Mistake { line_number: Int, message: Text }

// What's wrong with the line that's being read.
type Problem { message: Text }

// A game as it's written, before its chances are given one denominator.
type Draft { name: Text, description: Text, line_number: Int, rules: List<DraftRule> = [] }
type DraftRule { conditions: List<Condition>, outcomes: List<DraftOutcome> }
type DraftOutcome { change: Amount, chance: Fraction }

type Reader { start: Amount? = none, drafts: List<Draft> = [] }

pub fn parse(text: Str) -> Lesson {
  // The lesson has the start and the games that the text gives, and nothing else.
  spec file = text.trim_prefix("\u{feff}").lines()
  claim if succeeds {
    result.start == (written_start(file) else 0)
      and result.games.size == written_games(file).size
      and every at, game in result.games { spells_game(written_games(file)[at], game) }
  }

  // No rule is lost by being taken for a description.
  claim if succeeds {
    every line in file { not hides_rule(line.trim()) }
  }

  lines = text.trim_prefix("\u{feff}").lines()
  var reader = Reader {}
  for index, line in lines {
    invariant reader.has_read(lines[..index])
    invariant every earlier in lines[..index] { not hides_rule(earlier.trim()) }

    line_number = index + 1
    reader.read(line.trim(), line_number) catch problem {
      fail Mistake { line_number, message: problem.message }
    }
  }

  finished = reader.drafts.map(draft => draft.finish())
  if finished.is_empty() {
    fail Mistake { line_number: 1, message: "there are no games: begin one with `game A`" }
  }

  prove every at, game in finished { spells_game(written_games(lines)[at], game) } by {
    finishing_keeps_the_text(written_games(lines)[at], reader.drafts[at], game)
  }

  Lesson { start: reader.start else 0, games: finished }
}

fn Reader.read(edit self, line: Str, line_number: Int) {
  claim if succeeds {
    match heading(line) {
      ["start", amount] =>
        @drafts == old @drafts and @start is some(start) and parsed_int(amount) == start
      ["game", name] => @start == old @start
        and @drafts.size == old @drafts.size + 1
        and @drafts[..@drafts.size - 1] == old @drafts
        and drafts_game(WrittenGame { name, rules: [] }, @drafts[@drafts.size - 1])
      ["if" | "always" | "otherwise", ..] =>
        @start == old @start and has_new_rule(@drafts, old @drafts, line)
      else => self == old self
    }
  }

  claim if succeeds { not hides_rule(line) }

  if line.is_empty() or line.starts_with("#") { return }
  (head, rest) = line.cut(':')
  words = head.words().list()
  match (words, rest) {
    (["start", amount], none) => {
      if @start is not none { fail Problem { message: "the start is given twice" } }
      @start = parse_amount(amount)
    }
    (["game", name], _) => @begin_game(name, (rest else "").trim(), line_number)
    (["always" | "otherwise"], some(outcomes)) => @add_rule([], outcomes)
    (["if", ..], some(outcomes)) => @add_rule(parse_conditions(words), outcomes)
    else => fail Problem {
      message: "expected `start N`, `game A`, `if ...: ...`, `otherwise: ...` or `always: ...`",
    }
  }
}

fn Reader.begin_game(edit self, name: Str, description: Str, line_number: Int) {
  if name.size != 1 or name[0] is not 'A'..='Z' {
    fail Problem { message: "a game's name is one capital letter, from A to Z" }
  }

  if @drafts.any(draft => draft.name == name) {
    fail Problem { message: "there's already a game {name}" }
  }

  if reads_as_rule(description) {
    fail Problem { message: "this description reads as a rule, which needs a line of its own" }
  }

  @drafts.push(Draft { name, description, line_number })
}

fn reads_as_rule(description: Str) -> Bool {
  (head, rest) = description.cut(':')
  rest is not none and head.words().list() is ["if" | "always" | "otherwise", ..]
}

fn Reader.add_rule(edit self, conditions: [Condition], outcomes: Str) {
  edit draft = @drafts.last() else fail Problem { message: "expected `game A` before its rules" }
  if draft.is_complete() {
    fail Problem { message: "this rule is never used, since the one above covers every case" }
  }

  draft.rules.push(DraftRule { conditions, outcomes: parse_outcomes(outcomes) })
}

fn Draft.is_complete(self) -> Bool { @rules.last() is some(rule) and rule.conditions.is_empty() }

fn Draft.finish(self) -> Game {
  claim if succeeds { finishes(result, self) }

  if not @is_complete() {
    message = "game {@name} has to end with an `otherwise:` or `always:` rule"
    fail Mistake { line_number: @line_number, message }
  }

  whole = common_denominator(@rules.flat_map(rule => rule.outcomes))
  rules = @rules.map(rule => {
    Rule { conditions: rule.conditions, outcomes: weigh(rule.outcomes, whole) }
  })

  last = rules.size - 1
  Game.checked(@name, @description, rules[..last], rules[last].outcomes, whole)
    else panic("each rule's chances were added up as it was read")
}

fn common_denominator(outcomes: [DraftOutcome]) -> Nat {
  var common = Nat.from_u64(1)
  for outcome in outcomes {
    denominator = outcome.chance.lowest_terms().denominator
    common = common.mul(exact_quotient(denominator, denominator.gcd(common)))
  }

  common
}

fn weigh(outcomes: [DraftOutcome], whole: Nat) -> List<Outcome> {
  claim weighs(result, outcomes, whole)

  outcomes.map(outcome => {
    weight =
      exact_quotient(outcome.chance.numerator.magnitude.mul(whole), outcome.chance.denominator)
    Outcome { change: outcome.change, weight }
  })
}

// Reads a heading such as "if fortune > 0 and just won".
fn parse_conditions(words: [Str]) -> List<Condition> {
  proved require words is ["if", ..]
  claim if succeeds { spells_conditions(words, result) }

  proof text_splits_as_bytes_do(words[1..], words[1..])
  words[1..].split_where(word => word == "and").map(phrase => parse_condition(phrase))
}

fn parse_condition(words: [Str]) -> Condition {
  claim if succeeds { spells_condition(words, result) }

  match words {
    ["just", "won"] => :last(:won)
    ["just", "lost"] => :last(:lost)
    ["fortune", "<", limit] => :below(parse_amount(limit))
    ["fortune", "<=", limit] => :below(parse_amount(limit) + 1)
    ["fortune", "=", fortune] => :exactly(parse_amount(fortune))
    ["fortune", ">=", limit] => :above(parse_amount(limit) - 1)
    ["fortune", ">", limit] => :above(parse_amount(limit))
    ["fortune", "mod", divisor, "=", remainder] => {
      remainder_condition(parse_amount(divisor), parse_amount(remainder))
    }
    else => fail Problem {
      message: "expected a condition such as `fortune mod 3 = 0`, `fortune >= 5` or `just won`",
    }
  }
}

fn remainder_condition(divisor: Amount, remainder: Amount) -> Condition {
  if not (0 <= remainder < divisor) {
    fail Problem { message: "`fortune mod M = R` needs an R from 0 to M - 1" }
  }

  :remainder(Divisor(divisor), remainder)
}

// Reads outcomes such as "win 2 at 1/4, stay at 25%, else lose 1".
fn parse_outcomes(text: Str) -> List<DraftOutcome> {
  claim if succeeds { drafts_outcomes(text, result) }

  parts = text.split(',').list()
  var outcomes = List<DraftOutcome>(), total = Fraction.of(0, 1)
  for at, part in parts {
    invariant outcomes.size == at
    invariant every earlier, outcome in outcomes {
      spells_outcome(
        parts[earlier].word_list(),
        earlier == parts.size - 1,
        outcome.change,
        outcome.chance.ratio(),
      )
    }

    words = part.words().list()
    if words.size > 2 and words[words.size - 2] == "at" {
      chance = parse_chance(words[words.size - 1])
      outcomes.push(DraftOutcome { change: parse_change(words[..words.size - 2]), chance })
      total = total.plus(chance)
    } else if parts.size == 1 or (at == parts.size - 1 and words is ["else", ..]) {
      change = parse_change(if words is ["else", ..] { words[1..] } else { words })
      if not total.is_at_most(Fraction.of(1, 1)) { fail wrong_total(total) }
      return outcomes + [DraftOutcome { change, chance: total.complement() }]
    } else {
      fail Problem { message: "expected outcomes such as `win 1 at 49%, else lose 1`" }
    }
  }

  if not total.complement().numerator.is_zero() { fail wrong_total(total) }
  outcomes
}

fn wrong_total(total: Fraction) -> Problem {
  Problem { message: "the chances add up to {total.exact()}, and not to 1" }
}

fn parse_change(words: [Str]) -> Amount {
  claim if succeeds { spells_change(words, result) }

  match words {
    ["win", stake] => parse_stake(stake)
    ["lose", stake] => -parse_stake(stake)
    ["stay"] => 0
    else => fail Problem { message: "expected an outcome such as `win 2`, `lose 1` or `stay`" }
  }
}

fn parse_stake(word: Str) -> Amount {
  stake = parse_amount(word)
  if stake < 1 {
    fail Problem { message: "a win or a loss is at least 1: for 0, write `stay`" }
  }

  stake
}

fn parse_amount(word: Str) -> Amount {
  if word.to_int() is some(number) and Amount.of(number) is some(amount) { return amount }
  fail Problem { message: "expected a whole number within a billion of zero, but found `{word}`" }
}

fn parse_chance(word: Str) -> Fraction {
  fraction.parse(word) else fail Problem {
    message: "expected a chance such as 1/3, 0.25 or 49.5%, but found `{word}`",
  }
}
