// What a file of games says, for claims alone. It follows README.md, and shares no code with the
// reader in lessons.stet. It says nothing about which mistakes are refused.
import ./fraction { Ratio, written_chance }
import ./games { Condition, Game, LastResult, Outcome, State, is_met }

// A game's name, and the lines of the rules that follow it.
pub spec data WrittenGame { name: List<u8>, rules: List<List<u8>> }

pub spec fn written_games(lines: [List<u8>]) -> [WrittenGame] {
  line = lines.last() else return []
  before = written_games(lines[..lines.size - 1])
  match heading(line.trim()) {
    ["game", name] => before + [WrittenGame { name, rules: [] }]
    ["if" | "always" | "otherwise", ..] => {
      game = before.last() else return []
      before[..before.size - 1] + [WrittenGame { ..game, rules: game.rules + [line.trim()] }]
    }
    else => before
  }
}

pub spec fn written_start(lines: [List<u8>]) -> Int? {
  line = lines.last() else return none
  if heading(line.trim()) is ["start", amount] { return parsed_int(amount) }
  written_start(lines[..lines.size - 1])
}

// The words before a line's colon. A comment has none.
pub spec fn heading(line: [u8]) -> [List<u8>] {
  if line.starts_with("#") { [] } else { line.cut(':').0.word_list() }
}

// The text after a line's colon.
pub spec fn body(line: [u8]) -> [u8] { line.cut(':').1 else [] }

// Whether the line begins a game, and goes on with what would be taken for a rule by itself.
pub spec fn hides_rule(line: [u8]) -> Bool {
  heading(line) is ["game", _]
    and body(line).trim().cut(':') is (head, some(_))
    and head.word_list() is ["if" | "always" | "otherwise", ..]
}

// Whether the game has just the written rules, in their order.
pub spec fn spells_game(written: WrittenGame, game: Game) -> Bool {
  written.name == game.name.bytes
    and written.rules.size == game.rules.size + 1
    and spells_rule(written.rules[game.rules.size], [], game.otherwise, game.whole.value())
    and every at, rule in game.rules {
      spells_rule(written.rules[at], rule.conditions, rule.outcomes, game.whole.value())
    }
}

pub spec fn spells_rule(
  line: [u8],
  conditions: [Condition],
  outcomes: [Outcome],
  whole: Int,
) -> Bool {
  spells_conditions(heading(line), conditions) and spells_outcomes(body(line), outcomes, whole)
}

pub spec fn spells_conditions(words: [List<u8>], conditions: [Condition]) -> Bool {
  if words is not ["if", ..] { return conditions.size == 0 }
  phrases = words[1..].split_where(word => word == "and")
  conditions.size == phrases.size
    and every at, condition in conditions { spells_condition(phrases[at], condition) }
}

pub spec fn spells_condition(words: [List<u8>], condition: Condition) -> Bool {
  opaque

  every state: State {
    is_met(condition, state.fortune, state.last) == is_true_of(words, state.fortune, state.last)
  }
}

spec fn is_true_of(words: [List<u8>], fortune: Int, last: LastResult) -> Bool {
  match words {
    ["just", "won"] => last == :won
    ["just", "lost"] => last == :lost
    ["fortune", "mod", m, "=", r] =>
      parsed_int(m) is some(divisor) and divisor > 0 and parsed_int(r) == fortune.floor_mod(divisor)
    ["fortune", sign, number] => parsed_int(number) is some(n) and match sign {
      "<" => fortune < n
      "<=" => fortune <= n
      "=" => fortune == n
      ">=" => fortune >= n
      ">" => fortune > n
      else => false
    }
    else => false
  }
}

// Whether text such as "win 2 at 1/4, else lose 1" lists just these outcomes, with their chances as
// shares of `whole`. The last may leave out its chance. It then has what the others leave, since a
// game's weights add up to its `whole`.
pub spec fn spells_outcomes(text: [u8], outcomes: [Outcome], whole: Int) -> Bool {
  parts = text.parts(',')
  outcomes.size == parts.size and every at, outcome in outcomes {
    spells_outcome(parts[at].word_list(), at == parts.size - 1, outcome.change, Ratio {
      top: outcome.weight.value(),
      bottom: whole,
    })
  }
}

pub spec fn spells_outcome(words: [List<u8>], is_last: Bool, change: Int, chance: Ratio) -> Bool {
  if words is [.., "at", number] {
    spells_change(words[..words.size - 2], change)
      and written_chance(number) is some(written)
      and chance.top * written.bottom == written.top * chance.bottom
  } else {
    is_last and spells_change(if words is ["else", ..] { words[1..] } else { words }, change)
  }
}

pub spec fn spells_change(words: [List<u8>], change: Int) -> Bool {
  match words {
    ["win", stake] => change > 0 and parsed_int(stake) == change
    ["lose", stake] => change < 0 and parsed_int(stake) == -change
    ["stay"] => change == 0
    else => false
  }
}
