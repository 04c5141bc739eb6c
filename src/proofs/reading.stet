// Why a lesson is what its text says: the drafts follow the text, and the games follow the drafts.
part of lessons

spec fn Reader.has_read(self, lines: [List<u8>]) -> Bool {
  games = written_games(lines)
  (@start is none) == (written_start(lines) is none)
    and (@start else 0) == (written_start(lines) else 0)
    and @drafts.size == games.size
    and every at, draft in @drafts { drafts_game(games[at], draft) }
}

spec fn drafts_game(written: WrittenGame, draft: Draft) -> Bool {
  written.name == draft.name.bytes
    and written.rules.size == draft.rules.size
    and every at, rule in draft.rules { drafts_rule(written.rules[at], rule) }
}

spec fn drafts_rule(line: [u8], rule: DraftRule) -> Bool {
  spells_conditions(heading(line), rule.conditions) and drafts_outcomes(body(line), rule.outcomes)
}

spec fn has_new_rule(drafts: [Draft], before: [Draft], line: [u8]) -> Bool {
  last = drafts.size - 1
  drafts.size == before.size > 0
    and drafts[..last] == before[..last]
    and drafts[last].name == before[last].name
    and drafts[last].rules.last() is some(rule)
    and drafts[last].rules == before[last].rules + [rule]
    and drafts_rule(line, rule)
}

// Whether the game has the draft's rules in their order, and every weight is exactly its chance.
spec fn finishes(game: Game, draft: Draft) -> Bool {
  game.name == draft.name
    and game.rules.size == draft.rules.size - 1
    and draft.rules[game.rules.size].conditions.size == 0
    and weighs(game.otherwise, draft.rules[game.rules.size].outcomes, game.whole)
    and every at, rule in game.rules {
      rule.conditions == draft.rules[at].conditions
        and weighs(rule.outcomes, draft.rules[at].outcomes, game.whole)
    }
}

spec fn weighs(outcomes: [Outcome], drafts: [DraftOutcome], whole: Nat) -> Bool {
  outcomes.size == drafts.size and every at, outcome in outcomes {
    outcome.change == drafts[at].change
      and outcome.weight.value() * drafts[at].chance.denominator.value()
        == drafts[at].chance.numerator.magnitude.value() * whole.value()
  }
}

spec fn drafts_outcomes(text: [u8], outcomes: [DraftOutcome]) -> Bool {
  parts = text.parts(',')
  outcomes.size == parts.size and every at, outcome in outcomes {
    spells_outcome(
      parts[at].word_list(),
      at == parts.size - 1,
      outcome.change,
      outcome.chance.ratio(),
    )
  }
}

proof fn finishing_keeps_the_text(written: WrittenGame, draft: Draft, game: Game) {
  require drafts_game(written, draft), finishes(game, draft)
  claim spells_game(written, game)

  last = game.rules.size
  weighing_keeps_the_text(
    body(written.rules[last]),
    draft.rules[last].outcomes,
    game.otherwise,
    game.whole,
  )

  // The same goes for each rule before the last.
  prove every at, rule in game.rules {
    spells_outcomes(body(written.rules[at]), rule.outcomes, game.whole.value())
  } by {
    // Giving the chances one denominator changes none of them.
    weighing_keeps_the_text(
      body(written.rules[at]),
      draft.rules[at].outcomes,
      rule.outcomes,
      game.whole,
    )
  }
}

proof fn weighing_keeps_the_text(
  text: [u8],
  drafts: [DraftOutcome],
  outcomes: [Outcome],
  whole: Nat,
) {
  require drafts_outcomes(text, drafts), weighs(outcomes, drafts, whole)
  claim spells_outcomes(text, outcomes, whole.value())

  parts = text.parts(',')
  prove every at, outcome in outcomes {
    spells_outcome(parts[at].word_list(), at == parts.size - 1, outcome.change, Ratio {
      top: outcome.weight.value(),
      bottom: whole.value(),
    })
  } by {
    same_chance(
      parts[at].word_list(),
      at == parts.size - 1,
      outcome.change,
      drafts[at].chance,
      Ratio { top: outcome.weight.value(), bottom: whole.value() },
    )
  }
}

proof fn same_chance(
  words: [List<u8>],
  is_last: Bool,
  change: Int,
  chance: Fraction,
  share: Ratio,
) {
  require spells_outcome(words, is_last, change, chance.ratio())
  require share.top * chance.denominator.value()
    == chance.numerator.magnitude.value() * share.bottom
  claim spells_outcome(words, is_last, change, share)
}

// The prover doesn't see by itself that strings and their bytes split in the same places.
proof fn text_splits_as_bytes_do(text: [Str], bytes: [List<u8>]) {
  require text == bytes
  claim text.split_where(word => word == "and") == bytes.split_where(word => word == "and")

  if text.find_where(word => word == "and") is some(at) {
    text_splits_as_bytes_do(text[at + 1..], bytes[at + 1..])
  }
}
