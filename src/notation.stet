// What a file of games says, for claims alone. It follows README.md, and shares no code with the
// reader in lessons.stet. It says nothing about which mistakes are refused.
import ./fraction { Ratio, written_chance }
import ./games { Outcome }

// Whether text such as "win 2 at 1/4, else lose 1" lists just these outcomes, with their chances as
// shares of `whole`. The last may leave out its chance. It then has what the others leave, since a
// game's weights add up to its `whole`.
pub spec fn spells_outcomes(text: [u8], outcomes: [Outcome], whole: Int) -> Bool {
  parts = text.parts(',')
  outcomes.size == parts.size and every at, outcome in outcomes {
    spells_outcome(parts[at].word_list(), at == parts.size - 1, outcome.change, Ratio {
      top: outcome.weight.value(),
      bottom: whole,
    })
  }
}

pub spec fn spells_outcome(words: [List<u8>], is_last: Bool, change: Int, chance: Ratio) -> Bool {
  if words is [.., "at", number] {
    spells_change(words[..words.size - 2], change)
      and written_chance(number) is some(written)
      and chance.top * written.bottom == written.top * chance.bottom
  } else {
    is_last and spells_change(if words is ["else", ..] { words[1..] } else { words }, change)
  }
}

pub spec fn spells_change(words: [List<u8>], change: Int) -> Bool {
  match words {
    ["win", stake] => change > 0 and parsed_int(stake) == change
    ["lose", stake] => change < 0 and parsed_int(stake) == -change
    ["stay"] => change == 0
    else => false
  }
}
