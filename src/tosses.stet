// What moves the duck: the results that the class tossed for the first turns, and then a seed.
import ./games { LastResult, Turns }

pub data Tosses { given: List<LastResult> = [], seed: Int }

// Why some results can't be used.
pub data Unusable { reason: Text }

// Reads letters such as "WWLSW".
pub fn parse(letters: Str, turns: Turns) -> List<LastResult> {
  claim succeeds
    == (1 <= letters.size <= turns and every letter in letters.bytes { letter is 'W' | 'L' | 'S' })
  claim if succeeds {
    result.size == letters.size and every at, given in result {
      (given == :won) == (letters[at] == 'W') and (given == :lost) == (letters[at] == 'L')
    }
  }

  if letters.is_empty() {
    fail Unusable { reason: "it has no letters: give W, L or S for each turn" }
  }

  var given = List<LastResult>()
  for at, letter in letters.bytes {
    given.push(match letter {
      'W' => :won
      'L' => :lost
      'S' => :neither
      else => {
        (unknown, _) = letters.bytes.decode_char(at) else panic("the letters before it are ASCII")
        fail Unusable { reason: "letter {at + 1} is `{unknown}`, and not a capital W, L or S" }
      }
    })
  }

  if given.size > turns {
    played = turns.with_noun("turn", "turns")
    fail Unusable { reason: "it has {given.size.with_commas()} letters, for only {played}" }
  }

  given
}
