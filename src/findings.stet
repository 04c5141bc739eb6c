// All that a run works out before it writes anything. The report and the picture are made from it.
import ./games { Turns }
import ./leaders { LongRun }
import ./lessons { Lesson }
import ./lineup { Lineup }
import ./opening { Opening }
import ./remainders { Modulus, go_by }
import ./search { MaxLength, Search }
import ./tosses { Tosses }

pub type Findings {
  pub readonly lesson: Lesson,
  pub readonly turns: Turns,
  pub readonly max_length: MaxLength,
  pub readonly search: Search,
  pub readonly long_run: LongRun?,
  pub readonly lineup: Lineup,
  pub readonly tosses: Tosses,
  pub readonly openings: List<Opening>,  // There's one for each order in the lineup.
}

// The long run is worked out only if there's a modulus. Fails if some tank's duck can't follow the
// given results.
pub fn Findings.new(
  take lesson: Lesson,
  turns: Turns,
  max_length: MaxLength,
  long_run_modulus: Modulus?,
  take tosses: Tosses,
) -> Findings {
  proved require if long_run_modulus is some(modulus) { go_by(lesson.games, modulus) }

  found = search.run(lesson, turns, max_length)
  long_run = long_run_modulus.map(modulus => leaders.run(lesson, found, max_length, modulus))
  lineup = Lineup(found, long_run)
  openings = lineup.orders().map(order => Opening(lesson, order, tosses))
  Findings { lesson, turns, max_length, search: found, long_run, lineup, tosses, openings }
}
