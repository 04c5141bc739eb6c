import ./games { LastResult }
import ./lessons
import ./search
import ./tosses { Tosses }

const parrondo: Str = embed "../examples/parrondo.games"

// Films a lone game that has only these outcomes. The tests of the drawing code use this.
pub fn film_of(outcomes: Str, turns: Turns, start: Int = 0, seed: Int = 1) -> Film {
  lesson = lessons.parse("start {start}\ngame A\nalways: {outcomes}")
  record(Opening(lesson, [0], Tosses { seed }), turns)
}

fn is_near(a: F64, b: F64) -> Bool { (a - b).abs() < 1e-12 }

fn Frame.volume(self, is_counted: fn(Flow) -> Bool) -> F64 {
  var total = 0.0
  for flow in @flows {
    if is_counted(flow) { total += flow.chance }
  }

  total
}

test "each turn's flows empty the levels before it, and fill those after it" {
  frames = record(Opening(lessons.parse(parrondo), [0, 1, 1], Tosses { seed: 1 }), 12).frames
  expect frames.size == 13
  for turn in 1..=12 {
    for level in frames[turn - 1].levels {
      expect is_near(frames[turn].volume(flow => flow.from == level.fortune), level.chance)
    }

    for level in frames[turn].levels {
      expect is_near(frames[turn].volume(flow => flow.to == level.fortune), level.chance)
    }
  }
}

test "the player always rides one of the flows" (seed: Int) {
  frames = record(Opening(lessons.parse(parrondo), [1, 0], Tosses { seed }), 6).frames
  for turn in 1..=6 {
    (from, to) = (frames[turn - 1].player, frames[turn].player)
    expect frames[turn].volume(flow => flow.from == from and flow.to == to) > 0.0
  }
}

test "a film ends on the expected fortune that the search found" {
  lesson = lessons.parse(parrondo)
  for trial in search.run(lesson, 7, 3).trials {
    expect record(Opening(lesson, trial.order, Tosses { seed: 1 }), 7).frames[7].expected
      == trial.expected
  }
}

test "a seed gives the same player in every tank, however long it plays" (seed: Int) {
  twins = lessons.parse(
    "game A\nalways: win 1 at 1/2, else stay\ngame B\nalways: win 1 at 50%, else stay"
  )
  long = record(Opening(twins, [0], Tosses { seed }), 12).frames.map(frame => frame.player)
  expect record(Opening(twins, [1, 0], Tosses { seed }), 8).frames.map(frame => frame.player)
    == long[..9]
}

fn path_of(film: Film) -> List<Int> { film.frames.map(frame => frame.player) }

test "a given result counts as the last one, for the next letter and for the seed" (seed: Int) {
  lesson = lessons.parse("""
    game A
      if just won: win 10 at 1/2, else lose 20
      if just lost: lose 300
      otherwise: win 1 at 1/1000, else lose 2
    """)
  expect path_of(record(Opening(lesson, [0], Tosses { given: [:won, :lost], seed }), 3))
    == [0, 1, -19, -319]
}

test "the seed takes over after the given turns, with none of its luck used up" (seed: Int) {
  coin = lessons.parse("game A\nalways: win 1 at 1/2, else lose 1")
  led = path_of(record(Opening(coin, [0], Tosses { given: [:won, :won], seed }), 12))
  expect led[2..]
    == path_of(record(Opening(coin, [0], Tosses { seed }), 10)).map(fortune => fortune + 2)
}

test "given results move only the player" (wins: [Bool; 5], seed: Int) {
  lesson = lessons.parse(parrondo)
  given = wins.map(has_won => if has_won { LastResult.won } else { LastResult.lost })
  plain = record(Opening(lesson, [0, 1, 1], Tosses { seed }), 7).frames
  for turn, frame in record(Opening(lesson, [0, 1, 1], Tosses { given, seed }), 7).frames {
    expect frame == Frame { ..plain[turn], player: frame.player }
  }
}
