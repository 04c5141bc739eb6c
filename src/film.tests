import ./search

const parrondo: Str = embed "../examples/parrondo.games"

fn is_near(a: F64, b: F64) -> Bool { (a - b).abs() < 1e-12 }

fn Frame.volume(self, is_counted: fn(Flow) -> Bool) -> F64 {
  var total = 0.0
  for flow in @flows {
    if is_counted(flow) { total += flow.chance }
  }

  total
}

test "each turn's flows empty the levels before it, and fill those after it" {
  frames = record(lessons.parse(parrondo), [0, 1, 1], 12, 1).frames
  expect frames.size == 13
  for turn in 1..=12 {
    for level in frames[turn - 1].levels {
      expect is_near(frames[turn].volume(flow => flow.from == level.fortune), level.chance)
    }

    for level in frames[turn].levels {
      expect is_near(frames[turn].volume(flow => flow.to == level.fortune), level.chance)
    }
  }
}

test "the player always rides one of the flows" (seed: Int) {
  frames = record(lessons.parse(parrondo), [1, 0], 6, seed).frames
  for turn in 1..=6 {
    (from, to) = (frames[turn - 1].player, frames[turn].player)
    expect frames[turn].volume(flow => flow.from == from and flow.to == to) > 0.0
  }
}

test "a film ends on the expected fortune that the search found" {
  lesson = lessons.parse(parrondo)
  for trial in search.run(lesson, 7, 3).trials {
    expect record(lesson, trial.order, 7, 1).frames[7].expected == trial.expected
  }
}

test "a seed gives the same player in every tank, however long it plays" (seed: Int) {
  twins = lessons.parse(
    "game A\nalways: win 1 at 1/2, else stay\ngame B\nalways: win 1 at 50%, else stay"
  )
  long = record(twins, [0], 12, seed).frames.map(frame => frame.player)
  expect record(twins, [1, 0], 8, seed).frames.map(frame => frame.player) == long[..9]
}
