import ./film { film_of }
import ./games { Amount }
import ./lessons
import ./opening { Opening }
import ./tosses { Tosses }

expect [0, 1, 2, 3, 5, 6, 11, 501].map(n => round_number(n)) == [1, 1, 2, 5, 5, 10, 20, 1000]

test "large stakes get a column each, with no empty ones between" {
  grid = Staging([film_of("win 100 at 1/2, else lose 100", 10, start: 30)]).grid
  expect grid == Grid { origin: 30, step: 100, stride: 100 }
  expect [-70, 30, 130].map(fortune => grid.column(fortune)) == [-1, 0, 1]
}

test "fortunes share columns when there are too many" {
  // About 250 fortunes are likely, so two to a column aren't enough.
  grid = Staging([film_of("win 35 at 1/37, else lose 1", 60, start: 7)]).grid
  expect grid == Grid { origin: 5, step: 1, stride: 5 }
  expect [4, 5, 9, 10].map(fortune => grid.column(fortune)) == [-1, 0, 0, 1]
  expect grid.position(2.0) == 0.0
}

test "the scenes show every turn once, in order" {
  turns = each(1..30)
  staging = Staging([film_of("stay", turns)])
  var next_turn = 1, time = 0.0
  for scene in staging.scenes {
    expect scene.turns.low == next_turn and scene.begins > time
    next_turn = scene.turns.high + 1
    time = scene.ends()
  }

  expect next_turn == turns + 1 and time < staging.duration
}

test "each turn has a beat in its own scene, and the beats never go back in time" {
  turns = each(1..30)
  staging = Staging([film_of("stay", turns)])
  beats = staging.beats()
  expect beats.map(beat => beat.turn) == List.filled_by(turns, at => at + 1)
  expect beats.all(beat => staging.scenes[beat.scene.number].turns.has(beat.turn))
  expect beats.filter(beat => beat.ends_scene()).map(beat => beat.time(1.0))
    == staging.scenes.map(scene => scene.ends())
  for at in 1..turns { expect beats[at - 1].time(1.0) <= beats[at].time(0.0) }
}

type Stake = Amount where it >= 1
type Thousandths = Int where 0 <= it <= 1000

test "the player and nearly all of the water are always in view" (
  start: Amount,
  gain: Stake,
  loss: Stake,
  wins: Thousandths,
) {
  shown = film_of("win {gain} at {wins}/1000, else lose {loss}", 14, start)
  staging = Staging([shown])
  expect staging.grid.column(start) == 0
  for scene in staging.scenes {
    expect 7 <= scene.columns.high - scene.columns.low + 1 <= 100
    for frame in scene.seen(shown.frames) {
      expect scene.columns.has(staging.grid.column(frame.player))
      var in_view = 0.0
      for column, chance in staging.grid.levels(frame) {
        if scene.columns.has(column) { in_view += chance }
      }

      expect 0.998 <= in_view < 1.000001
    }
  }
}

test "a player whose run is far out in the tail is in view" {
  lesson = lessons.parse("game A\nalways: win {each(1, 1_000_000_000)} at 1/1000000, else lose 1")
  shown = film.record(Opening(lesson, [0], Tosses { given: List.filled(60, :won), seed: 1 }), 60)
  staging = Staging([shown])
  for scene in staging.scenes {
    expect scene.columns.high - scene.columns.low + 1 <= 100
    expect scene.seen(shown.frames)
      .all(frame => scene.columns.has(staging.grid.column(frame.player)))
  }
}
