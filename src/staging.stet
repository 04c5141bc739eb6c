// Decides which column holds each fortune, which columns are in view, and when each turn is shown.
// All the films share one staging, so that they can be compared.
import ./film { Film, Frame }

const max_columns = 96
const min_columns = 7

// At most this much probability is out of view on each side.
const hidden_tail = 0.001

// These are in seconds.
const opening_pause = 1.2
const zoom_time = 0.6
const closing_pause = 5.0

// Possible fortunes differ by multiples of `step`. A column covers `stride`, which is more than one
// step only if the columns would otherwise be too thin to see. Column 0 begins at the fortune
// `origin`, and holds the starting fortune.
pub data Grid { origin: Int, step: Int, stride: Int }

pub fn Grid.column(self, fortune: Int) -> Int { (fortune - @origin).floor_div(@stride) }

pub fn Grid.lowest_fortune(self, column: Int) -> Int { @origin + column * @stride }

// Where a fortune that's `above_origin` lies, if each column's middle is at its number.
pub fn Grid.position(self, above_origin: F64) -> F64 {
  (above_origin - F64(@stride - @step) / 2.0) / F64(@stride)
}

// Returns the probability in each column that has any.
pub fn Grid.levels(self, frame: Frame) -> Map<Int, F64> {
  var levels = Map<Int, F64>()
  for level in frame.levels {
    levels.get_or_insert(@column(level.fortune), 0.0) += level.chance
  }

  levels
}

// This includes both ends.
pub data Span { low: Int, high: Int }

pub fn Span.has(self, n: Int) -> Bool { @low <= n <= @high }

pub fn Span.including(self, n: Int) -> Span { Span { low: min(@low, n), high: max(@high, n) } }

// A run of turns during which the camera keeps still. It zooms between one scene and the next.
// Scenes are numbered from 0.
pub data Scene { number: Size, turns: Span, columns: Span, begins: F64, turn_time: F64 }

fn Scene.time(self, turn: Int, progress: F64) -> F64 {
  @begins + (F64(turn - @turns.low) + progress) * @turn_time
}

pub fn Scene.ends(self) -> F64 { @time(@turns.high, 1.0) }

// Takes an item for each frame, and returns those that are seen in the scene. They include the one
// before its first turn.
pub fn Scene.seen<T>(self, by_frame: [T]) -> [T] { by_frame[@turns.low - 1..@turns.high + 1] }

// The showing of one turn.
pub data Beat { turn: Int, scene: Scene }

// Returns the time at which `progress`, from 0 to 1, of the turn has been shown.
pub fn Beat.time(self, progress: F64) -> F64 { @scene.time(@turn, progress) }

pub fn Beat.ends_scene(self) -> Bool { @turn == @scene.turns.high }

pub data Staging { grid: Grid, scenes: List<Scene>, turns: Int, duration: F64 }

pub fn Staging.new(films: [Film]) -> Staging {
  turns = films[0].frames.size - 1
  grid = choose_grid(films, turns)
  var scenes = List<Scene>(), first = 1, begins = opening_pause
  while first <= turns {
    // Each scene is about as long as all those before it, and is played faster.
    last = if first * 3 > turns { turns } else { first * 2 + 1 }
    fortunes = fortunes_to_show(films, last)
    scene = Scene {
      number: scenes.size,
      turns: Span { low: first, high: last },
      columns: with_margin(grid.column(fortunes.low), grid.column(fortunes.high)),
      begins,
      turn_time: 0.45 + 1.75 / F64(first).sqrt(),
    }

    first = last + 1
    begins = scene.ends() + zoom_time
    scenes.push(scene)
  }

  Staging { grid, scenes, turns, duration: begins + closing_pause }
}

// Returns a beat for each turn, from the first to the last.
pub fn Staging.beats(self) -> List<Beat> {
  var beats = List<Beat>()
  beats.reserve(@turns)
  for scene in @scenes {
    for turn in scene.turns.low..=scene.turns.high { beats.push(Beat { turn, scene }) }
  }

  beats
}

fn with_margin(low: Int, high: Int) -> Span {
  margin = max(1, (min_columns - (high - low + 1)).ceil_div(2))
  Span { low: low - margin, high: high + margin }
}

fn choose_grid(films: [Film], turns: Int) -> Grid {
  start = films[0].frames[0].player
  var common = 0
  for film in films {
    for frame in film.frames {
      for level in frame.levels { common = common.gcd(level.fortune - start) }
    }
  }

  step = if common == 0 { 1 } else { common }  // It's 0 if the fortune never changes.
  shown = fortunes_to_show(films, turns)
  stride = step * round_number(((shown.high - shown.low) / step + 1).ceil_div(max_columns))
  Grid { origin: start - (start - start.floor_mod(step)).floor_mod(stride), step, stride }
}

// Covers the players, the expected fortunes and all but the tails, up to and including this turn.
fn fortunes_to_show(films: [Film], last_turn: Int) -> Span {
  start = films[0].frames[0].player
  var span = Span { low: start, high: start }
  for film in films {
    for frame in film.frames[..last_turn + 1] {
      expected = frame.expected.to_float().to_int() else panic("it lies between two fortunes")
      span = span.including(frame.player).including(expected)
      span = span.including(end_of_tail(frame.levels))
      span = span.including(end_of_tail(frame.levels.reversed()))
    }
  }

  span
}

fn end_of_tail(levels: [film.Level]) -> Int {
  var tail = 0.0
  for level in levels {
    tail += level.chance
    if tail > hidden_tail { return level.fortune }
  }

  panic("the chances add up to one")
}

// Returns the first of 1, 2, 5, 10, 20, 50 and so on that's at least `n`.
pub fn round_number(n: Int) -> Int {
  var power = 1
  loop {
    for digit in [1, 2, 5] {
      if digit * power >= n { return digit * power }
    }

    power *= 10
  }
}
