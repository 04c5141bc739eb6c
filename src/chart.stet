// Charts each film's expected gain, turn by turn. The origin is the plot's top left corner.
import markup
import ./animation { Track, number }
import ./film { Film }
import ./lessons { Lesson }
import ./orders { Order }
import ./palette { Color }
import ./staging { Staging }
import ./tank { settled }

pub const width = 296.0
pub const height = 310.0

// The gains from `low` to `high` steps, with a line at each step.
type Axis { low: Int, high: Int, step: F64, places: Size }

fn Axis.covering(gains: [F64]) -> Axis {
  var lowest = 0.0, highest = 0.0
  for gain in gains { (lowest, highest) = (min(lowest, gain), max(highest, gain)) }

  // The finest step is the last place that the captions show.
  var places: Size = 4, unit = 0.0001
  while (highest - lowest) / unit > 30.0 {
    unit *= 10.0
    if places > 0 { places -= 1 }
  }

  step = unit * F64(staging.round_number(whole(((highest - lowest) / unit / 6.0).ceil())))
  (low, high) = (whole((lowest / step).floor()), whole((highest / step).ceil()))
  if low == high {
    Axis { low: -1, high: 1, step: 1.0, places }
  } else {
    Axis { low, high, step, places }
  }
}

fn whole(steps: F64) -> Int { steps.to_int() else panic("an axis has only a few steps") }

fn Axis.y(self, gain: F64) -> F64 { (F64(@high) - gain / @step) / F64(@high - @low) * height }

fn gains(film: Film, start: Int) -> List<F64> {
  film.frames.map(frame => frame.expected.minus(start).to_float())
}

fn x_of(turn: Int, plan: Staging) -> F64 { F64(turn) / F64(plan.turns) * width }

pub fn draw(lesson: Lesson, films: [Film], best: Order, plan: Staging) -> Html {
  start = lesson.start
  axis = Axis.covering(films.flat_map(film => gains(film, start)))
  curves = films.map(film => curve(gains(film, start), palette.of(film.order, best), axis, plan))
  dots = films.map(film => dot(gains(film, start), badge(lesson, film.order, best), axis, plan))
  revealed = progress_track(plan, turn => [x_of(turn, plan)])
  """
    {grid_lines(axis)}
    <text class="tick" y="{height + 20.0}">start</text>
    <text class="tick" x="{width}" y="{height + 20.0}" text-anchor="end">turn {plan.turns}</text>
    <clipPath id="revealed"><rect y="-10" width="{width}" height="{height + 20.0}">{revealed.animate("width")}</rect></clipPath>
    <g class="curves" clip-path="url(#revealed)">{curves}</g>
    {dots}
    """
}

fn grid_lines(axis: Axis) -> List<Html> {
  var lines = List<Html>()
  for steps in axis.low..=axis.high {
    gain = F64(steps) * axis.step
    class = if steps == 0 { "start" } else { "grid" }
    lines.push("""
      <path class="{class}" d="M0 {number(axis.y(gain))}H{width}"/><text class="tick" x="-8" y="{number(axis.y(gain) + 4.0)}" text-anchor="end">{label(gain, axis.places)}</text>
      """)
  }

  lines
}

fn label(gain: F64, places: Size) -> Text {
  sign = if gain > 0.0 { "+" } else { "" }
  for (size, suffix) in [(1e12, "T"), (1e9, "B"), (1e6, "M"), (1e3, "k")] {
    if gain.abs() >= size { return "{sign}{number(gain / size)}{suffix}" }
  }

  "{sign}{number(gain, places)}"
}

// A leader that overtakes the best order may play just the same games for the turns that are shown.
// So its curve is dashed and its dot is a ring, which hide nothing beneath them.
fn curve(gains_by_turn: [F64], color: Color, axis: Axis, plan: Staging) -> Html {
  points = List.filled_by(gains_by_turn.size, turn => {
    "{number(x_of(turn, plan))} {number(axis.y(gains_by_turn[turn]))}"
  })

  path = "M{points.join("L")}"
  if color == :gold {
    return "<path stroke='{color.main}' stroke-dasharray='7 6' d='{path}'/>"
  }

  "<path stroke='{color.main}' d='{path}'/>"
}

fn dot(gains_by_turn: [F64], shape: Html, axis: Axis, plan: Staging) -> Html {
  track = progress_track(plan, turn => [x_of(turn, plan), axis.y(gains_by_turn[turn])])
  track.transform("translate", shape)
}

// Games may share a color, so each has its letter too. A mixed order's color is its own.
fn badge(lesson: Lesson, order: Order, best: Order) -> Html {
  color = palette.of(order, best)
  if color == :gold {
    return "<circle r='8' fill='none' stroke='{color.main}' stroke-width='2'/>"
  }

  disc: Html = "<circle r='7' fill='{color.main}'/>"
  [game] = order else return disc
  "{disc}<text class='badge' y='3.6' text-anchor='middle'>{lesson.games[game].name}</text>"
}

// Moves from each turn's value to the next while the water pours.
fn progress_track(plan: Staging, value_after: fn(Int) -> List<F64>) -> Track {
  var track = Track.new(plan.duration)
  for scene in plan.scenes {
    for turn in scene.turns.low..=scene.turns.high {
      track.add(scene.time(turn, 0.0), value_after(turn - 1))
      track.add(scene.time(turn, settled), value_after(turn))
    }
  }

  track
}
