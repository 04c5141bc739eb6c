// Charts each film's expected gain, turn by turn. The origin is the plot's top left corner.
import markup
import ./animation { Track, number }
import ./film { Film }
import ./lessons { Lesson }
import ./lineup { Lineup, Role }
import ./palette
import ./spacing
import ./staging { Beat, Staging, round_number }
import ./tank { settled }

const width = 260.0

// The games' letters are in a column, this far ahead of the curves.
const letter_lead = 42.0
const letter_radius = 7.0
const letter_pitch = 16

const stripe_length = 9

// The plot is taller if the letters need it to be.
pub fn height_for(lesson: Lesson) -> Int { max(310, letter_pitch * (lesson.games.size - 1)) }

// The gains from `low` to `high` steps, with a line at each step.
type Axis { low: Int, high: Int, step: F64, places: Size, height: F64 }

fn Axis.covering(gains: [F64], height: F64) -> Axis {
  var lowest = 0.0, highest = 0.0
  for gain in gains { (lowest, highest) = (min(lowest, gain), max(highest, gain)) }

  // The finest step is the last place that the captions show.
  var places: Size = 4, unit = 0.0001
  while (highest - lowest) / unit > 30.0 {
    unit *= 10.0
    if places > 0 { places -= 1 }
  }

  step = unit * F64(round_number(whole(((highest - lowest) / unit / 6.0).ceil())))
  (low, high) = (whole((lowest / step).floor()), whole((highest / step).ceil()))
  if low == high {
    Axis { low: -1, high: 1, step: 1.0, places, height }
  } else {
    Axis { low, high, step, places, height }
  }
}

fn whole(steps: F64) -> Int { steps.to_int() else panic("an axis has only a few steps") }

fn Axis.y(self, gain: F64) -> F64 { (F64(@high) - gain / @step) / F64(@high - @low) * @height }

fn gains(film: Film, start: Int) -> List<F64> {
  film.frames.map(frame => frame.expected.minus(start).to_float())
}

fn x_of(turn: Int, staging: Staging) -> F64 { F64(turn) / F64(staging.turns) * width }

// `ys` has the curve's place after each turn, from the start.
type Curve { role: Role, ys: List<F64> }

fn Curve.color(self) -> Str { palette.of(@role).main }

pub fn draw(lesson: Lesson, films: [Film], lineup: Lineup, staging: Staging) -> Html {
  (start, height) = (lesson.start, F64(height_for(lesson)))
  axis = Axis.covering(films.flat_map(film => gains(film, start)), height)
  curves = films.map(film => {
    Curve { role: lineup.role(film.order), ys: gains(film, start).map(gain => axis.y(gain)) }
  })

  alone = curves.filter(curve => curve.role is :alone(_))
  mixed = curves.filter(curve => curve.role is not :alone(_))
  offsets = letter_offsets(alone, height, staging)
  letters = List.filled_by(alone.size, at => {
    alone[at].carry(letter(lesson, alone[at], offsets[at], staging), staging)
  })

  dots = mixed.map(curve => curve.carry(mixed_dot(curve), staging))
  revealed = progress_track(staging, turn => [x_of(turn, staging)])
  """
    {grid_lines(axis)}
    <text class="tick" y="{height + 20.0}">start</text>
    <text class="tick" x="{width}" y="{height + 20.0}" text-anchor="end">turn {staging.turns}</text>
    <clipPath id="revealed"><rect y="-10" width="{width}" height="{height + 20.0}">{revealed.animate("width")}</rect></clipPath>
    <g class="curves" clip-path="url(#revealed)">{strokes(curves, staging)}</g>
    {letters}{dots}
    """
}

fn grid_lines(axis: Axis) -> List<Html> {
  var lines = List<Html>()
  for steps in axis.low..=axis.high {
    gain = F64(steps) * axis.step
    class = if steps == 0 { "start" } else { "grid" }
    lines.push("""
      <path class="{class}" d="M0 {number(axis.y(gain))}H{width}"/><text class="tick" x="-8" y="{number(axis.y(gain) + 4.0)}" text-anchor="end">{label(gain, axis.places)}</text>
      """)
  }

  lines
}

fn label(gain: F64, places: Size) -> Text {
  sign = if gain > 0.0 { "+" } else { "" }
  for (size, suffix) in [(1e12, "T"), (1e9, "B"), (1e6, "M"), (1e3, "k")] {
    if gain.abs() >= size { return "{sign}{number(gain / size)}{suffix}" }
  }

  "{sign}{number(gain, places)}"
}

fn Curve.path(self, staging: Staging) -> Text {
  points = List.filled_by(@ys.size, turn => "{number(x_of(turn, staging))} {number(@ys[turn])}")
  "M{points.join("L")}"
}

// Games that share a whole curve take turns to color it. A leader that overtakes the best order may
// play just the same games for the turns that are shown, so its curve is always dashed.
fn strokes(curves: [Curve], staging: Staging) -> List<Html> {
  paths = curves.map(curve => curve.path(staging))
  List.filled_by(curves.size, at => {
    (color, path) = (curves[at].color(), paths[at])
    beneath = paths[..at].count(other => other == path)
    sharing = paths.count(other => other == path)
    stroke: Html = if curves[at].role == :leader {
      "<path stroke='{color}' stroke-dasharray='7 6' d='{path}'/>"
    } else if beneath > 0 {
      "<path stroke='{color}' stroke-dasharray='{stripe_length} {stripe_length * (sharing - 1)}' stroke-dashoffset='{stripe_length * (sharing - beneath)}' d='{path}'/>"
    } else {
      "<path stroke='{color}' d='{path}'/>"
    }

    stroke
  })
}

// Moves a shape along with the end of the curve.
fn Curve.carry(self, shape: Html, staging: Staging) -> Html {
  progress_track(staging, turn => [x_of(turn, staging), @ys[turn]]).transform("translate", shape)
}

// A mixed order's color is its own. A leader's dot is a ring, which hides nothing beneath it.
fn mixed_dot(curve: Curve) -> Html {
  if curve.role == :leader {
    return "<circle r='8' fill='none' stroke='{curve.color()}' stroke-width='2'/>"
  }

  "<circle r='7' fill='{curve.color()}'/>"
}

// How far a letter is below the end of its curve, at a time.
type Offset { time: F64, below: F64 }

// Games may share a color or a curve, so each has its letter, which a thin line ties to its dot.
fn letter(lesson: Lesson, curve: Curve, offsets: [Offset], staging: Staging) -> Html {
  var tip = Track.new(staging.duration), place = Track.new(staging.duration)
  for offset in offsets {
    tip.add(offset.time, [offset.below])
    place.add(offset.time, [letter_lead, offset.below])
  }

  :alone(game) = curve.role else panic("only a game has a letter")
  (color, name) = (curve.color(), lesson.games[game].name)
  badge: Html = "<circle r='{letter_radius}' fill='{color}'/><text class='badge' y='3.6' text-anchor='middle'>{name}</text>"
  """
    <circle r="3" fill="{color}"/><line class="tie" stroke="{color}" x2="{letter_lead - letter_radius}" y2="{tip.final_value()}">{tip.animate("y2")}</line>{place.transform("translate", badge)}
    """
}

// Keeps each curve's letter clear of the others at all times. So when curves cross, their letters
// don't slide past each other, but change places at once, halfway through the turn.
fn letter_offsets(curves: [Curve], height: F64, staging: Staging) -> List<List<Offset>> {
  var column = LetterColumn { curves, height, offsets: List.filled(curves.size, List<Offset>()) }
  var before = List.filled_by(curves.size, at => at).sorted_by(at => curves[at].ys[1])
  for beat in staging.beats() {
    after = before.sorted_by(at => curves[at].ys[beat.turn])
    column.stack(before, beat, 0.0)
    if after != before {
      column.stack(before, beat, 0.5)
      column.stack(after, beat, 0.5)
    }

    column.stack(after, beat, 1.0)
    before = after
  }

  take column.offsets
}

// `offsets` has a list for each curve's letter, in order of time.
type LetterColumn { curves: [Curve], height: F64, offsets: List<List<Offset>> }

// Places the letters in the sequence `from_top`, for when the curves are this far along their turn.
fn LetterColumn.stack(edit self, from_top: [Int], beat: Beat, along: F64) {
  ends = from_top.map(at => @curves[at].y_during(beat.turn, along))
  for rank, y in spacing.spread(ends, F64(letter_pitch), @height) {
    @offsets[from_top[rank]].push(Offset {
      time: beat.time(along * settled),
      below: y - ends[rank],
    })
  }
}

fn Curve.y_during(self, turn: Int, along: F64) -> F64 {
  (1.0 - along) * @ys[turn - 1] + along * @ys[turn]
}

// Moves from each turn's value to the next while the water pours.
fn progress_track(staging: Staging, value_after: fn(Int) -> List<F64>) -> Track {
  var track = Track.new(staging.duration)
  for beat in staging.beats() {
    track.add(beat.time(0.0), value_after(beat.turn - 1))
    track.add(beat.time(settled), value_after(beat.turn))
  }

  track
}
