// The words that change from turn to turn.
import markup
import ./animation { Track }
import ./film { Film }
import ./lessons { Lesson }
import ./palette
import ./staging { Staging }
import ./tank { drained }

const letter_pitch = 22
const max_description = 60

// Shows each frame's caption from the moment that its turn reaches `progress`.
fn for_each_frame(staging: Staging, progress: F64, caption: fn(Int) -> Html) -> List<Html> {
  var times: List<F64> = [0.0]
  for scene in staging.scenes {
    for turn in scene.turns.low..=scene.turns.high { times.push(scene.time(turn, progress)) }
  }

  times.push(staging.duration)
  List.filled_by(staging.turns + 1, turn => {
    animation.between(times[turn], times[turn + 1], staging.duration, caption(turn))
  })
}

// This ends at the origin, as a readout does.
pub fn turn_counter(staging: Staging) -> List<Html> {
  for_each_frame(staging, 0.0, turn => {
    "<text class='title' text-anchor='end'>Turn {turn} of {staging.turns}</text>"
  })
}

pub fn readout(film: Film, staging: Staging) -> List<Html> {
  for_each_frame(staging, drained, turn => {
    frame = film.frames[turn]
    """
      <text text-anchor="end"><tspan class="note">duck</tspan> {frame.player}<tspan class="note" dx="14">expected</tspan> {frame.expected.decimal(4)}</text>
      """
  })
}

pub fn heading(lesson: Lesson, film: Film, staging: Staging) -> Html {
  color = palette.of(film.order).main
  [position] = film.order else {
    return """
      <text class="heading"><tspan fill="{color}">Best order</tspan></text>
      <g transform="translate(124 0)">{letters(lesson, film, staging)}</g>
      """
  }

  game = lesson.games[position]
  """
    <text><tspan class="heading" fill="{color}">{game.name} alone</tspan><tspan class="note" dx="12">{shortened(game.description)}</tspan></text>
    """
}

fn shortened(description: Str) -> Text {
  if description.char_count() <= max_description { return description }
  var kept = ""
  for c in description.char_list()[..max_description - 1] { kept.push_char(c) }
  "{kept}…"
}

// Spells out the order, with a box that moves to the game that's being played.
fn letters(lesson: Lesson, film: Film, staging: Staging) -> Html {
  spelled = List.filled_by(film.order.size, at => {
    game = film.order[at]
    letter: Html = """
      <text class="heading" x="{at * letter_pitch}" text-anchor="middle"><tspan fill="{palette.of([game]).main}">{lesson.games[game].name}</tspan></text>
      """
    letter
  })

  box: Html = "<rect class='playing' x='-11' y='-19' width='22' height='25' rx='5'/>"
  "{playing_track(film.order.size, staging).transform("translate", box)}{spelled}"
}

fn playing_track(length: Int, staging: Staging) -> Track {
  var track = Track.new(staging.duration)
  for scene in staging.scenes {
    for turn in scene.turns.low..=scene.turns.high {
      x = F64((turn - 1) % length * letter_pitch)
      track.add(scene.time(turn, 0.0), [x, 0.0])
      track.add(scene.time(turn, tank.settled), [x, 0.0])
    }
  }

  track
}
