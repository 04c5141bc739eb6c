// The words that change from turn to turn.
import markup
import unicode
import ./animation { Track, number }
import ./film { Film }
import ./games { Game }
import ./leaders { LongRun }
import ./lessons { Lesson }
import ./lineup { Role }
import ./orders { Order }
import ./palette
import ./staging { Staging }
import ./tank { drained }

const letter_pitch = 22
const max_description = 60

// These are in pixels. The viewer chooses the font, so the widths allow for a wide one.
const letters_x = 124
const readout_words_width = 132
pub const digit_width = 9

// Shows each frame's caption from the moment that its turn reaches `progress`.
fn for_each_frame(staging: Staging, progress: F64, caption: fn(Int) -> Html) -> List<Html> {
  times = [0.0] + staging.beats().map(beat => beat.time(progress)) + [staging.duration]
  List.filled_by(staging.turns + 1, turn => {
    animation.between(times[turn], times[turn + 1], staging.duration, caption(turn))
  })
}

// This ends at the origin, as a readout does.
pub fn turn_counter(staging: Staging) -> List<Html> {
  for_each_frame(staging, 0.0, turn => {
    "<text class='title' text-anchor='end'>Turn {turn} of {staging.turns}</text>"
  })
}

pub fn readout(film: Film, staging: Staging) -> List<Html> {
  for_each_frame(staging, drained, turn => {
    frame = film.frames[turn]
    """
      <text text-anchor="end"><tspan class="note">duck</tspan> {frame.player}<tspan class="note" dx="14">expected</tspan> {frame.expected.decimal(4)}</text>
      """
  })
}

// What the film's widest readout needs, with a gap before it.
fn readout_width(film: Film) -> Int {
  digits = film.frames.map(frame => "{frame.player}{frame.expected.decimal(4)}".size)
  readout_words_width + digit_width * (digits.max() else panic("a film has its start"))
}

pub fn scale_to_fit(width: Int, room: Int) -> Text { number(min(1.0, F64(room) / F64(width)), 2) }

// The heading shares a line of this width with the readout, and keeps to what that leaves.
pub fn heading(lesson: Lesson, film: Film, role: Role, staging: Staging, line_width: Int) -> Html {
  color = palette.of(role).main
  room = line_width - readout_width(film)
  title = match role {
    :alone(game) => return game_heading(lesson.games[game], color, room)
    :best => "Best order"
    :leader => "Leader"
  }

  scale = scale_to_fit(film.order.size * letter_pitch, room - letters_x)
  """
    <text class="heading"><tspan fill="{color}">{title}</tspan></text>
    <g transform="translate({letters_x} 0) scale({scale})">{letters(lesson, film, staging)}</g>
    """
}

// The inner svg cuts off any text that's still too wide.
fn game_heading(game: Game, color: Str, room: Int) -> Html {
  """
    <svg y="-24" width="{room}" height="36"><text y="24"><tspan class="heading" fill="{color}">{game.name} alone</tspan><tspan class="note" dx="12">{shortened(game.description)}</tspan></text></svg>
    """
}

// This has a line to itself, below the heading.
pub fn long_run_gain(long_run: LongRun, order: Order) -> Html {
  mark: Html = if order == long_run.leader {
    "<tspan dx='14' font-weight='bold' fill='{palette.of(:leader).main}'>Long-run leader</tspan>"
  } else {
    ""
  }

  """
    <text><tspan class="note">long-run gain</tspan> {long_run.gain(order).decimal(4)} <tspan class="note">per turn</tspan>{mark}</text>
    """
}

fn shortened(description: Str) -> Text { unicode.truncate(description, max_description) }

// Spells out the order, with a box that moves to the game that's being played.
fn letters(lesson: Lesson, film: Film, staging: Staging) -> Html {
  spelled = List.filled_by(film.order.size, at => {
    game = film.order[at]
    letter: Html = """
      <text class="heading" x="{at * letter_pitch}" text-anchor="middle"><tspan fill="{palette.of_game(game).main}">{lesson.games[game].name}</tspan></text>
      """
    letter
  })

  box: Html = "<rect class='playing' x='-11' y='-19' width='22' height='25' rx='5'/>"
  "{playing_track(film.order.size, staging).transform("translate", box)}{spelled}"
}

fn playing_track(length: Int, staging: Staging) -> Track {
  var track = Track.new(staging.duration)
  for beat in staging.beats() {
    x = F64((beat.turn - 1) % length * letter_pitch)
    track.add(beat.time(0.0), [x, 0.0])
    track.add(beat.time(tank.settled), [x, 0.0])
  }

  track
}
