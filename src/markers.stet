// Draws what moves with the water: the sample player, who is a rubber duck, and the expected
// fortune.
import markup
import ./animation { Track, number }
import ./tank { Camera, Tank, settled }

const hop_height = 20.0
const hop_steps = 6

// The duck's origin is the middle of its waterline.
const duck_shape: Html = """
  <g stroke="#091324" stroke-width="0.8"><path d="M-12 -11Q-7 -7 -2 -9L7 -9Q12 -6 10 -1Q8 3 0 3Q-12 3 -12 -11Z" fill="#ffd23f"/><path d="M9 -16L15 -14L9 -11.5Z" fill="#ff7a29"/><circle cx="4.5" cy="-14" r="5.5" fill="#ffd23f"/></g><path d="M-6 -5Q-1 1 4 -4" fill="none" stroke="#d99a00" stroke-width="1.3"/><circle cx="6.3" cy="-15.3" r="1.1" fill="#091324"/>
  """

// Where the duck floats once a turn is over.
fn perch(tank: Tank, camera: Camera, turn: Int) -> (F64, F64) {
  column = tank.staging.grid.column(tank.film.frames[turn].player)
  (camera.x(F64(column)), camera.y(tank.level(turn, column)))
}

fn duck_track(tank: Tank) -> Track {
  var track = Track.new(tank.staging.duration)
  for beat in tank.staging.beats() {
    (from_x, from_y) = perch(tank, tank.camera(beat), beat.turn - 1)
    (to_x, to_y) = perch(tank, tank.camera(beat), beat.turn)

    // The more the two levels differ, the higher it has to jump to come down on the second.
    hop = hop_height + (to_y - from_y).abs() * 0.3
    for step in 0..=hop_steps {
      along = F64(step) / F64(hop_steps)
      x = from_x + (to_x - from_x) * along
      y = from_y + (to_y - from_y) * along - hop * 4.0 * along * (1.0 - along)
      track.add(beat.time(along * settled), [x, y])
    }

    // It rests there until the camera zooms.
    if beat.ends_scene() { track.add(beat.scene.ends(), [to_x, to_y]) }
  }

  track
}

pub fn duck(tank: Tank) -> Html { duck_track(tank).transform("translate", duck_shape) }

fn expected_x(tank: Tank, camera: Camera, turn: Int) -> F64 {
  grid = tank.staging.grid
  camera.x(grid.position(tank.film.frames[turn].expected.minus(grid.origin).to_float()))
}

// Follows the expected fortune after the turn that `turn_shown` picks for each turn.
fn fortune_track(tank: Tank, turn_shown: fn(Int) -> Int) -> Track {
  var track = Track.new(tank.staging.duration)
  for beat in tank.staging.beats() {
    from = expected_x(tank, tank.camera(beat), turn_shown(beat.turn - 1))
    to = expected_x(tank, tank.camera(beat), turn_shown(beat.turn))
    track.add(beat.time(0.0), [from, 0.0])
    track.add(beat.time(settled), [to, 0.0])
    if beat.ends_scene() { track.add(beat.scene.ends(), [to, 0.0]) }
  }

  track
}

// The wedge is the point on which the water would balance.
pub fn expected_fortune(tank: Tank) -> Html {
  wedge: Html = "<path d='M0 1L6 11H-6Z' fill='#fff'/>"
  fortune_track(tank, turn => turn).transform("translate", wedge)
}

pub fn start_line(tank: Tank) -> Html {
  line: Html = "<path class='start' d='M0 0V{number(-tank.cameras[0].height)}'/>"
  fortune_track(tank, _ => 0).transform("translate", line)
}
