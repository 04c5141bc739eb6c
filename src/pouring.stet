// Draws each turn's flows as jets that arch from one column into another.
import markup
import ./animation { Track, number }
import ./tank { Camera, Tank, drained, first_landing, settled }

// These are in pixels.
const thinnest_jet = 0.15
const widest_jet = 28.0
const max_lift = 30.0

// All that flows between two columns in one turn.
type Jet { from: Int, to: Int, chance: F64 }

fn jets(tank: Tank, turn: Int) -> List<Jet> {
  grid = tank.staging.grid
  var chances = Map<(Int, Int), F64>()
  for flow in tank.film.frames[turn].flows {
    chances.get_or_insert((grid.column(flow.from), grid.column(flow.to)), 0.0) += flow.chance
  }

  chances.map(((from, to), chance) => Jet { from, to, chance })
}

// Each jet is one long dash that slides along its arch, whose length counts as 100. Its head lands
// as the columns begin to fill, and its tail leaves as they run dry.
pub fn draw(tank: Tank) -> List<Html> {
  duration = tank.staging.duration
  dash = 100.0 * drained / first_landing
  tank.staging.beats().map(beat => {
    (begins, ends) = (beat.time(0.0), beat.time(settled))
    var slide = Track.new(duration)
    slide.add(begins, [dash])
    slide.add(ends, [-100.0])
    arches = jets(tank, beat.turn).filter_map(jet => arch(tank, tank.camera(beat), beat.turn, jet))
    contents: Html = """
      <g stroke-dasharray="{number(dash)} 400">{slide.animate("stroke-dashoffset")}{arches}</g>

      """
    animation.between(begins, ends, duration, contents)
  })
}

// Returns none for a jet that wouldn't be seen.
fn arch(tank: Tank, camera: Camera, turn: Int, jet: Jet) -> Html? {
  thickness = jet.chance / camera.ceiling * min(camera.pitch() * 0.8, widest_jet)
  columns = camera.scene.columns
  if thickness < thinnest_jet or not (columns.has(jet.from) or columns.has(jet.to)) { return none }

  // The feet are off center, so that the jets to and from either side stay apart.
  inset = camera.pitch() * if jet.to < jet.from { -0.1 } else { 0.1 }
  (from, to) = (camera.x(F64(jet.from)) + inset, camera.x(F64(jet.to)) - inset)
  surface = camera.y(max(tank.level(turn - 1, jet.from), tank.level(turn, jet.to)))
  lift = min(max_lift, 6.0 + (to - from).abs() * 0.2 + thickness * 1.5)

  // A parabola peaks halfway to its control point.
  control = "{number((from + to) / 2.0)} {number(2.0 * (surface - lift))}"
  drawn: Html = """
    <path pathLength="100" stroke-width="{number(thickness, 2)}" d="M{number(from)} 0Q{control} {number(to)} 0"/>
    """
  drawn
}
