// Draws one film as a row of glass columns, whose water is each fortune's probability. The origin
// is at the left end of the floor, so everything above it has a negative y.
import markup
import ./animation { Track, number }
import ./film { Film }
import ./staging { Beat, Scene, Span, Staging, round_number }

pub const width = 780

// The share of a column's width that's glass, with the rest left as a gap.
const glass_share = 0.88

// During a turn every column drains, while what has left it lands in others. These are fractions of
// the turn, which ends with a rest.
pub const first_landing = 0.22
pub const drained = 0.63
pub const settled = 0.85

// How a scene looks in one tank. `ceiling` is the probability that fills a column to the brim.
pub data Camera { scene: Scene, ceiling: F64, height: F64 }

pub fn Camera.pitch(self) -> F64 {
  F64(width) / F64(@scene.columns.high - @scene.columns.low + 1)
}

pub fn Camera.x(self, column: F64) -> F64 { (column - F64(@scene.columns.low) + 0.5) * @pitch() }

pub fn Camera.y(self, chance: F64) -> F64 { -chance / @ceiling * @height }

// `levels` has each frame's probability by column.
pub data Tank { film: Film, staging: Staging, cameras: List<Camera>, levels: List<Map<Int, F64>> }

pub fn Tank.new(take film: Film, staging: Staging, height: F64) -> Tank {
  levels = film.frames.map(frame => staging.grid.levels(frame))
  cameras = staging.scenes.map(scene => {
    seen = scene.seen(levels).flat_map(frame => frame.values())
    peak = seen.max() else panic("there's always some water")
    Camera { scene, ceiling: ceiling_for(peak), height }
  })

  Tank { film, staging, cameras, levels }
}

fn ceiling_for(peak: F64) -> F64 {
  [0.02, 0.04, 0.06, 0.1, 0.16, 0.2, 0.3, 0.4, 0.5, 0.6, 0.8].first_where(c => c >= peak) else 1.0
}

pub fn Tank.camera(self, beat: Beat) -> Camera { @cameras[beat.scene.number] }

pub fn Tank.level(self, turn: Int, column: Int) -> F64 { @levels[turn].get(column) else 0.0 }

// Returns a column's level partway through a turn.
pub fn Tank.level_during(self, turn: Int, column: Int, progress: F64) -> F64 {
  left = 1.0 - (progress / drained).clamp(0.0, 1.0)
  landed = ((progress - first_landing) / (settled - first_landing)).clamp(0.0, 1.0)
  @level(turn - 1, column) * left + @level(turn, column) * landed
}

// The columns are drawn one unit apart, and as high as their probability. The camera scales them.
pub fn Tank.water(self, fill: Str) -> Html {
  var shown = Span { low: 0, high: 0 }
  for scene in @staging.scenes {
    shown = shown.including(scene.columns.low).including(scene.columns.high)
  }

  var columns = List<Html>()
  for column in shown.low..=shown.high {
    track = @level_track(column)
    columns.push("""
      <rect x="{number(F64(column) - glass_share / 2.0, 2)}" width="{glass_share}" height="{track.final_value()}">{track.animate("height")}</rect>

      """)
  }

  @through_camera("<g fill='{fill}'>{columns}</g>")
}

fn Tank.level_track(self, column: Int) -> Track {
  var track = Track.new(@staging.duration, 4)
  for beat in @staging.beats() {
    for progress in [0.0, first_landing, drained, settled] {
      track.add(beat.time(progress), [@level_during(beat.turn, column, progress)])
    }
  }

  track
}

fn Tank.through_camera(self, contents: Html) -> Html {
  var pan = Track.new(@staging.duration, 2), zoom = Track.new(@staging.duration, 3)
  for camera in @cameras {
    for time in [camera.scene.begins, camera.scene.ends()] {
      pan.add(time, [camera.x(0.0), 0.0])
      zoom.add(time, [camera.pitch(), camera.y(1.0)])
    }
  }

  pan.transform("translate", zoom.transform("scale", contents))
}

// Draws the glass and both axes. Each scene has its own, which are hidden while the camera zooms.
pub fn Tank.scenery(self) -> List<Html> {
  @cameras.map(camera => {
    scene = camera.scene
    begins = if scene.turns.low == 1 { 0.0 } else { scene.begins }
    ends = if scene.turns.high == @staging.turns { @staging.duration } else { scene.ends() }
    contents: Html = "{glasses(camera)}{chance_axis(camera)}{@fortune_axis(camera)}"
    animation.between(begins, ends, @staging.duration, contents)
  })
}

// One thick dashed line draws them all.
fn glasses(camera: Camera) -> Html {
  (glass, gap) = (camera.pitch() * glass_share, camera.pitch() * (1.0 - glass_share))
  """
    <path class="glass" d="M{number(gap / 2.0, 2)} {number(-camera.height / 2.0)}H{width}" stroke-width="{number(camera.height)}" stroke-dasharray="{number(glass, 3)} {number(gap, 3)}"/>
    """
}

fn chance_axis(camera: Camera) -> List<Html> {
  [camera.ceiling / 2.0, camera.ceiling].map(chance => {
    y = camera.y(chance)
    """
      <path class="grid" d="M0 {number(y)}H{width}"/><text class="tick" x="-8" y="{number(y + 4.0)}" text-anchor="end">{number(chance * 100.0)}%</text>
      """
  })
}

fn Tank.fortune_axis(self, camera: Camera) -> List<Html> {
  (grid, columns) = (@staging.grid, camera.scene.columns)
  digits =
    max("{grid.lowest_fortune(columns.low)}".size, "{grid.lowest_fortune(columns.high)}".size)
  label_width = 20 + 8 * digits
  spacing = round_number(((columns.high - columns.low + 1) * label_width).ceil_div(width))
  var labels = List<Html>()
  for column in columns.low..=columns.high {
    fortune = grid.lowest_fortune(column)
    if fortune.floor_div(grid.stride) % spacing != 0 { continue }
    x = camera.x(grid.position(F64(fortune - grid.origin)))
    labels.push("""
      <text class="tick" x="{number(x)}" y="24" text-anchor="middle">{fortune}</text>
      """)
  }

  labels
}
