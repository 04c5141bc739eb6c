// SVG animation that needs no script. Everything loops over one shared duration.
import markup

// Writes a number in as few characters as it needs.
pub fn number(x: F64, places: Size = 1) -> Text {
  text = x.to_fixed(places).without_trailing_zeros()
  if text == "-0" { "0" } else { text }
}

type Key { time: F64, value: Text }

// A value that changes over time. It holds still before its first key and after its last.
pub type Track { duration: F64, places: Size, keys: List<Key> }

pub fn Track.new(duration: F64, places: Size = 1) -> Track { Track { duration, places, keys: [] } }

// Keys have to be added in order of time.
pub fn Track.add(edit self, time: F64, numbers: [F64]) {
  value = numbers.map(x => number(x, @places)).join(" ")

  // While a value holds still, only its first and last keys are needed.
  if @keys is [.., before, last] and before.value == value and last.value == value {
    _ = @keys.pop()
  }

  @keys.push(Key { time, value })
}

// An element's own attribute gets this, so that a viewer without animation shows the last turn.
pub fn Track.final_value(self) -> Text { @keys[@keys.size - 1].value }

pub fn Track.animate(self, attribute: Literal) -> Html {
  @element("animate", "attributeName=\"{attribute}\"")
}

// Returns a group that moves or scales its contents.
pub fn Track.transform(self, kind: Literal, contents: Html) -> Html {
  motion = @element("animateTransform", "attributeName=\"transform\" type=\"{kind}\"")
  "<g transform='{kind}({@final_value()})'>{motion}{contents}</g>"
}

// Returns a group that's seen from one time until another.
pub fn between(begins: F64, ends: F64, duration: F64, contents: Html) -> Html {
  lasts = ends >= duration
  var track = Track.new(duration)
  if begins > 0.0 { track.keys.push(Key { time: 0.0, value: "none" }) }
  track.keys.push(Key { time: begins, value: "inline" })
  if not lasts { track.keys.push(Key { time: ends, value: "none" }) }
  switch = track.element("animate", "attributeName=\"display\" calcMode=\"discrete\"")
  if lasts { "<g>{switch}{contents}</g>" } else { "<g display='none'>{switch}{contents}</g>" }
}

// Html refuses data in an animation's attributes, so this opts out of escaping. Only numbers and
// the program's own literals can get here, and it has to stay that way.
fn Track.element(self, tag: Literal, attributes: Str) -> Html {
  var keys = copy @keys
  if keys[0].time > 0.0 { keys.insert(0, Key { time: 0.0, value: keys[0].value }) }
  keys.push(Key { time: @duration, value: @final_value() })
  times = keys.map(key => number(key.time / @duration, 6)).join(";")
  values = keys.map(key => key.value).join(";")
  timing = "dur=\"{number(@duration, 3)}s\" repeatCount=\"indefinite\""
  markup.any_html("<{tag} {attributes} {timing} keyTimes=\"{times}\" values=\"{values}\"/>")
}
