expect [100.0, 2.54, -0.01].map(x => number(x)) == ["100", "2.5", "0"]

test "a track covers the whole loop, and drops keys that change nothing" {
  var track = Track.new(10.0)
  for (time, x) in [(1.0, 0.0), (2.0, 5.0), (3.0, 5.0), (4.0, 5.0), (5.0, 7.5)] {
    track.add(time, [x])
  }

  expect track.final_value() == "7.5"
  expect track.animate("y")
    .text()
    .ends_with(`keyTimes="0;0.1;0.2;0.4;0.5;1" values="0;0;5;5;7.5;7.5"/>`)
}

test "without animation, only what lasts to the end is seen" {
  passing = between(2.0, 5.0, 10.0, "").text()
  expect passing.starts_with("<g display='none'>")
  expect passing.contains(`keyTimes="0;0.2;0.5;1" values="none;inline;none;none"`)
  expect between(2.0, 10.0, 10.0, "").text().starts_with("<g>")
}
