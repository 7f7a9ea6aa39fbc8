import ./helpers { after, example_field }

fn seen_at(x: geometry.Coordinate, y: geometry.Coordinate, time: Duration = 0s) -> Flock {
  Flock { at: Point { x, y }, seen: after(time).wall }
}

fn ready_speakers(flocks: Flocks, time: Duration) -> Text {
  field = example_field()
  field.speakers
    .filter(speaker => speaker_state(flocks, field, speaker, after(time).wall) is :ready)
    .map(speaker => speaker.name)
    .join(" ")
}

test "a speaker needs a fresh flock in reach, which it drives outward" {
  var flocks: Flocks = Map()
  expect ready_speakers(flocks, 0s) == ""
  flocks["gulls"] = seen_at(600, 250)
  expect ready_speakers(flocks, 19m) == "north-west south-west"
  expect ready_speakers(flocks, 20m) == ""
}

test "an old, distant flock still rules a speaker out" {
  var flocks: Flocks = Map()
  flocks["rooks"] = seen_at(1900, 30)
  flocks["gulls"] = seen_at(600, 250, 5h)
  expect ready_speakers(flocks, 5h) == "south-west"
}

test "fresh flocks are taken by their distance from the centre line, and then by name" {
  var flocks: Flocks = Map()
  flocks["on the approach"] = seen_at(-900, 0, 1h)
  flocks["c"] = seen_at(550, 250, 1h)
  flocks["b"] = seen_at(2150, 200, 1h)
  flocks["stale"] = seen_at(550, 10)
  flocks["a"] = seen_at(560, -250, 1h)
  flocks["z"] = seen_at(550, 249, 1h)
  expect by_urgency(flocks, example_field(), after(1h).wall).join(", ")
    == "z, a, b, c, on the approach"
}
