import ./helpers { after, example_field }

fn seen_at(x: geometry.Coordinate, y: geometry.Coordinate, time: Duration = 0s) -> Flock {
  Flock { at: Point { x, y }, seen: after(time).wall }
}

fn ready_speakers(flocks: Flocks, time: Duration) -> Text {
  field = example_field()
  field.speakers
    .filter(speaker => speaker_state(flocks, field, speaker, after(time).wall) is :ready)
    .map(speaker => speaker.name)
    .join(" ")
}

test "a speaker needs a fresh flock in reach, which it drives outward" {
  var flocks: Flocks = Map()
  expect ready_speakers(flocks, 0s) == ""
  flocks["gulls"] = seen_at(600, 250)
  expect ready_speakers(flocks, 19m) == "north-west south-west"
  expect ready_speakers(flocks, 20m) == ""
}

test "an old, distant flock still rules a speaker out" {
  var flocks: Flocks = Map()
  flocks["rooks"] = seen_at(1900, 30)
  flocks["gulls"] = seen_at(600, 250, 5h)
  expect ready_speakers(flocks, 5h) == "south-west"
}
