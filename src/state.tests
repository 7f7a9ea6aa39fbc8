import ./helpers { after, example_field }
import ./wear

fn State.see(
  edit self,
  name: Name,
  x: geometry.Coordinate,
  y: geometry.Coordinate,
  time: Duration,
) {
  @flocks[name] = flocks.Flock { at: Point { x, y }, seen: after(time).wall }
}

fn only_falcon() -> Airfield {
  field = example_field()
  Airfield { ..field, sounds: field.sounds.filter(sound => sound.name == "falcon") }
}

fn State.long_rest(self, field: Airfield, now: Instant) -> Duration? {
  long_rest_left(Scorecard.of(@history), field, field.sounds[0], "unknown", now)
}

// Sees the gulls again, and takes a turn.
fn State.turn(edit self, time: Duration) -> Playing {
  var rng = random.new(1)
  @see("gulls", 600, 250, time)
  @begin(only_falcon(), after(time), edit rng)
}

test "nothing begins during a hold, or on top of another play" {
  var state = State.new()
  state.holds.add_movement("BA1")
  expect state.turn(0s) fails Skip.held
  _ = state.holds.clear_movement("BA1")
  expect state.turn(14h) fails Skip.held  // It's 23:00.
  expect state.turn(20h).number == 1
  expect state.turn(21h) fails Skip.playing
}

test "a sound's rest is counted from when it ended" {
  var state = State.new()
  _ = state.turn(0s)
  state.end(each(Ending.all), 15s)
  expect state.turn(5m + 14s) fails Skip.all_resting
  expect state.turn(5m + 15s).sound == "falcon"
}

test "a worn-out sound gets a long rest, then a trial, and another rest if that's ignored" {
  var state = State.new()
  for time in [0s, 10m, 20m, 6h + 20m] {
    if time > 6h { expect state.turn(time - 1s) fails Skip.all_resting }
    state.history.set_result(state.turn(time).number, :ignored)
    state.end(:finished, time + 15s)
  }

  field = only_falcon()
  expect state.long_rest(field, 7h + 20m) == 5h
  state.forget_old_plays(field, 24h * 15)
  expect state.history.plays.is_empty()
}

test "a long rest isn't cut short when the first of its three results gets old" {
  field = Airfield { ..only_falcon(), worn_rest: 24h * 14 }
  var state = State.new()
  for day in [0, 6, 12] {
    state.history.set_result(state.turn(24h * day).number, :ignored)
    state.end(:finished, 24h * day + 15s)
  }

  state.forget_old_plays(field, 24h * 15)
  expect state.long_rest(field, 24h * 15) == 24h * 11
}

test "forgetting never ends a rest, and leaves nothing once the rest is over" {
  field = Airfield { ..only_falcon(), worn_rest: each(6h, 24h * 3, 24h * 14, 24h * 30) }
  (count, spacing) = (each(2..=5), each(24h, 24h * 7, 24h * 20))
  var state = State.new()
  for play in 1..=count {
    state.history.set_result(state.turn(spacing * play).number, :ignored)
    state.end(:finished, spacing * play)
  }

  remembered = copy state
  for hours in 0..24 * 31 by 5 {
    (sound, now) = (field.sounds[0], spacing * count + 1h * hours)
    state.forget_old_plays(field, now)
    expect state.long_rest(field, now) == remembered.long_rest(field, now)
    expect state.rest_left(sound, now) == remembered.rest_left(sound, now)
  }

  expect state.history.plays.is_empty()
}

test "a new hold or a flock in the way objects to what's playing" {
  var state = State.new()
  play = state.turn(0s)
  expect state.objection(play, only_falcon(), after(1s)) is none
  state.see("rooks", 500, play.at.y / 2, 1s)
  expect state.objection(play, only_falcon(), after(1s)) == :unsafe_for("rooks")
  state.holds.keep_quiet(1m)
  expect state.objection(play, only_falcon(), after(1s)) == :held
}

test "a turn favors the sound that has worked with its flock's species" {
  field = Airfield { ..example_field(), sounds: example_field().sounds[2..] }
  var known = State.new(), rng = random.new(1)
  for (sound, species, effect) in [
    ("falcon", "gull", wear.Effect.worked),
    ("falcon", "rook", :ignored),
    ("bang", "gull", :ignored),
    ("bang", "rook", :worked),
  ] {
    target = Target { flock: "a", species: Name(species) }
    known.history.set_result(
      known.history.add("north-east", Name(sound), target, after(0s)),
      effect,
    )
  }

  _ = known.history.add("north-east", "gull-distress", helpers.gulls, after(0s))
  (species, favorite) = each(("gull", "falcon"), ("rook", "bang"))
  known.flocks["a"] = flocks.Flock {
    at: Point { x: 600, y: 250 },
    seen: after(0s).wall,
    species: Name(species),
  }

  var times = 0
  for _ in 0..1000 {
    var state = copy known
    if state.begin(field, after(0s), edit rng).sound == favorite { times += 1 }
  }

  // The weights are 70 and 40.
  expect 590 < times < 680
}
