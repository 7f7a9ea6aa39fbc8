// Compares the replies and the choices with a plain model of the rules on species and renewals.
import json
import random { Rng }
import ./helpers { after }
import ./history { Ending }

const small_airfield = """
  \{
    "runway": \{"from": \{"x": 0, "y": 0}, "to": \{"x": 2000, "y": 0}},
    "speakers": [
      \{"name": "n", "at": \{"x": 500, "y": 80}, "reach": 200},
      \{"name": "s", "at": \{"x": 500, "y": -80}, "reach": 400}
    ],
    "sounds": [
      \{"name": "call", "seconds": 1, "rest_seconds": 0, "species": ["gull", "unknown"]},
      \{"name": "alarm", "seconds": 1, "rest_seconds": 3, "species": ["tern"]},
      \{"name": "bang", "seconds": 1, "rest_seconds": 10}
    ],
    "sighting_seconds": 30,
    "worn_rest_seconds": 40
  }
  """

data Birds { y: Int, species: Text, seen: Duration }

data Trial {
  speaker: Text,
  sound: Text,
  species: Text,
  began: Duration,
  ending: Ending,
  effect: Effect? = none,
}

// Every flock is due north or south of the speakers, and every play ends as it begins.
type Model {
  field: Airfield,
  birds: Map<Text, Birds> = Map(),
  trials: List<Trial> = [],
  // How many trials there had been when each sound was last renewed.
  renewed: Map<Text, Int> = Map(),
  time: Duration = 0s,
}

fn Trial.was_heard(self) -> Bool { @ending is :finished | :stopped }

// The trials whose results count for or against this sound.
fn Model.judged(self, sound: Str, species: Str) -> List<Trial> {
  @trials[(@renewed.get(sound) else 0)..].filter(trial => {
    trial.sound == sound
      and trial.species == species
      and trial.was_heard()
      and trial.effect is not none
  })
}

fn Model.is_ready(self, sound: airfield.Sound, species: Str) -> Bool {
  if sound.species is some(list) and not list.names.value.any(listed => listed == species) {
    return false
  }

  own = @trials.filter(trial => trial.sound == sound.name)
  if own.any(trial => @time < trial.began + sound.rest) { return false }
  judged = @judged(sound.name, species)
  is_worn_out = judged.size >= 3 and judged.last_items(3).all(trial => trial.effect == :ignored)
  not (is_worn_out and @time < judged[judged.size - 1].began + 40s)
}

fn Model.sounds_line(self, species: Str) -> Text {
  ready = @field.sounds.filter(sound => @is_ready(sound, species)).map(sound => sound.name)
  if ready.is_empty() { return "no sound is ready for {species}" }
  "sounds ready for {species}: {ready.join(", ")}"
}

// 0 for a new pair, 1 for the one that was heard last, and 2 for one that has failed since.
fn Model.penalty(self, speaker: Str, sound: Str) -> Int {
  for _, trial in reverse @trials {
    is_same = trial.speaker == speaker and trial.sound == sound
    if is_same and trial.ending is :failed { return 2 }
    if trial.was_heard() {
      return if is_same { 1 } else { 0 }
    }
  }

  0
}

// Each flock, speaker and sound that a turn may choose now.
fn Model.allowed(self) -> List<Text> {
  var ready = List<((Int, Int, Text), Text)>()
  for name, flock in @birds {
    for speaker in @field.speakers {
      is_safe = @birds.all((_, other) => other.y * (other.y - speaker.at.y) > 0)
      is_in_reach = (flock.y - speaker.at.y).abs() <= speaker.reach
      if not (is_safe and is_in_reach and @time < flock.seen + 30s) { continue }
      for sound in @field.sounds.filter(each => @is_ready(each, flock.species)) {
        rank = (@penalty(speaker.name, sound.name), flock.y.abs(), copy name)
        ready.push((rank, "{sound.name} on {speaker.name} for {name} ({flock.species})"))
      }
    }
  }

  best = ready.map(each => each.0).min()
  ready.filter(each => each.0 == best).map(each => each.1)
}

fn Model.send(self, request: Request, edit known: State) -> Text {
  apply(request, edit known, @field, Zone.new_utc(), after(@time))
}

fn pick<T: Copy>(choices: [T], edit rng: Rng) -> T { choices[rng.below(choices.size)] }

fn Model.sight(edit self, name: Name, edit known: State, edit rng: Rng) {
  at = Point {
    x: 500,
    y: pick<geometry.Coordinate>([40, 150, -150, 250, -250, 300, 900], edit rng),
  }

  given = pick<Name?>([none, "gull", "tern", "rook"], edit rng)
  species: Text = given else @birds.get(name)?.species else "unknown"
  @birds[name] = Birds { y: at.y, species, seen: @time }
  request = if given is some(named) {
    Request.sighting_of(name, at, named)
  } else {
    :sighting(name, at)
  }

  expect @send(request, edit known).lines()[1] == @sounds_line(species)
}

fn Model.take_turn(edit self, edit known: State, edit rng: Rng) {
  allowed = @allowed()
  play = known.begin(@field, after(@time), edit rng) catch _ {
    expect allowed.is_empty()
    return
  }

  target = known.history.plays.last()?.target else panic("it's on record")
  expect allowed.has("{play.sound} on {play.speaker} for {target.flock} ({target.species})")
  ending = pick<Ending>([:finished, :finished, :stopped, :failed, :withdrawn], edit rng)
  known.end(ending, @time)
  @trials.push(Trial {
    speaker: play.speaker,
    sound: play.sound,
    species: @birds[target.flock].species,
    began: @time,
    ending,
  })
}

// Gives or corrects the result of one of the last few plays.
fn Model.judge(edit self, edit known: State, edit rng: Rng) {
  number = @trials.size - rng.below(4)
  if number < 1 or not @trials[number - 1].was_heard() { return }
  effect = pick<Effect>([:worked, :ignored, :ignored, :ignored], edit rng)
  @trials[number - 1].effect = effect
  _ = @send(:result(number, effect), edit known)
}

fn Model.renew(edit self, edit known: State, edit rng: Rng) {
  sound = pick(@field.sounds, edit rng).name
  @renewed[sound] = @trials.size
  expect @send(:renew(sound), edit known) == "{sound} renewed\n"
  @compare_results(known)
}

fn Model.compare_results(self, known: State) {
  scores = Scorecard.of(known.history)
  for sound in @field.sounds {
    for species in ["unknown", "gull", "tern", "rook"] {
      expect scores.effects(sound.name, Name(species))
        == @judged(sound.name, species).filter_map(trial => trial.effect)
    }
  }

  for speaker in @field.speakers {
    own = @trials.filter(trial => trial.speaker == speaker.name)
    expect scoring.of_speaker(known.history, speaker.name) == own.filter_map(trial => trial.effect)
  }
}

test "whatever is reported, the replies and the choices agree with a plain model" (seed: u32) {
  var model = Model { field: json.decode_strict<Airfield>(small_airfield) }
  var known = State.new(), rng = random.new(seed)
  for _ in 0..400 {
    name = pick<Name>(["b", "a", "c"], edit rng)
    match rng.below(10) {
      0 | 1 => model.sight(name, edit known, edit rng)
      2 => if model.birds.swap_remove(name) is not none { _ = model.send(:gone(name), edit known) }
      3..=5 => model.judge(edit known, edit rng)
      else => model.take_turn(edit known, edit rng)
    }

    if rng.below(40) == 0 { model.renew(edit known, edit rng) }
    model.time += 1s * rng.below(2)
    known.forget_old_plays(model.field, model.time)
  }

  expect not model.trials.is_empty()
  model.compare_results(known)
}
