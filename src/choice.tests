import ./helpers { after, example_field, gulls }

test "gaps are spread over their whole range" {
  var rng = random.new(1), minutes = Map<Int, Int>()
  for _ in 0..4000 {
    minutes.increment(draw_gap(Gap { min: 1m, max: 5m }, edit rng) / 1m)
  }

  for minute in 1..5 { expect 900 < minutes[minute] < 1100 }
}

test "a pair is repeated only if there's no other" {
  field = example_field()
  (speakers, sounds) = (field.speakers[..each(1, 2)], field.sounds[..each(1, 3)])
  var rng = random.new(2), past = History.new(), pairs = List<Text>()
  for _ in 0..100 {
    chosen = draw(speakers, sounds, "gull", Past.of(past), edit rng) else panic("there's a choice")
    _ = past.add(chosen.speaker.name, chosen.sound.name, gulls, after(0s))
    pairs.push("{chosen.speaker.name} {chosen.sound.name}")
  }

  choices = speakers.size * sounds.size
  expect Set.of(pairs).size == choices
  if choices > 1 {
    expect every i in 1..100 { pairs[i] != pairs[i - 1] }
  }
}

test "a play that wasn't heard doesn't count as a change from the one before" {
  field = example_field()
  var rng = random.new(4), past = History.new()
  _ = past.add("north-west", "falcon", gulls, after(0s))
  past.end_latest(:finished)
  _ = past.add("north-east", "bang", gulls, after(1m))
  past.end_latest(each(history.Ending.failed, :withdrawn))
  for _ in 0..100 {
    chosen = draw(field.speakers, field.sounds, "gull", Past.of(past), edit rng)
      else panic("there's a choice")
    expect chosen.speaker.name != "north-west" or chosen.sound.name != "falcon"
  }
}

test "whatever fails or is withdrawn, the birds are still scared, and in a new way each time" {
  field = example_field()
  (working, broken, sounds) = (each(1, 2), each(0..=3), field.sounds[..each(1, 2)])
  speakers = field.speakers[..working + broken]
  var rng = random.new(5), past = History.new(), heard = List<Deterrent>()
  for _ in 0..200 {
    chosen = draw(speakers, sounds, "gull", Past.of(past), edit rng) else panic("there's a choice")
    _ = past.add(chosen.speaker.name, chosen.sound.name, gulls, after(0s))
    if rng.below(4) == 0 {
      past.end_latest(:withdrawn)
    } else if speakers[working..].has(chosen.speaker) {
      past.end_latest(:failed)
    } else {
      past.end_latest(if rng.below(2) == 0 { :finished } else { :stopped })
      heard.push(chosen)
    }
  }

  expect heard.size >= 30
  if working * sounds.size > 1 {
    expect every i in 1..heard.size { heard[i] != heard[i - 1] }
  }
}

test "what worked is favored, and what didn't still gets a chance" {
  field = example_field()
  var rng = random.new(3), past = History.new(), counts = Map<Text, Int>()
  for _ in 0..2 {
    past.set_result(past.add("north-west", "falcon", gulls, after(0s)), :worked)
    past.set_result(past.add("north-east", "bang", gulls, after(0s)), :ignored)
  }

  _ = past.add("north-fence", "gull-distress", gulls, after(0s))
  for _ in 0..3000 {
    chosen = draw(field.speakers, field.sounds, "gull", Past.of(past), edit rng)
      else panic("there's a choice")
    counts.increment(chosen.speaker.name)
    counts.increment(chosen.sound.name)
  }

  expect counts["falcon"] > counts["lapwing-alarm"] > counts["bang"] > 0
  expect counts["north-west"] > counts["south-west"] > counts["north-east"] > 0
}

test "a sound is favored for what it did with this species, and a speaker for all birds" {
  field = example_field()
  rooks = history.Target { flock: "rooks", species: "rook" }
  var past = History.new()
  past.set_result(past.add("north-west", "falcon", rooks, after(0s)), :worked)
  past.set_result(past.add("north-east", "bang", gulls, after(0s)), :ignored)
  _ = past.add("north-fence", "gull-distress", gulls, after(0s))

  // Each result has moved a weight of 55 by 15. Each rating is doubled, since none is a repeat.
  (species, falcon_weight, bang_weight) = each(("rook", 70, 55), ("gull", 55, 40), ("tern", 55, 55))
  ratings = rate_pairs(field.speakers[..2], field.sounds[2..], Name(species), Past.of(past))
  expect ratings.map(rating => rating.weight / 2)
    == [70 * falcon_weight, 70 * bang_weight, 40 * falcon_weight, 40 * bang_weight]
}

test "a renewed sound has a new sound's favor, but its plays still count as repeats and failures" {
  field = example_field()
  var past = History.new()
  past.set_result(past.add("north-west", "falcon", gulls, after(0s)), each(:worked, :ignored))
  _ = past.add("north-east", "falcon", gulls, after(0s))
  past.end_latest(:failed)
  past.renew("falcon")

  speaker_weight = wear.weight(scoring.of_speaker(past, "north-west"))
  expect speaker_weight != 55
  expect rate_pairs(field.speakers[..2], field.sounds[2..], "gull", Past.of(past)) == [
    Rating { standing: :heard_last, weight: speaker_weight * 55 },
    Rating { standing: :fresh, weight: speaker_weight * 55 },
    Rating { standing: :failed_since, weight: 55 * 55 },
    Rating { standing: :fresh, weight: 55 * 55 * 2 },
  ]
}
