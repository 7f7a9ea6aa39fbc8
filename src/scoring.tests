import ./helpers { after, gulls }
import ./history { Ending, Target }

fn History.play(edit self, sound: Name, at: Duration) -> Int {
  number = @add("north", sound, gulls, after(at))
  @end_latest(:finished)
  number
}

test "results count in the order of their plays, and can be corrected" {
  var history = History.new()
  (first, other, second) =
    (history.play("hawk", 1m), history.play("bang", 2m), history.play("hawk", 3m))
  history.set_result(second, :worked)
  history.set_result(other, :worked)
  history.set_result(first, :worked)
  history.set_result(first, :ignored)
  expect Scorecard.of(history).effects("hawk", "gull") == [:ignored, :worked]
  expect of_speaker(history, "north") == [:ignored, :worked, :worked]
}

data Trial { ending: Ending, effect: Effect, is_reported_early: Bool }

test "only what the birds heard counts, whenever its result is given" (trials: List<Trial>) {
  var history = History.new(), heard = History.new()
  for minute, trial in trials {
    number = history.add("north", "hawk", gulls, after(1m * minute))
    if trial.is_reported_early { history.set_result(number, trial.effect) }
    history.end_latest(trial.ending)
    if trial.ending is :finished | :stopped {
      if not trial.is_reported_early { history.set_result(number, trial.effect) }
      heard.set_result(heard.play("hawk", 1m * minute), trial.effect)
    }
  }

  expect Scorecard.of(history).effects("hawk", "gull")
    == Scorecard.of(heard).effects("hawk", "gull")
  expect of_speaker(history, "north") == of_speaker(heard, "north")
  expect Scorecard.of(history).worn_out_at("hawk", "gull")
    == Scorecard.of(heard).worn_out_at("hawk", "gull")
}

test "a sound is worn out once it's ignored three times running, until it works" {
  var history = History.new()
  for minute in 1..=3 {
    expect Scorecard.of(history).worn_out_at("hawk", "gull") is none
    history.set_result(history.play("hawk", 1m * minute), :ignored)
  }

  latest = history.play("hawk", 9m)
  expect Scorecard.of(history).worn_out_at("hawk", "gull") == 3m
  history.set_result(latest, :worked)
  expect Scorecard.of(history).worn_out_at("hawk", "gull") is none
}

test "a result outlasts the plays that have none, until it's too old" {
  var history = History.new()
  history.set_result(history.play("hawk", 1m), :worked)
  for _ in 0..600 { _ = history.play("bang", 1h) }
  expire(edit history, oldest: 1m, rested: 1h)
  expect history.plays.size == 501 and Scorecard.of(history).effects("hawk", "gull") == [:worked]
  expire(edit history, oldest: 2m, rested: 1h)
  expect Scorecard.of(history).effects("hawk", "gull").is_empty()
}

test "a long rest keeps old results for its own species, and for no other" {
  var history = History.new()
  for species in ["gull", "rook", "gull", "gull"] {
    number = history.add("north", "hawk", Target { flock: "a", species: Name(species) }, after(1m))
    history.end_latest(:finished)
    history.set_result(number, :ignored)
  }

  expire(edit history, oldest: 1h, rested: 0s)
  scores = Scorecard.of(history)
  expect scores.species_of("hawk") == ["gull"] and scores.worn_out_at("hawk", "gull") == 1m
}

test "a renewed sound's earlier plays only count for their speakers, whenever they're judged" {
  var history = History.new()
  history.set_result(history.play("bang", 1m), :worked)
  for minute in 2..=4 {
    history.set_result(history.play("hawk", 1m * minute), :ignored)
  }

  unjudged = history.play("hawk", 5m)
  history.renew("hawk")
  history.set_result(unjudged, :ignored)
  history.set_result(2, :worked)
  expect Scorecard.of(history).species_of("hawk").is_empty()

  // This one is told from the last by its order, and not by the time.
  history.set_result(history.play("hawk", 5m), :worked)
  expect Scorecard.of(history).effects("hawk", "gull") == [:worked]
  history.renew("hawk")
  expect Scorecard.of(history).species_of("hawk").is_empty()
  expect Scorecard.of(history).effects("bang", "gull") == [:worked]
  expect of_speaker(history, "north") == [:worked, :worked, :ignored, :ignored, :ignored, :worked]
}

test "a renewal doesn't cost a speaker the old results that a long rest was keeping" {
  var history = History.new()
  for time in [1m, 2m, 2h] { history.set_result(history.play("hawk", time), :ignored) }
  history.renew("hawk")
  expire(edit history, oldest: 1h, rested: 1h)
  expect of_speaker(history, "north") == [:ignored, :ignored, :ignored]

  // Nor does the next one, after a recording that worked.
  history.set_result(history.play("hawk", 3h), :worked)
  history.renew("hawk")
  expire(edit history, oldest: 1h, rested: 1h)
  expect of_speaker(history, "north") == [:ignored, :ignored, :ignored, :worked]

  expire(edit history, oldest: 1h, rested: 2h)
  expect of_speaker(history, "north") == [:ignored, :worked]
}

test "a long rest keeps old results for its own recording, and for no other" {
  var history = History.new()
  history.set_result(history.play("hawk", 1m), :worked)
  history.renew("hawk")
  for time in [2m, 3m, 2h] { history.set_result(history.play("hawk", time), :ignored) }
  expire(edit history, oldest: 1h, rested: 1h)
  expect of_speaker(history, "north") == [:ignored, :ignored, :ignored]
  expect Scorecard.of(history).worn_out_at("hawk", "gull") == 2h
}

test "an old recording's ignored plays don't make the new one's count for longer" {
  var history = History.new()
  for time in [1m, 2m, 3m] { history.set_result(history.play("hawk", time), :ignored) }
  history.renew("hawk")
  for time in [4m, 2h] { history.set_result(history.play("hawk", time), :ignored) }
  expire(edit history, oldest: 1h, rested: 0s)
  expect Scorecard.of(history).effects("hawk", "gull") == [:ignored]
}
