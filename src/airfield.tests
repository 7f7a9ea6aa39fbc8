import ./helpers { example }

// What's wrong with the example once one part of it has been replaced.
fn fault(part: Str, by: Str) -> Text {
  _ = json.decode_strict<Airfield>(example.replace(part, by)) catch e { return "{e}" }
  "nothing"
}

test "the example is read, with defaults for what it leaves out" {
  field = json.decode_strict<Airfield>(example)
  expect field.sounds[0] == Sound {
    name: "gull-distress",
    length: 40s,
    rest: 10m,
    species: SpeciesList.from_stand_in(["gull"]),
  }

  expect field.gap == Gap { min: 45s, max: 4m } and field.worn_rest == 6h
}

test "a description that makes no sense is refused, with the reason" {
  expect fault("north-east", "north-west").contains("two speakers have the same name")
  expect fault("falcon", "bang").contains("two sounds have the same name")
  expect fault("falcon", "--falcon").contains("begin with -")
  expect fault("2000", "0").contains("the runway's ends have to differ")
  expect fault("240", "45").contains("below max_seconds")
  expect fault("900", "-1").contains("rest can't be negative")
  expect fault("05:00", "23:00").contains("can't end when it begins")
  expect fault(`["gull"]`, "[]").contains("list of species can't be empty")
  expect fault(`["gull"]`, each(`["gull", "-tern"]`, `[" "]`)).contains("begin with -")
}

test "a sound suits just the species on its list, or all if it has none" {
  field = json.decode_strict<Airfield>(example.replace(`["gull"]`, `["gull", "tern", "gull"]`))
  (call, falcon) = (field.sounds[0], field.sounds[2])
  expect call.suits("gull") and call.suits("tern")
  expect ["Gull", "gulls", "unknown"].all(other => not call.suits(other) and falcon.suits(other))
}

test "a misspelled field is refused, so that a quiet period can't be lost that way" {
  expect fault("quiet", "quite").contains("quite")
}

fn covers(from: Str, to: Str, now: Str) -> Bool {
  QuietPeriod { from: clock_time(from), to: clock_time(to) }.covers(clock_time(now))
}

fn clock_time(text: Str) -> TimeOfDay { TimeOfDay.parse(text) else panic("not a time") }

test "a quiet period includes its start and not its end, and may run past midnight" {
  expect covers("12:00", "13:00", each("12:00", "12:59:59.999"))
  expect not covers("12:00", "13:00", each("11:59:59.999", "13:00", "00:00"))
  expect covers("23:00", "05:00", each("23:00", "00:00", "04:59"))
  expect not covers("23:00", "05:00", each("22:59", "05:00", "12:00"))
}
