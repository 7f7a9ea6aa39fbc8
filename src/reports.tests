import random
import ./geometry { Point }
import ./helpers { after, example_field }

test "the status says why each speaker and sound can or can't be used" {
  field = example_field()
  var known = State.new(), rng = random.new(1)
  known.flocks["gulls"] = flocks.Flock {
    at: Point { x: 600, y: 250 },
    seen: after(0s).wall,
    species: "gull",
  }

  known.flocks["rooks"] = flocks.Flock { at: Point { x: 1900, y: 30 }, seen: after(-1h).wall }
  play = known.begin(Airfield { ..field, sounds: field.sounds[..1] }, after(1m), edit rng)
  known.end(:stopped, 70s)
  known.history.set_result(play.number, :worked)
  known.holds.add_movement("BA123")
  known.holds.keep_quiet(30m)
  expect status(known, field, Zone.new_utc(), after(2m)) == """
    Holds:
      aircraft BA123
      quiet for 28m0s more
    Flocks:
      gulls  at 600 250  gull     seen 2m0s ago
      rooks  at 1900 30  unknown  seen 1h2m0s ago, too long to play for
    Speakers:
      north-west   wouldn't drive rooks away from the runway
      north-east   wouldn't drive rooks away from the runway
      south-west   ready
      south-east   no fresh sighting in reach
      north-fence  wouldn't drive gulls away from the runway
    Sounds:
      gull-distress  resting for 9m10s more
      lapwing-alarm  ready
      falcon         ready
      bang           ready
    Latest plays:
      1  Jan 01 09:01:00  gull-distress on south-west for gulls (gull)  stopped early  worked

    """
}

fn State.note_results(edit self, speaker: Name, sound: Name, species: Name, marks: Str) {
  for mark in marks.bytes {
    number = @history.add(speaker, sound, history.Target { flock: "a", species }, after(0s))
    @history.end_latest(:finished)
    @history.set_result(number, if mark == '+' { :worked } else { :ignored })
  }
}

test "the report puts what's wearing out first" {
  field = example_field()
  var known = State.new()
  known.note_results("north-west", "gull-distress", "gull", "++-+")
  known.note_results("north-east", "falcon", "gull", "++++-+--+")
  known.note_results("north-east", "bang", "rook", "---")
  known.note_results("south-west", "bang", "tern", "+++")
  known.note_results("south-west", "bang", "gull", "+++")
  expect wear_report(known, Airfield { ..field, speakers: field.speakers[..2] }) == """
    Sound          Species  Verdict          Worked lately  Worked before
    bang           rook     worn out         0 of 3         -
    falcon         gull     wearing out      2 of 5         4 of 4
    lapwing-alarm  -        too few results  -              -
    gull-distress  gull     working          3 of 4         -
    bang           gull     working          3 of 3         -
    bang           tern     working          3 of 3         -

    Speaker     Verdict   Worked lately  Worked before
    north-east  worn out  1 of 5         5 of 7
    north-west  working   3 of 4         -

    """
}

test "the status gives a sound's minimum rest, and then each long rest by species" {
  field = Airfield { ..example_field(), sounds: example_field().sounds[3..] }
  var known = State.new(), rng = random.new(1)
  known.note_results("north-west", "bang", "tern", "---")
  known.note_results("north-west", "bang", "rook", "--+")
  known.note_results("north-west", "bang", "gull", "+---")
  worn = "worn out for gull for 5h59m38s more, worn out for tern for 5h59m38s more"
  expect status(known, field, Zone.new_utc(), after(22s)).contains("  bang  ready, {worn}\n")

  known.flocks["a"] = flocks.Flock { at: Point { x: 600, y: 250 }, seen: after(0s).wall }
  _ = known.begin(field, after(20s), edit rng)
  expect status(known, field, Zone.new_utc(), after(22s)).contains("  bang  playing, {worn}\n")
  known.end(:finished, 22s)
  expect status(known, field, Zone.new_utc(), after(22s))
    .contains("  bang  resting for 15m0s more, {worn}\n")
  expect status(known, field, Zone.new_utc(), after(6h)).contains("  bang  ready\n")
}
