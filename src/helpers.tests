import json
import time
import ./airfield { Airfield }
import ./history { Target }
import ./steady { Now }

// The time that long after a start at 09:00 UTC.
pub fn after(passed: Duration) -> Now {
  wall = Moment.epoch() + 9h + passed
  Now { steady: passed, wall, local: time.time_of_day(wall) }
}

pub const gulls = Target { flock: "gulls", species: "gull" }

pub const example: [u8] = embed "../example/airfield.json"

pub fn example_field() -> Airfield {
  json.decode_strict<Airfield>(example) catch e { panic("the example is wrong: {e}") }
}
