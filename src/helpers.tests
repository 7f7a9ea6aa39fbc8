import time
import ./steady { Now }

// The time that long after a start at 09:00 UTC.
pub fn after(passed: Duration) -> Now {
  wall = Moment.epoch() + 9h + passed
  Now { steady: passed, wall, local: time.time_of_day(wall) }
}
