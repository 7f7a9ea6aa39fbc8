// The clock that rests and quiet periods are measured on. It carries on across restarts, and never
// looks at the date, so setting the date can't cut either of them short.
import json { Json }
import time { Milliseconds, TimeOfDay }

// A time on the steady clock, which starts at 0 with the daemon's first run.
pub type Instant = Milliseconds

// One time, on each of the clocks that the rules use.
pub data Now { steady: Instant, wall: Moment, local: TimeOfDay }

// The steady clock's time, and how long the machine had been up then.
pub data Reading is Json { steady: Instant, uptime: Milliseconds } where uptime >= 0s

// The reading at a later time, when the machine has been up for `uptime`. If it has rebooted, only
// the time that has certainly passed is counted, so a reboot can lengthen a rest but not shorten
// it.
pub fn Reading.advanced_to(self, uptime: Duration) -> Reading {
  require uptime >= 0s

  // It never runs backward, or faster than the machine's own clock.
  claim @steady <= result.steady <= @steady + uptime
  claim if uptime >= @uptime { result.steady == @steady + (uptime - @uptime) }
  claim result.uptime == uptime

  passed = if uptime >= @uptime { uptime - @uptime } else { uptime }
  Reading { steady: @steady + passed, uptime }
}

expect Reading { steady: 5m, uptime: 2h }.advanced_to(3h).steady == 65m
expect Reading { steady: 5m, uptime: 2h }.advanced_to(1m).steady == 6m
