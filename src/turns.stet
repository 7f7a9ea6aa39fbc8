// The chances to play. They come at irregular times, whether or not they can be used.
import random { Rng }
import ./airfield { Gap }
import ./choice
import ./steady { Instant }

// A turn that's noticed later than this, as after the machine has slept, has been missed.
pub const max_lateness = 5s

pub type Turns { pub readonly due: Instant }

pub fn Turns.new(now: Instant, gap: Gap, edit rng: Rng) -> Turns {
  claim result.due >= now + gap.min

  Turns { due: now + choice.draw_gap(gap, edit rng) }
}

// Whether it's time for a turn. Asking uses it up.
pub fn Turns.arrives(edit self, now: Instant, gap: Gap, edit rng: Rng) -> Bool {
  claim result == (old @due <= now <= old @due + max_lateness)
  claim if now > old @due + 5s { not result }

  // No turn is owed: the next is a whole gap from now, however many were missed.
  claim if now < old @due { @due == old @due } else { now + gap.min <= @due <= now + gap.max }

  if now < @due { return false }
  is_on_time = now <= @due + max_lateness
  @due = now + choice.draw_gap(gap, edit rng)
  is_on_time
}

test "the turns that a long sleep missed aren't made up" (seed: u8) {
  gap = Gap { min: 1m, max: 2m }
  var rng = random.new(seed)
  var turns = Turns.new(0s, gap, edit rng)
  expect not turns.arrives(59s, gap, edit rng)
  for second in 0..60 { expect not turns.arrives(1h + 1s * second, gap, edit rng) }
  due = turns.due
  expect turns.arrives(due, gap, edit rng) and not turns.arrives(due, gap, edit rng)
}
