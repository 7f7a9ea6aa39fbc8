// The reasons to keep silent: aircraft movements, and the officer's quiet periods.
import json { Json }
import ./airfield { QuietPeriod }
import ./names { Name }
import ./steady { Instant, Now }

pub type Holds { pub readonly movements: Set<Name> = Set(), pub readonly quiet_until: Instant = 0s }

pub Holds is Json

pub type Hold = movement(Name) | quiet(left: Duration) | daily(QuietPeriod)

pub fn Holds.new() -> Holds { Holds {} }

pub spec fn Holds.is_held(self, daily: [QuietPeriod], now: Now) -> Bool {
  @movements.size > 0 or now.steady < @quiet_until or daily.any(period => period.covers(now.local))
}

pub fn Holds.in_force(self, daily: [QuietPeriod], now: Now) -> List<Hold> {
  claim result.is_empty() == not @is_held(daily, now)

  var found = @movements.keys().map(callsign => Hold.movement(callsign))
  if now.steady < @quiet_until { found.push(:quiet(@quiet_until - now.steady)) }
  found + daily.filter(period => period.covers(now.local)).map(period => Hold.daily(period))
}

pub fn Holds.add_movement(edit self, callsign: Name) {
  claim every other: Name {
    @movements.has(other) == (other == callsign or (old @movements).has(other))
  }

  claim @quiet_until == old @quiet_until

  @movements.add(callsign)
}

// Returns false if there's no such movement.
pub fn Holds.clear_movement(edit self, callsign: Name) -> Bool {
  // Clearing one aircraft lifts no other hold.
  claim every other: Name {
    @movements.has(other) == (other != callsign and (old @movements).has(other))
  }

  claim @quiet_until == old @quiet_until

  @movements.swap_remove(callsign)
}

pub fn Holds.keep_quiet(edit self, until: Instant) {
  // A short quiet period doesn't end a longer one.
  claim @quiet_until >= until and @quiet_until >= old @quiet_until
  claim @movements == old @movements

  @quiet_until = max(@quiet_until, until)
}

// Ends the quiet period that `keep_quiet` began. Returns false if it's over already.
pub fn Holds.end_quiet(edit self, now: Instant) -> Bool {
  claim @movements == old @movements

  if @quiet_until <= now { return false }
  @quiet_until = now
  true
}
