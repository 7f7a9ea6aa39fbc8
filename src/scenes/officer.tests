// Generated runs of an officer's day, checked against what the officer has said and heard.
import tasks
import server/scenarios { run_command }
import ./sites { brisk, north, south }
import ./common { Outage, listen, plays, restart, tell, with_daemon }

with scenarios

type Aircraft = ba1 | ei2

// Rooks to the north or the south lie between that speaker and the runway.
type Side = north | south

type Step =
  | movement(Aircraft)
  | clear(Aircraft)
  | quiet
  | resume
  | rooks(Side?)
  | outage(Outage)
  | listen

type Steps = List<Step> where it.size <= 12

// What the officer has said and heard, kept without any of the daemon's code.
type Officer {
  aircraft: Set<Aircraft> = Set(),
  quiet_until: MonotonicTime,
  // Each reboot may add a minute to a quiet period, so no play is owed before this.
  excused_until: MonotonicTime,
  rooks: Side? = none,
  plays_heard: Size = 0,
  last_start: Map<Text, MonotonicTime> = Map(),
}

fn Officer.wants_silence(self) -> Bool {
  not @aircraft.is_empty() or Clock.monotonic() < @quiet_until
}

// This lasts long enough for any sound to end and rest, and for a turn to come.
fn Officer.listen(edit self) {
  is_play_due = not @wants_silence() and Clock.monotonic() >= @excused_until
  earlier = copy self
  for _ in 0..56 {
    _ = tasks.sleep(500ms)
    @check_new_plays(earlier)
  }

  if is_play_due { expect @plays_heard > earlier.plays_heard }
}

fn Officer.allows(self, speaker: Str) -> Bool {
  not @wants_silence() and speaker != "fence" and @rooks?.name != speaker
}

// `earlier` is the officer before the latest step. A play may start while a request is on its way,
// and then has to have been stopped by the time that it's answered.
fn Officer.check_new_plays(edit self, earlier: Officer) {
  for call in plays()[@plays_heard..] {
    (speaker, sound) = (call[1], call[2])
    if not @allows(speaker) {
      expect earlier.allows(speaker)
      expect not tell("status").lines().any(line => {
        line.contains("on {speaker} for") and line.contains("playing")
      })
    }

    if @last_start.get(sound) is some(start) { expect Clock.monotonic() - start >= 19.5s }
    @last_start[sound] = Clock.monotonic()
  }

  @plays_heard = plays().size
}

test "whatever the officer says, and despite restarts, plays come and keep the rules" (
  steps: Steps,
) {
  set_time_limit(120s)
  with_daemon(brisk, first => {
    began = Clock.monotonic()
    var process = first, officer = Officer { quiet_until: began, excused_until: began - 1m }
    for step in steps {
      earlier = copy officer
      match step {
        :movement(callsign) => {
          _ = tell("movement {callsign.name}")
          officer.aircraft.add(callsign)
        }
        :clear(callsign) => {
          was_held = officer.aircraft.swap_remove(callsign)
          expect run_command("clear {callsign.name}").exit_code == if was_held { 0 } else { 1 }
        }
        :quiet => {
          officer.quiet_until = Clock.monotonic() + 40s
          officer.excused_until = max(officer.excused_until, officer.quiet_until)
          _ = tell("quiet 40s")
        }
        :resume => if Clock.monotonic() < officer.quiet_until {
          _ = tell("resume")
          officer.excused_until = began - 1m
          officer.quiet_until = Clock.monotonic()
        }
        :rooks(side) => {
          match side {
            some(:north) => _ = tell("sighting rooks 500 40")
            some(:south) => _ = tell("sighting rooks 500 -40")
            none => if officer.rooks is not none { _ = tell("gone rooks") }
          }

          officer.rooks = side
        }
        :outage(outage) => {
          if outage is :rebooted and Clock.monotonic() < officer.excused_until + 1m {
            officer.excused_until += 1m
          }

          process = restart(process, outage)
        }
        :listen => officer.listen()
      }

      officer.check_new_plays(earlier)
    }

    officer.listen()
  })
}
