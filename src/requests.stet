// What the officer can tell the daemon. A connection carries one Request and then one Reply, each
// as a line of JSON.
import json { Json }
import time
import zone { Zone }
import ./airfield { Airfield }
import ./flocks { Flock }
import ./geometry { Point }
import ./names { Name, unknown_species }
import ./reports
import ./scoring { Scorecard }
import ./state { State }
import ./steady { Now }
import ./wear { Effect }

pub type Request =
  | sighting(flock: Name, at: Point)
  | sighting_of(flock: Name, at: Point, species: Name)
  | gone(flock: Name)
  | result(play: Int, effect: Effect)
  | renew(sound: Name)
  | movement(callsign: Name)
  | clear(callsign: Name)
  | quiet(length: time.Seconds)
  | resume
  | status
  | report

pub Request is Json

pub type Reply = ok(Text) | error(Text)

pub Reply is Json

pub data Refused { reason: Text }

pub fn Request.is_change(self) -> Bool { self is not :status | :report }

// The request as the officer would type it.
pub fn Request.words(self) -> Text {
  match self {
    :sighting(flock, at) => "sighting {flock} {at.x} {at.y}"
    :sighting_of(flock, at, species) => "sighting {flock} {at.x} {at.y} {species}"
    :gone(flock) => "gone {flock}"
    :result(play, effect) => "result {play} {effect.name}"
    :renew(sound) => "renew {sound}"
    :movement(callsign) => "movement {callsign}"
    :clear(callsign) => "clear {callsign}"
    :quiet(length) => "quiet {time.format_duration(length)}"
    :resume => "resume"
    :status => "status"
    :report => "report"
  }
}

// Carries out the request, and returns what to tell the officer.
pub fn apply(request: Request, edit known: State, field: Airfield, local: Zone, now: Now) -> Text {
  // Only `movement` begins an aircraft's hold, and only `clear` of that aircraft lifts it.
  claim every callsign: Name {
    known.holds.movements.has(callsign)
      == (request == :movement(callsign)
        or ((old known).holds.movements.has(callsign) and request != :clear(callsign)))
  }

  // Only `quiet` lengthens the quiet period, and only `resume` shortens it.
  claim known.holds.quiet_until == match request {
    :quiet(length) if length >= 1s => max((old known).holds.quiet_until, now.steady + length)
    :resume => min((old known).holds.quiet_until, now.steady)
    else => (old known).holds.quiet_until
  }

  // So no other request lets in a sound, at any time that was to be silent.
  claim if request is not :clear(_) | :resume {
    every later: Now {
      if (old known).holds.is_held(field.quiet, later) { known.holds.is_held(field.quiet, later) }
    }
  }

  // Only `gone`, or a new sighting of that flock, takes a flock from its place. Only a sighting
  // that names a species changes its species.
  claim every name: Name {
    match request {
      :sighting(flock, at) if flock == name => known.flocks.get(name) == Flock {
        at,
        seen: now.wall,
        species: (old known).flocks.get(name)?.species else "unknown",
      }
      :sighting_of(flock, at, species) if flock == name => known.flocks.get(name)
        == Flock { at, seen: now.wall, species }
      :gone(flock) if flock == name => not known.flocks.has(name)
      else => known.flocks.get(name) == (old known).flocks.get(name)
    }
  }

  // No request begins a play, or cuts a sound's minimum rest short.
  claim known.playing == (old known).playing and identical(known.last_ended, (old known).last_ended)

  // A renewal marks that sound's plays as an old recording's, and changes no other.
  claim if succeeds and request is :renew(sound) {
    known.history.is_renewal_of((old known).history, sound)
  }

  // A refusal changes nothing, and these are the only reasons for one.
  claim if fails { identical(known, old known) }
  claim match request {
    :sighting(_, _) | :sighting_of(_, _, _) | :movement(_) | :status | :report => succeeds
    :gone(flock) => succeeds == (old known).flocks.has(flock)
    :clear(callsign) => succeeds == (old known).holds.movements.has(callsign)
    :quiet(length) => succeeds == (length >= 1s)
    :resume => succeeds == (now.steady < (old known).holds.quiet_until)
    :result(play, _) => succeeds == (old known).history.takes_result(play)
    :renew(name) => succeeds == field.sounds.any(sound => sound.name == name)
  }

  match request {
    :sighting(flock, at) => {
      species = known.flocks.get(flock)?.species else unknown_species
      sight(flock, Flock { at, seen: now.wall, species }, edit known, field, now)
    }
    :sighting_of(flock, at, species) => {
      sight(flock, Flock { at, seen: now.wall, species }, edit known, field, now)
    }
    :gone(flock) => {
      _ = known.flocks.swap_remove(flock) else fail Refused { reason: "no flock is called {flock}" }
      "{flock} removed from the map\n"
    }
    :result(play, effect) => {
      known.history.set_result(play, effect) catch e {
        fail Refused { reason: "play {play} {e.reason}" }
      }

      "play {play}: {effect.name}\n"
    }
    :renew(name) => {
      if not field.sounds.any(sound => sound.name == name) {
        fail Refused { reason: "no sound is called {name}" }
      }

      known.history.renew(name)
      "{name} renewed\n"
    }
    :movement(callsign) => {
      known.holds.add_movement(callsign)
      holds_left(known, field, now)
    }
    :clear(callsign) => {
      if not known.holds.clear_movement(callsign) {
        fail Refused { reason: "there's no hold for {callsign}" }
      }

      holds_left(known, field, now)
    }
    :quiet(length) => {
      if length < 1s {
        fail Refused { reason: "a quiet period has to last at least a second" }
      }

      known.holds.keep_quiet(now.steady + length)
      holds_left(known, field, now)
    }
    :resume => {
      if not known.holds.end_quiet(now.steady) {
        fail Refused { reason: "no quiet period of yours is running" }
      }

      holds_left(known, field, now)
    }
    :status => reports.status(known, field, local, now)
    :report => reports.wear_report(known, field)
  }
}

fn sight(name: Name, flock: Flock, edit known: State, field: Airfield, now: Now) -> Text {
  known.flocks[name] = flock
  speakers_for(flock, known, field, now) + sounds_for(flock.species, known, field, now)
}

fn holds_left(known: State, field: Airfield, now: Now) -> Text {
  holds = known.holds.in_force(field.quiet, now).map(reports.describe)
  if holds.is_empty() { "no holds\n" } else { "holding: {holds.join(", ")}\n" }
}

fn speakers_for(flock: Flock, known: State, field: Airfield, now: Now) -> Text {
  ready = field.speakers.filter(speaker => {
    flock.is_in_reach(speaker)
      and flocks.speaker_state(known.flocks, field, speaker, now.wall) is :ready
  })

  if ready.is_empty() {
    return "no speaker is both safe and in reach: see the status\n"
  }

  "speakers ready: {ready.map(speaker => speaker.name).join(", ")}\n"
}

fn sounds_for(species: Name, known: State, field: Airfield, now: Now) -> Text {
  ready = known.ready_sounds(Scorecard.of(known.history), field, species, now.steady)
  if ready.is_empty() { return "no sound is ready for {species}\n" }
  "sounds ready for {species}: {ready.map(sound => sound.name).join(", ")}\n"
}
