// The flocks that the officer has reported, and which speakers suit them.
import json { Json }
import ./airfield { Airfield, Speaker }
import ./geometry { Point, Runway }
import ./names { Name, unknown_species }

// `seen` is a date, so that a sighting ages while the machine is switched off.
pub data Flock is Json { at: Point, seen: Moment, species: Name = unknown_species }

pub type Flocks = Map<Name, Flock>

pub fn Flock.is_fresh(self, field: Airfield, now: Moment) -> Bool {
  (now - @seen).abs() < field.sighting_lasts
}

pub fn Flock.is_in_reach(self, speaker: Speaker) -> Bool {
  @at.is_within(speaker.reach, of: speaker.at)
}

// The flocks that may be played for: the nearest to the runway first, and in a tie by name.
pub fn by_urgency(flocks: Flocks, field: Airfield, now: Moment) -> List<Name> {
  var fresh = flocks.keys().filter(name => flocks[name].is_fresh(field, now))
  fresh.sort_by(name => (field.runway.remoteness(flocks[name].at), name[..]))
  fresh
}

pub spec fn is_safe(flocks: Flocks, runway: Runway, speaker: Point) -> Bool {
  every _, flock in flocks { runway.is_driven_away(flock.at, speaker) }
}

// A flock that this speaker wouldn't drive away from the runway. Every flock counts, however old
// its sighting is and however far away it is.
pub fn endangered(flocks: Flocks, runway: Runway, speaker: Point) -> Name? {
  claim (result is none) == is_safe(flocks, runway, speaker)

  for name, flock in flocks {
    if not runway.is_driven_away(flock.at, speaker) { return name }
  }

  none
}

pub fn safe_speakers(flocks: Flocks, field: Airfield) -> List<Speaker> {
  field.speakers.filter(speaker => endangered(flocks, field.runway, speaker.at) is none)
}

pub type SpeakerState = ready | unsafe_for(Name) | no_flock_in_reach

pub fn speaker_state(
  flocks: Flocks,
  field: Airfield,
  speaker: Speaker,
  now: Moment,
) -> SpeakerState {
  claim if result is :ready { is_safe(flocks, field.runway, speaker.at) }

  if endangered(flocks, field.runway, speaker.at) is some(name) { return :unsafe_for(name) }
  has_target = flocks.any((_, flock) => flock.is_fresh(field, now) and flock.is_in_reach(speaker))
  if has_target { :ready } else { :no_flock_in_reach }
}
