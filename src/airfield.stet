// The airfield's description, as the operator writes it in JSON.
import json { Json }
import time { Seconds, TimeOfDay }
import ./geometry { Coordinate, Point, Runway }
import ./names { Name }

pub data Airfield {
  runway: Runway,
  speakers: List<Speaker>,
  sounds: List<Sound>,
  quiet: List<QuietPeriod> = [],
  gap: Gap = Gap { min: 1m, max: 5m },
  sighting_lasts: Seconds = 20m,  // how long a sighting prompts plays
  worn_rest: Seconds = 6h,        // the rest for a sound that has stopped working
}
  where not speakers.is_empty(), "there has to be a speaker",
    not sounds.is_empty(), "there has to be a sound",
    are_distinct(speakers.map(speaker => speaker.name)), "two speakers have the same name",
    are_distinct(sounds.map(sound => sound.name)), "two sounds have the same name",
    sighting_lasts > 0s, "sighting_seconds has to be above 0",
    worn_rest >= 0s, "worn_rest_seconds can't be negative"

pub Airfield is Json {
  sighting_lasts as "sighting_seconds"
  worn_rest as "worn_rest_seconds"
}

// `reach` is the distance at which birds still mind it, in metres.
pub data Speaker is Json { name: Name, at: Point, reach: Coordinate }
  where reach > 0, "a speaker's reach has to be above 0"

// `rest` is the least time from the end of one play to the start of the next, on any speaker.
// Without a list of `species`, it suits them all.
pub data Sound { name: Name, length: Seconds, rest: Seconds, species: SpeciesList? = none }
  where length >= 1s, "a sound has to last at least a second",
    rest >= 0s, "a sound's rest can't be negative"

pub Sound is Json {
  length as "seconds"
  rest as "rest_seconds"
}

pub fn Sound.suits(self, species: Name) -> Bool {
  if @species is some(suited) { suited.names.value.has(species) } else { true }
}

// A turn may search and copy each sound once for every flock, so neither may take longer for a
// long list.
pub data SpeciesList { names: Frozen<Set<Name>> }

pub SpeciesList is StandIn {
  fn stand_in(self) -> List<Name> { @names.value.keys() }

  rejection = "a sound's list of species can't be empty"

  fn from_stand_in(take listed: List<Name>) -> SpeciesList? {
    claim (result is none) == listed.is_empty()
    claim if result is some(list) {
      every species: Name { list.names.value.has(species) == listed.has(species) }
    }

    if listed.is_empty() { none } else { SpeciesList { names: Frozen.of(Set.of(listed)) } }
  }
}

// The time from one chance to play to the next.
pub data Gap { min: Seconds, max: Seconds }
  where 1s <= min < max, "min_seconds has to be at least 1, and below max_seconds"

pub Gap is Json {
  min as "min_seconds"
  max as "max_seconds"
}

// A time of quiet that comes every day, by the local clock. It may run past midnight.
pub data QuietPeriod is Json { from: TimeOfDay, to: TimeOfDay }
  where from != to, "a quiet period can't end when it begins"

pub fn QuietPeriod.covers(self, now: TimeOfDay) -> Bool {
  // Going forward round the clock from the period's start, `now` comes before its end.
  claim result == (ms_forward(@from, now) < ms_forward(@from, @to))

  (start, end, at) = (@from.ms_since_midnight(), @to.ms_since_midnight(), now.ms_since_midnight())
  if start < end { start <= at < end } else { at >= start or at < end }
}

spec fn ms_forward(from: TimeOfDay, to: TimeOfDay) -> Int {
  (to.ms_since_midnight() - from.ms_since_midnight()).floor_mod(86_400_000)
}

fn are_distinct(all: [Name]) -> Bool { Set.of(all).size == all.size }
