// The airfields that the scenes are set on. A scene that needs another changes one of these, as in
// `Site { ..brisk, speakers: [north] }`.
import exec { Script }
import json { Json }

// These spell the airfield's file out for themselves, without the daemon's own types.
pub data Place is Json { x: Int, y: Int }

pub data Speaker is Json { name: Text, at: Place, reach: Int }

pub data Sound is Json {
  name: Text,
  seconds: Int = 1,
  rest_seconds: Int = 0,
  species: List<Text>? = none,
}

pub data DailyQuiet is Json { from: Text, to: Text }
pub data Gap is Json { min_seconds: Int, max_seconds: Int }

// An airfield whose runway runs from 0 0 to 2000 0, and how a scene on it begins.
pub data Site {
  speakers: List<Speaker>,
  sounds: List<Sound>,
  quiet: List<DailyQuiet> = [],
  gap: Gap = Gap { min_seconds: 1, max_seconds: 2 },
  sighting_seconds: Int = 1200,
  time_zone: Text? = none,
  player: Script = Script {},  // By default it ends at once.
  sighting: Text? = none,      // This is reported before the scene begins.
}

pub fn Site.airfield(self) -> Text {
  """
    \{
      "runway": \{"from": \{"x": 0, "y": 0}, "to": \{"x": 2000, "y": 0}},
      "speakers": {json.encode(@speakers)},
      "sounds": {json.encode(@sounds)},
      "quiet": {json.encode(@quiet)},
      "gap": {json.encode(@gap)},
      "sighting_seconds": {@sighting_seconds}
    }
    """
}

// Each sound lasts this long, and so does the player.
pub fn Site.with_length(self, seconds: Int) -> Site {
  Site {
    ..self,
    sounds: @sounds.map(sound => Sound { ..sound, seconds }),
    player: Script { steps: [:sleep(1s * seconds)] },
  }
}

pub fn Site.with_rest(self, seconds: Int) -> Site {
  Site { ..self, sounds: @sounds.map(sound => Sound { ..sound, rest_seconds: seconds }) }
}

pub fn Site.with_player(self, player: Script) -> Site { Site { ..self, player } }

pub const north = Speaker { name: "north", at: Place { x: 500, y: 80 }, reach: 500 }
pub const south = Speaker { name: "south", at: Place { x: 500, y: -80 }, reach: 500 }
pub const fence = Speaker { name: "fence", at: Place { x: 500, y: 400 }, reach: 500 }

// Turns come every 2 to 4 s, and each sound lasts 3 s and rests for 20 s. The gulls lie between the
// fence and the runway.
pub const brisk = Site {
  speakers: [north, south, fence],
  sounds: [Sound { name: "hawk" }, Sound { name: "bang" }],
  quiet: [DailyQuiet { from: "12:00", to: "13:00" }],
  gap: Gap { min_seconds: 2, max_seconds: 4 },
  sighting_seconds: 86400,
  sighting: "gulls 500 200",
}.with_length(3).with_rest(20)

// With sounds that end at once and need no rest, only the turns keep plays apart.
pub const only_gaps = brisk.with_rest(0).with_player(Script {})

pub const speaker_n = Speaker { name: "n", at: Place { x: 500, y: 80 }, reach: 600 }
pub const speaker_m = Speaker { name: "m", at: Place { x: 600, y: 80 }, reach: 600 }
pub const gull_call = Sound { name: "gull-distress", species: ["gull"] }
pub const lapwing_call = Sound { name: "lapwing-alarm", species: ["lapwing"] }
pub const bang = Sound { name: "bang" }

// It has a sound for gulls, one for lapwings and one for all birds, and no flock yet.
pub const mixed = Site { speakers: [speaker_n, speaker_m], sounds: [gull_call, lapwing_call, bang] }

// Every play is bang on n, for the gulls called a.
pub const one_pair =
  Site { speakers: [speaker_n], sounds: [bang], sighting: "a 550 250 gull" }.with_length(1)

// The same pair, with a rest of 10 minutes, and no flock yet.
pub const unsighted = Site { ..one_pair.with_rest(600), sighting: none }
