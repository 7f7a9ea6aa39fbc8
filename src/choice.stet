// The random choices: how long to wait, and what to play where.
import random { Rng }
import ./airfield { Gap, Sound, Speaker }
import ./history { History }
import ./wear

pub data Deterrent { speaker: Speaker, sound: Sound }

pub fn draw_gap(gap: Gap, edit rng: Rng) -> Duration {
  claim gap.min <= result <= gap.max

  gap.min + 1ms * rng.below((gap.max - gap.min).micros() / 1000 + 1)
}

// Draws one of the sounds and one of the speakers, and favors those that have worked lately. It's
// the same pair as last time only if there's no other.
pub fn draw(speakers: [Speaker], sounds: [Sound], past: History, edit rng: Rng) -> Deterrent? {
  claim (result is none) == (speakers.is_empty() or sounds.is_empty())
  claim if result is some(chosen) { speakers.has(chosen.speaker) and sounds.has(chosen.sound) }

  if speakers.is_empty() or sounds.is_empty() { return none }
  if speakers.size == 1 and sounds.size == 1 {
    return Deterrent { speaker: speakers[0], sound: sounds[0] }
  }

  pair =
    rng.weighted(pair_weights(speakers, sounds, past)) else panic("only one pair has no weight")
  Deterrent { speaker: speakers[pair / sounds.size], sound: sounds[pair % sounds.size] }
}

// A weight for each sound on the first speaker, then for each on the second, and so on.
fn pair_weights(speakers: [Speaker], sounds: [Sound], past: History) -> List<F64> {
  latest = past.plays.last()
  sound_weights = sounds.map(sound => wear.weight(past.of_sound(sound.name)))
  var weights = List<F64>()
  for speaker in speakers {
    speaker_weight = wear.weight(past.of_speaker(speaker.name))
    for at, sound in sounds {
      variety = novelty(latest?.speaker == speaker.name, latest?.sound == sound.name)
      weights.push(F64(speaker_weight * sound_weights[at] * variety))
    }
  }

  weights
}

table novelty(is_same_speaker: Bool, is_same_sound: Bool) -> Int {
  true  | true  => 0
  false | false => 2
  _     | _     => 1
}
