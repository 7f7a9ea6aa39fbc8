// The random choices: how long to wait, and what to play where.
import random { Rng }
import ./airfield { Gap, Sound, Speaker }
import ./history { History }
import ./wear

pub data Deterrent { speaker: Speaker, sound: Sound }

pub fn draw_gap(gap: Gap, edit rng: Rng) -> Duration {
  claim gap.min <= result <= gap.max

  gap.min + 1ms * rng.below((gap.max - gap.min).micros() / 1000 + 1)
}

// Draws one of the sounds and one of the speakers, and favors those that have worked lately. It's
// the pair that the birds heard last only if every other has failed since.
pub fn draw(speakers: [Speaker], sounds: [Sound], past: History, edit rng: Rng) -> Deterrent? {
  claim (result is none) == (speakers.is_empty() or sounds.is_empty())
  claim if result is some(chosen) { speakers.has(chosen.speaker) and sounds.has(chosen.sound) }

  if speakers.is_empty() or sounds.is_empty() { return none }
  rated = rate_pairs(speakers, sounds, past)
  best = rated.min_by(each => Int(each.standing))?.standing
  weights = rated.map(each => if each.standing == best { F64(each.weight) } else { 0.0 })
  pair = rng.weighted(weights) else panic("every pair has some weight")
  Deterrent { speaker: speakers[pair / sounds.size], sound: sounds[pair % sounds.size] }
}

// A pair is only drawn if no other has an earlier standing.
type Standing = fresh | heard_last | failed_since

data Rating { standing: Standing, weight: Int }

// A rating for each sound on the first speaker, then for each on the second, and so on.
fn rate_pairs(speakers: [Speaker], sounds: [Sound], past: History) -> List<Rating> {
  (latest, failures) = (past.last_heard(), past.failures_since_heard())
  sound_weights = sounds.map(sound => wear.weight(past.of_sound(sound.name)))
  var ratings = List<Rating>()
  for speaker in speakers {
    speaker_weight = wear.weight(past.of_speaker(speaker.name))
    failed_here = failures.filter(play => play.speaker == speaker.name)
    for at, sound in sounds {
      is_same_speaker = latest?.speaker == speaker.name
      is_same_sound = latest?.sound == sound.name
      has_failed = failed_here.any(play => play.sound == sound.name)
      variety = if is_same_speaker or is_same_sound { 1 } else { 2 }
      ratings.push(Rating {
        standing: standing(has_failed, is_same_speaker and is_same_sound),
        weight: speaker_weight * sound_weights[at] * variety,
      })
    }
  }

  ratings
}

table standing(has_failed: Bool, was_heard_last: Bool) -> Standing {
  true  | _     => :failed_since
  false | true  => :heard_last
  false | false => :fresh
}
