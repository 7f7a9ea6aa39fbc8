// The random choices: how long to wait, and what to play where.
import random { Rng }
import ./airfield { Gap, Sound, Speaker }
import ./history { History, Play }
import ./names { Name }
import ./scoring { Scorecard }
import ./wear

pub data Deterrent { speaker: Speaker, sound: Sound }

pub fn draw_gap(gap: Gap, edit rng: Rng) -> Duration {
  claim gap.min <= result <= gap.max

  gap.min + 1ms * rng.below((gap.max - gap.min).micros() / 1000 + 1)
}

// Draws one of the sounds and one of the speakers, and favors those that have worked lately: a
// sound with this species, and a speaker with any. It's the pair that the birds heard last only if
// every other has failed since.
pub fn draw(
  speakers: [Speaker],
  sounds: [Sound],
  species: Name,
  past: Past,
  edit rng: Rng,
) -> Deterrent? {
  claim (result is none) == (speakers.is_empty() or sounds.is_empty())
  claim if result is some(chosen) { speakers.has(chosen.speaker) and sounds.has(chosen.sound) }

  if speakers.is_empty() or sounds.is_empty() { return none }
  rated = rate_pairs(speakers, sounds, species, past)
  best = rated.min_by(each => Int(each.standing))?.standing
  weights = rated.map(each => if each.standing == best { F64(each.weight) } else { 0.0 })
  pair = rng.weighted(weights) else panic("every pair has some weight")
  Deterrent { speaker: speakers[pair / sounds.size], sound: sounds[pair % sounds.size] }
}

// A pair is only drawn if no other has an earlier standing, for any flock.
pub type Standing = fresh | heard_last | failed_since

// What the choices go by. A turn works it out once.
pub type Past {
  history: read History,
  pub readonly scores: Scorecard,
  // The play that the birds heard last, and the sounds that have failed on each speaker since.
  heard: Play?,
  failed: Map<Name, Set<Name>>,
}

pub fn Past.of(history: History) -> Past {
  var failed = Map<Name, Set<Name>>()
  for play in history.failures_since_heard() {
    failed.get_or_insert(play.speaker, Set()).add(play.sound)
  }

  Past { history, scores: Scorecard.of(history), heard: history.last_heard(), failed }
}

fn Past.standing(self, speaker: Name, sound: Name) -> Standing {
  if @failed.get(speaker) is some(sounds) and sounds.has(sound) { return :failed_since }
  if @heard?.speaker == speaker and @heard?.sound == sound { :heard_last } else { :fresh }
}

// The standing of the pair that `draw` would take from these, if they make any.
pub fn Past.best_standing(self, speakers: [Speaker], sounds: [Sound]) -> Standing? {
  Standing.all.first_where(standing => {
    speakers.any(speaker => sounds.any(sound => @standing(speaker.name, sound.name) == standing))
  })
}

data Rating { standing: Standing, weight: Int }

// A rating for each sound on the first speaker, then for each on the second, and so on.
fn rate_pairs(speakers: [Speaker], sounds: [Sound], species: Name, past: Past) -> List<Rating> {
  sound_weights = sounds.map(sound => wear.weight(past.scores.effects(sound.name, species)))
  var ratings = List<Rating>()
  for speaker in speakers {
    speaker_weight = wear.weight(scoring.of_speaker(past.history, speaker.name))
    for at, sound in sounds {
      is_repeat = past.heard?.speaker == speaker.name or past.heard?.sound == sound.name
      variety = if is_repeat { 1 } else { 2 }
      ratings.push(Rating {
        standing: past.standing(speaker.name, sound.name),
        weight: speaker_weight * sound_weights[at] * variety,
      })
    }
  }

  ratings
}
