// All that the daemon knows, and the rules for when a play begins and when it has to stop.
import json { Json }
import random { Rng }
import time
import ./airfield { Airfield, Sound, Speaker }
import ./choice { Past, Standing }
import ./flocks { Flocks }
import ./geometry { Point }
import ./history { Ending, History, Target }
import ./holds { Holds }
import ./names { Name }
import ./scoring { Scorecard }
import ./steady { Instant, Now }

// How long a result counts for.
const memory = 24h * 14

pub type State {
  pub holds: Holds,
  pub flocks: Flocks,
  pub history: History,
  pub readonly playing: Playing?,
  // When each sound's latest play ended, whether or not it was heard.
  pub readonly last_ended: Map<Name, Instant>,
}
  claim every method except [end] { identical(@last_ended, old @last_ended) }

pub State is Json { last_ended as "last_heard" }

pub data Playing { number: Int, speaker: Name, at: Point, sound: Name, length: time.Milliseconds }

// Why a turn wasn't used.
pub table Skip   | reason: Str {
  held           | "a hold is in force"
  playing        | "the last play hasn't ended"
  no_speaker     | "no speaker is both safe and in reach"
  none_suits     | "no sound suits the birds in reach"
  suited_resting | "every sound for the birds in reach is resting"
  all_resting    | "every sound is resting"
}

// Why a play has to stop.
pub type Objection = held | unsafe_for(Name)

pub fn State.new() -> State {
  State {
    holds: Holds.new(),
    flocks: Map(),
    history: History.new(),
    playing: none,
    last_ended: Map(),
  }
}

spec fn State.has_rested(self, sound: Sound, now: Instant) -> Bool {
  if @last_ended.get(sound.name) is some(ended) { now - ended >= sound.rest } else { true }
}

spec fn is_listed(sound: Sound, species: Name) -> Bool {
  if sound.species is some(list) { list.names.value.has(species) } else { true }
}

// What's left of the sound's minimum rest, which is the same for all birds.
pub fn State.rest_left(self, sound: Sound, now: Instant) -> Duration? {
  claim (result is none) == @has_rested(sound, now)

  time_left(try @last_ended.get(sound.name), sound.rest, now)
}

pub fn long_rest_left(
  scores: Scorecard,
  field: Airfield,
  sound: Sound,
  species: Name,
  now: Instant,
) -> Duration? {
  time_left(try scores.worn_out_at(sound.name, species), field.worn_rest, now)
}

// The sounds that suit this species, and are neither playing nor resting for it.
pub fn State.ready_sounds(
  self,
  scores: Scorecard,
  field: Airfield,
  species: Name,
  now: Instant,
) -> List<Sound> {
  field.sounds.filter(sound => {
    sound.suits(species)
      and @playing?.sound != sound.name
      and @rest_left(sound, now) is none
      and long_rest_left(scores, field, sound, species, now) is none
  })
}

fn time_left(since: Instant, length: Duration, now: Instant) -> Duration? {
  passed = now - since
  if passed < length { length - passed } else { none }
}

// Uses a turn: chooses what to play, and records it as playing.
pub fn State.begin(edit self, field: Airfield, now: Now, edit rng: Rng) -> Playing {
  claim if succeeds { not (old self).holds.is_held(field.quiet, now) }
  claim if succeeds {
    old @playing is none and @playing == result
  } else {
    @playing == old @playing
  }

  claim if succeeds {
    field.speakers.any(speaker => speaker.name == result.speaker and speaker.at == result.at)
      and flocks.is_safe(old @flocks, field.runway, result.at)
  }

  claim if succeeds {
    field.sounds.any(
      sound => sound.name == result.sound and (old self).has_rested(sound, now.steady)
    )
  }

  // The play goes on record with a flock and its present species, which the sound suits.
  claim if succeeds {
    @history.plays.last() is some(play)
      and play.number == result.number
      and play.sound == result.sound
      and play.target is some(target)
      and (old @flocks).get(target.flock)?.species == target.species
      and field.sounds.any(sound => sound.name == result.sound and is_listed(sound, target.species))
  }

  claim identical(@last_ended, old @last_ended)

  if not @holds.in_force(field.quiet, now).is_empty() { fail Skip.held }
  if @playing is not none { fail Skip.playing }
  past = Past.of(@history)
  Ready { target, speakers, sounds } = @choose_flock(past, field, now)
  choice.Deterrent { speaker, sound } = choice.draw(
    speakers,
    sounds,
    target.species,
    past,
    edit rng,
  ) else panic("the flock has a pair ready")

  number = @history.add(speaker.name, sound.name, target, now)
  play = Playing {
    number,
    speaker: speaker.name,
    at: speaker.at,
    sound: sound.name,
    length: sound.length,
  }

  @playing = play
  play
}

// A flock, and the speakers and sounds that are ready for it.
data Ready { target: Target, speakers: List<Speaker>, sounds: List<Sound> }

// The most urgent of the flocks that have a pair of the best standing.
fn State.choose_flock(self, past: Past, field: Airfield, now: Now) -> Ready {
  claim if succeeds { @allows(result, field, now.steady) }

  safe = flocks.safe_speakers(@flocks, field)
  var in_reach = Set<Name>(), best: (Standing, Ready)? = none
  for name in flocks.by_urgency(@flocks, field, now.wall) {
    invariant if best is some((_, ready)) { @allows(ready, field, now.steady) }

    flock = @flocks[name]
    speakers = safe.filter(speaker => flock.is_in_reach(speaker))
    if speakers.is_empty() { continue }
    in_reach.add(flock.species)
    sounds = @ready_sounds(past.scores, field, flock.species, now.steady)
    standing = past.best_standing(speakers, sounds) else continue
    if best is some((to_beat, _)) and Int(standing) >= Int(to_beat) { continue }
    best =
      (standing, Ready { target: Target { flock: name, species: flock.species }, speakers, sounds })
    if standing is :fresh { break }
  }

  (_, ready) = best else fail why_nothing_is_ready(field, in_reach)
  ready
}

// Whether any pair of these would meet what `begin` claims.
spec fn State.allows(self, ready: Ready, field: Airfield, now: Instant) -> Bool {
  @flocks.get(ready.target.flock)?.species == ready.target.species
    and (every speaker in ready.speakers {
      field.speakers.has(speaker) and flocks.is_safe(@flocks, field.runway, speaker.at)
    })
    and (every sound in ready.sounds {
      field.sounds.has(sound) and @has_rested(sound, now) and is_listed(sound, ready.target.species)
    })
}

// `in_reach` has the species of each flock that a safe speaker reaches.
fn why_nothing_is_ready(field: Airfield, in_reach: Set<Name>) -> Skip {
  if in_reach.is_empty() { return :no_speaker }
  suited = field.sounds.count(sound => in_reach.any(species => sound.suits(species)))
  if suited == 0 { return :none_suits }
  if suited < field.sounds.size { :suited_resting } else { :all_resting }
}

// Why this play mustn't be heard now, if it mustn't.
pub fn State.objection(self, play: Playing, field: Airfield, now: Now) -> Objection? {
  claim (result is none)
    == (not @holds.is_held(field.quiet, now) and flocks.is_safe(@flocks, field.runway, play.at))

  if not @holds.in_force(field.quiet, now).is_empty() { return :held }
  :unsafe_for(try flocks.endangered(@flocks, field.runway, play.at))
}

// Records that the play is over. Its sound's rest starts now, however little of it was heard.
pub fn State.end(edit self, ending: Ending, now: Instant) {
  claim @playing is none
  claim every sound: Name {
    @last_ended.get(sound)
      == if (old @playing)?.sound == sound { now } else { (old @last_ended).get(sound) }
  }

  play = @playing.take() else return
  @last_ended[play.sound] = now
  @history.end_latest(ending)
}

pub fn State.forget_old_plays(edit self, field: Airfield, now: Instant) {
  scoring.expire(
    edit @history,
    oldest: now - max(memory, field.worn_rest),
    rested: now - field.worn_rest,
  )
}

// The runway's rule in the spec's own words, for a speaker that `begin` chose or that `objection`
// let pass.
pub proof fn no_flock_lies_between(state: State, field: Airfield, speaker: Point, name: Name) {
  require flocks.is_safe(state.flocks, field.runway, speaker)
  claim if state.flocks.get(name) is some(flock) {
    not geometry.lies_between(flock.at, speaker, field.runway)
  }

  if state.flocks.get(name) is some(flock) {
    geometry.driven_away_is_not_between(flock.at, speaker, field.runway)
  }
}
