// The plays so far, and the officer's results for them.
import json { Json }
import ./names { Name, unknown_species }
import ./steady { Instant, Now }
import ./wear { Effect }

// A play with no result is forgotten once there have been this many since.
const open_for_results = 500

pub table Ending | label: Str      | was_heard: Bool {
  finished       | "finished"      | true
  stopped        | "stopped early" | true
  withdrawn      | "never started" | false
  failed         | "player failed" | false
}

// The flock that a play was chosen for, and what its species was then.
pub data Target { flock: Name, species: Name }

pub data Play {
  number: Int,
  speaker: Name,
  sound: Name,
  target: Target? = none,  // Plays that were saved before there were species have none.
  began: Instant,
  date: Moment,
  ending: Ending? = none,
  effect: Effect? = none,
  // If its recording has been replaced, how many plays there had been by then. So two plays of a
  // sound have the same value here only if they were of the same recording.
  replaced_after: Int? = none,
}

fn Play.species(self) -> Name { @target?.species else unknown_species }

fn Play.was_silent(self) -> Bool { @ending is some(ending) and not ending.was_heard }

// A result may be given before a play has ended, and it doesn't count if that then wasn't heard.
fn Play.counted_effect(self) -> Effect? {
  if @was_silent() { none } else { @effect }
}

pub type History { pub readonly plays: List<Play> = [], count: Size = 0 }
  // A play keeps the sound, the flock and the species that it was chosen with, and one of a
  // replaced recording stays so.
  claim every method except [add] {
    every play in @plays {
      (old @plays).any(was => is_same_choice(was, play) and stays_replaced(was, play))
    }
  }

spec fn is_same_choice(a: Play, b: Play) -> Bool {
  a.number == b.number and a.sound == b.sound and a.target == b.target
}

spec fn stays_replaced(was: Play, now: Play) -> Bool {
  was.replaced_after is none or now.replaced_after == was.replaced_after
}

pub History is Json

pub table NoResult | reason: Str {
  unknown_play     | "isn't on record"
  not_heard        | "wasn't heard"
}

pub fn History.new() -> History { History {} }

// Returns the new play's number.
pub fn History.add(edit self, speaker: Name, sound: Name, target: Target, now: Now) -> Int {
  claim @plays.size == old @plays.size + 1 and @plays[..old @plays.size] == old @plays
  claim @plays.last() is some(play) and play.replaced_after is none

  @count += 1
  @plays.push(Play { number: @count, speaker, sound, target, began: now.steady, date: now.wall })
  @count
}

pub fn History.end_latest(edit self, ending: Ending) {
  if edit @plays.last() is some(play) { play.ending = ending }
}

pub spec fn History.takes_result(self, number: Int) -> Bool {
  at = @plays.find_where(play => play.number == number) else return false
  @plays[at].ending is not some(:withdrawn | :failed)
}

// A second result for the same play corrects the first.
pub fn History.set_result(edit self, number: Int, effect: Effect) {
  // It's recorded for that play, and for no other.
  claim if succeeds {
    @plays.any(play => play.number == number and play.effect == effect)
  }

  claim @plays.size == old @plays.size
    and every i in 0..@plays.size { @plays[i] == (old @plays)[i] or @plays[i].number == number }

  edit play = @plays.first_where(each => each.number == number) else fail NoResult.unknown_play
  if play.was_silent() { fail NoResult.not_heard }
  play.effect = effect
}

// Whether all of this sound's plays have been marked as replaced, and nothing else has changed.
pub spec fn History.is_renewal_of(self, was: History, sound: Name) -> Bool {
  @plays.size == was.plays.size and every i in 0..@plays.size {
    if was.plays[i].sound == sound {
      @plays[i].replaced_after is not none
        and @plays[i] == Play { ..was.plays[i], replaced_after: @plays[i].replaced_after }
    } else {
      @plays[i] == was.plays[i]
    }
  }
}

// The sound's plays so far now belong to an old recording, so they only count for their speakers.
pub fn History.renew(edit self, sound: Name) {
  claim @is_renewal_of(old self, sound)

  for edit play in @plays {
    if play.sound == sound and play.replaced_after is none { play.replaced_after = @count }
  }
}

// Forgets the plays from before `oldest`, so that old results stop counting. A sound that wore out
// for a species after `rested` keeps those plays, since they're the only record of its long rest.
// It keeps them even if it has been renewed, since they still count for their speakers.
pub fn History.forget(edit self, oldest: Instant, rested: Instant) {
  // This runs for every request, and there's seldom an old play to look up.
  scores = if @plays.any(play => play.began < oldest) { @scores_by_recording() } else { Map() }
  last_closed = @count - open_for_results
  @plays.retain(play => {
    is_wanted = play.effect is not none or play.number > last_closed
    is_current = play.began >= oldest
      or (scores.get(play.replaced_after) is some(own)
        and own.worn_out_at(play.sound, play.species()) is some(worn)
        and worn > rested)
    play.ending is none or (is_wanted and is_current)
  })
}

pub fn History.last_heard(self) -> Play? { @plays.last_where(play => not play.was_silent()) }

pub fn History.failures_since_heard(self) -> List<Play> {
  heard = @last_heard()?.number else 0
  @plays.filter(play => play.number > heard and play.ending is some(:failed))
}

pub fn History.of_speaker(self, speaker: Str) -> List<Effect> {
  @plays.filter_map(play => if play.speaker == speaker { play.counted_effect() } else { none })
}

// The results by sound and then by species, since a turn may ask about every such pair.
pub type Scorecard { by_sound: Map<Name, Map<Name, Score>> = Map() }

// `latest` is when the last of those plays began.
data Score { effects: List<Effect>, latest: Instant }

// The plays of this sound's present recording for this species that have a result, and weren't
// silent.
spec fn judged(plays: [Play], sound: Name, species: Name) -> [Play] {
  plays.filter(play => {
    play.sound == sound
      and play.replaced_after is none
      and (play.target?.species else "unknown") == species
      and play.effect is not none
      and play.ending is not some(:withdrawn | :failed)
  })
}

spec fn Scorecard.sums_up(self, plays: [Play], sound: Name, species: Name) -> Bool {
  own = judged(plays, sound, species)
  score = @find(sound, species) else return own.is_empty()
  own.last()?.began == score.latest
    and score.effects.size == own.size
    and every i in 0..own.size { own[i].effect == score.effects[i] }
}

pub fn History.scorecard(self) -> Scorecard {
  // A sound's score with a species has the results of its plays for that species since it was last
  // renewed, and no others.
  claim every sound: Name, species: Name { result.sums_up(@plays, sound, species) }

  var scores = Scorecard {}
  for at, play in @plays {
    invariant every sound: Name, species: Name { scores.sums_up(@plays[..at], sound, species) }

    if play.replaced_after is none and play.counted_effect() is some(effect) {
      scores.add(play, effect)
    }
  }

  scores
}

// What the officer relies on, in terms of the results that the choices and the reports go by.
pub proof fn only_its_own_results_go(was: History, now: History, renewed: Name) {
  require now.is_renewal_of(was, renewed)

  claim every species: Name { now.scorecard().find(renewed, species) is none }
  claim every sound: Name, species: Name {
    if sound != renewed {
      now.scorecard().find(sound, species) == was.scorecard().find(sound, species)
    }
  }

  claim every speaker: Name { now.of_speaker(speaker) == was.of_speaker(speaker) }
}

// A scorecard for each value of `replaced_after`, so that no two recordings of a sound share one.
fn History.scores_by_recording(self) -> Map<Int?, Scorecard> {
  var scores = Map<Int?, Scorecard>()
  for play in @plays {
    effect = play.counted_effect() else continue
    scores.get_or_insert(play.replaced_after, Scorecard {}).add(play, effect)
  }

  scores
}

fn Scorecard.add(edit self, play: Play, effect: Effect) {
  edit by_species = @by_sound.get_or_insert(play.sound, Map())
  edit score = by_species.get_or_insert(play.species(), Score { effects: [], latest: play.began })
  score.effects.push(effect)
  score.latest = play.began
}

fn Scorecard.find(self, sound: Name, species: Name) -> read Score? {
  from self

  (try @by_sound.get(sound)).get(species)
}

// The species for which the sound has results, in order of name.
pub fn Scorecard.species_of(self, sound: Name) -> List<Name> {
  if @by_sound.get(sound) is some(by_species) { by_species.keys().sorted() } else { [] }
}

pub fn Scorecard.effects(self, sound: Name, species: Name) -> List<Effect> {
  @find(sound, species)?.effects else []
}

// If the sound is worn out for that species, when its last ignored play began.
pub fn Scorecard.worn_out_at(self, sound: Name, species: Name) -> Instant? {
  score = try @find(sound, species)
  if wear.is_worn_out(score.effects) { score.latest } else { none }
}
