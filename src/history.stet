// The plays so far, and the officer's results for them.
import json { Json }
import ./names { Name }
import ./steady { Instant, Now }
import ./wear { Effect }

// A play with no result is forgotten once there have been this many since.
const open_for_results = 500

pub table Ending | label: Str      | was_heard: Bool {
  finished       | "finished"      | true
  stopped        | "stopped early" | true
  withdrawn      | "never started" | false
  failed         | "player failed" | false
}

// The flock that a play was chosen for, and what its species was then.
pub data Target { flock: Name, species: Name }

pub data Play {
  number: Int,
  speaker: Name,
  sound: Name,
  target: Target? = none,  // Plays that were saved before there were species have none.
  began: Instant,
  date: Moment,
  ending: Ending? = none,
  effect: Effect? = none,
}

fn Play.was_silent(self) -> Bool { @ending is some(ending) and not ending.was_heard }

// A result may be given before a play has ended, and it doesn't count if that then wasn't heard.
fn Play.counted_effect(self) -> Effect? {
  if @was_silent() { none } else { @effect }
}

pub type History { pub readonly plays: List<Play> = [], count: Size = 0 }

pub History is Json

pub table NoResult | reason: Str {
  unknown_play     | "isn't on record"
  not_heard        | "wasn't heard"
}

pub fn History.new() -> History { History {} }

// Returns the new play's number.
pub fn History.add(edit self, speaker: Name, sound: Name, target: Target, now: Now) -> Int {
  @count += 1
  @plays.push(Play { number: @count, speaker, sound, target, began: now.steady, date: now.wall })
  @count
}

pub fn History.end_latest(edit self, ending: Ending) {
  if edit @plays.last() is some(play) { play.ending = ending }
}

pub spec fn History.takes_result(self, number: Int) -> Bool {
  at = @plays.find_where(play => play.number == number) else return false
  @plays[at].ending is not some(:withdrawn | :failed)
}

// A second result for the same play corrects the first.
pub fn History.set_result(edit self, number: Int, effect: Effect) {
  edit play = @plays.first_where(each => each.number == number) else fail NoResult.unknown_play
  if play.was_silent() { fail NoResult.not_heard }
  play.effect = effect
}

// Forgets the plays from before `oldest`, so that old results stop counting. A sound that wore out
// after `rested` keeps its own, since they're the only record that it's still resting.
pub fn History.forget(edit self, oldest: Instant, rested: Instant) {
  var resting = Set.of(@plays.filter(play => play.began < oldest).map(play => play.sound))
  resting.retain(sound => @worn_out_at(sound) is some(worn) and worn > rested)

  last_closed = @count - open_for_results
  @plays.retain(play => {
    is_wanted = play.effect is not none or play.number > last_closed
    play.ending is none or (is_wanted and (play.began >= oldest or resting.has(play.sound)))
  })
}

pub fn History.last_heard(self) -> Play? { @plays.last_where(play => not play.was_silent()) }

pub fn History.failures_since_heard(self) -> List<Play> {
  heard = @last_heard()?.number else 0
  @plays.filter(play => play.number > heard and play.ending is some(:failed))
}

pub fn History.of_sound(self, sound: Str) -> List<Effect> {
  @plays.filter_map(play => if play.sound == sound { play.counted_effect() } else { none })
}

pub fn History.of_speaker(self, speaker: Str) -> List<Effect> {
  @plays.filter_map(play => if play.speaker == speaker { play.counted_effect() } else { none })
}

// If the sound is worn out, when it last failed.
pub fn History.worn_out_at(self, sound: Str) -> Instant? {
  if not wear.is_worn_out(@of_sound(sound)) { return none }
  @plays.last_where(play => play.sound == sound and play.counted_effect() is not none)?.began
}
