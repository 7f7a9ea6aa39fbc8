// The record of the plays so far, and of the officer's results for them. scoring.stet works out
// what those count for.
import json { Json }
import ./names { Name, unknown_species }
import ./steady { Instant, Now }
import ./wear { Effect }

// A play with no result is forgotten once there have been this many since.
const open_for_results = 500

pub table Ending | label: Str      | was_heard: Bool {
  finished       | "finished"      | true
  stopped        | "stopped early" | true
  withdrawn      | "never started" | false
  failed         | "player failed" | false
}

// The flock that a play was chosen for, and what its species was then.
pub data Target { flock: Name, species: Name }

// The identity of a recording that has been replaced. Two of a sound's plays have the same one only
// if they were of the same recording.
pub type OldRecording = distinct Int

pub OldRecording is Json

pub data Play {
  number: Int,
  speaker: Name,
  sound: Name,
  target: Target? = none,  // Plays that were saved before there were species have none.
  began: Instant,
  date: Moment,
  ending: Ending? = none,
  effect: Effect? = none,
  // This is none until its sound is renewed.
  old_recording: OldRecording? = none,
}

pub Play is Json { old_recording as "replaced_after" }

pub fn Play.species(self) -> Name { @target?.species else unknown_species }

pub fn Play.was_silent(self) -> Bool { @ending is some(ending) and not ending.was_heard }

pub type History { pub readonly plays: List<Play> = [], count: Size = 0 }
  // A play keeps the sound, the flock and the species that it was chosen with, and one of a
  // replaced recording stays so.
  claim every method except [add] {
    every play in @plays {
      (old @plays).any(was => is_same_choice(was, play) and stays_replaced(was, play))
    }
  }

spec fn is_same_choice(a: Play, b: Play) -> Bool {
  a.number == b.number and a.sound == b.sound and a.target == b.target
}

spec fn stays_replaced(was: Play, now: Play) -> Bool {
  was.old_recording is none or now.old_recording == was.old_recording
}

pub History is Json

pub table NoResult | reason: Str {
  unknown_play     | "isn't on record"
  not_heard        | "wasn't heard"
}

pub fn History.new() -> History { History {} }

// Returns the new play's number.
pub fn History.add(edit self, speaker: Name, sound: Name, target: Target, now: Now) -> Int {
  claim @plays.size == old @plays.size + 1 and @plays[..old @plays.size] == old @plays
  claim @plays.last() is some(play) and play.old_recording is none

  @count += 1
  @plays.push(Play { number: @count, speaker, sound, target, began: now.steady, date: now.wall })
  @count
}

pub fn History.end_latest(edit self, ending: Ending) {
  if edit @plays.last() is some(play) { play.ending = ending }
}

pub spec fn History.takes_result(self, number: Int) -> Bool {
  at = @plays.find_where(play => play.number == number) else return false
  @plays[at].ending is not some(:withdrawn | :failed)
}

// A second result for the same play corrects the first.
pub fn History.set_result(edit self, number: Int, effect: Effect) {
  // It's recorded for that play, and for no other.
  claim if succeeds {
    @plays.any(play => play.number == number and play.effect == effect)
  }

  claim @plays.size == old @plays.size
    and every i in 0..@plays.size { @plays[i] == (old @plays)[i] or @plays[i].number == number }

  edit play = @plays.first_where(each => each.number == number) else fail NoResult.unknown_play
  if play.was_silent() { fail NoResult.not_heard }
  play.effect = effect
}

// Whether all of this sound's plays have been marked as replaced, and nothing else has changed.
pub spec fn History.is_renewal_of(self, was: History, sound: Name) -> Bool {
  @plays.size == was.plays.size and every i in 0..@plays.size {
    if was.plays[i].sound == sound {
      @plays[i].old_recording is not none
        and @plays[i] == Play { ..was.plays[i], old_recording: @plays[i].old_recording }
    } else {
      @plays[i] == was.plays[i]
    }
  }
}

// The sound's plays so far now belong to an old recording, so they only count for their speakers.
pub fn History.renew(edit self, sound: Name) {
  claim @is_renewal_of(old self, sound)

  // The count of plays makes a new identity, since a play of the next recording will raise it.
  replaced = OldRecording(@count)
  for edit play in @plays {
    if play.sound == sound and play.old_recording is none { play.old_recording = replaced }
  }
}

// Forgets each play that has ended, and either isn't current or has missed its chance of a result.
pub fn History.forget(edit self, is_current: fn(Play) -> Bool) {
  last_closed = @count - open_for_results
  @plays.retain(play => {
    is_wanted = play.effect is not none or play.number > last_closed
    play.ending is none or (is_wanted and is_current(play))
  })
}

pub fn History.last_heard(self) -> Play? { @plays.last_where(play => not play.was_silent()) }

pub fn History.failures_since_heard(self) -> List<Play> {
  heard = @last_heard()?.number else 0
  @plays.filter(play => play.number > heard and play.ending is some(:failed))
}
