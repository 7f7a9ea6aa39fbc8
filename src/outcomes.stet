// How a play ended. The watchdog's exit code says what became of the player, the daemon knows why
// it stopped the play if it did, and the ending is settled here from the two.
import exec
import ./history { Ending }
import ./state { Objection }

// If a process of the play was killed, its speaker may still be on.
pub data Outcome { ending: Ending, was_killed: Bool = false }

// These are for the plays that have no watchdog to ask.
pub const withdrawn = Outcome { ending: :withdrawn }
pub const failed_to_start = Outcome { ending: :failed }
pub const lost_in_crash = Outcome { ending: :stopped }

// Why the daemon stops a play.
pub type Reason = objection(Objection) | overrun | slow_disk | shutdown

// What the watchdog saw become of the player. It doesn't know why the daemon wanted a stop.
pub table Fate | code: u8 {
  succeeded    | 0
  failed       | 1
  cut_off      | 3
  called_off   | 4
}

// This is added to the fate's code if a process had to be killed.
const kill_code = 8

// The watchdog's exit code.
pub fn exit_code(fate: Fate, was_killed: Bool) -> u8 {
  fate.code + if was_killed { kill_code } else { 0 }
}

// `reason` is none if the daemon didn't stop the play. A watchdog that was itself killed can't say
// whether the rest ended in time, so that counts as a kill.
pub fn Outcome.of(watchdog_exit: exec.StopResult, reason: Reason?) -> Outcome {
  :exited(code) = watchdog_exit
    else return Outcome { ending: ending(:cut_off, reason), was_killed: watchdog_exit is not :gone }

  fate = Fate.all.first_where(each => each.code == code % kill_code) else :failed
  Outcome { ending: ending(fate, reason), was_killed: code >= kill_code }
}

table ending(fate: Fate, reason: Reason?) -> Ending {
  :succeeded  | none           => :finished
  :failed     | none           => :failed
  :cut_off    | none           => :stopped
  :called_off | none           => :withdrawn
  // A player that failed hasn't finished, just because it left something running until the end.
  :failed     | some(:overrun) => :failed
  _           | some(:overrun) => :finished
  _           | some(_)        => :stopped
}
