// How the daemon notices that a play is over, or stops one that mustn't go on.
part of daemon

// How long a player may run past its sound's length.
const overrun = 1s

// Whether the player has ended, or else may be heard at the time that was last read.
spec fn Daemon.is_in_order(self) -> Bool {
  not @player.is_running()
    or (last Daemon.now returned now
      and @known.playing is some(play)
      and not @known.holds.is_held(@setup.field.quiet, now)
      and flocks.is_safe(@known.flocks, @setup.field.runway, play.at))
}

spec fn has_killed() -> Bool {
  any Player.stop returned some(report) { report.was_killed }
}

fn kill_warning(speaker: Name) -> Text {
  "a process of the play was killed, so speaker {speaker} may still be on"
}

// `killed` is only for a play that has just been objected to.
type Supervision = in_order | wont_stop | killed(Name, state.Objection)

// Ends the play if it's over, or mustn't go on.
fn Daemon.supervise(edit self) -> Supervision {
  claim if result is :wont_stop { Player.stop returned none } else { @is_in_order() }
  claim if result is not :wont_stop and State.objection returned some(_) {
    not @player.is_running()
  }

  claim (result is :killed(_, _)) == (State.objection returned some(_) and has_killed())

  play = @known.playing else return :in_order
  now = @now()
  if @player.collect() is some(report) {
    @end_reported_play(report)
    return :in_order
  }

  if @known.objection(play, @setup.field, now) is some(objection) {
    is_retry = @player.is_stray
    was_killed = @stop_play(:stopped)
    if not is_retry { log_objection(play, objection) }
    if was_killed { return :killed(play.speaker, objection) }
  } else if now.steady >= @deadline {
    _ = @stop_play(:finished)
  } else {
    return :in_order
  }

  if @player.is_running() { :wont_stop } else { :in_order }
}

fn log_objection(play: state.Playing, objection: state.Objection) {
  match objection {
    :held => Log.line("play {play.number}: a hold has begun")
    :unsafe_for(flock) => Log.line("play {play.number}: it isn't safe with {flock} there")
  }
}

// Returns whether it ended with a kill. A play whose player won't stop stays on, so no other
// begins, and the next round tries again.
fn Daemon.stop_play(edit self, ending: Ending) -> Bool {
  claim result == has_killed()
  claim if @player.is_running() {
    Player.stop returned none and not result
  } else {
    @known.playing is none
  }

  if not @player.is_running() {
    @end_play(:withdrawn)
    return false
  }

  var report = @player.stop() else return false

  // A player that failed hasn't finished, just because it left something running until the end.
  if not (ending is :finished and report.ending is :failed) { report.ending = ending }
  @end_reported_play(report)
  report.was_killed
}

fn Daemon.end_reported_play(edit self, report: Report) {
  proved require not @player.is_running()
  claim not @player.is_running() and @known.playing is none

  if report.was_killed and @known.playing is some(play) {
    Log.line("play {play.number}: {system.unquoted_line(kill_warning(play.speaker))}")
  }

  @end_play(report.ending)
}

fn Daemon.end_play(edit self, ending: Ending) {
  // A rest runs from a time when the player had already ended.
  proved require not @player.is_running()
  claim before State.end(_, _, ended) { last Daemon.now returned now and ended == now.steady }

  number = @known.playing?.number else return
  now = @now()
  @known.end(ending, now.steady)
  @last_play_ended = now.steady
  @is_saved = false
  Log.line("play {number}: {system.unquoted_line(ending.label)}")
}
