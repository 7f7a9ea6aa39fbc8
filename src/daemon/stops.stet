// How the daemon notices that a play is over, or stops one that mustn't go on.
part of daemon

// How long a player may run past its sound's length.
const overrun = 1s

// Whether the player has ended, or else may be heard at the time that was last read.
spec fn Daemon.is_in_order(self) -> Bool {
  not @player.is_running()
    or (last Daemon.now returned now
      and @known.playing is some(play)
      and not @known.holds.is_held(@setup.field.quiet, now)
      and flocks.is_safe(@known.flocks, @setup.field.runway, play.at))
}

spec fn has_killed() -> Bool {
  (any Player.stop returned some(outcome) { outcome.was_killed })
    or (any Player.retry_stop returned some(outcome) { outcome.was_killed })
}

spec fn has_failed_to_stop() -> Bool {
  Player.stop returned none or Player.retry_stop returned none
}

// Ends the play if it's over, or mustn't go on.
fn Daemon.supervise(edit self) {
  claim has_failed_to_stop() or @is_in_order()
  claim if State.objection returned some(_) and not has_failed_to_stop() {
    not @player.is_running()
  }

  play = @known.playing else return
  reason = @check_play(play) else return
  _ = @stop_play(play, reason)
}

// Records the play's end if it's over. Otherwise returns why it has to be stopped, if it does.
fn Daemon.check_play(edit self, play: state.Playing) -> Reason? {
  proved require @known.playing == play
  claim if result is none { @is_in_order() } else { @known.playing == play }
  claim (result is some(:objection(_))) == (State.objection returned some(_))
  claim (result is some(:objection(:unsafe_for(_))))
    == (State.objection returned some(:unsafe_for(_)))

  now = @now()
  if @player.collect() is some(outcome) {
    @end_play(outcome)
    return none
  }

  if @known.objection(play, @setup.field, now) is some(objection) { return :objection(objection) }
  if now.steady >= @deadline { :overrun } else { none }
}

// Returns how the play ended, or none if its player won't stop. It then stays on, so no other
// begins, and the next round tries again.
fn Daemon.stop_play(edit self, play: state.Playing, reason: Reason) -> Outcome? {
  proved require @known.playing == play
  claim (result is some(outcome) and outcome.was_killed) == has_killed()
  claim (result is none) == has_failed_to_stop()
  claim if result is none { @player.is_running() } else { @known.playing is none }

  if @player.is_stray { return @retry_stop(reason) }
  outcome = if @player.is_running() { @player.stop(reason) } else { outcomes.withdrawn }
  if outcome is some(ended) { @end_play(ended) }
  if reason is :objection(objection) { log_objection(play, objection) }
  outcome
}

// A stray is beyond stopping, so this changes nothing until it has fallen silent.
fn Daemon.retry_stop(edit self, reason: Reason) -> Outcome? {
  require @player.is_stray

  outcome = try @player.retry_stop(reason)
  @end_play(outcome)
  outcome
}

fn log_objection(play: state.Playing, objection: state.Objection) {
  match objection {
    :held => Log.line("play {play.number}: a hold has begun")
    :unsafe_for(flock) => Log.line("play {play.number}: it isn't safe with {flock} there")
  }
}

fn Daemon.end_play(edit self, outcome: Outcome) {
  // A rest runs from a time when the player had already ended.
  proved require not @player.is_running()
  claim before State.end(_, _, ended) { last Daemon.now returned now and ended == now.steady }
  claim not @player.is_running() and @known.playing is none

  play = @known.playing else return
  if outcome.was_killed {
    Log.line("play {play.number}: {system.unquoted_line(kill_warning(play.speaker))}")
  }

  now = @now()
  @known.end(outcome.ending, now.steady)
  @last_play_ended = now.steady
  @is_saved = false
  Log.line("play {play.number}: {system.unquoted_line(outcome.ending.label)}")
}

fn kill_warning(speaker: Name) -> Text {
  "a process of the play was killed, so speaker {speaker} may still be on"
}
