// How a play begins. One round chooses it and saves it, and a later one starts its player.
part of daemon

// If the socket was read longer ago than this, a hold may be waiting there, so it's read again
// before a player starts.
const stale_reading = 500ms

fn Daemon.take_turn(edit self) {
  claim @turns.due >= old @turns.due
  claim is_a_gap_after_each_choice(@turns.due, @setup.field.gap)
  claim if @cued() is some(play) {
    ((old self).cued() == play and @deadline == old @deadline) or may_start_until(play, @deadline)
  }

  claim @cued() == (old self).cued() or not @is_saved

  // A play is only chosen at a turn, and from the present time and state.
  claim before State.begin(known, field, now, _) {
    last Daemon.now returned present
      and now == present
      and last Turns.arrives(_, at, gap, _) returned true
      and at == now.steady
      and gap == field.gap
      and identical(field, old @setup.field)
      and identical(known.holds, old @known.holds)
      and identical(known.flocks, old @known.flocks)
      and identical(known.last_ended, old @known.last_ended)
      and known.playing == old @known.playing
  }

  // It doesn't wait, which would leave them out of date.
  claim never uses tasks
  claim never uses files

  // A turn that came during a play is lost, even if the daemon was stuck and notices it only now.
  came_during_play = @turns.due < @last_play_ended
  now = @now()
  if not @turns.arrives(now.steady, @setup.field.gap, edit @rng) { return }
  if came_during_play or @is_disk_failing { return }
  @known.forget_old_plays(@setup.field, now.steady)
  play = @known.begin(@setup.field, now, edit @rng) catch skip {
    if @known.flocks.any((_, flock) => flock.is_fresh(@setup.field, now.wall)) {
      Log.line("skipped a turn: {system.unquoted_line(skip.reason)}")
    }

    return
  }

  @is_saved = false
  @deadline = now.steady + turns.max_lateness
  Target { flock, species } = @known.history.plays.last()?.target else panic("it's on record")
  Log.line("play {play.number}: {play.sound} on {play.speaker} for {flock} ({species})")
}

// Starts the play that an earlier round chose, if it could be saved.
fn Daemon.start_player(edit self, socket_read: Instant) {
  claim if @cued() is not none { Player.start never called }

  claim before Player.start(_, play) {
    (old self).cued() == play
      and Player.start never called
      and last Daemon.now returned now
      and now.steady < old @deadline
  }

  // The play is checked once more, against the present time and state.
  claim before Player.start(_, started) {
    last State.objection(known, checked, field, now) returned none
      and checked == started
      and identical(known, old @known)
      and identical(field, old @setup.field)
      and last Daemon.now returned present
      and now == present
  }

  // It doesn't wait, which would leave them out of date.
  claim never uses tasks except [Player.start]
  claim never uses files except [Player.start]

  play = @known.playing else return
  now = @now()
  if now.steady > socket_read + stale_reading { return }
  is_cued = not @is_disk_failing and now.steady < @deadline and not @player.is_running()
  if not is_cued or @known.objection(play, @setup.field, now) is not none { return }
  @deadline = now.steady + play.length + overrun
  if not @player.start(play) { @end_play(outcomes.failed_to_start) }
}
