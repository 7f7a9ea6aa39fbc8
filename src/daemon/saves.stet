// When the state is saved, and what happens to a play while the disk is slow.
part of daemon

// A save that takes longer than this silences the player, since no hold can be heard meanwhile.
const slow_save = 500ms

const save_retry = 5s

// A reboot loses the time since the latest save, so the clock is saved this often between plays.
const clock_save = 1m

spec fn was_saved(play: state.Playing) -> Bool {
  any storage.save(_, saved) returned _ { saved.known.playing == play }
}

fn Daemon.next_save(self) -> Instant {
  if @is_disk_failing { return @last_save + save_retry }
  if not @is_saved { return @clock.steady }
  if @known.playing is none { @last_save + clock_save } else { forever }
}

fn Daemon.save_if_needed(edit self) {
  claim if @cued() is some(play) and not @is_disk_failing {
    was_saved(play) or (old @is_saved and not old @is_disk_failing)
  }

  if @now().steady < @next_save() { return }
  @save() catch e { Log.line("can't save, so nothing will start: {e}") }
}

fn Daemon.save(edit self) {
  claim if succeeds {
    any storage.save(_, saved) returned _ { identical(saved.known, old @known) }
  }

  claim @is_disk_failing == fails
  claim if succeeds and @cued() is some(play) { was_saved(play) }

  _ = @now()
  (file, saved) = (copy @setup.file, Saved { clock: @clock, known: @known })
  (_, failure) = tasks.race(
    () => @silence_after(slow_save),
    () => {
      // Otherwise only the syncs let the other side run, and a disk may hang at any call.
      cores.without_blocking(() => storage.save(file, saved)) catch e { return some(e) }
      none
    },
  )

  @last_save = @now().steady
  @is_disk_failing = failure is not none
  if failure is some(e) { fail e }

  // If the play was silenced meanwhile, the file doesn't have its end yet.
  @is_saved = @known.playing == saved.known.playing
}

// Only returns when it's canceled.
fn Daemon.silence_after(edit self, time: Duration) {
  if tasks.sleep(time) is :woke and @player.is_running() and @known.playing is some(play) {
    Log.line("the disk is slow, so the play has to stop")
    _ = @stop_play(play, :slow_disk)
  }

  _ = tasks.sleep(forever)
}
