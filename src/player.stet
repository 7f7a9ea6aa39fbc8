// The daemon's handle on the player. It runs one play at a time, each under a watchdog of its own.
// watchdog.stet lays out the processes.
import cli
import error
import exec
import io
import net
import system
import tasks
import ./outcomes { Outcome, Reason }
import ./state { Playing }
import ./watchdog { pipe_bytes }

// How long a watchdog may take to stop the player.
const stop_time = watchdog.grace + 1s

pub type Player {
  program: cli.Setting,
  // Each process of a play holds a lock on this file, by which even the next daemon can see it.
  lock_file: Path,
  lock: io.File,
  running: Running? = none,
  // Whether some process of the play has outlived its watchdog, or the attempt to stop it.
  pub readonly is_stray: Bool = false,
}

type Running { child: exec.Child, input: net.ConnId, output: net.Conn }

// Fails now if the program is missing, and not when there are birds to scare.
pub fn Player.new(program: cli.Setting, lock_file: Path) -> Player {
  claim if succeeds and not result.is_running() { was_lock_free() }

  exec.check_exists("{program.setting()}") catch e {
    fail error.other("can't run {program.text()}: {e}")
  }

  var player = Player { program, lock_file, lock: io.open_to_write(lock_file, durable: false) }

  // Just after a crash, the last play's watchdog may still be stopping it.
  if not player.falls_silent() { player.note_stray() }
  player
}

pub fn Player.is_running(self) -> Bool { @running is not none or @is_stray }

// Returns false if the player couldn't be started.
pub fn Player.start(edit self, play: Playing) -> Bool {
  require not @is_running()

  // It doesn't share the daemon's streams, since a stalled or closed one would keep it from
  // playing.
  :ok(output, writer) = Exec.pipe() else {
    Log.line("play {play.number}: the player didn't start: no pipe could be made")
    return false
  }

  // In its own group, the watchdog is spared by a signal that pauses the daemon's. It outlives the
  // daemon for as long as it takes to stop the player.
  options = exec.Start {
    argv0: watchdog.name,
    settings: watchdog.variables(@program, play, @lock_file),
    input: :pipe,
    output: :conn(writer.id()),
    error: :same_as_output,
    extra_fds: [output.id()],
    input_permit: exec.any_input(),
    group: :new_group,
    parent_death_signal: :hup,
  }

  match exec.start("/proc/self/exe", options) {
    :started(child) => {
      input = Exec.stream(child, :input) else panic("its input is a pipe")
      @running = Running { child, input, output }
    }
    :not_runnable => Log.line("play {play.number}: the watchdog isn't a program")
    :failed(cause) => Log.line("play {play.number}: the player didn't start: {cause}")
  }

  @is_running()
}

// Tells the watchdog that the daemon isn't stuck.
pub fn Player.keep_alive(self) {
  if @running is some(running) { _ = Net.write_some(running.input, ".") }
}

// Logs what the player has printed so far, without waiting for more.
pub fn Player.log_output(self) {
  if @running is some(running) { _ = running.log_output() }
}

// How the play ended, if it has just done so.
pub fn Player.collect(edit self) -> Outcome? {
  claim if result is none { @is_running() == (old self).is_running() } else { was_lock_free() }

  if not @is_running() or @is_watched() { return none }
  if not @is_silent() {
    @note_stray()
    return none
  }

  watchdog_exit = @finish()
  outcome = Outcome.of(watchdog_exit, none)
  if watchdog_exit is :exited(_) and outcome.ending is :stopped {
    Log.line("the watchdog has stopped the player")
  }

  outcome
}

// Leaves the player time to act on a signal that it may have had along with the daemon.
pub fn Player.forbear(self) {
  if @running is some(running) {
    _ = tasks.uncanceled(watchdog.forbearance, () => Exec.wait_without_reaping(running.child))
  }
}

// Returns how the play ended, or none if some process of it is still running, as when it's stuck in
// a driver. The play is then a stray.
pub fn Player.stop(edit self, reason: Reason) -> Outcome? {
  require @is_running() and not @is_stray
  claim (result is none) == @is_running()
  claim if result is not none { was_lock_free() }

  @tell_to_stop()
  if @falls_silent() { return Outcome.of(@finish(), reason) }
  @note_stray()
  none
}

// The same for a stray. It doesn't wait, since it may be asked in every round.
pub fn Player.retry_stop(edit self, reason: Reason) -> Outcome? {
  require @is_stray
  claim (result is none) == @is_running()
  claim if result is not none { was_lock_free() }

  @tell_to_stop()
  if @is_silent() { Outcome.of(@finish(), reason) } else { none }
}

fn Player.tell_to_stop(self) {
  if @running is some(running) {
    Net.close(running.input)
    _ = Exec.signal(running.child, :cont, false)  // It may have been paused along with the daemon.
  }
}

spec fn was_lock_free() -> Bool { io.File.lock returned _ }

// Forgets a play that has fallen silent, and returns how its watchdog ended.
fn Player.finish(edit self) -> exec.StopResult {
  @is_stray = false
  running = @running.take() else return :gone
  tasks.uncanceled(stop_time, () => exec.wait_for_end(running.child))
}

fn Player.note_stray(edit self) {
  if not @is_stray { Log.line("the player won't stop") }
  @is_stray = true
}

fn Player.is_watched(self) -> Bool {
  @running is some(running) and not Exec.has_ended(running.child)
}

// Waits for as long as a watchdog may take.
fn Player.falls_silent(self) -> Bool {
  tasks.uncanceled(stop_time, () => {
    if @running is some(running) and Exec.wait_without_reaping(running.child) is not :exited {
      return false
    }

    @is_silent(wait: stop_time)
  })
}

// A process of the play shows itself by holding the lock, or by keeping the pipe open once that's
// been emptied.
fn Player.is_silent(self, wait: Duration = 0s) -> Bool {
  if @is_watched() { return false }
  {
    @lock.lock(wait)
    @lock.unlock()
  } catch _ {
    return false
  }

  not (@running is some(running) and running.log_output() and running.log_output())
}

// Returns false once all of it has been read, and no process has the pipe open.
fn Running.log_output(self) -> Bool {
  var printed = List<u8>()
  printed.reserve(pipe_bytes)
  is_open = Net.read_some(@output, edit printed, pipe_bytes) is :ok(_)
  for line in printed.utf8_lossy().lines() { Log.line("player: {system.unquoted_line(line)}") }
  is_open
}
