// Runs the operator's speaker command, one play at a time, each under a watchdog of its own.
import cli
import error
import exec { any_argument }
import net
import system
import tasks
import ./history { Ending }
import ./state { Playing }
import ./watchdog { pipe_bytes }

// How long a watchdog may take to stop its command.
const stop_time = watchdog.grace + 1s

pub type Player { program: cli.Setting, running: Running? = none }

type Running { child: exec.Child, input: net.ConnId, output: net.Conn }

// Fails now if the program is missing, and not when there are birds to scare.
pub fn Player.new(program: cli.Setting) -> Player {
  exec.check_exists("{program.setting()}") catch e {
    fail error.other("can't run {program.text()}: {e}")
  }

  Player { program }
}

pub fn Player.is_running(self) -> Bool { @running is not none }

// Returns false if the command couldn't be started.
pub fn Player.start(edit self, play: Playing) -> Bool {
  require not @is_running()

  // It doesn't share the daemon's streams, since a stalled or closed one would keep it from
  // playing.
  :ok(output, writer) = Exec.pipe() else {
    Log.line("play {play.number}: the player didn't start: no pipe could be made")
    return false
  }

  seconds = play.length.round_up(1s).seconds()

  // In its own group, the watchdog is spared by a signal that pauses the daemon's. It outlives the
  // daemon for as long as it takes to stop the command.
  options = exec.Start {
    argv0: watchdog.name,
    settings: [
      exec.EnvVar { name: "SCARE_WATCHDOG_PLAYER", value: @program.setting() },
      exec.any_env("SCARE_WATCHDOG_ARGUMENTS", "{play.speaker}\n{play.sound}\n{seconds}"),
    ],
    input: :pipe,
    output: :conn(writer.id()),
    error: :same_as_output,
    extra_fds: [output.id()],
    input_permit: exec.any_input(),
    group: :new_group,
    parent_death_signal: :hup,
  }

  match exec.start("/proc/self/exe", options) {
    :started(child) => {
      input = Exec.stream(child, :input) else panic("its input is a pipe")
      @running = Running { child, input, output }
    }
    :not_runnable => Log.line("play {play.number}: the watchdog isn't a program")
    :failed(cause) => Log.line("play {play.number}: the player didn't start: {cause}")
  }

  @is_running()
}

// Tells the watchdog that the daemon isn't stuck.
pub fn Player.keep_alive(self) {
  if @running is some(running) { _ = Net.write_some(running.input, ".") }
}

// Logs what the command has printed so far, without waiting for more.
pub fn Player.log_output(self) {
  if @running is some(running) { _ = running.log_output() }
}

// How the command ended, if it has just done so.
pub fn Player.collect(edit self) -> Ending? {
  running = try @running
  if not Exec.has_ended(running.child) or running.has_strays() { return none }
  ending: Ending = match exec.wait_for_end(running.child) {
    :timed_out => return none
    :gone => :stopped  // `stop` ended the command, but not its strays.
    :killed(_) => :stopped
    :exited(code) => watchdog.ending_of(code)
  }

  @running = none
  ending
}

// Returns false if the command is still running even after SIGKILL, as when it's stuck in a driver.
pub fn Player.stop(edit self) -> Bool {
  claim result == not @is_running()

  running = @running else return true
  Net.close(running.input)
  _ = Exec.signal(running.child, :cont, false)  // It may have been paused along with the daemon.
  outcome = tasks.uncanceled(stop_time, () => exec.wait_for_end(running.child))
  if outcome is :timed_out or running.has_strays() { return false }
  @running = none
  true
}

// A tree also ends if its tracker is killed, or gives up on a process that it may not kill. Such a
// stray may still be sounding, and shows itself by keeping the pipe open once that's been emptied.
fn Running.has_strays(self) -> Bool { @log_output() and @log_output() }

// Returns false once all of it has been read, and no process has the pipe open.
fn Running.log_output(self) -> Bool {
  var printed = List<u8>()
  printed.reserve(pipe_bytes)
  is_open = Net.read_some(@output, edit printed, pipe_bytes) is :ok(_)
  for line in printed.utf8_lossy().lines() { Log.line("player: {system.unquoted_line(line)}") }
  is_open
}
