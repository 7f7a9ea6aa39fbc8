// Runs the operator's speaker command, one play at a time.
import cli
import error
import exec { any_argument }
import net
import system
import ./history { Ending }
import ./state { Playing }

// How long the command has to switch its speaker off, between SIGTERM and SIGKILL.
const grace = 300ms

// This is all that a pipe holds.
const max_output_bytes = 1 << 16

pub type Player { program: cli.Setting, running: Running? = none }

type Running { child: exec.Child, output: net.Conn }

// Fails now if the program is missing, and not when there are birds to scare.
pub fn Player.new(program: cli.Setting) -> Player {
  exec.check_exists("{program.setting()}") catch e {
    fail error.other("can't run {program.text()}: {e}")
  }

  Player { program }
}

pub fn Player.is_running(self) -> Bool { @running is not none }

// Returns false if the command couldn't be started.
pub fn Player.start(edit self, play: Playing) -> Bool {
  require not @is_running()

  // It doesn't share the daemon's streams, since a stalled or closed one would keep it from
  // playing.
  :ok(output, writer) = Exec.pipe() else {
    Log.line("play {play.number}: the player didn't start: no pipe could be made")
    return false
  }

  // In a tree, whatever the command starts is stopped along with it, and when the daemon dies. It
  // holds both ends of the pipe, or a print would then kill it before it had switched off.
  options = exec.Start {
    output: :conn(writer.id()),
    error: :same_as_output,
    extra_fds: [output.id()],
    input_permit: exec.any_input(),
    group: :tree(0s),
    parent_death_signal: :term,
    ends_group: :after(grace),
  }

  program = @program.setting()
  seconds = play.length.round_up(1s).seconds()
  match exec.start(
    "{program} {any_argument(play.speaker)} {any_argument(play.sound)} {seconds}",
    options,
  ) {
    :started(child) => @running = Running { child, output }
    :not_runnable => Log.line("play {play.number}: the player isn't a program")
    :failed(cause) => Log.line("play {play.number}: the player didn't start: {cause}")
  }

  @is_running()
}

// Logs what the command has printed so far, without waiting for more.
pub fn Player.log_output(self) {
  if @running is some(running) { _ = running.log_output() }
}

// How the command ended, if it has just done so.
pub fn Player.collect(edit self) -> Ending? {
  running = try @running
  if not Exec.has_ended(running.child) or running.has_strays() { return none }
  ending: Ending = match exec.wait_for_end(running.child) {
    :timed_out => return none
    :gone => :stopped  // `stop` ended the command, but not its strays.
    :exited(0) => :finished
    else => :failed
  }

  @running = none
  ending
}

// Returns false if the command is still running even after SIGKILL, as when it's stuck in a driver.
pub fn Player.stop(edit self) -> Bool {
  claim result == not @is_running()

  running = @running else return true
  if exec.stop(running.child, :term, grace) is :timed_out or running.has_strays() { return false }
  @running = none
  true
}

// A tree also ends if its tracker is killed, or gives up on a process that it may not kill. Such a
// stray may still be sounding, and shows itself by keeping the pipe open once that's been emptied.
fn Running.has_strays(self) -> Bool { @log_output() and @log_output() }

// Returns false once all of it has been read, and no process has the pipe open.
fn Running.log_output(self) -> Bool {
  var printed = List<u8>()
  printed.reserve(max_output_bytes)
  is_open = Net.read_some(@output, edit printed, max_output_bytes) is :ok(_)
  for line in printed.utf8_lossy().lines() { Log.line("player: {system.unquoted_line(line)}") }
  is_open
}
