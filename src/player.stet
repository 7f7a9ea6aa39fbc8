// Runs the operator's speaker command, one play at a time.
import cli
import error
import exec { any_argument }
import net
import system
import ./history { Ending }
import ./state { Playing }

// How long the command has to switch its speaker off, between SIGTERM and SIGKILL.
const grace = 300ms

// This is all that a pipe holds.
const max_output_bytes = 1 << 16

pub type Player { program: cli.Setting, child: exec.Child? = none, output: net.ConnId? = none }

// Fails now if the program is missing, and not when there are birds to scare.
pub fn Player.new(program: cli.Setting) -> Player {
  exec.check_exists("{program.setting()}") catch e {
    fail error.other("can't run {program.text()}: {e}")
  }

  Player { program }
}

pub fn Player.is_running(self) -> Bool { @child is not none }

// Returns false if the command couldn't be started.
pub fn Player.start(edit self, play: Playing) -> Bool {
  require not @is_running()

  // In a tree, whatever the command starts is killed along with it, and when the daemon is killed.
  // It doesn't share the daemon's streams, since a stalled or closed one would keep it from
  // playing.
  options = exec.Start { output: :pipe, error: :same_as_output, group: :tree(0s) }
  program = @program.setting()
  seconds = play.length.round_up(1s).seconds()
  match exec.start(
    "{program} {any_argument(play.speaker)} {any_argument(play.sound)} {seconds}",
    options,
  ) {
    :started(child) => {
      @output = Exec.stream(child, :output)
      @child = child
    }
    :not_runnable => Log.line("play {play.number}: the player isn't a program")
    :failed(cause) => Log.line("play {play.number}: the player didn't start: {cause}")
  }

  @is_running()
}

// Logs what the command has printed so far, without waiting for more.
pub fn Player.log_output(self) {
  pipe = @output else return
  var printed = List<u8>()
  printed.reserve(max_output_bytes)
  _ = Net.read_some(pipe, edit printed, max_output_bytes)
  for line in printed.utf8_lossy().lines() { Log.line("player: {system.unquoted_line(line)}") }
}

// How the command ended, if it has just done so by itself.
pub fn Player.collect(edit self) -> Ending? {
  child = try @child
  if not Exec.has_ended(child) { return none }
  status = exec.wait_for_end(child)
  if status is :timed_out { return none }
  @release()
  if status is :exited(0) { :finished } else { :failed }
}

// Returns false if the command is still running even after SIGKILL, as when it's stuck in a driver.
pub fn Player.stop(edit self) -> Bool {
  claim result == not @is_running()

  child = @child else return true
  if exec.stop(child, :term, grace) is :timed_out { return false }
  @release()
  true
}

fn Player.release(edit self) {
  @log_output()
  @output = none
  @child = none
}
