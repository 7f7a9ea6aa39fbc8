// The process that runs the operator's speaker command for one play. It's another copy of this
// program, so it can stop the play when the daemon can't.
//
// The daemon writes a byte to its input in each round. It stops the command when those cease or the
// input ends, and its exit code says how the play ended.
import exec { any_argument }
import net
import settings
import sockets
import system
import tasks
import ./history { Ending }

// This program is a watchdog when it's started by this name.
pub const name = "scare-watchdog"

// How long the command has to switch its speaker off, between SIGTERM and SIGKILL.
pub const grace = 300ms

// A daemon that says nothing for this long is stuck.
const patience = 1.4s

expect patience + grace < 2s

// This is all that a pipe holds.
pub const pipe_bytes = 1 << 16

table exit_code(ending: Ending) -> u8 {
  :finished  => 0
  :failed    => 1
  :stopped   => 3
  :withdrawn => 4
}

pub fn ending_of(code: Int) -> Ending {
  Ending.all.first_where(ending => exit_code(ending) == code) else :failed
}

pub fn run() -> u8 {
  // These come in variables, since the limits allow a program only one kind of command line.
  program = settings.text("SCARE_WATCHDOG_PLAYER") else return exit_code(:failed)
  lines = Env.get("SCARE_WATCHDOG_ARGUMENTS") else return exit_code(:failed)
  arguments: List<Text> = lines.lines().map(line => copy line)
  command: Command = "{program} {any_argument(arguments)}"
  exit_code(sockets.until_signal([:int, :term, :hup], forever, () => play(command)).0)
}

fn play(command: Command) -> Ending {
  // This is the daemon's end of the pipe that this process and the command print to.
  unread: net.Conn? = if Exec.inherited("3") is :ok(pipe) { pipe } else { none }

  // In a tree, whatever the command starts is stopped along with it, and if this process dies. It
  // holds both ends of its output's pipe, or a print would then kill it before it had switched off.
  var start = exec.Start {
    output: :inherit,
    error: :inherit,
    settings: [exec.unset("SCARE_WATCHDOG_*")],
    group: :tree(0s),
    parent_death_signal: :term,
    ends_group: :after(grace),
    input_permit: exec.any_input(),
  }

  if unread is some(pipe) { start.extra_fds.push(pipe.id()) }

  if Exec.adopt_orphans() is :failed(cause) {
    Log.line("the player's processes can't be tracked: {cause}")
    return :failed
  }

  if listen_to_daemon(1ms) is :hung_up { return :withdrawn }
  child = match exec.start(command, start) {
    :started(started) => started
    :not_runnable => {
      Log.line("the player isn't a program")
      return :failed
    }
    :failed(cause) => {
      Log.line("the player didn't start: {cause}")
      return :failed
    }
  }

  (outcome, _) = tasks.race(() => exec.wait_for_end(child), () => listen_to_daemon(patience))
  tasks.uncanceled(forever, () => keeping_room(unread, () => stop(child)))
  match outcome {
    :exited(0) => :finished
    :timed_out => :stopped
    else => :failed
  }
}

type Silence = hung_up | said_nothing

// Returns once the daemon has hung up, as it does if it dies, or has said nothing for that long.
fn listen_to_daemon(time: Duration) -> Silence {
  loop {
    match tasks.limit_waits(time, () => Stdin.read(pipe_bytes)) {
      :ok(_) => {}
      :timed_out => return :said_nothing
      else => return :hung_up
    }
  }
}

// Returns once every process of the play has ended, even if one is stuck in a driver.
fn stop(child: exec.Child) {
  while not Exec.has_ended(child) { _ = exec.stop(child, :term, grace) }

  // A tree also ends if its tracker is killed, or gives up on a process that it may not kill.
  while Exec.adopted() is :ok(orphans) and not orphans.is_empty() {
    exec.stop_adopted(:term, grace) catch _ { continue }
  }

  while Exec.reap() is :exited(_, _) | :killed(_, _) {}
}

// Keeps the output's pipe empty during `work`, since the daemon may not be reading it, and a
// command that's waiting to print can't switch off. As much as fits is then put back for the log.
fn keeping_room(unread: net.Conn?, work: fn()) {
  pipe = unread?.id() else return work()
  (_, printed) = tasks.race(work, () => {
    var kept = List<u8>()
    while Net.read(pipe, edit kept, pipe_bytes) is :ok(_) { kept.truncate(pipe_bytes) }
    kept
  })

  if Exec.standard_stream(:output) is :ok(output) { _ = Net.write_some(output, printed) }
}
