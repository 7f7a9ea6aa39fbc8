// The watchdog, which runs one play. A play takes four processes, and each starts the next:
//
// 1. The daemon chooses the play, and decides when it has to stop. Its end of this is player.stet.
// 2. The watchdog, `scare-watchdog`, is another copy of this program. It does the stopping, and
//    does so unasked if the daemon dies or is stuck.
// 3. The helper, `stet-exec`, is Stet's own. It keeps track of all that the player starts, even
//    what leaves its process group, so that the play can be waited for and signaled as a whole.
// 4. The player is the operator's program, which makes the sound.
//
// The daemon writes a byte to the watchdog's input as it works. The watchdog stops the play when
// those cease, the input ends or it's signaled, and its exit code says what became of the player.
import cli
import error
import exec { any_argument }
import io
import net
import settings
import sockets
import system
import tasks
import unix
import ./outcomes { Fate, exit_code }
import ./state { Playing }

// This program is a watchdog when it's started by this name.
pub const name = "scare-watchdog"

// How long the player has to switch its speaker off, between SIGTERM and SIGKILL.
pub const grace = 300ms

// Whoever signals the daemon or the watchdog may be signaling the player too, a little sooner or
// later. A second signal could cut its switch-off short, so they first leave it alone for this
// long.
pub const forbearance = grace + 200ms

expect forbearance + grace < 1s

// A daemon that says nothing for this long is stuck.
const patience = 1.4s

expect patience + grace < 2s

// The daemon's leave to start is out of date after this long, as when the disk has hung meanwhile.
const start_time = 500ms

// This is all that a pipe holds.
pub const pipe_bytes = 1 << 16

pub fn run() -> u8 {
  sockets.receive_signals([:int, :term, :hup], run_play) catch e {
    io.report(exit_code(:failed, was_killed: false), "{e}")
  }
}

// Returns the exit code.
fn run_play(signals: sockets.SignalQueue) -> u8 {
  orders = read_orders() else fail error.other("only the daemon starts a watchdog")
  lock = lock_unless_called_off(orders.lock_file, signals)
    else return exit_code(:called_off, was_killed: false)

  // This is the daemon's end of the pipe that this process and the player print to.
  unread: net.Conn? = if Exec.inherited("3") is :ok(pipe) { pipe } else { none }
  child = start(orders.command, lock, unread)
  seen = watch(child, signals)
  (exit_at_stop, was_killed) = keeping_room(unread, () => {
    if seen.signal is some(kind) { forbear(child, kind) }
    stop(child)
  })

  exit_code(fate(seen, exit_at_stop), was_killed)
}

data Orders { command: Command, lock_file: Path }

// The orders come in variables, since the limits allow a program only one kind of command line.
pub fn variables(program: cli.Setting, play: Playing, lock_file: Path) -> List<exec.EnvVar> {
  seconds = play.length.round_up(1s).seconds()
  [
    exec.EnvVar { name: "SCARE_WATCHDOG_PLAYER", value: program.setting() },
    exec.any_env("SCARE_WATCHDOG_ARGUMENTS", "{play.speaker}\n{play.sound}\n{seconds}"),
    exec.any_env("SCARE_WATCHDOG_LOCK", exec.path_argument(lock_file)),
  ]
}

fn read_orders() -> Orders? {
  program = try settings.text("SCARE_WATCHDOG_PLAYER")
  lines = try Env.get("SCARE_WATCHDOG_ARGUMENTS")
  arguments: List<Text> = lines.lines().map(line => copy line)
  command: Command = "{program} {any_argument(arguments)}"
  Orders { command, lock_file: try settings.path("SCARE_WATCHDOG_LOCK") }
}

// The lock comes first, so a daemon that finds it free knows that no old watchdog can yet play.
fn lock_unless_called_off(lock_file: Path, signals: sockets.SignalQueue) -> io.File? {
  began = Clock.monotonic()
  lock = io.open_to_write(lock_file, durable: false)
  lock.lock(0s)
  is_called_off = listen_to_daemon(1ms) is :hung_up or signals.next(wait: 0s) is not none
  if is_called_off or Clock.monotonic() - began > start_time { none } else { lock }
}

fn start(command: Command, lock: io.File, unread: net.Conn?) -> exec.Child {
  error.check(Exec.adopt_orphans() is :done, "the player's processes can't be tracked")
  :ok(held) = Exec.from_file(lock.handle, 0) else fail error.other("the lock can't be shared")

  // A tree lasts until all that the player started has ended. It's stopped as a whole, as it is
  // if this process dies. The player gets the lock twice, since a shell replaces a child's input,
  // and others close all but that.
  var options = exec.Start {
    input: :conn(held.id()),
    output: :inherit,
    error: :inherit,
    extra_fds: [held.id()],
    first_extra_fd: 20,  // A script may use the low numbers.
    input_permit: exec.any_input(),
    settings: [exec.unset("SCARE_WATCHDOG_*")],
    group: :tree(forever),
    parent_death_signal: :term,
    ends_group: :after(grace),
  }

  // If its output had no reader after a crash, a print would kill it before it had switched off.
  if unread is some(pipe) { options.extra_fds.push(pipe.id()) }
  match exec.start(command, options) {
    :started(child) => child
    :not_runnable => fail error.other("the player isn't a program")
    :failed(cause) => fail error.other("the player didn't start: {cause}")
  }
}

// How things stood before the watchdog stopped anything.
data Seen {
  // The player's exit, if the whole play had ended by itself.
  natural_exit: exec.StopResult?,
  // The player may also have exited and left others running.
  has_player_exited: Bool,
  signal: unix.SignalKind?,
}

// Waits until the play ends by itself, the daemon falls silent or a signal comes.
fn watch(child: exec.Child, signals: sockets.SignalQueue) -> Seen {
  (exit, _, signal) = tasks.race(
    () => exec.wait_for_end(child),
    () => listen_to_daemon(patience),
    () => signals.next(),
  )

  Seen {
    natural_exit: if exit is :timed_out { none } else { exit },
    has_player_exited: running_process(Exec.pid(child)) is none,
    signal,
  }
}

// `exit_at_stop` is the player's exit as `stop` found it, if the play didn't end by itself.
fn fate(seen: Seen, exit_at_stop: exec.StopResult) -> Fate {
  if seen.natural_exit is some(:exited(0)) { return :succeeded }
  if seen.signal is not none { return :cut_off }
  if seen.natural_exit is not none { return :failed }

  // A player that had already failed isn't excused by what it left running.
  if seen.has_player_exited and exit_at_stop is not :exited(0) { :failed } else { :cut_off }
}

type Silence = hung_up | said_nothing

// Returns once the daemon has hung up, as it does if it dies, or has said nothing for that long.
fn listen_to_daemon(time: Duration) -> Silence {
  loop {
    match tasks.limit_waits(time, () => Stdin.read(pipe_bytes)) {
      :ok(_) => {}
      :timed_out => return :said_nothing
      else => return :hung_up
    }
  }
}

// SIGHUP also comes when the daemon dies, and then nobody has signaled the player.
fn forbear(child: exec.Child, signal: unix.SignalKind) {
  _ = tasks.race(
    () => tasks.limit_waits(forbearance, () => Exec.wait_without_reaping(child)),
    () => if signal is :hup { _ = listen_to_daemon(forever) } else { _ = tasks.sleep(forever) },
  )
}

// Returns once every process of the play has ended, even if one is stuck in a driver. It says how
// the player ended, and whether any process had to be killed.
fn stop(child: exec.Child) -> (exec.StopResult, Bool) {
  if not Exec.has_ended(child) {
    _ = Exec.signal(child, :term, true)
    _ = Exec.signal(child, :cont, true)
    _ = tasks.limit_waits(grace, () => Exec.wait_without_reaping(child))
  }

  is_late = not Exec.has_ended(child)
  if is_late { _ = Exec.signal(child, :kill, true) }
  exit = exec.wait_for_end(child)

  // A tree also ends if its helper is killed, or gives up on a process that it may not kill.
  (exit, stop_orphans() or is_late)
}

// Returns whether any had to be killed. Unlike exec.stop_adopted, this spares a switch-off that's
// started in answer to its SIGTERM.
fn stop_orphans() -> Bool {
  // A process's start_time is in hundredths of a second. Nothing is signaled until the next one,
  // so whatever starts in answer has a later time.
  step = 10ms
  began = Process.read_clock(:since_boot) / 10_000_000
  deadline = Clock.monotonic() + step + grace
  var seen = Set<Int>(), has_killed = false
  while Exec.adopted() is :ok(orphans) and not orphans.is_empty() and tasks.sleep(step) is :woke {
    for pid in orphans {
      start = running_process(pid)?.start_time else began
      if Clock.monotonic() >= deadline {
        _ = Exec.signal_adopted(pid, :kill)
        has_killed = true
      } else if start <= began and seen.add(pid) {
        _ = Exec.signal_adopted(pid, :term)
      }
    }
  }

  while Exec.reap() is :exited(_, _) | :killed(_, _) {}
  has_killed
}

fn running_process(pid: Int) -> unix.ProcessInfo? {
  if pid > 0 and Machine.process(pid) is :ok(process) { process } else { none }
}

// Keeps the output's pipe empty during `work`, since the daemon may not be reading it, and a
// player that's waiting to print can't switch off. As much as fits is then put back for the log.
fn keeping_room<R>(unread: net.Conn?, work: fn() -> R) -> R {
  pipe = unread?.id() else return work()
  (answer, printed) = tasks.race(work, () => {
    var kept = List<u8>()
    while Net.read(pipe, edit kept, pipe_bytes) is :ok(_) { kept.truncate(pipe_bytes) }
    kept
  })

  if Exec.standard_stream(:output) is :ok(output) { _ = Net.write_some(output, printed) }
  answer
}
