// scare [--socket PATH] COMMAND
//
// `serve` runs the daemon, and each other command sends it one request.
import cli
import exec
import io
import net
import serving
import settings
import sockets
import system
import tasks
import unix
import zone
import ./airfield { Airfield }
import ./client
import ./daemon
import ./geometry { Coordinate, Point }
import ./names { Name }
import ./requests { Request }
import ./watchdog
import ./wear { Effect }

// Varies an airfield's bird deterrents, so that the birds don't get used to them.
data Options {
  socket: cli.File?,  // the daemon's socket (default: scare.sock)
  action: Action,
}

Options is cli.Cli {
  socket as "-s --socket PATH"
  action as "COMMAND"
}

type Action =
  | serve(Serve)  // run the daemon
  // report where a flock is, in metres, and its species
  | sighting(flock: Name, x: Coordinate, y: Coordinate, species: Name?)
  | gone(flock: Name)                  // report that a flock has left
  | result(play: Int, effect: Effect)  // report whether a play worked or was ignored
  | renew(sound: Name)                 // start a sound afresh, once its recording is replaced
  | movement(callsign: Name)           // hold for an aircraft, until it's clear
  | clear(callsign: Name)              // lift an aircraft's hold
  | quiet(length: Duration)            // hold for a time, such as 30m
  | resume                             // end that quiet period early
  | status                             // show the holds, flocks, speakers, sounds and latest plays
  | report                             // show which deterrents are wearing out

data Serve {
  state: cli.File?,     // the daemon's own folder (default: data)
  airfield: cli.File,   // the map, the sounds and the daily quiet periods
  player: cli.Setting,  // the speaker command, which is given SPEAKER SOUND SECONDS
}

Serve is cli.Cli {
  airfield as "--airfield FILE"
  player as "--player PROGRAM"
  state as "--state FOLDER"
}

fn serve(socket: Path, options: Serve) -> u8 {
  // The player would inherit that, and there's no way to undo it for a child.
  if is_term_ignored() {
    return io.report(1, "scare: SIGTERM is ignored, so a player couldn't be told to switch off")
  }

  field = settings.json_file<Airfield>(options.airfield.path()) catch e {
    return settings.report(e)
  }

  local = zone.local(system.time_zone()) catch e { return io.report(2, "scare: {e}") }
  folder = options.state?.path() else "data"
  io.make_private_folders(folder)

  // The system releases the lock however this process ends, so it's never left stale.
  _lock = io.lock("{folder}/lock", 0s) catch io.Error { reason: :busy, .. } {
    return io.report(1, "scare: another daemon is using {folder.display()}")
  }

  setup = daemon.Setup {
    socket,
    folder,
    file: "{folder}/state.json",
    lock_file: "{folder}/playing",
    field,
    local,
    player: options.player,
  }

  match run_daemon(setup) {
    :canceled => 0
    :lost_socket => {
      // An unread log would put off the exit, and so the restart, by another 5 s.
      if Exec.standard_stream(:error) is :ok(log) { Net.close(log) }
      1
    }
  }
}

// A signal that was ignored at startup is left out of those that are caught.
fn is_term_ignored() -> Bool {
  :held(level, caught) = Signals.catch([:term], mutes: false, ms: 0) else return false
  _ = Signals.release(level, failed: false)
  caught.is_empty()
}

fn run_daemon(setup: daemon.Setup) -> daemon.Exit {
  _serving = unblock_log()

  // Ctrl-Z is ignored, since it would suspend the daemon and leave the player sounding.
  sockets.receive_signals([:tstp], _ => {
    sockets.until_signal([:int, :term, :hup], 10s, () => daemon.run(setup)).0
  })
}

// While the result is kept, log lines that aren't read in time are dropped, so a stalled log can't
// keep a hold out. Another task has to ask for that, since the children of the one that does lose
// most of their environment and can't use sudo, and a player may need both.
fn unblock_log() -> serving.Serving {
  (_, begun) = tasks.all(() => {}, serving.begin)
  begun
}

fn send(socket: Path, request: Request) -> u8 {
  reply = client.ask(socket, request) catch e {
    return io.report(3, "scare: no answer from the daemon, so don't assume that it heard: {e}")
  }

  match reply {
    :ok(text) => io.write_stdout(text) catch e { return io.report(1, "scare: {e}") }
    :error(reason) => return io.report(1, "scare: {system.unquoted_line(reason)}")
  }

  0
}

fn main() -> u8 {
  if Process.program_name() is :ok(name) and name == watchdog.name { return watchdog.run() }
  options = cli.read<Options>("scare") catch e { return cli.report(e) }
  socket = options.socket?.path() else "scare.sock"
  match options.action {
    :serve(given) => serve(socket, given) catch e { io.report(1, "scare: {e}") }
    :sighting(flock, x, y, none) => send(socket, :sighting(flock, Point { x, y }))
    :sighting(flock, x, y, some(species)) => {
      send(socket, :sighting_of(flock, Point { x, y }, species))
    }
    :gone(flock) => send(socket, :gone(flock))
    :result(play, effect) => send(socket, :result(play, effect))
    :renew(sound) => send(socket, :renew(sound))
    :movement(callsign) => send(socket, :movement(callsign))
    :clear(callsign) => send(socket, :clear(callsign))
    :quiet(length) => send(socket, :quiet(length))
    :resume => send(socket, :resume)
    :status => send(socket, :status)
    :report => send(socket, :report)
  }
}
