// What the scenes share. They run the real daemon and its clients on a simulated machine, from
// 09:00 UTC. Each other file in this folder has the scenes on one subject, apart from sites.tests.
import io
import json
import net
import streams
import system
import tasks
import unix
import server/scenarios {
  CommandResult, HostProcess, becomes_true, main_host, read_file, run_command, start_command, wait,
  write_file,
}
import ../helpers { example }
import ../main { with_machine }
import ../requests { Request }
import ./sites { Site, only_gaps }

with scenarios

// Setting a scene.

pub const serve_command = "serve --airfield airfield.json --player speak"

pub fn with_daemon(site: Site, scene: fn(HostProcess)) {
  with_machine(site.airfield(), () => {
    process = start_daemon(site.time_zone)

    // This comes second, since the daemon won't start with a player that can't be run.
    Exec.register("speak", site.player)
    if site.sighting is some(sighting) { _ = tell("sighting {sighting}") }
    scene(process)
  })
}

// Runs a scene with a daemon on example/airfield.json.
pub fn with_example(scene: fn(HostProcess)) { with_machine(example, () => scene(start_daemon())) }

// The scene begins between two turns, or when a play has been chosen and is about to start.
pub fn with_nothing_but_gaps(is_cued: Bool, scene: fn(HostProcess)) {
  with_daemon(only_gaps, process => {
    wait_for_play()
    wait(1s)
    if is_cued { wait_for_log(process, "play 2:") }
    scene(process)
  })
}

// Stopping and starting the daemon.

pub fn start_daemon(time_zone: Str? = none) -> HostProcess {
  process =
    start_command(if time_zone is some(tz) { "TZ={tz} {serve_command}" } else { serve_command })
  wait_for_log(process, "listening", limit: 5s)
  process
}

pub fn stop_daemon(process: HostProcess) {
  process.signal(:term)
  expect process.wait_for_exit(1s) == 0
}

pub type Outage = terminated | killed | power_cut | rebooted

pub fn restart(process: HostProcess, outage: Outage, down_for: Duration = 0s) -> HostProcess {
  match outage {
    :terminated => process.signal(:term)
    :killed => process.signal(:kill)
    :power_cut | :rebooted => main_host().power_loss()
  }

  expect process.wait_for_exit(2s) is not none
  if down_for > 0s { wait(down_for) }
  if outage is :power_cut | :rebooted { main_host().start() }

  // A simulated machine's uptime runs on through a power cut, but a real one's starts again. At
  // worst it's back where it was at the last save, so that no time seems to have passed.
  if outage is :rebooted {
    save_just_now(read_file("data/state.json") else panic("the daemon has run"))
  }

  start_daemon()
}

// Writes the state's file, as if the daemon had saved it at this moment. It's edited as text, so
// that a state from an older program stays as that wrote it.
pub fn save_just_now(state: Str) {
  (before, some(rest)) = state.cut_text(`"uptime":`) else panic("it has a clock")
  uptime = Process.read_clock(:since_boot) / 1_000_000
  after = rest[rest.skip(0, digits)..]
  write_file("data/state.json", "{before}\"uptime\":{uptime}{after}")
}

const digits = ascii_set("0123456789")

// Stands for a process of the play that has outlived both the daemon and the watchdog.
pub fn hold_players_lock(scene: fn()) {
  _lock = io.lock("data/playing")
  scene()
}

// Talking to it.

// Runs a command that has to succeed, and returns what it prints.
pub fn tell(command: Str) -> Text {
  outcome = run_command(command)
  expect outcome.stderr == "" and outcome.exit_code == 0
  outcome.stdout
}

pub fn refusal(reason: Str) -> CommandResult {
  CommandResult { exit_code: 1, stderr: "scare: {reason}\n" }
}

// Sends a line to the socket, and returns the reply.
pub fn exchange(request: Str) -> requests.Reply {
  connection = net.connect_at("scare.sock")
  connection.add("{request}\n")
  var lines = streams.LineReader.new(system.no_limit)
  expect connection.next_line(edit lines)
  json.decode<requests.Reply>(lines.line())
}

// Sends a request, and doesn't wait for its reply.
pub fn post(request: Request) -> net.Conn {
  connection = net.connect_at("scare.sock")
  connection.add("{json.encode(request)}\n")
  connection
}

// The words of each row of the report.
pub fn report_rows() -> List<Text> {
  tell("report").lines().map(line => line.words().list().join(" "))
}

pub fn rows_of(name: Str) -> List<Text> {
  report_rows().filter(line => line.starts_with("{name} "))
}

// Watching what it does.

// Unlike `becomes_true`, this looks often enough to return between a play's choice and its start.
pub fn wait_for_log(process: HostProcess, text: Str, limit: Duration = 1m) {
  deadline = Clock.monotonic() + limit
  while not process.stderr().contains(text) and Clock.monotonic() < deadline {
    _ = tasks.sleep(10ms)
  }

  expect process.stderr().contains(text)
}

// The command line of each start of the player.
pub fn plays() -> List<List<Text>> { Exec.calls.filter(call => call[0] == "speak") }

pub fn wait_for_play() {
  before = plays().size
  expect becomes_true(1m, () => plays().size > before)
}

pub fn is_silent_for(time: Duration) -> Bool {
  before = plays().size
  _ = tasks.sleep(time)
  plays().size == before
}

// Watches for that long, and returns when each play started and what its sound was.
pub fn listen(time: Duration) -> List<(MonotonicTime, Text)> {
  var heard = List<(MonotonicTime, Text)>(), seen = plays().size
  for _ in 0..time / 100ms {
    _ = tasks.sleep(100ms)
    for call in plays()[seen..] { heard.push((Clock.monotonic(), call[2])) }
    seen = plays().size
  }

  heard
}

// Watches for that long, and returns each choice that's logged, such as "bang on n for a (gull)".
pub fn choices(process: HostProcess, time: Duration) -> List<Text> {
  seen = process.stderr().size
  _ = tasks.sleep(time)
  log = process.stderr()
  log[seen..].lines()
    .filter(line => line.starts_with("play ") and line.contains(" on "))
    .map(line => copy (line.cut(':').1 else "").trim())
}

pub fn all_contain(lines: [Text], part: Str) -> Bool {
  not lines.is_empty() and lines.all(line => line.contains(part))
}

// The sounds of the plays that are chosen in that time, in order of name.
pub fn sounds_chosen(process: HostProcess, time: Duration, flock: Str) -> Text {
  chosen = choices(process, time)
  expect all_contain(chosen, " for {flock}")
  Set.of(chosen.map(line => copy line.cut(' ').0)).keys().sorted().join(", ")
}
