// These tests run the real daemon and its clients on a simulated machine, from 09:00 UTC.
import server/scenarios {
  CommandResult, HostProcess, becomes_true, run_command, start_command, wait,
}
import ./helpers { example }

with scenarios

const serve_command = "serve --airfield airfield.json"

fn start_daemon() -> HostProcess {
  process = start_command(serve_command)
  expect becomes_true(5s, () => process.stderr().contains("listening"))
  process
}

fn with_daemon(scene: fn(HostProcess), field: [u8] = example) {
  scenarios.run(
    main,
    autostart: false,
    files: [("airfield.json", field)],
    () => scene(start_daemon()),
  )
}

// Runs a command that has to succeed, and returns what it prints.
fn tell(command: Str) -> Text {
  outcome = run_command(command)
  expect outcome.stderr == "" and outcome.exit_code == 0
  outcome.stdout
}

fn refusal(reason: Str) -> CommandResult {
  CommandResult { exit_code: 1, stderr: "scare: {reason}\n" }
}

test "each change to the holds says which are left" {
  with_daemon(_ => {
    expect tell("movement BA1") == "holding: aircraft BA1\n"
    expect tell("quiet 30m") == "holding: aircraft BA1, quiet for 30m0s more\n"
    expect tell("resume") == "holding: aircraft BA1\n"
    expect tell("clear BA1") == "no holds\n"
    _ = tell("quiet 1m")
    wait(1m)
    expect tell("status").starts_with("Holds: none\n")
  })
}

test "a sighting says which speakers can be used" {
  with_daemon(_ => {
    expect tell("sighting gulls 600 -250") == "speakers ready: north-west, south-west\n"
    expect tell("sighting gulls 600 -2500").starts_with("no speaker")
    expect tell("gone gulls") == "gulls removed from the map\n"
  })
}

test "mistakes are refused" {
  with_daemon(_ => {
    expect run_command("clear BA1") == refusal("there's no hold for BA1")
    expect run_command("resume") == refusal("no quiet period of yours is running")
    expect run_command("quiet 0s") == refusal("a quiet period has to last at least a second")
    expect run_command("gone gulls") == refusal("no flock is called gulls")
    expect run_command("result 7 worked") == refusal("play 7 isn't on record")
    expect run_command("result 7 maybe").exit_code == 2
    expect run_command("sighting gulls 0 100000001").exit_code == 2
    expect run_command(serve_command) == refusal("another daemon is using data")
  })
}

test "a client says so if the daemon isn't there" {
  with_daemon(process => {
    process.signal(:term)
    expect process.wait_for_exit(1s) == 0
    outcome = run_command("movement BA1")
    expect outcome.exit_code == 3 and outcome.stderr.contains("don't assume that it heard")
  })
}
