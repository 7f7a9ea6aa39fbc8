// The officer's requests, and the replies and log lines that they get.
import server/scenarios { run_command, wait }
import ./sites { brisk, unsighted }
import ./common {
  exchange, plays, refusal, restart, serve_command, stop_daemon, tell, wait_for_play, with_daemon,
  with_example,
}

with scenarios

test "each change to the holds says which are left" {
  with_example(_ => {
    expect tell("movement BA1") == "holding: aircraft BA1\n"
    expect tell("quiet 30m") == "holding: aircraft BA1, quiet for 30m0s more\n"
    expect tell("resume") == "holding: aircraft BA1\n"
    expect tell("clear BA1") == "no holds\n"
    _ = tell("quiet 1m")
    wait(1m)
    expect tell("status").starts_with("Holds: none\n")
  })
}

test "a sighting says which speakers and sounds can be used" {
  with_example(_ => {
    expect tell("sighting gulls 600 -250")
      == "speakers ready: north-west, south-west\nsounds ready for unknown: falcon, bang\n"
    expect tell("sighting rooks 600 -2500").starts_with("no speaker")
    expect tell("sighting gulls 600 -2500").starts_with("no speaker")
    expect tell("gone gulls") == "gulls removed from the map\n"
  })
}

test "a flock keeps its species until that's corrected, or the flock has gone" {
  with_example(process => {
    for (command, shown) in [
      ("sighting a 550 250", "a  at 550 250  unknown  seen"),
      ("sighting a 550 -250 gull", "a  at 550 -250  gull  seen"),
      ("sighting a 550 260", "a  at 550 260  gull  seen"),
      ("sighting a 550 260 tern", "a  at 550 260  tern  seen"),
      ("gone a", "Flocks: none"),
      ("sighting a 550 250", "a  at 550 250  unknown  seen"),
      ("sighting a 550 250 rook", "a  at 550 250  rook  seen"),
    ] {
      _ = tell(command)
      expect tell("status").contains(shown)
    }

    _ = restart(process, :power_cut)
    expect tell("status").contains("a  at 550 250  rook  seen")
  })
}

test "the socket takes a sighting with a species, or without one" {
  with_example(_ => {
    expect exchange(`{"sighting":["c",{"x":550,"y":250}]}`) is :ok(_)
    expect exchange(`{"sighting_of":["d",{"x":550,"y":250},"gull"]}`) is :ok(_)
    expect exchange(`{"sighting_of":["e",{"x":550,"y":250},"-gull"]}`) is :error(_)
    status = tell("status")
    expect status.contains("c  at 550 250  unknown") and status.contains("d  at 550 250  gull")
  })
}

test "each change is logged" {
  with_example(process => {
    for command in [
      "sighting gulls 600 -250",
      "sighting gulls 600 -250 gull",
      "renew bang",
      "movement BA1",
      "quiet 1h0m0s",
      "clear BA1",
    ] {
      _ = tell(command)
      expect process.stderr().ends_with("told {command}\n")
    }
  })
}

test "mistakes are refused" {
  with_example(_ => {
    expect run_command("clear BA1") == refusal("there's no hold for BA1")
    expect run_command("resume") == refusal("no quiet period of yours is running")
    expect run_command("quiet 0s") == refusal("a quiet period has to last at least a second")
    expect run_command("gone gulls") == refusal("no flock is called gulls")
    expect run_command("result 7 worked") == refusal("play 7 isn't on record")
    expect run_command("result 7 maybe").exit_code == 2
    expect run_command("sighting gulls 0 100000001").exit_code == 2
    expect run_command("sighting gulls 0 100 +gull").exit_code == 2
    expect run_command(serve_command) == refusal("another daemon is using data")
  })
}

test "a client says so if the daemon isn't there" {
  with_example(process => {
    stop_daemon(process)
    outcome = run_command("movement BA1")
    expect outcome.exit_code == 3 and outcome.stderr.contains("don't assume that it heard")
  })
}

test "a sighting's reply leaves out the sound that's playing, for whichever birds" {
  with_daemon(brisk, _ => {
    wait_for_play()
    other = if plays()[0][2] == "hawk" { "bang" } else { "hawk" }
    expect tell("sighting rooks 500 300 rook").ends_with("\nsounds ready for rook: {other}\n")
  })
}

test "a quiet period lasts at least a second, and what's left of it is rounded up" {
  with_daemon(unsighted, _ => {
    expect run_command("quiet 999ms") == refusal("a quiet period has to last at least a second")
    expect tell("quiet 1500ms") == "holding: quiet for 2s more\n"
    wait(2s)
    expect tell("status").starts_with("Holds: none")
  })
}
