// What the daemon refuses to start with. The other tests of the whole program are in scenes/.
import exec { Script }
import server/scenarios { read_file, run_command, write_file }
import ./helpers { example }
import ./scenes/sites { Site, Sound, bang, gull_call, lapwing_call, mixed }
import ./scenes/common { hold_players_lock, serve_command, stop_daemon, with_example }

with scenarios

// Runs a scene on a machine that has this airfield's file and a player, but no daemon yet.
pub fn with_machine(airfield: [u8], scene: fn()) {
  files: [(Str, [u8])] = [("airfield.json", airfield)]
  scenarios.run(main, autostart: false, files: files, other_programs: _ => watchdog.run(), () => {
    Exec.register("speak", Script {})
    scene()
  })
}

test "an unknown time zone isn't taken for UTC" {
  with_machine(example, () => {
    outcome = run_command("TZ=Europe/Lundon {serve_command}")
    expect outcome.exit_code == 2 and outcome.stderr.contains("zone")
  })
}

test "the daemon won't start beside a player that it has no record of" {
  with_example(process => {
    stop_daemon(process)
    hold_players_lock(() => {
      outcome = run_command(serve_command)
      expect outcome.exit_code == 1 and outcome.stderr.contains("isn't on record")
    })
  })
}

test "a damaged state file stops the daemon, and is left as it is" {
  with_example(process => {
    stop_daemon(process)
    write_file("data/state.json", `{"clock":`)
    outcome = run_command(serve_command)
    expect outcome.exit_code == 1 and outcome.stderr.contains("is damaged")
    expect read_file("data/state.json") == `{"clock":`
  })
}

test "the daemon won't start with a sound that suits no species" {
  site = Site { ..mixed, sounds: [Sound { ..gull_call, species: [] }, lapwing_call, bang] }
  with_machine(site.airfield(), () => {
    outcome = run_command(serve_command)
    expect outcome.exit_code == 2 and outcome.stderr.contains("list of species can't be empty")
  })
}
