// These tests run the real daemon and its clients on a simulated machine, from 09:00 UTC.
import exec { Script }
import server/scenarios { HostProcess, becomes_true, read_file, run_command, wait, write_file }
import ./helpers { example }
import ./scenes/sites {
  Site, Sound, bang, brisk, gull_call, lapwing_call, mixed, one_pair, speaker_n,
}
import ./scenes/common {
  Outage, all_contain, choices, exchange, hold_players_lock, is_silent_for, plays, refusal,
  report_rows, restart, rows_of, save_just_now, serve_command, sounds_chosen, start_daemon,
  stop_daemon, tell, wait_for_log, wait_for_play, with_daemon, with_example,
}

with scenarios

// Runs a scene on a machine that has this airfield's file and a player, but no daemon yet.
pub fn with_machine(airfield: [u8], scene: fn()) {
  files: [(Str, [u8])] = [("airfield.json", airfield)]
  scenarios.run(main, autostart: false, files: files, other_programs: _ => watchdog.run(), () => {
    Exec.register("speak", Script {})
    scene()
  })
}

test "an unknown time zone isn't taken for UTC" {
  with_machine(example, () => {
    outcome = run_command("TZ=Europe/Lundon {serve_command}")
    expect outcome.exit_code == 2 and outcome.stderr.contains("zone")
  })
}

test "sounds that are ignored are rested, and reported" {
  with_daemon(brisk, _ => {
    for play in 1..=6 {
      wait_for_play()
      expect tell("result {play} ignored") == "play {play}: ignored\n"
    }

    expect is_silent_for(2m)
    expect tell("report").contains("hawk   unknown  worn out  0 of 3")
  })
}

test "the daemon won't start beside a player that it has no record of" {
  with_example(process => {
    stop_daemon(process)
    hold_players_lock(() => {
      outcome = run_command(serve_command)
      expect outcome.exit_code == 1 and outcome.stderr.contains("isn't on record")
    })
  })
}

test "a damaged state file stops the daemon, and is left as it is" {
  with_example(process => {
    stop_daemon(process)
    write_file("data/state.json", `{"clock":`)
    outcome = run_command(serve_command)
    expect outcome.exit_code == 1 and outcome.stderr.contains("is damaged")
    expect read_file("data/state.json") == `{"clock":`
  })
}

test "each play is for the flock nearest the runway, and in a tie for the first by name" {
  with_daemon(mixed, process => {
    for command in ["sighting b 550 150 lapwing", "sighting a 550 250 gull"] { _ = tell(command) }
    expect all_contain(choices(process, 30s), " for b (lapwing)")
    _ = tell("sighting b 560 250")
    expect all_contain(choices(process, 30s), " for a (gull)")
    expect tell("status").count(" for a (gull)") == 10
  })
}

test "a flock only gets the sounds that suit its species" {
  with_daemon(mixed, process => {
    expect tell("sighting a 550 250 gull")
      == "speakers ready: n, m\nsounds ready for gull: gull-distress, bang\n"
    expect tell("sighting a 550 260").ends_with("sounds ready for gull: gull-distress, bang\n")
    expect sounds_chosen(process, 1m, "a (gull)") == "bang, gull-distress"
    for command in ["gone a", "sighting a 550 250"] { _ = tell(command) }
    expect sounds_chosen(process, 1m, "a (unknown)") == "bang"
    expect plays().all(call => call.size == 4 and call[2] != "lapwing-alarm")
  })
}

test "a flock that no sound suits gets no play, and still rules speakers out" {
  site = Site { ..mixed, sounds: [gull_call, lapwing_call] }
  with_daemon(site, process => {
    expect tell("sighting a 550 250 starling")
      == "speakers ready: n, m\nno sound is ready for starling\n"
    expect is_silent_for(30s)
    expect process.stderr().ends_with("skipped a turn: no sound suits the birds in reach\n")
    _ = tell("sighting b 550 300 gull")
    expect sounds_chosen(process, 30s, "b (gull)") == "gull-distress"
    _ = tell("sighting a 550 40")
    expect is_silent_for(30s)
    expect process.stderr().ends_with("no speaker is both safe and in reach\n")
  })
}

// Whom the plays that are chosen in that time are for.
fn flocks_chosen(process: HostProcess, time: Duration) -> Text {
  choices(process, time).map(line => copy (line.split(' ').get(4) else "?")).join("")
}

test "a farther flock gets the turn once the nearest has no sound left" {
  with_daemon(mixed.with_rest(600), process => {
    for command in ["sighting b 550 150 lapwing", "sighting a 550 250 gull"] { _ = tell(command) }
    expect flocks_chosen(process, 5m) == "bba" and plays()[2][2] == "gull-distress"
    expect process.stderr().ends_with("skipped a turn: every sound is resting\n")
    _ = tell("gone b")
    expect tell("sighting a 550 250").ends_with("no sound is ready for gull\n")
    expect is_silent_for(5s)
    expect process.stderr().ends_with("every sound for the birds in reach is resting\n")
  })
}

test "a farther flock gets the turn if the nearest would hear the same pair twice running" {
  site = Site { speakers: [speaker_n], sounds: [gull_call, lapwing_call] }
  with_daemon(site, process => {
    for command in ["sighting b 550 150 lapwing", "sighting a 550 250 gull"] { _ = tell(command) }
    expect flocks_chosen(process, 30s).starts_with("bababababa")
    _ = tell("gone a")
    repeats = choices(process, 30s)
    expect repeats.size >= 10 and all_contain(repeats, "lapwing-alarm on n for b (lapwing)")
  })
}

test "a sound that one species ignores only rests for that species" {
  with_daemon(mixed, first => {
    _ = tell("sighting a 550 250 lapwing")
    var ignored = List<Int>()
    while ignored.size < 3 {
      wait_for_play()
      if plays().last()?.get(2) == "bang" {
        ignored.push(plays().size)
        _ = tell("result {plays().size} ignored")
      }
    }

    expect sounds_chosen(first, 30s, "a (lapwing)") == "lapwing-alarm"
    expect tell("status").contains("  bang           ready, worn out for lapwing for 5h59m")
    process = restart(first, :killed)
    expect sounds_chosen(process, 30s, "a (lapwing)") == "lapwing-alarm"
    expect tell("status").contains("  bang           ready, worn out for lapwing for 5h5")
    expect not tell("sighting a 550 250").contains("bang")
    expect report_rows()[1] == "bang lapwing worn out 0 of 3 -"

    for command in ["gone a", "sighting b 550 250 gull"] { _ = tell(command) }
    expect sounds_chosen(process, 30s, "b (gull)") == "bang, gull-distress"
    _ = tell("result {ignored[2]} worked")
    expect not tell("status").contains("worn out")
    expect report_rows()[1] == "bang lapwing wearing out 1 of 3 -"
  })
}

test "a corrected species changes neither the play, nor whom its result is for, nor its rest" {
  site = Site { ..mixed, sounds: [bang] }.with_length(8).with_rest(20)
  with_daemon(site, process => {
    _ = tell("sighting a 550 250 gull")
    wait_for_play()
    _ = tell("sighting a 550 250 lapwing")
    wait_for_log(process, "play 1: finished")
    expect is_silent_for(19.99s) and Exec.signals.is_empty()
    expect tell("status").contains(" for a (gull)  ")
    _ = tell("result 1 ignored")
    expect report_rows().filter(line => line.starts_with("bang "))
      == ["bang gull too few results 0 of 1 -"]
    expect becomes_true(3s, () => plays().size == 2)
    expect process.stderr().ends_with("play 2: bang on {plays()[1][1]} for a (lapwing)\n")
  })
}

// The program saved this before there were species, 0.228 s after bang's third play began.
const state_without_species = """
  \{"clock":\{"steady":4724,"uptime":308548},"known":\{
  "holds":\{"movements":["BA1"],"quiet_until":0},
  "flocks":\{"a":\{"at":\{"x":550,"y":250},"seen":"2027-01-08T12:28:28.155194Z"}},
  "history":\{"plays":[
  \{"number":1,"speaker":"n","sound":"bang","began":1199,"date":"2027-01-08T12:28:29.330779Z",
  "ending":"finished","effect":"ignored"},
  \{"number":2,"speaker":"m","sound":"bang","began":2648,"date":"2027-01-08T12:28:30.779179Z",
  "ending":"finished","effect":"ignored"},
  \{"number":3,"speaker":"n","sound":"bang","began":4496,"date":"2027-01-08T12:28:32.627355Z",
  "ending":"finished","effect":"ignored"}
  ],"count":3},"last_heard":\{"bang":4702}}}
  """

test "a state from before there were species opens, and its birds are unknown" {
  with_daemon(mixed, first => {
    stop_daemon(first)
    save_just_now(state_without_species)
    process = start_daemon()
    status = tell("status")
    expect status.contains("aircraft BA1") and status.contains("a  at 550 250  unknown")
    expect status.contains("ready, worn out for unknown for 6h0m0s more\n")
    expect status.contains("  bang on m  finished  ignored\n")
    expect report_rows()[1] == "bang unknown worn out 0 of 3 -"
    expect exchange(`{"sighting":["c",{"x":550,"y":250}]}`)
      == :ok("speakers ready: n, m\nno sound is ready for unknown\n")

    for command in ["sighting c 550 250 gull", "clear BA1"] { _ = tell(command) }
    expect sounds_chosen(process, 30s, "c (gull)") == "bang, gull-distress"
    _ = tell("result 3 worked")
    expect report_rows()[1] == "bang unknown wearing out 1 of 3 -"
  })
}

test "the daemon won't start with a sound that suits no species" {
  site = Site { ..mixed, sounds: [Sound { ..gull_call, species: [] }, lapwing_call, bang] }
  with_machine(site.airfield(), () => {
    outcome = run_command(serve_command)
    expect outcome.exit_code == 2 and outcome.stderr.contains("list of species can't be empty")
  })
}

// Marks each of the next plays as ignored, as soon as it starts.
fn ignore_plays(count: Int) {
  for _ in 0..count {
    wait_for_play()
    _ = tell("result {plays().size} ignored")
  }
}

const untried_bang: List<Text> = ["bang - too few results - -"]

fn wear_out_bang() {
  ignore_plays(3)
  expect is_silent_for(30s) and tell("status").contains("  bang  ready, worn out for gull")
}

test "a worn-out sound that's renewed plays again, and its speaker keeps the results" {
  with_daemon(one_pair, _ => {
    wear_out_bang()
    expect tell("renew bang") == "bang renewed\n"
    status = tell("status")
    expect status.contains("  bang  ready\n")
    expect status.count("bang on n for a (gull)  finished  ignored\n") == 3
    expect not is_silent_for(2.5s)
    expect rows_of("bang") == untried_bang and rows_of("n") == ["n worn out 0 of 3 -"]
  })
}

test "a renewed sound takes three new failures to wear out, and can be renewed again" {
  with_daemon(one_pair, _ => {
    wear_out_bang()
    _ = tell("renew bang")
    ignore_plays(1)
    expect rows_of("bang") == ["bang gull too few results 0 of 1 -"]
    expect rows_of("n") == ["n worn out 0 of 4 -"]
    ignore_plays(2)
    expect is_silent_for(30s) and rows_of("bang") == ["bang gull worn out 0 of 3 -"]
    expect tell("renew bang") == "bang renewed\n"
    expect not is_silent_for(2.5s) and rows_of("bang") == untried_bang
  })
}

test "an old recording's result can be corrected, and only counts for its speaker" {
  with_daemon(one_pair, _ => {
    wear_out_bang()
    for command in ["renew bang", "result 1 worked"] { _ = tell(command) }
    expect rows_of("n") == ["n wearing out 1 of 3 -"] and rows_of("bang") == untried_bang
  })
}

// The line of the status that has falcon's rests.
fn falcon_status() -> Text {
  status = tell("status")
  copy (status.lines().first_where(line => line.starts_with("  falcon ")) else panic("it's listed"))
}

test "a renewal ends a sound's long rests for every species, and no other sound's" {
  site = Site { ..one_pair, sounds: [bang, Sound { name: "falcon" }] }
  with_daemon(site, process => {
    ignore_plays(6)
    _ = tell("sighting a 550 250 lapwing")
    ignore_plays(6)
    expect is_silent_for(30s)
    (rests, rows) = (falcon_status(), rows_of("falcon"))
    expect rests.count("worn out") == 2 and rows.size == 2
    _ = tell("renew bang")
    expect falcon_status() == rests
    expect sounds_chosen(process, 30s, "a (lapwing)") == "bang"
    _ = tell("sighting a 550 250 gull")
    expect sounds_chosen(process, 30s, "a (gull)") == "bang"
    expect rows_of("falcon") == rows and rows_of("bang") == untried_bang
  })
}

test "a play runs on when its sound is renewed, and belongs to the old recording" {
  with_daemon(one_pair.with_length(8), process => {
    wait_for_play()
    _ = tell("renew bang")
    wait(7s)
    expect tell("status").contains("  bang  playing\n")
    wait_for_log(process, "play 1: finished", limit: 2s)
    expect Exec.signals.is_empty()
    _ = tell("result 1 ignored")
    expect rows_of("n") == ["n too few results 0 of 1 -"] and rows_of("bang") == untried_bang
  })
}

test "a sound that's renewed during its play or its minimum rest still gets all of that rest" {
  with_daemon(one_pair.with_rest(20), process => {
    wait_for_play()
    _ = tell("renew bang")
    wait_for_log(process, "play 1: finished")
    expect tell("renew bang") == "bang renewed\n"
    expect tell("status").contains("  bang  resting for 20s more\n")
    expect is_silent_for(19.9s) and not is_silent_for(2.5s)
  })
}

test "a renewal that was acknowledged outlasts a restart" {
  with_daemon(one_pair, process => {
    wear_out_bang()
    _ = tell("movement X")
    expect exchange(`{"renew":"bang"}`) == :ok("bang renewed\n")
    _ = restart(process, each(Outage.all))
    expect tell("status").contains("  bang  ready\n") and rows_of("bang") == untried_bang
    expect is_silent_for(10s)
    _ = tell("clear X")
    expect not is_silent_for(2.5s)
  })
}

test "only a sound in the airfield can be renewed, even before it has played" {
  with_daemon(Site { speakers: [speaker_n], sounds: [bang] }, _ => {
    expect run_command("renew horn") == refusal("no sound is called horn")
    expect run_command("renew Bang") == refusal("no sound is called Bang")
    expect run_command("renew").exit_code == 2
    expect tell("renew bang") == "bang renewed\n"
  })
}

// The program saved this before a sound could be renewed, 0.22 s after bang's third play began.
const state_without_renewals = """
  \{"clock":\{"steady":4467,"uptime":201628},"known":\{"holds":\{"movements":[],"quiet_until":0},
  "flocks":\{"a":\{"at":\{"x":550,"y":250},"seen":"2027-01-08T13:32:20.884776Z","species":"gull"}},
  "history":\{"plays":[
  \{"number":1,"speaker":"n","sound":"bang","target":\{"flock":"a","species":"gull"},"began":1907,
  "date":"2027-01-08T13:32:22.742703Z","ending":"finished","effect":"ignored"},
  \{"number":2,"speaker":"n","sound":"bang","target":\{"flock":"a","species":"gull"},"began":3169,
  "date":"2027-01-08T13:32:24.004390Z","ending":"finished","effect":"ignored"},
  \{"number":3,"speaker":"n","sound":"bang","target":\{"flock":"a","species":"gull"},"began":4247,
  "date":"2027-01-08T13:32:25.083129Z","ending":"finished","effect":"ignored"}
  ],"count":3},"last_heard":\{"bang":4451}}}
  """

test "a sound that's worn out in a state from before renewals stays so until it's renewed" {
  with_daemon(Site { speakers: [speaker_n], sounds: [bang] }, first => {
    stop_daemon(first)
    save_just_now(state_without_renewals)
    _ = start_daemon()
    expect tell("sighting a 550 250").ends_with("no sound is ready for gull\n")
    expect is_silent_for(30s) and rows_of("bang") == ["bang gull worn out 0 of 3 -"]
    _ = tell("renew bang")
    expect not is_silent_for(2.5s) and rows_of("bang") == untried_bang
  })
}

test "renewals and results that are sent at once all take effect, in whichever order" {
  with_daemon(one_pair, _ => {
    wear_out_bang()
    commands = ["result 1 worked", "renew bang", "result 2 worked", "renew bang", "result 3 worked"]
    _ = tasks.map_index(commands.size, i => tell(commands[i]))
    expect rows_of("n") == ["n working 3 of 3 -"] and rows_of("bang") == untried_bang
  })
}
