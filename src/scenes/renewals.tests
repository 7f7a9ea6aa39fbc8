// What `renew` does to a sound's results and rests.
import tasks
import server/scenarios { run_command, wait }
import ./sites { Site, Sound, bang, one_pair, speaker_n }
import ./common {
  Outage, exchange, is_silent_for, plays, refusal, restart, rows_of, sounds_chosen, tell,
  wait_for_log, wait_for_play, with_daemon,
}

with scenarios

// Marks each of the next plays as ignored, as soon as it starts.
fn ignore_plays(count: Int) {
  for _ in 0..count {
    wait_for_play()
    _ = tell("result {plays().size} ignored")
  }
}

const untried_bang: List<Text> = ["bang - too few results - -"]

fn wear_out_bang() {
  ignore_plays(3)
  expect is_silent_for(30s) and tell("status").contains("  bang  ready, worn out for gull")
}

test "a worn-out sound that's renewed plays again, and its speaker keeps the results" {
  with_daemon(one_pair, _ => {
    wear_out_bang()
    expect tell("renew bang") == "bang renewed\n"
    status = tell("status")
    expect status.contains("  bang  ready\n")
    expect status.count("bang on n for a (gull)  finished  ignored\n") == 3
    expect not is_silent_for(2.5s)
    expect rows_of("bang") == untried_bang and rows_of("n") == ["n worn out 0 of 3 -"]
  })
}

test "a renewed sound takes three new ignored plays to wear out, and can be renewed again" {
  with_daemon(one_pair, _ => {
    wear_out_bang()
    _ = tell("renew bang")
    ignore_plays(1)
    expect rows_of("bang") == ["bang gull too few results 0 of 1 -"]
    expect rows_of("n") == ["n worn out 0 of 4 -"]
    ignore_plays(2)
    expect is_silent_for(30s) and rows_of("bang") == ["bang gull worn out 0 of 3 -"]
    expect tell("renew bang") == "bang renewed\n"
    expect not is_silent_for(2.5s) and rows_of("bang") == untried_bang
  })
}

test "an old recording's result can be corrected, and only counts for its speaker" {
  with_daemon(one_pair, _ => {
    wear_out_bang()
    for command in ["renew bang", "result 1 worked"] { _ = tell(command) }
    expect rows_of("n") == ["n wearing out 1 of 3 -"] and rows_of("bang") == untried_bang
  })
}

// The line of the status that has falcon's rests.
fn falcon_status() -> Text {
  status = tell("status")
  copy (status.lines().first_where(line => line.starts_with("  falcon ")) else panic("it's listed"))
}

test "a renewal ends a sound's long rests for every species, and no other sound's" {
  site = Site { ..one_pair, sounds: [bang, Sound { name: "falcon" }] }
  with_daemon(site, process => {
    ignore_plays(6)
    _ = tell("sighting a 550 250 lapwing")
    ignore_plays(6)
    expect is_silent_for(30s)
    (rests, rows) = (falcon_status(), rows_of("falcon"))
    expect rests.count("worn out") == 2 and rows.size == 2
    _ = tell("renew bang")
    expect falcon_status() == rests
    expect sounds_chosen(process, 30s, "a (lapwing)") == "bang"
    _ = tell("sighting a 550 250 gull")
    expect sounds_chosen(process, 30s, "a (gull)") == "bang"
    expect rows_of("falcon") == rows and rows_of("bang") == untried_bang
  })
}

test "a play runs on when its sound is renewed, and belongs to the old recording" {
  with_daemon(one_pair.with_length(8), process => {
    wait_for_play()
    _ = tell("renew bang")
    wait(7s)
    expect tell("status").contains("  bang  playing\n")
    wait_for_log(process, "play 1: finished", limit: 2s)
    expect Exec.signals.is_empty()
    _ = tell("result 1 ignored")
    expect rows_of("n") == ["n too few results 0 of 1 -"] and rows_of("bang") == untried_bang
  })
}

test "a sound that's renewed during its play or its minimum rest still gets all of that rest" {
  with_daemon(one_pair.with_rest(20), process => {
    wait_for_play()
    _ = tell("renew bang")
    wait_for_log(process, "play 1: finished")
    expect tell("renew bang") == "bang renewed\n"
    expect tell("status").contains("  bang  resting for 20s more\n")
    expect is_silent_for(19.9s) and not is_silent_for(2.5s)
  })
}

test "a renewal that was acknowledged outlasts a restart" {
  with_daemon(one_pair, process => {
    wear_out_bang()
    _ = tell("movement X")
    expect exchange(`{"renew":"bang"}`) == :ok("bang renewed\n")
    _ = restart(process, each(Outage.all))
    expect tell("status").contains("  bang  ready\n") and rows_of("bang") == untried_bang
    expect is_silent_for(10s)
    _ = tell("clear X")
    expect not is_silent_for(2.5s)
  })
}

test "only a sound in the airfield can be renewed, even before it has played" {
  with_daemon(Site { speakers: [speaker_n], sounds: [bang] }, _ => {
    expect run_command("renew horn") == refusal("no sound is called horn")
    expect run_command("renew Bang") == refusal("no sound is called Bang")
    expect run_command("renew").exit_code == 2
    expect tell("renew bang") == "bang renewed\n"
  })
}

test "renewals and results that are sent at once all take effect, in whichever order" {
  with_daemon(one_pair, _ => {
    wear_out_bang()
    commands = ["result 1 worked", "renew bang", "result 2 worked", "renew bang", "result 3 worked"]
    _ = tasks.map_index(commands.size, i => tell(commands[i]))
    expect rows_of("n") == ["n working 3 of 3 -"] and rows_of("bang") == untried_bang
  })
}
