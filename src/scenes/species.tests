// Which flock gets the turn, which sounds it hears, and whom its results count for.
import server/scenarios { HostProcess, becomes_true }
import ./sites { Site, bang, brisk, gull_call, lapwing_call, mixed, speaker_n }
import ./common {
  all_contain, choices, is_silent_for, plays, report_rows, restart, sounds_chosen, tell,
  wait_for_log, wait_for_play, with_daemon,
}

with scenarios

test "each play is for the flock nearest the runway, and in a tie for the first by name" {
  with_daemon(mixed, process => {
    for command in ["sighting b 550 150 lapwing", "sighting a 550 250 gull"] { _ = tell(command) }
    expect all_contain(choices(process, 30s), " for b (lapwing)")
    _ = tell("sighting b 560 250")
    expect all_contain(choices(process, 30s), " for a (gull)")
    expect tell("status").count(" for a (gull)") == 10
  })
}

test "a flock only gets the sounds that suit its species" {
  with_daemon(mixed, process => {
    expect tell("sighting a 550 250 gull")
      == "speakers ready: n, m\nsounds ready for gull: gull-distress, bang\n"
    expect tell("sighting a 550 260").ends_with("sounds ready for gull: gull-distress, bang\n")
    expect sounds_chosen(process, 1m, "a (gull)") == "bang, gull-distress"
    for command in ["gone a", "sighting a 550 250"] { _ = tell(command) }
    expect sounds_chosen(process, 1m, "a (unknown)") == "bang"
    expect plays().all(call => call.size == 4 and call[2] != "lapwing-alarm")
  })
}

test "a flock that no sound suits gets no play, and still rules speakers out" {
  site = Site { ..mixed, sounds: [gull_call, lapwing_call] }
  with_daemon(site, process => {
    expect tell("sighting a 550 250 starling")
      == "speakers ready: n, m\nno sound is ready for starling\n"
    expect is_silent_for(30s)
    expect process.stderr().ends_with("skipped a turn: no sound suits the birds in reach\n")
    _ = tell("sighting b 550 300 gull")
    expect sounds_chosen(process, 30s, "b (gull)") == "gull-distress"
    _ = tell("sighting a 550 40")
    expect is_silent_for(30s)
    expect process.stderr().ends_with("no speaker is both safe and in reach\n")
  })
}

// Whom the plays that are chosen in that time are for.
fn flocks_chosen(process: HostProcess, time: Duration) -> Text {
  choices(process, time).map(line => copy (line.split(' ').get(4) else "?")).join("")
}

test "a farther flock gets the turn once the nearest has no sound left" {
  with_daemon(mixed.with_rest(600), process => {
    for command in ["sighting b 550 150 lapwing", "sighting a 550 250 gull"] { _ = tell(command) }
    expect flocks_chosen(process, 5m) == "bba" and plays()[2][2] == "gull-distress"
    expect process.stderr().ends_with("skipped a turn: every sound is resting\n")
    _ = tell("gone b")
    expect tell("sighting a 550 250").ends_with("no sound is ready for gull\n")
    expect is_silent_for(5s)
    expect process.stderr().ends_with("every sound for the birds in reach is resting\n")
  })
}

test "a farther flock gets the turn if the nearest would hear the same pair twice running" {
  site = Site { speakers: [speaker_n], sounds: [gull_call, lapwing_call] }
  with_daemon(site, process => {
    for command in ["sighting b 550 150 lapwing", "sighting a 550 250 gull"] { _ = tell(command) }
    expect flocks_chosen(process, 30s).starts_with("bababababa")
    _ = tell("gone a")
    repeats = choices(process, 30s)
    expect repeats.size >= 10 and all_contain(repeats, "lapwing-alarm on n for b (lapwing)")
  })
}

test "sounds that are ignored are rested, and reported" {
  with_daemon(brisk, _ => {
    for play in 1..=6 {
      wait_for_play()
      expect tell("result {play} ignored") == "play {play}: ignored\n"
    }

    expect is_silent_for(2m)
    expect tell("report").contains("hawk   unknown  worn out  0 of 3")
  })
}

test "a sound that one species ignores only rests for that species" {
  with_daemon(mixed, first => {
    _ = tell("sighting a 550 250 lapwing")
    var ignored = List<Int>()
    while ignored.size < 3 {
      wait_for_play()
      if plays().last()?.get(2) == "bang" {
        ignored.push(plays().size)
        _ = tell("result {plays().size} ignored")
      }
    }

    expect sounds_chosen(first, 30s, "a (lapwing)") == "lapwing-alarm"
    expect tell("status").contains("  bang           ready, worn out for lapwing for 5h59m")
    process = restart(first, :killed)
    expect sounds_chosen(process, 30s, "a (lapwing)") == "lapwing-alarm"
    expect tell("status").contains("  bang           ready, worn out for lapwing for 5h5")
    expect not tell("sighting a 550 250").contains("bang")
    expect report_rows()[1] == "bang lapwing worn out 0 of 3 -"

    for command in ["gone a", "sighting b 550 250 gull"] { _ = tell(command) }
    expect sounds_chosen(process, 30s, "b (gull)") == "bang, gull-distress"
    _ = tell("result {ignored[2]} worked")
    expect not tell("status").contains("worn out")
    expect report_rows()[1] == "bang lapwing wearing out 1 of 3 -"
  })
}

test "a corrected species changes neither the play, nor whom its result is for, nor its rest" {
  site = Site { ..mixed, sounds: [bang] }.with_length(8).with_rest(20)
  with_daemon(site, process => {
    _ = tell("sighting a 550 250 gull")
    wait_for_play()
    _ = tell("sighting a 550 250 lapwing")
    wait_for_log(process, "play 1: finished")
    expect is_silent_for(19.99s) and Exec.signals.is_empty()
    expect tell("status").contains(" for a (gull)  ")
    _ = tell("result 1 ignored")
    expect report_rows().filter(line => line.starts_with("bang "))
      == ["bang gull too few results 0 of 1 -"]
    expect becomes_true(3s, () => plays().size == 2)
    expect process.stderr().ends_with("play 2: bang on {plays()[1][1]} for a (lapwing)\n")
  })
}
