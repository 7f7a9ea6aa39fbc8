// What outlasts a stop, a crash, a power cut or a reboot.
import exec { Script }
import tasks
import server/scenarios { move_clock, run_command, wait, write_file }
import ./sites { Site, Sound, brisk, unsighted }
import ./common {
  Outage, hold_players_lock, is_silent_for, listen, plays, refusal, restart, rows_of, start_daemon,
  tell, wait_for_log, wait_for_play, with_daemon, with_example,
}

with scenarios

test "holds, flocks and results outlast a restart" {
  with_daemon(brisk, process => {
    wait_for_play()
    for command in ["result 1 worked", "movement BA1", "quiet 1h"] { _ = tell(command) }
    _ = restart(process, each(Outage.all))
    status = tell("status")
    for part in ["aircraft BA1", "quiet for", "gulls  at 500 200", "worked"] {
      expect status.contains(part)
    }

    expect is_silent_for(1m)
  })
}

test "a sound that was playing at a restart gets its whole rest, even if the date has changed" {
  with_daemon(brisk, process => {
    wait_for_play()
    wait_for_play()
    move_clock(1h)
    _ = restart(process, each(Outage.all))
    interrupted = copy plays()[1][2]
    expect listen(19s).all(play => play.1 != interrupted)
    expect listen(15s).any(play => play.1 == interrupted)
  })
}

test "a sound that outlives a crash counts as playing, and rests from its real end" {
  with_daemon(brisk, process => {
    wait_for_play()
    process.signal(:kill)
    hold_players_lock(() => {
      restarted = start_daemon()
      expect is_silent_for(30s)
      expect run_command("movement BA1")
        == refusal("noted, but the player won't stop, and may still be heard")
      expect is_silent_for(5s) and tell("status").contains("aircraft BA1")
      expect restarted.stderr().count("won't stop") == 1
    })

    _ = tell("clear BA1")
    interrupted = copy plays()[0][2]
    expect listen(19s).all(play => play.1 != interrupted)
    expect listen(15s).any(play => play.1 == interrupted)
  })
}

test "a quiet period that's long over doesn't come back after a reboot" {
  with_example(process => {
    _ = tell("quiet 1h")
    _ = tasks.sleep(2h)
    _ = restart(process, :rebooted)
    expect tell("status").starts_with("Holds: none")
  })
}

test "no outage adds more than a minute or so to a quiet period or a rest" {
  (is_rest, outage, at) = (each(false, true), each(Outage.all), each(4m, 9m + 50s))
  with_daemon(brisk.with_rest(600), process => {
    if is_rest {
      wait_for_play()
      wait_for_play()
    } else {
      _ = tell("quiet 10m")
    }

    expect is_silent_for(at)
    _ = restart(process, outage)
    expect not is_silent_for(10m - at + 70s)
  })
}

test "a play's end is saved without waiting for a request" {
  with_daemon(brisk.with_player(Script {}), process => {
    wait_for_play()
    wait(500ms)
    _ = restart(process, :killed)
    expect tell("status").contains("finished")
  })
}

test "whatever fails, a hold that was acknowledged is kept" {
  with_example(process => {
    var acknowledged = List<Int>()
    simulate(() => {
      codes = tasks.map_index(2, i => run_command("movement F{i}").exit_code)
      for i, code in codes {
        if code == 0 { acknowledged.push(i) }
      }
    })

    _ = restart(process, :power_cut)
    status = tell("status")
    for i in acknowledged { expect status.contains("aircraft F{i}") }
  })
}

test "a sound that's left out of the airfield for a while keeps its play, its result and its rest" {
  with_daemon(unsighted, first => {
    _ = tell("sighting a 550 250")
    wait_for_log(first, "play 1: finished")
    _ = tell("gone a")

    write_file("airfield.json", Site { ..unsighted, sounds: [Sound { name: "horn" }] }.airfield())
    second = restart(first, :terminated)
    expect tell("status").contains("bang on n for a (unknown)")
    expect tell("result 1 worked") == "play 1: worked\n"
    expect rows_of("n") == ["n too few results 1 of 1 -"] and rows_of("bang").is_empty()
    expect run_command("renew bang") == refusal("no sound is called bang")

    write_file("airfield.json", unsighted.airfield())
    _ = restart(second, :terminated)
    expect tell("status").contains("  bang  resting for ")
    expect rows_of("bang") == ["bang unknown too few results 1 of 1 -"]
  })
}
