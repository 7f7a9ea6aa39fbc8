// How a play ends, and what the daemon says if it has to kill the player.
import exec { Script }
import io
import tasks
import server/scenarios { main_host, move_clock, run_command, set_disk_fault, start_command, wait }
import ./sites { Site, brisk, north }
import ./common { refusal, tell, wait_for_play, with_daemon }

with scenarios

test "what the player prints is logged, however it ends" {
  (length, code) = each((0s, 0), (1s, 1), (1h, 0))
  site =
    brisk.with_player(Script { steps: [:stdout("one\n"), :stderr("two"), :sleep(length)], code })
  with_daemon(site, process => {
    wait_for_play()
    wait(5s)
    expect process.stderr().contains("player: one\n")
    expect process.stderr().contains("player: two\n")
  })
}

test "a healthy daemon's long play runs to its end, with no request meanwhile" {
  with_daemon(brisk.with_length(40), _ => {
    wait_for_play()
    wait(40.5s)
    expect Exec.signals.is_empty() and tell("status").contains("finished")
  })
}

test "a player that hangs is stopped" {
  with_daemon(brisk.with_player(Script { steps: [:sleep(1h)] }), _ => {
    wait_for_play()
    wait(4.5s)
    expect Exec.signals.has(:term) and tell("status").contains("finished")
    wait_for_play()
  })
}

test "a player that fails is shown, and its play takes no result" {
  site = brisk.with_player(each(Script { code: 1 }, Script { runnable: false }))
  with_daemon(site, _ => {
    wait(5s)
    expect tell("status").contains("player failed")
    expect run_command("result 1 ignored") == refusal("play 1 wasn't heard")
  })
}

test "a result that's given before the player fails doesn't count against the sound" {
  site = brisk.with_player(Script { steps: [:sleep(2s)], code: 1 })
  with_daemon(site, _ => {
    wait_for_play()
    _ = tell("result 1 ignored")
    wait(3s)
    expect tell("status").contains("player failed") and not tell("report").contains("0 of 1")
  })
}

test "a daemon that's asked to stop lets the player switch its speaker off" {
  with_daemon(brisk, process => {
    wait_for_play()
    process.signal(each(:term, :int, :hup))
    expect process.wait_for_exit(1s) == 0
      and Exec.signals.first_where(kind => kind is not :cont) == :term
  })
}

type Cause = request(Text) | daily_quiet | overrun | slow_disk | lost_socket | shutdown

// North is the only speaker, and its player never ends by itself.
fn endless(ignores_signals: Bool) -> Site {
  Site { ..brisk, speakers: [north], player: Script { steps: [:sleep(1h)], ignores_signals } }
}

const warning = "speaker north may still be on"

test "whatever stops a play, there's one warning if its player is killed, and otherwise none" {
  is_killed = each(true, false)
  cause = each(
    Cause.request("movement BA1"),
    :request("quiet 1h"),
    :request("sighting rooks 500 40"),
    :daily_quiet,
    :overrun,
    :slow_disk,
    :lost_socket,
    :shutdown,
  )

  with_daemon(endless(ignores_signals: is_killed), process => {
    wait_for_play()
    match cause {
      :request(command) => {
        outcome = run_command(command)
        expect outcome.exit_code == Int(is_killed) and outcome.stderr.contains(warning) == is_killed
        _ = tell(command)
      }
      :daily_quiet => move_clock(3h)
      :overrun => wait(3.5s)
      :slow_disk => {
        set_disk_fault(:slow(1s))
        _ = start_command("sighting gulls 500 210")
      }
      :lost_socket => main_host().run_function(() => io.remove("scare.sock"))
      :shutdown => process.signal(:term)
    }

    wait(1.5s)
    expect Exec.signals.has(:kill) == is_killed
    expect process.stderr().count(warning) == Int(is_killed)
  })
}

test "a request isn't blamed for a kill that it didn't cause" {
  is_quiet = each(true, false)
  command = each("sighting gulls 500 210", "renew bang")
  with_daemon(endless(ignores_signals: true), process => {
    wait_for_play()
    if is_quiet { move_clock(3h) }

    // These wake the daemon more often than its tick, so one of them finds that the play must stop.
    while not process.stderr().contains(warning) {
      _ = tell(command)
      expect tell("status").contains("playing") or process.stderr().contains(warning)
    }
  })
}

test "of several holds at once, just the one that had to kill the player is refused" {
  with_daemon(endless(ignores_signals: true), process => {
    wait_for_play()
    codes = tasks.map_index(4, i => run_command("movement F{i}").exit_code)
    expect codes.sorted() == [0, 0, 0, 1] and process.stderr().count(warning) == 1
    expect tell("status").count("aircraft F") == 4
  })
}
