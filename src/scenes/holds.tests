// A hold, or a flock in the way, stops the play and keeps the next from starting.
import exec { Script }
import net
import tasks
import server/scenarios { main_host, run_command, set_disk_fault, start_command, wait }
import ../geometry { Point }
import ../requests { Request }
import ./sites { Place, Site, Speaker, brisk, fence, north, south }
import ./common {
  is_silent_for, listen, plays, post, refusal, tell, wait_for_log, wait_for_play, with_daemon,
  with_nothing_but_gaps,
}

with scenarios

test "a hold stops the play before it's answered, even one that ignores SIGTERM" {
  ignores_signals = each(false, true)
  site = brisk.with_player(Script { steps: [:sleep(3s)], ignores_signals })
  with_daemon(site, _ => {
    wait_for_play()
    expect run_command(each("movement BA1", "quiet 2m")).exit_code == Int(ignores_signals)
    expect Exec.signals.has(:term) and tell("status").contains("stopped early")
    expect is_silent_for(100s)
  })
}

test "a flock that moves in front of the speaker stops the play" {
  with_daemon(brisk, _ => {
    wait_for_play()
    y = if plays()[0][1] == "north" { 40 } else { -40 }
    _ = tell("sighting rooks 500 {y}")
    expect Exec.signals.has(:term)
    _ = listen(2m)
    expect plays().size > 4 and plays()[1..].all(call => call[1] != plays()[0][1])
  })
}

test "a hold isn't acknowledged if the player isn't seen to end, but it's kept" {
  with_daemon(brisk, _ => {
    wait_for_play()

    // Neither SIGTERM nor SIGKILL seems to work.
    for _ in 0..2 { Exec.wait_without_reaping.answer_next(:timed_out) }
    expect run_command("movement BA1")
      == refusal("noted, but the player won't stop, and may still be heard")
    expect is_silent_for(1m)
    status = tell("status")
    expect status.contains("aircraft BA1") and not status.contains("playing")
  })
}

test "several officers at once each keep their own hold" {
  with_daemon(brisk, _ => {
    wait_for_play()
    _ = tasks.map_index(8, i => tell("movement F{i}"))
    _ = tasks.map_index(7, i => tell("clear F{i}"))
    expect tell("status").starts_with("Holds:\n  aircraft F7\nFlocks") and is_silent_for(1m)
  })
}

test "a hold that's waiting in the socket keeps a play from starting" {
  with_nothing_but_gaps(true, _ => {
    main_host().pause(2s)
    _officer = post(:movement("BA1"))
    expect is_silent_for(10s) and tell("status").contains("never started")
  })
}

type Delay = paused | slow_save

test "whatever delays the daemon, nothing starts after a request that forbids it was sent" {
  set_time_limit(120s)
  (delay, crowd_size) = (each(Delay.all), each(0, 255, 800))
  request = each(Request.movement("BA1"), :quiet(1h), :sighting("rooks", Point { x: 500, y: 40 }))

  // The rooks rule out every speaker.
  site = Site {
    ..brisk,
    speakers: [north, Speaker { ..south, at: Place { x: 500, y: 90 } }, fence],
  }

  with_daemon(site, process => {
    if delay is :slow_save { set_disk_fault(:slow(500ms)) }
    wait_for_log(process, "play 1:")
    match delay {
      :paused => main_host().pause(1s)
      :slow_save => {
        _ = start_command("sighting gulls 500 210")
        _ = tasks.sleep(50ms)
      }
    }

    var crowd = List<net.Conn>()
    for _ in 0..crowd_size { crowd.push(net.connect_at("scare.sock")) }
    _officer = post(request)
    wait(10s)
    expect plays().is_empty()
  })
}

test "a flock that's reported many times a second is still scared" {
  with_daemon(brisk, _ => {
    for _ in 0..100 {
      _radar = post(:sighting("gulls", Point { x: 500, y: 200 }))
      _ = tasks.sleep(70ms)
    }

    expect not plays().is_empty()
  })
}

fn keep_posting(request: Request, interval: Duration, time: Duration) {
  for _ in 0..time / interval {
    _client = post(request)
    _ = tasks.sleep(interval)
  }
}

test "no stream of harmless requests keeps a play from starting, or a hold from stopping it" {
  set_time_limit(120s)
  (interval, disk) = (each(10ms, 20ms, 90ms, 300ms), each(scenarios.DiskFault.ok, :slow(50ms)))
  request = each(Request.sighting("rooks", Point { x: 500, y: 300 }), :gone("crows"), :status)
  with_daemon(brisk, process => {
    set_disk_fault(disk)
    wait_for_log(process, "play 1:")
    keep_posting(request, interval, time: 1s)
    expect plays().size == 1 and Exec.signals.is_empty()

    _officer = post(:movement("BA1"))
    keep_posting(request, interval, time: 300ms)
    expect Exec.signals.has(:term)
  })
}
