// When plays come: at irregular times, after a rest, and never to make up for missed ones.
import tasks
import server/scenarios { main_host, move_clock }
import ./sites { brisk, only_gaps }
import ./common {
  Outage, is_silent_for, listen, plays, restart, tell, wait_for_play, with_daemon,
  with_nothing_but_gaps,
}

with scenarios

test "plays vary, avoid the speaker behind the flock, and leave each sound its rest" {
  with_daemon(brisk, _ => {
    heard = listen(5m)
    expect heard.size > 15
    expect Set.of(plays().map(call => call[1])) == Set.of(["north", "south"])
    expect plays().all(call => call[3] == "3")
    for sound in ["hawk", "bang"] {
      times = heard.filter(play => play.1 == sound).map(play => play.0)
      gaps = List.filled_by(times.size - 1, i => times[i + 1] - times[i])
      expect gaps.all(gap => gap >= 23s) and Set.of(gaps.map(gap => gap.ms())).size > 3
    }
  })
}

test "nothing plays once the flock has gone" {
  with_daemon(brisk, _ => {
    _ = tell("gone gulls")
    expect is_silent_for(1m)
  })
}

test "a play runs on when its flock has gone, even if that was the last" {
  with_daemon(brisk, _ => {
    wait_for_play()
    _ = tell("gone gulls")
    expect is_silent_for(1m) and Exec.signals.is_empty() and tell("status").contains("finished")
  })
}

test "setting the date forward cuts short neither a rest nor a quiet period" {
  with_daemon(brisk, _ => {
    wait_for_play()
    wait_for_play()
    move_clock(1h)
    expect is_silent_for(12s)
    _ = tell("quiet 1m")
    move_clock(1h)
    expect is_silent_for(59s)
    wait_for_play()
  })
}

test "the plays that a long hold kept out aren't made up" {
  with_daemon(only_gaps, _ => {
    _ = tell("movement BA1")
    expect is_silent_for(5m)
    _ = tell("clear BA1")
    heard = listen(30s)
    expect heard.size >= 7
    expect every i in 1..heard.size { heard[i].0 - heard[i - 1].0 >= 2s }
  })
}

// Nothing has played since the first play. The next is a whole gap away, and so is each after it.
fn expect_no_burst() {
  expect plays().size == 1 and is_silent_for(1.9s)
  heard = listen(30s)
  expect heard.size >= 7
  expect every i in 1..heard.size { heard[i].0 - heard[i - 1].0 >= 2s }
}

test "the plays that a paused daemon missed aren't made up" {
  with_nothing_but_gaps(each(false, true), _ => {
    length = each(10s, 5m)
    main_host().pause(length)
    _ = tasks.sleep(length)
    expect_no_burst()
  })
}

test "the plays that were missed while the daemon was down aren't made up" {
  with_nothing_but_gaps(each(false, true), process => {
    _ = restart(process, each(Outage.all), down_for: 1h)
    expect_no_burst()
  })
}
