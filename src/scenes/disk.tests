// A disk that is full, slow or hung.
import tasks
import server/scenarios { run_command, set_disk_fault, start_command, wait }
import ../geometry { Point }
import ./sites { brisk }
import ./common {
  is_silent_for, plays, post, tell, wait_for_log, wait_for_play, with_daemon, with_nothing_but_gaps,
}

with scenarios

test "with a full disk a hold still works, and nothing starts until there's room" {
  with_daemon(brisk, _ => {
    wait_for_play()
    set_disk_fault(:full)
    outcome = run_command("movement BA1")
    expect outcome.exit_code == 1 and outcome.stderr.contains("a restart would forget it")
    expect Exec.signals.has(:term) and tell("status").contains("aircraft BA1")
    expect run_command("clear BA1").exit_code == 1 and is_silent_for(1m)
    set_disk_fault(:ok)
    wait_for_play()
  })
}

test "a play that can't be saved doesn't start, since a crash would then cost its sound a rest" {
  with_daemon(brisk, _ => {
    set_disk_fault(:full)
    expect is_silent_for(1m) and tell("status").contains("never started")
  })
}

test "a slow disk can't keep a play going, since it would keep a hold out" {
  with_daemon(brisk, _ => {
    wait_for_play()
    set_disk_fault(:slow(2s))
    _ = start_command("sighting gulls 500 210")
    wait(700ms)
    expect Exec.signals.has(:term)
  })
}

test "nor can a disk that has hung, and the hold is taken once it answers" {
  with_daemon(brisk, _ => {
    wait_for_play()
    set_disk_fault(:stalled("data"))
    _ = start_command("sighting gulls 500 210")
    wait(100ms)
    officer = start_command("movement BA1")
    wait(600ms)
    expect Exec.signals.has(:term) and officer.exit_code() is none
    set_disk_fault(:ok)
    expect officer.wait_for_exit(1s) == 0 and is_silent_for(1m)
  })
}

test "a hold that arrives while a play is being saved keeps it from starting" {
  with_daemon(brisk, process => {
    set_disk_fault(:slow(1s))
    wait_for_log(process, "play 1:", limit: 5s)
    _ = tell("movement BA1")
    expect plays().is_empty() and tell("status").contains("never started")
  })
}

test "a watchdog that a hung disk has held up doesn't start the player late" {
  with_nothing_but_gaps(true, _ => {
    set_disk_fault(:stalled("data/playing"))
    _ = tasks.sleep(1s)
    set_disk_fault(:ok)
    wait(500ms)
    expect plays().size == 1 and tell("status").contains("never started")
  })
}

test "a hold doesn't wait for a save of each change that's ahead of it" {
  with_daemon(brisk, _ => {
    wait_for_play()
    set_disk_fault(:slow(50ms))
    for _ in 0..100 { _ = post(:sighting("gulls", Point { x: 500, y: 200 })) }
    officer = start_command("movement BA1")
    expect officer.wait_for_exit(500ms) == 0 and Exec.signals.has(:term)
  })
}
