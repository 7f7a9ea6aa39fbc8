// Who gets through the socket and how soon, and what the daemon does once it has lost it.
import file_details
import io
import net
import sockets
import streams
import system
import tasks
import unix
import server/scenarios { main_host, run_command, start_command, wait }
import ./sites { brisk, unsighted }
import ./common {
  is_silent_for, start_daemon, tell, wait_for_play, with_daemon, with_example,
  with_nothing_but_gaps,
}

with scenarios

test "neither end of the socket trusts another user" {
  with_example(_ => {
    _ = tell("movement BA1")
    stranger = sockets.Credentials { process: 1, user: 4321, group: 4321 }

    Sockets.peer_credentials.answer_next(:known(stranger))
    intruder = net.connect_at("scare.sock")
    intruder.add(`{"clear":"BA1"}` + "\n")
    wait(1s)
    expect tell("status").contains("aircraft BA1")

    _impostor = net.listen_at("other.sock")
    Sockets.peer_credentials.answer_next(:known(stranger))
    outcome = run_command("--socket other.sock movement BA2")
    expect outcome.exit_code == 3 and outcome.stderr.contains("belongs to another user")
  })
}

test "a hold gets through at once, with more silent clients than there's room for" {
  is_playing = each(true, false)
  with_daemon(brisk, _ => {
    if is_playing { wait_for_play() }
    var crowd = List<net.Conn>()
    for _ in 0..300 { crowd.push(net.connect_at("scare.sock")) }
    officer = start_command("movement BA1")
    expect officer.wait_for_exit(200ms) == 0 and Exec.signals.has(:term) == is_playing
  })
}

test "a client that's slow to speak is waited for, while there's room" {
  with_example(_ => {
    // These take up no room, since they've gone.
    for _ in 0..300 { _ = net.connect_at("scare.sock") }
    wait(1s)

    officer = net.connect_at("scare.sock")
    wait(4s)
    _ = tell("status")
    officer.add(`{"movement":"BA1"}` + "\n")
    wait(100ms)
    expect tell("status").contains("aircraft BA1")
  })
}

test "the daemon falls silent and exits if its socket's file is removed" {
  with_daemon(brisk, process => {
    wait_for_play()
    main_host().run_function(() => io.remove("scare.sock"))
    expect process.wait_for_exit(1s) == 1 and Exec.signals.has(:term) and is_silent_for(1m)
    _ = start_daemon()
    status = tell("status")
    expect status.contains("gulls  at 500 200") and status.contains("stopped early")
  })
}

test "nothing starts once the socket is lost, whenever that happens" {
  (is_cued, delay) = each((true, 0s), (false, 0s), (false, 300ms), (false, 600ms))
  with_nothing_but_gaps(is_cued, process => {
    _ = tasks.sleep(delay)
    main_host().run_function(() => io.remove("scare.sock"))
    expect is_silent_for(5s) and process.exit_code() == 1
  })
}

test "a socket that its user may no longer write to is lost, unless that's root" {
  with_example(process => {
    main_host().run_function(() => file_details.chmod("scare.sock", 0o500))
    expect process.wait_for_exit(5s) is none
    Process.user.answer_next(1000)
    expect process.wait_for_exit(5s) == 1
  })
}

test "only the first line on a connection is carried out and answered" {
  with_daemon(unsighted, _ => {
    client = net.connect_at("scare.sock")
    client.add(`{"movement":"A"}` + "\n" + `{"clear":"A"}` + "\n")
    var replies = streams.LineReader.new(system.no_limit)
    expect client.next_line(edit replies) and replies.line() == `{"ok":"holding: aircraft A\n"}`
    expect not client.next_line(edit replies)
    expect tell("status").contains("aircraft A")
  })
}
