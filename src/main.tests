// These tests run the real daemon and its clients on a simulated machine, from 09:00 UTC.
import exec { Script }
import file_details
import server/scenarios {
  HostProcess, becomes_true, main_host, move_clock, read_file, run_command, set_disk_fault,
  start_command, wait, write_file,
}
import ./helpers { example }
import ./scenes/sites {
  Site, Sound, bang, brisk, gull_call, lapwing_call, mixed, north, one_pair, south, speaker_n,
}
import ./scenes/common {
  Outage, all_contain, choices, exchange, hold_players_lock, is_silent_for, listen, plays, post,
  refusal, report_rows, restart, rows_of, save_just_now, serve_command, sounds_chosen, start_daemon,
  stop_daemon, tell, wait_for_log, wait_for_play, with_daemon, with_example, with_nothing_but_gaps,
}

with scenarios

// Runs a scene on a machine that has this airfield's file and a player, but no daemon yet.
pub fn with_machine(airfield: [u8], scene: fn()) {
  files: [(Str, [u8])] = [("airfield.json", airfield)]
  scenarios.run(main, autostart: false, files: files, other_programs: _ => watchdog.run(), () => {
    Exec.register("speak", Script {})
    scene()
  })
}

test "an unknown time zone isn't taken for UTC" {
  with_machine(example, () => {
    outcome = run_command("TZ=Europe/Lundon {serve_command}")
    expect outcome.exit_code == 2 and outcome.stderr.contains("zone")
  })
}

test "sounds that are ignored are rested, and reported" {
  with_daemon(brisk, _ => {
    for play in 1..=6 {
      wait_for_play()
      expect tell("result {play} ignored") == "play {play}: ignored\n"
    }

    expect is_silent_for(2m)
    expect tell("report").contains("hawk   unknown  worn out  0 of 3")
  })
}

test "neither end of the socket trusts another user" {
  with_example(_ => {
    _ = tell("movement BA1")
    stranger = sockets.Credentials { process: 1, user: 4321, group: 4321 }

    Sockets.peer_credentials.answer_next(:known(stranger))
    intruder = net.connect_at("scare.sock")
    intruder.add(`{"clear":"BA1"}` + "\n")
    wait(1s)
    expect tell("status").contains("aircraft BA1")

    _impostor = net.listen_at("other.sock")
    Sockets.peer_credentials.answer_next(:known(stranger))
    outcome = run_command("--socket other.sock movement BA2")
    expect outcome.exit_code == 3 and outcome.stderr.contains("belongs to another user")
  })
}

test "a hold gets through at once, with more silent clients than there's room for" {
  is_playing = each(true, false)
  with_daemon(brisk, _ => {
    if is_playing { wait_for_play() }
    var crowd = List<net.Conn>()
    for _ in 0..300 { crowd.push(net.connect_at("scare.sock")) }
    officer = start_command("movement BA1")
    expect officer.wait_for_exit(200ms) == 0 and Exec.signals.has(:term) == is_playing
  })
}

test "a client that's slow to speak is waited for, while there's room" {
  with_example(_ => {
    // These take up no room, since they've gone.
    for _ in 0..300 { _ = net.connect_at("scare.sock") }
    wait(1s)

    officer = net.connect_at("scare.sock")
    wait(4s)
    _ = tell("status")
    officer.add(`{"movement":"BA1"}` + "\n")
    wait(100ms)
    expect tell("status").contains("aircraft BA1")
  })
}

test "holds, flocks and results outlast a restart" {
  with_daemon(brisk, process => {
    wait_for_play()
    for command in ["result 1 worked", "movement BA1", "quiet 1h"] { _ = tell(command) }
    _ = restart(process, each(Outage.all))
    status = tell("status")
    for part in ["aircraft BA1", "quiet for", "gulls  at 500 200", "worked"] {
      expect status.contains(part)
    }

    expect is_silent_for(1m)
  })
}

test "a sound that was playing at a restart gets its whole rest, even if the date has changed" {
  with_daemon(brisk, process => {
    wait_for_play()
    wait_for_play()
    move_clock(1h)
    _ = restart(process, each(Outage.all))
    interrupted = copy plays()[1][2]
    expect listen(19s).all(play => play.1 != interrupted)
    expect listen(15s).any(play => play.1 == interrupted)
  })
}

test "a sound that outlives a crash counts as playing, and rests from its real end" {
  with_daemon(brisk, process => {
    wait_for_play()
    process.signal(:kill)
    hold_players_lock(() => {
      restarted = start_daemon()
      expect is_silent_for(30s)
      expect run_command("movement BA1")
        == refusal("noted, but the player won't stop, and may still be heard")
      expect is_silent_for(5s) and tell("status").contains("aircraft BA1")
      expect restarted.stderr().count("won't stop") == 1
    })

    _ = tell("clear BA1")
    interrupted = copy plays()[0][2]
    expect listen(19s).all(play => play.1 != interrupted)
    expect listen(15s).any(play => play.1 == interrupted)
  })
}

test "the daemon won't start beside a player that it has no record of" {
  with_example(process => {
    stop_daemon(process)
    hold_players_lock(() => {
      outcome = run_command(serve_command)
      expect outcome.exit_code == 1 and outcome.stderr.contains("isn't on record")
    })
  })
}

test "a quiet period that's long over doesn't come back after a reboot" {
  with_example(process => {
    _ = tell("quiet 1h")
    _ = tasks.sleep(2h)
    _ = restart(process, :rebooted)
    expect tell("status").starts_with("Holds: none")
  })
}

test "no outage adds more than a minute or so to a quiet period or a rest" {
  (is_rest, outage, at) = (each(false, true), each(Outage.all), each(4m, 9m + 50s))
  with_daemon(brisk.with_rest(600), process => {
    if is_rest {
      wait_for_play()
      wait_for_play()
    } else {
      _ = tell("quiet 10m")
    }

    expect is_silent_for(at)
    _ = restart(process, outage)
    expect not is_silent_for(10m - at + 70s)
  })
}

test "a play's end is saved without waiting for a request" {
  with_daemon(brisk.with_player(Script {}), process => {
    wait_for_play()
    wait(500ms)
    _ = restart(process, :killed)
    expect tell("status").contains("finished")
  })
}

test "with a full disk a hold still works, and nothing starts until there's room" {
  with_daemon(brisk, _ => {
    wait_for_play()
    set_disk_fault(:full)
    outcome = run_command("movement BA1")
    expect outcome.exit_code == 1 and outcome.stderr.contains("a restart would forget it")
    expect Exec.signals.has(:term) and tell("status").contains("aircraft BA1")
    expect run_command("clear BA1").exit_code == 1 and is_silent_for(1m)
    set_disk_fault(:ok)
    wait_for_play()
  })
}

test "a play that can't be saved doesn't start, since a crash would then cost its sound a rest" {
  with_daemon(brisk, _ => {
    set_disk_fault(:full)
    expect is_silent_for(1m) and tell("status").contains("never started")
  })
}

test "a slow disk can't keep a play going, since it would keep a hold out" {
  with_daemon(brisk, _ => {
    wait_for_play()
    set_disk_fault(:slow(2s))
    _ = start_command("sighting gulls 500 210")
    wait(700ms)
    expect Exec.signals.has(:term)
  })
}

test "nor can a disk that has hung, and the hold is taken once it answers" {
  with_daemon(brisk, _ => {
    wait_for_play()
    set_disk_fault(:stalled("data"))
    _ = start_command("sighting gulls 500 210")
    wait(100ms)
    officer = start_command("movement BA1")
    wait(600ms)
    expect Exec.signals.has(:term) and officer.exit_code() is none
    set_disk_fault(:ok)
    expect officer.wait_for_exit(1s) == 0 and is_silent_for(1m)
  })
}

test "a hold that arrives while a play is being saved keeps it from starting" {
  with_daemon(brisk, process => {
    set_disk_fault(:slow(1s))
    wait_for_log(process, "play 1:", limit: 5s)
    _ = tell("movement BA1")
    expect plays().is_empty() and tell("status").contains("never started")
  })
}

test "a watchdog that a hung disk has held up doesn't start the player late" {
  with_nothing_but_gaps(true, _ => {
    set_disk_fault(:stalled("data/playing"))
    _ = tasks.sleep(1s)
    set_disk_fault(:ok)
    wait(500ms)
    expect plays().size == 1 and tell("status").contains("never started")
  })
}

test "a hold doesn't wait for a save of each change that's ahead of it" {
  with_daemon(brisk, _ => {
    wait_for_play()
    set_disk_fault(:slow(50ms))
    for _ in 0..100 { _ = post(:sighting("gulls", Point { x: 500, y: 200 })) }
    officer = start_command("movement BA1")
    expect officer.wait_for_exit(500ms) == 0 and Exec.signals.has(:term)
  })
}

test "the daemon falls silent and exits if its socket's file is removed" {
  with_daemon(brisk, process => {
    wait_for_play()
    main_host().run_function(() => io.remove("scare.sock"))
    expect process.wait_for_exit(1s) == 1 and Exec.signals.has(:term) and is_silent_for(1m)
    _ = start_daemon()
    status = tell("status")
    expect status.contains("gulls  at 500 200") and status.contains("stopped early")
  })
}

test "nothing starts once the socket is lost, whenever that happens" {
  (is_cued, delay) = each((true, 0s), (false, 0s), (false, 300ms), (false, 600ms))
  with_nothing_but_gaps(is_cued, process => {
    _ = tasks.sleep(delay)
    main_host().run_function(() => io.remove("scare.sock"))
    expect is_silent_for(5s) and process.exit_code() == 1
  })
}

test "a socket that its user may no longer write to is lost, unless that's root" {
  with_example(process => {
    main_host().run_function(() => file_details.chmod("scare.sock", 0o500))
    expect process.wait_for_exit(5s) is none
    Process.user.answer_next(1000)
    expect process.wait_for_exit(5s) == 1
  })
}

test "a damaged state file stops the daemon, and is left as it is" {
  with_example(process => {
    stop_daemon(process)
    write_file("data/state.json", `{"clock":`)
    outcome = run_command(serve_command)
    expect outcome.exit_code == 1 and outcome.stderr.contains("is damaged")
    expect read_file("data/state.json") == `{"clock":`
  })
}

test "whatever fails, a hold that was acknowledged is kept" {
  with_example(process => {
    var acknowledged = List<Int>()
    simulate(() => {
      codes = tasks.map_index(2, i => run_command("movement F{i}").exit_code)
      for i, code in codes {
        if code == 0 { acknowledged.push(i) }
      }
    })

    _ = restart(process, :power_cut)
    status = tell("status")
    for i in acknowledged { expect status.contains("aircraft F{i}") }
  })
}

type Aircraft = ba1 | ei2

// Rooks to the north or the south lie between that speaker and the runway.
type Side = north | south

type Step =
  | movement(Aircraft)
  | clear(Aircraft)
  | quiet
  | resume
  | rooks(Side?)
  | outage(Outage)
  | listen

type Steps = List<Step> where it.size <= 12

// What the officer has said and heard, kept without any of the daemon's code.
type Officer {
  aircraft: Set<Aircraft> = Set(),
  quiet_until: MonotonicTime,
  // Each reboot may add a minute to a quiet period, so no play is owed before this.
  excused_until: MonotonicTime,
  rooks: Side? = none,
  plays_heard: Size = 0,
  last_start: Map<Text, MonotonicTime> = Map(),
}

fn Officer.wants_silence(self) -> Bool {
  not @aircraft.is_empty() or Clock.monotonic() < @quiet_until
}

// This lasts long enough for any sound to end and rest, and for a turn to come.
fn Officer.listen(edit self) {
  is_play_due = not @wants_silence() and Clock.monotonic() >= @excused_until
  earlier = copy self
  for _ in 0..56 {
    _ = tasks.sleep(500ms)
    @check_new_plays(earlier)
  }

  if is_play_due { expect @plays_heard > earlier.plays_heard }
}

fn Officer.allows(self, speaker: Str) -> Bool {
  not @wants_silence() and speaker != "fence" and @rooks?.name != speaker
}

// `earlier` is the officer before the latest step. A play may start while a request is on its way,
// and then has to have been stopped by the time that it's answered.
fn Officer.check_new_plays(edit self, earlier: Officer) {
  for call in plays()[@plays_heard..] {
    (speaker, sound) = (call[1], call[2])
    if not @allows(speaker) {
      expect earlier.allows(speaker)
      expect not tell("status").lines().any(line => {
        line.contains("on {speaker} for") and line.contains("playing")
      })
    }

    if @last_start.get(sound) is some(start) { expect Clock.monotonic() - start >= 19.5s }
    @last_start[sound] = Clock.monotonic()
  }

  @plays_heard = plays().size
}

test "whatever the officer says, and despite restarts, plays come and keep the rules" (
  steps: Steps,
) {
  set_time_limit(120s)
  with_daemon(brisk, first => {
    began = Clock.monotonic()
    var process = first, officer = Officer { quiet_until: began, excused_until: began - 1m }
    for step in steps {
      earlier = copy officer
      match step {
        :movement(callsign) => {
          _ = tell("movement {callsign.name}")
          officer.aircraft.add(callsign)
        }
        :clear(callsign) => {
          was_held = officer.aircraft.swap_remove(callsign)
          expect run_command("clear {callsign.name}").exit_code == if was_held { 0 } else { 1 }
        }
        :quiet => {
          officer.quiet_until = Clock.monotonic() + 40s
          officer.excused_until = max(officer.excused_until, officer.quiet_until)
          _ = tell("quiet 40s")
        }
        :resume => if Clock.monotonic() < officer.quiet_until {
          _ = tell("resume")
          officer.excused_until = began - 1m
          officer.quiet_until = Clock.monotonic()
        }
        :rooks(side) => {
          match side {
            some(:north) => _ = tell("sighting rooks 500 40")
            some(:south) => _ = tell("sighting rooks 500 -40")
            none => if officer.rooks is not none { _ = tell("gone rooks") }
          }

          officer.rooks = side
        }
        :outage(outage) => {
          if outage is :rebooted and Clock.monotonic() < officer.excused_until + 1m {
            officer.excused_until += 1m
          }

          process = restart(process, outage)
        }
        :listen => officer.listen()
      }

      officer.check_new_plays(earlier)
    }

    officer.listen()
  })
}

test "each play is for the flock nearest the runway, and in a tie for the first by name" {
  with_daemon(mixed, process => {
    for command in ["sighting b 550 150 lapwing", "sighting a 550 250 gull"] { _ = tell(command) }
    expect all_contain(choices(process, 30s), " for b (lapwing)")
    _ = tell("sighting b 560 250")
    expect all_contain(choices(process, 30s), " for a (gull)")
    expect tell("status").count(" for a (gull)") == 10
  })
}

test "a flock only gets the sounds that suit its species" {
  with_daemon(mixed, process => {
    expect tell("sighting a 550 250 gull")
      == "speakers ready: n, m\nsounds ready for gull: gull-distress, bang\n"
    expect tell("sighting a 550 260").ends_with("sounds ready for gull: gull-distress, bang\n")
    expect sounds_chosen(process, 1m, "a (gull)") == "bang, gull-distress"
    for command in ["gone a", "sighting a 550 250"] { _ = tell(command) }
    expect sounds_chosen(process, 1m, "a (unknown)") == "bang"
    expect plays().all(call => call.size == 4 and call[2] != "lapwing-alarm")
  })
}

test "a flock that no sound suits gets no play, and still rules speakers out" {
  site = Site { ..mixed, sounds: [gull_call, lapwing_call] }
  with_daemon(site, process => {
    expect tell("sighting a 550 250 starling")
      == "speakers ready: n, m\nno sound is ready for starling\n"
    expect is_silent_for(30s)
    expect process.stderr().ends_with("skipped a turn: no sound suits the birds in reach\n")
    _ = tell("sighting b 550 300 gull")
    expect sounds_chosen(process, 30s, "b (gull)") == "gull-distress"
    _ = tell("sighting a 550 40")
    expect is_silent_for(30s)
    expect process.stderr().ends_with("no speaker is both safe and in reach\n")
  })
}

// Whom the plays that are chosen in that time are for.
fn flocks_chosen(process: HostProcess, time: Duration) -> Text {
  choices(process, time).map(line => copy (line.split(' ').get(4) else "?")).join("")
}

test "a farther flock gets the turn once the nearest has no sound left" {
  with_daemon(mixed.with_rest(600), process => {
    for command in ["sighting b 550 150 lapwing", "sighting a 550 250 gull"] { _ = tell(command) }
    expect flocks_chosen(process, 5m) == "bba" and plays()[2][2] == "gull-distress"
    expect process.stderr().ends_with("skipped a turn: every sound is resting\n")
    _ = tell("gone b")
    expect tell("sighting a 550 250").ends_with("no sound is ready for gull\n")
    expect is_silent_for(5s)
    expect process.stderr().ends_with("every sound for the birds in reach is resting\n")
  })
}

test "a farther flock gets the turn if the nearest would hear the same pair twice running" {
  site = Site { speakers: [speaker_n], sounds: [gull_call, lapwing_call] }
  with_daemon(site, process => {
    for command in ["sighting b 550 150 lapwing", "sighting a 550 250 gull"] { _ = tell(command) }
    expect flocks_chosen(process, 30s).starts_with("bababababa")
    _ = tell("gone a")
    repeats = choices(process, 30s)
    expect repeats.size >= 10 and all_contain(repeats, "lapwing-alarm on n for b (lapwing)")
  })
}

test "a sound that one species ignores only rests for that species" {
  with_daemon(mixed, first => {
    _ = tell("sighting a 550 250 lapwing")
    var ignored = List<Int>()
    while ignored.size < 3 {
      wait_for_play()
      if plays().last()?.get(2) == "bang" {
        ignored.push(plays().size)
        _ = tell("result {plays().size} ignored")
      }
    }

    expect sounds_chosen(first, 30s, "a (lapwing)") == "lapwing-alarm"
    expect tell("status").contains("  bang           ready, worn out for lapwing for 5h59m")
    process = restart(first, :killed)
    expect sounds_chosen(process, 30s, "a (lapwing)") == "lapwing-alarm"
    expect tell("status").contains("  bang           ready, worn out for lapwing for 5h5")
    expect not tell("sighting a 550 250").contains("bang")
    expect report_rows()[1] == "bang lapwing worn out 0 of 3 -"

    for command in ["gone a", "sighting b 550 250 gull"] { _ = tell(command) }
    expect sounds_chosen(process, 30s, "b (gull)") == "bang, gull-distress"
    _ = tell("result {ignored[2]} worked")
    expect not tell("status").contains("worn out")
    expect report_rows()[1] == "bang lapwing wearing out 1 of 3 -"
  })
}

test "a corrected species changes neither the play, nor whom its result is for, nor its rest" {
  site = Site { ..mixed, sounds: [bang] }.with_length(8).with_rest(20)
  with_daemon(site, process => {
    _ = tell("sighting a 550 250 gull")
    wait_for_play()
    _ = tell("sighting a 550 250 lapwing")
    wait_for_log(process, "play 1: finished")
    expect is_silent_for(19.99s) and Exec.signals.is_empty()
    expect tell("status").contains(" for a (gull)  ")
    _ = tell("result 1 ignored")
    expect report_rows().filter(line => line.starts_with("bang "))
      == ["bang gull too few results 0 of 1 -"]
    expect becomes_true(3s, () => plays().size == 2)
    expect process.stderr().ends_with("play 2: bang on {plays()[1][1]} for a (lapwing)\n")
  })
}

// The program saved this before there were species, 0.228 s after bang's third play began.
const state_without_species = """
  \{"clock":\{"steady":4724,"uptime":308548},"known":\{
  "holds":\{"movements":["BA1"],"quiet_until":0},
  "flocks":\{"a":\{"at":\{"x":550,"y":250},"seen":"2027-01-08T12:28:28.155194Z"}},
  "history":\{"plays":[
  \{"number":1,"speaker":"n","sound":"bang","began":1199,"date":"2027-01-08T12:28:29.330779Z",
  "ending":"finished","effect":"ignored"},
  \{"number":2,"speaker":"m","sound":"bang","began":2648,"date":"2027-01-08T12:28:30.779179Z",
  "ending":"finished","effect":"ignored"},
  \{"number":3,"speaker":"n","sound":"bang","began":4496,"date":"2027-01-08T12:28:32.627355Z",
  "ending":"finished","effect":"ignored"}
  ],"count":3},"last_heard":\{"bang":4702}}}
  """

test "a state from before there were species opens, and its birds are unknown" {
  with_daemon(mixed, first => {
    stop_daemon(first)
    save_just_now(state_without_species)
    process = start_daemon()
    status = tell("status")
    expect status.contains("aircraft BA1") and status.contains("a  at 550 250  unknown")
    expect status.contains("ready, worn out for unknown for 6h0m0s more\n")
    expect status.contains("  bang on m  finished  ignored\n")
    expect report_rows()[1] == "bang unknown worn out 0 of 3 -"
    expect exchange(`{"sighting":["c",{"x":550,"y":250}]}`)
      == :ok("speakers ready: n, m\nno sound is ready for unknown\n")

    for command in ["sighting c 550 250 gull", "clear BA1"] { _ = tell(command) }
    expect sounds_chosen(process, 30s, "c (gull)") == "bang, gull-distress"
    _ = tell("result 3 worked")
    expect report_rows()[1] == "bang unknown wearing out 1 of 3 -"
  })
}

test "the daemon won't start with a sound that suits no species" {
  site = Site { ..mixed, sounds: [Sound { ..gull_call, species: [] }, lapwing_call, bang] }
  with_machine(site.airfield(), () => {
    outcome = run_command(serve_command)
    expect outcome.exit_code == 2 and outcome.stderr.contains("list of species can't be empty")
  })
}

// Marks each of the next plays as ignored, as soon as it starts.
fn ignore_plays(count: Int) {
  for _ in 0..count {
    wait_for_play()
    _ = tell("result {plays().size} ignored")
  }
}

const untried_bang: List<Text> = ["bang - too few results - -"]

fn wear_out_bang() {
  ignore_plays(3)
  expect is_silent_for(30s) and tell("status").contains("  bang  ready, worn out for gull")
}

test "a worn-out sound that's renewed plays again, and its speaker keeps the results" {
  with_daemon(one_pair, _ => {
    wear_out_bang()
    expect tell("renew bang") == "bang renewed\n"
    status = tell("status")
    expect status.contains("  bang  ready\n")
    expect status.count("bang on n for a (gull)  finished  ignored\n") == 3
    expect not is_silent_for(2.5s)
    expect rows_of("bang") == untried_bang and rows_of("n") == ["n worn out 0 of 3 -"]
  })
}

test "a renewed sound takes three new failures to wear out, and can be renewed again" {
  with_daemon(one_pair, _ => {
    wear_out_bang()
    _ = tell("renew bang")
    ignore_plays(1)
    expect rows_of("bang") == ["bang gull too few results 0 of 1 -"]
    expect rows_of("n") == ["n worn out 0 of 4 -"]
    ignore_plays(2)
    expect is_silent_for(30s) and rows_of("bang") == ["bang gull worn out 0 of 3 -"]
    expect tell("renew bang") == "bang renewed\n"
    expect not is_silent_for(2.5s) and rows_of("bang") == untried_bang
  })
}

test "an old recording's result can be corrected, and only counts for its speaker" {
  with_daemon(one_pair, _ => {
    wear_out_bang()
    for command in ["renew bang", "result 1 worked"] { _ = tell(command) }
    expect rows_of("n") == ["n wearing out 1 of 3 -"] and rows_of("bang") == untried_bang
  })
}

// The line of the status that has falcon's rests.
fn falcon_status() -> Text {
  status = tell("status")
  copy (status.lines().first_where(line => line.starts_with("  falcon ")) else panic("it's listed"))
}

test "a renewal ends a sound's long rests for every species, and no other sound's" {
  site = Site { ..one_pair, sounds: [bang, Sound { name: "falcon" }] }
  with_daemon(site, process => {
    ignore_plays(6)
    _ = tell("sighting a 550 250 lapwing")
    ignore_plays(6)
    expect is_silent_for(30s)
    (rests, rows) = (falcon_status(), rows_of("falcon"))
    expect rests.count("worn out") == 2 and rows.size == 2
    _ = tell("renew bang")
    expect falcon_status() == rests
    expect sounds_chosen(process, 30s, "a (lapwing)") == "bang"
    _ = tell("sighting a 550 250 gull")
    expect sounds_chosen(process, 30s, "a (gull)") == "bang"
    expect rows_of("falcon") == rows and rows_of("bang") == untried_bang
  })
}

test "a play runs on when its sound is renewed, and belongs to the old recording" {
  with_daemon(one_pair.with_length(8), process => {
    wait_for_play()
    _ = tell("renew bang")
    wait(7s)
    expect tell("status").contains("  bang  playing\n")
    wait_for_log(process, "play 1: finished", limit: 2s)
    expect Exec.signals.is_empty()
    _ = tell("result 1 ignored")
    expect rows_of("n") == ["n too few results 0 of 1 -"] and rows_of("bang") == untried_bang
  })
}

test "a sound that's renewed during its play or its minimum rest still gets all of that rest" {
  with_daemon(one_pair.with_rest(20), process => {
    wait_for_play()
    _ = tell("renew bang")
    wait_for_log(process, "play 1: finished")
    expect tell("renew bang") == "bang renewed\n"
    expect tell("status").contains("  bang  resting for 20s more\n")
    expect is_silent_for(19.9s) and not is_silent_for(2.5s)
  })
}

test "a renewal that was acknowledged outlasts a restart" {
  with_daemon(one_pair, process => {
    wear_out_bang()
    _ = tell("movement X")
    expect exchange(`{"renew":"bang"}`) == :ok("bang renewed\n")
    _ = restart(process, each(Outage.all))
    expect tell("status").contains("  bang  ready\n") and rows_of("bang") == untried_bang
    expect is_silent_for(10s)
    _ = tell("clear X")
    expect not is_silent_for(2.5s)
  })
}

test "only a sound in the airfield can be renewed, even before it has played" {
  with_daemon(Site { speakers: [speaker_n], sounds: [bang] }, _ => {
    expect run_command("renew horn") == refusal("no sound is called horn")
    expect run_command("renew Bang") == refusal("no sound is called Bang")
    expect run_command("renew").exit_code == 2
    expect tell("renew bang") == "bang renewed\n"
  })
}

// The program saved this before a sound could be renewed, 0.22 s after bang's third play began.
const state_without_renewals = """
  \{"clock":\{"steady":4467,"uptime":201628},"known":\{"holds":\{"movements":[],"quiet_until":0},
  "flocks":\{"a":\{"at":\{"x":550,"y":250},"seen":"2027-01-08T13:32:20.884776Z","species":"gull"}},
  "history":\{"plays":[
  \{"number":1,"speaker":"n","sound":"bang","target":\{"flock":"a","species":"gull"},"began":1907,
  "date":"2027-01-08T13:32:22.742703Z","ending":"finished","effect":"ignored"},
  \{"number":2,"speaker":"n","sound":"bang","target":\{"flock":"a","species":"gull"},"began":3169,
  "date":"2027-01-08T13:32:24.004390Z","ending":"finished","effect":"ignored"},
  \{"number":3,"speaker":"n","sound":"bang","target":\{"flock":"a","species":"gull"},"began":4247,
  "date":"2027-01-08T13:32:25.083129Z","ending":"finished","effect":"ignored"}
  ],"count":3},"last_heard":\{"bang":4451}}}
  """

test "a sound that's worn out in a state from before renewals stays so until it's renewed" {
  with_daemon(Site { speakers: [speaker_n], sounds: [bang] }, first => {
    stop_daemon(first)
    save_just_now(state_without_renewals)
    _ = start_daemon()
    expect tell("sighting a 550 250").ends_with("no sound is ready for gull\n")
    expect is_silent_for(30s) and rows_of("bang") == ["bang gull worn out 0 of 3 -"]
    _ = tell("renew bang")
    expect not is_silent_for(2.5s) and rows_of("bang") == untried_bang
  })
}

test "renewals and results that are sent at once all take effect, in whichever order" {
  with_daemon(one_pair, _ => {
    wear_out_bang()
    commands = ["result 1 worked", "renew bang", "result 2 worked", "renew bang", "result 3 worked"]
    _ = tasks.map_index(commands.size, i => tell(commands[i]))
    expect rows_of("n") == ["n working 3 of 3 -"] and rows_of("bang") == untried_bang
  })
}
