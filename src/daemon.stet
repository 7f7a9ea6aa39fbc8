// The event loop, which owns the state and the player. Each round hears the requests (replies),
// ends a play that mustn't go on (stops), chooses or starts the next (starts), and saves (saves).
import cli
import cores
import error
import file_details
import io
import random { Rng }
import system
import tasks
import unix
import zone { Zone }
import ./airfield { Airfield }
import ./flocks
import ./history { Target }
import ./names { Name }
import ./outcomes { Outcome, Reason }
import ./player { Player }
import ./requests { Refused, Reply, Request }
import ./state { State }
import ./steady { Instant, Now, Reading }
import ./storage { Saved }
import ./switchboard { Caller, Switchboard }
import ./turns { Turns }

part daemon/replies, daemon/saves, daemon/starts, daemon/stops

// How often a play is looked at, to see whether it has ended or a daily quiet period has begun.
const tick = 100ms

// How often the socket's path is looked at between plays.
const idle_tick = 1s

pub data Setup {
  socket: Path,
  folder: Path,
  file: Path,
  lock_file: Path,
  field: Airfield,
  local: Zone,
  player: cli.Setting,
}

type Daemon {
  setup: Setup,
  known: State,
  clock: Reading,
  turns: Turns,
  rng: Rng,
  board: Switchboard,
  player: Player,
  // When the play has to end, or to be given up if its player hasn't started.
  deadline: Instant = 0s,
  last_play_ended: Instant = 0s,
  is_saved: Bool = false,
  // When the latest save ended, and whether it failed.
  last_save: Instant = 0s,
  is_disk_failing: Bool = false,
  has_socket: Bool = true,
}
  // No player runs unwatched.
  claim if @player.is_running() { @known.playing is not none }
  claim every method { identical(@setup.field, old @setup.field) }
  // Only a request changes the holds or the flocks.
  claim every method except [round, hear_requests, carry_out] {
    identical(@known.holds, old @known.holds) and identical(@known.flocks, old @known.flocks)
  }

  // Only a turn sets the next turn, cues a play, or gives one more time to start.
  claim every method except [round, take_turn] { @turns.due == old @turns.due }
  claim every method except [round, take_turn] {
    if @cued() is some(play) { (old self).cued() == play and @deadline == old @deadline }
  }

// The play that has been chosen, if its player has yet to start.
spec fn Daemon.cued(self) -> state.Playing? {
  if @player.is_running() { none } else { @known.playing }
}

pub type Exit = canceled | lost_socket

// Serves until the task is canceled, or no hold can reach the daemon any more.
pub fn run(setup: Setup) -> Exit {
  // Each start of the player has a turn of its own.
  claim before Player.start { has_chosen_since_last_start() }

  // It's for a play that has just been chosen, so one that couldn't start then never does.
  claim before Player.start(_, play) {
    last Daemon.now returned now and may_start_until(play, now.steady)
  }

  // A play is saved before it's heard, so that a crash can't rob its sound of a rest.
  claim before Player.start(_, play) { was_saved(play) }

  // There's no burst: no two plays are chosen closer together than the least gap.
  claim before State.begin(_, _, now, _) { is_a_gap_after_each_choice(now.steady, setup.field.gap) }

  claim never uses State.begin except [Daemon.take_turn]
  claim never uses State.end except [Daemon.end_play]
  claim never uses Player.start except [Daemon.start_player]
  claim never uses Exec.spawn except [Player.start]
  claim never uses Switchboard.reply except [Daemon.round]

  folder =
    file_details.metadata(setup.folder, follow: true) else fail io.error(setup.folder, :missing)
  var daemon = Daemon.start_up(setup)
  daemon.save()
  Log.line("listening")
  while daemon.has_socket and not tasks.is_canceled() {
    invariant daemon.setup.field.gap == setup.field.gap
    invariant if daemon.cued() is some(play) {
      has_chosen_since_last_start() and may_start_until(play, daemon.deadline)
    }

    invariant if daemon.cued() is some(play) { daemon.is_disk_failing or was_saved(play) }
    invariant is_a_gap_after_each_choice(daemon.turns.due, setup.field.gap)

    daemon.round()
  }

  if tasks.is_canceled() { daemon.player.forbear() }
  if daemon.known.playing is some(play) { _ = daemon.stop_play(play, :shutdown) }
  if not daemon.has_socket {
    Log.line("{setup.socket.display()} no longer leads to this daemon, so no hold can reach it")
  }

  // If the socket and the state's folder have both been replaced, they're another daemon's.
  as_cleanup(() => {
    if daemon.board.is_reachable() or is_still_at(setup.folder, folder) { daemon.save() }
  })

  if daemon.has_socket { :canceled } else { :lost_socket }
}

fn is_still_at(path: Path, folder: unix.Metadata) -> Bool {
  file_details.metadata(path, follow: true) is some(found) and found.is_same_file(folder)
}

spec fn has_chosen_since_last_start() -> Bool {
  after Player.start returned _ { State.begin returned _ }
}

// Whether this play was chosen, and at most 5 s before that time.
spec fn may_start_until(play: state.Playing, time: Instant) -> Bool {
  any State.begin(_, _, turn, _) returned chosen { chosen == play and time <= turn.steady + 5s }
}

spec fn is_a_gap_after_each_choice(time: Instant, gap: airfield.Gap) -> Bool {
  every State.begin(_, _, turn, _) returned _ { time >= turn.steady + gap.min }
}

fn Daemon.start_up(setup: Setup) -> Daemon {
  // A restart lifts no hold, and moves no flock.
  claim if succeeds {
    last storage.load returned found
      and if found is some(saved) {
        identical(result.known.holds, saved.known.holds)
          and identical(result.known.flocks, saved.known.flocks)
      }
  }

  // It keeps each sound's recorded end, and the sound that was playing ends now if it's silent.
  claim if succeeds {
    last storage.load returned found
      and if found is some(saved) {
        every sound: Name {
          result.known.last_ended.get(sound)
            == if saved.known.playing?.sound == sound and not result.player.is_running() {
              result.clock.steady
            } else {
              saved.known.last_ended.get(sound)
            }
        }
      }
  }

  // A play that was cut off, or was about to start, isn't taken up again.
  claim if succeeds { result.cued() is none }

  // One that can still be heard stays on record, so that its rest runs from its real end.
  claim if succeeds and result.player.is_running() {
    last storage.load returned some(saved) and result.known.playing == saved.known.playing
  }

  saved = storage.load(setup.file)
    else Saved { clock: Reading { steady: 0s, uptime: uptime() }, known: State.new() }

  clock = saved.clock.advanced_to(uptime())
  var rng = random.new(Random.below(Int.max_value()))
  turns = Turns.new(clock.steady, setup.field.gap, edit rng)
  board = Switchboard.listen(setup.socket)
  player = Player.new(setup.player, setup.lock_file)
  if player.is_running() and saved.known.playing is none {
    fail error.other("{setup.lock_file.display()} is locked by a player that isn't on record")
  }

  var daemon = Daemon {
    setup,
    known: saved.known,
    clock,
    turns,
    rng,
    board,
    player,
    deadline: clock.steady + (saved.known.playing?.length else 0s) + overrun,
  }

  // A play that a crash interrupted may have been heard until just now.
  if not daemon.player.is_running() { daemon.end_play(outcomes.lost_in_crash) }
  daemon
}

fn Daemon.round(edit self) {
  claim is_lifted_only_as_asked(old @known, @known)

  // A change is only acknowledged once it has been enforced, and then saved.
  claim before Switchboard.reply(_, to, reply) {
    reply is :error(_)
      or is_asking_question(to)
      or (was_enforced(reply) and after Daemon.carry_out returned _ { Daemon.save returned _ })
  }

  // The player only starts once every waiting request has been read, and with no save since.
  claim before Player.start {
    last Switchboard.wait returned true and Daemon.save never called
  }

  // Whatever else has held the daemon up, that reading is at most 0.5 s old.
  claim before Player.start {
    last Daemon.read_socket returned some(heard)
      and last Daemon.now returned now
      and now.steady <= heard + 500ms
  }

  // Nor does it start unless the socket's path has just been found to lead here.
  claim before Player.start { last Switchboard.is_reachable returned true }

  // These are one round's share of what `run` claims.
  claim @turns.due >= old @turns.due
  claim is_a_gap_after_each_choice(@turns.due, @setup.field.gap)
  claim if @cued() is some(play) {
    (Player.start never called and (old self).cued() == play and @deadline == old @deadline)
      or (has_chosen_since_last_start() and may_start_until(play, @deadline))
  }

  claim before State.begin(_, _, now, _) {
    now.steady >= old @turns.due and State.begin never called
  }

  claim if @cued() is some(play) and not @is_disk_failing {
    was_saved(play) or ((old self).cued() == play and not old @is_disk_failing)
  }

  claim before Player.start(_, play) {
    Player.start never called
      and (old self).cued() == play
      and not old @is_disk_failing
      and last Daemon.now returned now
      and now.steady < old @deadline
  }

  all_heard = @read_socket()
  if tasks.is_canceled() { return }
  @has_socket = @board.is_reachable()
  if not @has_socket { return }
  @player.keep_alive()

  // Requests come first, so that a hold that has arrived wins over a play that's due. The player
  // starts before anything is saved, since another hold could arrive during a save.
  owed = @hear_requests()
  @supervise()
  if all_heard is some(heard) { @start_player(heard) }
  @acknowledge(owed)
  @player.log_output()
  @take_turn()
  @save_if_needed()
}

// Waits until there's something to do. Returns the time, unless a request may still be unread.
fn Daemon.read_socket(edit self) -> Instant? {
  idle_time = min(idle_tick, min(@turns.due, @next_save()) - @now().steady)
  if @board.wait(if @known.playing is none { idle_time } else { tick }) {
    @now().steady
  } else {
    none
  }
}

// Unlike Clock.monotonic, this counts the time that the machine spends asleep.
fn uptime() -> Duration {
  Duration.from_ms(Process.read_clock(:since_boot) / 1_000_000)
}

fn Daemon.now(edit self) -> Now {
  // Every clock is read afresh.
  claim last uptime returned up
    and up >= 0s
    and @clock == (old @clock).advanced_to(up)
    and result.steady == @clock.steady
  claim last Clock.now returned wall and result.wall == wall
  claim result.local == @setup.local.to_local(result.wall).time

  @clock = @clock.advanced_to(uptime())
  wall = Clock.now()
  Now { steady: @clock.steady, wall, local: @setup.local.to_local(wall).time }
}
