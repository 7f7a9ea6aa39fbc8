// The event loop, which owns the state and the player.
import cli
import cores
import error
import file_details
import io
import random { Rng }
import system
import tasks
import unix
import zone { Zone }
import ./airfield { Airfield }
import ./flocks
import ./history { Ending, Target }
import ./names { Name }
import ./player { Player }
import ./requests { Refused, Reply, Request }
import ./state { State }
import ./steady { Instant, Now, Reading }
import ./storage { Saved }
import ./switchboard { Caller, Switchboard }
import ./turns { Turns }
import ./watchdog { Report }

// How often a play is looked at, to see whether it has ended or a daily quiet period has begun.
const tick = 100ms

// How often the socket's path is looked at between plays.
const idle_tick = 1s

// How long a player may run past its sound's length.
const overrun = 1s

// A save that takes longer than this silences the player, since no hold can be heard meanwhile.
const slow_save = 500ms

// If the socket was read longer ago than this, a hold may be waiting there, so it's read again
// before a player starts.
const stale_reading = 500ms

const save_retry = 5s

// A reboot loses the time since the latest save, so the clock is saved this often between plays.
const clock_save = 1m

pub data Setup {
  socket: Path,
  folder: Path,
  file: Path,
  lock_file: Path,
  field: Airfield,
  local: Zone,
  player: cli.Setting,
}

type Daemon {
  setup: Setup,
  known: State,
  clock: Reading,
  turns: Turns,
  rng: Rng,
  board: Switchboard,
  player: Player,
  // When the play has to end, or to be given up if its player hasn't started.
  deadline: Instant = 0s,
  last_play_ended: Instant = 0s,
  is_saved: Bool = false,
  // When the latest save ended, and whether it failed.
  last_save: Instant = 0s,
  is_disk_failing: Bool = false,
  has_socket: Bool = true,
}
  // No player runs unwatched.
  claim if @player.is_running() { @known.playing is not none }
  claim every method { identical(@setup.field, old @setup.field) }
  // Only a request changes the holds or the flocks.
  claim every method except [round, hear_requests, carry_out] {
    identical(@known.holds, old @known.holds) and identical(@known.flocks, old @known.flocks)
  }

  // Only a turn sets the next turn, cues a play, or gives one more time to start.
  claim every method except [round, take_turn] { @turns.due == old @turns.due }
  claim every method except [round, take_turn] {
    if @cued() is some(play) { (old self).cued() == play and @deadline == old @deadline }
  }

// The play that has been chosen, if its player has yet to start.
spec fn Daemon.cued(self) -> state.Playing? {
  if @player.is_running() { none } else { @known.playing }
}

// Whether the player has ended, or else may be heard at the time that was last read.
spec fn Daemon.is_in_order(self) -> Bool {
  not @player.is_running()
    or (last Daemon.now returned now
      and @known.playing is some(play)
      and not @known.holds.is_held(@setup.field.quiet, now)
      and flocks.is_safe(@known.flocks, @setup.field.runway, play.at))
}

pub type Exit = canceled | lost_socket

// Serves until the task is canceled, or no hold can reach the daemon any more.
pub fn run(setup: Setup) -> Exit {
  // Each start of the player has a turn of its own.
  claim before Player.start { has_chosen_since_last_start() }

  // It's for a play that has just been chosen, so one that couldn't start then never does.
  claim before Player.start(_, play) {
    last Daemon.now returned now and may_start_until(play, now.steady)
  }

  // A play is saved before it's heard, so that a crash can't rob its sound of a rest.
  claim before Player.start(_, play) { was_saved(play) }

  // There's no burst: no two plays are chosen closer together than the least gap.
  claim before State.begin(_, _, now, _) { is_a_gap_after_each_choice(now.steady, setup.field.gap) }

  claim never uses State.begin except [Daemon.take_turn]
  claim never uses State.end except [Daemon.end_play]
  claim never uses Player.start except [Daemon.start_player]
  claim never uses Exec.spawn except [Player.start]
  claim never uses Switchboard.reply except [Daemon.round]

  folder =
    file_details.metadata(setup.folder, follow: true) else fail io.error(setup.folder, :missing)
  var daemon = Daemon.start_up(setup)
  daemon.save()
  Log.line("listening")
  while daemon.has_socket and not tasks.is_canceled() {
    invariant daemon.setup.field.gap == setup.field.gap
    invariant if daemon.cued() is some(play) {
      has_chosen_since_last_start() and may_start_until(play, daemon.deadline)
    }

    invariant if daemon.cued() is some(play) { daemon.is_disk_failing or was_saved(play) }
    invariant is_a_gap_after_each_choice(daemon.turns.due, setup.field.gap)

    daemon.round()
  }

  if tasks.is_canceled() { daemon.player.forbear() }
  _ = daemon.stop_play(:stopped)
  if not daemon.has_socket {
    Log.line("{setup.socket.display()} no longer leads to this daemon, so no hold can reach it")
  }

  // If the socket and the state's folder have both been replaced, they're another daemon's.
  as_cleanup(() => {
    if daemon.board.is_reachable() or is_still_at(setup.folder, folder) { daemon.save() }
  })

  if daemon.has_socket { :canceled } else { :lost_socket }
}

fn is_still_at(path: Path, folder: unix.Metadata) -> Bool {
  file_details.metadata(path, follow: true) is some(found) and found.is_same_file(folder)
}

spec fn has_chosen_since_last_start() -> Bool {
  after Player.start returned _ { State.begin returned _ }
}

// Whether this play was chosen, and at most 5 s before that time.
spec fn may_start_until(play: state.Playing, time: Instant) -> Bool {
  any State.begin(_, _, turn, _) returned chosen { chosen == play and time <= turn.steady + 5s }
}

spec fn was_saved(play: state.Playing) -> Bool {
  any storage.save(_, saved) returned _ { saved.known.playing == play }
}

spec fn is_a_gap_after_each_choice(time: Instant, gap: airfield.Gap) -> Bool {
  every State.begin(_, _, turn, _) returned _ { time >= turn.steady + gap.min }
}

// Whether a client has asked for each hold that was lifted, and each flock that left its place.
spec fn is_lifted_only_as_asked(was: State, now: State) -> Bool {
  (every callsign: Name {
    not was.holds.movements.has(callsign)
      or now.holds.movements.has(callsign)
      or was_asked(:clear(callsign))
  })
    and (now.holds.quiet_until >= was.holds.quiet_until or was_asked(:resume))
    and (every name: Name {
      now.flocks.get(name) == was.flocks.get(name)
        or was_asked(request_behind(name, now))
        or was_asked(full_request_behind(name, now))
    })
}

// The request that would leave this flock as it is.
spec fn request_behind(name: Name, known: State) -> Request {
  if known.flocks.get(name) is some(flock) { :sighting(name, flock.at) } else { :gone(name) }
}

// The same, with its species.
spec fn full_request_behind(name: Name, known: State) -> Request {
  flock = known.flocks.get(name) else return :gone(name)
  :sighting_of(name, flock.at, flock.species)
}

spec fn was_asked(request: Request) -> Bool {
  any Switchboard.next returned some(call) { call.1 == request }
}

spec fn is_asking_question(caller: Caller) -> Bool {
  last Switchboard.next returned some(call) and call.0 == caller and call.1 is :status | :report
}

spec fn was_enforced(reply: Reply) -> Bool {
  any Daemon.enforce returned enforced { enforced == reply }
}

fn Daemon.start_up(setup: Setup) -> Daemon {
  // A restart lifts no hold, and moves no flock.
  claim if succeeds {
    last storage.load returned found
      and if found is some(saved) {
        identical(result.known.holds, saved.known.holds)
          and identical(result.known.flocks, saved.known.flocks)
      }
  }

  // It keeps each sound's recorded end, and the sound that was playing ends now if it's silent.
  claim if succeeds {
    last storage.load returned found
      and if found is some(saved) {
        every sound: Name {
          result.known.last_ended.get(sound)
            == if saved.known.playing?.sound == sound and not result.player.is_running() {
              result.clock.steady
            } else {
              saved.known.last_ended.get(sound)
            }
        }
      }
  }

  // A play that was cut off, or was about to start, isn't taken up again.
  claim if succeeds { result.cued() is none }

  // One that can still be heard stays on record, so that its rest runs from its real end.
  claim if succeeds and result.player.is_running() {
    last storage.load returned some(saved) and result.known.playing == saved.known.playing
  }

  saved = storage.load(setup.file)
    else Saved { clock: Reading { steady: 0s, uptime: uptime() }, known: State.new() }

  clock = saved.clock.advanced_to(uptime())
  var rng = random.new(Random.below(Int.max_value()))
  turns = Turns.new(clock.steady, setup.field.gap, edit rng)
  board = Switchboard.listen(setup.socket)
  player = Player.new(setup.player, setup.lock_file)
  if player.is_running() and saved.known.playing is none {
    fail error.other("{setup.lock_file.display()} is locked by a player that isn't on record")
  }

  var daemon = Daemon {
    setup,
    known: saved.known,
    clock,
    turns,
    rng,
    board,
    player,
    deadline: clock.steady + (saved.known.playing?.length else 0s) + overrun,
  }

  // A play that a crash interrupted may have been heard until just now.
  if not daemon.player.is_running() { daemon.end_play(:stopped) }
  daemon
}

fn Daemon.round(edit self) {
  claim is_lifted_only_as_asked(old @known, @known)

  // A change is only acknowledged once it has been enforced, and then saved.
  claim before Switchboard.reply(_, to, reply) {
    reply is :error(_)
      or is_asking_question(to)
      or (was_enforced(reply) and after Daemon.carry_out returned _ { Daemon.save returned _ })
  }

  // The player only starts once every waiting request has been read, and with no save since.
  claim before Player.start {
    last Switchboard.wait returned true and Daemon.save never called
  }

  // Whatever else has held the daemon up, that reading is at most 0.5 s old.
  claim before Player.start {
    last Daemon.read_socket returned some(heard)
      and last Daemon.now returned now
      and now.steady <= heard + 500ms
  }

  // Nor does it start unless the socket's path has just been found to lead here.
  claim before Player.start { last Switchboard.is_reachable returned true }

  // These are one round's share of what `run` claims.
  claim @turns.due >= old @turns.due
  claim is_a_gap_after_each_choice(@turns.due, @setup.field.gap)
  claim if @cued() is some(play) {
    (Player.start never called and (old self).cued() == play and @deadline == old @deadline)
      or (has_chosen_since_last_start() and may_start_until(play, @deadline))
  }

  claim before State.begin(_, _, now, _) {
    now.steady >= old @turns.due and State.begin never called
  }

  claim if @cued() is some(play) and not @is_disk_failing {
    was_saved(play) or ((old self).cued() == play and not old @is_disk_failing)
  }

  claim before Player.start(_, play) {
    Player.start never called
      and (old self).cued() == play
      and not old @is_disk_failing
      and last Daemon.now returned now
      and now.steady < old @deadline
  }

  all_heard = @read_socket()
  if tasks.is_canceled() { return }
  @has_socket = @board.is_reachable()
  if not @has_socket { return }
  @player.keep_alive()

  // Requests come first, so that a hold that has arrived wins over a play that's due. The player
  // starts before anything is saved, since another hold could arrive during a save.
  owed = @hear_requests()
  _ = @supervise()
  if all_heard is some(heard) { @start_player(heard) }
  @acknowledge(owed)
  @player.log_output()
  @take_turn()
  @save_if_needed()
}

// Waits until there's something to do. Returns the time, unless a request may still be unread.
fn Daemon.read_socket(edit self) -> Instant? {
  idle_time = min(idle_tick, min(@turns.due, @next_save()) - @now().steady)
  if @board.wait(if @known.playing is none { idle_time } else { tick }) {
    @now().steady
  } else {
    none
  }
}

// Unlike Clock.monotonic, this counts the time that the machine spends asleep.
fn uptime() -> Duration {
  Duration.from_ms(Process.read_clock(:since_boot) / 1_000_000)
}

fn Daemon.now(edit self) -> Now {
  // Every clock is read afresh.
  claim last uptime returned up
    and up >= 0s
    and @clock == (old @clock).advanced_to(up)
    and result.steady == @clock.steady
  claim last Clock.now returned wall and result.wall == wall
  claim result.local == @setup.local.to_local(result.wall).time

  @clock = @clock.advanced_to(uptime())
  wall = Clock.now()
  Now { steady: @clock.steady, wall, local: @setup.local.to_local(wall).time }
}

fn Daemon.next_save(self) -> Instant {
  if @is_disk_failing { return @last_save + save_retry }
  if not @is_saved { return @clock.steady }
  if @known.playing is none { @last_save + clock_save } else { forever }
}

fn Daemon.save_if_needed(edit self) {
  claim if @cued() is some(play) and not @is_disk_failing {
    was_saved(play) or (old @is_saved and not old @is_disk_failing)
  }

  if @now().steady < @next_save() { return }
  @save() catch e { Log.line("can't save, so nothing will start: {e}") }
}

fn Daemon.save(edit self) {
  claim if succeeds {
    any storage.save(_, saved) returned _ { identical(saved.known, old @known) }
  }

  claim @is_disk_failing == fails
  claim if succeeds and @cued() is some(play) { was_saved(play) }

  _ = @now()
  (file, saved) = (copy @setup.file, Saved { clock: @clock, known: @known })
  (_, failure) = tasks.race(
    () => @silence_after(slow_save),
    () => {
      // Otherwise only the syncs let the other side run, and a disk may hang at any call.
      cores.without_blocking(() => storage.save(file, saved)) catch e { return some(e) }
      none
    },
  )

  @last_save = @now().steady
  @is_disk_failing = failure is not none
  if failure is some(e) { fail e }

  // If the play was silenced meanwhile, the file doesn't have its end yet.
  @is_saved = @known.playing == saved.known.playing
}

// Only returns when it's canceled.
fn Daemon.silence_after(edit self, time: Duration) {
  if tasks.sleep(time) is :woke and @player.is_running() {
    Log.line("the disk is slow, so the play has to stop")
    _ = @stop_play(:stopped)
  }

  _ = tasks.sleep(forever)
}

// Carries out the requests that have come, and returns the replies that have to wait for a save.
fn Daemon.hear_requests(edit self) -> List<(Caller, Reply)> {
  claim before Switchboard.reply(_, to, reply) { reply is :error(_) or is_asking_question(to) }
  claim every each in result { was_enforced(each.1) }
  claim is_lifted_only_as_asked(old @known, @known)

  var owed = List<(Caller, Reply)>()
  while @board.next() is some((caller, request)) {
    invariant every each in owed { was_enforced(each.1) }
    invariant is_lifted_only_as_asked(old @known, @known)

    // A daemon that's working through a crowd's requests isn't stuck.
    @player.keep_alive()
    answer = @carry_out(request) catch Refused(e) {
      @board.reply(caller, :error(e.reason))
      continue
    }

    if request.is_change() {
      owed.push((caller, @enforce(request, answer)))
    } else {
      @board.reply(caller, :ok(answer))
    }
  }

  owed
}

// Changes that arrive together share one save.
fn Daemon.acknowledge(edit self, take owed: List<(Caller, Reply)>) {
  claim if @cued() is some(play) and not @is_disk_failing {
    was_saved(play) or not old @is_disk_failing
  }

  if owed.is_empty() { return }
  @save() catch e {
    for edit each in owed {
      if each.1 is :ok(_) {
        each.1 = :error("noted, but a restart would forget it, since saving failed: {e}")
      }
    }
  }

  for (caller, reply) in owed { @board.reply(caller, reply) }
}

fn Daemon.carry_out(edit self, request: Request) -> Text {
  // These are one request's share of is_lifted_only_as_asked.
  claim every callsign: Name {
    if (old @known).holds.movements.has(callsign) {
      @known.holds.movements.has(callsign) or request == :clear(callsign)
    }
  }

  claim @known.holds.quiet_until >= old @known.holds.quiet_until or request is :resume
  claim every name: Name {
    @known.flocks.get(name) == (old @known).flocks.get(name)
      or request == request_behind(name, @known)
      or request == full_request_behind(name, @known)
  }

  // A hold or a sighting goes into the daemon's own state, and a quiet period runs from the
  // present.
  claim last Daemon.now returned now and match request {
    :movement(callsign) => @known.holds.movements.has(callsign)
    :quiet(length) => fails or @known.holds.quiet_until >= now.steady + length
    :sighting(flock, at) => @known.flocks.get(flock)?.at == at
    :sighting_of(flock, at, species) =>
      @known.flocks.get(flock)?.at == at and @known.flocks.get(flock)?.species == species
    else => true
  }

  now = @now()
  @known.forget_old_plays(@setup.field, now.steady)
  requests.apply(request, edit @known, @setup.field, @setup.local, now)
}

// Acts on a change at once, without waiting for the disk.
fn Daemon.enforce(edit self, change: Request, answer: Str) -> Reply {
  // No change is acknowledged while the player sounds in a hold, or with a flock in its way.
  claim if result is :ok(_) { @is_in_order() } else { Player.stop returned none or has_killed() }

  // Nor is a hold that had to kill it.
  claim if result is :ok(_) and change is :movement(_) | :quiet(_) {
    not (State.objection returned some(_) and has_killed())
  }

  @is_saved = false
  outcome = @supervise()
  Log.line("told {system.unquoted_line(change.words())}")
  match outcome {
    :in_order => :ok(answer)
    :wont_stop => :error("noted, but the player won't stop, and may still be heard")
    // A daily quiet period has just begun, which is no fault of this change's.
    :killed(_, :held) if change is not :movement(_) | :quiet(_) => :ok(answer)
    :killed(speaker, _) => :error("noted, but {kill_warning(speaker)}")
  }
}

spec fn has_killed() -> Bool {
  any Player.stop returned some(report) { report.was_killed }
}

fn kill_warning(speaker: Name) -> Text {
  "a process of the play was killed, so speaker {speaker} may still be on"
}

// `killed` is only for a play that has just been objected to.
type Supervision = in_order | wont_stop | killed(Name, state.Objection)

// Ends the play if it's over, or mustn't go on.
fn Daemon.supervise(edit self) -> Supervision {
  claim if result is :wont_stop { Player.stop returned none } else { @is_in_order() }
  claim if result is not :wont_stop and State.objection returned some(_) {
    not @player.is_running()
  }

  claim (result is :killed(_, _)) == (State.objection returned some(_) and has_killed())

  play = @known.playing else return :in_order
  now = @now()
  if @player.collect() is some(report) {
    @end_reported_play(report)
    return :in_order
  }

  if @known.objection(play, @setup.field, now) is some(objection) {
    is_retry = @player.is_stray
    was_killed = @stop_play(:stopped)
    if not is_retry { log_objection(play, objection) }
    if was_killed { return :killed(play.speaker, objection) }
  } else if now.steady >= @deadline {
    _ = @stop_play(:finished)
  } else {
    return :in_order
  }

  if @player.is_running() { :wont_stop } else { :in_order }
}

fn log_objection(play: state.Playing, objection: state.Objection) {
  match objection {
    :held => Log.line("play {play.number}: a hold has begun")
    :unsafe_for(flock) => Log.line("play {play.number}: it isn't safe with {flock} there")
  }
}

// Returns whether it ended with a kill. A play whose player won't stop stays on, so no other
// begins, and the next round tries again.
fn Daemon.stop_play(edit self, ending: Ending) -> Bool {
  claim result == has_killed()
  claim if @player.is_running() {
    Player.stop returned none and not result
  } else {
    @known.playing is none
  }

  if not @player.is_running() {
    @end_play(:withdrawn)
    return false
  }

  var report = @player.stop() else return false

  // A player that failed hasn't finished, just because it left something running until the end.
  if not (ending is :finished and report.ending is :failed) { report.ending = ending }
  @end_reported_play(report)
  report.was_killed
}

fn Daemon.end_reported_play(edit self, report: Report) {
  proved require not @player.is_running()
  claim not @player.is_running() and @known.playing is none

  if report.was_killed and @known.playing is some(play) {
    Log.line("play {play.number}: {system.unquoted_line(kill_warning(play.speaker))}")
  }

  @end_play(report.ending)
}

fn Daemon.end_play(edit self, ending: Ending) {
  // A rest runs from a time when the player had already ended.
  proved require not @player.is_running()
  claim before State.end(_, _, ended) { last Daemon.now returned now and ended == now.steady }

  number = @known.playing?.number else return
  now = @now()
  @known.end(ending, now.steady)
  @last_play_ended = now.steady
  @is_saved = false
  Log.line("play {number}: {system.unquoted_line(ending.label)}")
}

fn Daemon.take_turn(edit self) {
  claim @turns.due >= old @turns.due
  claim is_a_gap_after_each_choice(@turns.due, @setup.field.gap)
  claim if @cued() is some(play) {
    ((old self).cued() == play and @deadline == old @deadline) or may_start_until(play, @deadline)
  }

  claim @cued() == (old self).cued() or not @is_saved

  // A play is only chosen at a turn, and from the present time and state.
  claim before State.begin(known, field, now, _) {
    last Daemon.now returned present
      and now == present
      and last Turns.arrives(_, at, gap, _) returned true
      and at == now.steady
      and gap == field.gap
      and identical(field, old @setup.field)
      and identical(known.holds, old @known.holds)
      and identical(known.flocks, old @known.flocks)
      and identical(known.last_ended, old @known.last_ended)
      and known.playing == old @known.playing
  }

  // It doesn't wait, which would leave them out of date.
  claim never uses tasks
  claim never uses files

  // A turn that came during a play is lost, even if the daemon was stuck and notices it only now.
  came_during_play = @turns.due < @last_play_ended
  now = @now()
  if not @turns.arrives(now.steady, @setup.field.gap, edit @rng) { return }
  if came_during_play or @is_disk_failing { return }
  @known.forget_old_plays(@setup.field, now.steady)
  play = @known.begin(@setup.field, now, edit @rng) catch skip {
    if @known.flocks.any((_, flock) => flock.is_fresh(@setup.field, now.wall)) {
      Log.line("skipped a turn: {system.unquoted_line(skip.reason)}")
    }

    return
  }

  @is_saved = false
  @deadline = now.steady + turns.max_lateness
  Target { flock, species } = @known.history.plays.last()?.target else panic("it's on record")
  Log.line("play {play.number}: {play.sound} on {play.speaker} for {flock} ({species})")
}

// Starts the play that an earlier round chose, if it could be saved.
fn Daemon.start_player(edit self, socket_read: Instant) {
  claim if @cued() is not none { Player.start never called }

  claim before Player.start(_, play) {
    (old self).cued() == play
      and Player.start never called
      and last Daemon.now returned now
      and now.steady < old @deadline
  }

  // The play is checked once more, against the present time and state.
  claim before Player.start(_, started) {
    last State.objection(known, checked, field, now) returned none
      and checked == started
      and identical(known, old @known)
      and identical(field, old @setup.field)
      and last Daemon.now returned present
      and now == present
  }

  // It doesn't wait, which would leave them out of date.
  claim never uses tasks except [Player.start]
  claim never uses files except [Player.start]

  play = @known.playing else return
  now = @now()
  if now.steady > socket_read + stale_reading { return }
  is_cued = not @is_disk_failing and now.steady < @deadline and not @player.is_running()
  if not is_cued or @known.objection(play, @setup.field, now) is not none { return }
  @deadline = now.steady + play.length + overrun
  if not @player.start(play) { @end_play(:failed) }
}
