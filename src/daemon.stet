// The event loop, which owns the state and the player.
import cli
import json
import random { Rng }
import system
import tasks
import unix
import zone { Zone }
import ./airfield { Airfield }
import ./history { Ending }
import ./player { Player }
import ./requests { Refused, Reply, Request }
import ./state { State }
import ./steady { Instant, Now, Reading }
import ./switchboard { Switchboard }
import ./turns { Turns }

// How often a play is looked at, to see whether it has ended or a daily quiet period has begun.
const tick = 100ms

// How long a player may run past its sound's length.
const overrun = 1s

pub data Setup { socket: Path, field: Airfield, local: Zone, player: cli.Setting }

type Daemon {
  setup: Setup,
  known: State,
  clock: Reading,
  turns: Turns,
  rng: Rng,
  board: Switchboard,
  player: Player,
  // When the running player has to be stopped.
  deadline: Instant = 0s,
}

// Serves until the task is canceled.
pub fn run(setup: Setup) {
  var rng = random.new(Random.below(Int.max_value()))
  clock = Reading { steady: 0s, uptime: uptime() }
  turns = Turns.new(clock.steady, setup.field.gap, edit rng)
  var daemon = Daemon {
    setup,
    known: State.new(),
    clock,
    turns,
    rng,
    board: Switchboard.listen(setup.socket),
    player: Player.new(setup.player),
  }

  Log.line("listening")
  while not tasks.is_canceled() { daemon.round() }
  daemon.stop_play(:stopped)
}

fn Daemon.round(edit self) {
  time = if @known.playing is none { @turns.due - @now().steady } else { tick }
  @board.wait(time)
  if tasks.is_canceled() { return }

  // Requests come first, so that a hold that has arrived wins over a play that's due.
  @answer_requests()
  _ = @supervise()
  @take_turn()
  @start_player()
}

// Unlike Clock.monotonic, this counts the time that the machine spends asleep.
fn uptime() -> Duration {
  Duration.from_ms(Process.read_clock(:since_boot) / 1_000_000)
}

fn Daemon.now(edit self) -> Now {
  @clock = @clock.advanced_to(uptime())
  wall = Clock.now()
  Now { steady: @clock.steady, wall, local: @setup.local.to_local(wall).time }
}

fn Daemon.answer_requests(edit self) {
  while @board.next() is some((caller, request)) {
    reply = @carry_out(request)
    @board.reply(caller, reply)
  }
}

fn Daemon.carry_out(edit self, request: Request) -> Reply {
  now = @now()
  @known.forget_old_plays(@setup.field, now.steady)
  answer = requests.apply(request, edit @known, @setup.field, @setup.local, now) catch Refused(e) {
    return :error(e.reason)
  }

  if not request.is_change() { return :ok(answer) }
  is_in_order = @supervise()
  Log.line("told {json.encode(request)}")
  if is_in_order {
    :ok(answer)
  } else {
    :error("noted, but the player won't stop, and may still be heard")
  }
}

// Ends the play if it's over, or mustn't go on. Returns false if its player wouldn't stop.
fn Daemon.supervise(edit self) -> Bool {
  play = @known.playing else return true
  now = @now()
  if @player.collect() is some(ending) {
    @end_play(ending)
    return true
  }

  if @known.objection(play, @setup.field, now) is some(objection) {
    @stop_play(:stopped)
    match objection {
      :held => Log.line("play {play.number}: a hold has begun")
      :unsafe_for(flock) => Log.line("play {play.number}: it isn't safe with {flock} there")
    }
  } else if @player.is_running() and now.steady >= @deadline {
    @stop_play(:finished)
  } else {
    return true
  }

  not @player.is_running()
}

// A play whose player won't stop stays on, so no other begins, and the next round tries again.
fn Daemon.stop_play(edit self, ending: Ending) {
  if not @player.is_running() { return @end_play(:withdrawn) }
  if @player.stop() { @end_play(ending) } else { Log.line("the player won't stop") }
}

fn Daemon.end_play(edit self, ending: Ending) {
  number = @known.playing?.number else return
  now = @now()
  @known.end(ending, now.steady)
  Log.line("play {number}: {system.unquoted_line(ending.label)}")
}

fn Daemon.take_turn(edit self) {
  now = @now()
  if not @turns.arrives(now.steady, @setup.field.gap, edit @rng) { return }
  @known.forget_old_plays(@setup.field, now.steady)
  play = @known.begin(@setup.field, now, edit @rng) catch skip {
    if @known.flocks.any((_, flock) => flock.is_fresh(@setup.field, now.wall)) {
      Log.line("skipped a turn: {system.unquoted_line(skip.reason)}")
    }

    return
  }

  Log.line("play {play.number}: {play.sound} on {play.speaker}")
}

fn Daemon.start_player(edit self) {
  play = @known.playing else return
  now = @now()
  if @player.is_running() or @known.objection(play, @setup.field, now) is not none { return }
  @deadline = now.steady + play.length + overrun
  if not @player.start(play) { @end_play(:failed) }
}
