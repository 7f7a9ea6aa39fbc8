// The event loop, which owns the state.
import json
import tasks
import unix
import zone { Zone }
import ./airfield { Airfield }
import ./requests { Refused, Reply, Request }
import ./state { State }
import ./steady { Now, Reading }
import ./switchboard { Switchboard }

pub data Setup { socket: Path, field: Airfield, local: Zone }

type Daemon { setup: Setup, known: State, clock: Reading, board: Switchboard }

// Serves until the task is canceled.
pub fn run(setup: Setup) {
  var daemon = Daemon {
    setup,
    known: State.new(),
    clock: Reading { steady: 0s, uptime: uptime() },
    board: Switchboard.listen(setup.socket),
  }

  Log.line("listening")
  while not tasks.is_canceled() {
    daemon.board.wait(forever)
    daemon.answer_requests()
  }
}

// Unlike Clock.monotonic, this counts the time that the machine spends asleep.
fn uptime() -> Duration {
  Duration.from_ms(Process.read_clock(:since_boot) / 1_000_000)
}

fn Daemon.now(edit self) -> Now {
  @clock = @clock.advanced_to(uptime())
  wall = Clock.now()
  Now { steady: @clock.steady, wall, local: @setup.local.to_local(wall).time }
}

fn Daemon.answer_requests(edit self) {
  while @board.next() is some((caller, request)) {
    reply = @carry_out(request)
    @board.reply(caller, reply)
  }
}

fn Daemon.carry_out(edit self, request: Request) -> Reply {
  now = @now()
  @known.forget_old_plays(@setup.field, now.steady)
  answer = requests.apply(request, edit @known, @setup.field, @setup.local, now) catch Refused(e) {
    return :error(e.reason)
  }

  if request.is_change() { Log.line("told {json.encode(request)}") }
  :ok(answer)
}
