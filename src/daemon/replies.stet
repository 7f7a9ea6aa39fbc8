// Carrying out requests. A change is enforced and then saved before it gets its reply.
part of daemon

// Whether a client has asked for each hold that was lifted, and each flock that left its place.
spec fn is_lifted_only_as_asked(was: State, now: State) -> Bool {
  (every callsign: Name {
    not was.holds.movements.has(callsign)
      or now.holds.movements.has(callsign)
      or was_asked(:clear(callsign))
  })
    and (now.holds.quiet_until >= was.holds.quiet_until or was_asked(:resume))
    and (every name: Name {
      now.flocks.get(name) == was.flocks.get(name)
        or was_asked(request_behind(name, now))
        or was_asked(full_request_behind(name, now))
    })
}

// The request that would leave this flock as it is.
spec fn request_behind(name: Name, known: State) -> Request {
  if known.flocks.get(name) is some(flock) { :sighting(name, flock.at) } else { :gone(name) }
}

// The same, with its species.
spec fn full_request_behind(name: Name, known: State) -> Request {
  flock = known.flocks.get(name) else return :gone(name)
  :sighting_of(name, flock.at, flock.species)
}

spec fn was_asked(request: Request) -> Bool {
  any Switchboard.next returned some(call) { call.1 == request }
}

spec fn is_asking_question(caller: Caller) -> Bool {
  last Switchboard.next returned some(call) and call.0 == caller and call.1 is :status | :report
}

spec fn was_enforced(reply: Reply) -> Bool {
  any Daemon.enforce returned enforced { enforced == reply }
}

// Carries out the requests that have come, and returns the replies that have to wait for a save.
fn Daemon.hear_requests(edit self) -> List<(Caller, Reply)> {
  claim before Switchboard.reply(_, to, reply) { reply is :error(_) or is_asking_question(to) }
  claim every each in result { was_enforced(each.1) }
  claim is_lifted_only_as_asked(old @known, @known)

  var owed = List<(Caller, Reply)>()
  while @board.next() is some((caller, request)) {
    invariant every each in owed { was_enforced(each.1) }
    invariant is_lifted_only_as_asked(old @known, @known)

    // A daemon that's working through a crowd's requests isn't stuck.
    @player.keep_alive()
    answer = @carry_out(request) catch Refused(e) {
      @board.reply(caller, :error(e.reason))
      continue
    }

    if request.is_change() {
      owed.push((caller, @enforce(request, answer)))
    } else {
      @board.reply(caller, :ok(answer))
    }
  }

  owed
}

// Changes that arrive together share one save.
fn Daemon.acknowledge(edit self, take owed: List<(Caller, Reply)>) {
  claim if @cued() is some(play) and not @is_disk_failing {
    was_saved(play) or not old @is_disk_failing
  }

  if owed.is_empty() { return }
  @save() catch e {
    for edit each in owed {
      if each.1 is :ok(_) {
        each.1 = :error("noted, but a restart would forget it, since saving failed: {e}")
      }
    }
  }

  for (caller, reply) in owed { @board.reply(caller, reply) }
}

fn Daemon.carry_out(edit self, request: Request) -> Text {
  // These are one request's share of is_lifted_only_as_asked.
  claim every callsign: Name {
    if (old @known).holds.movements.has(callsign) {
      @known.holds.movements.has(callsign) or request == :clear(callsign)
    }
  }

  claim @known.holds.quiet_until >= old @known.holds.quiet_until or request is :resume
  claim every name: Name {
    @known.flocks.get(name) == (old @known).flocks.get(name)
      or request == request_behind(name, @known)
      or request == full_request_behind(name, @known)
  }

  // A hold or a sighting goes into the daemon's own state, and a quiet period runs from the
  // present.
  claim last Daemon.now returned now and match request {
    :movement(callsign) => @known.holds.movements.has(callsign)
    :quiet(length) => fails or @known.holds.quiet_until >= now.steady + length
    :sighting(flock, at) => @known.flocks.get(flock)?.at == at
    :sighting_of(flock, at, species) =>
      @known.flocks.get(flock)?.at == at and @known.flocks.get(flock)?.species == species
    else => true
  }

  now = @now()
  @known.forget_old_plays(@setup.field, now.steady)
  requests.apply(request, edit @known, @setup.field, @setup.local, now)
}

// Acts on a change at once, without waiting for the disk.
fn Daemon.enforce(edit self, change: Request, answer: Str) -> Reply {
  // No change is acknowledged while the player sounds in a hold, or with a flock in its way.
  claim if result is :ok(_) {
    @is_in_order()
  } else {
    has_failed_to_stop() or (State.objection returned some(_) and has_killed())
  }

  // Nor is a hold that had to kill it.
  claim if result is :ok(_) and change is :movement(_) | :quiet(_) {
    not (State.objection returned some(_) and has_killed())
  }

  // Nor is a change that had to kill it for a flock in its way.
  claim if result is :ok(_) {
    not (State.objection returned some(:unsafe_for(_)) and has_killed())
  }

  @is_saved = false
  warning = @supervise_after(change)
  Log.line("told {system.unquoted_line(change.words())}")
  if warning is some(text) { :error("noted, but {text}") } else { :ok(answer) }
}

// Does what `supervise` does, and returns what to warn the sender of this change about.
fn Daemon.supervise_after(edit self, change: Request) -> Text? {
  play = try @known.playing
  reason = try @check_play(play)
  outcome = @stop_play(play, reason) else return "the player won't stop, and may still be heard"

  if outcome.was_killed and answers_for(change, reason) { kill_warning(play.speaker) } else { none }
}

// Whether a change answers for a kill. A stop that only came due as it arrived, as for an overrun
// or a daily quiet period, is no fault of its own.
table answers_for(change: Request, reason: Reason) -> Bool {
  :movement(_) or :quiet(_) | :objection(:held)          => true
  _                         | :objection(:unsafe_for(_)) => true
  _                         | _                          => false
}
