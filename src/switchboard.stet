// The daemon's end of the socket. It gathers each client's request without waiting for any client.
import conns { Conns }
import json
import net
import tasks
import ./peers
import ./requests { Reply, Request }

const limits = conns.Limits {
  max_unsent_bytes: 0,
  max_connections: 256,
  idle_timeout: 5s,
  write_timeout: 5s,
}

// When there's no room for another client, each has just this long to send its request, and as long
// again to take its reply. The next one may have a hold.
const patience_when_full = 50ms

const max_request_bytes = 1 << 16

pub type Caller = distinct Int

pub type Switchboard {
  listener: net.Conn,
  clients: Conns<Caller>,
  // What has come so far from each client whose request isn't complete.
  partial: Map<Caller, List<u8>> = Map(),
  // When each client connected, or was replied to. One that's owed a reply isn't here.
  awaited_since: Map<Caller, MonotonicTime> = Map(),
  // When `wait` last returned. A client isn't blamed for the time that the daemon has taken since.
  last_checked: MonotonicTime,
  connected: Int = 0,
  accepted: Int = 0,
}

pub fn Switchboard.listen(socket: Path) -> Switchboard {
  Switchboard {
    listener: net.listen_at(socket),
    clients: Conns<Caller>.new(limits),
    last_checked: Clock.monotonic(),
  }
}

// Sends the replies that are waiting, and returns when a client does something or the time is up.
pub fn Switchboard.wait(edit self, time: Duration) {
  longest = if @is_full() { min(time, patience_when_full) } else { time }
  tasks.limit_waits(longest, () => @clients.wait_and_accept([@listener.id()]))
  @last_checked = Clock.monotonic()
}

// The next request that `wait` completed. Its caller is owed a reply.
pub fn Switchboard.next(edit self) -> (Caller, Request)? {
  while @clients.next() is some(event) {
    match take event {
      :accepted(connection, _) => @accept(connection)
      :data(caller, bytes) => if @receive(caller, bytes) is some(request) {
        _ = @awaited_since.swap_remove(caller)
        return (caller, request)
      }
      :read_closed(caller) => if @partial.has(caller) {
        @reply(caller, :error("a request has to end with a newline"))
      }
      :closed(caller, _) => {
        @forget(caller)
        @connected -= 1
      }
      :writable(_) => {}
    }
  }

  if @is_full() { @drop_stalled() }
  none
}

// A client that has gone doesn't get its reply, but what it asked for stays done.
pub fn Switchboard.reply(edit self, caller: Caller, reply: Reply) {
  _ = @partial.swap_remove(caller)
  _ = @clients.send(caller, "{json.encode(reply)}\n")
  @clients.close(caller)
  if @clients.has(caller) { @awaited_since[caller] = Clock.monotonic() }
}

fn Switchboard.accept(edit self, take connection: net.Conn) {
  if not peers.is_same_user(connection) { return }
  @accepted += 1
  caller = Caller(@accepted)
  if not @clients.add(caller, connection) { return }
  @connected += 1
  @partial[caller] = []
  @awaited_since[caller] = Clock.monotonic()
}

fn Switchboard.is_full(self) -> Bool { @connected >= limits.max_connections }

fn Switchboard.drop_stalled(edit self) {
  for caller, since in copy @awaited_since {
    if @last_checked - since < patience_when_full { continue }
    @forget(caller)
    @clients.abort(caller)
  }
}

fn Switchboard.forget(edit self, caller: Caller) {
  _ = @partial.swap_remove(caller)
  _ = @awaited_since.swap_remove(caller)
}

fn Switchboard.receive(edit self, caller: Caller, bytes: [u8]) -> Request? {
  var received = try @partial.swap_remove(caller)
  received.extend(bytes)
  (line, rest) = received.cut('\n')
  if line.size > max_request_bytes {
    @reply(caller, :error("the request is too long"))
    return none
  }

  if rest is none {
    @partial[caller] = received
    return none
  }

  json.decode_strict<Request>(line) catch e {
    @reply(caller, :error("that isn't a request: {e}"))
    return none
  }
}
