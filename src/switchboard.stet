// The daemon's end of the socket. It gathers each client's request without waiting for any client.
import conns { Conns }
import json
import net
import tasks
import ./peers
import ./requests { Reply, Request }

// A client that stalls is dropped, so that it can't keep a hold from getting through for long.
const limits = conns.Limits {
  max_unsent_bytes: 0,
  max_connections: 256,
  idle_timeout: 5s,
  write_timeout: 5s,
}

const max_request_bytes = 1 << 16

pub type Caller = distinct Int

pub type Switchboard {
  listener: net.Conn,
  clients: Conns<Caller>,
  // What has come so far from each client whose request isn't complete.
  partial: Map<Caller, List<u8>> = Map(),
  accepted: Int = 0,
}

pub fn Switchboard.listen(socket: Path) -> Switchboard {
  Switchboard { listener: net.listen_at(socket), clients: Conns<Caller>.new(limits) }
}

// Sends the replies that are waiting, and returns when a client does something or the time is up.
pub fn Switchboard.wait(edit self, time: Duration) {
  tasks.limit_waits(time, () => @clients.wait_and_accept([@listener.id()]))
}

// The next request that `wait` completed. Its caller is owed a reply.
pub fn Switchboard.next(edit self) -> (Caller, Request)? {
  while @clients.next() is some(event) {
    match take event {
      :accepted(connection, _) => @accept(connection)
      :data(caller, bytes) => if @receive(caller, bytes) is some(request) {
        return (caller, request)
      }
      :read_closed(caller) => if @partial.has(caller) {
        @reply(caller, :error("a request has to end with a newline"))
      }
      :closed(caller, _) => _ = @partial.swap_remove(caller)
      :writable(_) => {}
    }
  }

  none
}

// A client that has gone doesn't get its reply, but what it asked for stays done.
pub fn Switchboard.reply(edit self, caller: Caller, reply: Reply) {
  _ = @partial.swap_remove(caller)
  _ = @clients.send(caller, "{json.encode(reply)}\n")
  @clients.close(caller)
}

fn Switchboard.accept(edit self, take connection: net.Conn) {
  if not peers.is_same_user(connection) { return }
  @accepted += 1
  if @clients.add(Caller(@accepted), connection) { @partial[Caller(@accepted)] = [] }
}

fn Switchboard.receive(edit self, caller: Caller, bytes: [u8]) -> Request? {
  var received = try @partial.swap_remove(caller)
  received.extend(bytes)
  (line, rest) = received.cut('\n')
  if line.size > max_request_bytes {
    @reply(caller, :error("the request is too long"))
    return none
  }

  if rest is none {
    @partial[caller] = received
    return none
  }

  json.decode_strict<Request>(line) catch e {
    @reply(caller, :error("that isn't a request: {e}"))
    return none
  }
}
