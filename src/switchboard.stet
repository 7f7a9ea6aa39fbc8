// The daemon's end of the socket. It gathers each client's request without waiting for any client.
import conns { Conns }
import file_details
import io
import json
import net
import settings
import system
import tasks
import unix
import ./peers
import ./requests { Reply, Request }

const limits = conns.Limits {
  max_unsent_bytes: 0,
  max_connections: 256,
  idle_timeout: 5s,
  write_timeout: 5s,
}

// When there's no room for another client, each has just this long to send its request, and as long
// again to take its reply. The next one may have a hold.
const patience_when_full = 50ms

const max_request_bytes = 1 << 16

pub type Caller = distinct Int

type Message = request(Request) | malformed(reason: Text)

pub type Switchboard {
  listener: net.Conn,
  // The socket's path as it was given, and in full, since the working folder may be moved.
  paths: List<Path>,
  // The file that listening made there. No other can get its inode while the listener is open.
  file: unix.Metadata,
  clients: Conns<Caller>,
  // What has come so far from each client whose request isn't complete.
  partial: Map<Caller, List<u8>> = Map(),
  complete: Deque<(Caller, Message)> = Deque(),
  // When each client connected, or was replied to. One that's owed a reply isn't here.
  awaited_since: Map<Caller, MonotonicTime> = Map(),
  connected: Int = 0,
  accepted: Int = 0,
}

pub fn Switchboard.listen(socket: Path) -> Switchboard {
  listener = net.listen_at(socket)
  file = file_details.metadata(socket, follow: true) else fail io.error(socket, :missing)
  var paths = full_paths(socket).filter(path => leads_to(path, file))
  paths.push(socket)
  Switchboard { listener, paths, file, clients: Conns<Caller>.new(limits) }
}

// What clients elsewhere may call the socket. Only PWD tells if the working folder was reached by a
// link.
fn full_paths(socket: Path) -> List<Path> {
  var paths: List<Path> = [system.any_path(io.real_path(socket))]
  if settings.path("PWD/scare.sock") is some(path) { paths.push(path) }
  paths
}

// Whether the socket's path still leads here.
pub fn Switchboard.is_reachable(self) -> Bool { @paths.all(path => leads_to(path, @file)) }

// A client can't use a path that can't be looked up.
fn leads_to(path: Path, socket: unix.Metadata) -> Bool {
  found = file_details.metadata(path, follow: true) catch _ { return false }
  found is some(file) and file.is_same_file(socket) and may_connect(file)
}

fn may_connect(socket: unix.Metadata) -> Bool { (socket.mode & 0o200) != 0 or Process.user() == 0 }

// Sends the replies that are waiting, and returns when a client does something or the time is up.
// Returns false if a request that had already been sent may still be unread.
pub fn Switchboard.wait(edit self, time: Duration) -> Bool {
  @poll(if @is_full() { min(time, patience_when_full) } else { time })

  // A poll accepts one client, and the next poll reads it. So go on until nobody is new, but not
  // forever, or a stream of clients that hang up would delay the requests that have been read.
  woke = Clock.monotonic()
  for _ in 0..limits.max_connections {
    (had_room, accepted) = (not @is_full(), @accepted)
    @poll(0s)
    if had_room and @accepted == accepted { return true }
    if @is_full() { break }
  }

  if @is_full() { @drop_stalled(woke) }
  false
}

// The next request that `wait` completed. Its caller is owed a reply.
pub fn Switchboard.next(edit self) -> (Caller, Request)? {
  while @complete.pop_front() is some((caller, message)) {
    match message {
      :request(request) => return (caller, request)
      :malformed(reason) => @reply(caller, :error(reason))
    }
  }

  none
}

fn Switchboard.poll(edit self, time: Duration) {
  tasks.limit_waits(time, () => @clients.wait_and_accept([@listener.id()]))
  while @clients.next() is some(event) {
    match take event {
      :accepted(connection, _) => @accept(connection)
      :data(caller, bytes) => if @receive(caller, bytes) is some(message) {
        @finish(caller, message)
      }
      :read_closed(caller) => if @partial.has(caller) {
        @finish(caller, :malformed("a request has to end with a newline"))
      }
      :closed(caller, _) => {
        @forget(caller)
        @connected -= 1
      }
      :writable(_) => {}
    }
  }
}

// A client that has gone doesn't get its reply, but what it asked for stays done.
pub fn Switchboard.reply(edit self, caller: Caller, reply: Reply) {
  _ = @clients.send(caller, "{json.encode(reply)}\n")
  @clients.close(caller)
  if @clients.has(caller) { @awaited_since[caller] = Clock.monotonic() }
}

fn Switchboard.accept(edit self, take connection: net.Conn) {
  @accepted += 1
  if not peers.is_same_user(connection) { return }
  caller = Caller(@accepted)
  if not @clients.add(caller, connection) { return }
  @connected += 1
  @partial[caller] = []
  @awaited_since[caller] = Clock.monotonic()
}

fn Switchboard.is_full(self) -> Bool { @connected >= limits.max_connections }

// Every client has been polled since `polled`, so none is blamed for time that the daemon took.
fn Switchboard.drop_stalled(edit self, polled: MonotonicTime) {
  for caller, since in copy @awaited_since {
    if polled - since < patience_when_full { continue }
    @forget(caller)
    @clients.abort(caller)
  }
}

fn Switchboard.finish(edit self, caller: Caller, take message: Message) {
  @forget(caller)
  @complete.push_back((caller, message))
}

fn Switchboard.forget(edit self, caller: Caller) {
  _ = @partial.swap_remove(caller)
  _ = @awaited_since.swap_remove(caller)
}

fn Switchboard.receive(edit self, caller: Caller, bytes: [u8]) -> Message? {
  var received = try @partial.swap_remove(caller)
  received.extend(bytes)
  (line, rest) = received.cut('\n')
  if line.size > max_request_bytes { return :malformed("the request is too long") }
  if rest is none {
    @partial[caller] = received
    return none
  }

  request = json.decode_strict<Request>(line) catch e {
    return :malformed("that isn't a request: {e}")
  }

  :request(request)
}
