// The officer's end of the socket.
import error
import json
import net
import streams
import system
import tasks
import ./peers
import ./requests { Reply, Request }

const patience = 10s

pub fn ask(socket: Path, request: Request) -> Reply {
  tasks.limit_waits(patience, () => {
    daemon = net.connect_at(socket)
    error.check(peers.is_same_user(daemon), "the socket belongs to another user")
    daemon.add("{json.encode(request)}\n")

    var lines = streams.LineReader.new(system.no_limit)
    error.check(daemon.next_line(edit lines), "it hung up")
    json.decode<Reply>(lines.line())
  })
}
