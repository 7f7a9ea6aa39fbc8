import net
import sockets
import unix

// Only the daemon's own user may lift a hold, and only that user's daemon may acknowledge one. The
// socket's mode depends on the umask, so both ends ask the kernel who is at the other.
pub fn is_same_user(connection: net.Conn) -> Bool {
  Sockets.peer_credentials(connection) is :known(peer) and peer.user == Process.user()
}
