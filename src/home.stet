// Where the daemon and its callers meet.
import net
import settings
import sockets
import unix

// The folder that has the daemon's socket, its lock and its unnamed files of output.
//
// It's under HOME, and not XDG_RUNTIME_DIR, because an editor, a cron job and a command that the
// daemon runs all agree on HOME.
pub fn daemon_folder() -> Path {
  settings.path("JOINRUN_DIR")
    else settings.path("HOME/.local/state/joinrun")
    else fail settings.invalid("HOME", "it isn't set, and nor is JOINRUN_DIR")
}

// Both ends check this. The daemon runs whatever it's asked to, and a caller sends its variables
// and believes the answer.
pub fn is_same_user(peer: net.Conn) -> Bool {
  Sockets.peer_credentials(peer) is :known(credentials) and credentials.user == Process.user()
}

pub fn process_of(peer: net.Conn) -> Int? {
  if Sockets.peer_credentials(peer) is :known(credentials) { credentials.process } else { none }
}
