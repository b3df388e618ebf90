// Shares out the daemon's open files, so that a crowd can't use up those that the callers who are
// in already will need. A caller is only accepted once there's room for all that it may ask for.
// Until then it waits in the socket's queue, where it costs the daemon nothing.
import io
import unix

// A command has this many open as it starts, and five from then on.
pub const files_per_command = 8

// A caller who has no seat yet may need a new run, which has a command and a spool. That's more
// than it takes to read its inputs.
pub const files_per_arrival = files_per_command + 1

pub const files_per_connection = 1

// For whatever the runtime opens later on.
const spare_files = 4

// Returns how many more files this process can open for its callers and their runs.
pub fn free_files() -> Int {
  :ok(limit, _) = Process.resource_limit(:files) else panic("Linux has this limit")
  open = io.list_names("/proc/self/fd").size catch io.Error { reason: :missing, .. } { 0 }

  // However low the limit is, try one caller at a time, who'll be told if it fails.
  max(limit - open - spare_files, files_per_connection + files_per_arrival)
}
