// One pass over a job's inputs, which others may be changing meanwhile.
import io
import json { Json }
import ./disk { Changed, path_of }
import ./pace { Pace }
import ./places { FileId }

// What the daemon knows that bears on a job's inputs.
pub data Context {
  caller_process: Int? = none,  // This is none if the system doesn't say.
  daemon_folder_id: FileId? = none,
}

pub Context is Json

pub type Reading {
  pub readonly context: Context,
  pub pace: Pace,
  // Something changed as it was being looked at, so what was read is incomplete.
  pub readonly saw_change: Bool = false,
}

pub fn Reading.start(context: Context) -> Reading { Reading { context, pace: Pace.start() } }

// Makes some calls for the sake of one path. If they meet a change, it notes that and returns none.
// The reading then goes on, since something else may have to be refused.
pub fn Reading.attempt<T: Owned, E>(
  edit self,
  path: Str,
  calls: fn(edit Pace) -> T fails io.Error | Changed | E,
) -> T? {
  naming(path, () => calls(edit @pace)) catch Changed(_) {
    @saw_change = true
    none
  }
}

// A failure names the path that the caller knows, and not the one that its links lead to.
fn naming<T: Owned, E>(path: Str, read: fn() -> T fails io.Error | E) -> T {
  read() catch io.Error(e) { fail io.error(path_of(path), e.reason) }
}
