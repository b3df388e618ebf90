# Notes

## Rules that must always hold
1. If I stay to the end, I get the same output bytes and exit status as everyone else who did,
   however late I joined and however slowly I read.
2. I never join a run of another command, folder, variables or standard input. Nor do I if any input
   that I keep differs from when that run began, however long mine took to read, and whatever anyone
   else leaves out.
3. If the run that I ask for is underway with the same inputs, I join it, and nothing runs twice.
   What happens only to paths that I leave out never keeps me from joining.
4. Someone else's coming, leaving or timing out never stops my command.
5. When the last caller leaves, the command stops, with everything that it started.
6. I'm never handed a result that was finished before I asked, and none is kept.
7. If I didn't get all of the output that reached the daemon, I'm told so, and never given the
   command's exit status. If what the command left running was stopped, and so may have had more to
   write, I get a warning and then the command's own status.
8. Another caller's stuck input never holds up my command, my output, or the stopping of a command
   that I've left. The exception is a daemon that's full of waiting callers, which I wait outside.

Tickets and commits cite these by number, so the rest keep theirs. 9 and 10 are part of 2 and 3.

11. A command is never given part of my standard input as if it were the whole, even while it's
    being stopped, or after I or the daemon have gone.
12. Without `--stdin`, joinrun never reads my standard input.
13. A readable input is never refused just because it's changing, or because a long path also
    leads into it.
14. An input that I name is compared, or I'm refused. It's never silently ignored.
15. Tied patterns count from where a path first is the command's folder, and how I spell the way
    there never changes what's kept in it. They don't start again where a link leads back to that
    folder, as below `-i self` if `self` is a link to `.`.

## Other rules that a user would notice

### Who shares a run
- The order of `-e` and `-i` options doesn't matter, and nor do links in the folder's name. If a
  variable is named twice, the later one counts. One that's unset differs from one that's empty, and
  no `--stdin` differs from an empty one.
- Patterns have to be spelled the same, and they and their files have to be in the same order. Two
  names for such a file may differ in `./`, or in being absolute.
- A run is underway until the command's own process exits, or the daemon begins to stop it. Whoever
  asks after that gets a new run, even while the old one's processes are still there.
- A caller is matched by its inputs as they are once its standard input has ended. If it asks while
  its run's command is starting, they aren't read again, however long the start takes.
- If kept inputs change while they're being read, the caller gets a run that nobody can join. A run
  whose inputs change later goes on for the callers that it already has.

### What counts as a change
- An input has changed if its contents, times, mode or inode have, even by a save with the same
  bytes or a change that's put back. For a folder, that covers all that's below it, hidden files
  included, and even if the command wrote it. Making or removing a hard link to a file changes the
  file's times, even if that link is left out.
- A named input that came and went hasn't changed. Nor has one if a folder or a link on the way to
  it was swapped and swapped back.
- With `-x` or `-X`, even of a missing file, a folder is compared only by its inode, mode, owner and
  what's kept in it. So a new folder is a change, but a file that came and went isn't, and nor is an
  empty folder that's made again with the same inode.
- The daemon's folder is always compared in that way, and what the daemon does there is no change.
  Names there like `tmp-1-22-333-4444`, with four numbers, are taken for the daemon's, and only
  compared if `-i` names them. Any other file there is compared, even the daemon's log.

### Links, and what can't be compared
- Links are followed to the end, even past the system's limits of 40 links and 4,095 bytes, and a
  file is compared if any path to it is kept. What's in a folder is compared by its real path, so
  moving the folder is a change, even if a link follows.
- A link that loops, or that points to too long a name, counts as dangling. The link itself is
  recorded, and whatever is named through it is missing.
- An input is refused if it, or anything that's kept below it, can't be read. That holds while other
  inputs are changing too, unless a file of patterns is what changed.
- A pipe, a socket or a device is refused if it's named. Inside a folder, it's compared by its
  metadata alone, and a link to one of the caller's open files is compared as a link alone.
- The caller's open files are `fd` and `fdinfo` in /proc/self, /proc/thread-self and the caller's
  own folder in /proc. Naming those folders is refused too. Another process's are compared like any
  link.
- /proc/self/cwd is the command's folder. Callers don't share if an input leads to anything else of
  /proc/self's own.

### Patterns
- What's left out is never opened or listed, so it can't refuse or hold up a caller.
- A file of patterns is an input, even if a pattern matches it, and has no patterns if it's missing.
  Files count in the order given. No `.gitignore` is read unless `-X` names it.
- Patterns match bytes, as git's do, so `?` doesn't match `é`, and case matters. A set with an
  unknown class, such as `[[:foo:]]`, matches nothing. `a**/b` doesn't span folders, since stars
  that share a name with anything else are one `*`.
- `-x '#*#'` is a pattern, since only files have comments. Spaces at its end are dropped, as in a
  file. One that starts with a dash is written `--exclude=-old`.
- An empty `-x`, an unclosed `[` or a lone `\` at the end gives 125.
- `**/a/b` and `/**/a` are tied, unlike `**/a`.
- Rule 15 looks at a path from its last `..` on. So tied patterns apply below `-i ../project`, but
  not below `-i src/deep/..`. Nor do they below a link from outside straight to `src`.

### Standard input
- A caller reads it before it looks up its folder or asks the daemon, and takes no room until then.
  If it's over the limit or can't be read, as when a terminal hangs up, the caller exits with 125
  and nothing runs. A pipe whose writer died has just ended, since there's no telling the
  difference.
- To the command it's like a file given with `<`, of which it may read as little as it likes.
  Opening /dev/stdin starts it again, and the command can overwrite it that way.
- The daemon keeps it in memory, and in a file with no name that doesn't count toward
  `--max-output`. If that can't be stored, nothing runs, and the callers exit with 125.

### Commands and their output
- Output and errors each keep their order. Writes to both at nearly the same moment may swap places,
  in the same way for every caller.
- A command never waits for its callers to read. If its output passes `--max-output`, which counts
  five more bytes for each chunk, or the disk fills, it's stopped and every caller exits with 125.
- To stop a command, or what it left running, its processes all get SIGTERM, and SIGKILL 2 s later.
  Callers get the exit status once they're all gone. Stopping the daemon does this to every command,
  and killing the daemon kills them at once.
- If a command's call of `joinrun run` would wait for its own run, directly or by way of other
  commands, that call exits with 125. It's known by its parent processes, so a call that some
  outside server makes for it isn't caught.
- A program gives 126 if it's a script with no #! line, if its path goes through a file, loops or is
  too long, if it's open for writing, or if its arguments are too large for the system. A name that
  no folder of PATH has a program for gives 127.
- A caller exits with 125 for a wrong option, for the daemon's own troubles, such as a lack of
  files, and if its standard error is a closed pipe. It also does if there's no daemon, and never
  starts one.

### Timeouts, and disks that hang
- A timeout covers everything from reading standard input to writing the last byte. A caller that's
  stuck in a write to its standard output may take 2 s more to exit. If joinrun can't write its own
  last message in time, it exits with the same code and no message.
- If standard input is a file whose disk hangs, a timeout ends the reading, but not Stet's first
  look at the file. Nor does it if the file is open for writing too, or has been partly read.
- Callers whose input or folder blocks wait until it answers, or they time out or leave. One who has
  left takes no room, and nothing is started for it later. None of them delays the daemon's
  stopping.
- If one step of reading the inputs takes over 500 ms, and over a tenth of the whole, they're all
  read again. If that happens three times, the caller gets a run that nobody can join.
- If a job's folder or program hangs just as its command is starting, others are served, and after
  30 s its callers exit with 125. It isn't tried again, since the command may have run. A start that
  everyone has left may still begin, and is then killed at once.
- Everyone can be held up if the daemon's folder hangs, or the disk that joinrun is on. So they can
  if a job's folder hangs within microseconds of answering, just as its command is starting, since
  Stet then looks it up once on the daemon's own thread.

### The daemon
- Of its hard limit on open files, a run takes nine, and a caller ten until it has its run and one
  after that. Rule 3, and a `timeout_ms` that's sent on the socket, only start once a caller is let
  in.
- Commands that call `joinrun run` wait their turn too, so if all that are in do so, nobody is
  served until a caller leaves.
- A connection has 30 s to send its request, which can be at most 64 MiB. A longer one gets `failed`
  once it has all been sent.
- Large inputs don't hold up other callers. A standard input of 16 MiB does, for a few hundredths of
  a second, while the daemon decodes it.
- If nobody reads its log, it keeps 1 MB of lines for later, and drops the rest.
- If it's started from a terminal, it works in a second process, which has none. That one stops when
  the first does, but Ctrl-Z doesn't suspend it.
