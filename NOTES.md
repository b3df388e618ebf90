# Notes

## Open questions about the spec
- **Has an input changed if it was saved again with the same bytes?** We say yes, since the command
  may have read it halfway through the save. The price is a second run where one might have done.
- **What about variables that the caller didn't name?** The command doesn't get them, from the caller
  or from the daemon. PATH and HOME count as named by everyone.
- **Is a missing input a mistake?** We say no: it's recorded as missing, so that a hook can name a
  config file that a project may not have. So a misspelled input isn't reported.
- **What if a crowd needs more files than the daemon may open?** We say that those who don't fit wait
  outside, and rule 3 starts once they're in. So they may miss the run that was underway, and get
  another. The price of not refusing them is that a command which itself calls `joinrun run` waits
  there too. If every command that's in does so, the daemon serves nobody until a caller leaves or
  times out. That takes about 100 such commands with a hard limit of 1,024. Refusing whoever doesn't
  fit would prevent it, and would fail callers who now only wait.
- **May one caller's input on a disk that hangs stop everyone?** We say yes, for speed. The daemon
  reads inputs on its one thread. So while a dead mount or a lease blocks a read, it passes on no
  output and starts or stops no command, and rule 5 has to wait. Callers still time out.
  `cores.without_blocking` around `inputs.record` cures that, but 50,000 files then take 6 s for each
  caller, and not 1.2 s.
- **Has an input changed if it came and went during a run?** We say no, since we compare two moments
  and don't watch in between. A file's own times show that it was changed and put back. But nothing
  shows that a missing input was made and removed again, or that a folder or link on the way to an
  input was swapped and swapped back. A latecomer then joins, and gets output that may be from the
  other version. We could compare the times of the folders above each input, but then any new file
  in one of them, such as an editor's backup, would keep callers apart.
- **Is what a command leaves running part of it?** We say only for 1 s. Then it's stopped, and callers
  get a warning and the command's own status. So a slow filter, as in `exec > >(sort)`, can lose
  output though the exit code is 0. We could wait until the output closes, as a pipeline does, but a
  server that's left running would then hang its callers. Or we could exit with 125, which would fail
  every check that leaves something behind.

## Rules that must always hold
1. If I stay to the end, I get the same output bytes and exit status as everyone else who did,
   however late I joined and however slowly I read.
2. I never join a run of another command, folder or variables, or one whose recorded inputs differ
   from the current ones.
3. If the run that I ask for is underway with the same inputs, I join it, and nothing runs twice.
4. Someone else's coming, leaving or timing out never stops my command.
5. When the last caller leaves, the command stops, with everything that it started.
6. I'm never handed a result that was finished before I asked, and none is kept.
7. If I didn't get all of the output, I'm told so, and never given the command's exit status. If what
   the command left running was stopped, and so may have had more to write, I'm told that too.

## Other rules that a user would notice
- A caller doesn't start the daemon. Without one, it exits with 125, as it does for a wrong option.
- An input has changed if its contents, times, mode or inode have. For a folder, that covers all
  that's below it, hidden files included, and links are followed. So a command that writes among its
  own inputs isn't joined once it has done so.
- If inputs change while the daemon is reading them, the caller gets a run that nobody can join.
- A run whose inputs have changed goes on for the callers that it already has.
- An input that can't be read, or that's a pipe, a socket or a device, is refused. Inside a folder,
  those three are compared by their metadata alone. A folder can't be read if anything below it
  can't.
- A link that loops, or that points to too long a name, counts as dangling. The link itself is
  recorded, and whatever is named through it is missing.
- The order of `-e` and `-i` options doesn't matter, and nor do links in the folder's name. If a
  variable is named twice, the later one counts. One that's unset differs from one that's empty.
- Output and errors each keep their order. Writes to both at nearly the same moment may swap places,
  in the same way for every caller.
- A command never waits for its callers to read. If its output passes `--max-output`, which counts
  five more bytes for each chunk, or the disk fills, it's stopped and every caller exits with 125.
- To stop a command, all its descendants get SIGTERM, and SIGKILL 2 s later. A new run of the same
  command may start in that time. Stopping the daemon does this to every command, and killing the
  daemon kills them at once.
- What a command leaves running gets 1 s to finish, and is then stopped in the same way. So a build
  server that it starts doesn't outlive it. Callers get the exit status once they're all gone. If
  any had to be stopped, the errors end with a line that says that the output may be incomplete.
- A run is underway until the command's own process exits, or the daemon begins to stop it. Whoever
  asks after that gets a new run, even if what the command left running is still writing.
- A command may call `joinrun run` too. If it would then wait for its own run, directly or by way of
  other commands, that call exits with 125. It's known by its parent processes, so a call that some
  outside server makes for it isn't caught.
- A daemon that's started from a terminal works in a second process, which has none. That one stops
  when the first does, but Ctrl-Z doesn't suspend it.
- A command has the daemon's umask and resource limits. A script needs a #! line.
- A program can't be run, and gives 126, if its path goes through a file, loops or is too long, if
  it's open for writing, or if its arguments are too large for the system. A name that no folder of
  PATH has a program for gives 127. The daemon's own troubles, such as a lack of files, give 125.
- A timeout covers everything from connecting to writing the last byte. A caller that's stuck in a
  write to its standard output may take 2 s more to exit. If joinrun can't write its own last
  message in time, it exits with the same code and no message.
- A caller whose standard error is a closed pipe exits with 125, and not 141.
- Of the daemon's hard limit on open files, a run takes nine, and a caller ten until it has its run
  and one after that. A `timeout_ms` sent on the socket only counts from when the caller is let in.
- If nobody reads the daemon's log, it keeps 1 MB of lines for later, and drops the rest.
- A request has to arrive within 30 s, and be at most 64 MiB.
- Large inputs don't hold up other callers.
