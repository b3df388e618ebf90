# Notes

## Rules that must always hold
1. If I stay to the end, I get the same output bytes and exit status as everyone else who did,
   however late I joined and however slowly I read.
2. I never join a run of another command, folder, variables or standard input, or one whose recorded
   inputs differ from the current ones, however long mine took to read.
3. If the run that I ask for is underway with the same inputs, I join it, and nothing runs twice.
4. Someone else's coming, leaving or timing out never stops my command.
5. When the last caller leaves, the command stops, with everything that it started.
6. I'm never handed a result that was finished before I asked, and none is kept.
7. If I didn't get all of the output that reached the daemon, I'm told so, and never given the
   command's exit status. If what the command left running was stopped, and so may have had more to
   write, I get a warning and then the command's own status.
8. Another caller's stuck input never holds up my command, my output, or the stopping of a command
   that I've left. The exception is a daemon that's full of waiting callers, which I wait outside.
9. I never join a run if anything that I keep differs from when that run began, whatever anyone else
   leaves out.
10. What happens only to paths that I leave out never keeps me from joining.
11. A command is never given part of my standard input as if it were the whole, even while it's
    being stopped, or after I or the daemon have gone.
12. Without `--stdin`, joinrun never reads my standard input.
13. A readable input is never refused just because it's changing, or because a long path also
    leads into it.
14. An input that I name is compared, or I'm refused. It's never silently ignored.
15. Tied patterns count from where a path first is the command's folder, and how I spell the way
    there never changes what's kept in it. They don't start again where a link leads back to that
    folder, as below `-i self` if `self` is a link to `.`.

## Other rules that a user would notice
- A caller doesn't start the daemon. Without one, it exits with 125, as it does for a wrong option.
- An input has changed if its contents, times, mode or inode have, so a save with the same bytes is
  a change. For a folder, that covers all that's below it, hidden files included, and links are
  followed. So a command that writes among the inputs that it keeps isn't joined once it has done so.
- With `-x` or `-X`, even of a missing file, a folder is compared by its inode, mode, owner and
  what's kept in it. So an empty one that's removed and made again with the same inode hasn't
  changed.
- The daemon's own folder is always compared in that way. Names there like `tmp-1-22-333-4444`, with
  four numbers, are taken for the daemon's, and only compared if `-i` names them.
- What's left out is never opened or listed, so it can't refuse or hold up a caller. But making or
  removing a hard link to a kept file changes that file's times, even if the link is left out.
- Patterns match bytes, as git's do, so `?` doesn't match `é`, and case matters. A set with an
  unknown class, such as `[[:foo:]]`, matches nothing. A `.gitignore` is only read if `-X` names it.
- `-x '#*#'` is a pattern, since only files have comments. Spaces at its end are dropped, though, as
  in a file.
- `a**/b` doesn't span folders: stars that share a name with anything else are one `*`.
- A pattern that starts with a dash is joined to its option, as any value is: `--exclude=-old`.
- Tied patterns don't apply below `-i src/deep/..`, or a link from outside straight to `src`, since
  neither is ever the command's folder.
- `**/a/b` and `/**/a` are tied, unlike `**/a`.
- A file of patterns is an input, even if a pattern matches it. Two names for it that differ only in
  `./`, or in being absolute, are the same. Patterns are the same only if they're spelled the same.
- A missing input is recorded as missing, so a misspelled one isn't reported.
- An input that came and went during a run hasn't changed. Nor has one if a folder or a link on the
  way to it was swapped and swapped back.
- A read that blocks, of an input or of a job's folder, holds up only the callers who named it. They
  wait until it answers, or they time out or leave. Nothing is started later for one who has left,
  and it takes up no room. The daemon stops as promptly as usual.
- If one step of reading the inputs takes over 500 ms, and over a tenth of the whole, they're all
  read again. If that happens three times, the caller gets a run that nobody can join, since a stale
  run is worse than a second one.
- Callers who are still waiting on a stuck input take room, and about 100 of them fill a daemon with
  a hard limit of 1,024. Hooks that pass `-t` don't pile up.
- If a job's folder or program hangs just as its command is starting, others are served, and after
  30 s its callers exit with 125. It isn't tried again, since the command may have run. A start that
  everyone has left may still begin, and is then killed at once.
- A job's folder that hangs within microseconds of answering, just as its command is starting, can
  stop everyone, since Stet then looks it up once on the daemon's own thread.
- A caller who asks while its run's command is starting is matched by its inputs as they are then,
  however long the start takes.
- If kept inputs change while the daemon is reading them, the caller gets a run that nobody can join.
  It's still refused if one of them can't be read, unless a file of patterns is what changed.
- A run whose inputs have changed goes on for the callers that it already has.
- An input that can't be read, or that's a pipe, a socket or a device, is refused. Inside a folder,
  those three are compared by their metadata alone. A folder can't be read if anything that's kept
  below it can't.
- The caller's descriptors are `fd` and `fdinfo` in /proc/self, /proc/thread-self and the caller's
  own folder in /proc. Naming those folders is refused too. Another process's are compared like any
  link.
- /proc/self/cwd is the command's folder. Callers don't share if an input leads to anything else of
  /proc/self's own, as /etc/mtab does.
- A path is followed to its end, even past the system's limits of 40 links and 4,095 bytes. What's
  in a folder is compared by its real path, so moving the folder is a change, even if a link
  follows.
- A link that loops, or that points to too long a name, counts as dangling. The link itself is
  recorded, and whatever is named through it is missing.
- With `--stdin`, a caller reads its standard input to the end before it looks up its folder or asks
  the daemon. So it takes no room until then, and is matched by its inputs as they are afterward.
- A pipe whose writer died has ended like any other, since the two can't be told apart. A terminal
  that hangs up gives 125.
- An empty `--stdin` doesn't share with a caller who has none.
- Base64 that's unpadded, has line breaks or is URL-safe is malformed.
- The command's standard input acts like a file given with `<`. Opening /dev/stdin starts it again,
  and the command can overwrite it that way. The file has no name, and is on the daemon's disk. If
  it can't be stored, nothing runs, and the callers exit with 125. It doesn't count toward
  `--max-output`.
- A command gets only the named variables, PATH and HOME, and none of the daemon's.
- The order of `-e` and `-i` options doesn't matter, and nor do links in the folder's name. If a
  variable is named twice, the later one counts. One that's unset differs from one that's empty.
- Output and errors each keep their order. Writes to both at nearly the same moment may swap places,
  in the same way for every caller.
- A command never waits for its callers to read. If its output passes `--max-output`, which counts
  five more bytes for each chunk, or the disk fills, it's stopped and every caller exits with 125.
- To stop a command, all its descendants get SIGTERM, and SIGKILL 2 s later. A new run of the same
  command may start in that time. Stopping the daemon does this to every command, and killing the
  daemon kills them at once.
- What a command leaves running gets 1 s to finish, and is then stopped in the same way. So a build
  server that it starts doesn't outlive it. Callers get the exit status once they're all gone. If
  any had to be stopped, the errors end with a line that says that the output may be incomplete. The
  status is still the command's own, since a check that leaks a server should still pass.
- A run is underway until the command's own process exits, or the daemon begins to stop it. Whoever
  asks after that gets a new run, even if what the command left running is still writing.
- A command may call `joinrun run` too. If it would then wait for its own run, directly or by way of
  other commands, that call exits with 125. It's known by its parent processes, so a call that some
  outside server makes for it isn't caught.
- A daemon that's started from a terminal works in a second process, which has none. That one stops
  when the first does, but Ctrl-Z doesn't suspend it.
- A command has the daemon's umask and resource limits. A script needs a #! line.
- A program can't be run, and gives 126, if its path goes through a file, loops or is too long, if
  it's open for writing, or if its arguments are too large for the system. A name that no folder of
  PATH has a program for gives 127. The daemon's own troubles, such as a lack of files, give 125.
- A timeout covers everything from reading standard input to writing the last byte. A caller that's
  stuck in a write to its standard output may take 2 s more to exit. If joinrun can't write its own
  last message in time, it exits with the same code and no message.
- If standard input is a file whose disk hangs, a timeout ends the reading, but not Stet's first
  look at the file. Nor does it if the file is open for writing too, or has been partly read.
- A caller whose standard error is a closed pipe exits with 125, and not 141.
- Of the daemon's hard limit on open files, a run takes nine, and a caller ten until it has its run
  and one after that. A `timeout_ms` sent on the socket only counts from when the caller is let in.
- Callers who don't fit wait outside, and rule 3 starts once they're in. That goes for commands that
  call `joinrun run` too, so if all that are in do so, nobody is served until a caller leaves.
- If nobody reads the daemon's log, it keeps 1 MB of lines for later, and drops the rest.
- A connection has 30 s to send its request, which can be at most 64 MiB. A longer one gets
  `failed` once it has all been sent.
- Large inputs don't hold up other callers. A standard input of 16 MiB does, for a few hundredths of
  a second, while the daemon decodes it.
