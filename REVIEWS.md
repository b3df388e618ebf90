# Reviews

## 2027-01-07, at 7dc68ce
Tried on the built program: `--stdin` from pipes, FIFOs, sockets, terminals and files (in /proc,
deleted, partly read, growing and being rewritten), at and over the limit, and with a reset, a hang-up
or a signal halfway; 32 callers at once with inputs of up to 16 MiB, two of which differ in one bit;
joinrun piped into itself; odd and huge requests on the socket; bytes that aren't UTF-8 in arguments,
variables and folders; closed, full and non-blocking output; a daemon that's stopped, killed or can't
store its files while busy; and inputs with many links. Not tried: another user, or a disk that hangs.

### Bugs, worst first
**1. An input or a file of patterns that's one of the caller's descriptors is silently ignored, so a
caller gets a stale result.** In bash:

    echo one >f
    check() { joinrun run -i <(cat f) sh -c 'cat f; sleep 2'; }
    check & sleep 0.5; echo two >f; check

- Right: both exit with 125, since NOTES.md says that an input that's a pipe is refused, as
  `-i /dev/stdin` is. At the least, the second mustn't join a run whose input was different. A hook
  could well write `-i <(git diff)`.
- Seen: they share a run, print `one` and exit with 0, with no message. The same happens with a plain
  file, as `-i /dev/fd/9 9<f`.
- Likewise, `-X <(echo '*.o')` gives no patterns and no message, so callers whose command writes
  `a.o` under `-i .` don't share. With that line in a plain file, they do.

**2. A small, readable folder is refused if its links lead from one subfolder to the next.** In an
empty folder:

    for i in $(seq 10 51); do mkdir $i; ln -s ../$((i - 1)) $i/previous; done
    joinrun run -i . echo ok

- Right: `ok`. No link loops, and every folder is directly below the input. NOTES.md only refuses a
  folder if something below it can't be read.
- Seen: 125, with `".../51/previous/previous/...": the path or the operation is invalid`, and the
  command can't be run with that input at all. `-x .git` makes no difference, and 40 folders work.
- A workspace of 100 packages, each with `node_modules` links to three others chosen at random, fails
  in the same way. One of 300 whose links had no cycles passed.
- src/inputs.tests expects a refusal for such a chain when only its first folder is named. Here each
  folder has a short path below the input.

**3. Callers never share if the daemon's own folder is below an input.** Start a daemon with
`JOINRUN_DIR=$PWD/.joinrun`, or keep the default and work in `$HOME`. Run this twice, half a second
apart:

    joinrun run -i . sh -c 'echo $$; sleep 2'

- Right: one process ID, by rule 3 of NOTES.md. Neither the user nor the command changed anything, and
  README.md says that the daemon's files have no name.
- Seen: two runs, with no message. With `-x .joinrun` they share.

**4. A command can overwrite its standard input.**

    printf 'a\nb\n' | joinrun run --stdin sh -c 'echo x >/dev/stdin; cat'

- Right: the output starts with `a` and `b`, as it does without joinrun. NOTES.md calls the input
  read-only.
- Seen: only `x`, and exit code 0. This was run as root, but the file's mode is 600. It's the
  command's own doing, so few will meet it.

### Gaps for the owner to decide
README.md or NOTES.md names each of these. All were seen, and could hurt a user.
- **A stale result, with no warning.** A second caller joined and got the old output when the file
  that had changed was left out by `-x`, when its `-i` was misspelled, when it came and went during
  the run, and when a link on the way to it was swapped and swapped back. Should an `-i` that's
  missing bring a warning?
- **Lost output with exit code 0.** `joinrun run bash -c 'exec > >(sleep 2; cat); echo result'` prints
  only the warning. A hook that goes by the code passes.
- **Part of a buffer is checked as the whole** if the program that pipes it in is killed. `sh -n`
  passed on the first line. A plain pipe does the same.
- **Nested calls can jam a full daemon.** With a hard limit of 1,024 files, 120 callers at once each
  ran `sh -c "sleep 2; joinrun run echo $i"`, with their own `$i` and `-t 12s`. All 120 timed out.
- **The caller's umask is ignored.** After `umask 077`, the command had the daemon's 022, so others
  can read the files that it makes.

These two aren't named anywhere, though an owner could accept them:
- Each opening of `/dev/stdin` starts from the first byte again, as with `<file` and unlike a pipe. So
  `printf 'a\nb\n' | joinrun run --stdin sh -c 'read x; cat /dev/stdin'` prints both lines.
- If standard input is a SOCK_SEQPACKET socket, each packet is cut to 64 KiB with no message. Of
  150,001 bytes in two packets, the command got 65,537.
