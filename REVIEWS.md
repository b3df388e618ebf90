# Reviews

## 2027-01-07, at 7dc68ce
Tried on the built program: `--stdin` from pipes, FIFOs, sockets, terminals and files (in /proc,
deleted, partly read, growing and being rewritten), at and over the limit, and with a reset, a hang-up
or a signal halfway; 32 callers at once with inputs of up to 16 MiB, two of which differ in one bit;
joinrun piped into itself; odd and huge requests on the socket; bytes that aren't UTF-8 in arguments,
variables and folders; closed, full and non-blocking output; a daemon that's stopped, killed or can't
store its files while busy; and inputs with many links. Not tried: another user, or a disk that hangs.

### Bugs, worst first
**1. An input or a file of patterns that's one of the caller's descriptors is silently ignored, so a
caller gets a stale result.** In bash:

    echo one >f
    check() { joinrun run -i <(cat f) sh -c 'cat f; sleep 2'; }
    check & sleep 0.5; echo two >f; check

- Right: both exit with 125, since NOTES.md says that an input that's a pipe is refused, as
  `-i /dev/stdin` is. At the least, the second mustn't join a run whose input was different. A hook
  could well write `-i <(git diff)`.
- Seen: they share a run, print `one` and exit with 0, with no message. The same happens with a plain
  file, as `-i /dev/fd/9 9<f`.
- Likewise, `-X <(echo '*.o')` gives no patterns and no message, so callers whose command writes
  `a.o` under `-i .` don't share. With that line in a plain file, they do.

**2. A small, readable folder is refused if its links lead from one subfolder to the next.** In an
empty folder:

    for i in $(seq 10 51); do mkdir $i; ln -s ../$((i - 1)) $i/previous; done
    joinrun run -i . echo ok

- Right: `ok`. No link loops, and every folder is directly below the input. NOTES.md only refuses a
  folder if something below it can't be read.
- Seen: 125, with `".../51/previous/previous/...": the path or the operation is invalid`, and the
  command can't be run with that input at all. `-x .git` makes no difference, and 40 folders work.
- A workspace of 100 packages, each with `node_modules` links to three others chosen at random, fails
  in the same way. One of 300 whose links had no cycles passed.
- src/inputs.tests expects a refusal for such a chain when only its first folder is named. Here each
  folder has a short path below the input.

**3. Callers never share if the daemon's own folder is below an input.** Start a daemon with
`JOINRUN_DIR=$PWD/.joinrun`, or keep the default and work in `$HOME`. Run this twice, half a second
apart:

    joinrun run -i . sh -c 'echo $$; sleep 2'

- Right: one process ID, by rule 3 of NOTES.md. Neither the user nor the command changed anything, and
  README.md says that the daemon's files have no name.
- Seen: two runs, with no message. With `-x .joinrun` they share.

**4. A command can overwrite its standard input.**

    printf 'a\nb\n' | joinrun run --stdin sh -c 'echo x >/dev/stdin; cat'

- Right: the output starts with `a` and `b`, as it does without joinrun. NOTES.md calls the input
  read-only.
- Seen: only `x`, and exit code 0. This was run as root, but the file's mode is 600. It's the
  command's own doing, so few will meet it.

### Gaps for the owner to decide
README.md or NOTES.md names each of these. All were seen, and could hurt a user.
- **A stale result, with no warning.** A second caller joined and got the old output when the file
  that had changed was left out by `-x`, when its `-i` was misspelled, when it came and went during
  the run, and when a link on the way to it was swapped and swapped back. Should an `-i` that's
  missing bring a warning?
- **Lost output with exit code 0.** `joinrun run bash -c 'exec > >(sleep 2; cat); echo result'` prints
  only the warning. A hook that goes by the code passes.
- **Part of a buffer is checked as the whole** if the program that pipes it in is killed. `sh -n`
  passed on the first line. A plain pipe does the same.
- **Nested calls can jam a full daemon.** With a hard limit of 1,024 files, 120 callers at once each
  ran `sh -c "sleep 2; joinrun run echo $i"`, with their own `$i` and `-t 12s`. All 120 timed out.
- **The caller's umask is ignored.** After `umask 077`, the command had the daemon's 022, so others
  can read the files that it makes.

These two aren't named anywhere, though an owner could accept them:
- Each opening of `/dev/stdin` starts from the first byte again, as with `<file` and unlike a pipe. So
  `printf 'a\nb\n' | joinrun run --stdin sh -c 'read x; cat /dev/stdin'` prints both lines.
- If standard input is a SOCK_SEQPACKET socket, each packet is cut to 64 KiB with no message. Of
  150,001 bytes in two packets, the command got 65,537.

## 2027-01-07, second review, at 9ee404b
This looked where the first didn't, and its bugs weren't tried again. Tried on the built program:
inputs that change as they're read; 1,145 random files of patterns against git, which differed only
by the rules on `a**/b` and on malformed patterns; 900,000 input files, 100 GB in one, 1,000 nested
folders and dates far away; arguments that look like options, odd variables and relative PATHs;
commands that signal themselves, their group or their parent; cleaning up after SIGTERM; output and
errors that stall for 70 s on pipes, sockets and terminals; a daemon that's paused, restarted while
busy or loses its folder; and 35,000 callers, 12 at a time, among others who were killed at random.
Not tried: another user, or a disk that hangs.

### Bugs, worst first
**1. A link that's removed while the inputs are being read gets the caller refused, with "access is
denied".** In bash, in an empty folder:

    for i in $(seq 20); do
      mkdir bin; (cd bin; ln -s ../l{1..2000} .)
      joinrun run -i . echo ok & sleep 0.01; rm -r bin; wait
    done

- Right: `ok` 20 times, as with plain files in place of the links. NOTES.md says that if kept inputs
  change while they're being read, the caller gets a run that nobody can join.
- Seen: 7 of the 20 were refused, with `".../bin/l…": access is denied`. The code is 125, and nothing
  runs. All of it was readable. A hook could meet this while a package manager or a build replaces
  its links.
- One link is enough. Beside `while :; do ln -s a l; rm l; done`, 5 callers of 1,000 were refused, and
  none with `-x l`. With a faster loop in Python it was 4% to 16%, with or without an unrelated `-x`.
- Faster changes also gave 125 with other messages, though rarely: `no such file or folder` when a
  subfolder was renamed and renamed back, and `the path or the operation is invalid` or `it's busy`
  when files, folders and links took each other's names.

**2. Thirty patterns can make a tiny workspace take minutes to read, if its packages link to each
other.** In an empty folder:

    for i in $(seq 30); do
      mkdir -p p$i/node_modules; echo "**/p$i/**/*.snap" >>ignore
      for j in $((i-1)) $((i-2)) $((i-3)); do
        [ $j -gt 0 ] && ln -s ../../p$j p$i/node_modules/
      done
    done
    joinrun run -t 200s -i . -X ignore echo ok

- Right: `ok` within a second or so. There are 60 folders, 84 links with no cycle, and one file, and
  no pattern matches anything. It takes 0.03 s without `-X`, and 0.4 s with `/p$i/**/*.snap`.
- Seen: 124, after 200 s. The time about doubles with each package: 1.6 s for 20, 5 s for 22 and 25 s
  for 24. It was only seen with many patterns of the form `**/name/**/…`, so few will meet it.

**3. Callers never share if an input folder has a link to `/dev/stdout` or `/proc/mounts`.** In an
empty folder:

    ln -s /dev/stdout access.log
    for i in 1 2; do joinrun run -i . sh -c 'echo $$; sleep 2' & sleep 0.5; done; wait

- Right: one process ID, by rule 3 of NOTES.md. Nothing changed, and both callers had the same
  standard output. Such links are usual for logs in containers.
- Seen: two runs, with no message. With `-x access.log`, or a link to /dev/null, they share.
- `-i /etc/mtab` and `-i /etc` don't share either, with no mount changed. This is minor, and resembles
  the first review's bug 1.

### Gaps for the owner to decide
README.md or NOTES.md gives the rule behind each of these. In the first three, a file changed between
two callers, and the second joined and got the old output, with code 0 and no message.
- **A `!` pattern can stop applying while the pattern that it overrides still does.** With `*.json`
  and `!conf/app.json` in .gitignore, `-i . -X .gitignore` compares that file. But
  `-i "$PWD" -X .gitignore` doesn't, if the shell came to the folder through a link. Nor does
  `-i ../lib -x '*.json' -x '!**/keep.json'` compare ../lib/keep.json.
- **The line that README.md suggests for most projects can leave out a file that git keeps.** With
  `*.json` in .gitignore and `!app.json` in conf/.gitignore, `-i . -X .gitignore -x .git` doesn't
  compare conf/app.json.
- **Naming an inner .gitignore leaves out the wrong folder.** If sub/.gitignore has `/build`, then
  `-i . -X sub/.gitignore` leaves out the outer build/.
- **With a `JOINRUN_DIR` of its own, a command's call of `joinrun run` doesn't find the daemon.**
  `joinrun run joinrun run echo hi` exits with 125, and says that the daemon can't be reached. Each
  level has to pass `-e JOINRUN_DIR`, which README.md doesn't point out.
