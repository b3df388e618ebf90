# joinrun

Editor hooks and test scripts often start the same slow check at the same moment. With joinrun they
share one run of it. Each caller asks a daemon for the command, and names the files that it reads.
If that command is already running and those files haven't changed, the caller gets the earlier
output and then follows live. The command stops when its last caller leaves, and a finished result
is never used again. joinrun only runs on Linux.

## Try it
Paste these lines into bash, in this project's folder. The first takes a few minutes.

    stet release -o out/joinrun
    export PATH="$PWD/out:$PATH"
    joinrun serve 2>/dev/null &
    sleep 1
    joinrun run -i src sh -c 'echo "checking in $$"; sleep 2' &
    sleep 1
    joinrun run -i src sh -c 'echo "checking in $$"; sleep 2'

Both callers print the same process ID, because the second has joined the first one's run. If a file
in src had changed between them, the second would have got a run of its own. `kill %1` stops the
daemon.

## Running a command

    joinrun run [OPTION]... PROGRAM [ARGUMENT]...

| Option | What it gives |
|-|-|
| `-i PATH` | A file that the command reads, or a folder of them |
| `-x PATTERN`, `--exclude` | A pattern for what to leave out of the input folders |
| `-X FILE`, `--exclude-from` | A file of such patterns |
| `-C FOLDER` | The command's folder, from which `-i` and `-X` count. The default is the current one |
| `-e NAME`, `-e NAME=VALUE` | A variable. The command gets these, PATH and HOME, and no others |
| `--stdin` | Your standard input, of up to 16 MiB |
| `-t DURATION` | How long you will wait, as in `30s`. The default is forever |

You can repeat `-i`, `-x`, `-X` and `-e`. You join a run if its command, folder, variables, list of
inputs, patterns and any `--stdin` are the same as yours, and each input is as it was when that run
began. Only the files that you name are compared, so name the script too if it may change. An editor
and a shell whose PATHs differ can share by both passing the same `-e PATH=…`.

The command has no terminal. Its output and errors go to your own. You exit with its code, or with
128 plus the signal that killed it, or with one of these:

| Code | What happened |
|-|-|
| 124 | You timed out. |
| 125 | joinrun failed, and says why. The output may be incomplete. |
| 126, 127 | The program can't be run, or wasn't found. |
| 141 | Whoever was reading your output closed the pipe. |

### Leaving paths out
With `-i .` alone, a build's own output, a `git status` or an editor's swap file is a change, and
the next caller gets a new run. So leave those out. The first of these lines suits most projects.

    joinrun run -i . -X .gitignore -x .git make check
    joinrun run -i . -x __pycache__/ -x '*.swp' python3 -m unittest
    joinrun run -i . -x /build/ -i build/config.h make check

A path that you name with `-i` is always kept, and patterns only apply below it. They mean what they
would in a `.gitignore` in the command's folder. The last match decides, and each `-x` comes after
every `-X`.

| Pattern | What it leaves out |
|-|-|
| `*.o`, `a?`, `[a-z]*`, `**/name` | Such a name below any input |
| `build/` | Folders of that name, but not links to them |
| `/build`, `./build`, `gen/*.c`, `doc/**/*.pdf` | Paths from the command's folder, to which these are *tied* |
| `!keep.log` | Nothing. It keeps what an earlier pattern matched, unless a folder above is left out |

### Piping text in
With `--stdin`, a hook can check an unsaved buffer. This exits with 2, and prints the shell's
complaint:

    echo 'if then' | joinrun run --stdin sh -n

Callers only share a run if their bytes are the same, so yours are read to the end before anything
runs. Without `--stdin`, the command's standard input is /dev/null.

## Limits
These can give you a stale result, with no warning:
- A file that you leave out isn't compared, even if the command reads it. Name it with `-i`.
- An inner .gitignore isn't read, so its `!` is lost. One that `-X` names counts from the command's
  folder, so its `/build` leaves out the outer build/.
- A misspelled `-i` is taken for a file that's missing.
- Tied patterns don't apply to a path that never passes through the command's folder, and that goes
  for `!` too. With `*.json` and `!conf/app.json`, ../lib/conf/app.json is left out.

These can make a caller wait, fail or get a run of its own:
- Many patterns like `**/name/**/*.snap` take exponential time where packages link to each other.
- Callers don't share if an input leads to /proc/mounts, as /etc/mtab does.
- The daemon can't see your open files. An `-i` or `-X` that leads to or through one, as
  `<(git diff)` and /dev/stdin do, gives 125. Use a file or `--stdin`.
- A command that calls `joinrun run` needs `-e JOINRUN_DIR`, if that's set.
- Callers wait their turn if the daemon is short of open files. With a hard limit of 1,024, that
  takes about 100 runs, 100 callers whose inputs are still being read, or 1,000 other callers.

These make a command act differently than it would in your shell:
- A command has the daemon's umask and resource limits.
- If standard input is a SOCK_SEQPACKET socket, each packet is cut to 64 KiB.
- What a command leaves running gets 1 s, and is then stopped. You get a warning and the command's
  own code, so a slow filter, as in `exec > >(sort)`, can lose output though the code is 0. A script
  can wait for its filter by ending with `exec >&-; wait $!`.

[NOTES.md](NOTES.md) has the finer rules.

## The daemon
`joinrun serve` stays in the foreground, logs to standard error and serves only its own user. Its
folder is `$JOINRUN_DIR`, or else ~/.local/state/joinrun. It keeps each run's output there, in a
file with no name, until the callers have read it. It stops a command that writes more than
`--max-output`, which is 4G by default.

An editor can talk to the file `socket` in that folder directly. Send one line like this, in which
only `command` and `folder` are required. Keep the connection open in both directions, since closing
it is how you leave.

    {"job":{"command":["make","check"],"folder":"/work","variables":{"PATH":"/usr/bin"},"inputs":["src"]},"timeout_ms":30000}

The job may also have the lists `exclude` and `exclude_from`, for `-x` and `-X`. For `--stdin`, put
`stdin` beside the job, in standard base64 with its padding and no line breaks. If that's malformed
or over the limit, the reply is `failed`.

    {"job":{"command":["/bin/cat"],"folder":"/"},"stdin":"aGkK"}

The reply is a series of frames, each a letter, a 32-bit big-endian size and that many bytes. `o` is
output and `e` is errors. The last is `x`, which holds `{"exited":3}`, `{"killed":9}`, or a message
under `not_found`, `not_runnable` or `failed`. If the connection ends without one, you timed out or
the daemon ended.

## What's proved, and what's only tested
Each rule below has a paragraph on what's proved, and then one on what's only tested. A proof is
about one function or one type, and most say that a wrong thing can't happen. So for every rule,
only tests show that a good request is served at all, that it passes unchanged from one process to
the next, and that pipes, files and the socket give back what they were given.

**You get the job that you asked for.** It's proved that `joinrun run` sends your command, inputs
and patterns as you gave them. The daemon finds your run by those, your variables and your folder
with its links resolved, and starts that command in that folder with those variables.

Turning `-e` into variables and making a path absolute are only tested. So is the rule that the
command gets no terminal and no other variables.

**You don't join a run whose inputs have changed.** Only part of this is proved. A hash of your
inputs, called a *fingerprint*, is taken after you ask, from a list of files that has every path you
gave to `-i` or `-X`, and that list was the same before and after the files were read. You only join
a run that has the same fingerprint.

Only tests show that a changed file changes the fingerprint, and that the daemon's own work doesn't.
Following links, finding the files below a folder, refusing your open files, telling an input that's
changing from one that can't be read, and reading again after a hold-up are also only tested.

**If your job is underway, you join it, and you never join one that's over.** It's proved that the
run that you get has no result yet, and isn't marked as being stopped. Its command is yet to start,
or the system has just found its process running. If there's such a run with your job and
fingerprint, you get no new one, unless your inputs were changing as they were read. A run starts
its command at most once.

Only tests show that the process that's looked up is the command's own, that it's found only until
it exits, and that a run does get marked when the daemon begins to stop it.

**A command gets all of your standard input, and only if you ask.** It's proved that `joinrun run`
never reads it without `--stdin`, and otherwise reads it to the end before it asks the daemon. You
only share a run whose request had the same bytes, and the command doesn't start until they have all
been written to a file.

The base64 and the limit are only tested. So are the rules that `-t` covers the wait, and that the
command is given that same file, open only for reading.

**The last pattern that matches decides.** It's proved that, of the patterns that apply in a folder,
the last that matches a name says whether it's left out. If links lead to a folder twice and the
second visit is skipped, no name directly in it is lost by that. Matching a name never crashes.

Reading the patterns, putting them in order, and what each matches in which folders are only tested,
against git and a plain search through links. Only tests show that a skipped visit loses nothing
deeper down, that the fingerprint leaves out just what the patterns say, and that what's left out is
never touched and never keeps two callers apart.

**An input that hangs holds up nobody else.** Only part of this is proved. The daemon's own process
only uses files in the functions that keep its own folder, count its open files, and start a command
or the process that reads your inputs.

Only tests show that those functions don't wait on your disk. NOTES.md has the exceptions.

**Nobody else's leaving ends your run.** It's proved that a caller's coming or going takes nobody
else out of a run. A run is dropped when its last caller has left, and its file of output with it.

Timeouts and noticing that a caller has gone are only tested. Only tests show that processes are
stopped then and only then, that commands which call `joinrun run` can't keep each other running,
and that a crowd leaves enough open files for those who are in.

**You get all of the output before the status.** It's proved that all that's read from the command
is stored once, in order, in its own run's file, or else you don't get the command's status. Once a
run has ended, the size of its output and its status never change. You're sent that file from the
first byte, with no gap or repeat, and the status only after the last. `joinrun run` passes each
frame on once, as output or as errors, and doesn't report the status once it has seen a write fail.
If the output is found to have been cut short, a warning comes before the status.

Finding that it was cut short, writing to standard error and seeing that fail, putting a frame
together from several reads, waking the callers who wait, and turning a status into an exit code are
only tested.

As it runs, joinrun checks that both ends are the same user, that a request is well formed, and that
a run's file isn't shorter than what was stored.

## Working on it
A request goes from src/client.stet to src/daemon.stet. That has src/reader.stet start a process
which takes the fingerprint, beginning in src/inputs.stet. src/hub.stet then seats the caller by the
rules in src/runs.stet, and src/runner.stet runs the command. Each module begins by saying what it's
for.

`stet prove --thorough` checks the proofs, and `stet test --thorough --scripts` runs all the tests.
Those in src/ run the program on a simulated machine, with injected faults, and against a model of
its callers. The scripts in test/ need Python 3.11, bash and git. They use real processes, signals
and terminals, 300 callers, 500 MB of output, 50,000 inputs and disks that seem to hang. Each test
file is named for its module or its subject, and shared helpers are in test/harness.py and the files
whose names end in `_helpers`.
