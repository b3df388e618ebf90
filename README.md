# joinrun

A daemon for Linux that lets callers who ask for the same slow command share one execution of it. A
latecomer gets the earlier output and then follows live. The command stops when its last caller
leaves, and a finished result is never used again.

Build it with `stet release -o out/joinrun`, put out/ on your PATH, and try this in the project's
folder. Both callers print the same process ID, and exit with 3.

    joinrun serve &
    sleep 1
    joinrun run -i src sh -c 'echo "checking in $$"; sleep 2; exit 3' &
    sleep 1
    joinrun run -i src -t 30s sh -c 'echo "checking in $$"; sleep 2; exit 3'

## Asking for a command

    joinrun run [OPTION]... PROGRAM [ARGUMENT]...

| Option | |
|-|-|
| `-C FOLDER` | Where to run it. The default is the current folder |
| `-e NAME`, `-e NAME=VALUE` | A variable to give it. It gets these, PATH and HOME, and no others |
| `-i PATH` | A file that it reads, or a folder of them, named from its own folder |
| `-x PATTERN`, `--exclude` | Leave what matches out of the input folders |
| `-X FILE`, `--exclude-from` | Take such patterns from a file, named from the command's folder |
| `--stdin` | Give it your standard input, of up to 16 MiB |
| `-t DURATION` | How long this caller will wait, as in `30s`. The default is forever |

Repeat `-e`, `-i`, `-x` and `-X` as needed. A caller joins a run if the command, the folder, the
variables, the list of inputs, the patterns and any `--stdin` are all the same, and each input is as
it was when that run began. A file that was changed and put back counts as changed, but one that was
made and removed again doesn't. Only the files that you name are compared, so name the script too if
it may change. An editor and a shell whose PATHs differ can share by both passing the same
`-e PATH=…`.

The command has no terminal, and no input without `--stdin`. Its output and errors go to the caller's
own. The exit code is the command's, or 128 plus the signal that killed it, or one of these:

| Code | |
|-|-|
| 124 | This caller timed out |
| 125 | joinrun failed, and says why. The output may be incomplete |
| 126, 127 | The program can't be run, or wasn't found |
| 141 | Whoever was reading this caller's output closed the pipe |

What a command leaves running gets 1 s, and is then stopped. Callers get a warning and the command's
own exit code. So a slow background filter, as in `exec > >(sort)`, can lose output though the code
is 0. A script avoids this by waiting for its filter, as by ending with `exec >&-; wait $!`.

## Piping text in
With `--stdin`, the command's standard input gives the bytes of yours, and then ends. So a hook can
check an unsaved buffer. This exits with 2, and prints the shell's complaint:

    echo 'if then' | joinrun run --stdin sh -n

Callers share a run if their bytes are the same. So yours are read to the end before anything runs,
and `-t` covers that wait. At a terminal, end them with Ctrl-D. The limit is 16 MiB. With more, or if
they can't be read, you get 125 and nothing runs. The command may read as little of them as it likes.

Without `--stdin`, your standard input is never read, and the command's is /dev/null.

## Leaving paths out
With `-i .` alone, a build's own output, a `git status` or an editor's swap file is a change, and the
next caller gets a new run. So leave those out. The first of these suits most projects.

    joinrun run -i . -X .gitignore -x .git make check
    joinrun run -i . -x __pycache__/ -x '*.swp' python3 -m unittest
    joinrun run -i . -x /build/ -i build/config.h make check

**A command that reads a left-out file can be joined after that file has changed,** and you then get
a result for the old one. If it matters, name it with `-i`, as the last line does. A path that you
name is always kept, and patterns only apply below it.

Patterns mean what they would in a `.gitignore` in the command's folder, wherever their file is.

| Pattern | Leaves out |
|-|-|
| `*.o`, `a?`, `[a-z]*` | Such a name below any input, with a leading dot too. `\` makes a character plain |
| `build/` | Folders only, and not links to them |
| `/build`, `./build`, `gen/*.c`, `doc/**/*.pdf` | Paths from the command's folder that have no `..`. `**` spans folders |
| `!keep.log` | Nothing. It keeps what an earlier pattern matched, unless a folder above is left out |

The last match decides. Files come first, in the order given, and then each `-x`. Callers only share
if they give the same ones in the same order. An empty `-x`, an unclosed `[` or a lone `\` at the end
gives 125. A file of patterns may have comments and blank lines, has none if it's missing, and is an
input itself.

What's left out is never opened or listed. Links are followed, and a file is compared if any path to
it is kept. With either option, a folder's own times and size don't count, but a new folder does.

## The daemon
`joinrun serve` stays in the foreground and logs to standard error. It serves only its own user. Its
socket is in `$JOINRUN_DIR`, or else ~/.local/state/joinrun. Each run's output is kept on that disk,
in a file with no name, until its callers have read it. Its standard input is in such a file too, and
in memory. A command that writes more than `--max-output`, 4G by default, is stopped. Callers wait
their turn if the daemon is short of open files, which with a hard limit of 1,024 takes about 100
runs, 100 callers whose inputs are still being read, or 1,000 other callers.

An input or a job's folder that blocks, as on a dead mount, holds up only the callers who named it,
until it answers or they time out or leave. That's because a process of its own, `--read-inputs`,
reads each caller's inputs. The daemon's own folder is assumed to answer, and so is the disk that
joinrun itself is on. NOTES.md has the limits on this: a full daemon, and a hang during a start.

An editor can also talk to the file `socket` there directly. Send one line like this, in which only
`command` and `folder` are required, and keep the connection open in both directions, since closing
it is how you leave:

    {"job":{"command":["make","check"],"folder":"/work","variables":{"PATH":"/usr/bin"},"inputs":["src"]},"timeout_ms":30000}

The job may also have the lists `exclude` and `exclude_from`, for `-x` and `-X`. For `--stdin`, put
`stdin` beside the job, in standard base64 with its padding and no line breaks. If that's malformed
or over the limit, the reply is `failed`.

    {"job":{"command":["/bin/cat"],"folder":"/"},"stdin":"aGkK"}

The reply is a series of frames, each a letter, a 32-bit big-endian size and that many bytes. `o` is
output and `e` is errors. The last is `x`, which holds `{"exited":3}`, `{"killed":9}`, or a message
under `not_found`, `not_runnable` or `failed`. If the connection ends without one, you timed out or
the daemon ended.

## What's proved, and what's only tested
Each proof is about one function or one type. They fit end to end, but no single proof covers the
way from one process to another.

**You get the job that you asked for.** `joinrun run` sends your command, inputs and patterns as you
gave them. The daemon seats you by the request's command, variables and patterns, its real folder and
every input and file of patterns that it named, and starts the command with those. The fingerprint is
taken for your request, from a survey that lists every named input and file of patterns, whatever is
left out, and was the same when it was repeated.
Only tested: turning `-e` into variables, the JSON, what passes between the daemon and its reader,
making a path absolute, walking a folder, that a changed file changes the fingerprint, that inputs
are read again after a hold-up, and that the command gets no terminal and no other variables.

**A command gets all of your standard input, and only if you ask.** Without `--stdin`, `joinrun run`
never reads it. With it, your job has what a reading of the whole returned, and you only get a run
whose job has the same bytes. Its command isn't started until they have all been written to a file,
and is given a file that's open at its start.
Only tested: the base64, the limit, that those two files are the same one and the command can't write
to it, and that `-t` covers the wait.

**The last match decides.** Of the patterns that apply in a folder, the last that matches a name says
whether it's left out. If a second path to a folder is skipped, the first keeps every name in it that
the second would. Matching a name never panics.
Only tested: what a pattern matches and in which folders it applies, which are compared with git and
with a plain search through links, that the same holds further below a skipped path, that the walk
acts on these answers, and that what's left out is never touched and never parts two callers.

**The daemon's own process never reads your inputs.** The compiler checks that it only uses files in
the functions that keep its own folder, count its open files, and start a reader or a command.
Only tested: that those don't wait on your disk, and so that one which hangs holds up nobody else.

**You join the right run.** It has your job and fingerprint, and no ending. Its command is yet to
start, or the system has just found its process running, and the daemon hasn't begun to stop it. If
there's such a run you get no new one, unless your inputs were changing as they were read, or the
system couldn't find that process. A run is handed out to be started only once, and starts at most
one command.
Only tested: that it's the command's own process that is looked up, that one which has exited isn't
found, and that a new run does get started.

**Nobody else's leaving ends your run.** A caller's coming or going takes nobody else out of a run.
A run is dropped when its last caller has left, and its file of output with it.
Only tested: noticing that a caller has gone, timeouts, that processes are stopped then and only
then, that commands which call `joinrun run` can't keep each other running, and that a crowd leaves
enough open files for those who are in.

**You get all of the output before the status.** Each chunk that's read from the command is stored
once, at the end of its own run's file, or else the run ends without the command's status. Once a run
has ended, its size and status never change. You're sent what that file gives from the first byte,
with no gap or repeat, and the status only after the last. `joinrun run` writes each frame once, to
its own stream, and doesn't report the status after a write has failed. If the command's output is
found to have been cut short, a warning is stored before its status.
Only tested: finding that out, that pipes, the disk and the socket give back the bytes that they were
given, putting a frame together from several reads, that waiting callers are woken, and the exit
codes.

Checked as it runs: that both ends are the same user, that a request is well formed, and that a
run's file isn't shorter than what was stored.

The tests in src/ run the whole program on a simulated machine, with injected faults, and against a
model of callers with different commands, folders, variables, inputs, piped text and timeouts, in
which no two runs write the same bytes. Those in test/, which need Python 3.11 and git, use real
processes, signals and terminals, 300 callers, 500 MB of output, 16 MiB of standard input, 50,000
inputs with 200 patterns, a daemon that may open only 64 files, file leases, and a seccomp filter
that makes a folder hang.
