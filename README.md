# joinrun

A daemon for Linux that lets callers who ask for the same slow command share one execution of it. A
latecomer gets the earlier output and then follows live. The command stops when its last caller
leaves, and a finished result is never used again.

Build it with `stet release -o out/joinrun`, put out/ on your PATH, and try this in the project's
folder. Both callers print the same process ID, and exit with 3.

    joinrun serve &
    sleep 1
    joinrun run -i src sh -c 'echo "checking in $$"; sleep 2; exit 3' &
    sleep 1
    joinrun run -i src -t 30s sh -c 'echo "checking in $$"; sleep 2; exit 3'

## Asking for a command

    joinrun run [OPTION]... PROGRAM [ARGUMENT]...

| Option | |
|-|-|
| `-C FOLDER` | Where to run it. The default is the current folder |
| `-e NAME`, `-e NAME=VALUE` | A variable to give it. It gets these, PATH and HOME, and no others |
| `-i PATH` | A file that it reads, or a folder of them, named from its own folder |
| `-x PATTERN`, `--exclude` | Leave what matches out of the input folders |
| `-X FILE`, `--exclude-from` | Take such patterns from a file, named from the command's folder |
| `--stdin` | Give it your standard input, of up to 16 MiB |
| `-t DURATION` | How long this caller will wait, as in `30s`. The default is forever |

Repeat `-e`, `-i`, `-x` and `-X` as needed. A caller joins a run if the command, the folder, the
variables, the list of inputs, the patterns and any `--stdin` are all the same, and each input is as
it was when that run began. A file that was changed and put back counts as changed, but one that was
made and removed again doesn't. Only the files that you name are compared, so name the script too if
it may change. An editor and a shell whose PATHs differ can share by both passing the same
`-e PATH=…`.

The daemon can't see your open files. So an `-i` or `-X` that leads to or through one of your
descriptors, as `<(git diff)`, /dev/stdin and /dev/fd/9 do, gives 125, and nothing runs. Use a file
or `--stdin`. Below an input folder, such a link is compared as a link alone.

The command has no terminal, and no input without `--stdin`. Its output and errors go to the caller's
own. The exit code is the command's, or 128 plus the signal that killed it, or one of these:

| Code | |
|-|-|
| 124 | This caller timed out |
| 125 | joinrun failed, and says why. The output may be incomplete |
| 126, 127 | The program can't be run, or wasn't found |
| 141 | Whoever was reading this caller's output closed the pipe |

What a command leaves running gets 1 s, and is then stopped. Callers get a warning and the command's
own exit code. So a slow background filter, as in `exec > >(sort)`, can lose output though the code
is 0. A script avoids this by waiting for its filter, as by ending with `exec >&-; wait $!`.

## Piping text in
With `--stdin`, the command's standard input gives the bytes of yours, and then ends. So a hook can
check an unsaved buffer. This exits with 2, and prints the shell's complaint:

    echo 'if then' | joinrun run --stdin sh -n

Callers share a run if their bytes are the same. So yours are read to the end before anything runs,
and `-t` covers that wait. At a terminal, end them with Ctrl-D. The limit is 16 MiB. With more, or if
they can't be read, you get 125 and nothing runs. The command may read as little of them as it likes.

Without `--stdin`, your standard input is never read, and the command's is /dev/null.

## Leaving paths out
With `-i .` alone, a build's own output, a `git status` or an editor's swap file is a change, and the
next caller gets a new run. So leave those out. The first of these suits most projects.

    joinrun run -i . -X .gitignore -x .git make check
    joinrun run -i . -x __pycache__/ -x '*.swp' python3 -m unittest
    joinrun run -i . -x /build/ -i build/config.h make check

**A command that reads a left-out file can be joined after that file has changed,** and you then get
a result for the old one. If it matters, name it with `-i`, as the last line does. A path that you
name is always kept, and patterns only apply below it.

Patterns mean what they would in a `.gitignore` in the command's folder, wherever their file is.

| Pattern | Leaves out |
|-|-|
| `*.o`, `a?`, `[a-z]*`, `**/name` | Such a name below any input, with a leading dot too. `\` makes a character plain |
| `build/` | Folders only, and not links to them |
| `/build`, `./build`, `gen/*.c`, `doc/**/*.pdf` | Paths from the command's folder, to which these are *tied*. `**` spans folders |
| `!keep.log` | Nothing. It keeps what an earlier pattern matched, unless a folder above is left out |

Tied patterns count from where a path first is the command's folder, from its last `..` on, however
the way there is spelled. So `-i "$PWD"` and `-i ../project` keep what `-i .` does. They don't apply
to a path that never passes through that folder, such as `../lib`. **That goes for `!` too:** with
`*.json` and `!conf/app.json`, ../lib/conf/app.json is left out. Write `!app.json`, or name it with
`-i`.

The last match decides. Files come first, in the order given, and then each `-x`. Callers only share
if they give the same ones in the same order. An empty `-x`, an unclosed `[` or a lone `\` at the end
gives 125. A file of patterns may have comments and blank lines, has none if it's missing, and is an
input itself.

What's left out is never opened or listed. Links are followed, and a file is compared if any path to
it is kept. With either option, a folder's own times and size don't count, but a new folder does.

## The daemon
`joinrun serve` stays in the foreground and logs to standard error. It serves only its own user. Its
socket is in `$JOINRUN_DIR`, or else ~/.local/state/joinrun. Each run's output is kept on that disk,
in a file with no name, until its callers have read it. Its standard input is in such a file too, and
in memory. A command that writes more than `--max-output`, 4G by default, is stopped. Callers wait
their turn if the daemon is short of open files, which with a hard limit of 1,024 takes about 100
runs, 100 callers whose inputs are still being read, or 1,000 other callers.

The daemon's folder may be below an input. What the daemon does there is no change, and any other
file there is compared as usual. So keep its log elsewhere.

An input or a job's folder that blocks, as on a dead mount, holds up only the callers who named it,
until it answers or they time out or leave. That's because a process of its own, `--read-inputs`,
reads each caller's inputs. The daemon's own folder is assumed to answer, and so is the disk that
joinrun itself is on. NOTES.md has the limits on this: a full daemon, and a hang during a start.

An editor can also talk to the file `socket` there directly. Send one line like this, in which only
`command` and `folder` are required, and keep the connection open in both directions, since closing
it is how you leave:

    {"job":{"command":["make","check"],"folder":"/work","variables":{"PATH":"/usr/bin"},"inputs":["src"]},"timeout_ms":30000}

The job may also have the lists `exclude` and `exclude_from`, for `-x` and `-X`. For `--stdin`, put
`stdin` beside the job, in standard base64 with its padding and no line breaks. If that's malformed
or over the limit, the reply is `failed`.

    {"job":{"command":["/bin/cat"],"folder":"/"},"stdin":"aGkK"}

The reply is a series of frames, each a letter, a 32-bit big-endian size and that many bytes. `o` is
output and `e` is errors. The last is `x`, which holds `{"exited":3}`, `{"killed":9}`, or a message
under `not_found`, `not_runnable` or `failed`. If the connection ends without one, you timed out or
the daemon ended.

## What's proved, and what's only tested
Each proof is about one function or one type, and most say that a wrong thing can't happen. These are
only tested, for every rule below: that a good request is served at all, that a request passes
unchanged from one process to the next, and that pipes, files and the socket give back what they
were given.

A *fingerprint* is the hash of your inputs by which the daemon tells whether they have changed.

**You get the job that you asked for.** `joinrun run` sends your command, inputs and patterns as you
gave them. The daemon finds your run by those, your variables and your folder with its links
resolved, and starts that command in that folder with those variables.
Only tested: turning `-e` into variables, making a path absolute, and that the command gets no
terminal and no other variables.

**You don't join a run whose inputs have changed.** Only part of this is proved. Your fingerprint is
taken after you ask, from a list of files that has every path you gave to `-i` or `-X`, whatever is
left out. That list was the same before and after the files were read. You only join a run that has
the same fingerprint.
Only tested: following links, finding the files below a folder, that a changed file changes the
fingerprint and the daemon's own work doesn't, that a descriptor is refused, telling an input that's
changing from one that can't be read, and that inputs are read again after a hold-up.

**If your job is underway, you join it, and you never join one that's over.** The run that you get
has no result yet. Its command is yet to start, or the system has just found its process running,
and it isn't marked as being stopped. If there's such a run with your job and fingerprint, you get no
new one, unless your inputs were changing as they were read. A run starts its command at most once.
Only tested: that the process that's looked up is the command's own, that it's found only until it
exits, and that a run does get marked when the daemon begins to stop it.

**A command gets all of your standard input, and only if you ask.** Without `--stdin`, `joinrun run`
never reads it. With it, it's read to the end before the daemon is asked. You only share a run whose
request had the same bytes, and the command doesn't start until they have all been written to a file.
Only tested: the base64, the limit, that `-t` covers the wait, and that the command is given that
same file, open only for reading. A command can still overwrite it, by opening /dev/stdin to write.

**The last match decides.** Of the patterns that apply in a folder, the last that matches a name says
whether it's left out. If links lead to a folder twice and the second visit is skipped, no name
directly in it is lost by that. Matching a name never crashes.
Only tested: reading the patterns and putting them in order, what each matches and in which folders
(compared with git, and with a plain search through links), that nothing deeper down is lost by a
skipped visit, that the fingerprint leaves out just what the patterns say, and that what's left out
is never touched and never keeps two callers apart.

**An input that hangs holds up nobody else.** Only part of this is proved: the daemon's own process
uses files nowhere but in the functions that keep its own folder, count its open files, and start a
command or the process that reads your inputs.
Only tested: that those functions don't wait on your disk. NOTES.md has the exceptions.

**Nobody else's leaving ends your run.** A caller's coming or going takes nobody else out of a run.
A run is dropped when its last caller has left, and its file of output with it.
Only tested: noticing that a caller has gone, timeouts, that processes are stopped then and only
then, that commands which call `joinrun run` can't keep each other running, and that a crowd leaves
enough open files for those who are in.

**You get all of the output before the status.** All that's read from the command is stored once, in
order, in its own run's file, or else you don't get the command's status. Once a run has ended, the
size of its output and its status never change. You're sent that file from the first byte, with no
gap or repeat, and the status only after the last. `joinrun run` passes each frame on once, as output
or as errors, and doesn't report the status once it has seen a write fail. If the output is found to
have been cut short, a warning comes before the status.
Only tested: finding that it was cut short, writing to standard error and seeing that fail, putting a
frame together from several reads, that waiting callers are woken, and turning a status into an exit
code.

Checked as it runs: that both ends are the same user, that a request is well formed, and that a
run's file isn't shorter than what was stored.

The tests in src/ run the whole program on a simulated machine, with injected faults, and against a
model of callers with different commands, folders, variables, inputs, piped text and timeouts, in
which no two runs write the same bytes. Those in test/, which need Python 3.11 and git, use real
processes, signals and terminals, 300 callers, 500 MB of output, 16 MiB of standard input, 50,000
inputs with 200 patterns, inputs that keep changing, a daemon that may open only 64 files, file
leases, and a seccomp filter that makes a folder hang.
