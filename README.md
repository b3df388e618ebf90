# joinrun

A daemon for Linux that lets callers who ask for the same slow command share one execution of it. A
latecomer gets the earlier output and then follows live. The command stops when its last caller
leaves, and a finished result is never used again.

Build it with `stet release -o out/joinrun`, put out/ on your PATH, and try this in the project's
folder. Both callers print the same process ID, and exit with 3.

    joinrun serve &
    sleep 1
    joinrun run -i src sh -c 'echo "checking in $$"; sleep 2; exit 3' &
    sleep 1
    joinrun run -i src -t 30s sh -c 'echo "checking in $$"; sleep 2; exit 3'

## Asking for a command

    joinrun run [OPTION]... PROGRAM [ARGUMENT]...

| Option | |
|-|-|
| `-C FOLDER` | Where to run it. The default is the current folder |
| `-e NAME`, `-e NAME=VALUE` | A variable to give it. It gets these, PATH and HOME, and no others |
| `-i PATH` | A file that it reads, or a folder of them, named from its own folder |
| `-t DURATION` | How long this caller will wait, as in `30s`. The default is forever |

Repeat `-e` and `-i` as needed. A caller joins a run if the command, the folder, the variables and
the list of inputs are all the same, and no input has changed since that run began. Only the files
that you name are compared, so name the script too if it may change. An editor and a shell whose
PATHs differ can share by both passing the same `-e PATH=…`.

The command has no input and no terminal. Its output and errors go to the caller's own. The exit code
is the command's, or 128 plus the signal that killed it, or one of these:

| Code | |
|-|-|
| 124 | This caller timed out |
| 125 | joinrun failed, and says why. The output may be incomplete |
| 126, 127 | The program can't be run, or wasn't found |
| 141 | Whoever was reading this caller's output closed the pipe |

## The daemon
`joinrun serve` stays in the foreground and logs to standard error. It serves only its own user. Its
socket is in `$JOINRUN_DIR`, or else ~/.local/state/joinrun. Each run's output is kept on that disk, in
a file with no name, until its callers have read it. A command that writes more than `--max-output`,
4G by default, is stopped.

An editor can also talk to the file `socket` there directly. Send one line like this, in which only
`command` and `folder` are required, and keep the connection open in both directions, since closing
it is how you leave:

    {"job":{"command":["make","check"],"folder":"/work","variables":{"PATH":"/usr/bin"},"inputs":["src"]},"timeout_ms":30000}

The reply is a series of frames, each a letter, a 32-bit big-endian size and that many bytes. `o` is
output and `e` is errors. The last is `x`, which holds `{"exited":3}`, `{"killed":9}`, or a message
under `not_found`, `not_runnable` or `failed`. If the connection ends without one, you timed out or
the daemon ended.

## What's proved, and what's only tested
These are proved of the daemon's table of runs, in src/runs.stet:
- A caller only gets an unfinished run with its own command, folder, variables and fingerprint of the
  inputs. If there's such a run it joins that, unless its inputs were changing as they were read.
- A caller's coming or going takes nobody else out of a run, and ends no run that has another caller.
- No run is kept once its last caller has left.
- A run's count of output only grows. Once the run has ended, that count and its exit status never
  change, and the status is only due to a caller who has been sent that many bytes.

It's also proved that the daemon seats a caller by a fingerprint that it took for that request, and
that `joinrun run` doesn't report the command's status after a write of its output has failed.

The rest is only tested: that a changed file changes the fingerprint, that the bytes are stored and
delivered intact, timeouts, noticing that a caller has gone, and stopping the processes. The tests in
src/ run the whole program on a simulated machine, against a model and with injected faults. Those in
test/, which need Python 3.11, use real processes and signals, 300 callers and 500 MB of output.
