"""Helpers for the scripts that try the built program, $PROGRAM, with real processes."""
import contextlib
import fcntl
import json
import os
import resource
import signal
import socket
import subprocess
import tempfile
import time
import unittest
from pathlib import Path

PROGRAM = os.environ["PROGRAM"]
PIPE = subprocess.PIPE

# What `finish` gives for `echo ok`.
OK = (0, b"ok\n", b"")

# Under nohup, the programs that we start would ignore this too.
signal.signal(signal.SIGHUP, signal.SIG_DFL)

# The system sends this to ask for a lease back.
signal.signal(signal.SIGIO, lambda *_: None)

# Shell code that waits until the test calls `release`, or has ended and removed its folder.
HOLD = 'while [ ! -e go ] && [ -e "$PWD" ]; do sleep 0.02; done'


def wait_for(condition, seconds=30):
    deadline = time.monotonic() + seconds
    while not condition():
        assert time.monotonic() < deadline, "waited too long"
        time.sleep(0.01)


def is_alive(pid):
    try:
        return ") Z " not in Path(f"/proc/{pid}/stat").read_text()
    except (FileNotFoundError, ProcessLookupError):
        return False


def kill_group(process):
    if process.returncode is None:  # Once it has been waited for, its number may be another's.
        os.killpg(process.pid, signal.SIGKILL)


def finish(caller, seconds=120):
    """Returns a caller's exit code, output and errors."""
    output, errors = caller.communicate(timeout=seconds)
    return caller.returncode, output, errors


def ending(connection):
    """Returns the ending that's sent on a connection whose command writes nothing."""
    with connection.makefile("rb") as reply:
        return json.loads(reply.read()[5:])


class DaemonTest(unittest.TestCase):
    """Each test gets a daemon, an empty folder to work in, and `joinrun` on its PATH."""

    max_open_files = None  # The daemon's hard limit, if it's not to have ours.

    def setUp(self):
        top = Path(self.enterContext(tempfile.TemporaryDirectory())).resolve()
        self.work, self.log = top / "work", top / "log"
        self.gate = top / "gate"  # The commands of `shares` run for as long as this is there.
        self.work.mkdir()
        (top / "bin").mkdir()
        (top / "bin/joinrun").symlink_to(PROGRAM)
        self.env = {"PATH": f"{top}/bin:{os.environ['PATH']}", "HOME": str(top), "JOINRUN_DIR": str(top / "d")}
        self.start_daemon()

    def start_daemon(self, *options, **how):
        with self.log.open("w") as log:
            self.daemon = self.spawn(
                "serve", *options, env={"DAEMON_ONLY": "1"}, stderr=log, **{"preexec_fn": self.limit} | how)
        self.wait_for_log("listening")

    def restart_daemon(self, *options, **how):
        self.daemon.terminate()
        self.daemon.wait()
        self.start_daemon(*options, **how)

    def limit(self):
        if self.max_open_files:
            resource.setrlimit(resource.RLIMIT_NOFILE, (self.max_open_files,) * 2)

    def spawn(self, *arguments, env={}, stdout=PIPE, stderr=PIPE, **how):
        # A daemon that had our terminal would do its work in another process.
        how["start_new_session"] = arguments[0] == "serve"
        process = self.enterContext(subprocess.Popen(
            [PROGRAM, *arguments], cwd=self.work, env=self.env | env, stdout=stdout, stderr=stderr,
            **how))
        self.addCleanup(process.kill)
        return process

    def shell(self, script, *options, **how):
        return self.spawn("run", *options, "sh", "-c", script, **how)

    def start(self, *command, **how):
        """Starts any other program. It's killed with its process group when the test ends."""
        process = self.enterContext(subprocess.Popen(command, cwd=self.work, env=self.env, process_group=0, **how))
        self.addCleanup(kill_group, process)
        return process

    def start_bash(self, script):
        return self.start("bash", "-c", script, stdout=PIPE, stderr=PIPE)

    def bash(self, script):
        """Runs a script here, and not by way of the daemon. Returns what `finish` does."""
        return finish(self.start_bash(script))

    def connect(self, beside={}, **job):
        """Asks for a job on the socket, as an editor might."""
        connection = self.enterContext(socket.socket(socket.AF_UNIX))
        connection.connect(self.env["JOINRUN_DIR"] + "/socket")
        connection.settimeout(120)
        connection.sendall(json.dumps({"job": {"folder": str(self.work)} | job} | beside).encode() + b"\n")
        return connection

    def wait_for_log(self, text, count=1):
        wait_for(lambda: self.log.read_text().count(text) >= count)

    def starts(self):
        return self.log.read_text().count(": started")

    def release(self):
        (self.work / "go").touch()

    def write(self, *names, text="new"):
        for name in names:
            path = self.work / name
            path.parent.mkdir(parents=True, exist_ok=True)
            path.write_text(text)

    @contextlib.contextmanager
    def lease(self, name):
        """Holds up reads of a file, as a dead mount does. Gives a function that waits until one is held up."""
        with (self.work / name).open() as file:
            fcntl.fcntl(file, fcntl.F_SETLEASE, fcntl.F_WRLCK)
            yield lambda: wait_for(lambda: fcntl.fcntl(file, fcntl.F_GETLEASE) != fcntl.F_WRLCK)

    def open_terminal(self):
        """Returns the end where a user types and reads, and the end that programs use."""
        return [self.enterContext(open(end, "r+b", 0)) for end in os.openpty()]

    def check_that_others_are_served(self, *options, seconds):
        other = self.shell("echo ok", "-t", f"{seconds}s", *options)
        self.assertEqual(finish(other, seconds), OK)

    def shares(self, options, between, prelude=""):
        """Whether two callers get one run, if `between` is called, or names a file to write, between them."""
        self.gate.touch()

        def ask():
            caller = self.shell(f"{prelude}echo $$; while [ -e '{self.gate}' ]; do sleep 0.02; done", *options.split())
            return caller, int(caller.stdout.readline())

        first, pid = ask()
        between() if callable(between) else self.write(between, text=str(pid))
        second, other_pid = ask()
        self.gate.unlink()
        self.assertEqual([finish(first), finish(second)], [(0, b"", b"")] * 2)
        return pid == other_pid
