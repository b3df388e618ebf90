#!/usr/bin/env python3
"""A daemon that's started from a terminal, as README.md shows."""
import fcntl
import select
import signal
import termios
import unittest

from harness import HOLD, DaemonTest, finish, is_alive, wait_for


def take_terminal():
    signal.signal(signal.SIGINT, signal.SIG_DFL)  # It's ignored if the tests run in the background.
    fcntl.ioctl(0, termios.TIOCSCTTY, 0)


class Terminal(DaemonTest):
    def restart_on_terminal(self, *options):
        """Returns the user's end of the terminal."""
        user, terminal = self.open_terminal()
        self.restart_daemon(*options, stdin=terminal, preexec_fn=take_terminal)
        return user

    def test_a_command_that_can_do_without_a_terminal_is_not_stopped(self):
        self.restart_on_terminal()
        caller = self.spawn("run", "bash", "--norc", "-ic", "echo ok")
        self.assertEqual(finish(caller)[:2], (0, b"ok\n"))

    def test_it_makes_no_difference_to_a_command(self):
        scripts = [
            "echo prompt > /dev/tty",
            "read answer < /dev/tty",
            "stty -echo < /dev/tty",
            "timeout 100 head -1 /dev/tty",  # This one is in a process group of its own.
            "cut -d ' ' -f 7 /proc/self/stat",  # The number of its terminal.
            "env; umask; ulimit -a; ls /proc/self/fd; grep -E 'SigIgn|SigBlk|NoNew' /proc/self/status",
        ]
        expected = [finish(self.shell(script, "-t", "10s")) for script in scripts]
        user = self.restart_on_terminal()
        for script, result in zip(scripts, expected):
            with self.subTest(script):
                self.assertEqual(finish(self.shell(script, "-t", "10s")), result)
        self.assertEqual(select.select([user], [], [], 0)[0], [])

    def test_it_is_stopped_in_the_usual_ways(self):
        ways = {
            signal.SIGINT: lambda user: user.write(b"\x03"),
            signal.SIGHUP: lambda user: user.close(),
            signal.SIGTERM: lambda _: self.daemon.terminate(),
            signal.SIGKILL: lambda _: self.daemon.kill(),
        }
        for way, stop in ways.items():
            with self.subTest(way.name):
                user = self.restart_on_terminal()
                caller = self.shell(f"trap 'sleep 1; touch {way.name}; exit' TERM; echo $$; {HOLD}")
                pid = int(caller.stdout.readline())
                stop(user)
                self.assertEqual((self.daemon.wait(30), finish(caller)[0]), (-way, 125))
                wait_for(lambda: not is_alive(pid))
                self.assertEqual((self.work / way.name).exists(), way != signal.SIGKILL)

    def test_it_keeps_its_options_and_its_exit_code(self):
        self.restart_on_terminal("--max-output", "1K")
        self.assertIn(b"of 1024 bytes", finish(self.spawn("run", "yes"))[2])

        _, terminal = self.open_terminal()
        code, _, errors = finish(self.spawn("serve", stdin=terminal, preexec_fn=take_terminal))
        message = f"joinrun: a daemon is already running in {self.env['JOINRUN_DIR']}\n"
        self.assertEqual((code, errors.decode()), (125, message))


unittest.main()
