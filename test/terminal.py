#!/usr/bin/env python3
"""A daemon that's started from a terminal, as README.md shows."""
import fcntl
import os
import termios
import unittest

from harness import DaemonTest, finish


def take_terminal():
    os.setsid()
    fcntl.ioctl(0, termios.TIOCSCTTY, 0)


class Terminal(DaemonTest):
    def restart_on_terminal(self):
        """Returns the end of the terminal where its user types and reads."""
        self.daemon.terminate()
        self.daemon.wait()
        user, terminal = (self.enterContext(open(end, "r+b", 0)) for end in os.openpty())
        with self.log.open("w") as log:
            self.daemon = self.spawn("serve", stdin=terminal, stderr=log, preexec_fn=take_terminal)
        self.wait_for_log("listening")
        return user

    def test_a_command_that_can_do_without_a_terminal_is_not_stopped(self):
        self.restart_on_terminal()
        caller = self.spawn("run", "bash", "--norc", "-ic", "echo ok")
        self.assertEqual(finish(caller)[:2], (0, b"ok\n"))


unittest.main()
