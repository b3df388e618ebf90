#!/usr/bin/env python3
"""The daemon's folder is among the inputs."""
import unittest

from harness import HOLD, DaemonTest


class DaemonFolder(DaemonTest):
    def start_daemon(self):
        self.env["JOINRUN_DIR"] = str(self.work / ".joinrun")
        super().start_daemon()

    def test_what_the_daemon_does_there_is_no_change_but_another_file_is(self):
        for options in ["-i .", "-i . -x *.o", "-i .joinrun"]:
            self.assertTrue(self.shares(options, lambda: None))
            self.assertTrue(self.shares(options, lambda: self.bash("echo hi | joinrun run --stdin cat")))
            self.assertFalse(self.shares(options, ".joinrun/note"))

    def test_callers_who_pipe_text_in_share(self):
        ask = "echo hi | joinrun run --stdin -i . sh -c 'echo $$; sleep 2'"
        first, second = self.bash(f"{ask} & sleep 0.5; {ask}; wait")[1].split()
        self.assertEqual(first, second)

    def test_a_crowd_shares_while_other_commands_come_and_go(self):
        self.start("bash", "-c", "while :; do echo hi | joinrun run --stdin true; done")
        for options in [[], ["-x", "*.o"]]:
            callers = [self.shell(f"echo $$; {HOLD}", "-i", ".", *options) for _ in range(50)]
            self.assertEqual(len({int(caller.stdout.readline()) for caller in callers}), 1)


unittest.main()
