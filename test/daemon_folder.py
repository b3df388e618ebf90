#!/usr/bin/env python3
"""The daemon's folder is among the inputs."""
import unittest

from harness import HOLD, DaemonTest


class DaemonFolder(DaemonTest):
    def start_daemon(self):
        self.env["JOINRUN_DIR"] = str(self.work / ".joinrun")
        super().start_daemon()

    def test_what_the_daemon_does_there_is_no_change_but_another_file_is(self):
        for options in ["-i .", "-i . -x *.o", "-i .joinrun"]:
            self.assertTrue(self.shares(options, lambda: None))
            self.assertTrue(self.shares(options, lambda: self.bash("echo hi | joinrun run --stdin cat")))
            self.assertFalse(self.shares(options, ".joinrun/note"))

    def test_a_name_like_the_daemons_own_is_only_compared_if_it_is_named(self):
        self.assertTrue(self.shares("-i .joinrun", ".joinrun/tmp-1-2-3-4"))
        self.assertFalse(self.shares("-i .joinrun", ".joinrun/tmp-1-2-3-x"))
        (self.work / ".joinrun/tmp-1-2-3-4").unlink()
        self.assertFalse(self.shares("-i .joinrun -i .joinrun/tmp-1-2-3-4", ".joinrun/tmp-1-2-3-4"))

    def test_callers_who_pipe_text_in_share(self):
        ask = "echo hi | joinrun run --stdin -i . sh -c 'echo $$; sleep 2'"
        first, second = self.bash(f"{ask} & sleep 0.5; {ask}; wait")[1].split()
        self.assertEqual(first, second)

    def test_a_crowd_shares_while_other_commands_come_and_go(self):
        self.start("bash", "-c", "while :; do echo hi | joinrun run --stdin true; done")
        for options in [[], ["-x", "*.o"]]:
            callers = [self.shell(f"echo $$; {HOLD}", "-i", ".", *options) for _ in range(50)]
            self.assertEqual(len({int(caller.stdout.readline()) for caller in callers}), 1)


unittest.main()
