#!/usr/bin/env python3
"""A job's folder that hangs, at any point from the caller's first look to the command's start."""
import itertools
import os
import signal
import time
import unittest

from hang_helpers import PREADV2, Hang
from harness import HOLD, DaemonTest, ending, finish, wait_for


class BlockedFolder(DaemonTest):
    max_open_files = 64

    def setUp(self):
        super().setUp()
        self.mount = self.work / "the-mount"
        self.mount.mkdir()
        (self.mount / "a").touch()

    def each_hang(self, *options):
        """For each call on the mount that a job takes, yields a caller that's stuck in it, and the Hang."""
        for after in itertools.count():
            with Hang("the-mount", after) as hang:
                caller = self.shell("touch ran", "-C", self.mount, "-i", "a", *options)
                wait_for(lambda: hang.held or caller.poll() is not None)
                if not hang.held:
                    return self.assertGreater(after, 5)
                if self.is_the_known_gap(hang):
                    hang.end()
                    finish(caller)
                    (self.mount / "ran").unlink(missing_ok=True)
                    continue
                yield caller, hang

    def is_the_known_gap(self, hang):
        """The daemon's own thread may only make a call that another of its threads has just made."""
        own = self.daemon.pid
        others = {int(thread) for thread in os.listdir(f"/proc/{own}/task")} - {own}
        return hang.threads[-1] == own and hang.threads[-2] in others

    def test_a_caller_whose_standard_input_is_there_times_out(self):
        with (self.mount / "a").open() as file, Hang("the-mount", kind=PREADV2) as hang:
            caller = self.shell("true", "--stdin", "-t", "1s", stdin=file)
            self.assertEqual((caller.wait(10), len(hang.held), self.starts()), (124, 1, 0))

    def test_only_its_caller_waits(self):
        for caller, hang in self.each_hang():
            self.check_that_others_are_served(seconds=3)
            self.assertIsNone(caller.poll())
            hang.end()
            self.assertEqual(finish(caller), (0, b"", b""))

    def test_its_caller_times_out_and_nothing_is_started_later(self):
        for caller, hang in self.each_hang("-t", "1s"):
            self.assertEqual(caller.wait(5), 124)
            self.check_that_others_are_served(seconds=3)
            hang.end()
            time.sleep(0.1)
            self.assertFalse((self.mount / "ran").exists())

    def test_the_daemon_stops_at_once(self):
        for caller, _ in self.each_hang():
            self.daemon.terminate()
            self.assertEqual(self.daemon.wait(1), -signal.SIGTERM)
            caller.kill()
            self.start_daemon()

    def test_its_caller_never_joins_a_run_whose_inputs_changed_while_it_waited(self):
        source = self.work / "was-read-first"

        def ask():
            return self.shell(f"cat {source}; {HOLD}", "-C", self.mount, "-i", "a", "-i", source)

        for after in itertools.count():
            source.write_text("old\n")
            first = ask()
            self.assertEqual(first.stdout.readline(), b"old\n")
            with Hang("the-mount", after) as hang:
                late = ask()
                wait_for(lambda: hang.held or "joined" in self.log.read_text())
                if not hang.held:
                    return self.assertGreater(after, 5)
                time.sleep(0.6)
                source.write_text("new\n")
            self.assertEqual(late.stdout.readline(), b"new\n", f"it hung after {after} calls")
            first.kill()
            late.kill()

    def test_a_caller_who_leaves_it_out_never_touches_it(self):
        with Hang("the-mount") as hang:
            for pattern in ["the-mount", "the-mount/"]:
                caller = self.shell("echo ok", "-t", "3s", "-i", ".", "-x", pattern)
                self.assertEqual((finish(caller), hang.threads), ((0, b"ok\n", b""), []))

    def test_callers_who_have_left_keep_no_files_or_processes(self):
        def usage():
            tasks = f"/proc/{self.daemon.pid}/task"
            with open(f"{tasks}/{self.daemon.pid}/children") as children:
                return len(os.listdir(f"/proc/{self.daemon.pid}/fd")), children.read()

        self.check_that_others_are_served(seconds=3)
        time.sleep(0.5)
        idle = usage()
        with Hang("the-mount") as hang:
            for left in range(100):
                with self.connect(command=["true"], folder=str(self.mount)):
                    wait_for(lambda: len(hang.held) > left)
            wait_for(lambda: usage() == idle)
            self.check_that_others_are_served(seconds=3)
            staying = self.connect(command=["true"], folder=str(self.mount))
        self.assertEqual((ending(staying), self.starts()), ({"exited": 0}, 3))


unittest.main()
