#!/usr/bin/env python3
"""Inputs that block. A write lease holds up a read, as a dead mount does."""
import mmap
import signal
import time
import unittest

from harness import HOLD, DaemonTest, finish, is_alive, wait_for


class BlockedInputs(DaemonTest):
    max_open_files = 1024

    def setUp(self):
        super().setUp()
        for name in ["held", "free"]:
            (self.work / name).write_text(name)

    def test_only_the_caller_who_named_it_waits(self):
        with self.lease("held") as wait_until_blocked:
            stuck = self.shell("echo ran", "-i", "held")
            wait_until_blocked()
            self.check_that_others_are_served("-i", "free", seconds=1)
            self.assertIsNone(stuck.poll())
        self.assertEqual(finish(stuck), (0, b"ran\n", b""))

    def test_output_goes_on_and_commands_are_stopped(self):
        following = self.shell("echo a; sleep 2; echo b", "-t", "5s")
        leaving = self.shell("echo $$; exec sleep 100")
        pid = int(leaving.stdout.readline())
        self.wait_for_log("started", 2)
        with self.lease("held") as wait_until_blocked:
            self.shell("echo ran", "-i", "held")
            wait_until_blocked()
            leaving.kill()
            wait_for(lambda: not is_alive(pid), 1)
            self.assertEqual(finish(following), (0, b"a\nb\n", b""))

    def test_callers_who_have_left_take_no_room_and_start_nothing(self):
        with self.lease("held"):
            for _ in range(300):
                self.assertEqual(finish(self.shell("touch ran", "-i", "held", "-t", "20ms"))[0], 124)
            self.check_that_others_are_served("-i", "free", seconds=1)
        time.sleep(1)
        self.assertEqual((self.starts(), (self.work / "ran").exists()), (1, False))

    def test_the_daemon_stops_at_once(self):
        with self.lease("held") as wait_until_blocked:
            stuck = self.shell("echo ran", "-i", "held")
            wait_until_blocked()
            self.daemon.terminate()
            self.assertEqual((self.daemon.wait(1), finish(stuck)[0]), (-signal.SIGTERM, 125))

    def test_a_change_while_callers_wait_parts_them_from_the_old_run_but_not_from_each_other(self):
        def ask():
            return self.shell(f"cat source; echo $$; {HOLD}", "-i", "held", "-i", "source")

        # The second write to a mapped page leaves the file's times as they were.
        (self.work / "source").write_text("...")
        with (self.work / "source").open("r+b") as file, mmap.mmap(file.fileno(), 0) as mapping:
            mapping[:] = b"old"
            self.assertEqual(ask().stdout.readline()[:3], b"old")
            with self.lease("held") as wait_until_blocked:
                waiting = [ask(), ask()]
                wait_until_blocked()
                time.sleep(1)
                mapping[:] = b"new"
            first, second = [caller.stdout.readline() for caller in waiting]
        self.assertEqual((first[:3], second), (b"new", first))

    def test_a_start_that_is_stuck_does_not_hold_up_what_another_command_left_running(self):
        (self.work / "held").write_text("#!/bin/sh\necho ran\n")
        (self.work / "held").chmod(0o755)
        with self.lease("held") as wait_until_blocked:
            stuck = self.spawn("run", "./held")
            wait_until_blocked()
            other = self.shell("(sleep 0.1; joinrun run echo ok) &", "-e", "JOINRUN_DIR")
            self.assertEqual(finish(other), (0, b"ok\n", b""))
        self.assertEqual(finish(stuck), (0, b"ran\n", b""))


unittest.main()
