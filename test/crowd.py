#!/usr/bin/env python3
"""More callers than the daemon has files for."""
import contextlib
import socket
import time
import unittest

from harness import HOLD, PIPE, DaemonTest, finish


class Crowd(DaemonTest):
    max_open_files = 64

    def test_a_crowd_does_not_stop_the_command_that_it_asks_for(self):
        script = f"{HOLD}; echo ok"
        callers = [self.shell(script)]
        self.wait_for_log("started")
        callers += [self.shell(script) for _ in range(100)]
        self.wait_for_log("joined", 20)
        time.sleep(0.5)
        self.release()
        self.assertEqual([finish(caller) for caller in callers], [(0, b"ok\n", b"")] * 101)

    def test_a_crowd_that_wants_different_commands_takes_turns(self):
        (self.work / "big").write_bytes(bytes(2_000_000))
        callers = [self.shell(f"{HOLD}; echo {n}", "-i", "big") for n in range(100)]
        time.sleep(0.5)
        self.release()
        for n, caller in enumerate(callers):
            self.assertEqual(finish(caller), (0, b"%d\n" % n, b""))

    def test_so_does_a_crowd_with_different_standard_inputs(self):
        callers = [self.shell(f"{HOLD}; cat", "--stdin", stdin=PIPE) for _ in range(100)]
        for n, caller in enumerate(callers):
            caller.stdin.write(b"%d" % n)
            caller.stdin.close()
        time.sleep(0.5)
        self.release()
        for n, caller in enumerate(callers):
            self.assertEqual((caller.wait(120), caller.stdout.read()), (0, b"%d" % n))

    def test_commands_that_are_slow_to_stop_still_count(self):
        for n in range(12):
            caller = self.shell(f"trap '' TERM; echo {n}; sleep 100")
            self.assertEqual(caller.stdout.readline(), b"%d\n" % n)
            caller.kill()

    def test_a_caller_who_is_waiting_outside_can_time_out(self):
        callers = [self.shell(HOLD) for _ in range(70)]
        self.wait_for_log("joined", 20)
        time.sleep(0.5)
        self.assertEqual(finish(self.shell("touch ran", "-t", "500ms"))[0], 124)
        self.release()
        self.assertEqual({finish(caller)[0] for caller in callers}, {0})
        self.assertEqual(finish(self.shell("sleep 0.3; test -e ran"))[0], 1)

    def test_a_caller_waits_for_a_place_in_the_sockets_queue_for_over_10_seconds(self):
        for _ in range(70):
            self.shell(HOLD)
        self.wait_for_log("joined", 20)
        time.sleep(0.5)

        # A connection keeps its place in the queue after it's closed.
        with contextlib.suppress(BlockingIOError):
            while True:
                with socket.socket(socket.AF_UNIX) as filler:
                    filler.setblocking(False)
                    filler.connect(self.env["JOINRUN_DIR"] + "/socket")

        patient = self.shell("echo ok")
        self.assertEqual(finish(self.shell("echo ok", "-t", "12s")), (124, b"", b"joinrun: timed out\n"))
        self.release()
        self.assertEqual(finish(patient), (0, b"ok\n", b""))


unittest.main()
