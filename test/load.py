#!/usr/bin/env python3
"""Large outputs, inputs and crowds, and a reader that stalls."""
import os
import resource
import time
import unittest
from pathlib import Path

from harness import HOLD, DaemonTest, finish, wait_for


class Load(DaemonTest):
    def open_files(self):
        return len(os.listdir(f"/proc/{self.daemon.pid}/fd"))

    def peak_megabytes(self):
        status = Path(f"/proc/{self.daemon.pid}/status").read_text()
        return int(status.split("VmHWM:")[1].split()[0]) // 1024

    def test_a_latecomer_gets_a_large_output_that_is_not_held_in_memory(self):
        script = f"head -c 500000000 /dev/zero; touch written; {HOLD}"
        callers = [self.shell(script)]
        wait_for((self.work / "written").exists, 120)
        callers.append(self.shell(script))
        self.wait_for_log("joined")
        self.release()
        for caller in callers:
            size = sum(map(len, iter(lambda: caller.stdout.read(1 << 20), b"")))
            self.assertEqual((size, caller.wait()), (500_000_000, 0))
        self.assertLess(self.peak_megabytes(), 50)

    def test_the_largest_standard_input_is_not_kept_for_each_caller(self):
        (self.work / "big").write_bytes(bytes(16 << 20))
        callers = []
        for joined in range(20):
            with (self.work / "big").open() as big:
                callers.append(self.shell(f"{HOLD}; wc -c", "--stdin", stdin=big))
            self.wait_for_log("run 1: ", joined + 1)
        self.release()
        self.assertEqual([finish(caller) for caller in callers], [(0, b"16777216\n", b"")] * 20)
        self.assertLess(self.peak_megabytes(), 150)

    def test_a_crowd_shares_its_runs_and_leaves_nothing_open(self):
        finish(self.shell("echo warm"))
        time.sleep(0.5)
        idle = self.open_files()
        callers = [self.shell(f"{HOLD}; echo {n % 20} $$") for n in range(300)]
        self.wait_for_log("joined", 280)
        self.release()
        results = [finish(caller) for caller in callers]
        self.assertEqual(results, results[:20] * 15)
        self.assertEqual({code for code, _, _ in results}, {0})
        self.assertEqual(self.starts(), 21)
        wait_for(lambda: self.open_files() <= idle)

    def test_a_command_that_has_started_needs_no_more_files(self):
        caller = self.shell(f"touch began; {HOLD}; echo ok")
        wait_for((self.work / "began").exists)
        resource.prlimit(self.daemon.pid, resource.RLIMIT_NOFILE, (8, 8))
        self.release()
        self.assertEqual(finish(caller), (0, b"ok\n", b""))

    def test_many_inputs_and_a_long_command(self):
        for n in range(10_000):
            (self.work / f"{n}.c").write_text(str(n))
        arguments = ["\x01" * 100_000] * 10
        caller = self.spawn("run", "-i", ".", "printf", "%s", *arguments)
        self.assertEqual(finish(caller), (0, b"\x01" * 1_000_000, b""))

    def test_a_huge_input_holds_up_only_its_own_caller(self):
        with (self.work / "huge").open("w") as file:
            file.truncate(1 << 40)
        slow = self.shell("true", "-i", "huge")
        time.sleep(0.5)
        self.assertEqual(finish(self.shell("echo a")), (0, b"a\n", b""))
        self.assertIsNone(slow.poll())

        # The daemon stops reading the file when its caller leaves.
        busy = self.open_files()
        slow.kill()
        wait_for(lambda: self.open_files() <= busy - 2)

    def test_a_reader_may_stall_for_longer_than_a_sockets_usual_30_seconds(self):
        caller = self.shell("head -c 5000000 /dev/zero")
        time.sleep(33)
        self.assertEqual(finish(caller), (0, bytes(5_000_000), b""))


unittest.main()
