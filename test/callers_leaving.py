#!/usr/bin/env python3
"""What happens to a command when callers leave, time out or lose their daemon."""
import signal
import time
import unittest

from harness import HOLD, DaemonTest, finish, is_alive, wait_for

# It prints its own process ID, and that of a child that's hard to stop.
FAMILY = f"""
    trap 'touch cleaned; exit' TERM
    setsid sh -c 'trap "" TERM; echo $PPID $$; exec sleep 100' &
    {HOLD}"""

CUT_SHORT = b"joinrun: stopped what the command left running, so the output may be incomplete\n"


class CallersLeaving(DaemonTest):
    def start_family(self, *options):
        caller = self.shell(FAMILY, *options)
        pids = caller.stdout.readline().decode().split()
        self.assertEqual(len(pids), 2)
        return caller, pids

    def wait_until_gone(self, pids):
        wait_for(lambda: not any(map(is_alive, pids)))

    def test_only_the_last_to_leave_stops_the_command(self):
        callers = [self.start_family() for _ in range(3)]
        ways = [signal.SIGTERM, signal.SIGHUP, signal.SIGKILL]
        for left, ((caller, pids), way) in enumerate(zip(callers, ways), 1):
            self.assertTrue(all(map(is_alive, pids)))
            self.assertFalse((self.work / "cleaned").exists())
            caller.send_signal(way)
            self.wait_for_log("a caller left", left)
            time.sleep(0.3)

        self.wait_until_gone(pids)
        self.assertTrue((self.work / "cleaned").exists())
        self.assertEqual(self.starts(), 1)

    def test_a_run_that_is_being_stopped_is_not_joined(self):
        caller, stopping = self.start_family()
        caller.kill()
        self.wait_for_log("a caller left")
        _, fresh = self.start_family()
        self.wait_until_gone(stopping)
        self.assertTrue(all(map(is_alive, fresh)))

    def test_what_a_command_leaves_behind_ends_with_it(self):
        caller, pids = self.start_family()
        self.release()
        self.assertEqual(finish(caller)[0], 0)
        self.assertFalse(any(map(is_alive, pids)))

    def test_what_a_command_leaves_behind_has_time_to_write(self):
        caller = self.shell("(sleep 0.1; echo late) & echo early; exit 3")
        code, output, errors = finish(caller)
        self.assertEqual((code, sorted(output.split()), errors), (3, [b"early", b"late"], b""))

    def test_callers_are_told_if_what_a_command_leaves_behind_is_cut_short(self):
        # The command has written its result, but its filter hasn't passed that on yet.
        caller = self.spawn("run", "bash", "-c", "exec > >(sleep 100; cat); echo result")
        self.assertEqual(finish(caller), (0, b"", CUT_SHORT))

        leftovers = ["setsid sleep 100", "(trap '' TERM; sleep 100)", "(trap 'exit 0' TERM; sleep 100 & wait)"]
        for caller in [self.shell(f"{leftover} & exit 3") for leftover in leftovers]:
            self.assertEqual(finish(caller), (3, b"", CUT_SHORT))

    def test_a_script_that_waits_for_its_filter_loses_nothing(self):
        script = "exec > >(sleep 2; sort); echo b; echo a"
        callers = [self.spawn("run", "bash", "-c", script + end) for end in ["", "; exec >&-; wait $!"]]
        self.assertEqual([finish(caller) for caller in callers], [(0, b"", CUT_SHORT), (0, b"a\nb\n", b"")])

    def test_a_timeout_is_one_callers_own(self):
        script = f"echo a; {HOLD}; echo b"
        patient = self.shell(script)
        self.wait_for_log("started")
        self.assertEqual(finish(self.shell(script, "-t", "2s")), (124, b"a\n", b"joinrun: timed out\n"))
        for _ in range(20):
            self.assertEqual(finish(self.shell(script, "-t", "20ms"))[0], 124)
        self.release()
        self.assertEqual(finish(patient), (0, b"a\nb\n", b""))

    def test_a_caller_times_out_though_nobody_reads_from_it(self):
        for stream in "12":
            caller = self.shell(f"head -c 5000000 /dev/zero >&{stream}; {HOLD}", "-t", "1s")
            self.assertEqual(caller.wait(30), 124)

    def test_a_suspended_caller_times_out(self):
        caller, pids = self.start_family("-t", "3s")
        caller.send_signal(signal.SIGSTOP)
        self.wait_until_gone(pids)
        caller.send_signal(signal.SIGCONT)
        self.assertEqual(finish(caller)[0], 124)

    def test_a_closed_pipe_is_leaving(self):
        caller = self.spawn("run", "yes")
        caller.stdout.close()
        self.assertEqual(caller.wait(30), 141)
        self.wait_for_log("the command was stopped")

    def test_stopping_the_daemon_lets_its_commands_clean_up(self):
        caller, pids = self.start_family()
        self.daemon.terminate()
        self.assertEqual(self.daemon.wait(30), -signal.SIGTERM)
        self.wait_until_gone(pids)
        self.assertTrue((self.work / "cleaned").exists())
        self.assertEqual(finish(caller)[0], 125)

    def test_killing_the_daemon_kills_its_commands(self):
        caller, pids = self.start_family()
        self.daemon.kill()
        self.wait_until_gone(pids)
        self.assertEqual(finish(caller)[0], 125)


unittest.main()
