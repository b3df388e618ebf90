#!/usr/bin/env python3
"""A standard input for the command."""
import base64
import os
import signal
import socket
import time
import unittest

from harness import HOLD, PIPE, DaemonTest, ending, finish, is_alive, wait_for

LIMIT = 16 << 20


def encoded(data):
    return {"stdin": base64.b64encode(data).decode()}


class Piping(DaemonTest):
    def piped(self, data, script, *options):
        """Starts a caller, and gives it all of its input."""
        reader, writer = os.pipe()
        caller = self.shell(script, "--stdin", *options, stdin=reader)
        os.close(reader)
        with open(writer, "wb") as pipe:
            pipe.write(data)
        return caller

    def test_a_linter_gets_the_text(self):
        code, output, errors = self.bash("echo 'if then' | joinrun run --stdin sh -n")
        self.assertEqual((code, output), (2, b""))
        self.assertIn(b"then", errors)
        self.assertEqual(self.bash("joinrun run --stdin wc -c </dev/null"), (0, b"0\n", b""))

    def test_any_bytes_up_to_the_limit(self):
        data = bytes(range(256)) * 65536
        (self.work / "all").write_bytes(data)
        self.assertTrue(self.bash("joinrun run --stdin cat <all") == (0, data, b""))
        self.assertEqual(
            self.bash("head -c 16777216 /dev/zero | joinrun run --stdin wc -c"), (0, b"16777216\n", b""))

    def test_a_file_is_read_from_where_it_has_got_to_and_used_up(self):
        (self.work / "lines").write_text("a\nb\n")
        self.assertEqual(self.bash("{ read a; joinrun run --stdin cat; cat; } <lines"), (0, b"b\n", b""))
        self.assertEqual(self.bash("{ joinrun run --stdin cat; cat; } <lines"), (0, b"a\nb\n", b""))

    def test_the_daemons_limit_counts_five_more_bytes_for_output_and_none_for_input(self):
        self.restart_daemon("--max-output", "1K")
        self.assertEqual(self.bash("joinrun run head -c 1019 /dev/zero"), (0, bytes(1019), b""))
        self.assertEqual(self.bash("joinrun run head -c 1020 /dev/zero")[:2], (125, b""))
        self.assertEqual(self.bash("head -c 5000 /dev/zero | joinrun run --stdin wc -c"), (0, b"5000\n", b""))

    def test_too_much_runs_nothing(self):
        (self.work / "big").write_bytes(bytes(LIMIT + 1))
        for source in ["head -c 16777217 /dev/zero |", "yes |", "<big", "</dev/zero"]:
            self.assertEqual(
                self.bash(f"{source} joinrun run --stdin touch ran"),
                (125, b"", b"joinrun: standard input is over the limit of 16 MiB\n"))
        self.assertEqual((self.starts(), (self.work / "ran").exists()), (0, False))

    def test_an_input_that_cannot_be_read_runs_nothing(self):
        for source in ["</", "<&-", "0>written"]:
            code, _, errors = self.bash(f"joinrun run --stdin touch ran {source}")
            self.assertEqual(code, 125)
            self.assertIn(b"couldn't read standard input", errors)
        self.assertEqual((self.starts(), (self.work / "ran").exists()), (0, False))

    def test_a_command_may_read_none_some_or_all_and_write_first(self):
        for command, code, output in [
            ("sh -c 'exit 3'", 3, b""),
            ("head -n 1", 0, b"y\n"),
            ("sh -c 'head -c 1000000 /dev/zero; cat'", 0, bytes(1_000_000) + b"y\n" * 500_000),
            ("wc -c /dev/stdin", 0, b"1000000 /dev/stdin\n"),
            ("sh -c 'echo overwritten >&0 2>/dev/null; head -n 1' 2>/dev/null", 0, b"y\n"),
        ]:
            result = self.bash(f"yes | head -c 1000000 | joinrun run --stdin {command}")
            self.assertTrue(result == (code, output, b""), command)

    def test_it_acts_like_a_file_given_with_a_less_than_sign(self):
        for script, output in [("read a; cat /dev/stdin", b"a\nb\n"), ("echo x >/dev/stdin; cat", b"x\n")]:
            self.assertEqual(finish(self.piped(b"a\nb\n", script)), (0, output, b""))

    def test_a_program_that_cannot_start_has_its_usual_code(self):
        (self.work / "notes").touch()
        for program, code in [("./nothing", 127), ("./notes", 126), ("./notes/below", 126)]:
            self.assertEqual(self.bash(f"echo hi | joinrun run --stdin {program}")[0], code)

    def test_callers_half_a_second_apart_share(self):
        line = "echo hi | joinrun run --stdin sh -c 'echo $$; cat; sleep 2'"
        first = self.start_bash(line)
        time.sleep(0.5)
        result = self.bash(line)
        self.assertEqual(finish(first), result)
        self.assertEqual((result[0], result[1].split()[1:], result[2]), (0, [b"hi"], b""))

    def test_a_crowd_shares_by_its_bytes(self):
        texts = [b"", b"\xff", b"\xfe", bytes(100_000) + b"a", bytes(100_000) + b"b"] * 4
        callers = [self.piped(text, f"{HOLD}; cat") for text in texts]
        self.wait_for_log("joined", 15)
        self.release()
        self.assertTrue([finish(caller) for caller in callers] == [(0, text, b"") for text in texts])
        self.assertEqual(self.starts(), 5)

    def test_a_timeout_covers_the_wait_for_the_input(self):
        began = time.monotonic()
        caller = self.shell("cat >/dev/null; touch ended", "--stdin", "-t", "1s", stdin=PIPE)
        os.write(caller.stdin.fileno(), b"a\n")
        self.assertEqual(caller.wait(30), 124)
        self.assertLess(time.monotonic() - began, 2)
        caller.stdin.close()
        time.sleep(0.5)
        self.assertEqual((self.starts(), (self.work / "ended").exists()), (0, False))

    def test_the_daemon_counts_that_wait_for_a_caller_who_is_suspended(self):
        began = time.monotonic()
        caller = self.shell(f"echo $$; {HOLD}", "--stdin", "-t", "6s", stdin=PIPE)
        time.sleep(3)
        caller.stdin.close()
        pid = int(caller.stdout.readline())
        caller.send_signal(signal.SIGSTOP)
        wait_for(lambda: not is_alive(pid))
        self.assertLess(time.monotonic() - began, 8.5)

    def test_a_command_that_is_being_stopped_still_has_all_of_its_input(self):
        script = f"trap 'wc -c >part; mv part count; exit' TERM; echo began; {HOLD}"
        count = self.work / "count"
        for stop in [lambda caller: caller.kill(), lambda _: self.daemon.terminate()]:
            caller = self.piped(bytes(1_000_000), script)
            caller.stdout.readline()
            stop(caller)
            wait_for(count.exists)
            self.assertEqual(count.read_text(), "1000000\n")
            count.unlink()

    def test_a_terminal_ends_with_ctrl_d_but_not_by_hanging_up(self):
        for ends in [True, False]:
            user, terminal = self.open_terminal()
            caller = self.shell("cat", "--stdin", stdin=terminal)
            user.write(b"typed\n")
            time.sleep(0.5)
            user.write(b"\x04") if ends else user.close()
            self.assertEqual(finish(caller)[:2], (0, b"typed\n") if ends else (125, b""))
        self.assertEqual(self.starts(), 1)

    def test_without_the_option_the_input_is_left_alone(self):
        (self.work / "lines").write_text("a\nb\n")
        for line in ["printf 'a\\nb\\n' | { joinrun run wc -c; cat; }", "{ joinrun run wc -c; cat; } <lines"]:
            self.assertEqual(self.bash(line), (0, b"0\na\nb\n", b""))


class OnTheSocket(DaemonTest):
    def test_the_command_gets_the_bytes(self):
        with self.connect({"stdin": "aGkK"}, command=["/bin/cat"], folder="/").makefile("rb") as reply:
            self.assertEqual(reply.read(), b'o\0\0\0\3hi\nx\0\0\0\14{"exited":0}')

    def test_the_limit_is_16_mib(self):
        command = ["/bin/sh", "-c", f"test $(/usr/bin/wc -c) = {LIMIT}"]
        self.assertEqual(ending(self.connect(encoded(bytes(LIMIT)), command=command)), {"exited": 0})
        for size in [LIMIT + 1, 2 * LIMIT, 3 * LIMIT, 5 * LIMIT]:
            self.assertIn("16 MiB", ending(self.connect(encoded(bytes(size)), command=command))["failed"])
        self.assertEqual(self.starts(), 1)

    def test_a_request_that_is_cut_short_runs_nothing(self):
        with socket.socket(socket.AF_UNIX) as connection:
            connection.connect(self.env["JOINRUN_DIR"] + "/socket")
            connection.sendall(b'{"job":{"command":["/bin/cat"],"folder":"/"},"stdin":"aGkK')
        self.wait_for_log("dropped a caller")
        self.assertEqual(self.starts(), 0)

    def test_a_malformed_one_is_refused(self):
        for stdin in ["!", "aGk", 5, [104, 105]]:
            self.assertEqual(list(ending(self.connect({"stdin": stdin}, command=["/bin/cat"]))), ["failed"])
        self.assertEqual(self.starts(), 0)


unittest.main()
