#!/usr/bin/env python3
"""Commands that are callers themselves."""
import itertools
import tempfile
import time
import unittest
from pathlib import Path

from harness import HOLD, DaemonTest, finish, is_alive, wait_for


class Nesting(DaemonTest):
    def write_script(self, name, body):
        script = self.work / name
        script.write_text(f"""#!/bin/sh
            ask() {{ JOINRUN_DIR='{self.env["JOINRUN_DIR"]}' $VIA joinrun run "$@"; }}
            {body}\n""")
        script.chmod(0o755)

    def test_a_command_only_finds_a_daemon_elsewhere_if_it_is_given_the_variable(self):
        self.assertEqual(self.bash("joinrun run joinrun run echo hi")[:2], (125, b""))
        self.assertEqual(self.bash("joinrun run -e JOINRUN_DIR joinrun run echo hi"), (0, b"hi\n", b""))

    def test_a_script_that_asks_for_itself_is_refused(self):
        # It means to share its work, but INSIDE isn't named, and so isn't passed on.
        self.write_script("check", '[ "$INSIDE" ] || { export INSIDE=1; ask ./check; exit; }')
        code, _, errors = finish(self.spawn("run", "-t", "10s", "./check"))
        self.assertEqual((code, errors), (125, b"joinrun: a command can't wait for its own run, even by way of others\n"))

    def test_commands_never_keep_each_other_running_once_their_users_have_left(self):
        ways = ["ask NEXT", "VIA=setsid ask NEXT", "(ask NEXT &)"]
        for size, way, all_are_asked in itertools.product([1, 2, 3], ways, [False, True]):
            with self.subTest(size=size, way=way, all_are_asked=all_are_asked):
                # Each command in a ring asks for the next.
                folder = Path(tempfile.mkdtemp(dir=self.work))
                (folder / "pids").touch()
                pids = lambda: (folder / "pids").read_text().split()
                for n in range(size):
                    ask = way.replace("NEXT", f"./{(n + 1) % size}")
                    self.write_script(folder / str(n), f"echo $$ >> pids; {ask}; {HOLD}")

                callers = [self.spawn("run", "-C", folder, f"./{n}") for n in range(size if all_are_asked else 1)]
                wait_for(lambda: len(pids()) == size)
                time.sleep(0.3)
                for caller in callers:
                    caller.kill()
                wait_for(lambda: not any(map(is_alive, pids())), 10)

    def test_commands_share_a_run_that_does_not_wait_for_them(self):
        self.write_script("top", "ask ./left & ask ./right & ask ./base & wait")
        self.write_script("left", "ask ./base")
        self.write_script("right", "ask ./left")
        self.write_script("base", f"{HOLD}; echo ok")
        callers = [self.spawn("run", f"./{name}") for name in ["base", "top"]]
        self.wait_for_log("joined", 3)
        self.release()
        self.assertEqual([finish(caller) for caller in callers], [(0, b"ok\n", b""), (0, b"ok\n" * 3, b"")])
        self.assertEqual(self.starts(), 4)

    def test_a_wait_that_is_over_keeps_nobody_out(self):
        self.write_script("a", f"ask -t 3s ./b 2> /dev/null; touch asked; {HOLD}; echo ok")
        self.write_script("b", 'while [ ! -e asked ] && [ -e "$PWD" ]; do sleep 0.02; done; sleep 0.5; ask ./a')
        callers = [self.spawn("run", f"./{name}") for name in "ba"]
        self.wait_for_log("joined", 2)
        self.release()
        self.assertEqual([finish(caller) for caller in callers], [(0, b"ok\n", b"")] * 2)


unittest.main()
