#!/usr/bin/env python3
"""Commands that are callers themselves."""
import unittest

from harness import HOLD, PROGRAM, DaemonTest, finish, is_alive, wait_for


class Nesting(DaemonTest):
    def write(self, name, body):
        script = self.work / name
        script.write_text(f"""#!/bin/sh
            ask() {{ JOINRUN_DIR='{self.env["JOINRUN_DIR"]}' $VIA '{PROGRAM}' run "$@"; }}
            {body}\n""")
        script.chmod(0o755)

    def test_a_script_that_asks_for_itself_is_refused(self):
        # It means to share its work, but INSIDE isn't named, and so isn't passed on.
        self.write("check", '[ "$INSIDE" ] || { export INSIDE=1; ask ./check; exit; }')
        code, _, errors = finish(self.spawn("run", "-t", "10s", "./check"))
        self.assertEqual((code, errors), (125, b"joinrun: a command can't wait for its own run, even by way of others\n"))


unittest.main()
