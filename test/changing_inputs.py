#!/usr/bin/env python3
"""Inputs that keep changing while they are read."""
import sys
import unittest

from harness import DaemonTest

# It gives one name each kind in turn, as fast as it can.
CHURN = """
import os
os.makedirs("package/deep")
for n in range(5):
    open(f"package/deep/{n}", "w").close()
while True:
    for target in ["nothing", "package", "name"]:
        os.symlink(target, "name")
        os.remove("name")
        os.rename("package", "name")
        os.rename("name", "package")
        with open("name", "wb", 0) as file:
            file.write(bytes(200_000))
            file.truncate(0)
        os.remove("name")
"""


class ChangingInputs(DaemonTest):
    def answers(self, count, options):
        """Returns each different line that this many callers in turn print."""
        _, output, _ = self.bash(f"for i in $(seq {count}); do joinrun run {options} echo ok 2>&1; done")
        self.assertEqual(len(output.splitlines()), count)
        return set(output.splitlines())

    def test_links_that_are_being_removed(self):
        for options in ["", "-x '*.o'"]:
            script = f"""
                for i in $(seq 20); do
                  mkdir bin; (cd bin; ln -s ../l{{1..2000}} .)
                  joinrun run -i . {options} echo ok & sleep 0.01; rm -r bin; wait
                done"""
            self.assertEqual(self.bash(script), (0, b"ok\n" * 20, b""))

    def test_names_that_keep_changing_kind(self):
        self.start("bash", "-c", "while :; do ln -s a l; rm l; mkdir l; mv l m; rmdir m; touch l; rm l; done")
        self.assertEqual(self.answers(1000, "-i ."), {b"ok"})

    def test_names_that_do_so_faster(self):
        self.start(sys.executable, "-c", CHURN)
        for options in ["-i .", "-i . -x '*.o'", "-i name -i name/deep/1 -i package/deep/2"]:
            self.assertEqual(self.answers(300, options), {b"ok"})

    def test_what_cannot_be_read_is_refused_all_the_while(self):
        (self.work / "bad").symlink_to("/proc/self/mem")  # Even root can't read its first page.
        self.start(sys.executable, "-c", CHURN)
        [answer] = self.answers(100, "-i .")
        self.assertIn(b'/bad": ', answer)


unittest.main()
