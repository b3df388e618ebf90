#!/usr/bin/env python3
"""Inputs that lead to the caller's descriptors, or elsewhere in /proc/self."""
import unittest

from harness import OK, DaemonTest, ending


class Descriptors(DaemonTest):
    def test_an_input_that_leads_to_or_through_one_is_refused(self):
        self.write("f")
        (self.work / "l").symlink_to("/dev/fd/9")
        for options, name in [
            ("-i <(cat f)", "/dev/fd/63"), ("-i /dev/fd/9 9<f", "/dev/fd/9"), ("-i /dev/fd/9", "/dev/fd/9"),
            ("-i /proc/self/fd/9 9<f", "/proc/self/fd/9"), ("-i l 9<f", f"{self.work}/l"),
            ("-i /dev/fd/9/f 9<.", "/dev/fd/9/f"), ("-i . -X <(echo '*.o')", "/dev/fd/63"),
            ("-i /dev/stdin <f", "/dev/stdin"), ("-X /dev/stderr", "/dev/stderr"), ("-i /dev/fd", "/dev/fd"),
            ("-i /proc/thread-self/fd/9 9<f", "thread-self/fd/9"), ("-i /proc/self/root/dev/fd/9", "/dev/fd/9"),
            ("-i /proc/$$/fd/9 9<f", "/fd/9"), ("-i /proc/self/task/$$/fd/9 9<f", "/fd/9"),
            ("-i /proc/self/fdinfo", "/proc/self/fdinfo"), ("-i /proc/self/fdinfo/0", "/proc/self/fdinfo/0"),
        ]:
            with self.subTest(options):
                code, output, errors = self.bash(f"exec joinrun run {options} touch ran")
                self.assertEqual((code, output), (125, b""))
                self.assertIn(f'{name}": it leads to a descriptor', errors.decode())
        reply = ending(self.connect(command=["/bin/true"], folder="/", inputs=["/dev/fd/63"]))
        self.assertEqual((list(reply), self.starts(), (self.work / "ran").exists()), (["failed"], 0, False))
        self.assertEqual(self.bash("joinrun run -i nosuch -X neither echo ok"), OK)

    def test_a_link_to_one_in_a_folder_is_compared_as_a_link_alone(self):
        for options in ["-i .", "-i . -x *.o"]:
            self.bash("ln -sfn /dev/stdout access.log; ln -sfn /dev/fd all")
            self.assertTrue(self.shares(options, lambda: None))
            self.assertFalse(self.shares(options, lambda: self.bash("ln -sfn /dev/stderr access.log")))

    def test_the_current_folder_in_proc_is_the_commands(self):
        self.write("sub/f")
        self.assertFalse(self.shares("-C sub -i /proc/self/cwd/f", "sub/f"))


unittest.main()
