#!/usr/bin/env python3
"""A standard input for the command."""
import base64
import unittest

from harness import DaemonTest, ending

LIMIT = 16 << 20


def encoded(data):
    return {"stdin": base64.b64encode(data).decode()}


class OnTheSocket(DaemonTest):
    def test_the_command_gets_the_bytes(self):
        with self.connect({"stdin": "aGkK"}, command=["/bin/cat"], folder="/").makefile("rb") as reply:
            self.assertEqual(reply.read(), b'o\0\0\0\3hi\nx\0\0\0\14{"exited":0}')

    def test_the_limit_is_16_mib(self):
        command = ["/bin/sh", "-c", f"test $(/usr/bin/wc -c) = {LIMIT}"]
        self.assertEqual(ending(self.connect(encoded(bytes(LIMIT)), command=command)), {"exited": 0})
        for size in [LIMIT + 1, 2 * LIMIT]:
            self.assertIn("16 MiB", ending(self.connect(encoded(bytes(size)), command=command))["failed"])
        self.assertEqual(self.starts(), 1)

    def test_a_malformed_one_is_refused(self):
        for stdin in ["!", "aGk", 5, [104, 105]]:
            self.assertEqual(list(ending(self.connect({"stdin": stdin}, command=["/bin/cat"]))), ["failed"])
        self.assertEqual(self.starts(), 0)


unittest.main()
