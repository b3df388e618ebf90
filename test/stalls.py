#!/usr/bin/env python3
"""joinrun's own messages, when nobody is reading them."""
import contextlib
import os
import socket
import time
import unittest

from harness import HOLD, DaemonTest, finish, is_alive, wait_for

STREAMS = {
    "pipe": os.pipe,
    "socket": lambda: [end.detach() for end in socket.socketpair()],
    "terminal": os.openpty,
}


class Stalls(DaemonTest):
    def open_stream(self, kind):
        """Returns the ends to read from and write to."""
        ends = STREAMS[kind]()
        for end in ends:
            self.addCleanup(os.close, end)
        return ends

    def fill(self, stream):
        os.set_blocking(stream, False)
        for size in [4096, 1, 1]:
            with contextlib.suppress(BlockingIOError):
                while True:
                    os.write(stream, bytes(size))
            time.sleep(0.05)  # A terminal makes a little more room in the background.
        os.set_blocking(stream, True)

    def test_a_daemon_whose_log_is_not_read_goes_on(self):
        for kind in STREAMS:
            with self.subTest(kind):
                self.daemon.kill()
                self.daemon.wait()
                reader, log = self.open_stream(kind)
                self.daemon = self.spawn("serve", stderr=log)
                self.assertIn(b"listening", os.read(reader, 4096))
                self.fill(log)

                self.assertEqual(finish(self.shell("echo a", "-t", "10s")), (0, b"a\n", b""))
                caller = self.shell(f"echo $$; {HOLD}")
                pid = int(caller.stdout.readline())
                caller.kill()
                wait_for(lambda: not is_alive(pid))
                self.daemon.terminate()
                self.daemon.wait(30)

    def test_a_caller_that_cannot_say_what_went_wrong_still_keeps_its_time(self):
        _, errors = self.open_stream("pipe")
        self.fill(errors)
        self.assertEqual(self.spawn("run", "-t", "2s", "./nothing", stderr=errors).wait(15), 127)


unittest.main()
