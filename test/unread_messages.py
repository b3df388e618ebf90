#!/usr/bin/env python3
"""joinrun's own messages, when nobody is reading them."""
import contextlib
import os
import socket
import time
import unittest

from harness import HOLD, DaemonTest, finish, is_alive, wait_for

STREAMS = {
    "pipe": os.pipe,
    "socket": lambda: [end.detach() for end in socket.socketpair()],
    "terminal": os.openpty,
}


class UnreadMessages(DaemonTest):
    def open_stream(self, kind):
        """Returns the ends to read from and write to."""
        ends = STREAMS[kind]()
        for end in ends:
            self.addCleanup(os.close, end)
        return ends

    def fill(self, stream):
        os.set_blocking(stream, False)
        for size in [4096, 1, 1]:
            with contextlib.suppress(BlockingIOError):
                while True:
                    os.write(stream, bytes(size))
            time.sleep(0.05)  # A terminal makes a little more room in the background.
        os.set_blocking(stream, True)

    def test_a_daemon_whose_log_is_not_read_goes_on(self):
        for kind in STREAMS:
            with self.subTest(kind):
                self.daemon.kill()
                self.daemon.wait()
                reader, log = self.open_stream(kind)
                self.daemon = self.spawn("serve", stderr=log)
                self.assertIn(b"listening", os.read(reader, 4096))
                self.fill(log)

                self.assertEqual(finish(self.shell("echo a", "-t", "10s")), (0, b"a\n", b""))
                caller = self.shell(f"echo $$; {HOLD}")
                pid = int(caller.stdout.readline())
                caller.kill()
                wait_for(lambda: not is_alive(pid))
                self.daemon.terminate()
                self.daemon.wait(30)

    def test_a_caller_that_cannot_say_what_went_wrong_still_keeps_its_time(self):
        (self.work / "notes").touch()
        failures = [
            (127, ["./nothing"], {}),
            (126, ["./notes"], {}),
            (125, ["-i", "/dev/null", "true"], {}),
            (125, ["-C", "nowhere", "true"], {}),
            (125, ["true"], {"env": {"JOINRUN_DIR": str(self.work)}}),
            (125, ["echo"], {"stdout": self.enterContext(open("/dev/full", "w"))}),
            (124, ["sleep", "100"], {}),
        ]
        for kind in STREAMS:
            with self.subTest(kind):
                _, errors = self.open_stream(kind)
                self.fill(errors)
                callers = [
                    self.spawn("run", "-t", "2s", *arguments, stderr=errors, **how)
                    for _, arguments, how in failures]
                self.assertEqual([caller.wait(15) for caller in callers], [code for code, _, _ in failures])

    def test_a_message_waits_for_its_reader_while_there_is_time(self):
        for options in [[], ["-t", "1m"]]:
            reader, errors = self.open_stream("pipe")
            self.fill(errors)
            caller = self.spawn("run", *options, "./nothing", stderr=errors)
            time.sleep(1)
            received = os.read(reader, 1 << 20)
            self.assertEqual(caller.wait(15), 127)
            os.write(errors, b".")
            received += os.read(reader, 1 << 20)
            self.assertEqual(received.lstrip(b"\0"), b"joinrun: ./nothing: command not found\n.")


unittest.main()
