"""Makes paths hang, as on a dead mount, for every process that this one starts.

A seccomp filter passes each openat2 and preadv2, by which Stet looks up a path and reads a file, to
a thread here. That lets the call go on, or holds it back.
"""
import contextlib
import ctypes
import fcntl
import os
import platform
import struct
import threading

SECCOMP, OPENAT2 = {"x86_64": 317, "aarch64": 277}[platform.machine()], 437
PREADV2 = {"x86_64": 327, "aarch64": 286}[platform.machine()]
RECEIVE, SEND = 0xC0502100, 0xC0182101


def install_filter():
    libc = ctypes.CDLL(None)
    rules = ctypes.create_string_buffer(b"".join(struct.pack("HBBI", *rule) for rule in [
        (0x20, 0, 0, 0),  # Load the call's number.
        (0x15, 1, 0, OPENAT2),  # If it's this one
        (0x15, 0, 1, PREADV2),  # or this,
        (0x06, 0, 0, 0x7FC00000),  # ask the listener,
        (0x06, 0, 0, 0x7FFF0000)]))  # and otherwise allow it.
    libc.prctl(38, 1, 0, 0, 0)  # PR_SET_NO_NEW_PRIVS
    listener = libc.syscall(SECCOMP, 1, 8, struct.pack("HP", 5, ctypes.addressof(rules)))
    assert listener >= 0, "this system has no seccomp listeners"
    return listener


class Hang:
    """While it's entered, calls of a kind on paths that contain `name` hang, apart from the first `after`."""

    current = None
    lock = threading.Lock()

    def __init__(self, name, after=0, kind=OPENAT2):
        self.name, self.after, self.kind, self.held = name.encode(), after, kind, []
        self.threads = []  # Who made each of those calls.

    def __enter__(self):
        Hang.current = self
        return self

    def __exit__(self, *_):
        self.end()

    def end(self):
        with Hang.lock:
            Hang.current = None
        while self.held:
            let_go(self.held.pop())

    def holds(self, call, thread, kind, path):
        if kind != self.kind or self.name not in path:
            return False
        self.threads.append(thread)
        if len(self.threads) <= self.after:
            return False
        self.held.append(call)
        return True


def let_go(call):
    with contextlib.suppress(FileNotFoundError):  # Its process may have been killed.
        fcntl.ioctl(LISTENER, SEND, struct.pack("QqiI", call, 0, 0, 1))


def read_path(thread, address):
    with contextlib.suppress(OSError), open(f"/proc/{thread}/mem", "rb", 0) as memory:
        memory.seek(address)
        return memory.read(4096).split(b"\0")[0]
    return b""


def path_of_file(thread, file):
    with contextlib.suppress(OSError):
        return os.readlink(f"/proc/{thread}/fd/{file}").encode()
    return b""


def answer_calls():
    while True:
        with contextlib.suppress(FileNotFoundError, InterruptedError):
            notice = fcntl.ioctl(LISTENER, RECEIVE, bytes(80))
            call, thread, kind, file, address = struct.unpack_from("QI4xi12xQQ", notice)
            path = read_path(thread, address) if kind == OPENAT2 else path_of_file(thread, file)
            with Hang.lock:
                if not (Hang.current and Hang.current.holds(call, thread, kind, path)):
                    let_go(call)


LISTENER = install_filter()
threading.Thread(target=answer_calls, daemon=True).start()
