#!/usr/bin/env python3
"""Who joins which run, and what they and the command get."""
import itertools
import mmap
import os
import resource
import shutil
import subprocess
import unittest

from harness import HOLD, DaemonTest, ending, finish, is_alive, wait_for


class Sharing(DaemonTest):
    def test_everyone_gets_the_same_bytes(self):
        script = f"""
            head -c 3000000 /dev/urandom | tee out; head -c 200000 /dev/urandom | tee err >&2
            {HOLD}
            head -c 3000000 /dev/urandom | tee -a out; exit 7"""
        first = self.shell(script)
        early = first.stdout.raw.read(1)
        callers = [self.shell(script) for _ in range(8)]
        self.wait_for_log("joined", 8)
        self.release()

        # Nobody is reading from the first caller, or from those later in the list.
        results = [finish(caller) for caller in callers]
        code, output, errors = finish(first)
        results.append((code, early + output, errors))
        expected = (7, (self.work / "out").read_bytes(), (self.work / "err").read_bytes())
        self.assertTrue(all(result == expected for result in results))
        self.assertEqual(self.starts(), 1)

    def test_a_finished_run_is_not_joined_while_someone_still_reads_it(self):
        script = "echo $$; head -c 5000000 /dev/zero"
        slow = self.shell(script)
        self.wait_for_log("exited with 0")
        self.assertNotEqual(finish(self.shell(script))[1][:20], finish(slow)[1][:20])

    def test_a_command_that_has_exited_is_not_joined_while_its_leftovers_run(self):
        # A leftover may or may not hold the command's output open.
        for leftover in ["sleep 5 >/dev/null 2>&1", "sleep 5"]:
            script = f"trap '' TERM; echo $$; {leftover} &"
            first = self.shell(script)
            pid = first.stdout.readline()
            wait_for(lambda: not is_alive(int(pid)))
            code, output, _ = finish(self.shell(script))
            self.assertEqual((code, finish(first)[0]), (0, 0))
            self.assertNotEqual(int(output), int(pid))

    def test_each_change_of_an_input_gets_a_new_run(self):
        source = self.work / "src" / "a.c"
        source.parent.mkdir()
        source.write_text("one")
        callers = []

        def ask():
            caller = self.shell(f"cat src/a.c; {HOLD}", "-i", "src")
            self.assertEqual(caller.stdout.raw.read(3), source.read_bytes())
            callers.append(caller)

        ask()
        was = source.stat()
        source.write_text("two")
        os.utime(source, ns=(was.st_atime_ns, was.st_mtime_ns))
        ask()

        # The second write to a mapped page leaves the file's times as they were.
        with source.open("r+b") as file, mmap.mmap(file.fileno(), 0) as mapping:
            for text in [b"six", b"ten"]:
                mapping[:] = text
                ask()

        ask()
        self.release()
        self.assertEqual([finish(caller)[0] for caller in callers], [0] * 5)
        self.assertEqual(self.starts(), 4)

    def test_the_command_gets_only_the_named_variables(self):
        options = ["-e", "NAMED", "-e", "UNSET", "-e", "GIVEN=a=b"]
        caller = self.spawn("run", *options, "env", env={"NAMED": "1", "OTHER": "2"})
        self.assertEqual(
            sorted(finish(caller)[1].decode().splitlines()),
            ["GIVEN=a=b", f"HOME={self.env['HOME']}", "NAMED=1", f"PATH={self.env['PATH']}"])

    def test_the_command_has_the_daemons_umask(self):
        self.restart_daemon(umask=0o022)
        self.assertEqual(self.bash("umask 077; joinrun run sh -c umask"), (0, b"0022\n", b""))

    def test_the_command_may_gain_privileges_as_it_would_from_a_shell(self):
        command = ["grep", "NoNewPrivs", "/proc/self/status"]
        self.assertEqual(finish(self.spawn("run", *command))[1], subprocess.check_output(command))

    def test_the_program_is_found_by_the_callers_path_and_folder(self):
        tool = self.work / "sub" / "tool"
        tool.parent.mkdir()
        tool.write_text("#!/bin/sh\npwd\n")
        tool.chmod(0o755)
        expected = (0, f"{tool.parent}\n".encode(), b"")
        self.assertEqual(finish(self.spawn("run", "-C", "sub", "./tool")), expected)
        caller = self.spawn("run", "-C", "sub", "tool", env={"PATH": str(tool.parent)})
        self.assertEqual(finish(caller), expected)

    def test_names_need_not_be_utf8(self):
        folder = self.work / os.fsdecode(b"\xff")
        folder.mkdir()
        (folder / os.fsdecode(b"\xfe")).write_text("file")
        options = ["-C", b"\xff", "-i", b"\xfe", "-e", b"V=\xfd"]
        caller = self.spawn("run", *options, "sh", "-c", 'cat "$0"; printf "$V"', b"\xfe")
        self.assertEqual(finish(caller), (0, b"file\xfd", b""))

    def test_both_streams_can_go_to_one_file(self):
        with (self.work / "both").open("w") as file:
            script = "echo a; sleep 0.5; echo b >&2; sleep 0.5; echo c"
            finish(self.shell(script, stdout=file, stderr=subprocess.STDOUT))
        self.assertEqual((self.work / "both").read_text(), "a\nb\nc\n")

    def test_exit_codes(self):
        (self.work / "notes").touch()
        self.assertEqual(finish(self.shell("cat; exit 255")), (255, b"", b""))
        self.assertEqual(finish(self.shell("kill -USR1 $$")), (138, b"", b""))
        self.assertEqual(finish(self.spawn("run", "./nothing"))[0], 127)
        self.assertEqual(finish(self.spawn("run", "./notes"))[0], 126)
        with open("/dev/full", "w") as full:
            self.assertEqual(finish(self.shell("echo a", stdout=full))[0], 125)
            self.assertEqual(finish(self.shell("echo a >&2", stderr=full))[0], 125)

    def test_a_script_needs_a_line_that_names_its_interpreter(self):
        self.assertEqual(self.bash("echo 'touch ran' >s; chmod +x s; joinrun run ./s")[0], 126)
        self.assertFalse((self.work / "ran").exists())

    def test_a_program_that_cannot_be_run_is_named_with_the_reason(self):
        (self.work / "f").touch()
        (self.work / "loop").symlink_to("loop")
        for program, reason in [
                ("./f/x", "not a directory"),
                ("./loop", "too many levels of symbolic links"),
                ("./" + "a" * 300, "file name too long"),
                ("./" + "a/" * 3000, "file name too long")]:
            code, output, errors = finish(self.spawn("run", program))
            self.assertEqual((code, output), (126, b""))
            self.assertEqual(errors.decode(), f"joinrun: {program}: {reason}\n")

        caller = self.connect(command=["/bin/echo", "a" * 200_000])
        self.assertEqual(ending(caller), {"not_runnable": "/bin/echo: argument list too long"})

    def test_a_program_that_does_not_start_gives_the_code_that_env_does(self):
        (self.work / "notes").touch()
        (self.work / "folder").mkdir()
        (self.work / "loop").symlink_to("loop")
        (self.work / "dangling").symlink_to("nothing")
        (self.work / "long").symlink_to("a" * 300)
        shutil.copy("/bin/true", self.work / "being_written")
        self.enterContext((self.work / "being_written").open("a"))

        names = ["notes", "folder", "loop", "dangling", "long", "being_written", "nothing"]
        for n, (name, below) in enumerate(itertools.product(names, ["", "/", "/x"])):
            # Each is tried as a program, as a link's target and as a script's interpreter.
            path = f"./{name}{below}"
            (self.work / f"link{n}").symlink_to(path)
            (self.work / f"script{n}").write_text(f"#!{path}\n")
            (self.work / f"script{n}").chmod(0o755)
            for program in [path, f"./link{n}", f"./script{n}"]:
                with self.subTest(path=path, program=program):
                    expected = subprocess.run(["env", program], cwd=self.work, capture_output=True)
                    code, _, errors = finish(self.spawn("run", program))
                    self.assertEqual(code, expected.returncode)
                    self.assertTrue(errors.startswith(f"joinrun: {program}: ".encode()), errors)

    def test_a_daemon_that_runs_out_of_files_does_not_blame_the_program(self):
        finish(self.shell("true"))
        _, hard = resource.prlimit(self.daemon.pid, resource.RLIMIT_NOFILE)
        codes = set()
        for limit in range(16, 40):
            resource.prlimit(self.daemon.pid, resource.RLIMIT_NOFILE, (limit, hard))
            codes.add(finish(self.spawn("run", "true"))[0])
        self.assertEqual(codes, {125, 0})


unittest.main()
