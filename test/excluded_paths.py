#!/usr/bin/env python3
"""Leaving paths out with -x and -X, on real files, with git to say what patterns mean."""
import itertools
import os
import random
import subprocess
import sys
import time
import unittest

from harness import HOLD, DaemonTest, ending, finish, wait_for

CHURN = """
import os
while True:
    open(".a.swp", "w").close()
    os.mkdir("tmp")
    os.remove(".a.swp")
    os.rmdir("tmp")
"""


class ExcludedPaths(DaemonTest):
    def git(self, *arguments, **how):
        return subprocess.run(["git", *arguments], cwd=self.work, env=self.env, capture_output=True, **how)

    def test_a_command_that_writes_among_its_inputs(self):
        self.write("m.c")
        prelude = "mkdir -p __pycache__; touch __pycache__/a m.o; "
        self.assertTrue(self.shares("-i . -x __pycache__/ -x *.o", lambda: None, prelude))
        self.assertFalse(self.shares("-i . -x __pycache__/ -x *.o", "m.c", prelude))
        self.assertFalse(self.shares("-i .", lambda: None, prelude))

    def test_a_git_project(self):
        self.write("build/a", "src/build/a", "src/x.log", "src/keep.log")
        self.write(".gitignore", text="# built\n/build/\n*.log\n!keep.log\n")
        self.git("init", check=True)
        self.git("add", ".", check=True)
        options = "-i . -X .gitignore -x .git"
        for between in [lambda: self.git("status", check=True), "build/a", "src/x.log"]:
            self.assertTrue(self.shares(options, between), between)
        self.assertTrue(self.shares(f"-x keep.log {options}", "src/keep.log"))
        for between in ["src/build/a", "src/keep.log", ".gitignore"]:
            self.assertFalse(self.shares(options, between), between)

    def test_an_inner_gitignore_is_not_read(self):
        self.write("conf/app.json")
        self.write(".gitignore", text="*.json\n")
        self.write("conf/.gitignore", text="!app.json\n")
        self.assertTrue(self.shares("-i . -X .gitignore", "conf/app.json"))
        self.assertFalse(self.shares("-i . -X .gitignore -i conf/app.json", "conf/app.json"))

    def test_a_hard_link_to_a_kept_file_is_a_change_even_if_it_is_left_out(self):
        self.write("f")
        self.assertTrue(self.shares("-i . -x *.o", lambda: self.bash("cp f f.o")))
        (self.work / "f.o").unlink()
        self.assertFalse(self.shares("-i . -x *.o", lambda: self.bash("ln f f.o")))

    def test_a_file_is_compared_if_a_link_gives_it_a_path_that_is_kept(self):
        self.write("gen/a.c")
        self.assertTrue(self.shares("-i . -x gen/*.c", "gen/a.c"))
        for name, target in [("alias", "gen"), ("lib", "gen"), ("self", ".")]:
            (self.work / name).symlink_to(target)
            self.assertFalse(self.shares("-i . -x gen/*.c", "gen/a.c"), name)
            self.assertTrue(self.shares("-i . -x *.c", "gen/a.c"), name)
            (self.work / name).unlink()

    def test_a_pattern_may_be_any_bytes(self):
        for name in ["-a", "#a#", os.fsdecode(b"\xff")]:
            self.assertTrue(self.shares(f"-i . --exclude={name}", name), ascii(name))

    def test_left_out_paths_that_come_and_go_do_not_part_a_crowd(self):
        self.write(*(f"{n}.c" for n in range(100)))
        self.start(sys.executable, "-c", CHURN)
        wait_for((self.work / ".a.swp").exists)
        callers = [self.shell(f"echo $$; {HOLD}", "-i", ".", "-x", "*.swp", "-x", "tmp/") for _ in range(20)]
        self.assertEqual(len({int(caller.stdout.readline()) for caller in callers}), 1)

    def test_a_file_that_comes_and_goes_is_no_change_but_a_new_folder_is(self):
        note = self.work / "note.txt"
        self.assertTrue(self.shares("-i . -x *.swp", lambda: (note.touch(), note.unlink())))
        self.assertFalse(self.shares("-i . -x *.swp", (self.work / "new").mkdir))

    def test_a_stuck_file_of_patterns_holds_up_only_its_caller(self):
        self.write("vendor/held")
        with self.lease("vendor/held") as wait_until_blocked:
            stuck = self.shell("echo ran", "-X", "vendor/held", "-t", "2s")
            wait_until_blocked()
            self.check_that_others_are_served("-i", ".", "-x", "vendor", seconds=1)
            self.assertEqual(finish(stuck)[:2], (124, b""))

    def test_what_is_refused_and_what_is_not(self):
        self.write("src/a", "a" * 200)
        self.write("bad", text="a[b\n")
        for option, value, message in [
            ("-x", "a[b", '"a[b"'), ("-X", "bad", '"a[b"'), ("-x", "a\\", '"a\\"'), ("-x", "", '""'),
            ("-X", "src", "folder"), ("-X", "/dev/zero", "/dev/zero"),
        ]:
            code, output, errors = finish(self.shell("echo ran", "-i", ".", option, value))
            self.assertEqual((code, output), (125, b""))
            self.assertIn(message, errors.decode())
        self.assertIn("a[b", ending(self.connect(command=["true"], exclude_from=["bad"]))["failed"])
        self.assertEqual(self.starts(), 0)
        for option in [["--exclude-from", "nothing"], ["-x", "*a" * 10 + "*b"]]:
            self.assertEqual(finish(self.shell("echo ran", "-i", ".", "-t", "1s", *option)), (0, b"ran\n", b""))

    def test_patterns_mean_what_they_do_to_git(self):
        names = ["a", "b", "ab", ".a", "a ", "-", "]", "é", os.fsdecode(b"\xff")]
        files = [f"{folder}{name}" for folder in ["", "c/", "c/d/", "d/c/"] for name in names]
        self.write(*files)
        self.git("init", check=True)
        globs = names + [
            "c", "d", "*", "**", "?", "??", "a*", "*b", "[a-c]", "[!a]", "[]-]", "[[:alpha:]]", "[a/c]", "a\\ "]

        def ask():
            caller = self.connect(
                command=["/bin/sh", "-c", "echo $$; exec /bin/sleep 100"],
                inputs=["."], exclude_from=[".gitignore"], exclude=[".git"])
            return caller, int(caller.recv(100)[5:])

        rng = random.Random(1)
        for _ in range(40):
            lines = [
                rng.choice(["", "", "!"]) + rng.choice(["", "", "/", "**/", "c/", "*/"])
                + "/".join(rng.choices(globs, k=rng.choice([1, 1, 2]))) + rng.choice(["", "", "", "/", " ", "\r"])
                for _ in range(6)]
            (self.work / ".gitignore").write_bytes(os.fsencode("\n".join(lines)))
            listed = self.git("ls-files", "-z", "--others", "--exclude-standard", check=True).stdout
            kept = set(os.fsdecode(listed).split("\0")) & set(files)
            caller, pid = ask()
            for name in files:
                self.write(name)
                with caller:
                    caller, next_pid = ask()
                self.assertEqual(next_pid != pid, name in kept, (lines, name))
                pid = next_pid
            caller.close()

    def test_many_patterns_at_most_double_the_time_and_what_is_left_out_takes_none(self):
        for folder, n in itertools.product(range(2000), range(25)):
            self.write(f"vendor/package{folder // 50}/module{folder}/some_source_file_{n}.c")
        kinds = ["*.ext{}", "name{}", "/build{}/", "**/cache{}/*.tmp", "vendor/**/out{}", "*draft{}*", "[Tt]mp{}?"]
        patterns = [f"--exclude={kinds[n % len(kinds)].format(n)}" for n in range(200)]

        def seconds(*options):
            began = time.monotonic()
            self.assertEqual(finish(self.shell("echo ok", "-i", ".", *options)), (0, b"ok\n", b""))
            return time.monotonic() - began

        plain, filtered = map(min, zip(*[(seconds(), seconds(*patterns)) for _ in range(3)]))
        self.assertLess(filtered, 2 * plain)
        self.assertLess(seconds("-x", "vendor"), plain / 4)


class TiedPatterns(DaemonTest):
    def test_they_apply_however_the_way_to_the_commands_folder_is_spelled(self):
        self.write("real/conf/app.json", "real/conf/other.json", "real/build/out")
        self.write("real/.gitignore", text="*.json\n!conf/app.json\n/build/\n")
        self.work /= "link"
        self.work.symlink_to("real")
        for name in [".", self.work, self.work / "conf", "../real", "build/../conf", ".."]:
            with self.subTest(name):
                options = f"-i {name} -X .gitignore"
                self.assertFalse(self.shares(options, "conf/app.json"))
                self.assertTrue(self.shares(options, lambda: self.write("conf/other.json", "build/out")))

    def test_they_do_not_start_again_below_a_link_to_that_folder(self):
        self.write("conf/app.json")
        (self.work / "self").symlink_to(".")
        self.assertTrue(self.shares("-i self -x *.json -x !conf/app.json", "conf/app.json"))
        self.assertFalse(self.shares("-i . -x *.json -x !conf/app.json", "conf/app.json"))
        self.assertFalse(self.shares("-i self -x *.json -x !app.json", "conf/app.json"))

    def test_an_absolute_path_is_tied_to_that_folder_too(self):
        self.write("gen/a", "src/a")
        options = f"-i {self.work} -x {self.work}/gen"
        self.assertTrue(self.shares(f"-C / {options}", "gen/a"))
        self.assertFalse(self.shares(f"-C / {options}", "src/a"))
        self.assertFalse(self.shares(options, "gen/a"))

    def test_outside_that_folder_only_a_name_at_any_depth_applies(self):
        self.write("app/main.c", "lib/keep.json", "lib/other.json")
        self.work /= "app"
        options = "-i ../lib -x *.json -x !**/keep.json"
        self.assertFalse(self.shares(options, "../lib/keep.json"))
        self.assertTrue(self.shares(options, "../lib/other.json"))
        self.assertFalse(self.shares("-i ../lib -x /other.json", "../lib/other.json"))


unittest.main()
