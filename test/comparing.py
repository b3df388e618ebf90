#!/usr/bin/env python3
"""Inputs that are hard to compare on a real system."""
import os
import sys
import unittest

from harness import HOLD, OK, DaemonTest, ending

# It gives one name each kind in turn, as fast as it can.
CHURN = """
import os
os.makedirs("package/deep")
for n in range(5):
    open(f"package/deep/{n}", "w").close()
while True:
    for target in ["nothing", "package", "name"]:
        os.symlink(target, "name")
        os.remove("name")
        os.rename("package", "name")
        os.rename("name", "package")
        with open("name", "wb", 0) as file:
            file.write(bytes(200_000))
            file.truncate(0)
        os.remove("name")
"""


class LongWays(DaemonTest):
    def link_to_previous(self, folders):
        for n in folders:
            self.write(f"{n}/f")
            (self.work / f"{n}/previous").symlink_to(f"../{n - 1}")

    def check_that_it_is_read(self, *files):
        for options in ["-i .", "-i . -x .git"]:
            self.assertEqual(self.bash(f"joinrun run -t 5s {options} echo ok"), OK)
            self.assertTrue(self.shares(options, lambda: None))
            for file in files:
                self.assertFalse(self.shares(options, file), file)

    def test_folders_that_each_link_to_the_one_before(self):
        self.link_to_previous(range(10, 52))
        self.check_that_it_is_read("10/f", "51/f")
        self.link_to_previous(range(52, 1010))
        self.check_that_it_is_read("10/f", "1009/f")

    def test_packages_that_link_to_each_other(self):
        for n in range(100):
            self.write(f"p{n}/f")
            (self.work / f"p{n}/node_modules").mkdir()
            for other in [f"p{(n + step) % 100}" for step in [1, 7, 31]]:
                (self.work / f"p{n}/node_modules/{other}").symlink_to(f"../../{other}")
        self.check_that_it_is_read("p50/f")

    def test_a_file_that_only_the_long_way_keeps(self):
        self.link_to_previous(range(10, 60))
        self.assertTrue(self.shares("-i . -x f", "10/f"))
        self.assertFalse(self.shares("-i . -x f -x !/59/**/f", "10/f"))

    def test_a_short_link_into_folders_whose_real_path_is_too_long_for_the_system(self):
        far = "/".join(["n" * 200] * 15)
        (self.work / far).mkdir(parents=True)
        (self.work / "short").symlink_to(far)
        self.write(f"short/{far}/f", "outside")
        (self.work / f"short/{far}/link").symlink_to(self.work / "outside")
        self.check_that_it_is_read(f"short/{far}/f")
        self.assertFalse(self.shares("-i short", "outside"))

    def test_a_link_to_the_longest_name_that_a_link_can_hold_dangles(self):
        (self.work / "long").symlink_to("n" * 4095)
        self.assertEqual(self.bash("joinrun run -i . -i long/x echo ok"), OK)

    def test_a_link_to_a_link_fifty_times_over(self):
        self.write("0")
        for n in range(50):
            (self.work / str(n + 1)).symlink_to(str(n))
        self.assertFalse(self.shares("-i 50", "0"))

    def test_links_in_proc_are_followed_even_to_a_file_with_no_name(self):
        self.write("f")
        self.assertEqual(self.bash("joinrun run -i /proc/mounts -i /proc/self/exe echo ok"), OK)
        self.assertFalse(self.shares(f"-i /proc/{self.daemon.pid}/cwd/../work/f", "f"))
        with (self.work / "f").open("wb", 0) as file:
            (self.work / "f").unlink()
            options = f"-i /proc/{os.getpid()}/fd/{file.fileno()}"
            self.assertTrue(self.shares(options, lambda: None))
            self.assertFalse(self.shares(options, lambda: file.write(b"new")))


class Descriptors(DaemonTest):
    def test_an_input_that_leads_to_or_through_one_is_refused(self):
        self.write("f")
        (self.work / "l").symlink_to("/dev/fd/9")
        for options, name in [
            ("-i <(cat f)", "/dev/fd/63"), ("-i /dev/fd/9 9<f", "/dev/fd/9"), ("-i /dev/fd/9", "/dev/fd/9"),
            ("-i /proc/self/fd/9 9<f", "/proc/self/fd/9"), ("-i l 9<f", f"{self.work}/l"),
            ("-i /dev/fd/9/f 9<.", "/dev/fd/9/f"), ("-i . -X <(echo '*.o')", "/dev/fd/63"),
            ("-i /dev/stdin <f", "/dev/stdin"), ("-X /dev/stderr", "/dev/stderr"), ("-i /dev/fd", "/dev/fd"),
            ("-i /proc/thread-self/fd/9 9<f", "thread-self/fd/9"), ("-i /proc/self/root/dev/fd/9", "/dev/fd/9"),
            ("-i /proc/$$/fd/9 9<f", "/fd/9"), ("-i /proc/self/task/$$/fd/9 9<f", "/fd/9"),
        ]:
            with self.subTest(options):
                code, output, errors = self.bash(f"exec joinrun run {options} touch ran")
                self.assertEqual((code, output), (125, b""))
                self.assertIn(f'{name}": it leads to a descriptor', errors.decode())
        reply = ending(self.connect(command=["/bin/true"], folder="/", inputs=["/dev/fd/63"]))
        self.assertEqual((list(reply), self.starts(), (self.work / "ran").exists()), (["failed"], 0, False))
        self.assertEqual(self.bash("joinrun run -i nosuch -X neither echo ok"), OK)

    def test_a_link_to_one_in_a_folder_is_compared_as_a_link_alone(self):
        for options in ["-i .", "-i . -x *.o"]:
            self.bash("ln -sfn /dev/stdout access.log; ln -sfn /dev/fd all")
            self.assertTrue(self.shares(options, lambda: None))
            self.assertFalse(self.shares(options, lambda: self.bash("ln -sfn /dev/stderr access.log")))

    def test_the_current_folder_in_proc_is_the_commands(self):
        self.write("sub/f")
        self.assertFalse(self.shares("-C sub -i /proc/self/cwd/f", "sub/f"))


class TiedPatterns(DaemonTest):
    def test_they_apply_however_the_way_to_the_commands_folder_is_spelled(self):
        self.write("real/conf/app.json", "real/conf/other.json", "real/build/out")
        self.write("real/.gitignore", text="*.json\n!conf/app.json\n/build/\n")
        self.work /= "link"
        self.work.symlink_to("real")
        for name in [".", self.work, self.work / "conf", "../real", "build/../conf", ".."]:
            with self.subTest(name):
                options = f"-i {name} -X .gitignore"
                self.assertFalse(self.shares(options, "conf/app.json"))
                self.assertTrue(self.shares(options, lambda: self.write("conf/other.json", "build/out")))

    def test_outside_that_folder_only_a_name_at_any_depth_applies(self):
        self.write("app/main.c", "lib/keep.json", "lib/other.json")
        self.work /= "app"
        options = "-i ../lib -x *.json -x !**/keep.json"
        self.assertFalse(self.shares(options, "../lib/keep.json"))
        self.assertTrue(self.shares(options, "../lib/other.json"))
        self.assertFalse(self.shares("-i ../lib -x /other.json", "../lib/other.json"))


class Changing(DaemonTest):
    def answers(self, count, options):
        """Returns each different line that this many callers in turn print."""
        _, output, _ = self.bash(f"for i in $(seq {count}); do joinrun run {options} echo ok 2>&1; done")
        self.assertEqual(len(output.splitlines()), count)
        return set(output.splitlines())

    def test_links_that_are_being_removed(self):
        for options in ["", "-x '*.o'"]:
            script = f"""
                for i in $(seq 20); do
                  mkdir bin; (cd bin; ln -s ../l{{1..2000}} .)
                  joinrun run -i . {options} echo ok & sleep 0.01; rm -r bin; wait
                done"""
            self.assertEqual(self.bash(script), (0, b"ok\n" * 20, b""))

    def test_names_that_keep_changing_kind(self):
        self.start("bash", "-c", "while :; do ln -s a l; rm l; mkdir l; mv l m; rmdir m; touch l; rm l; done")
        self.assertEqual(self.answers(1000, "-i ."), {b"ok"})

    def test_names_that_do_so_faster(self):
        self.start(sys.executable, "-c", CHURN)
        for options in ["-i .", "-i . -x '*.o'", "-i name -i name/deep/1 -i package/deep/2"]:
            self.assertEqual(self.answers(300, options), {b"ok"})

    def test_what_cannot_be_read_is_refused_all_the_while(self):
        (self.work / "bad").symlink_to("/proc/self/mem")  # Even root can't read its first page.
        self.start(sys.executable, "-c", CHURN)
        [answer] = self.answers(100, "-i .")
        self.assertIn(b'/bad": ', answer)


class OwnFolder(DaemonTest):
    def start_daemon(self):
        self.env["JOINRUN_DIR"] = str(self.work / ".joinrun")
        super().start_daemon()

    def test_what_the_daemon_does_there_is_no_change_but_another_file_is(self):
        for options in ["-i .", "-i . -x *.o", "-i .joinrun"]:
            self.assertTrue(self.shares(options, lambda: None))
            self.assertTrue(self.shares(options, lambda: self.bash("echo hi | joinrun run --stdin cat")))
            self.assertFalse(self.shares(options, ".joinrun/note"))

    def test_callers_who_pipe_text_in_share(self):
        ask = "echo hi | joinrun run --stdin -i . sh -c 'echo $$; sleep 2'"
        first, second = self.bash(f"{ask} & sleep 0.5; {ask}; wait")[1].split()
        self.assertEqual(first, second)

    def test_a_crowd_shares_while_other_commands_come_and_go(self):
        self.start("bash", "-c", "while :; do echo hi | joinrun run --stdin true; done")
        for options in [[], ["-x", "*.o"]]:
            callers = [self.shell(f"echo $$; {HOLD}", "-i", ".", *options) for _ in range(50)]
            self.assertEqual(len({int(caller.stdout.readline()) for caller in callers}), 1)


unittest.main()
