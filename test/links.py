#!/usr/bin/env python3
"""Inputs whose links take long ways, loop or go through /proc."""
import os
import unittest

from harness import OK, DaemonTest, finish


class Links(DaemonTest):
    def link_to_previous(self, folders):
        for n in folders:
            self.write(f"{n}/f")
            (self.work / f"{n}/previous").symlink_to(f"../{n - 1}")

    def check_that_it_is_read(self, *files):
        for options in ["-i .", "-i . -x .git"]:
            self.assertEqual(self.bash(f"joinrun run -t 5s {options} echo ok"), OK)
            self.assertTrue(self.shares(options, lambda: None))
            for file in files:
                self.assertFalse(self.shares(options, file), file)

    def test_folders_that_each_link_to_the_one_before(self):
        self.link_to_previous(range(10, 52))
        self.check_that_it_is_read("10/f", "51/f")
        self.link_to_previous(range(52, 1010))
        self.check_that_it_is_read("10/f", "1009/f")

    def test_packages_that_link_to_each_other(self):
        for n in range(100):
            self.write(f"p{n}/f")
            (self.work / f"p{n}/node_modules").mkdir()
            for other in [f"p{(n + step) % 100}" for step in [1, 7, 31]]:
                (self.work / f"p{n}/node_modules/{other}").symlink_to(f"../../{other}")
        self.check_that_it_is_read("p50/f")

    def test_a_file_that_only_the_long_way_keeps(self):
        self.link_to_previous(range(10, 60))
        self.assertTrue(self.shares("-i . -x f", "10/f"))
        self.assertFalse(self.shares("-i . -x f -x !/59/**/f", "10/f"))

    def test_a_short_link_into_folders_whose_real_path_is_too_long_for_the_system(self):
        far = "/".join(["n" * 200] * 15)
        (self.work / far).mkdir(parents=True)
        (self.work / "short").symlink_to(far)
        self.write(f"short/{far}/f", "outside")
        (self.work / f"short/{far}/link").symlink_to(self.work / "outside")
        self.check_that_it_is_read(f"short/{far}/f")
        self.assertFalse(self.shares("-i short", "outside"))

    def test_links_that_loop_or_have_too_long_a_name_count_as_dangling(self):
        source = self.work / "src"
        source.mkdir()
        (source / "loop").symlink_to("loop")
        (source / "long").symlink_to("a" * 300)
        for name in ["src/loop", "src/long", "src/loop/x", "src/long/x"]:
            self.assertEqual(finish(self.shell("echo ok", "-i", name)), (0, b"ok\n", b""))
        self.assertTrue(self.shares("-i src", lambda: None))
        self.assertFalse(self.shares("-i src", lambda: ((source / "loop").unlink(), (source / "loop").touch())))

    def test_a_link_to_the_longest_name_that_a_link_can_hold_dangles(self):
        (self.work / "long").symlink_to("n" * 4095)
        self.assertEqual(self.bash("joinrun run -i . -i long/x echo ok"), OK)

    def test_a_link_to_a_link_fifty_times_over(self):
        self.write("0")
        for n in range(50):
            (self.work / str(n + 1)).symlink_to(str(n))
        self.assertFalse(self.shares("-i 50", "0"))

    def test_moving_a_folder_changes_what_is_listed_in_it_but_not_a_file_that_is_named(self):
        self.write("a/sub/f")
        (self.work / "l").symlink_to("a")
        self.assertFalse(self.shares("-i l/sub", lambda: self.bash("mv a b; ln -sfn b l")))
        self.assertTrue(self.shares("-i l/sub/f", lambda: self.bash("mv b c; ln -sfn c l")))

    def test_links_in_proc_are_followed_even_to_a_file_with_no_name(self):
        self.write("f")
        self.assertEqual(self.bash("joinrun run -i /proc/mounts -i /proc/self/exe echo ok"), OK)
        self.assertFalse(self.shares(f"-i /proc/{self.daemon.pid}/cwd/../work/f", "f"))
        with (self.work / "f").open("wb", 0) as file:
            (self.work / "f").unlink()
            options = f"-i /proc/{os.getpid()}/fd/{file.fileno()}"
            self.assertTrue(self.shares(options, lambda: None))
            self.assertFalse(self.shares(options, lambda: file.write(b"new")))

    def test_a_path_up_from_a_folder_with_no_name_is_refused_and_not_taken_for_one_in_proc(self):
        self.write("f")
        (self.work / "gone").mkdir()
        folder = os.open(self.work / "gone", os.O_RDONLY)
        self.addCleanup(os.close, folder)
        (self.work / "gone").rmdir()
        code, output, errors = self.bash(f"joinrun run -i /proc/{os.getpid()}/fd/{folder}/../f echo ok")
        self.assertEqual((code, output), (125, b""))
        self.assertIn(b"access is denied", errors)


unittest.main()
