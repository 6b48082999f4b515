#!/usr/bin/env python3
"""Moves the programs in importers/ from earlier versions of the package to this one.

Each records its saved types with a version from git's history, and then takes this folder. It has
to build with no edit, save just what it did, and resume from that.
"""

import os
import shutil
import subprocess
import sys
import tempfile
import unittest
from pathlib import Path

PACKAGE = Path(__file__).resolve().parent.parent
PROGRAMS = PACKAGE / "test" / "importers"

# An importer that recorded its types with this version has nothing to vouch for.
SETTLED = "2be80c5"

# This one declared them differently, so MANUAL.md has words for some of its importers.
RENAMED = "76326e2"

PAYMENT = ["ann paid(5) [1]"]


def run(folder, *command):
    done = subprocess.run(command, cwd=folder, capture_output=True, text=True)
    if done.returncode != 0:
        raise AssertionError(f"`{' '.join(map(str, command))}` failed:\n{done.stdout}{done.stderr}")
    return done.stdout.splitlines()


class Moving(unittest.TestCase):
    def setUp(self):
        self.scratch = Path(tempfile.mkdtemp())
        self.addCleanup(shutil.rmtree, self.scratch)
        self.importer = self.scratch / "importer"
        (self.importer / "src").mkdir(parents=True)

    def stet(self, *args):
        run(self.importer, "stet", *args)

    def output(self, *args):
        return run(self.importer, self.importer / "tmp" / "main", *args)

    def move(self, program, version, words=()):
        """Returns the lines that the program saved with the earlier version."""
        shutil.copy(PROGRAMS / "package.stet", self.importer)
        shutil.copy(PROGRAMS / "payments.stet", self.importer / "src")
        shutil.copy(PROGRAMS / f"{program}.stet", self.importer / "src" / "main.stet")

        earlier = self.scratch / "earlier.tar"
        run(PACKAGE, "git", "archive", "--output", earlier, version)
        self.stet("add", earlier, "scope/upgrader")
        self.stet("accept")
        self.stet("build")
        saved = self.output()

        self.stet("add", PACKAGE, "scope/upgrader")
        if words:
            self.stet("accept", *words)
        self.stet("check")
        self.stet("build")
        self.stet("accept")
        self.assertEqual(self.output(), saved)
        return saved

    def test_all_that_must_not_change(self):
        saved = self.move("everything", SETTLED)
        self.assertEqual(self.output(*saved), PAYMENT + PAYMENT)

    def test_converting_an_earlier_checkpoint(self):
        saved = self.move("as_in_manual", SETTLED)
        self.assertEqual(self.output(*saved), PAYMENT)

    def test_passing_the_checkpoint_on(self):
        saved = self.move("counts_runs", SETTLED)
        self.assertEqual(self.output(*saved), PAYMENT)

    def test_converting_the_events_too(self):
        # ad6b7fe saved this as a version 1 Progress.
        two_dollars = (
            "819b5286d967ba6c41a6b0b4a9c825d6006000e0839717674c45dd60a1047712e526af2e2fea0043616e"
            "6e81318d0241010160"
        )
        saved = self.move("in_cents", SETTLED)
        self.assertEqual(self.output(two_dollars), ["ann Payment { cents: 200 } [1]"])
        self.assertEqual(self.output(*saved), ["ann Payment { cents: 500 } [1]"])

    def test_a_bare_checkpoint(self):
        saved = self.move("bare", SETTLED)
        self.assertEqual(self.output(*saved), ["finished", "finished"])

    def test_a_bare_checkpoint_from_the_renamed_version(self):
        saved = self.move("bare", RENAMED)
        self.assertEqual(self.output(*saved), ["finished", "finished"])

    def test_the_manuals_words_for_the_renamed_version(self):
        self.assertIn("stet accept Progress:same", (PACKAGE / "MANUAL.md").read_text("utf-8"))
        saved = self.move("as_in_manual", RENAMED, words=["Progress:same"])
        self.assertEqual(self.output(*saved), PAYMENT)


def has_history():
    lookup = ["git", "rev-list", "--no-walk", SETTLED, RENAMED]
    return subprocess.run(lookup, cwd=PACKAGE, capture_output=True).returncode == 0


if __name__ == "__main__":
    reason = f"it needs git, and a clone that has {SETTLED} and {RENAMED}"
    if shutil.which("git") and has_history():
        unittest.main()
    elif "SKIP_FILE" in os.environ:
        Path(os.environ["SKIP_FILE"]).write_text(reason)
    else:
        sys.exit(reason)
