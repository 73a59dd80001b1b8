"""What the Python scripts share: the doodles, and a way to run the built program, $PROGRAM."""
import os
import subprocess
import tempfile
import unittest
from pathlib import Path

PROJECT = Path(__file__).resolve().parent.parent


def points(pairs):
    """The text of a doodle whose points are written as "0,0 5,9"."""
    return "".join(pair.replace(",", " ") + "\n" for pair in pairs.split())


EXAMPLE = (PROJECT / "examples/stride.txt").read_text()
BOX = points("0,0 0,30 100,30 100,0")
PEAK = points("0,0 54,44 100,0 0,0 54,44")  # It runs on past its start.
TALL = points("100,0 0,0 22,212 60,300 92,212")  # On two legs, its usual toy would sit on its pivot.
HOOK = points("54,25 43,55 79,37 93,44 95,4")  # At 45 mm, its usual toy would jam in 20 mm wood.


class Checks(unittest.TestCase):
    """Each check has an empty folder of its own."""

    maxDiff = None

    def setUp(self):
        folder = tempfile.TemporaryDirectory(dir=".")
        self.addCleanup(folder.cleanup)
        self.folder = Path(folder.name).resolve()

    def run_program(self, options="", doodle=EXAMPLE, saving_in="toy", **env):
        """Returns the exit code, the report and the messages."""
        (self.folder / "doodle.txt").write_bytes(doodle.encode())
        command = [os.environ["PROGRAM"], "doodle.txt", saving_in, *options.split()]
        result = subprocess.run(command, capture_output=True, cwd=self.folder, env={**os.environ, **env})
        return result.returncode, result.stdout.decode(), result.stderr.decode()

    def report(self, options="", doodle=EXAMPLE, **env):
        """Returns the report of a run that has to succeed."""
        code, report, messages = self.run_program(options, doodle, **env)
        self.assertEqual((code, messages), (0, ""), options)
        return report

    def drawings(self):
        return [file.read_bytes() for file in sorted((self.folder / "toy").iterdir())]


def main():
    unittest.main(verbosity=2)
