"""Runs the built `sheets`, whose path is in SHEETS."""
import os
import subprocess
import unittest

from expected_tables import LINE_BREAKS

# One of each kind.
COMMANDS = [each.split() for each in ["print bare", "find bare a", "search whole a", "search whole a 2", "check"]]


def run_sheets(args, stdout=subprocess.PIPE, timeout=120, **stdin):
    """Returns the exit code, and all that was printed."""
    done = subprocess.run([os.environ["SHEETS"], *args], stdout=stdout, stderr=subprocess.PIPE, timeout=timeout, **stdin)
    return done.returncode, ((done.stdout or b"") + done.stderr).decode()


def sheets(sheet, *args):
    """Runs it on a sheet that's given as text or as bytes."""
    return run_sheets(args, input=sheet.encode() if isinstance(sheet, str) else sheet)


AS_SPACES = dict.fromkeys(map(ord, LINE_BREAKS), " ")


def shown(data, start, end):
    """How `search` prints these bytes of a sheet."""
    return data[start:end].decode().translate(AS_SPACES)


def ranges_found(sheet, scope, words):
    """Runs `search`, and returns the start and end of each match."""
    code, printed = sheets(sheet, "search", scope, words)
    found = [tuple(map(int, line.split(" ")[0].split("-"))) for line in printed.split("\n")[:-1]]
    assert code == (0 if found else 1), f"it exited with {code}"
    return found


class SearchCase(unittest.TestCase):
    def assert_finds(self, sheet, words, ranges, scope="anywhere"):
        """The ranges are written as they're printed, with spaces between them."""
        lines = (f"{each} {shown(sheet.encode(), *map(int, each.split('-')))}\n" for each in ranges.split())
        self.assertEqual(sheets(sheet, "search", scope, words), (0 if ranges else 1, "".join(lines)))
