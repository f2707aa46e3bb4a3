"""Goes on after bad UTF-8 from C, through the built mender_driver.c, whose path is in MENDER_DRIVER."""
import os
import random
import subprocess
import unittest

from hebrew import ALEF
from run import sheets


class GoingOn(unittest.TestCase):
    def assert_gives(self, sheet, job, chunk_sizes, expected):
        command = [os.environ["MENDER_DRIVER"], ",".join(map(str, chunk_sizes)), *job.split()]
        done = subprocess.run(command, input=sheet, capture_output=True, timeout=10, check=True)
        self.assertTrue(done.stdout == expected.encode(), f"{job} of {sheet[:20]} in chunks of {chunk_sizes[:9]}")

    def test_a_large_sheet_in_the_old_encoding_takes_seconds_at_most(self):
        count = 1_600_000
        sheet = b"\xf9\xec\xe5\xed " * count + "שלום".encode()
        for size in [len(sheet), 16384]:
            self.assert_gives(sheet, "print bare", [size], "???? " * count + "שלום")
            self.assert_gives(sheet, "search שלום", [size], "8000000-8000008\n")

    def test_damage_at_the_edges_of_chunks(self):
        sheet, sizes = bytes.fromhex("61d7 d790e282 20d7"), [2, 4, 2]
        for version in ["marked", "vowels", "bare"]:
            self.assert_gives(sheet, f"print {version}", sizes, f"a?{ALEF}?? ?")
        self.assert_gives(sheet, f"search {ALEF}", sizes, "2-4\n")

    def test_a_bad_byte_parts_a_word(self):
        sheet = "של".encode() + b"\xff" + "ום".encode()
        self.assert_gives(sheet, "search של", [1], "0-4\n")
        self.assert_gives(sheet, "wide של", [1], "0-7\n")
        self.assert_gives(sheet, "search שלום", [1], "")

    # Stray, overlong, surrogate, too high and cut off, and then valid characters of each size.
    DAMAGES = [bytes.fromhex(each) for each in "ff 80 c080 e08080 f08f8080 eda080 f4908080 d7 e282 f09f98".split()]
    VALID = [c.encode() for c in f"x ?\0{ALEF}\u0800\ud7ff\ufffd😀\U0010ffff"]

    def assert_goes_on(self, sheet, chunk_sizes):
        """Python says which bytes are bad, and the results have to be those of the sheet without them."""
        mended = sheet.decode(errors="surrogateescape").encode(errors="replace")
        rows = [row.split(" ") for row in sheets(mended, "search", "whole", ALEF, "3")[1].splitlines()]
        for job, expected in [
                ("print marked", mended.decode()),
                (f"search {ALEF}", "".join(row[0] + "\n" for row in rows)),
                (f"wide {ALEF}", "".join(row[1] + "\n" for row in rows))]:
            for sizes in chunk_sizes:
                self.assert_gives(sheet, job, sizes, expected)

    def test_any_mix_of_damage_in_any_chunks(self):
        rng = random.Random(7)
        sheet = b"".join(rng.choices(self.DAMAGES + self.VALID, k=500_000))
        self.assert_goes_on(sheet, [[len(sheet)], [16384], [1], rng.choices(range(9), k=5000) + [7]])

    def test_a_large_sheet_of_each_kind_of_damage(self):
        for damage in self.DAMAGES:
            sheet = ALEF.encode() + damage * (1_000_000 // len(damage))
            self.assert_goes_on(sheet, [[len(sheet)], [5]])
