"""Tests the three versions and the findings on random text."""
import random
import unicodedata
import unittest

from expected_tables import LIGATURES, characters, is_invisible, is_mark, is_vowel
from hebrew import DAGESH, PATAH
from run import sheets


class AgainstPython(unittest.TestCase):
    """Python's Unicode data shares nothing with the library or the sample tables."""

    def test_random_text(self):
        blocks = [*range(0x300, 0x370), *range(0x591, 0x5F5), *range(0xFB1D, 0xFB50)]
        plus_sign = 0xFB29  # The tables leave it alone, since it's not a letter.
        chars = [chr(c) for c in blocks if unicodedata.category(chr(c)) != "Cn" and c != plus_sign]
        text = "".join(random.Random(1).choices(chars + list(" a\n😀"), k=300_000))

        marked = unicodedata.normalize("NFKD", text.translate(LIGATURES))
        kept = (c for c in marked if not is_mark(c) or is_vowel(c))
        self.assertTrue(sheets(text, "print", "marked") == (0, marked))
        self.assertTrue(sheets(marked, "print", "marked") == (0, marked))
        self.assertTrue(sheets(text, "print", "vowels") == (0, unicodedata.normalize("NFD", "".join(kept))))
        self.assertTrue(sheets(text, "print", "bare") == (0, "".join(c for c in marked if not is_mark(c))))


class Spellings(unittest.TestCase):
    """Types the same random text in two ways that look alike."""

    def random_text(self, rng):
        """It's mostly Hebrew, with marks that are often out of order, doubled or stranded."""
        chars = [c for c in characters((0x591, 0x5F4), (0xFB1D, 0xFB4F)) if unicodedata.category(c) != "Cn"]
        return "".join(rng.choices(chars + list(f" a\n\u200b{PATAH}{DAGESH}") * 10, k=100_000))

    def reported(self, sheet):
        """Returns each finding's problem and mark, without its offsets."""
        return [line.split()[1:3] for line in sheets(sheet, "check")[1].splitlines()]

    def assert_alike(self, first, second, versions):
        for version in versions:
            printed = sheets(first, "print", version)
            self.assertEqual(printed[0], 0)
            self.assertTrue(sheets(second, "print", version) == printed, f"the {version} versions differ")
        found = self.reported(first)
        self.assertEqual({problem for problem, _ in found}, {"doubled", "stranded"})
        self.assertTrue(self.reported(second) == found, "other marks are reported")

    def test_invisible_characters_change_no_search_version_or_finding(self):
        rng = random.Random(2)
        invisible = [c for c in characters((0, 0xFFFF)) if is_invisible(c)]
        text = self.random_text(rng)
        gaps = ("".join(rng.choices(invisible, k=rng.randrange(3))) for _ in text)
        pasted = invisible[0] + "".join(c + gap for c, gap in zip(text, gaps))
        self.assert_alike(text, pasted, ["vowels", "bare"])

    def test_a_ligature_is_as_good_as_its_letters(self):
        text = self.random_text(random.Random(3))
        self.assert_alike(text, text.translate(LIGATURES), ["marked", "vowels", "bare"])
