"""Runs `sheets` on long sheets, clusters, gaps and words."""
import unittest

from hebrew import ALEF, BET, DAGESH, ETNAHTA, PATAH, SHALOM, SHALOM_COMBINED, SHALOM_TYPED
from run import sheets


class LargeSheets(unittest.TestCase):
    def test_a_match_in_each_of_half_a_million_words(self):
        count = 500_000
        expected = "".join(f"{17 * i}-{17 * i + 16} {SHALOM_TYPED}\n" for i in range(count))
        self.assertTrue(sheets(f"{SHALOM_TYPED} " * count, "find", "bare", "שלום") == (0, expected))
        self.assertTrue(sheets(f"{SHALOM_TYPED} " * count, "search", "whole", "שלום") == (0, expected))

    def test_three_million_marks_on_one_letter(self):
        count = 1_000_000
        sheet = BET + (ETNAHTA + DAGESH + PATAH) * count
        expected = BET + PATAH * count + DAGESH * count + ETNAHTA * count
        self.assertTrue(sheets(sheet, "print", "marked") == (0, expected))

    def test_a_match_after_a_long_cluster(self):
        cluster = BET + (ETNAHTA + PATAH) * 100_000
        start = len(cluster.encode())
        expected = f"{start}-{start + 12} {SHALOM_COMBINED}\n"
        for version in ["marked", "vowels", "bare"]:
            self.assertEqual(sheets(cluster + SHALOM_COMBINED + " ", "find", version, SHALOM), (0, expected))

    def test_a_search_across_a_long_cluster_and_a_long_gap(self):
        sheet = BET + (ETNAHTA + DAGESH) * 1_000_000 + PATAH + " -" * 1_000_000 + ALEF
        expected = f"0-{len(sheet.encode())} {sheet}\n"
        self.assertTrue(sheets(sheet, "search", "whole", f"{BET}{PATAH} {ALEF}") == (0, expected))

        size, dots = len(sheet.encode()), "." * 1000
        expected = f"1001-{size + 1001} 1-{size + 2001} {dots}{sheet}{dots}\n"
        self.assertTrue(sheets(f"x{dots}{sheet}{dots}x", "search", "whole", f"{BET} {ALEF}", "1000") == (0, expected))

    def test_a_margin_leaves_out_a_long_cluster(self):
        cluster = BET + PATAH * 1_000_000
        at = len(cluster.encode())
        expected = f"{at + 1}-{at + 2} {at}-{at + 3} (x)\n"
        self.assertEqual(sheets(f"{cluster}(x){cluster}", "search", "whole", "x", "1000"), (0, expected))

    def test_a_match_at_every_byte_with_the_largest_margin(self):
        size = 20_000
        ranges = ((at, max(at - 1000, 0), min(at + 1001, size)) for at in range(size))
        expected = "".join(f"{at}-{at + 1} {low}-{high} {'a' * (high - low)}\n" for at, low, high in ranges)
        self.assertTrue(sheets("a" * size, "search", "anywhere", "a", "1000") == (0, expected))

    def test_a_search_for_very_long_words(self):
        words = " ".join(map(str, range(20_000)))
        before = "x " * 2_000_000
        expected = f"{len(before)}-{len(before + words)} {words}\n"
        self.assertTrue(sheets(before + words + " x", "search", "whole", words) == (0, expected))

        end = len(before + words)
        expected = f"{len(before)}-{end} {len(before) - 1000}-{end + 2} {before[-1000:]}{words} x\n"
        self.assertTrue(sheets(before + words + " x", "search", "whole", words, "1000") == (0, expected))
