"""Tests `sheets search`."""
import itertools
import random
import unittest

import search_model
from hebrew import (
    ALEF, BET, DAGESH, ETNAHTA, FINAL_MEM, HIRIQ, HOLAM, LAMED, MAQAF, PASEQ, PATAH, QAMATS, QAMATS_QATAN, SEGOL,
    SHIN, VAV)
from run import SearchCase, ranges_found, sheets, shown


class Search(SearchCase):
    def test_a_typed_phrase_finds_the_pointed_one(self):
        sheet = "".join(["כ", DAGESH, QAMATS_QATAN, LAMED, MAQAF, "ה", QAMATS, ALEF, QAMATS, "ר", SEGOL, "ץ"])
        self.assert_finds(sheet, "כל הארץ", "0-24")
        self.assert_finds(sheet, " כל הארץ.", "0-24")
        self.assert_finds(sheet, "כ" + QAMATS + LAMED, "0-8")
        self.assert_finds(sheet, "כלהארץ", "")

    def test_a_phrase_that_runs_over_a_line_is_printed_on_one(self):
        self.assertEqual(
            sheets(f"שמע {PASEQ}\r\nישראל", "search", "anywhere", "שמע ישראל"),
            (0, f"0-21 שמע {PASEQ}  ישראל\n"))

    def test_a_letter_needs_the_marks_of_the_words(self):
        sheet = f"{BET}{PATAH}{DAGESH}{ETNAHTA} {BET}{PATAH} \ufb31"
        self.assert_finds(sheet, BET, "0-8 9-13 14-17")
        self.assert_finds(sheet, BET + DAGESH, "0-8 14-17")
        self.assert_finds(sheet, BET + DAGESH + DAGESH, "0-8 14-17")
        self.assert_finds(sheet, BET + ETNAHTA + DAGESH, "0-8")
        self.assert_finds(sheet, BET + QAMATS, "")

    def test_whole_words(self):
        sheet = f"ישראל אל{MAQAF}אלה \ufb4f"
        self.assert_finds(sheet, "אל", "6-10 11-15 17-21 24-27")
        self.assert_finds(sheet, "אל", "11-15 24-27", "whole")
        self.assert_finds(sheet, ALEF, "", "whole")

    def test_a_whole_search_finds_the_right_verse(self):
        sheet = "Genesis 1:10, Genesis 1:1."
        self.assert_finds(sheet, "Genesis 1:1", "14-25", "whole")
        self.assert_finds(sheet, "Genesis 1:1", "0-11 14-25")
        self.assert_finds("Psalm 119", "Psalm 11", "", "whole")
        self.assert_finds("Psalm 119", "19", "", "whole")

    def test_a_joiner_does_not_end_a_number(self):
        for words, ranges in [("1", ""), ("0", ""), ("10", "0-5")]:
            self.assert_finds("1\u200f0", words, ranges, "whole")

    def test_groups_count_as_the_same(self):
        sheet = "רש\u05f4י \u1e24ag"
        self.assert_finds(sheet, 'רש"י', "0-8")
        self.assert_finds(sheet, "רשי", "")
        self.assert_finds(sheet, "hag", "9-14")
        self.assert_finds(sheet, "\u1e25AG", "9-14")

    def test_no_range_comes_twice(self):
        self.assert_finds("\u05f0\u05f0", VAV, "0-2 2-4")
        self.assert_finds("\u05f0\u05f0", VAV + VAV, "0-2 0-4 2-4")

    def test_joiners_and_stranded_marks_are_ignored(self):
        sheet = f"{LAMED}{PATAH}\u034f{HIRIQ}{FINAL_MEM} {QAMATS} {BET}\u202c"
        self.assert_finds(sheet, f"\u2067{LAMED}{HIRIQ}{PATAH}{FINAL_MEM} {BET}", "0-19")
        for words in [MAQAF + PATAH + "\u200f", ""]:
            self.assertEqual(sheets(sheet, "search", "anywhere", words), (2, "nothing to search for\n"))

    def test_a_damaged_sheet_has_no_matches_printed(self):
        for damage in [b"\xff", b"\xd7"]:
            self.assertEqual(
                sheets(b"a " * 20_000 + damage, "search", "whole", "a"), (2, "bad UTF-8 at byte 40000\n"))

    def test_trouble(self):
        self.assert_finds("", "a", "")
        self.assertEqual(sheets(b"\xff", "search", "whole", " "), (2, "nothing to search for\n"))
        self.assertEqual(sheets("a", "search", "bare", "a")[0], 2)


class Limits(SearchCase):
    """The limits that README.md gives."""

    def test_an_extra_yod_makes_another_word(self):
        self.assert_finds("דויד", "דוד", "")

    def test_quotation_marks_and_brackets_hide_a_phrase_and_end_a_word(self):
        self.assert_finds('ויאמר "שלום"', "ויאמר שלום", "", "whole")
        self.assert_finds("בר[" + ALEF + "]שית", "בר", "0-4", "whole")
        self.assert_finds("רש\u05f4י", "רש", "0-4", "whole")

    def test_a_final_letter_and_a_latin_ligature_match_only_themselves(self):
        self.assert_finds("מלכים", "מלך", "")
        self.assert_finds("te\ufb01llin", "tefillin", "", "whole")

    def test_a_vowel_matches_only_on_its_own_letter(self):
        sheet = SHIN + LAMED + HOLAM + VAV + FINAL_MEM
        self.assert_finds(sheet, "שלום", "0-10")
        self.assert_finds(sheet, SHIN + LAMED + VAV + HOLAM + FINAL_MEM, "")

    def test_only_a_to_z_have_their_capitals_grouped(self):
        sheet = "\u0141\u00f3d\u017a"
        self.assert_finds(sheet, "\u0141odz", "0-7", "whole")
        self.assert_finds(sheet, "\u0142odz", "", "whole")

    def test_a_phrase_runs_over_the_end_of_a_sentence(self):
        self.assert_finds("סוף.\n\nהתחלה", "סוף התחלה", "0-19", "whole")

    def test_control_characters_are_printed_as_they_are(self):
        self.assertEqual(sheets("a\x1bb c", "search", "whole", "b", "1"), (0, "2-3 1-4 \x1bb \n"))
        self.assertEqual(sheets("x \u202bשלום\u202c", "search", "whole", "x", "4"), (0, "0-1 0-5 x \u202b\n"))


class Margins(unittest.TestCase):
    def assert_prints(self, sheet, words, margin, *lines):
        expected = (0 if lines else 1, "".join(line + "\n" for line in lines))
        self.assertEqual(sheets(sheet, "search", "anywhere", words, str(margin)), expected)

    def test_a_little_of_the_sheet_is_shown_on_each_side(self):
        self.assert_prints("one two three", "two", 2, "4-7 2-9 e two t")
        self.assert_prints("one two three", "two", 0, "4-7 4-7 two")
        self.assert_prints("one two three", "two", 1000, "4-7 0-13 one two three")
        self.assertEqual(sheets("one two three", "search", "anywhere", "two"), (0, "4-7 two\n"))

    def test_the_margin_counts_bytes(self):
        self.assert_prints("שמע ישראל יי אלהינו", "ישראל", 5, "7-17 2-22 מע ישראל יי")

    def test_only_whole_letters_with_their_marks_are_shown(self):
        sheet = "".join(["כ", DAGESH, QAMATS, LAMED, MAQAF, "ה", QAMATS, ALEF, QAMATS, "ר", SEGOL, "ץ"])
        for margin in range(4, 10):
            self.assert_prints(sheet, "הארץ", margin, f"10-24 6-24 {sheet[3:]}")
        for margin in range(6, 10):
            self.assert_prints(sheet, "כל", margin, f"0-8 0-14 {sheet[:7]}")
        self.assert_prints(sheet, "הארץ", 10, f"10-24 0-24 {sheet}")
        self.assert_prints(f"{BET}{PATAH} x", "x", 3, "5-6 4-6  x")

    def test_line_breaks_are_printed_as_spaces(self):
        self.assert_prints("ab\r\ncd\nef", "cd", 3, "4-6 1-9 b  cd ef")

    def test_matches_are_not_merged(self):
        self.assert_prints("aaa", "aa", 5, "0-2 0-3 aaa", "1-3 0-3 aaa")
        self.assert_prints("aaa", "b", 5)

    def test_a_bad_margin_is_refused_before_the_words(self):
        margins = ["-1", "1001", "5x", "", "+5", " 5", "-0", "0x5", "\u0665", str(2**32 + 5), str(2**64 + 5)]
        for margin, words in itertools.product(margins, ["a", "", b"\xff"]):
            self.assertEqual(sheets("a", "search", "anywhere", words, margin), (2, "bad margin\n"))
        self.assert_prints("abc", "a", "0" * 30 + "1", "0-1 0-2 ab")

    def test_other_trouble_is_as_without_a_margin(self):
        for sheet, scope, words in [
                (b"a " * 20_000 + b"\xff", "whole", "a"), (b"a b\xd7", "whole", "a"), ("", "whole", "a"),
                ("a", "whole", " "), ("a", "whole", b"a\xff"), ("a", "bare", "a")]:
            self.assertEqual(sheets(sheet, "search", scope, words, "1"), sheets(sheet, "search", scope, words))
        self.assertEqual(sheets("a", "search", "whole", "a", "1", "1"), sheets("a"))


class AgainstTheModel(unittest.TestCase):
    def assert_agrees(self, rng, chars):
        sheet = "".join(rng.choices(chars, k=30_000))
        model = search_model.Sheet(sheet)
        for scope in ["anywhere", "whole"] * 40:
            at = rng.randrange(len(sheet))
            words = sheet[at:at + rng.randrange(1, 7)]
            expected = model.matches(scope, words)
            if expected is None:
                self.assertEqual(sheets(sheet, "search", scope, words), (2, "nothing to search for\n"))
            else:
                self.assertTrue(ranges_found(sheet, scope, words) == expected, f"{scope} {words!a}")

    def test_random_text(self):
        chars = [*f"{ALEF}{LAMED}{VAV}hH\u1e24\ufb4f\u05f0\ufb4b\u05f4\"( \n{MAQAF}\u200f",
                 PATAH, QAMATS, QAMATS_QATAN, HOLAM, "\u05ba", ETNAHTA]
        self.assert_agrees(random.Random(5), chars)

    def test_random_numbers(self):
        self.assert_agrees(random.Random(8), f"0119\u0665{ALEF}(: \u200f{PATAH}")

    def test_random_text_with_a_margin(self):
        rng = random.Random(6)
        chars = [*f"{ALEF}{VAV}h\u1e24\u05f0\ufb4b😀 \r\n\f\x85\u2029{MAQAF}\u200f", PATAH, HOLAM, ETNAHTA]
        sheet = PATAH + "".join(rng.choices(chars, k=30_000))
        model, data = search_model.Sheet(sheet), sheet.encode()
        for margin, scope, words in itertools.product(
                [*range(9), 50, 999, 1000], ["anywhere", "whole"], [VAV + VAV, f"h {ALEF}"]):
            lines = []
            for start, end in ranges_found(sheet, scope, words):
                low, high = model.widened(start, end, margin)
                lines.append(f"{start}-{end} {low}-{high} {shown(data, low, high)}\n")
            printed = sheets(sheet, "search", scope, words, str(margin))
            self.assertTrue(printed == (0, "".join(lines)), f"{scope} {words!a} {margin}")
