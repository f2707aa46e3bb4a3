"""Tests hebrew_tables.h, through whichever commands show what a character is."""
import itertools
import unicodedata
import unittest

from expected_tables import ALL, GAPS, GROUPS, JOINERS, LATIN, LETTERS, MARKS, PARTS, is_vowel
from hebrew import ALEF, ALEIKHEM, BET, PATAH, QAMATS, SAMEKH, SHALOM, VAV, YOD
from run import AS_SPACES, SearchCase, ranges_found, sheets


class Examples(SearchCase):
    def test_find_shows_each_spelling_of_a_transliterated_word(self):
        combined, typed = "\u1e24anukkah", "H\u0323anukkah"
        both = (0, f"0-10 {combined}\n11-21 {typed}\n")
        self.assertEqual(sheets(f"{combined} {typed}", "find", "bare", "Hanukkah"), both)
        self.assertEqual(sheets(f"{combined} {typed}", "find", "marked", combined), both)
        self.assertEqual(sheets("\u1e24\u0323", "check"), (1, "0-5 doubled U+0323 at 3\n"))

    def test_a_circled_letter_keeps_its_vowel(self):
        circled = BET + "\u20dd" + PATAH
        self.assertEqual(sheets(circled, "find", "bare", BET), (0, f"0-7 {circled}\n"))
        self.assertEqual(sheets(circled + BET, "find", "bare", BET + BET), (0, f"0-9 {circled}{BET}\n"))
        self.assertEqual(sheets(circled, "check"), (0, ""))

    def test_emoji_are_not_mistakes(self):
        self.assertEqual(sheets("\u2721\ufe0f 1\ufe0f\u20e3", "check"), (0, ""))

    def test_a_pasted_phrase_is_found(self):
        sheet = f"\u202b{SHALOM}\u202c \u202b{ALEIKHEM}\u202c"
        self.assertEqual(sheets(sheet, "find", "bare", "שלום עליכם"), (0, f"3-43 {sheet[1:]}\n"))
        self.assertEqual(sheets(sheet, "print", "marked"), (0, sheet))

    def test_pasted_words_find_their_match(self):
        self.assertEqual(sheets(SHALOM, "find", "bare", "\u2067שלום\u2069"), (0, f"0-14 {SHALOM}\n"))

    def test_a_zero_width_space_parts_words_and_a_soft_hyphen_does_not(self):
        hyphenated, parted = "ירו\u00adשלים", "ירו\u200bשלים"
        self.assertEqual(sheets(hyphenated, "find", "bare", "ירושלים"), (0, f"0-16 {hyphenated}\n"))
        self.assertEqual(sheets(parted, "find", "bare", "ירושלים"), (1, ""))

    def test_a_vowel_after_a_direction_control_stays_with_its_letter(self):
        sheet = BET + "\u202c" + PATAH
        self.assertEqual(sheets(sheet, "check"), (0, ""))
        self.assertEqual(sheets(sheet, "print", "vowels"), (0, BET + PATAH))
        self.assertEqual(sheets(sheet, "find", "bare", BET), (0, f"0-7 {sheet}\n"))

    def test_a_yiddish_word_is_found_with_or_without_its_ligature(self):
        joined, apart = "\u05f0" + ALEF + QAMATS + SAMEKH, VAV + VAV + ALEF + SAMEKH
        self.assertEqual(sheets(joined, "find", "bare", apart), (0, f"0-8 {joined}\n"))
        self.assertEqual(sheets(apart, "find", "bare", "\u05f0" + ALEF + SAMEKH), (0, f"0-8 {apart}\n"))

    def test_a_yiddish_ligature_is_one_cluster_whose_marks_follow_its_last_letter(self):
        for sheet in ["\ufb1f", "\u05f2" + PATAH, YOD + YOD + PATAH]:
            self.assertEqual(sheets(sheet, "print", "marked"), (0, YOD + YOD + PATAH))
        self.assertEqual(sheets("\u05f1" + PATAH, "find", "bare", VAV), (0, f"0-4 \u05f1{PATAH}\n"))
        self.assertEqual(sheets("\u05f0", "find", "bare", VAV), (0, "0-2 \u05f0\n" * 2))

    def test_an_inverted_nun_carries_marks_and_a_no_break_space_does_not(self):
        self.assertEqual(sheets("\u05c6\u0307", "check"), (0, ""))
        self.assertEqual(sheets("\u05c6\u0307\u0307", "check"), (1, "0-6 doubled U+0307 at 4\n"))
        self.assertEqual(sheets("\u00a0" + PATAH, "check"), (1, "0-4 stranded U+05B7 at 2\n"))

    def test_a_phrase_is_found_across_a_page_break(self):
        for gap, line in [("\f", "0-17 שמע ישראל"), ("\u2028", "0-19 שמע ישראל"), ("\u2026", "0-19 שמע\u2026ישראל")]:
            sheet = f"שמע{gap}ישראל"
            self.assertEqual(sheets(sheet, "search", "whole", "שמע ישראל"), (0, line + "\n"))
            self.assertEqual(sheets(sheet, "print", "bare"), (0, sheet))

    def test_a_digit_is_not_a_letter(self):
        self.assert_finds("1בראשית", "בראשית", "1-13", "whole")
        self.assertEqual(sheets("1" + PATAH, "check"), (1, "0-3 stranded U+05B7 at 1\n"))

    def test_the_letters_of_a_transliteration(self):
        self.assert_finds("b\u0259n\u00ea", "ne", "", "whole")
        self.assertEqual(sheets("\u0259\u0301\u025b\u0301\u0254\u0304", "check"), (0, ""))
        self.assert_finds("\u0259", "\u0259\u0301", "")
        self.assert_finds("\u02be\u0115l\u014dh\u00eem", "elohim", "2-11", "whole")

    def test_both_spellings_of_ezh_with_a_caron(self):
        combined, typed = "\u01ef", "\u0292\u030c"
        self.assertEqual(sheets(combined, "print", "marked"), (0, typed))
        self.assertEqual(sheets(combined, "print", "bare"), (0, "\u0292"))
        self.assert_finds(combined, typed, "0-2")
        self.assert_finds(typed, combined, "0-4")


class Roles(unittest.TestCase):
    """Tries every character of Unicode, so that no entry can be missing, wrong or extra."""

    def assert_prints(self, version, pieces, expected):
        """Names the first piece that comes out wrong. They have spaces between them."""
        code, printed = sheets(" ".join(pieces), "print", version)
        self.assertEqual(code, 0)
        for piece, got, wanted in zip(pieces, printed.split(" "), expected, strict=True):
            if got != wanted:
                self.fail(f"{version} has {got!a} for {piece!a}, and not {wanted!a}")

    def test_what_each_version_keeps(self):
        pieces = [c for c in ALL if c != " "]
        marked = [PARTS.get(c, c) for c in pieces]
        all_marks = MARKS | JOINERS
        accents = {c for c in all_marks if not is_vowel(c)}
        for version, dropped in [("marked", set()), ("vowels", accents), ("bare", all_marks)]:
            table = dict.fromkeys(map(ord, dropped))
            self.assert_prints(version, pieces, [parts.translate(table) for parts in marked])

    def test_a_latin_letter_is_the_same_in_all_of_its_canonical_spellings(self):
        def nfd(text):
            return unicodedata.normalize("NFD", text)

        starting_with = {}
        for c in ALL:
            starting_with.setdefault(nfd(c)[0], []).append(c)

        spellings = []
        for parts in sorted(map(nfd, LATIN)):
            marks = [c for mark in parts[1:] for c in starting_with[mark]]
            endings = ["".join(each) for size in range(len(parts)) for each in itertools.permutations(marks, size)]
            spellings += [c + ending for c in starting_with[parts[0]] for ending in endings if nfd(c + ending) == parts]

        self.assertLess(LATIN, set(spellings))
        self.assert_prints("marked", spellings, [nfd(each) for each in spellings])
        for version in ["vowels", "bare"]:
            self.assert_prints(version, spellings, [nfd(each)[0] for each in spellings])
        self.assertEqual(sheets(" ".join(spellings), "check"), (0, ""))

    def test_each_pair_of_marks_is_ordered_as_in_unicode(self):
        marks = sorted(MARKS | JOINERS)
        pairs = [a + b for a in marks for b in marks]
        self.assert_prints("marked", pairs, [unicodedata.normalize("NFD", pair) for pair in pairs])

    def stranded_after(self, before, after):
        """Returns the characters that give a stranded mark when they're put between these."""
        width = 12  # Each has as many bytes, so that an offset says which it is.
        sheet = b"".join((before + c + after).encode().ljust(width) for c in ALL)
        lines = sheets(sheet, "check")[1].splitlines()
        return {ALL[int(line.rpartition(" ")[2]) // width] for line in lines if "stranded" in line}

    def test_only_letters_carry_marks(self):
        letters = LETTERS | {c for c in PARTS if c.isalpha()}
        self.assertEqual(set(ALL) - self.stranded_after(" ", PATAH), letters)

    def test_marks_are_reported_and_joiners_are_not(self):
        self.assertEqual(self.stranded_after(" ", ""), MARKS - JOINERS)


class GapsAndGroups(unittest.TestCase):
    """Tries every character of Unicode in a search."""

    def test_every_character_that_is_a_gap_or_in_a_group(self):
        width = 12  # As in `stranded_after`.
        sheet = b"".join(f"({BET}{c})".encode().ljust(width) for c in ALL)

        def found_by(c):
            return {ALL[start // width] for start, _ in ranges_found(sheet, "anywhere", f"({BET}{c})")}

        self.assertEqual(found_by(" "), GAPS)
        for group in GROUPS:
            combined = {c for c, parts in PARTS.items() if parts[0] in group}
            self.assertEqual(found_by(group[-1]), set(group) | combined)

    def test_each_line_break_and_no_other_character_is_printed_as_a_space(self):
        pieces = [f"{BET}(){c}(" for c in ALL]
        code, printed = sheets("".join(piece + "    " for piece in pieces), "search", "anywhere", f"{BET}()", "5")
        rows = printed.split("\n")[:-1]
        self.assertEqual((code, len(rows)), (0, len(pieces)))
        for row, piece in zip(rows, pieces):
            self.assertIn(piece.translate(AS_SPACES), row)

        for gap in GAPS:
            sheet = f"a{gap}{gap}b"
            span, text = f"0-{len(sheet.encode())}", sheet.translate(AS_SPACES)
            self.assertEqual(sheets(sheet, "search", "whole", "a b"), (0, f"{span} {text}\n"))
            self.assertEqual(sheets(sheet, "search", "whole", "a b", "0"), (0, f"{span} {span} {text}\n"))
