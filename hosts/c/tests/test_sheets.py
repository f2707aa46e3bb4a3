"""Runs the built C callers, whose paths are in SHEETS and GOING_ON."""
import itertools
import os
import pathlib
import pty
import random
import re
import subprocess
import unicodedata
import unittest

import search_model
from expected_tables import (
    ALL, GAPS, GROUPS, JOINERS, LATIN, LETTERS, LIGATURES, MARKS, PARTS, characters, is_invisible, is_mark, is_vowel)
from hebrew import *
from run import AS_SPACES, COMMANDS, ranges_found, run_sheets, sheets, shown


class Commands(unittest.TestCase):
    def test_print(self):
        self.assertEqual(sheets(SHALOM_COMBINED, "print", "marked"), (0, SHALOM))
        self.assertEqual(sheets(SHALOM_TYPED, "print", "vowels"), (0, SHALOM))
        self.assertEqual(sheets(SHALOM_TYPED, "print", "bare"), (0, "שלום"))
        self.assertEqual(sheets("", "print", "marked"), (0, ""))

    def test_find_shows_each_original_spelling(self):
        sheet = f"{SHALOM_TYPED} {SHALOM_COMBINED}"
        typed, combined = f"0-16 {SHALOM_TYPED}\n", f"17-29 {SHALOM_COMBINED}\n"
        self.assertEqual(sheets(sheet, "find", "bare", "שלום"), (0, typed + combined))
        self.assertEqual(sheets(sheet, "find", "vowels", SHALOM_COMBINED), (0, typed + combined))
        self.assertEqual(sheets(sheet, "find", "marked", SHALOM), (0, combined))
        self.assertEqual(sheets(sheet, "find", "bare", BET), (1, ""))

    def test_find_shows_each_spelling_of_a_transliterated_word(self):
        combined, typed = "\u1e24anukkah", "H\u0323anukkah"
        both = (0, f"0-10 {combined}\n11-21 {typed}\n")
        self.assertEqual(sheets(f"{combined} {typed}", "find", "bare", "Hanukkah"), both)
        self.assertEqual(sheets(f"{combined} {typed}", "find", "marked", combined), both)
        self.assertEqual(sheets("\u1e24\u0323", "check"), (1, "0-5 doubled U+0323 at 3\n"))

    def test_finding_a_mark_shows_its_whole_letter(self):
        self.assertEqual(sheets(SHALOM_TYPED, "find", "marked", QAMATS), (0, f"0-6 {SHALOM_TYPED[:3]}\n"))

    def test_a_circled_letter_keeps_its_vowel(self):
        circled = BET + "\u20dd" + PATAH
        self.assertEqual(sheets(circled, "find", "bare", BET), (0, f"0-7 {circled}\n"))
        self.assertEqual(sheets(circled + BET, "find", "bare", BET + BET), (0, f"0-9 {circled}{BET}\n"))
        self.assertEqual(sheets(circled, "check"), (0, ""))

    def test_emoji_are_not_mistakes(self):
        self.assertEqual(sheets("\u2721\ufe0f 1\ufe0f\u20e3", "check"), (0, ""))

    def test_a_pasted_phrase_is_found(self):
        sheet = f"\u202b{SHALOM}\u202c \u202b{ALEIKHEM}\u202c"
        self.assertEqual(sheets(sheet, "find", "bare", "שלום עליכם"), (0, f"3-43 {sheet[1:]}\n"))
        self.assertEqual(sheets(sheet, "print", "marked"), (0, sheet))

    def test_pasted_words_find_their_match(self):
        self.assertEqual(sheets(SHALOM, "find", "bare", "\u2067שלום\u2069"), (0, f"0-14 {SHALOM}\n"))

    def test_a_zero_width_space_parts_words_and_a_soft_hyphen_does_not(self):
        hyphenated, parted = "ירו\u00adשלים", "ירו\u200bשלים"
        self.assertEqual(sheets(hyphenated, "find", "bare", "ירושלים"), (0, f"0-16 {hyphenated}\n"))
        self.assertEqual(sheets(parted, "find", "bare", "ירושלים"), (1, ""))

    def test_a_vowel_after_a_direction_control_stays_with_its_letter(self):
        sheet = BET + "\u202c" + PATAH
        self.assertEqual(sheets(sheet, "check"), (0, ""))
        self.assertEqual(sheets(sheet, "print", "vowels"), (0, BET + PATAH))
        self.assertEqual(sheets(sheet, "find", "bare", BET), (0, f"0-7 {sheet}\n"))

    def test_a_yiddish_word_is_found_with_or_without_its_ligature(self):
        joined, apart = "\u05f0" + ALEF + QAMATS + SAMEKH, VAV + VAV + ALEF + SAMEKH
        self.assertEqual(sheets(joined, "find", "bare", apart), (0, f"0-8 {joined}\n"))
        self.assertEqual(sheets(apart, "find", "bare", "\u05f0" + ALEF + SAMEKH), (0, f"0-8 {apart}\n"))

    def test_a_yiddish_ligature_is_one_cluster_whose_marks_follow_its_last_letter(self):
        for sheet in ["\ufb1f", "\u05f2" + PATAH, YOD + YOD + PATAH]:
            self.assertEqual(sheets(sheet, "print", "marked"), (0, YOD + YOD + PATAH))
        self.assertEqual(sheets("\u05f1" + PATAH, "find", "bare", VAV), (0, f"0-4 \u05f1{PATAH}\n"))
        self.assertEqual(sheets("\u05f0", "find", "bare", VAV), (0, "0-2 \u05f0\n" * 2))

    def test_an_inverted_nun_carries_marks_and_a_no_break_space_does_not(self):
        self.assertEqual(sheets("\u05c6\u0307", "check"), (0, ""))
        self.assertEqual(sheets("\u05c6\u0307\u0307", "check"), (1, "0-6 doubled U+0307 at 4\n"))
        self.assertEqual(sheets("\u00a0" + PATAH, "check"), (1, "0-4 stranded U+05B7 at 2\n"))

    def test_check(self):
        self.assertEqual(sheets(SHALOM_TYPED, "check"), (0, ""))
        self.assertEqual(
            sheets(f"\ufb31{DAGESH} {PATAH}", "check"),
            (1, "0-5 doubled U+05BC at 3\n5-8 stranded U+05B7 at 6\n"))

    def test_bad_utf8_is_blamed_on_the_text_that_has_it(self):
        self.assertEqual(sheets("ab", "find", "bare", b"a\xff"), (2, "bad UTF-8 at byte 1 of the words\n"))
        self.assertEqual(sheets(b"a\xff", "find", "bare", "a"), (2, "bad UTF-8 at byte 1\n"))

    def test_find_prints_a_line_break_and_search_prints_a_space(self):
        self.assertEqual(sheets("a\nb", "find", "bare", "a\nb"), (0, "0-3 a\nb\n"))
        self.assertEqual(sheets("a\nb", "search", "whole", "a\nb"), (0, "0-3 a b\n"))

    def test_a_match_in_the_last_byte_of_a_full_chunk(self):
        sheet = " " * 16_383 + "a"
        self.assertEqual(sheets(sheet, "find", "bare", "a"), (0, "16383-16384 a\n"))
        self.assertEqual(sheets(sheet, "search", "whole", "a"), (0, "16383-16384 a\n"))
        self.assertEqual(sheets(sheet, "search", "whole", "a", "2"), (0, "16383-16384 16381-16384   a\n"))

    def test_check_prints_what_it_found_before_the_damage(self):
        self.assertEqual(
            sheets(PATAH.encode() + b" " * 20_000 + b"\xff", "check"),
            (2, "0-2 stranded U+05B7 at 0\nbad UTF-8 at byte 20002\n"))

    def test_a_folder_cannot_be_read(self):
        folder = os.open(".", os.O_RDONLY)
        self.addCleanup(os.close, folder)
        for command in COMMANDS:
            self.assertEqual(run_sheets(command, stdin=folder), (2, "can't read the sheet\n"), command)

    def test_an_output_that_cannot_be_written(self):
        with open(os.devnull, "rb") as read_only:
            for command in COMMANDS:
                ended = run_sheets(command, input=f"a {PATAH}".encode(), stdout=read_only)
                self.assertEqual(ended, (2, "can't write the output\n"), command)

    def test_trouble(self):
        self.assertEqual(sheets(b"ab\xff", "check"), (2, "bad UTF-8 at byte 2\n"))
        self.assertEqual(sheets(b"ab\xd7", "check"), (2, "bad UTF-8 at byte 2\n"))
        self.assertEqual(sheets("", "find", "bare", PATAH), (2, "that version of the words is empty\n"))
        self.assertEqual(sheets("", "print", "loud")[0], 2)


class SearchCase(unittest.TestCase):
    def assert_finds(self, sheet, words, ranges, scope="anywhere"):
        """The ranges are written as they're printed, with spaces between them."""
        lines = (f"{each} {shown(sheet.encode(), *map(int, each.split('-')))}\n" for each in ranges.split())
        self.assertEqual(sheets(sheet, "search", scope, words), (0 if ranges else 1, "".join(lines)))


class Search(SearchCase):
    def test_a_typed_phrase_finds_the_pointed_one(self):
        sheet = "".join(["כ", DAGESH, QAMATS_QATAN, LAMED, MAQAF, "ה", QAMATS, ALEF, QAMATS, "ר", SEGOL, "ץ"])
        self.assert_finds(sheet, "כל הארץ", "0-24")
        self.assert_finds(sheet, " כל הארץ.", "0-24")
        self.assert_finds(sheet, "כ" + QAMATS + LAMED, "0-8")
        self.assert_finds(sheet, "כלהארץ", "")

    def test_a_phrase_that_runs_over_a_line_is_printed_on_one(self):
        self.assertEqual(
            sheets(f"שמע {PASEQ}\r\nישראל", "search", "anywhere", "שמע ישראל"),
            (0, f"0-21 שמע {PASEQ}  ישראל\n"))

    def test_a_phrase_is_found_across_a_page_break(self):
        for gap, line in [("\f", "0-17 שמע ישראל"), ("\u2028", "0-19 שמע ישראל"), ("\u2026", "0-19 שמע\u2026ישראל")]:
            sheet = f"שמע{gap}ישראל"
            self.assertEqual(sheets(sheet, "search", "whole", "שמע ישראל"), (0, line + "\n"))
            self.assertEqual(sheets(sheet, "print", "bare"), (0, sheet))

    def test_a_letter_needs_the_marks_of_the_words(self):
        sheet = f"{BET}{PATAH}{DAGESH}{ETNAHTA} {BET}{PATAH} \ufb31"
        self.assert_finds(sheet, BET, "0-8 9-13 14-17")
        self.assert_finds(sheet, BET + DAGESH, "0-8 14-17")
        self.assert_finds(sheet, BET + DAGESH + DAGESH, "0-8 14-17")
        self.assert_finds(sheet, BET + ETNAHTA + DAGESH, "0-8")
        self.assert_finds(sheet, BET + QAMATS, "")

    def test_whole_words(self):
        sheet = f"ישראל אל{MAQAF}אלה \ufb4f"
        self.assert_finds(sheet, "אל", "6-10 11-15 17-21 24-27")
        self.assert_finds(sheet, "אל", "11-15 24-27", "whole")
        self.assert_finds(sheet, ALEF, "", "whole")

    def test_a_whole_search_finds_the_right_verse(self):
        sheet = "Genesis 1:10, Genesis 1:1."
        self.assert_finds(sheet, "Genesis 1:1", "14-25", "whole")
        self.assert_finds(sheet, "Genesis 1:1", "0-11 14-25")
        self.assert_finds("Psalm 119", "Psalm 11", "", "whole")
        self.assert_finds("Psalm 119", "19", "", "whole")

    def test_a_joiner_does_not_end_a_number(self):
        for words, ranges in [("1", ""), ("0", ""), ("10", "0-5")]:
            self.assert_finds("1\u200f0", words, ranges, "whole")

    def test_a_digit_is_not_a_letter(self):
        self.assert_finds("1בראשית", "בראשית", "1-13", "whole")
        self.assertEqual(sheets("1" + PATAH, "check"), (1, "0-3 stranded U+05B7 at 1\n"))

    def test_groups_count_as_the_same(self):
        sheet = "רש\u05f4י \u1e24ag"
        self.assert_finds(sheet, 'רש"י', "0-8")
        self.assert_finds(sheet, "רשי", "")
        self.assert_finds(sheet, "hag", "9-14")
        self.assert_finds(sheet, "\u1e25AG", "9-14")

    def test_the_letters_of_a_transliteration(self):
        self.assert_finds("b\u0259n\u00ea", "ne", "", "whole")
        self.assertEqual(sheets("\u0259\u0301\u025b\u0301\u0254\u0304", "check"), (0, ""))
        self.assert_finds("\u0259", "\u0259\u0301", "")
        self.assert_finds("\u02be\u0115l\u014dh\u00eem", "elohim", "2-11", "whole")

    def test_both_spellings_of_ezh_with_a_caron(self):
        combined, typed = "\u01ef", "\u0292\u030c"
        self.assertEqual(sheets(combined, "print", "marked"), (0, typed))
        self.assertEqual(sheets(combined, "print", "bare"), (0, "\u0292"))
        self.assert_finds(combined, typed, "0-2")
        self.assert_finds(typed, combined, "0-4")

    def test_no_range_comes_twice(self):
        self.assert_finds("\u05f0\u05f0", VAV, "0-2 2-4")
        self.assert_finds("\u05f0\u05f0", VAV + VAV, "0-2 0-4 2-4")

    def test_joiners_and_stranded_marks_are_ignored(self):
        sheet = f"{LAMED}{PATAH}\u034f{HIRIQ}{FINAL_MEM} {QAMATS} {BET}\u202c"
        self.assert_finds(sheet, f"\u2067{LAMED}{HIRIQ}{PATAH}{FINAL_MEM} {BET}", "0-19")
        for words in [MAQAF + PATAH + "\u200f", ""]:
            self.assertEqual(sheets(sheet, "search", "anywhere", words), (2, "nothing to search for\n"))

    def test_a_damaged_sheet_has_no_matches_printed(self):
        for damage in [b"\xff", b"\xd7"]:
            self.assertEqual(
                sheets(b"a " * 20_000 + damage, "search", "whole", "a"), (2, "bad UTF-8 at byte 40000\n"))

    def test_trouble(self):
        self.assert_finds("", "a", "")
        self.assertEqual(sheets(b"\xff", "search", "whole", " "), (2, "nothing to search for\n"))
        self.assertEqual(sheets("a", "search", "bare", "a")[0], 2)


class Limits(SearchCase):
    """The limits that README.md gives."""

    def test_an_extra_yod_makes_another_word(self):
        self.assert_finds("דויד", "דוד", "")

    def test_quotation_marks_and_brackets_hide_a_phrase_and_end_a_word(self):
        self.assert_finds('ויאמר "שלום"', "ויאמר שלום", "", "whole")
        self.assert_finds("בר[" + ALEF + "]שית", "בר", "0-4", "whole")
        self.assert_finds("רש\u05f4י", "רש", "0-4", "whole")

    def test_a_final_letter_and_a_latin_ligature_match_only_themselves(self):
        self.assert_finds("מלכים", "מלך", "")
        self.assert_finds("te\ufb01llin", "tefillin", "", "whole")

    def test_a_vowel_matches_only_on_its_own_letter(self):
        sheet = SHIN + LAMED + HOLAM + VAV + FINAL_MEM
        self.assert_finds(sheet, "שלום", "0-10")
        self.assert_finds(sheet, SHIN + LAMED + VAV + HOLAM + FINAL_MEM, "")

    def test_only_a_to_z_have_their_capitals_grouped(self):
        sheet = "\u0141\u00f3d\u017a"
        self.assert_finds(sheet, "\u0141odz", "0-7", "whole")
        self.assert_finds(sheet, "\u0142odz", "", "whole")

    def test_a_phrase_runs_over_the_end_of_a_sentence(self):
        self.assert_finds("סוף.\n\nהתחלה", "סוף התחלה", "0-19", "whole")

    def test_control_characters_are_printed_as_they_are(self):
        self.assertEqual(sheets("a\x1bb c", "search", "whole", "b", "1"), (0, "2-3 1-4 \x1bb \n"))
        self.assertEqual(sheets("x \u202bשלום\u202c", "search", "whole", "x", "4"), (0, "0-1 0-5 x \u202b\n"))


class Margins(unittest.TestCase):
    def assert_prints(self, sheet, words, margin, *lines):
        expected = (0 if lines else 1, "".join(line + "\n" for line in lines))
        self.assertEqual(sheets(sheet, "search", "anywhere", words, str(margin)), expected)

    def test_a_little_of_the_sheet_is_shown_on_each_side(self):
        self.assert_prints("one two three", "two", 2, "4-7 2-9 e two t")
        self.assert_prints("one two three", "two", 0, "4-7 4-7 two")
        self.assert_prints("one two three", "two", 1000, "4-7 0-13 one two three")
        self.assertEqual(sheets("one two three", "search", "anywhere", "two"), (0, "4-7 two\n"))

    def test_the_margin_counts_bytes(self):
        self.assert_prints("שמע ישראל יי אלהינו", "ישראל", 5, "7-17 2-22 מע ישראל יי")

    def test_only_whole_letters_with_their_marks_are_shown(self):
        sheet = "".join(["כ", DAGESH, QAMATS, LAMED, MAQAF, "ה", QAMATS, ALEF, QAMATS, "ר", SEGOL, "ץ"])
        for margin in range(4, 10):
            self.assert_prints(sheet, "הארץ", margin, f"10-24 6-24 {sheet[3:]}")
        for margin in range(6, 10):
            self.assert_prints(sheet, "כל", margin, f"0-8 0-14 {sheet[:7]}")
        self.assert_prints(sheet, "הארץ", 10, f"10-24 0-24 {sheet}")
        self.assert_prints(f"{BET}{PATAH} x", "x", 3, "5-6 4-6  x")

    def test_line_breaks_are_printed_as_spaces(self):
        self.assert_prints("ab\r\ncd\nef", "cd", 3, "4-6 1-9 b  cd ef")

    def test_matches_are_not_merged(self):
        self.assert_prints("aaa", "aa", 5, "0-2 0-3 aaa", "1-3 0-3 aaa")
        self.assert_prints("aaa", "b", 5)

    def test_a_bad_margin_is_refused_before_the_words(self):
        margins = ["-1", "1001", "5x", "", "+5", " 5", "-0", "0x5", "\u0665", str(2**32 + 5), str(2**64 + 5)]
        for margin, words in itertools.product(margins, ["a", "", b"\xff"]):
            self.assertEqual(sheets("a", "search", "anywhere", words, margin), (2, "bad margin\n"))
        self.assert_prints("abc", "a", "0" * 30 + "1", "0-1 0-2 ab")

    def test_other_trouble_is_as_without_a_margin(self):
        for sheet, scope, words in [
                (b"a " * 20_000 + b"\xff", "whole", "a"), (b"a b\xd7", "whole", "a"), ("", "whole", "a"),
                ("a", "whole", " "), ("a", "whole", b"a\xff"), ("a", "bare", "a")]:
            self.assertEqual(sheets(sheet, "search", scope, words, "1"), sheets(sheet, "search", scope, words))
        self.assertEqual(sheets("a", "search", "whole", "a", "1", "1"), sheets("a"))


class AgainstPython(unittest.TestCase):
    """Python's Unicode data shares nothing with the library or the sample tables."""

    def test_random_text(self):
        blocks = [*range(0x300, 0x370), *range(0x591, 0x5F5), *range(0xFB1D, 0xFB50)]
        plus_sign = 0xFB29  # The tables leave it alone, since it's not a letter.
        chars = [chr(c) for c in blocks if unicodedata.category(chr(c)) != "Cn" and c != plus_sign]
        text = "".join(random.Random(1).choices(chars + list(" a\n😀"), k=300_000))

        marked = unicodedata.normalize("NFKD", text.translate(LIGATURES))
        kept = (c for c in marked if not is_mark(c) or is_vowel(c))
        self.assertTrue(sheets(text, "print", "marked") == (0, marked))
        self.assertTrue(sheets(marked, "print", "marked") == (0, marked))
        self.assertTrue(sheets(text, "print", "vowels") == (0, unicodedata.normalize("NFD", "".join(kept))))
        self.assertTrue(sheets(text, "print", "bare") == (0, "".join(c for c in marked if not is_mark(c))))

    def test_damage_is_reported_where_it_is(self):
        """The words are read first, so they're blamed if both texts are damaged."""
        rng = random.Random(4)
        damages = [b"", b"\xff", b"\x80", b"\xc0\x80", b"\xed\xa0\x80", b"\xd7", b"\xf0\x9f\x98"]

        def text_with(damage, ending):
            return "".join(rng.choices(f"a{BET}{PATAH}😀", k=rng.randrange(9))).encode() + damage + ending

        for in_words, in_sheet, ending in itertools.product(damages, damages, [b"", b"a"]):
            words, sheet = b"a" + text_with(in_words, ending), text_with(in_sheet, ending)
            if in_words or in_sheet:
                damaged, blame = (words, " of the words") if in_words else (sheet, "")
                with self.assertRaises(UnicodeDecodeError) as refusal:
                    damaged.decode()
                message = f"bad UTF-8 at byte {refusal.exception.start}{blame}\n"
                self.assertEqual(sheets(sheet, "find", "bare", words), (2, message))
                self.assertEqual(sheets(sheet, "search", "anywhere", words), (2, message))


class SampleTables(unittest.TestCase):
    """Tries every character of Unicode, so that no entry can be missing, wrong or extra."""

    def assert_prints(self, version, pieces, expected):
        """Names the first piece that comes out wrong. They have spaces between them."""
        code, printed = sheets(" ".join(pieces), "print", version)
        self.assertEqual(code, 0)
        for piece, got, wanted in zip(pieces, printed.split(" "), expected, strict=True):
            if got != wanted:
                self.fail(f"{version} has {got!a} for {piece!a}, and not {wanted!a}")

    def test_what_each_version_keeps(self):
        pieces = [c for c in ALL if c != " "]
        marked = [PARTS.get(c, c) for c in pieces]
        all_marks = MARKS | JOINERS
        accents = {c for c in all_marks if not is_vowel(c)}
        for version, dropped in [("marked", set()), ("vowels", accents), ("bare", all_marks)]:
            table = dict.fromkeys(map(ord, dropped))
            self.assert_prints(version, pieces, [parts.translate(table) for parts in marked])

    def test_a_latin_letter_is_the_same_in_all_of_its_canonical_spellings(self):
        def nfd(text):
            return unicodedata.normalize("NFD", text)

        starting_with = {}
        for c in ALL:
            starting_with.setdefault(nfd(c)[0], []).append(c)

        spellings = []
        for parts in sorted(map(nfd, LATIN)):
            marks = [c for mark in parts[1:] for c in starting_with[mark]]
            endings = ["".join(each) for size in range(len(parts)) for each in itertools.permutations(marks, size)]
            spellings += [c + ending for c in starting_with[parts[0]] for ending in endings if nfd(c + ending) == parts]

        self.assertLess(LATIN, set(spellings))
        self.assert_prints("marked", spellings, [nfd(each) for each in spellings])
        for version in ["vowels", "bare"]:
            self.assert_prints(version, spellings, [nfd(each)[0] for each in spellings])
        self.assertEqual(sheets(" ".join(spellings), "check"), (0, ""))

    def test_each_pair_of_marks_is_ordered_as_in_unicode(self):
        marks = sorted(MARKS | JOINERS)
        pairs = [a + b for a in marks for b in marks]
        self.assert_prints("marked", pairs, [unicodedata.normalize("NFD", pair) for pair in pairs])

    def stranded_after(self, before, after):
        """Returns the characters that give a stranded mark when they're put between these."""
        width = 12  # Each has as many bytes, so that an offset says which it is.
        sheet = b"".join((before + c + after).encode().ljust(width) for c in ALL)
        lines = sheets(sheet, "check")[1].splitlines()
        return {ALL[int(line.rpartition(" ")[2]) // width] for line in lines if "stranded" in line}

    def test_only_letters_carry_marks(self):
        letters = LETTERS | {c for c in PARTS if c.isalpha()}
        self.assertEqual(set(ALL) - self.stranded_after(" ", PATAH), letters)

    def test_marks_are_reported_and_joiners_are_not(self):
        self.assertEqual(self.stranded_after(" ", ""), MARKS - JOINERS)


class SampleSearch(unittest.TestCase):
    """Searches with the sample gaps and groups, as NOTES.md lists them. The spaces come from Unicode."""

    def test_every_character_that_is_a_gap_or_in_a_group(self):
        width = 12  # As in `stranded_after`.
        sheet = b"".join(f"({BET}{c})".encode().ljust(width) for c in ALL)

        def found_by(c):
            return {ALL[start // width] for start, _ in ranges_found(sheet, "anywhere", f"({BET}{c})")}

        self.assertEqual(found_by(" "), GAPS)
        for group in GROUPS:
            combined = {c for c, parts in PARTS.items() if parts[0] in group}
            self.assertEqual(found_by(group[-1]), set(group) | combined)

    def test_each_line_break_and_no_other_character_is_printed_as_a_space(self):
        pieces = [f"{BET}(){c}(" for c in ALL]
        code, printed = sheets("".join(piece + "    " for piece in pieces), "search", "anywhere", f"{BET}()", "5")
        rows = printed.split("\n")[:-1]
        self.assertEqual((code, len(rows)), (0, len(pieces)))
        for row, piece in zip(rows, pieces):
            self.assertIn(piece.translate(AS_SPACES), row)

        for gap in GAPS:
            sheet = f"a{gap}{gap}b"
            span, text = f"0-{len(sheet.encode())}", sheet.translate(AS_SPACES)
            self.assertEqual(sheets(sheet, "search", "whole", "a b"), (0, f"{span} {text}\n"))
            self.assertEqual(sheets(sheet, "search", "whole", "a b", "0"), (0, f"{span} {span} {text}\n"))


class AgainstTheModel(unittest.TestCase):
    def assert_agrees(self, rng, chars):
        sheet = "".join(rng.choices(chars, k=30_000))
        model = search_model.Sheet(sheet)
        for scope in ["anywhere", "whole"] * 40:
            at = rng.randrange(len(sheet))
            words = sheet[at:at + rng.randrange(1, 7)]
            expected = model.matches(scope, words)
            if expected is None:
                self.assertEqual(sheets(sheet, "search", scope, words), (2, "nothing to search for\n"))
            else:
                self.assertTrue(ranges_found(sheet, scope, words) == expected, f"{scope} {words!a}")

    def test_random_text(self):
        chars = [*f"{ALEF}{LAMED}{VAV}hH\u1e24\ufb4f\u05f0\ufb4b\u05f4\"( \n{MAQAF}\u200f",
                 PATAH, QAMATS, QAMATS_QATAN, HOLAM, "\u05ba", ETNAHTA]
        self.assert_agrees(random.Random(5), chars)

    def test_random_numbers(self):
        self.assert_agrees(random.Random(8), f"0119\u0665{ALEF}(: \u200f{PATAH}")

    def test_random_text_with_a_margin(self):
        rng = random.Random(6)
        chars = [*f"{ALEF}{VAV}h\u1e24\u05f0\ufb4b😀 \r\n\f\x85\u2029{MAQAF}\u200f", PATAH, HOLAM, ETNAHTA]
        sheet = PATAH + "".join(rng.choices(chars, k=30_000))
        model, data = search_model.Sheet(sheet), sheet.encode()
        for margin, scope, words in itertools.product(
                [*range(9), 50, 999, 1000], ["anywhere", "whole"], [VAV + VAV, f"h {ALEF}"]):
            lines = []
            for start, end in ranges_found(sheet, scope, words):
                low, high = model.widened(start, end, margin)
                lines.append(f"{start}-{end} {low}-{high} {shown(data, low, high)}\n")
            printed = sheets(sheet, "search", scope, words, str(margin))
            self.assertTrue(printed == (0, "".join(lines)), f"{scope} {words!a} {margin}")


class Spellings(unittest.TestCase):
    """Types the same random text in two ways that look alike."""

    def random_text(self, rng):
        """It's mostly Hebrew, with marks that are often out of order, doubled or stranded."""
        chars = [c for c in characters((0x591, 0x5F4), (0xFB1D, 0xFB4F)) if unicodedata.category(c) != "Cn"]
        return "".join(rng.choices(chars + list(f" a\n\u200b{PATAH}{DAGESH}") * 10, k=100_000))

    def reported(self, sheet):
        """Returns each finding's problem and mark, without its offsets."""
        return [line.split()[1:3] for line in sheets(sheet, "check")[1].splitlines()]

    def assert_alike(self, first, second, versions):
        for version in versions:
            printed = sheets(first, "print", version)
            self.assertEqual(printed[0], 0)
            self.assertTrue(sheets(second, "print", version) == printed, f"the {version} versions differ")
        found = self.reported(first)
        self.assertEqual({problem for problem, _ in found}, {"doubled", "stranded"})
        self.assertTrue(self.reported(second) == found, "other marks are reported")

    def test_invisible_characters_change_no_search_version_or_finding(self):
        rng = random.Random(2)
        invisible = [c for c in characters((0, 0xFFFF)) if is_invisible(c)]
        text = self.random_text(rng)
        gaps = ("".join(rng.choices(invisible, k=rng.randrange(3))) for _ in text)
        pasted = invisible[0] + "".join(c + gap for c, gap in zip(text, gaps))
        self.assert_alike(text, pasted, ["vowels", "bare"])

    def test_a_ligature_is_as_good_as_its_letters(self):
        text = self.random_text(random.Random(3))
        self.assert_alike(text, text.translate(LIGATURES), ["marked", "vowels", "bare"])


class LargeSheets(unittest.TestCase):
    def test_a_match_in_each_of_half_a_million_words(self):
        count = 500_000
        expected = "".join(f"{17 * i}-{17 * i + 16} {SHALOM_TYPED}\n" for i in range(count))
        self.assertTrue(sheets(f"{SHALOM_TYPED} " * count, "find", "bare", "שלום") == (0, expected))
        self.assertTrue(sheets(f"{SHALOM_TYPED} " * count, "search", "whole", "שלום") == (0, expected))

    def test_three_million_marks_on_one_letter(self):
        count = 1_000_000
        sheet = BET + (ETNAHTA + DAGESH + PATAH) * count
        expected = BET + PATAH * count + DAGESH * count + ETNAHTA * count
        self.assertTrue(sheets(sheet, "print", "marked") == (0, expected))

    def test_a_match_after_a_long_cluster(self):
        cluster = BET + (ETNAHTA + PATAH) * 100_000
        start = len(cluster.encode())
        expected = f"{start}-{start + 12} {SHALOM_COMBINED}\n"
        for version in ["marked", "vowels", "bare"]:
            self.assertEqual(sheets(cluster + SHALOM_COMBINED + " ", "find", version, SHALOM), (0, expected))

    def test_a_search_across_a_long_cluster_and_a_long_gap(self):
        sheet = BET + (ETNAHTA + DAGESH) * 1_000_000 + PATAH + " -" * 1_000_000 + ALEF
        expected = f"0-{len(sheet.encode())} {sheet}\n"
        self.assertTrue(sheets(sheet, "search", "whole", f"{BET}{PATAH} {ALEF}") == (0, expected))

        size, dots = len(sheet.encode()), "." * 1000
        expected = f"1001-{size + 1001} 1-{size + 2001} {dots}{sheet}{dots}\n"
        self.assertTrue(sheets(f"x{dots}{sheet}{dots}x", "search", "whole", f"{BET} {ALEF}", "1000") == (0, expected))

    def test_a_margin_leaves_out_a_long_cluster(self):
        cluster = BET + PATAH * 1_000_000
        at = len(cluster.encode())
        expected = f"{at + 1}-{at + 2} {at}-{at + 3} (x)\n"
        self.assertEqual(sheets(f"{cluster}(x){cluster}", "search", "whole", "x", "1000"), (0, expected))

    def test_a_match_at_every_byte_with_the_largest_margin(self):
        size = 20_000
        ranges = ((at, max(at - 1000, 0), min(at + 1001, size)) for at in range(size))
        expected = "".join(f"{at}-{at + 1} {low}-{high} {'a' * (high - low)}\n" for at, low, high in ranges)
        self.assertTrue(sheets("a" * size, "search", "anywhere", "a", "1000") == (0, expected))

    def test_a_search_for_very_long_words(self):
        words = " ".join(map(str, range(20_000)))
        before = "x " * 2_000_000
        expected = f"{len(before)}-{len(before + words)} {words}\n"
        self.assertTrue(sheets(before + words + " x", "search", "whole", words) == (0, expected))

        end = len(before + words)
        expected = f"{len(before)}-{end} {len(before) - 1000}-{end + 2} {before[-1000:]}{words} x\n"
        self.assertTrue(sheets(before + words + " x", "search", "whole", words, "1000") == (0, expected))


class Terminal(unittest.TestCase):
    def typed(self, keys, *args):
        """As `sheets`, at a terminal that stays open."""
        keyboard, terminal = pty.openpty()
        self.addCleanup(os.close, keyboard)
        self.addCleanup(os.close, terminal)
        os.write(keyboard, keys.encode())
        return run_sheets(args, stdin=terminal, timeout=10)

    def test_one_ctrl_d_ends_a_search(self):
        self.assertEqual(self.typed("a b\n\x04", "search", "whole", "a"), (0, "0-1 a\n"))

    def test_each_command_stops_at_the_first_end_of_input(self):
        # In the middle of a line, the first Ctrl-D only sends what's been typed.
        sheets_and_endings = [("", "\x04"), ("a b\n", "\x04"), ("a\nb", "\x04\x04")]
        for command, (sheet, ending) in itertools.product(COMMANDS, sheets_and_endings):
            with self.subTest(command=command, sheet=sheet):
                later = f" a {PATAH}\n\x04\x04"
                self.assertEqual(self.typed(sheet + ending + later, *command), sheets(sheet, *command))


class GoingOn(unittest.TestCase):
    """Goes on after bad UTF-8, from C."""

    def assert_gives(self, sheet, job, words, chunk_sizes, expected):
        command = [os.environ["GOING_ON"], job, words, *map(str, chunk_sizes)]
        done = subprocess.run(command, input=sheet, capture_output=True, timeout=10, check=True)
        self.assertTrue(done.stdout == expected.encode(), f"{job} of {sheet[:20]} in chunks of {chunk_sizes[:9]}")

    def test_a_large_sheet_in_the_old_encoding_takes_seconds_at_most(self):
        count = 1_600_000
        sheet = b"\xf9\xec\xe5\xed " * count + "שלום".encode()
        for size in [len(sheet), 16384]:
            self.assert_gives(sheet, "bare", "שלום", [size], "???? " * count + "שלום")
            self.assert_gives(sheet, "search", "שלום", [size], "8000000-8000008\n")

    def test_damage_at_the_edges_of_chunks(self):
        sheet, sizes = bytes.fromhex("61d7 d790e282 20d7"), [2, 4, 2]
        for version in ["marked", "vowels", "bare"]:
            self.assert_gives(sheet, version, ALEF, sizes, f"a?{ALEF}?? ?")
        self.assert_gives(sheet, "search", ALEF, sizes, "2-4\n")

    def test_a_bad_byte_parts_a_word(self):
        sheet = "של".encode() + b"\xff" + "ום".encode()
        self.assert_gives(sheet, "search", "של", [1], "0-4\n")
        self.assert_gives(sheet, "wide", "של", [1], "0-7\n")
        self.assert_gives(sheet, "search", "שלום", [1], "")

    # Stray, overlong, surrogate, too high and cut off, and then valid characters of each size.
    DAMAGES = [bytes.fromhex(each) for each in "ff 80 c080 e08080 f08f8080 eda080 f4908080 d7 e282 f09f98".split()]
    VALID = [c.encode() for c in f"x ?\0{ALEF}\u0800\ud7ff\ufffd😀\U0010ffff"]

    def assert_goes_on(self, sheet, chunk_sizes):
        """Python says which bytes are bad, and the results have to be those of the sheet without them."""
        mended = sheet.decode(errors="surrogateescape").encode(errors="replace")
        rows = [row.split(" ") for row in sheets(mended, "search", "whole", ALEF, "3")[1].splitlines()]
        for job, expected in [
                ("marked", mended.decode()),
                ("search", "".join(row[0] + "\n" for row in rows)),
                ("wide", "".join(row[1] + "\n" for row in rows))]:
            for sizes in chunk_sizes:
                self.assert_gives(sheet, job, ALEF, sizes, expected)

    def test_any_mix_of_damage_in_any_chunks(self):
        rng = random.Random(7)
        sheet = b"".join(rng.choices(self.DAMAGES + self.VALID, k=500_000))
        self.assert_goes_on(sheet, [[len(sheet)], [16384], [1], rng.choices(range(9), k=5000) + [7]])

    def test_a_large_sheet_of_each_kind_of_damage(self):
        for damage in self.DAMAGES:
            sheet = ALEF.encode() + damage * (1_000_000 // len(damage))
            self.assert_goes_on(sheet, [[len(sheet)], [5]])


class Readme(unittest.TestCase):
    def test_each_example_prints_what_it_says(self):
        readme = pathlib.Path("README.md").read_text(encoding="utf-8")
        examples = re.findall(r"It prints `(.*?)`.*?```c\n(.*?)```", readme, re.DOTALL)
        self.assertEqual(len(examples), readme.count("```c\n"))
        for expected, source in examples:
            build = "cc -iquote dist/c -iquote hosts/c -x c - -x none dist/c/libniqqud.a -pthread -o dist/example"
            subprocess.run(build.split(), input=source.encode(), check=True)
            self.assertEqual(subprocess.check_output("dist/example", timeout=120).decode(), expected + "\n")


if __name__ == "__main__":
    unittest.main()
