"""Tests `sheets print`, `find` and `check`, and how every command reads its sheet and reports trouble."""
import itertools
import os
import pty
import random
import unittest

from hebrew import BET, DAGESH, PATAH, QAMATS, SHALOM, SHALOM_COMBINED, SHALOM_TYPED
from run import COMMANDS, run_sheets, sheets


class Print(unittest.TestCase):
    def test_print(self):
        self.assertEqual(sheets(SHALOM_COMBINED, "print", "marked"), (0, SHALOM))
        self.assertEqual(sheets(SHALOM_TYPED, "print", "vowels"), (0, SHALOM))
        self.assertEqual(sheets(SHALOM_TYPED, "print", "bare"), (0, "שלום"))
        self.assertEqual(sheets("", "print", "marked"), (0, ""))


class Find(unittest.TestCase):
    def test_find_shows_each_original_spelling(self):
        sheet = f"{SHALOM_TYPED} {SHALOM_COMBINED}"
        typed, combined = f"0-16 {SHALOM_TYPED}\n", f"17-29 {SHALOM_COMBINED}\n"
        self.assertEqual(sheets(sheet, "find", "bare", "שלום"), (0, typed + combined))
        self.assertEqual(sheets(sheet, "find", "vowels", SHALOM_COMBINED), (0, typed + combined))
        self.assertEqual(sheets(sheet, "find", "marked", SHALOM), (0, combined))
        self.assertEqual(sheets(sheet, "find", "bare", BET), (1, ""))

    def test_finding_a_mark_shows_its_whole_letter(self):
        self.assertEqual(sheets(SHALOM_TYPED, "find", "marked", QAMATS), (0, f"0-6 {SHALOM_TYPED[:3]}\n"))

    def test_find_prints_a_line_break_and_search_prints_a_space(self):
        self.assertEqual(sheets("a\nb", "find", "bare", "a\nb"), (0, "0-3 a\nb\n"))
        self.assertEqual(sheets("a\nb", "search", "whole", "a\nb"), (0, "0-3 a b\n"))


class Check(unittest.TestCase):
    def test_check(self):
        self.assertEqual(sheets(SHALOM_TYPED, "check"), (0, ""))
        self.assertEqual(
            sheets(f"\ufb31{DAGESH} {PATAH}", "check"),
            (1, "0-5 doubled U+05BC at 3\n5-8 stranded U+05B7 at 6\n"))


class Reading(unittest.TestCase):
    def typed(self, keys, *args):
        """As `sheets`, at a terminal that stays open."""
        keyboard, terminal = pty.openpty()
        self.addCleanup(os.close, keyboard)
        self.addCleanup(os.close, terminal)
        os.write(keyboard, keys.encode())
        return run_sheets(args, stdin=terminal, timeout=10)

    def test_one_ctrl_d_ends_a_search(self):
        self.assertEqual(self.typed("a b\n\x04", "search", "whole", "a"), (0, "0-1 a\n"))

    def test_each_command_stops_at_the_first_end_of_input(self):
        # In the middle of a line, the first Ctrl-D only sends what's been typed.
        sheets_and_endings = [("", "\x04"), ("a b\n", "\x04"), ("a\nb", "\x04\x04")]
        for command, (sheet, ending) in itertools.product(COMMANDS, sheets_and_endings):
            with self.subTest(command=command, sheet=sheet):
                later = f" a {PATAH}\n\x04\x04"
                self.assertEqual(self.typed(sheet + ending + later, *command), sheets(sheet, *command))

    def test_a_match_in_the_last_byte_of_a_full_chunk(self):
        sheet = " " * 16_383 + "a"
        self.assertEqual(sheets(sheet, "find", "bare", "a"), (0, "16383-16384 a\n"))
        self.assertEqual(sheets(sheet, "search", "whole", "a"), (0, "16383-16384 a\n"))
        self.assertEqual(sheets(sheet, "search", "whole", "a", "2"), (0, "16383-16384 16381-16384   a\n"))


class Trouble(unittest.TestCase):
    def test_bad_utf8_is_blamed_on_the_text_that_has_it(self):
        self.assertEqual(sheets("ab", "find", "bare", b"a\xff"), (2, "bad UTF-8 at byte 1 of the words\n"))
        self.assertEqual(sheets(b"a\xff", "find", "bare", "a"), (2, "bad UTF-8 at byte 1\n"))

    def test_damage_is_reported_where_it_is(self):
        """The words are read first, so they're blamed if both texts are damaged."""
        rng = random.Random(4)
        damages = [b"", b"\xff", b"\x80", b"\xc0\x80", b"\xed\xa0\x80", b"\xd7", b"\xf0\x9f\x98"]

        def text_with(damage, ending):
            return "".join(rng.choices(f"a{BET}{PATAH}😀", k=rng.randrange(9))).encode() + damage + ending

        for in_words, in_sheet, ending in itertools.product(damages, damages, [b"", b"a"]):
            words, sheet = b"a" + text_with(in_words, ending), text_with(in_sheet, ending)
            if in_words or in_sheet:
                damaged, blame = (words, " of the words") if in_words else (sheet, "")
                with self.assertRaises(UnicodeDecodeError) as refusal:
                    damaged.decode()
                message = f"bad UTF-8 at byte {refusal.exception.start}{blame}\n"
                self.assertEqual(sheets(sheet, "find", "bare", words), (2, message))
                self.assertEqual(sheets(sheet, "search", "anywhere", words), (2, message))

    def test_check_prints_what_it_found_before_the_damage(self):
        self.assertEqual(
            sheets(PATAH.encode() + b" " * 20_000 + b"\xff", "check"),
            (2, "0-2 stranded U+05B7 at 0\nbad UTF-8 at byte 20002\n"))

    def test_a_folder_cannot_be_read(self):
        folder = os.open(".", os.O_RDONLY)
        self.addCleanup(os.close, folder)
        for command in COMMANDS:
            self.assertEqual(run_sheets(command, stdin=folder), (2, "can't read the sheet\n"), command)

    def test_an_output_that_cannot_be_written(self):
        with open(os.devnull, "rb") as read_only:
            for command in COMMANDS:
                ended = run_sheets(command, input=f"a {PATAH}".encode(), stdout=read_only)
                self.assertEqual(ended, (2, "can't write the output\n"), command)

    def test_trouble(self):
        self.assertEqual(sheets(b"ab\xff", "check"), (2, "bad UTF-8 at byte 2\n"))
        self.assertEqual(sheets(b"ab\xd7", "check"), (2, "bad UTF-8 at byte 2\n"))
        self.assertEqual(sheets("", "find", "bare", PATAH), (2, "that version of the words is empty\n"))
        self.assertEqual(sheets("", "print", "loud")[0], 2)
