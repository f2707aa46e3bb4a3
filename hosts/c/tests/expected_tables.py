"""What the sample tables should hold. It comes from Python's Unicode data and from NOTES.md, and
shares nothing with hebrew_tables.h."""
import re
import string
import unicodedata

from hebrew import HOLAM, MAQAF, PASEQ, PATAH, QAMATS, QAMATS_QATAN


def characters(*ranges):
    return [chr(code) for first, last in ranges for code in range(first, last + 1)]


def is_mark(c):
    return unicodedata.category(c).startswith("M")


def can_mark_hebrew(c):
    """Whether it's a mark of Hebrew's own, or one that belongs to no script."""
    scripts = ("COMBINING CYRILLIC", "COMBINING DEVANAGARI", "COMBINING KATAKANA")
    name = unicodedata.name(c, "")
    return is_mark(c) and name.startswith(("HEBREW", "COMBINING", "VARIATION")) and not name.startswith(scripts)


def is_invisible(c):
    """Whether it only steers how the text around it is laid out. That leaves out the zero-width
    space, which parts words, and the format characters that are drawn or set off other text."""
    name = unicodedata.name(c, "")
    if name.startswith(("ARABIC", "SYRIAC")):
        return name == "ARABIC LETTER MARK"
    others = ("ZERO WIDTH SPACE", "MONGOLIAN VOWEL SEPARATOR", "INTERLINEAR ANNOTATION")
    return unicodedata.category(c) == "Cf" and not name.startswith(others)


def is_shaped_like_a_hebrew_letter(c):
    """Whether it's named for one, whatever category Unicode gives it."""
    letters = {unicodedata.name(letter).split()[-1] for letter in characters((0x5D0, 0x5EA))}
    words = unicodedata.name(c, "").split()
    return "HEBREW" in words and not is_mark(c) and not letters.isdisjoint(words)


def is_vowel(c):
    name = unicodedata.name(c)
    return name.startswith("HEBREW POINT") and "METEG" not in name


def named_parts(ligature):
    """Reads its parts from its name, such as HEBREW LIGATURE YIDDISH DOUBLE VAV."""
    words = re.sub(r"DOUBLE (\w+)", r"\1 \1", unicodedata.name(ligature)).split()
    names = (word for word in words if word not in ("HEBREW", "LIGATURE", "YIDDISH"))
    return "".join(PATAH if name == "PATAH" else unicodedata.lookup(f"HEBREW LETTER {name}") for name in names)


# Unicode doesn't decompose them all.
LIGATURES = {
    ord(c): named_parts(c) for c in characters((0, 0xFFFF))
    if unicodedata.name(c, "").startswith("HEBREW LIGATURE")}


def decompositions(chars, known):
    """Returns the parts of each combined character that's built on a known one. Hebrew's ligatures
    count too, and so do its wide letters, though Unicode only calls those compatible."""
    spelled = (
        (c, unicodedata.normalize("NFKD" if "\ufb1d" <= c <= "\ufb4f" else "NFD", c.translate(LIGATURES)))
        for c in chars)
    return {c: parts for c, parts in spelled if parts != c and parts[0] in known}


MARKS = {c for c in characters((0, 0xFFFF)) if can_mark_hebrew(c)}
JOINERS = {c for c in characters((0, 0xFFFF)) if is_invisible(c)} | {unicodedata.lookup(name) for name in [
    "COMBINING GRAPHEME JOINER", "COMBINING ENCLOSING KEYCAP",
    *(f"VARIATION SELECTOR-{n}" for n in range(1, 17))]}
ALL = characters((0, 0xD7FF), (0xE000, 0x10FFFF))
LATIN = {c for c in ALL if c.isalpha() and unicodedata.name(c, "").startswith("LATIN")}
LETTERS = LATIN | {unicodedata.lookup("DOTTED CIRCLE")} | {
    c for c in characters((0x590, 0x5FF)) if is_shaped_like_a_hebrew_letter(c)}
PARTS = decompositions(ALL, LETTERS | MARKS)

# Unicode's mandatory line breaks.
LINE_BREAKS = {*"\n\v\f\r\x85", *(c for c in characters((0, 0xFFFF)) if unicodedata.category(c) in ("Zl", "Zp"))}
SPACES = {c for c in ALL if unicodedata.category(c) == "Zs"}
GAPS = SPACES | LINE_BREAKS | {*"\t\u200b-,.:;?!\u2026\u05c3", MAQAF, PASEQ, *characters((0x2010, 0x2015))}
GROUPS = ['\u05f4"\u201c\u201d', "\u05f3'\u2018\u2019", QAMATS + QAMATS_QATAN, HOLAM + "\u05ba",
          *(c + c.lower() for c in string.ascii_uppercase)]
