"""A slow model of a search with the sample tables, written from README.md and NOTES.md."""
import bisect
import re
from typing import NamedTuple

from expected_tables import GAPS, GROUPS, JOINERS, LETTERS, PARTS, is_mark


class Item(NamedTuple):
    """A letter or another character of a decomposed text."""

    char: str  # The first of its group, or a space for any gap.
    marks: set
    cluster: list  # Where its cluster starts and ends.


def items_in(text):
    items, cluster, offset = [], [0, 0], 0
    for original in text:
        parts = [next((group[0] for group in GROUPS if c in group), c) for c in PARTS.get(original, original)]
        if not is_mark(parts[0]) and parts[0] not in JOINERS:
            cluster = [offset, offset]
        cluster[1] = offset = offset + len(original.encode())
        for c in (c for c in parts if c not in JOINERS):
            if not is_mark(c):
                items.append(Item(" " if c in GAPS else c, set(), cluster))
            elif items and items[-1].char in LETTERS:
                items[-1].marks.add(c)
    return items


def has_marks(found, wanted):
    pairs = zip(*([item for item in each if item.char != " "] for each in (found, wanted)))
    return all(a.marks >= b.marks for a, b in pairs)


class Sheet:
    def __init__(self, text):
        self.items = items_in(text)
        self.chars = "".join(item.char for item in self.items)
        self.edges = sorted({0, *(offset for item in self.items for offset in item.cluster)})

    def matches(self, scope, words):
        """Returns their ranges, or None if the words have nothing to match. A regular expression
        finds the letters, and then their marks are compared."""
        wanted = items_in(words)
        pattern = " +".join(map(re.escape, "".join(item.char for item in wanted).split()))
        if not pattern:
            return None

        places = (match.span(1) for match in re.finditer(f"(?=({pattern}))", self.chars))
        return sorted({
            (self.items[start].cluster[0], self.items[end - 1].cluster[1]) for start, end in places
            if has_marks(self.items[start:end], wanted) and (scope == "anywhere" or self.is_whole(start, end))})

    def is_whole(self, start, end):
        beside = self.chars[start - 1:start] + self.chars[end:end + 1]
        return LETTERS.isdisjoint(beside) and not self.is_inside_number(start) and not self.is_inside_number(end)

    def is_inside_number(self, at):
        return at > 0 and re.fullmatch("[0-9][0-9]", self.chars[at - 1:at + 1]) is not None

    def widened(self, start, end, margin):
        return (self.edges[bisect.bisect_left(self.edges, start - margin)],
                self.edges[bisect.bisect_right(self.edges, end + margin) - 1])
