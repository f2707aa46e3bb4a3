# Notes

## Open questions
None.

## Rules that always hold
1. The fully marked version never loses a mark, and no mark moves to another letter.
2. Words that differ only in the order of marks of different classes, or in using combined characters, come out the same.
3. Normalizing the fully marked version again changes nothing.
4. Marks of the same class keep their order.
5. A mapped range includes whole letters together with all their marks.
6. The three versions have the same letters, and their offsets stay in step.
7. It makes no difference where the text is cut into chunks.
8. Adding a joiner anywhere between the characters of a text never changes its vowels-only or bare version, or which marks are reported.
9. A word comes out the same whether it's typed with a Yiddish ligature or with its two letters.

## Other rules
- The C program's tables decide what a vowel is. The sample tables keep dagesh, rafe and the shin and sin dots in the vowels-only version, and drop meteg with the chanting marks.
- Damaged UTF-8 is refused and never repaired, since a guess could lose a mark.
- No mark is sorted past a character of class 0, such as the grapheme joiner. The vowels-only version drops joiners and then sorts again, so it's the same with or without them.
- Doubled and stranded marks are reported, and never removed or mended.
- Only the same mark twice is doubled. The lamed of Jerusalem rightly has both patah and hiriq, and a shin with both of its dots isn't reported either.
- Each repeat of a mark on one letter is a finding, even with other marks or a joiner between.
- A mark is stranded if the last character before it, marks and joiners aside, isn't a letter. It's not also reported as doubled. A joiner is never reported.
- With the sample tables, the inverted nun (U+05C6) and the dotted circle (U+25CC) carry marks as letters do. A mark on a no-break space is stranded, since a lesson can use the dotted circle.
- Stranded marks are highlighted with the space or other character before them. At the start of a text, they're a cluster by themselves.
- The sample tables count the marks that all scripts share as accents, so both search versions have e for é.
- The sample tables' joiners are the invisible U+00AD, U+034F, U+061C, U+200C to U+200F, U+202A to U+202E, U+2060 to U+2064, U+2066 to U+206F and U+FEFF, the variation selectors U+FE00 to U+FE0F, and the emoji keycap. The zero-width space, U+200B, parts words, and every version keeps it.
- A joiner is highlighted with the character before it, so a match has the direction control that follows it, but not the one that precedes it.
- With the sample tables, all three versions spell U+05F0 as two vavs, U+05F1 as vav and yod, and U+05F2 as two yods, also inside U+FB1F.
- A ligature is one cluster, and its marks follow its last letter. A match of one of its letters highlights all of it, so a search for one vav prints U+05F0 twice.
- A combined character takes its roles from its parts, and a role that's listed for it isn't used.
- Tables are refused for a backward range, overlapping ranges, a code that isn't a character, a character that's decomposed twice or into nothing, or a cycle. For a cycle, the refusal names a character that's in it.
- A span with no bytes, or one that reaches past the boundaries, is refused. A cluster that a version leaves out maps to an empty span there.
- `sheets find` matches bytes, so matches may overlap, and a last letter matches one that has further marks after those asked for. So bet with patah finds bet with patah and dagesh, but bet with dagesh doesn't, since the patah sorts first.
- `sheets` says `bad UTF-8 at byte N` of a damaged sheet, and adds `of the words` for damaged words. If both are damaged, it names the words.
