# Notes

## Rules that always hold
1. The fully marked version never loses a mark, and no mark moves to another letter.
2. Words that differ only in the order of marks of different classes, or in using combined characters, come out the same.
3. Normalizing the fully marked version again changes nothing.
4. Marks of the same class keep their order.
5. A mapped range includes whole letters together with all their marks.
6. The three versions have the same letters, and their offsets stay in step.
7. It makes no difference where the text is cut into chunks.
8. Adding a joiner anywhere between the characters of a text never changes its vowels-only or bare version, or which marks are reported.
9. A word comes out the same whether it's typed with a Yiddish ligature or with its two letters.
10. A search reports exactly the matches that the rules below describe, wherever the chunks are cut.
11. Taking marks off the words never loses a match.
12. Every match highlights whole letters with all their marks, and so does its wide range.
13. A search's memory depends on the words, the longest cluster and the margin, and not on the sheet's length.
14. A margin never changes which matches are found, or their order.
15. A wide range contains its match, and reaches no more than the margin beyond it on either side.
16. A whole match never begins or ends between two digits, wherever the chunks are cut.
17. Going on after bad UTF-8 keeps every offset, and never changes a valid character.
18. With the sample tables, a Latin letter comes out the same in all of its canonically equivalent spellings.

## Other rules
- The C program's tables decide what a vowel is. The sample tables keep dagesh, rafe and the shin and sin dots in the vowels-only version, and drop meteg with the chanting marks.
- A normalizer or a searcher refuses damaged UTF-8, since a guess could lose a mark, and `sheets` stops at it. Only a mender goes on. A character that's cut off, overlong or a surrogate gets a `?` for each of its bytes.
- No mark is sorted past a character of class 0, such as the grapheme joiner. The vowels-only version drops joiners and then sorts again, so it's the same with or without them.
- Doubled and stranded marks are reported, and never removed or mended.
- Only the same mark twice is doubled. The lamed of Jerusalem rightly has both patah and hiriq, and a shin with both of its dots isn't reported either.
- Each repeat of a mark on one letter is a finding, even with other marks or a joiner between.
- A mark is stranded if the last character before it, marks and joiners aside, isn't a letter. It's not also reported as doubled. A joiner is never reported.
- With the sample tables, the inverted nun (U+05C6) and the dotted circle (U+25CC) carry marks as letters do. A mark on a no-break space is stranded, since a lesson can use the dotted circle.
- The sample tables' Latin letters are all the letters whose name in Unicode 14 begins with LATIN. They have only their canonical decompositions, so the ligature ﬁ is one letter. Modifier letters, such as the signs for alef and ayin (U+02BE and U+02BF), aren't letters.
- Stranded marks are highlighted with the space or other character before them. At the start of a text, they're a cluster by themselves.
- The sample tables count the marks that all scripts share as accents, so both search versions have e for é.
- The sample tables' joiners are the invisible U+00AD, U+034F, U+061C, U+200C to U+200F, U+202A to U+202E, U+2060 to U+2064, U+2066 to U+206F and U+FEFF, the variation selectors U+FE00 to U+FE0F, and the emoji keycap. The zero-width space, U+200B, parts words, and every version keeps it.
- A joiner is highlighted with the character before it, so a match has the direction control that follows it, but not the one that precedes it.
- With the sample tables, all three versions spell U+05F0 as two vavs, U+05F1 as vav and yod, and U+05F2 as two yods, also inside U+FB1F.
- A ligature is one cluster, and its marks follow its last letter. A match of one of its letters highlights all of it, so `sheets find` prints U+05F0 twice for one vav.
- A combined character takes its roles from its parts, and a role that's listed for it isn't used.
- Tables are refused for a backward range, overlapping ranges, a code that isn't a character, a character that's decomposed twice or into nothing, or a cycle. For a cycle, the refusal names a character that's in it.
- A span with no bytes, or one that reaches past the boundaries, is refused. A cluster that a version leaves out maps to an empty span there.
- `sheets find` matches bytes, so matches may overlap, and a last letter matches one that has further marks after those asked for. So bet with patah finds bet with patah and dagesh, but bet with dagesh doesn't, since the patah sorts first.
- Every `sheets` command finishes at the first end of input, even at a terminal.
- `sheets` says `bad UTF-8 at byte N` of a damaged sheet, and adds `of the words` for damaged words. If both are damaged, it names the words.

### Searching
- The words and the sheet are both decomposed, and their joiners and stranded marks are ignored. Their letters and other characters must then agree, one for one.
- A letter of the sheet must have every mark that the words give it, in any order, and may have more. A mark that the words repeat counts once.
- Any run of gaps in the words matches any whole run of gaps in the sheet. A gap matches nothing else, and is never skipped. Gaps at either end of the words are dropped.
- The characters of a group count as the same. Gaps and groups affect only the search, and not the versions, the findings or `sheets find`.
- For whole words, the sheet mustn't have a letter just before or after the match, marks and joiners aside. Half of a ligature is such a letter. That holds even if the words begin or end with punctuation.
- Nor may a whole match begin or end between two digits, marks and joiners aside. A digit beside a word doesn't hide it, unless the tables make that digit a letter.
- The digits are 0 to 9 in the decomposed sheet, with any tables. One that's a gap or in a group is still a digit, and the rest of its group aren't. One that's listed as a mark or a joiner is just that.
- A match runs from the start of its first cluster to the end of its last. Matches may overlap. They come in order of start and then of end, and no range comes twice.
- Words with nothing left to match are refused.
- The gaps and groups are refused, naming the code, if one isn't a character, appears twice, is a combined character or a joiner, or is a letter or mark among the gaps. A code that's both a gap and in a group appears twice. Either list may be empty, and so may a group.
- A group can't mix letters, vowels, accents and other characters, though its marks may differ in class. The refusal names the first code that's unlike the group's first.
- The sample gaps are the line breaks, space, tab, U+00A0, U+1680, U+2000 to U+200B, U+202F, U+205F, U+3000, U+2010 to U+2015, the ellipsis U+2026, maqaf, paseq, sof pasuq, and `- , . : ; ? !`. The line breaks are LF, U+000B, U+000C, CR, U+0085, U+2028 and U+2029.
- The sample groups are gershayim with `"`, U+201C and U+201D; geresh with `'`, U+2018 and U+2019; qamats with qamats qatan; holam with U+05BA; and each of A to Z with its small letter.
- `sheets search` prints each line break of a match as one space. For refused words it says `nothing to search for`. Like `find`, it prints no match of a damaged sheet.

### Margins
- A margin is from 0 to 1000 bytes. Any other is refused.
- On each side of its match, a wide range takes as many whole clusters as fit in the margin. It stops at the first that doesn't fit, so it may take nothing.
- It runs over line breaks and other matches, but not past either end of the sheet. What one side can't use isn't given to the other.
- Matches aren't merged, even if their wide ranges overlap or are the same.
- A match waits until whole characters have been pushed that reach more than the margin past it, or the sheet is finished.
- With a MARGIN, `sheets search` prints the range, the wide range and the text of the wide range, with each line break as one space.
- It says `bad margin` if MARGIN is empty, isn't all digits or is over 1000, before it looks at the words. Leading zeros are allowed. A bad scope still gets the usage, whatever the margin.
