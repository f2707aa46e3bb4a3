# Notes

## Rules that always hold
1. The fully marked version never loses a mark, even a doubled or stranded one. No mark moves to another letter, and marks of the same class keep their order.
2. Normalizing the fully marked version again changes nothing.
3. A word comes out the same however it's spelled: with its marks of different classes in any order, and with a combined character or with its parts. With the sample tables, that covers the Yiddish ligatures and every canonically equivalent spelling of a Latin letter.
4. Adding a joiner anywhere between the characters of a text never changes its vowels-only or bare version, or which marks are reported.
5. The three versions have the same letters, and their offsets stay in step.
6. Every mapped range, match and wide range has whole letters with all their marks.
7. It makes no difference to any result where the text is cut into chunks.
8. A search reports exactly the matches that README.md and the rules below describe.
9. Taking marks off the words never loses a match.
10. A whole match never begins or ends between two digits.
11. A margin never changes which matches are found, or their order. A wide range contains its match, and reaches no more than the margin beyond it on either side.
12. A search's memory depends on the words, the longest cluster and the margin, and not on the sheet's length.
13. Going on after bad UTF-8 keeps every offset, and never changes a valid character.

## Other rules
These are the ones that neither SPEC.md nor README.md gives.

### Tables
- Tables are refused for a backward range, overlapping ranges, a code that isn't a character, a character that's decomposed twice or into nothing, or a cycle. For a cycle, the refusal names a character that's in it.
- The gaps and groups are refused, naming the code, if one isn't a character, appears twice, is a combined character or a joiner, or is a letter or mark among the gaps. A code that's both a gap and in a group appears twice. Either list may be empty, and so may a group.
- A group can't mix letters, vowels, accents and other characters, though its marks may differ in class. The refusal names the first code that's unlike the group's first.
- A combined character takes its roles from its parts, and a role that's listed for it isn't used.

### Findings
- Only the same mark twice is doubled. The lamed of Jerusalem rightly has both patah and hiriq, and a shin with both of its dots isn't reported either.
- Each repeat of a mark on one letter is a finding, even with other marks or a joiner between.
- A mark is stranded if the last character before it, marks and joiners aside, isn't a letter. It's not also reported as doubled. A joiner is never reported.

### Highlighting
- Stranded marks and joiners are highlighted with the character before them, even if it's a space. So a match has the direction control that follows it, but not the one that precedes it. At the start of a text, they're a cluster by themselves.
- A ligature is one cluster, and its marks follow its last letter. A match of one of its letters highlights all of it.
- A cluster that a version leaves out maps to an empty span there.

### Searching
- The words and the sheet are both decomposed, and their joiners and stranded marks are ignored. Their letters and other characters must then agree, one for one.
- A letter's marks may come in any order, and a mark that the words repeat counts once.
- A run of gaps in the words matches only a whole run of gaps, and a gap in the sheet is never skipped. Gaps at either end of the words are dropped.
- In judging what's beside a whole match, marks and joiners are passed over, and half of a ligature is a letter. That holds even if the words begin or end with punctuation.
- The digits are 0 to 9 in the decomposed sheet, with any tables. One that's a gap or in a group is still a digit, and the rest of its group aren't. One that's listed as a letter also counts as a letter, and one that's listed as a mark or a joiner is just that.
- A match runs from the start of its first cluster to the end of its last. Matches may overlap, and they come in order of start and then of end.
- A wide range stops at the first cluster that doesn't fit, or at an end of the sheet. It runs over line breaks and other matches. What one side can't use of the margin isn't given to the other.
- Matches aren't merged, even if their wide ranges overlap or are the same.

### The sample tables
- The vowels-only version keeps dagesh, rafe and the shin and sin dots, and drops meteg with the chanting marks. The marks that all scripts share are accents, so both search versions have e for é.
- The inverted nun (U+05C6) and the dotted circle (U+25CC) carry marks as letters do. A mark on a no-break space is stranded, since a lesson can use the dotted circle.
- The Latin letters are all the letters whose name in Unicode 14 begins with LATIN, and they have only their canonical decompositions. Modifier letters, such as the signs for alef and ayin (U+02BE and U+02BF), aren't letters.
- All three versions spell U+05F0 as two vavs, U+05F1 as vav and yod, and U+05F2 as two yods, also inside U+FB1F.
- The joiners are the invisible U+00AD, U+034F, U+061C, U+200C to U+200F, U+202A to U+202E, U+2060 to U+2064, U+2066 to U+206F and U+FEFF, the variation selectors U+FE00 to U+FE0F, and the emoji keycap. The zero-width space, U+200B, parts words, and every version keeps it.
- The gaps are the line breaks, space, tab, U+00A0, U+1680, U+2000 to U+200B, U+202F, U+205F, U+3000, U+2010 to U+2015, the ellipsis U+2026, maqaf, paseq, sof pasuq, and `- , . : ; ? !`. The line breaks are LF, U+000B, U+000C, CR, U+0085, U+2028 and U+2029.
- The groups are gershayim with `"`, U+201C and U+201D; geresh with `'`, U+2018 and U+2019; qamats with qamats qatan; holam with U+05BA; and each of A to Z with its small letter.

### The `sheets` command
- Every command finishes at the first end of input, even at a terminal.
- `find` matches bytes, so matches may overlap, and it prints U+05F0 twice for one vav. A last letter matches one that has further marks after those asked for. So bet with patah finds bet with patah and dagesh, but bet with dagesh doesn't, since the patah sorts first.
- `search` prints each line break as one space, and `find` prints it as it is.
- `sheets` stops at its first error. It looks at the command and its version or scope, then at the margin, then at the words, and then at the sheet.
- It says `bad margin` if MARGIN is empty, isn't all digits or is over 1000. Leading zeros are allowed.
- For words with nothing to match, `search` says `nothing to search for`, and `find` says `that version of the words is empty`.
- It says `bad UTF-8 at byte N` of a damaged sheet, and adds `of the words` for damaged words. `find` and `search` print no match of a damaged sheet, but `print` and `check` may have printed some of what came before the damage.
- It says `can't read the sheet` or `can't write the output` if either of those fails.
