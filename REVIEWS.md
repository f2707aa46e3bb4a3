# Reviews

## 2027-01-09, at 2e0331a
I found one small bug, in the sample tables, and none in the library or in `sheets`.

### What I tried
- A C caller of the release build, under sanitizers, against a new model: 20,000 random tables with three sheets each, cut anywhere, with damaged chunks, early finishes, resets and margins up to 1000. The versions, boundaries, findings, matches and wide ranges all agreed.
- Eight threads, each with its own wide searcher made from one plain searcher, and thousands of sheets and refused searches. The counts were right, and memory didn't grow.
- README.md's three C examples, `map_span` on empty and extreme input, and `sheets print` piped into itself.
- `sheets` on pasted, transliterated and Yiddish text, on other encodings, with damage at a chunk's edge, and with input that can't be read or output that can't be written.
- 100 MB of pointed text, which takes 3 to 7 s to search, whatever the margin. Also a gap of 50 MB and a letter with nine million marks, each in under 3 s.

### Bug: the sample tables don't count the schwa, ə, as a letter
ə (U+0259) is the usual transliteration of a spoken sheva. README.md says that the sample tables cover Latin, and they list their Latin letters "for transliteration". NOTES.md says that a whole word has no letter just before or after it, and that a mark is stranded only if it doesn't follow a letter.

| Sheet | Command | Right answer | What it did |
|-|-|-|-|
| `bənê` | `sheets search whole ne` | nothing, and exit 1, as for `benê` and `BƏNÊ` | `3-6 nê`, and exit 0 |
| U+0259, U+0301 | `sheets check` | nothing, and exit 0, as for the capital, U+018F | `0-4 stranded U+0301 at 2`, and exit 1 |
| U+0259 | `sheets search anywhere`, for U+0259, U+0301 | nothing, and exit 1, since the sheet lacks the accent | `0-2 ə`, and exit 0 |

A mark is also called stranded on ɛ (U+025B) and ɔ (U+0254), which are used for segol and qamats. In all, that happens on 501 of the 1,207 letters that Unicode 14 names as Latin, though most of those are rare.

### For the owner to decide
Each of these follows the rules as they're written, but could mislead a reader. I saw each one happen.
1. **Digits aren't letters, so a whole search finds the wrong verse.** `search whole 'Genesis 1:1'` finds Genesis 1:10, and `Psalm 11` finds Psalm 119.
2. **Some line breaks aren't gaps.** שמע ישראל isn't found across a form feed, which text from a PDF has between pages, or across U+000B, U+0085, U+2028 or U+2029. An ellipsis, U+2026, isn't a gap either, though three full stops are.
3. **Some spellings that look alike don't match.** `tefillin` misses the word with the ligature ﬁ (U+FB01), which also comes from PDFs. רש״י isn't found when its gershayim is typed as two apostrophes. `łódź` misses `Łódź`, since only A to Z have their capitals grouped.
4. **The signs for alef and ayin end a whole word.** ʾ (U+02BE) and ʿ (U+02BF) aren't letters, so the whole word `el` is found in `Yiśrāʾēl`.
5. **Other scripts get wrong answers, with no warning.** The whole word кот is found in котлета. Arabic beh with fatha, a space and `a`, searched for `a` with a margin of 3, has the wide range 2-6, which begins with the fatha and leaves out its letter.
6. **A result may not fit its row.** `a b` matches `a`, 5,000 full stops and `b`, so its wide range has 5,002 bytes at a margin of 0.
7. **A wide range can open a direction control and not close it,** which could reorder the rest of its row. The sheet `x`, a space, U+202B, שלום עליכם, U+202C, searched for `x` with a margin of 8, prints the U+202B alone.
8. **A phrase runs over the end of a sentence or a paragraph.** סוף התחלה finds סוף, a full stop, an empty line and התחלה.

I also tried the limits that the owner has already settled, and they're as documented. `find` misses bet with dagesh if the bet has a patah too, and takes 1 GB for 100 MB. `map_span` gives a wrong or backward span for damaged boundaries. On NOTES.md's open question, I agree that a wide range shouldn't cut a letter.
