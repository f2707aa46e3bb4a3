# Reviews

## 2027-01-09, at 2e0331a
I found one small bug, in the sample tables, and none in the library or in `sheets`.

### What I tried
- A C caller of the release build, under sanitizers, against a new model: 20,000 random tables with three sheets each, cut anywhere, with damaged chunks, early finishes, resets and margins up to 1000. The versions, boundaries, findings, matches and wide ranges all agreed.
- Eight threads, each with its own wide searcher made from one plain searcher, and thousands of sheets and refused searches. The counts were right, and memory didn't grow.
- README.md's three C examples, `map_span` on empty and extreme input, and `sheets print` piped into itself.
- `sheets` on pasted, transliterated and Yiddish text, on other encodings, with damage at a chunk's edge, and with input that can't be read or output that can't be written.
- 100 MB of pointed text, which takes 3 to 7 s to search, whatever the margin. Also a gap of 50 MB and a letter with nine million marks, each in under 3 s.

### Bug: the sample tables don't count the schwa, ə, as a letter
ə (U+0259) is the usual transliteration of a spoken sheva. README.md says that the sample tables cover Latin, and they list their Latin letters "for transliteration". NOTES.md says that a whole word has no letter just before or after it, and that a mark is stranded only if it doesn't follow a letter.

| Sheet | Command | Right answer | What it did |
|-|-|-|-|
| `bənê` | `sheets search whole ne` | nothing, and exit 1, as for `benê` and `BƏNÊ` | `3-6 nê`, and exit 0 |
| U+0259, U+0301 | `sheets check` | nothing, and exit 0, as for the capital, U+018F | `0-4 stranded U+0301 at 2`, and exit 1 |
| U+0259 | `sheets search anywhere`, for U+0259, U+0301 | nothing, and exit 1, since the sheet lacks the accent | `0-2 ə`, and exit 0 |

A mark is also called stranded on ɛ (U+025B) and ɔ (U+0254), which are used for segol and qamats. In all, that happens on 501 of the 1,207 letters that Unicode 14 names as Latin, though most of those are rare.

### For the owner to decide
Each of these follows the rules as they're written, but could mislead a reader. I saw each one happen.
1. **Digits aren't letters, so a whole search finds the wrong verse.** `search whole 'Genesis 1:1'` finds Genesis 1:10, and `Psalm 11` finds Psalm 119.
2. **Some line breaks aren't gaps.** שמע ישראל isn't found across a form feed, which text from a PDF has between pages, or across U+000B, U+0085, U+2028 or U+2029. An ellipsis, U+2026, isn't a gap either, though three full stops are.
3. **Some spellings that look alike don't match.** `tefillin` misses the word with the ligature ﬁ (U+FB01), which also comes from PDFs. רש״י isn't found when its gershayim is typed as two apostrophes. `łódź` misses `Łódź`, since only A to Z have their capitals grouped.
4. **The signs for alef and ayin end a whole word.** ʾ (U+02BE) and ʿ (U+02BF) aren't letters, so the whole word `el` is found in `Yiśrāʾēl`.
5. **Other scripts get wrong answers, with no warning.** The whole word кот is found in котлета. Arabic beh with fatha, a space and `a`, searched for `a` with a margin of 3, has the wide range 2-6, which begins with the fatha and leaves out its letter.
6. **A result may not fit its row.** `a b` matches `a`, 5,000 full stops and `b`, so its wide range has 5,002 bytes at a margin of 0.
7. **A wide range can open a direction control and not close it,** which could reorder the rest of its row. The sheet `x`, a space, U+202B, שלום עליכם, U+202C, searched for `x` with a margin of 8, prints the U+202B alone.
8. **A phrase runs over the end of a sentence or a paragraph.** סוף התחלה finds סוף, a full stop, an empty line and התחלה.

I also tried the limits that the owner has already settled, and they're as documented. `find` misses bet with dagesh if the bet has a patah too, and takes 1 GB for 100 MB. `map_span` gives a wrong or backward span for damaged boundaries. On NOTES.md's open question, I agree that a wide range shouldn't cut a letter.

## 2027-01-09, a second review, at c5402ce
I looked where the review above didn't, and found four small bugs. None is a wrong answer from the library for the tables that it's given. The schwa bug above is still open.

### What I tried
- Chunks from one byte to a whole sheet of 20 MB, for time and for the memory that's kept afterward, and a text of 4.4 GB, for offsets past 2^32.
- Running out of memory inside `niqqud_TRY` at 2,478 limits, under sanitizers. Also a small stack, a moved handle, garbage in a role's unused bytes, a wide searcher made partway through a sheet, and `sheets` under valgrind.
- Tables for all of Unicode, with 16,967 decompositions. They loaded in 4 ms, and a million random characters came out as Python's NFKD has them.
- Words of up to 60,000 characters, and a letter with four million marks that are tied, reversed or shuffled. Each took under a second.
- The sample tables against ICU's decomposition of every character, README.md's way to go on after bad UTF-8, a sheet typed at a terminal, and other ways that people spell pointed words.

### Bug 1: going on after bad UTF-8, as README.md says to, can take minutes
The sheet is שלום and a space in Windows-1255, the old Hebrew encoding, which is the bytes F9 EC E5 ED 20, repeated. At each refusal, the C caller overwrites the byte at its offset with `?` and pushes the chunk again. If that byte was in an earlier chunk, it resets and pushes the text again.

That should take seconds at most, since the 2 MB sheet takes 0.07 s once it's mended. But the time grows with the square of the size, so one old file could stall the indexing of a folder.

| Sheet | Chunks | Time |
|-|-|-|
| 1 MB | one | 19 s to normalize |
| 2 MB | one | 97 s to normalize, and 29 s to search |
| 2 MB | 16 KB | 2.6 s to normalize |
| 20 MB | 16 KB | 180 s to normalize |

A good sheet of 5 MB with a stray byte A0 on each of its 25,000 lines takes 8 s as one chunk, and 0.08 s in chunks of 16 KB. `sheets` stops at the first bad byte, so it isn't affected.

### Bug 2: the sample tables don't decompose ǯ
ǯ (U+01EF) is a Latin letter that the tables list, and its parts are U+0292 and U+030C. By rule 2 of NOTES.md, both spellings should come out the same, as those of its capital, U+01EE, do. It's rare, and it's the only Latin or Hebrew letter on which the tables miss one of ICU's decompositions. It's below U+024F, where README.md says that the tables' test expects every Latin letter.

| Sheet | Command | Right answer | What it did |
|-|-|-|-|
| U+01EF | `sheets print marked` | U+0292, U+030C | U+01EF |
| U+01EF | `sheets print bare` | U+0292 | U+01EF, with its mark |
| U+0292, U+030C | `sheets search anywhere`, for U+01EF | the match 0-4 | nothing, and exit 1 |
| U+01EF | `sheets search anywhere`, for U+0292, U+030C | the match 0-2 | nothing, and exit 1 |

### Bug 3: at a terminal, `sheets` reads on past the end of its input
Run `sheets search whole a`, type `a b` and Enter, and press Ctrl-D. It should print `0-1 a` and exit, as grep exits. It prints nothing and waits for a second Ctrl-D, and what's typed meanwhile is searched as part of the sheet. `print`, `find` and `check` need two as well. Files and pipes are fine.

### Bug 4: NOTES.md gives two answers for one search
It says that "a search for one vav prints U+05F0 twice", and also that "no range comes twice". On the sheet U+05F0, `sheets search anywhere ו` prints it once, which is what's proved. Only `sheets find` prints it twice, so it's the first sentence that's wrong.

### For the owner to decide
These are new. Each follows the rules as they're written, and I saw each one happen.
1. **A normalizer's push can need far more memory than README.md suggests.** It says that 100 MB took 14 MB or less, and doesn't say that this needs small chunks. Pushed as one chunk, 100 MB of pointed text took about 1.3 GB beyond the text itself.
2. **A vowel typed after a geresh is lost to the search.** With gimel, geresh, hiriq, as in ג׳ִירָפָה, `check` calls the hiriq stranded, and a search for the word with its hiriq before the geresh finds nothing.
3. **A vowel that could be typed on either of two letters only matches one way.** שלוֹם misses the word with its holam on the lamed, and זײַן misses the word with its patah on the first yod. The alef-lamed ligature with a tsere becomes alef, lamed, tsere, so אֵל misses it.
4. **Brackets and quotation marks hide a phrase, and end a word.** ויאמר שלום misses `ויאמר "שלום"`, and parentheses do the same. The whole word בר is found in בר[א]שית.
5. **A final letter isn't the same as its other form,** so `search anywhere מלך` misses מלכים.
6. **Some things that touch a word hide it from a whole search.** ויהי is missed just after an inverted nun, which counts as a letter, and `PDF` is missed in הPDF.
7. **Two spaces that Unicode calls the same differ.** U+2002 is a gap, but U+2000, its canonical twin, isn't. Nor is the horizontal bar, U+2015.
8. **A broken word can give a whole word that isn't there.** The `?` that README.md suggests for a bad byte is a gap, so the whole word של is found in של?ום. And שלים is found in ירושלים when a soft hyphen and a line break divide it, while ירושלים isn't.
9. **A result's row can hold control characters, or half an emoji.** `sheets search` prints NUL, escape, form feed and U+2028 as they are. `x`, a space and a flag, searched for `x` with a margin of 5, shows half of the flag.
