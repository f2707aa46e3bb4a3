# niqqud

A library for C programs that search pointed Hebrew. Words that look alike can store their marks in different orders, so it decomposes combined characters, sorts the marks by class, and emits three versions of the text as you push it:

| Version | Keeps |
|-|-|
| `marked` | everything |
| `vowels` | letters, spaces, punctuation and vowels |
| `bare` | letters, spaces and punctuation |

It also reports doubled and stranded marks, maps a range of any version back to the original, and searches a sheet for words as a reader types them.

## Try it
This builds the library and `sheets`, its small caller in hosts/c/.

```sh
stet release niqqud.stet --lib c -o dist/c
cc -O2 -iquote dist/c hosts/c/sheets.c dist/c/libniqqud.a -pthread -o dist/sheets

dist/sheets print vowels < hosts/c/sample.txt
dist/sheets find bare שלום < hosts/c/sample.txt
dist/sheets search whole שלום < hosts/c/sample.txt
dist/sheets search whole שלום 20 < hosts/c/sample.txt
dist/sheets check < hosts/c/sample.txt
```

`find` looks for the same bytes in one version, and `search` uses the library's search, `anywhere` or for `whole` words. Both print the byte range and the original spelling of each match. Given a margin, here of 20 bytes, `search` prints the match's range, then a wide range that adds up to that much on each side, and the text of the wide range. The sample spells that word in three ways, and has two mistakes for `check` to report. `sheets` exits with 1 if `find` or `search` finds nothing or `check` finds something, and with 2 on an error.

## Call it from C
Save this as example.c, and build it with `cc -iquote dist/c -iquote hosts/c example.c dist/c/libniqqud.a -pthread`. It prints `5-9`, which is the second letter with its vowel.

```c
#include <stdio.h>
#include <string.h>
#include "hebrew_tables.h"

int main(void) {
  niqqud_NormalizerOrBadTable made = new_hebrew_normalizer();
  if (made.kind != niqqud_NormalizerOrBadTable_ok) return 1;

  const char *line = "\uFB2A\u05B8\u05DC\u05B5\u05DD\n";
  niqqud_Bytes chunk = {(const uint8_t *)line, strlen(line)};
  niqqud_OutputOrBadUtf8 pushed = niqqud_Normalizer_push(&made.ok, chunk);
  if (pushed.kind != niqqud_OutputOrBadUtf8_ok) return 1;

  // Say that a search of pushed.ok.bare matched its bytes 2 and 3. Only the first piece can be used
  // by itself like this. After more pushes, join the texts and the boundaries first, as sheets.c does.
  niqqud_BoundarySlice boundaries = {pushed.ok.boundaries.data, pushed.ok.boundaries.size};
  niqqud_SpanOrBadSpan mapped = niqqud_map_span(
    boundaries, &(niqqud_Span){.start = 2, .end = 4}, niqqud_Version_bare, niqqud_Version_original);
  if (mapped.kind != niqqud_SpanOrBadSpan_ok) return 1;
  printf("%d-%d\n", (int)mapped.ok.start, (int)mapped.ok.end);
  niqqud_drop_Output(&pushed.ok);

  // The last character, here the newline, only comes out when the text is finished.
  niqqud_OutputOrBadUtf8 rest = niqqud_Normalizer_finish(&made.ok);
  if (rest.kind != niqqud_OutputOrBadUtf8_ok) return 1;
  niqqud_drop_Output(&rest.ok);
  niqqud_drop_Normalizer(&made.ok);
}
```

- **Tables.** `Normalizer_new` takes your ranges of letters, vowels, accents and joiners, with the marks' classes, and your decompositions. The library has none of its own. A mark that you don't list is treated like punctuation. hosts/c/hebrew_tables.h is a sample, whose search versions drop direction controls and soft hyphens, so that pasted text is found. When your tables change, normalize again whatever you've indexed.
- **Scripts.** The sample tables cover Hebrew, Yiddish and Latin, and no other script. So an Arabic vowel counts as punctuation, Greek and Cyrillic letters aren't decomposed, and a Russian stress mark is reported as stranded.
- **Pushing.** A chunk may end anywhere. Each `push`, and then `finish`, returns the next piece of the three versions, their boundaries and the findings. Join the pieces, and drop each output. Texts have no zero byte after them.
- **Bad UTF-8** is refused with its offset, and the call changes nothing. `Normalizer_reset` abandons that text. To take a sheet that may be damaged, see [Go on after bad UTF-8](#go-on-after-bad-utf-8).
- **Mapping.** A *cluster* is a letter, or any other character that isn't a mark, with the marks that follow it. A boundary is a place between clusters, as a byte offset in all four texts. All offsets count from the start of the whole text, so a span that's counted from the start of a later piece maps to the wrong letters. Boundaries are plain structs of 32 bytes, which you can keep with your files. `map_span` trusts that they're as they were emitted, so a damaged one can give a wrong span, or even a backward one.
- **Resources.** A normalizer holds only its tables and room for the text's longest cluster so far, and is for one thread at a time. It normalized 100 MB at about 25 MB a second, in 14 MB of memory or less when the chunks were small. Each output takes many times its chunk's size. Running out of memory aborts the process, and so does passing a role or a version that isn't one of the header's constants, unless the call is inside `niqqud_TRY`.

dist/c/niqqud.h documents each type and call.

## Search from C
Build this in the same way. It prints `0-21`, which is both words with their marks and the maqaf between them.

```c
#include <stdio.h>
#include <stdlib.h>
#include <string.h>
#include "hebrew_tables.h"

static niqqud_Bytes bytes(const char *text) {
  return (niqqud_Bytes){(const uint8_t *)text, strlen(text)};
}

static void show(niqqud_SpanListOrBadUtf8 found) {
  if (found.kind != niqqud_SpanListOrBadUtf8_ok) exit(1);
  for (size_t i = 0; i < found.ok.size; i++) {
    printf("%lld-%lld\n", (long long)found.ok.data[i].start, (long long)found.ok.data[i].end);
  }
  niqqud_drop_SpanList(&found.ok);
}

int main(void) {
  niqqud_SearcherOrBadSearch made = new_hebrew_searcher(bytes("כל הארץ"), niqqud_Scope_whole);
  if (made.kind != niqqud_SearcherOrBadSearch_ok) return 1;

  show(niqqud_Searcher_push(&made.ok, bytes("\uFB3B\u05C7\u05DC\u05BE\u05D4\u05B8")));
  show(niqqud_Searcher_push(&made.ok, bytes("\u05D0\u05E8\u05B6\u05E5")));

  // A match in the last cluster only comes out when the sheet is finished.
  show(niqqud_Searcher_finish(&made.ok));
  niqqud_drop_Searcher(&made.ok);
}
```

- **What matches.** The sheet's letters need the marks that the words give them, and may have more. Any run of *gaps*, such as spaces, line and page breaks and maqaf, matches any other. The characters of a *group*, such as gershayim and `"`, count as the same. A `whole` match has no letter beside it and never splits a number, so `Psalm 11` doesn't find Psalm 119. NOTES.md has the finer points.
- **Tables.** `Searcher_new` takes a normalizer's tables, and then your gaps and groups, the words and the scope. hosts/c/hebrew_tables.h has samples. A refusal is `bad_table` with the code at fault, `bad_words` with the offset of bad UTF-8, or `nothing_to_search_for`.
- **Pushing.** A chunk may end anywhere, and bad UTF-8 is refused as a normalizer refuses it. Ranges count from the start of the sheet. After `Searcher_finish`, or `Searcher_reset` to abandon a sheet, the next one counts from 0 again.
- **Two limits.** A word that's spelled with an extra vav or yod is a different word, so דוד doesn't find דויד. And a quotation mark ends a whole word, even inside an abbreviation, so the whole word רש is found in רש״י.
- **Resources.** A searcher holds its tables, the words, the sheet's last cluster and about twice the words' length before that. A push also needs room for the matches that it returns, and for a copy of its chunk if the last one ended inside a character. It searched 100 MB of pointed text at about 60 MB a second. At worst, as with `aaa…b` in `aaaa…`, the time is the sheet's length times the words'. `sheets search` keeps the sheet, and searches it again to print the matches once it knows that it isn't damaged.

## Show the text around a match
Give a searcher a *margin* of 0 to 1000 bytes, and each match comes with a *wide* range too. Build this in the same way. It prints `4-7 2-9 e two t`.

```c
#include <stdio.h>
#include <stdlib.h>
#include <string.h>
#include "hebrew_tables.h"

static const char sheet[] = "one two three";

static niqqud_Bytes bytes(const char *text) {
  return (niqqud_Bytes){(const uint8_t *)text, strlen(text)};
}

static void show(niqqud_WideMatchListOrBadUtf8 found) {
  if (found.kind != niqqud_WideMatchListOrBadUtf8_ok) exit(1);
  for (size_t i = 0; i < found.ok.size; i++) {
    niqqud_Span range = found.ok.data[i].range, wide = found.ok.data[i].wide;
    printf("%lld-%lld %lld-%lld ", (long long)range.start, (long long)range.end,
           (long long)wide.start, (long long)wide.end);
    fwrite(sheet + wide.start, 1, (size_t)(wide.end - wide.start), stdout);
    putchar('\n');
  }
  niqqud_drop_WideMatchList(&found.ok);
}

int main(void) {
  niqqud_SearcherOrBadSearch plain = new_hebrew_searcher(bytes("two"), niqqud_Scope_anywhere);
  if (plain.kind != niqqud_SearcherOrBadSearch_ok) return 1;

  // The wide searcher has its own copy of the words and tables.
  niqqud_WideSearcherOrBadMargin made = niqqud_WideSearcher_new(&plain.ok, 2);
  niqqud_drop_Searcher(&plain.ok);
  if (made.kind != niqqud_WideSearcherOrBadMargin_ok) return 1;

  show(niqqud_WideSearcher_push(&made.ok, bytes(sheet)));
  show(niqqud_WideSearcher_finish(&made.ok));
  niqqud_drop_WideSearcher(&made.ok);
}
```

- **Whole letters.** A wide range takes only the whole clusters that fit in the margin, so it may take fewer bytes than that, but never shows a letter without its marks. It doesn't limit the match itself, which a long run of gaps or marks can make any length, so check that a match fits your row.
- **Pushing.** `push`, `finish` and `reset` work as a plain searcher's do, but a match waits until the sheet has gone past its margin. The library gives ranges and keeps no text, so keep the sheet yourself.
- **Resources.** Beyond what a plain searcher holds, it keeps where the clusters in one margin start, the matches that are waiting, and two offsets for each cluster that a match could still start at. It searched 100 MB of pointed text at about 45 MB a second.

## Go on after bad UTF-8
Pass each chunk through a *mender*, from the start of the sheet, and push what comes out. Each byte that isn't part of a valid character becomes one `?`, so every offset is kept and no push is refused. Build this in the same way. It prints `a?א?? ?`.

```c
#include <stdio.h>
#include <stdlib.h>
#include <string.h>
#include "hebrew_tables.h"

static void show(niqqud_OutputOrBadUtf8 made) {
  if (made.kind != niqqud_OutputOrBadUtf8_ok) exit(1);
  if (made.ok.bare.size > 0) fwrite(made.ok.bare.data, 1, made.ok.bare.size, stdout);
  niqqud_drop_Output(&made.ok);
}

static void push_mended(niqqud_Normalizer *normalizer, niqqud_U8List mended) {
  show(niqqud_Normalizer_push(normalizer, (niqqud_Bytes){mended.data, mended.size}));
  niqqud_drop_U8List(&mended);
}

int main(void) {
  niqqud_NormalizerOrBadTable made = new_hebrew_normalizer();
  if (made.kind != niqqud_NormalizerOrBadTable_ok) return 1;
  niqqud_Mender mender;
  niqqud_Mender_new(&mender);

  const char *chunks[] = {"a\xD7", "\xD7\x90\xE2\x82", " \xD7"};
  for (size_t i = 0; i < COUNT(chunks); i++) {
    niqqud_Bytes chunk = {(const uint8_t *)chunks[i], strlen(chunks[i])};
    push_mended(&made.ok, niqqud_Mender_push(&mender, chunk));
  }

  // Finish the mender first, since it holds back a character that may be cut off.
  push_mended(&made.ok, niqqud_Mender_finish(&mender));
  show(niqqud_Normalizer_finish(&made.ok));
  putchar('\n');
  niqqud_drop_Mender(&mender);
  niqqud_drop_Normalizer(&made.ok);
}
```

- **Searching.** Push the same bytes to a searcher, with or without a margin. Its ranges are right for the damaged sheet too, but only the mended bytes there are sure to be valid UTF-8. With the sample tables `?` is a gap, so a bad byte inside a word parts it in two.
- **The next sheet.** After `Mender_finish`, the next push begins a new sheet. To abandon one, finish it and drop what comes out.
- **Resources.** The time is in proportion to the sheet's size, however it's cut and however much of it is damaged. A mender holds at most three bytes, and a push needs room for two copies of its chunk.

## What's proved
These hold for any tables and any text, however it's cut into chunks, once the pieces are joined. In all of them, a letter, mark or joiner is one that your tables list. Any other character counts as punctuation, so an unlisted letter ends a whole word, and a range can part an unlisted mark from its letter.
- **Tables** are accepted exactly when they have none of the faults that NOTES.md lists. Each character then has the role and class that you gave it, and a combined character stands for all of its parts, however deeply they're nested.
- **A text** is accepted exactly when it's valid UTF-8. A refusal gives the offset of the first bad character, and changes nothing. A push holds back only the last cluster and any character that's cut off.
- **A mended text** has the same size, with each valid character where it was and a `?` for every other byte. It's valid UTF-8, so it's accepted, and the rest of this list holds of it.
- **The fully marked version** is the decomposed text with each letter's marks sorted by class, though never past a joiner or a mark of class 0. No mark is lost, none moves to another letter, and marks of the same class keep their order. If it's normalized again, it's accepted and comes out the same.
- **The vowels-only version** is the decomposed text without accents and joiners, sorted in the same way. **The bare version** is the decomposed text without any marks. All three have the same letters, spaces and punctuation.
- **Spelling.** No version changes if a combined character is replaced by its parts, or if two neighboring marks are swapped whose classes differ and aren't 0. A combined character and its parts also have the same marks reported.
- **Joiners.** Adding one anywhere between the characters of a text doesn't change the vowels-only or the bare version. The same marks are still reported as doubled or stranded, in the same order.
- **Boundaries** lie at the start of each cluster and at the end of the text, and nowhere else. Their offsets are right in the original and in all three versions.
- **Mapping.** Given all of a text's boundaries, any range that has bytes and lies inside a version is mapped to just the clusters that it touches. So it has whole letters with all their marks, and the bytes there are what those clusters become in that version. Any other range is refused, with the right reason.
- **Findings.** Each doubled or stranded mark is reported once, in order, with its offset and its whole cluster. Nothing else is reported.
- **A search is refused** in exactly three cases, and the refusal says which: its tables, gaps or groups have a fault that NOTES.md lists, its words are bad UTF-8, or its words have nothing to match. A sheet is accepted or refused as any text is.
- **A search gives exactly the matches** that this page and NOTES.md describe for your gaps and groups, in order, and no range twice. A push holds back only the matches that end in the last cluster. After finishing or abandoning a sheet, a searcher is as good as new.
- **A whole match** never begins or ends between two digits, even with marks or joiners between them, and even if your gaps or groups have digits.
- **Taking a mark off the words** never loses a match, and never has the words refused.
- **Every match** starts and ends between clusters, so it has whole letters with all their marks.
- **A margin** is accepted exactly when it's from 0 to 1000. It never changes which sheets are accepted, which matches are found, or their order. A match comes out as soon as you've pushed a whole character that ends beyond its margin.
- **A wide range** contains its match, reaches no more than the margin beyond it on either side, and takes all the whole clusters that fit. It starts and ends between clusters, and its bytes are inside the sheet and are valid UTF-8.
- **Every call ends, and none panics,** with one exception that's checked as it runs: an offset has to stay under 2^63. From C, a role, version or scope that isn't one of the header's constants aborts the process, unless the call is inside `niqqud_TRY`.

versions.stet, mistakes.stet, matches.stet, wide_ranges.stet and utf8.stet define the results, and proofs/ has the laws about them. The proofs stop at the Stet functions that C calls. They assume the claims of Stet's standard library, and that memory doesn't run out. They don't say how long a call takes, or that your tables are right for your language.

## What's only tested
- Which fault and code point are named when tables, gaps or groups are refused.
- A search's memory. Sheets of up to 7 MB are searched with a limit of 1 MB, both with no margin and with the largest.
- How long going on after bad UTF-8 takes. Damaged sheets of 1 to 8 MB have to be normalized or searched in under 10 s, in chunks from one byte to the whole sheet.
- The C interface, the examples above and `sheets`, including how `find` joins the pieces and searches them, and how `search` reads its margin and what it prints. They're run on half a million words, on a letter with three million marks and on a chunk of 6 MB.
- The sample tables. Every character's role and parts, and the order of every pair of marks, are compared with Python's Unicode data. That includes which invisible characters are joiners, and which letters a Yiddish ligature stands for. Every character is also tried as a gap, and against each sample group. Every Latin letter is tried in all of its canonically equivalent spellings.

The library is also compared with a plain model that shares no code with it or its claims, on generated tables and text.
