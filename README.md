# niqqud

niqqud is a library for C programs that search pointed Hebrew, which is Hebrew with its vowel and chanting marks. Two words can look the same and still be stored as different bytes, so a plain search misses one of them. This library finds both, and says where they are in the original so that you can highlight them.

## Try it
These commands build the library and `sheets`, its small caller in hosts/c/. They need `stet` and a C compiler, and take about half a minute.

```sh
stet release niqqud.stet --lib c -o dist/c
cc -O2 -iquote dist/c hosts/c/sheets.c dist/c/libniqqud.a -pthread -o dist/sheets
```

Now search the sample sheet for the word *shalom*, typed without any marks.

```console
$ dist/sheets search whole שלום < hosts/c/sample.txt
0-14 שָׁלוֹם
47-63 שָׁל֑וֹם
82-94 שָׁלוֹם
```

The sheet spells that word in three ways, and all three are found. Each line has a match's range of bytes, and then the sheet's own text there.

## What it does
The library has a *searcher*, which finds words as a reader types them, and a *normalizer*. The normalizer takes combined characters apart, sorts the marks by their class, reports doubled and stranded marks, and emits three versions of the text. A range of any version can be mapped back to the original.

| Version | What it keeps |
|-|-|
| `marked` | It keeps everything. |
| `vowels` | It keeps letters, spaces, punctuation and vowels. |
| `bare` | It keeps letters, spaces and punctuation. |

`sheets` reads a sheet from its standard input, and has a command for each job.

| Command | What it prints |
|-|-|
| `search anywhere\|whole WORDS` | It prints each match, either anywhere or only as whole words. |
| `search anywhere\|whole WORDS MARGIN` | It prints each match's range, then a wide range that adds up to MARGIN bytes on each side, and the text of the wide range. |
| `print VERSION` | It prints that version of the sheet. |
| `find VERSION WORDS` | It prints each place where that version has the same bytes as the words, with its range and text in the original. |
| `check` | It prints each doubled or stranded mark. The sample has one of each. |

`sheets` exits with 1 if `find` or `search` finds nothing or `check` finds something, and with 2 on an error.

## Limits of a search
These are the limits that a reader meets with the sample tables, which are in hosts/c/hebrew_tables.h.
- A word that's spelled with an extra vav or yod is a different word, so דוד doesn't find דויד.
- Quotation marks and brackets hide a phrase, so `said hello` isn't found in `said "hello"`. They also end a whole word, even inside an abbreviation, so the whole word רש is found in רש״י.
- A final letter isn't its other form, so מלך isn't found in מלכים. Nor is the ligature ﬁ the same as f and i.
- A vowel matches only on the letter that it's typed on. So a holam on the vav of שלום misses a sheet that has it on the lamed.
- Only A to Z have their capitals grouped, so `łodz` doesn't find Łódź.
- A phrase can run over the end of a sentence, or of a paragraph, since a full stop or a line break counts as a space.
- A printed result can hold control characters, or open a direction control and not close it.
- A long run of spaces or marks can make a match any length. A margin doesn't limit it, so check that a result fits your row.
- The sample tables cover Hebrew, Yiddish and Latin, and no other script. So an Arabic vowel counts as punctuation, Greek and Cyrillic letters aren't decomposed, and a Russian stress mark is reported as stranded.

## Normalize from C
Save this as example.c, and build it with `cc -iquote dist/c -iquote hosts/c example.c dist/c/libniqqud.a -pthread`. It prints `5-9`, which is the second letter with its vowel.

```c
#include <stdio.h>
#include <string.h>
#include "hebrew_tables.h"

int main(void) {
  niqqud_NormalizerOrBadTable made = new_hebrew_normalizer();
  if (made.kind != niqqud_NormalizerOrBadTable_ok) return 1;

  const char *line = "\uFB2A\u05B8\u05DC\u05B5\u05DD\n";
  niqqud_Bytes chunk = {(const uint8_t *)line, strlen(line)};
  niqqud_OutputOrBadUtf8 pushed = niqqud_Normalizer_push(&made.ok, chunk);
  if (pushed.kind != niqqud_OutputOrBadUtf8_ok) return 1;

  // Say that a search of pushed.ok.bare matched its bytes 2 and 3. Only the first piece can be used
  // by itself like this. After more pushes, join the texts and the boundaries first, as sheets.c does.
  niqqud_BoundarySlice boundaries = {pushed.ok.boundaries.data, pushed.ok.boundaries.size};
  niqqud_SpanOrBadSpan mapped = niqqud_map_span(
    boundaries, &(niqqud_Span){.start = 2, .end = 4}, niqqud_Version_bare, niqqud_Version_original);
  if (mapped.kind != niqqud_SpanOrBadSpan_ok) return 1;
  printf("%d-%d\n", (int)mapped.ok.start, (int)mapped.ok.end);
  niqqud_drop_Output(&pushed.ok);

  // The last character, here the newline, only comes out when the text is finished.
  niqqud_OutputOrBadUtf8 rest = niqqud_Normalizer_finish(&made.ok);
  if (rest.kind != niqqud_OutputOrBadUtf8_ok) return 1;
  niqqud_drop_Output(&rest.ok);
  niqqud_drop_Normalizer(&made.ok);
}
```

- **Tables.** `Normalizer_new` takes your ranges of letters, vowels, accents and joiners, with the marks' classes, and your decompositions. The library has none of its own. A mark that you don't list is treated like punctuation. hosts/c/hebrew_tables.h is a sample, whose search versions drop direction controls and soft hyphens, so that pasted text is found. When your tables change, normalize again whatever you've indexed.
- **Pushing.** A chunk may end anywhere. Each `push`, and then `finish`, returns the next piece of the three versions, their boundaries and the findings. Join the pieces, and drop each output. Texts have no zero byte after them.
- **Bad UTF-8** is refused with its offset, since a guess could lose a mark, and the call changes nothing. `Normalizer_reset` abandons that text. To take a sheet that may be damaged, see [Go on after bad UTF-8](#go-on-after-bad-utf-8).
- **Mapping.** A *cluster* is a letter, or any other character that isn't a mark, with the marks that follow it. A boundary is a place between clusters, as a byte offset in all four texts. All offsets count from the start of the whole text, so a span that's counted from the start of a later piece maps to the wrong letters. Boundaries are plain structs of 32 bytes, which you can keep with your files. `map_span` trusts that they're as they were emitted, so a damaged one can give a wrong span, or even a backward one.
- **Resources.** A normalizer holds only its tables and room for the text's longest cluster so far, and is for one thread at a time. It normalized 100 MB at about 25 MB a second, in 14 MB of memory or less when the chunks were small. Each output takes many times its chunk's size. Running out of memory aborts the process, and so does passing a role or a version that isn't one of the header's constants, unless the call is inside `niqqud_TRY`.

dist/c/niqqud.h documents each type and call.

## Search from C
Build this in the same way. It prints `0-21`, which is both words with their marks and the maqaf between them.

```c
#include <stdio.h>
#include <stdlib.h>
#include <string.h>
#include "hebrew_tables.h"

static niqqud_Bytes bytes(const char *text) {
  return (niqqud_Bytes){(const uint8_t *)text, strlen(text)};
}

static void show(niqqud_SpanListOrBadUtf8 found) {
  if (found.kind != niqqud_SpanListOrBadUtf8_ok) exit(1);
  for (size_t i = 0; i < found.ok.size; i++) {
    printf("%lld-%lld\n", (long long)found.ok.data[i].start, (long long)found.ok.data[i].end);
  }
  niqqud_drop_SpanList(&found.ok);
}

int main(void) {
  niqqud_SearcherOrBadSearch made = new_hebrew_searcher(bytes("כל הארץ"), niqqud_Scope_whole);
  if (made.kind != niqqud_SearcherOrBadSearch_ok) return 1;

  show(niqqud_Searcher_push(&made.ok, bytes("\uFB3B\u05C7\u05DC\u05BE\u05D4\u05B8")));
  show(niqqud_Searcher_push(&made.ok, bytes("\u05D0\u05E8\u05B6\u05E5")));

  // A match in the last cluster only comes out when the sheet is finished.
  show(niqqud_Searcher_finish(&made.ok));
  niqqud_drop_Searcher(&made.ok);
}
```

- **What matches.** The sheet's letters need the marks that the words give them, and may have more. Any run of *gaps*, such as spaces, line and page breaks and maqaf, matches any other. The characters of a *group*, such as gershayim and `"`, count as the same. A `whole` match has no letter beside it and never splits a number, so `Psalm 11` doesn't find Psalm 119. NOTES.md has the finer points.
- **Tables.** `Searcher_new` takes a normalizer's tables, and then your gaps and groups, the words and the scope. hosts/c/hebrew_tables.h has samples. A refusal is `bad_table` with the code at fault, `bad_words` with the offset of bad UTF-8, or `nothing_to_search_for`.
- **Pushing.** A chunk may end anywhere, and bad UTF-8 is refused as a normalizer refuses it. Ranges count from the start of the sheet. After `Searcher_finish`, or `Searcher_reset` to abandon a sheet, the next one counts from 0 again.
- **Resources.** A searcher holds its tables, the words, the sheet's last cluster and about twice the words' length before that. A push also needs room for the matches that it returns, and for a copy of its chunk if the last one ended inside a character. It searched 100 MB of pointed text at about 60 MB a second. At worst, as with `aaa…b` in `aaaa…`, the time is the sheet's length times the words'. `sheets search` keeps the sheet, and searches it again to print the matches once it knows that it isn't damaged.

## Show the text around a match
Give a searcher a *margin* of 0 to 1000 bytes, and each match comes with a *wide* range too. Build this in the same way. It prints `4-7 2-9 e two t`.

```c
#include <stdio.h>
#include <stdlib.h>
#include <string.h>
#include "hebrew_tables.h"

static const char sheet[] = "one two three";

static niqqud_Bytes bytes(const char *text) {
  return (niqqud_Bytes){(const uint8_t *)text, strlen(text)};
}

static void show(niqqud_WideMatchListOrBadUtf8 found) {
  if (found.kind != niqqud_WideMatchListOrBadUtf8_ok) exit(1);
  for (size_t i = 0; i < found.ok.size; i++) {
    niqqud_Span range = found.ok.data[i].range, wide = found.ok.data[i].wide;
    printf("%lld-%lld %lld-%lld ", (long long)range.start, (long long)range.end,
           (long long)wide.start, (long long)wide.end);
    fwrite(sheet + wide.start, 1, (size_t)(wide.end - wide.start), stdout);
    putchar('\n');
  }
  niqqud_drop_WideMatchList(&found.ok);
}

int main(void) {
  niqqud_SearcherOrBadSearch plain = new_hebrew_searcher(bytes("two"), niqqud_Scope_anywhere);
  if (plain.kind != niqqud_SearcherOrBadSearch_ok) return 1;

  // The wide searcher has its own copy of the words and tables.
  niqqud_WideSearcherOrBadMargin made = niqqud_WideSearcher_new(&plain.ok, 2);
  niqqud_drop_Searcher(&plain.ok);
  if (made.kind != niqqud_WideSearcherOrBadMargin_ok) return 1;

  show(niqqud_WideSearcher_push(&made.ok, bytes(sheet)));
  show(niqqud_WideSearcher_finish(&made.ok));
  niqqud_drop_WideSearcher(&made.ok);
}
```

- **Whole letters.** A wide range takes only the whole clusters that fit in the margin, so it may take fewer bytes than that, but never shows a letter without its marks.
- **Pushing.** `push`, `finish` and `reset` work as a plain searcher's do, but a match waits until the sheet has gone past its margin. The library gives ranges and keeps no text, so keep the sheet yourself.
- **Resources.** Beyond what a plain searcher holds, it keeps where the clusters in one margin start, the matches that are waiting, and two offsets for each cluster that a match could still start at. It searched 100 MB of pointed text at about 45 MB a second.

## Go on after bad UTF-8
Pass each chunk through a *mender*, from the start of the sheet, and push what comes out. Each byte that isn't part of a valid character becomes one `?`, so every offset is kept and no push is refused. Build this in the same way. It prints `a?א?? ?`.

```c
#include <stdio.h>
#include <stdlib.h>
#include <string.h>
#include "hebrew_tables.h"

static void show(niqqud_OutputOrBadUtf8 made) {
  if (made.kind != niqqud_OutputOrBadUtf8_ok) exit(1);
  if (made.ok.bare.size > 0) fwrite(made.ok.bare.data, 1, made.ok.bare.size, stdout);
  niqqud_drop_Output(&made.ok);
}

static void push_mended(niqqud_Normalizer *normalizer, niqqud_U8List mended) {
  show(niqqud_Normalizer_push(normalizer, (niqqud_Bytes){mended.data, mended.size}));
  niqqud_drop_U8List(&mended);
}

int main(void) {
  niqqud_NormalizerOrBadTable made = new_hebrew_normalizer();
  if (made.kind != niqqud_NormalizerOrBadTable_ok) return 1;
  niqqud_Mender mender;
  niqqud_Mender_new(&mender);

  const char *chunks[] = {"a\xD7", "\xD7\x90\xE2\x82", " \xD7"};
  for (size_t i = 0; i < COUNT(chunks); i++) {
    niqqud_Bytes chunk = {(const uint8_t *)chunks[i], strlen(chunks[i])};
    push_mended(&made.ok, niqqud_Mender_push(&mender, chunk));
  }

  // Finish the mender first, since it holds back a character that may be cut off.
  push_mended(&made.ok, niqqud_Mender_finish(&mender));
  show(niqqud_Normalizer_finish(&made.ok));
  putchar('\n');
  niqqud_drop_Mender(&mender);
  niqqud_drop_Normalizer(&made.ok);
}
```

- **Searching.** Push the same bytes to a searcher, with or without a margin. Its ranges are right for the damaged sheet too, but only the mended bytes there are sure to be valid UTF-8. With the sample tables `?` is a gap, so a bad byte inside a word parts it in two.
- **The next sheet.** After `Mender_finish`, the next push begins a new sheet. To abandon one, finish it and drop what comes out.
- **Resources.** The time is in proportion to the sheet's size, however it's cut and however much of it is damaged. A mender holds at most three bytes, and a push needs room for two copies of its chunk.

## What's proved
Stet proves these rules for any tables and any text, however it's cut into chunks, once the pieces are joined. A letter, mark or joiner here is one that your tables list. Any other character counts as punctuation, so an unlisted letter ends a whole word, and a range can part an unlisted mark from its letter.

### What's accepted
- Tables are accepted exactly when they have none of the faults that NOTES.md lists.
- Each character then has the role and class that you gave it. A combined character stands for all of its parts, however deeply they're nested.
- A text or a sheet is accepted exactly when it's valid UTF-8. A refusal gives the offset of the first bad character, and changes nothing.
- A mended text has the same size, with each valid character where it was and a `?` for every other byte. It's valid UTF-8, so it's always accepted.

### The three versions
- The fully marked version is the decomposed text with each letter's marks sorted by class, though never past a joiner or a mark of class 0.
- No mark is lost, none moves to another letter, and marks of the same class keep their order.
- Normalizing the fully marked version again changes nothing.
- The vowels-only version is the decomposed text without accents and joiners, sorted in the same way.
- The bare version is the decomposed text without any marks. So all three have the same letters, spaces and punctuation.
- No version changes if a combined character is replaced by its parts, or if two neighboring marks are swapped whose classes differ and aren't 0.
- Adding a joiner doesn't change the vowels-only or the bare version.
- A push holds back only the last cluster, and any character that's cut off.

### Highlighting
- There's a boundary at the start of each cluster and at the end of the text, and nowhere else. Its offsets are right in all four texts.
- Given all of a text's boundaries, a range is mapped to just the clusters that it touches. So it has whole letters with all their marks.
- The bytes of the mapped range are what those clusters become in that version.
- A range is refused, with the right reason, exactly when it has no bytes or reaches outside its version.

### Doubled and stranded marks
- Each is reported once, in order, with its offset and its whole cluster. Nothing else is reported.
- The same marks are reported if you add a joiner, or replace a combined character by its parts.

### Searching
- A search is refused in exactly three cases, and the refusal says which. Its tables, gaps or groups have a fault that NOTES.md lists, or its words are bad UTF-8, or they have nothing to match.
- A search gives exactly the matches that this page and NOTES.md describe for your gaps and groups. They come in order, and no range comes twice.
- Every match starts and ends between clusters, so it has whole letters with all their marks.
- A whole match never begins or ends between two digits, even with marks or joiners between them, and even if your gaps or groups have digits.
- Taking a mark off the words never loses a match, and never has the words refused.
- A push holds back only the matches that end in the last cluster.
- After finishing or abandoning a sheet, a searcher is as good as new.

### Margins
- A margin is accepted exactly when it's from 0 to 1000.
- It never changes which sheets are accepted, which matches are found, or their order.
- A wide range contains its match, and takes all the whole clusters that fit in the margin on each side, and no more.
- Its bytes are inside the sheet, and are valid UTF-8.
- A match comes out as soon as you've pushed a whole character that ends beyond its margin.

### Crashes
- Every call ends, and none panics, so long as each offset stays under 2^63. That limit is checked as the call runs.
- The proofs stop at the Stet functions that C calls. From C, a role, version or scope that isn't one of the header's constants aborts the process, unless the call is inside `niqqud_TRY`.

### What you have to trust
The proofs assume the claims of Stet's standard library, and that memory doesn't run out. They don't say how long a call takes, or that your tables are right for your language. proofs/ has the laws, and these files define their terms.

| File | What it defines |
|-|-|
| versions.stet | It defines the three versions, the boundaries and a mapped range. |
| mistakes.stet | It defines the doubled and stranded marks. |
| matches.stet | It defines the matches of a search. |
| wide_ranges.stet | It defines a match's wide range. |
| utf8.stet | It defines where UTF-8 is damaged, and what a mended text is. |
| tables.stet and alphabet.stet | Their `spec fn`s define valid tables, gaps and groups, and what a copy of them holds. |

## What's only tested
- Tests check which fault and code point are named when tables, gaps or groups are refused.
- A search's memory is tested on sheets of up to 7 MB with a limit of 1 MB, both with no margin and with the largest.
- Going on after bad UTF-8 is timed. Damaged sheets of 1 to 8 MB have to be normalized or searched in under 10 s, in chunks from one byte to the whole sheet.
- The C interface, the examples on this page and all of `sheets` are only tested. They're run on half a million words, on a letter with three million marks and on a chunk of 6 MB.
- The sample tables are compared with Python's Unicode data, for every character's role and parts and for the order of every pair of marks. Every character is also tried as a gap and against each group, and every Latin letter in all of its canonically equivalent spellings.

The library is also compared with a plain model that shares no code with it or its claims, on generated tables and text.

To check all of this, run `stet prove --thorough`, and then `stet test --thorough --scripts`. The tests are in the .tests files and in hosts/c/tests/.
