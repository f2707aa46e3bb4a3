// Tests the parts of the C interface that sheets.c doesn't reach.
#undef NDEBUG
#include <assert.h>
#include <stdlib.h>
#include <string.h>
#include "hebrew_tables.h"

static niqqud_Bytes bytes_of(const char *text) {
  return (niqqud_Bytes){(const uint8_t *)text, strlen(text)};
}

static void expect_marked(niqqud_OutputOrBadUtf8 result, const char *expected) {
  assert(result.kind == niqqud_OutputOrBadUtf8_ok);
  niqqud_Text text = result.ok.marked;
  assert(text.size == strlen(expected));
  assert(text.size == 0 || memcmp(text.data, expected, text.size) == 0);
  niqqud_drop_Output(&result.ok);
}

static void test_bad_tables_are_refused(void) {
  niqqud_Decomposition cycle[] = {COMBINED('A', 'B'), COMBINED('B', 'A')};
  niqqud_NormalizerOrBadTable made =
    niqqud_Normalizer_new((niqqud_CodeRangeSlice){0}, (niqqud_DecompositionSlice){cycle, 2});
  assert(made.kind == niqqud_NormalizerOrBadTable_failed);
  assert(made.failed.fault == niqqud_TableFault_endless && made.failed.code == 'A');
}

static void test_the_callers_classes_are_copied_and_used(void) {
  niqqud_CodeRange ranges[] = {VOWEL(0x05BC, 0x05BC, 1), VOWEL(0x05B7, 0x05B7, 2)};
  niqqud_NormalizerOrBadTable made =
    niqqud_Normalizer_new((niqqud_CodeRangeSlice){ranges, 2}, (niqqud_DecompositionSlice){0});
  assert(made.kind == niqqud_NormalizerOrBadTable_ok);
  memset(ranges, 0, sizeof ranges);

  expect_marked(niqqud_Normalizer_push(&made.ok, bytes_of("\u05D1\u05B7\u05BC.")),
                "\u05D1\u05BC\u05B7");
  niqqud_drop_Normalizer(&made.ok);
}

static void test_a_normalizer_survives_bad_utf8(void) {
  niqqud_NormalizerOrBadTable made = new_hebrew_normalizer();
  assert(made.kind == niqqud_NormalizerOrBadTable_ok);
  expect_marked(niqqud_Normalizer_push(&made.ok, bytes_of("a\xD7")), "");
  expect_marked(niqqud_Normalizer_push(&made.ok, (niqqud_Bytes){0}), "");

  niqqud_OutputOrBadUtf8 refused = niqqud_Normalizer_push(&made.ok, bytes_of("b"));
  assert(refused.kind == niqqud_OutputOrBadUtf8_failed && refused.failed.offset == 1);
  refused = niqqud_Normalizer_push(&made.ok, bytes_of("\xD7\x90\xE2\x82"));
  assert(refused.kind == niqqud_OutputOrBadUtf8_failed && refused.failed.offset == 1);

  niqqud_Normalizer_reset(&made.ok);
  expect_marked(niqqud_Normalizer_push(&made.ok, bytes_of("b")), "");
  expect_marked(niqqud_Normalizer_finish(&made.ok), "b");
  niqqud_drop_Normalizer(&made.ok);
}

static void test_a_whole_book_can_be_one_chunk(void) {
  const char typed[] = "\u05D1\u05BC\u05B7", sorted[] = "\u05D1\u05B7\u05BC";
  const size_t count = 1000000, size = sizeof typed - 1;
  char *book = calloc(count * size + 1, 1), *expected = calloc(count * size + 1, 1);
  assert(book && expected);
  for (size_t i = 0; i < count; i++) memcpy(book + i * size, typed, size);
  for (size_t i = 0; i < count - 1; i++) memcpy(expected + i * size, sorted, size);

  niqqud_NormalizerOrBadTable made = new_hebrew_normalizer();
  assert(made.kind == niqqud_NormalizerOrBadTable_ok);
  expect_marked(niqqud_Normalizer_push(&made.ok, bytes_of(book)), expected);
  expect_marked(niqqud_Normalizer_finish(&made.ok), sorted);
  niqqud_drop_Normalizer(&made.ok);
  free(book);
  free(expected);
}

static void test_a_span_needs_boundaries(void) {
  niqqud_SpanOrBadSpan mapped = niqqud_map_span((niqqud_BoundarySlice){0}, &(niqqud_Span){.end = 1},
                                                niqqud_Version_bare, niqqud_Version_original);
  assert(mapped.kind == niqqud_SpanOrBadSpan_failed && mapped.failed == niqqud_BadSpan_outside);
}

static void expect_no_match(niqqud_SpanListOrBadUtf8 result) {
  assert(result.kind == niqqud_SpanListOrBadUtf8_ok && result.ok.size == 0);
  niqqud_drop_SpanList(&result.ok);
}

static void expect_match(niqqud_SpanListOrBadUtf8 result, int64_t start, int64_t end) {
  assert(result.kind == niqqud_SpanListOrBadUtf8_ok && result.ok.size == 1);
  assert(result.ok.data[0].start == start && result.ok.data[0].end == end);
  niqqud_drop_SpanList(&result.ok);
}

static void test_matches_come_as_the_sheet_is_pushed(void) {
  niqqud_SearcherOrBadSearch made = new_hebrew_searcher(bytes_of("אב"), niqqud_Scope_whole);
  assert(made.kind == niqqud_SearcherOrBadSearch_ok);

  niqqud_Bytes sheet = bytes_of("אב אבא אב");
  for (size_t at = 0; at < sheet.size; at++) {
    niqqud_SpanListOrBadUtf8 pushed =
      niqqud_Searcher_push(&made.ok, (niqqud_Bytes){sheet.data + at, 1});
    if (at == 4) expect_match(pushed, 0, 4);
    else expect_no_match(pushed);
  }
  expect_match(niqqud_Searcher_finish(&made.ok), 12, 16);

  expect_no_match(niqqud_Searcher_push(&made.ok, bytes_of("אב")));
  expect_match(niqqud_Searcher_finish(&made.ok), 0, 4);
  niqqud_drop_Searcher(&made.ok);
}

static void test_a_searcher_survives_bad_utf8(void) {
  char words[] = "b";
  niqqud_SearcherOrBadSearch made = new_hebrew_searcher(bytes_of(words), niqqud_Scope_whole);
  assert(made.kind == niqqud_SearcherOrBadSearch_ok);
  words[0] = 'x';
  expect_no_match(niqqud_Searcher_push(&made.ok, bytes_of("a\xD7")));
  expect_no_match(niqqud_Searcher_push(&made.ok, (niqqud_Bytes){0}));

  niqqud_SpanListOrBadUtf8 refused = niqqud_Searcher_push(&made.ok, bytes_of("b"));
  assert(refused.kind == niqqud_SpanListOrBadUtf8_failed && refused.failed.offset == 1);

  niqqud_Searcher_reset(&made.ok);
  expect_no_match(niqqud_Searcher_push(&made.ok, bytes_of("b")));
  expect_match(niqqud_Searcher_finish(&made.ok), 0, 1);
  niqqud_drop_Searcher(&made.ok);
}

static void test_a_letter_is_refused_as_a_gap(void) {
  uint32_t gaps[] = {' ', 0x05D0};
  niqqud_SearcherOrBadSearch made = niqqud_Searcher_new(
    (niqqud_CodeRangeSlice){hebrew_ranges, COUNT(hebrew_ranges)}, (niqqud_DecompositionSlice){0},
    (niqqud_U32Slice){gaps, COUNT(gaps)}, (niqqud_GroupSlice){0}, bytes_of("אב"), niqqud_Scope_whole);
  assert(made.kind == niqqud_SearcherOrBadSearch_failed);
  assert(made.failed.kind == niqqud_BadSearch_bad_table);
  assert(made.failed.bad_table.fault == niqqud_TableFault_letter_or_mark_as_gap);
  assert(made.failed.bad_table.code == 0x05D0);
}

// The plain searcher is dropped first, to show that the result doesn't need it.
static niqqud_WideSearcherOrBadMargin new_wide_searcher(const char *words, int64_t margin) {
  niqqud_SearcherOrBadSearch plain = new_hebrew_searcher(bytes_of(words), niqqud_Scope_anywhere);
  assert(plain.kind == niqqud_SearcherOrBadSearch_ok);
  niqqud_WideSearcherOrBadMargin made = niqqud_WideSearcher_new(&plain.ok, margin);
  niqqud_drop_Searcher(&plain.ok);
  return made;
}

static void expect_wide_match(niqqud_WideMatchListOrBadUtf8 result, niqqud_WideMatch expected) {
  assert(result.kind == niqqud_WideMatchListOrBadUtf8_ok && result.ok.size == 1);
  assert(memcmp(result.ok.data, &expected, sizeof expected) == 0);
  niqqud_drop_WideMatchList(&result.ok);
}

static void test_wide_matches_come_as_the_sheet_is_pushed(void) {
  niqqud_WideSearcherOrBadMargin made = new_wide_searcher("ab", 2);
  assert(made.kind == niqqud_WideSearcherOrBadMargin_ok);
  expect_wide_match(niqqud_WideSearcher_push(&made.ok, bytes_of("x ab yz ab")),
                    (niqqud_WideMatch){.range = {2, 4}, .wide = {0, 6}});
  expect_wide_match(niqqud_WideSearcher_finish(&made.ok),
                    (niqqud_WideMatch){.range = {8, 10}, .wide = {6, 10}});

  niqqud_WideMatchListOrBadUtf8 pushed = niqqud_WideSearcher_push(&made.ok, bytes_of("ab"));
  assert(pushed.kind == niqqud_WideMatchListOrBadUtf8_ok && pushed.ok.size == 0);
  niqqud_drop_WideMatchList(&pushed.ok);
  expect_wide_match(niqqud_WideSearcher_finish(&made.ok),
                    (niqqud_WideMatch){.range = {0, 2}, .wide = {0, 2}});
  niqqud_drop_WideSearcher(&made.ok);
}

static void test_a_bad_margin_is_refused(void) {
  const int64_t margins[] = {-1, 1001, INT64_MIN, INT64_MAX};
  for (size_t i = 0; i < COUNT(margins); i++) {
    niqqud_WideSearcherOrBadMargin made = new_wide_searcher("ab", margins[i]);
    assert(made.kind == niqqud_WideSearcherOrBadMargin_failed && made.failed.margin == margins[i]);
  }
}

static uint8_t *repeated(const char *piece, size_t size) {
  uint8_t *sheet = malloc(size);
  assert(sheet);
  const size_t step = strlen(piece);
  for (size_t at = 0; at < size; at += step) memcpy(sheet + at, piece, step);
  return sheet;
}

// Makes a call with far less memory than the sheets below take. That's built on setjmp, so the
// results are kept in static variables.
static niqqud_Heap small_heap = {.limit = 1 << 20};
#define IN_SMALL_HEAP(call) assert(niqqud_TRY(&small_heap, call) == niqqud_RETURNED)

// Pushes a chunk to the wide searcher, or to the plain one if that's NULL, and returns how many
// matches come out. An empty chunk finishes the sheet.
static size_t count_in_chunk(niqqud_Searcher *plain, niqqud_WideSearcher *wide, niqqud_Bytes chunk) {
  static size_t count;
  if (wide) {
    static niqqud_WideMatchListOrBadUtf8 found;
    if (chunk.size > 0) IN_SMALL_HEAP(found = niqqud_WideSearcher_push(wide, chunk));
    else IN_SMALL_HEAP(found = niqqud_WideSearcher_finish(wide));
    assert(found.kind == niqqud_WideMatchListOrBadUtf8_ok);
    count = found.ok.size;
    IN_SMALL_HEAP(niqqud_drop_WideMatchList(&found.ok));
  } else {
    static niqqud_SpanListOrBadUtf8 found;
    if (chunk.size > 0) IN_SMALL_HEAP(found = niqqud_Searcher_push(plain, chunk));
    else IN_SMALL_HEAP(found = niqqud_Searcher_finish(plain));
    assert(found.kind == niqqud_SpanListOrBadUtf8_ok);
    count = found.ok.size;
    IN_SMALL_HEAP(niqqud_drop_SpanList(&found.ok));
  }
  return count;
}

enum { NO_MARGIN = -1 };

// Searches a sheet that repeats `piece`, in the small heap.
static size_t count_matches(const char *words, int margin, const char *piece, size_t count,
                            size_t chunk_size) {
  static niqqud_SearcherOrBadSearch plain;
  IN_SMALL_HEAP(plain = new_hebrew_searcher(bytes_of(words), niqqud_Scope_whole));
  assert(plain.kind == niqqud_SearcherOrBadSearch_ok);

  static niqqud_WideSearcherOrBadMargin made;
  if (margin != NO_MARGIN) {
    IN_SMALL_HEAP(made = niqqud_WideSearcher_new(&plain.ok, margin));
    assert(made.kind == niqqud_WideSearcherOrBadMargin_ok);
  }
  niqqud_WideSearcher *wide = margin == NO_MARGIN ? NULL : &made.ok;

  const size_t size = count * strlen(piece);
  uint8_t *sheet = repeated(piece, size);
  size_t matches = 0;
  for (size_t at = 0; at < size; at += chunk_size) {
    niqqud_Bytes chunk = {sheet + at, size - at < chunk_size ? size - at : chunk_size};
    matches += count_in_chunk(&plain.ok, wide, chunk);
  }
  matches += count_in_chunk(&plain.ok, wide, (niqqud_Bytes){0});

  if (wide) IN_SMALL_HEAP(niqqud_drop_WideSearcher(wide));
  IN_SMALL_HEAP(niqqud_drop_Searcher(&plain.ok));
  free(sheet);
  return matches;
}

static void test_a_searchs_memory_does_not_grow_with_the_sheet(int margin) {
  const size_t count = 1000000;
  assert(count_matches("ב ב", margin, "\u05D1\u05BC\u05B7 ", count, 4099) == count - 1);
  assert(count_matches("ב א", margin, "\u05D1\u05BC\u05B7 ", count, 7 * count) == 0);
  assert(count_matches("ב א", margin, " \u05B7\u05BE", count, 4099) == 0);
  assert(count_matches("ב א", margin, "\u05B7\u034F", count, 4099) == 0);

  // Here each match is longer than the limit, and has a cluster at every byte.
  char *piece = (char *)repeated(" ", 2 * count + 1);
  piece[0] = 'a';
  piece[2 * count] = '\0';
  assert(count_matches("a a", margin, piece, 3, 4099) == 2);
  free(piece);
}

int main(void) {
  test_bad_tables_are_refused();
  test_the_callers_classes_are_copied_and_used();
  test_a_normalizer_survives_bad_utf8();
  test_a_whole_book_can_be_one_chunk();
  test_a_span_needs_boundaries();
  test_matches_come_as_the_sheet_is_pushed();
  test_a_searcher_survives_bad_utf8();
  test_a_letter_is_refused_as_a_gap();
  test_wide_matches_come_as_the_sheet_is_pushed();
  test_a_bad_margin_is_refused();
  test_a_searchs_memory_does_not_grow_with_the_sheet(NO_MARGIN);
  test_a_searchs_memory_does_not_grow_with_the_sheet(niqqud_max_margin);
}
