// Tests the parts of the C interface that sheets.c doesn't reach.
#undef NDEBUG
#include <assert.h>
#include <stdlib.h>
#include <string.h>
#include "hebrew_tables.h"

static niqqud_OutputOrBadUtf8 push(niqqud_Normalizer *normalizer, const char *chunk) {
  return niqqud_Normalizer_push(normalizer, (niqqud_Bytes){(const uint8_t *)chunk, strlen(chunk)});
}

static void expect_marked(niqqud_OutputOrBadUtf8 result, const char *expected) {
  assert(result.kind == niqqud_OutputOrBadUtf8_ok);
  niqqud_Text text = result.ok.marked;
  assert(text.size == strlen(expected));
  assert(text.size == 0 || memcmp(text.data, expected, text.size) == 0);
  niqqud_drop_Output(&result.ok);
}

static void test_bad_tables_are_refused(void) {
  niqqud_Decomposition cycle[] = {COMBINED('A', 'B'), COMBINED('B', 'A')};
  niqqud_NormalizerOrBadTable made =
    niqqud_Normalizer_new((niqqud_CodeRangeSlice){0}, (niqqud_DecompositionSlice){cycle, 2});
  assert(made.kind == niqqud_NormalizerOrBadTable_failed);
  assert(made.failed.fault == niqqud_TableFault_endless && made.failed.code == 'A');
}

static void test_the_callers_classes_are_copied_and_used(void) {
  niqqud_CodeRange ranges[] = {VOWEL(0x05BC, 0x05BC, 1), VOWEL(0x05B7, 0x05B7, 2)};
  niqqud_NormalizerOrBadTable made =
    niqqud_Normalizer_new((niqqud_CodeRangeSlice){ranges, 2}, (niqqud_DecompositionSlice){0});
  assert(made.kind == niqqud_NormalizerOrBadTable_ok);
  memset(ranges, 0, sizeof ranges);

  expect_marked(push(&made.ok, "\u05D1\u05B7\u05BC."), "\u05D1\u05BC\u05B7");
  niqqud_drop_Normalizer(&made.ok);
}

static void test_a_normalizer_survives_bad_utf8(void) {
  niqqud_NormalizerOrBadTable made = new_hebrew_normalizer();
  assert(made.kind == niqqud_NormalizerOrBadTable_ok);
  expect_marked(push(&made.ok, "a\xD7"), "");
  expect_marked(niqqud_Normalizer_push(&made.ok, (niqqud_Bytes){0}), "");

  niqqud_OutputOrBadUtf8 refused = push(&made.ok, "b");
  assert(refused.kind == niqqud_OutputOrBadUtf8_failed && refused.failed.offset == 1);

  niqqud_Normalizer_reset(&made.ok);
  expect_marked(push(&made.ok, "b"), "");
  expect_marked(niqqud_Normalizer_finish(&made.ok), "b");
  niqqud_drop_Normalizer(&made.ok);
}

static void test_a_whole_book_can_be_one_chunk(void) {
  const char typed[] = "\u05D1\u05BC\u05B7", sorted[] = "\u05D1\u05B7\u05BC";
  const size_t count = 1000000, size = sizeof typed - 1;
  char *book = calloc(count * size + 1, 1), *expected = calloc(count * size + 1, 1);
  assert(book && expected);
  for (size_t i = 0; i < count; i++) memcpy(book + i * size, typed, size);
  for (size_t i = 0; i < count - 1; i++) memcpy(expected + i * size, sorted, size);

  niqqud_NormalizerOrBadTable made = new_hebrew_normalizer();
  assert(made.kind == niqqud_NormalizerOrBadTable_ok);
  expect_marked(push(&made.ok, book), expected);
  expect_marked(niqqud_Normalizer_finish(&made.ok), sorted);
  niqqud_drop_Normalizer(&made.ok);
  free(book);
  free(expected);
}

static void test_a_span_needs_boundaries(void) {
  niqqud_SpanOrBadSpan mapped = niqqud_map_span((niqqud_BoundarySlice){0}, &(niqqud_Span){.end = 1},
                                                niqqud_Version_bare, niqqud_Version_original);
  assert(mapped.kind == niqqud_SpanOrBadSpan_failed && mapped.failed == niqqud_BadSpan_outside);
}

int main(void) {
  test_bad_tables_are_refused();
  test_the_callers_classes_are_copied_and_used();
  test_a_normalizer_survives_bad_utf8();
  test_a_whole_book_can_be_one_chunk();
  test_a_span_needs_boundaries();
}
