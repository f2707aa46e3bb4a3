// Goes on after bad UTF-8 as README.md says to, for test_mender.py. It prints a version of the sheet,
// or the ranges of a whole search with no margin or with one of 3 bytes.
//
// usage: test_going_on marked|vowels|bare|search|wide WORDS CHUNK_SIZE... < SHEET
//
// The last chunk size is repeated.
#undef NDEBUG
#include <assert.h>
#include <stdio.h>
#include <stdlib.h>
#include <string.h>
#include "hebrew_tables.h"

static const char *job;
static niqqud_Normalizer normalizer;
static niqqud_Searcher searcher;
static niqqud_WideSearcher wide_searcher;

static bool is_job(const char *name) { return strcmp(job, name) == 0; }

static void start(niqqud_Bytes words) {
  niqqud_NormalizerOrBadTable made = new_hebrew_normalizer();
  assert(made.kind == niqqud_NormalizerOrBadTable_ok);
  normalizer = made.ok;

  niqqud_SearcherOrBadSearch plain = new_hebrew_searcher(words, niqqud_Scope_whole);
  assert(plain.kind == niqqud_SearcherOrBadSearch_ok);
  searcher = plain.ok;

  niqqud_WideSearcherOrBadMargin wide = niqqud_WideSearcher_new(&searcher, 3);
  assert(wide.kind == niqqud_WideSearcherOrBadMargin_ok);
  wide_searcher = wide.ok;
}

static void print_span(niqqud_Span span) {
  printf("%lld-%lld\n", (long long)span.start, (long long)span.end);
}

// Pushes a chunk, or finishes if it's NULL.
static void push(const niqqud_Bytes *chunk) {
  if (is_job("search")) {
    niqqud_SpanListOrBadUtf8 found =
      chunk ? niqqud_Searcher_push(&searcher, *chunk) : niqqud_Searcher_finish(&searcher);
    assert(found.kind == niqqud_SpanListOrBadUtf8_ok);
    for (size_t i = 0; i < found.ok.size; i++) print_span(found.ok.data[i]);
    niqqud_drop_SpanList(&found.ok);
  } else if (is_job("wide")) {
    niqqud_WideMatchListOrBadUtf8 found = chunk ? niqqud_WideSearcher_push(&wide_searcher, *chunk)
                                                : niqqud_WideSearcher_finish(&wide_searcher);
    assert(found.kind == niqqud_WideMatchListOrBadUtf8_ok);
    for (size_t i = 0; i < found.ok.size; i++) print_span(found.ok.data[i].wide);
    niqqud_drop_WideMatchList(&found.ok);
  } else {
    niqqud_OutputOrBadUtf8 made =
      chunk ? niqqud_Normalizer_push(&normalizer, *chunk) : niqqud_Normalizer_finish(&normalizer);
    assert(made.kind == niqqud_OutputOrBadUtf8_ok);
    niqqud_Text text = is_job("marked") ? made.ok.marked : is_job("vowels") ? made.ok.vowels : made.ok.bare;
    if (text.size > 0) fwrite(text.data, 1, text.size, stdout);
    niqqud_drop_Output(&made.ok);
  }
}

static void push_mended(niqqud_U8List mended) {
  push(&(niqqud_Bytes){mended.data, mended.size});
  niqqud_drop_U8List(&mended);
}

int main(int argc, char **argv) {
  assert(argc >= 4);
  job = argv[1];
  start((niqqud_Bytes){(const uint8_t *)argv[2], strlen(argv[2])});

  static uint8_t sheet[1 << 24];
  const size_t size = fread(sheet, 1, sizeof sheet, stdin);
  assert(feof(stdin));

  niqqud_Mender mender;
  niqqud_Mender_new(&mender);
  for (size_t at = 0, arg = 3; at < size;) {
    size_t step = strtoul(argv[arg], NULL, 10);
    niqqud_Bytes chunk = {sheet + at, size - at < step ? size - at : step};
    push_mended(niqqud_Mender_push(&mender, chunk));
    at += chunk.size;
    if (argv[arg + 1]) arg++;
  }
  push_mended(niqqud_Mender_finish(&mender));
  push(NULL);
  niqqud_drop_Mender(&mender);
}
