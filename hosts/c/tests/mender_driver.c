// A driver for test_mender.py, which goes on after bad UTF-8 as README.md says to. It prints a
// version of the sheet, the ranges of a whole search, or their wide ranges for a margin of 3 bytes.
//
// usage: mender_driver CHUNK_SIZES print marked|vowels|bare < SHEET
//        mender_driver CHUNK_SIZES search|wide WORDS < SHEET
//
// The chunk sizes have commas between them, and the last is repeated.
#undef NDEBUG
#include <assert.h>
#include <stdio.h>
#include <stdlib.h>
#include <string.h>
#include "hebrew_tables.h"

// Mends the standard input a chunk at a time.
typedef struct {
  niqqud_Mender mender;
  const char *chunk_sizes;
  bool is_finished;
} Input;

static size_t next_chunk_size(Input *input) {
  char *end;
  size_t size = strtoul(input->chunk_sizes, &end, 10);
  if (*end == ',') input->chunk_sizes = end + 1;
  return size;
}

// Gives the next piece of the mended sheet, which the caller drops. Returns false after the last.
static bool next_piece(Input *input, niqqud_U8List *piece) {
  if (input->is_finished) return false;

  input->is_finished = feof(stdin);
  if (input->is_finished) {
    *piece = niqqud_Mender_finish(&input->mender);
  } else {
    size_t size = next_chunk_size(input);
    uint8_t *chunk = malloc(size + 1);
    assert(chunk);
    size = fread(chunk, 1, size, stdin);
    assert(!ferror(stdin));
    *piece = niqqud_Mender_push(&input->mender, (niqqud_Bytes){chunk, size});
    free(chunk);
  }
  return true;
}

static void print_version(niqqud_OutputOrBadUtf8 made, const char *version) {
  assert(made.kind == niqqud_OutputOrBadUtf8_ok);
  niqqud_Text text = strcmp(version, "marked") == 0 ? made.ok.marked
                   : strcmp(version, "vowels") == 0 ? made.ok.vowels : made.ok.bare;
  if (text.size > 0) fwrite(text.data, 1, text.size, stdout);
  niqqud_drop_Output(&made.ok);
}

static void print_span(niqqud_Span span) {
  printf("%lld-%lld\n", (long long)span.start, (long long)span.end);
}

static void print_ranges(niqqud_SpanListOrBadUtf8 found) {
  assert(found.kind == niqqud_SpanListOrBadUtf8_ok);
  for (size_t i = 0; i < found.ok.size; i++) print_span(found.ok.data[i]);
  niqqud_drop_SpanList(&found.ok);
}

static void print_wide_ranges(niqqud_WideMatchListOrBadUtf8 found) {
  assert(found.kind == niqqud_WideMatchListOrBadUtf8_ok);
  for (size_t i = 0; i < found.ok.size; i++) print_span(found.ok.data[i].wide);
  niqqud_drop_WideMatchList(&found.ok);
}

static void normalize(Input *input, const char *version) {
  niqqud_NormalizerOrBadTable made = new_hebrew_normalizer();
  assert(made.kind == niqqud_NormalizerOrBadTable_ok);
  for (niqqud_U8List piece; next_piece(input, &piece); niqqud_drop_U8List(&piece)) {
    print_version(niqqud_Normalizer_push(&made.ok, (niqqud_Bytes){piece.data, piece.size}), version);
  }
  print_version(niqqud_Normalizer_finish(&made.ok), version);
  niqqud_drop_Normalizer(&made.ok);
}

static niqqud_Searcher new_searcher(const char *words) {
  niqqud_SearcherOrBadSearch made =
    new_hebrew_searcher((niqqud_Bytes){(const uint8_t *)words, strlen(words)}, niqqud_Scope_whole);
  assert(made.kind == niqqud_SearcherOrBadSearch_ok);
  return made.ok;
}

static void search(Input *input, const char *words) {
  niqqud_Searcher searcher = new_searcher(words);
  for (niqqud_U8List piece; next_piece(input, &piece); niqqud_drop_U8List(&piece)) {
    print_ranges(niqqud_Searcher_push(&searcher, (niqqud_Bytes){piece.data, piece.size}));
  }
  print_ranges(niqqud_Searcher_finish(&searcher));
  niqqud_drop_Searcher(&searcher);
}

static void search_widely(Input *input, const char *words) {
  niqqud_Searcher plain = new_searcher(words);
  niqqud_WideSearcherOrBadMargin made = niqqud_WideSearcher_new(&plain, 3);
  assert(made.kind == niqqud_WideSearcherOrBadMargin_ok);
  niqqud_drop_Searcher(&plain);
  for (niqqud_U8List piece; next_piece(input, &piece); niqqud_drop_U8List(&piece)) {
    print_wide_ranges(niqqud_WideSearcher_push(&made.ok, (niqqud_Bytes){piece.data, piece.size}));
  }
  print_wide_ranges(niqqud_WideSearcher_finish(&made.ok));
  niqqud_drop_WideSearcher(&made.ok);
}

int main(int argc, char **argv) {
  assert(argc == 4);
  Input input = {.chunk_sizes = argv[1]};
  niqqud_Mender_new(&input.mender);

  if (strcmp(argv[2], "print") == 0) normalize(&input, argv[3]);
  else if (strcmp(argv[2], "search") == 0) search(&input, argv[3]);
  else if (strcmp(argv[2], "wide") == 0) search_widely(&input, argv[3]);
  else assert(!"an unknown job");
  niqqud_drop_Mender(&input.mender);
}
