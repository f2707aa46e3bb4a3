// A small caller of the library, which normalizes, checks or searches a study sheet.
#include <inttypes.h>
#include <stdio.h>
#include <stdlib.h>
#include <string.h>
#include "hebrew_tables.h"

static const char usage[] =
  "usage: sheets print marked|vowels|bare < SHEET\n"
  "       sheets find marked|vowels|bare WORDS < SHEET\n"
  "       sheets search anywhere|whole WORDS [MARGIN] < SHEET\n"
  "       sheets check < SHEET";

// As with grep, 1 means that `find` or `search` found nothing. It also means that `check` found
// something.
enum { EXIT_TROUBLE = 2, CHUNK_SIZE = 16384 };

static _Noreturn void quit(const char *message) {
  fprintf(stderr, "%s\n", message);
  exit(EXIT_TROUBLE);
}

typedef struct { char *data; size_t size, capacity; } Buffer;

static void append(Buffer *buffer, const void *data, size_t size) {
  if (size == 0) return;
  if (size > buffer->capacity - buffer->size) {
    buffer->capacity = 2 * (buffer->size + size);
    buffer->data = realloc(buffer->data, buffer->capacity);
    if (!buffer->data) quit("out of memory");
  }
  memcpy(buffer->data + buffer->size, data, size);
  buffer->size += size;
}

static niqqud_Version parse_version(const char *name) {
  if (strcmp(name, "marked") == 0) return niqqud_Version_marked;
  if (strcmp(name, "vowels") == 0) return niqqud_Version_vowels;
  if (strcmp(name, "bare") == 0) return niqqud_Version_bare;
  quit(usage);
}

static niqqud_Scope parse_scope(const char *name) {
  if (strcmp(name, "anywhere") == 0) return niqqud_Scope_anywhere;
  if (strcmp(name, "whole") == 0) return niqqud_Scope_whole;
  quit(usage);
}

enum { NO_MARGIN = -1 };

static int parse_margin(const char *digits) {
  if (*digits == '\0') quit("bad margin");
  int margin = 0;
  for (const char *digit = digits; *digit; digit++) {
    if (*digit < '0' || *digit > '9') quit("bad margin");
    margin = 10 * margin + (*digit - '0');
    if (margin > niqqud_max_margin) quit("bad margin");
  }
  return margin;
}

static niqqud_Text text_of(const niqqud_Output *output, niqqud_Version version) {
  if (version == niqqud_Version_marked) return output->marked;
  return version == niqqud_Version_vowels ? output->vowels : output->bare;
}

typedef enum { IN_SHEET, IN_WORDS } Source;

static _Noreturn void refuse_text(Source source, niqqud_BadUtf8 damage) {
  fprintf(stderr, "bad UTF-8 at byte %" PRId64 "%s\n", damage.offset,
          source == IN_WORDS ? " of the words" : "");
  exit(EXIT_TROUBLE);
}

static _Noreturn void refuse_tables(niqqud_BadTable fault) {
  fprintf(stderr, "the tables are wrong at U+%04" PRIX32 "\n", fault.code);
  exit(EXIT_TROUBLE);
}

static niqqud_Output accepted(Source source, niqqud_OutputOrBadUtf8 result) {
  if (result.kind != niqqud_OutputOrBadUtf8_ok) refuse_text(source, result.failed);
  return result.ok;
}

// Returns the size of the file's next chunk, or 0 at its end. A terminal can be read again after
// its end, and fread may do so.
static size_t read_chunk(FILE *file, uint8_t chunk[CHUNK_SIZE]) {
  if (feof(file)) return 0;
  size_t size = fread(chunk, 1, CHUNK_SIZE, file);
  if (ferror(file)) quit("can't read the sheet");
  return size;
}

// One pass over a file.
typedef struct {
  niqqud_Normalizer *normalizer;
  FILE *file;
  Buffer *original;  // Collects the file's bytes, unless it's NULL.
  bool is_finished;
} Reader;

// Gives the next output, which the caller drops. Returns false after the last one.
static bool read_next(Reader *reader, niqqud_Output *output) {
  if (reader->is_finished) return false;

  uint8_t chunk[CHUNK_SIZE];
  size_t size = read_chunk(reader->file, chunk);
  if (reader->original) append(reader->original, chunk, size);

  reader->is_finished = size == 0;
  *output = accepted(IN_SHEET, reader->is_finished
    ? niqqud_Normalizer_finish(reader->normalizer)
    : niqqud_Normalizer_push(reader->normalizer, (niqqud_Bytes){chunk, size}));
  return true;
}

static int print(niqqud_Normalizer *normalizer, niqqud_Version version) {
  Reader reader = {.normalizer = normalizer, .file = stdin};
  for (niqqud_Output output; read_next(&reader, &output); niqqud_drop_Output(&output)) {
    niqqud_Text text = text_of(&output, version);
    if (text.size > 0) fwrite(text.data, 1, text.size, stdout);
  }
  return 0;
}

static int check(niqqud_Normalizer *normalizer) {
  int status = 0;
  Reader reader = {.normalizer = normalizer, .file = stdin};
  for (niqqud_Output output; read_next(&reader, &output); niqqud_drop_Output(&output)) {
    for (size_t i = 0; i < output.findings.size; i++) {
      niqqud_Finding finding = output.findings.data[i];
      printf("%" PRId64 "-%" PRId64 " %s U+%04" PRIX32 " at %" PRId64 "\n", finding.cluster.start,
             finding.cluster.end, finding.problem == niqqud_Problem_doubled ? "doubled" : "stranded",
             finding.mark, finding.offset);
      status = 1;
    }
  }
  return status;
}

// The words have to be normalized just as the sheet is.
static Buffer normalize_words(niqqud_Normalizer *normalizer, niqqud_Version version,
                              const char *words) {
  niqqud_Bytes bytes = {(const uint8_t *)words, strlen(words)};
  niqqud_Output outputs[2];
  outputs[0] = accepted(IN_WORDS, niqqud_Normalizer_push(normalizer, bytes));
  outputs[1] = accepted(IN_WORDS, niqqud_Normalizer_finish(normalizer));

  Buffer normalized = {0};
  for (size_t i = 0; i < COUNT(outputs); i++) {
    niqqud_Text text = text_of(&outputs[i], version);
    append(&normalized, text.data, text.size);
    niqqud_drop_Output(&outputs[i]);
  }
  return normalized;
}

// Prints each match's span in the sheet, and the sheet's own bytes there.
static int find(niqqud_Normalizer *normalizer, niqqud_Version version, const char *words) {
  Buffer wanted = normalize_words(normalizer, version, words);
  if (wanted.size == 0) quit("that version of the words is empty");

  Buffer original = {0}, searched = {0}, boundaries = {0};
  Reader reader = {.normalizer = normalizer, .file = stdin, .original = &original};
  for (niqqud_Output output; read_next(&reader, &output); niqqud_drop_Output(&output)) {
    niqqud_Text text = text_of(&output, version);
    append(&searched, text.data, text.size);
    append(&boundaries, output.boundaries.data, output.boundaries.size * sizeof(niqqud_Boundary));
  }

  niqqud_BoundarySlice map = {(const niqqud_Boundary *)boundaries.data,
                              boundaries.size / sizeof(niqqud_Boundary)};
  int status = 1;
  for (size_t at = 0; at + wanted.size <= searched.size; at++) {
    if (memcmp(searched.data + at, wanted.data, wanted.size) != 0) continue;

    niqqud_Span match = {.start = (int64_t)at, .end = (int64_t)(at + wanted.size)};
    niqqud_SpanOrBadSpan mapped = niqqud_map_span(map, &match, version, niqqud_Version_original);
    if (mapped.kind != niqqud_SpanOrBadSpan_ok) quit("bug: a match lies outside the sheet");

    printf("%" PRId64 "-%" PRId64 " ", mapped.ok.start, mapped.ok.end);
    fwrite(original.data + mapped.ok.start, 1, (size_t)(mapped.ok.end - mapped.ok.start), stdout);
    putchar('\n');
    status = 0;
  }

  free(wanted.data);
  free(original.data);
  free(searched.data);
  free(boundaries.data);
  return status;
}

static niqqud_Searcher new_searcher(niqqud_Scope scope, const char *words) {
  niqqud_SearcherOrBadSearch made =
    new_hebrew_searcher((niqqud_Bytes){(const uint8_t *)words, strlen(words)}, scope);
  if (made.kind == niqqud_SearcherOrBadSearch_ok) return made.ok;
  if (made.failed.kind == niqqud_BadSearch_bad_table) refuse_tables(made.failed.bad_table);
  if (made.failed.kind == niqqud_BadSearch_bad_words) refuse_text(IN_WORDS, made.failed.bad_words);
  quit("nothing to search for");
}

// Pushes the next chunk of the sheet, or finishes the sheet if the chunk is empty. The caller drops
// the matches.
static niqqud_SpanList next_matches(niqqud_Searcher *searcher, const void *chunk, size_t size) {
  niqqud_SpanListOrBadUtf8 result = size == 0
    ? niqqud_Searcher_finish(searcher)
    : niqqud_Searcher_push(searcher, (niqqud_Bytes){chunk, size});
  if (result.kind != niqqud_SpanListOrBadUtf8_ok) refuse_text(IN_SHEET, result.failed);
  return result.ok;
}

// Reads all of the sheet, and returns whether it has a match.
static bool read_sheet(niqqud_Searcher *searcher, Buffer *sheet) {
  bool has_match = false;
  size_t size;
  do {
    uint8_t chunk[CHUNK_SIZE];
    size = read_chunk(stdin, chunk);
    append(sheet, chunk, size);

    niqqud_SpanList matches = next_matches(searcher, chunk, size);
    if (matches.size > 0) has_match = true;
    niqqud_drop_SpanList(&matches);
  } while (size > 0);
  return has_match;
}

// Returns the size of the line break that this text starts with, or 0 if there's none.
static size_t line_break_size(const char *text, size_t size) {
  if (*text == '\n' || *text == '\v' || *text == '\f' || *text == '\r') return 1;
  if (size >= 2 && memcmp(text, "\xC2\x85", 2) == 0) return 2;  // U+0085
  if (size >= 3 && (memcmp(text, "\u2028", 3) == 0 || memcmp(text, "\u2029", 3) == 0)) return 3;
  return 0;
}

static void print_on_one_line(niqqud_Span match, const Buffer *sheet) {
  printf("%" PRId64 "-%" PRId64 " ", match.start, match.end);
  const char *at = sheet->data + match.start, *end = sheet->data + match.end;
  while (at < end) {
    size_t size = line_break_size(at, (size_t)(end - at));
    putchar(size > 0 ? ' ' : *at);
    at += size > 0 ? size : 1;
  }
  putchar('\n');
}

static void print_matches(niqqud_Searcher *searcher, const Buffer *sheet) {
  size_t at = 0, size;
  do {
    size = sheet->size - at < CHUNK_SIZE ? sheet->size - at : CHUNK_SIZE;
    niqqud_SpanList matches = next_matches(searcher, sheet->data + at, size);
    for (size_t i = 0; i < matches.size; i++) print_on_one_line(matches.data[i], sheet);
    niqqud_drop_SpanList(&matches);
    at += size;
  } while (size > 0);
}

// As `next_matches`, with a margin.
static niqqud_WideMatchList next_wide_matches(niqqud_WideSearcher *searcher, const void *chunk,
                                              size_t size) {
  niqqud_WideMatchListOrBadUtf8 result = size == 0
    ? niqqud_WideSearcher_finish(searcher)
    : niqqud_WideSearcher_push(searcher, (niqqud_Bytes){chunk, size});
  if (result.kind != niqqud_WideMatchListOrBadUtf8_ok) refuse_text(IN_SHEET, result.failed);
  return result.ok;
}

static void print_wide_matches(const niqqud_Searcher *searcher, int margin, const Buffer *sheet) {
  niqqud_WideSearcherOrBadMargin made = niqqud_WideSearcher_new(searcher, margin);
  if (made.kind != niqqud_WideSearcherOrBadMargin_ok) quit("bug: the margin is refused");

  size_t at = 0, size;
  do {
    size = sheet->size - at < CHUNK_SIZE ? sheet->size - at : CHUNK_SIZE;
    niqqud_WideMatchList matches = next_wide_matches(&made.ok, sheet->data + at, size);
    for (size_t i = 0; i < matches.size; i++) {
      printf("%" PRId64 "-%" PRId64 " ", matches.data[i].range.start, matches.data[i].range.end);
      print_on_one_line(matches.data[i].wide, sheet);
    }
    niqqud_drop_WideMatchList(&matches);
    at += size;
  } while (size > 0);
  niqqud_drop_WideSearcher(&made.ok);
}

// Like `find`, this prints no match of a damaged sheet. Holding the matches until the end could
// take 16 times as much memory as the sheet, so it searches a second time to print them.
static int search(niqqud_Scope scope, const char *words, int margin) {
  niqqud_Searcher searcher = new_searcher(scope, words);
  Buffer sheet = {0};
  bool has_match = read_sheet(&searcher, &sheet);
  if (has_match && margin == NO_MARGIN) print_matches(&searcher, &sheet);
  else if (has_match) print_wide_matches(&searcher, margin, &sheet);

  free(sheet.data);
  niqqud_drop_Searcher(&searcher);
  return has_match ? 0 : 1;
}

static int run(niqqud_Normalizer *normalizer, int count, char **args) {
  if (count == 1 && strcmp(args[0], "check") == 0) return check(normalizer);
  if (count == 2 && strcmp(args[0], "print") == 0) return print(normalizer, parse_version(args[1]));
  if (count == 3 && strcmp(args[0], "find") == 0) {
    return find(normalizer, parse_version(args[1]), args[2]);
  }
  if ((count == 3 || count == 4) && strcmp(args[0], "search") == 0) {
    niqqud_Scope scope = parse_scope(args[1]);
    return search(scope, args[2], count == 4 ? parse_margin(args[3]) : NO_MARGIN);
  }
  quit(usage);
}

int main(int argc, char **argv) {
  niqqud_NormalizerOrBadTable made = new_hebrew_normalizer();
  if (made.kind == niqqud_NormalizerOrBadTable_failed) refuse_tables(made.failed);

  int status = run(&made.ok, argc - 1, argv + 1);
  niqqud_drop_Normalizer(&made.ok);
  if (fflush(stdout) != 0 || ferror(stdout)) quit("can't write the output");
  return status;
}
