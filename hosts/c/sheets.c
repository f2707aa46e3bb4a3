// A small caller of the library, which normalizes, checks or searches a study sheet. Every command
// walks the sheet with `next_chunk`, pushes each chunk to the library, and drops what comes out.
#define _POSIX_C_SOURCE 200809L  // For putchar_unlocked.
#include <inttypes.h>
#include <stdio.h>
#include <stdlib.h>
#include <string.h>
#include "hebrew_tables.h"

static const char usage[] =
  "usage: sheets print marked|vowels|bare < SHEET\n"
  "       sheets find marked|vowels|bare WORDS < SHEET\n"
  "       sheets search anywhere|whole WORDS [MARGIN] < SHEET\n"
  "       sheets check < SHEET";

// As with grep, 1 means that `find` or `search` found nothing. It also means that `check` found
// something.
enum { EXIT_TROUBLE = 2, CHUNK_SIZE = 16384, NO_MARGIN = -1 };

// ---- Errors ----

static _Noreturn void quit(const char *message) {
  fprintf(stderr, "%s\n", message);
  exit(EXIT_TROUBLE);
}

typedef enum { IN_SHEET, IN_WORDS } Source;

static _Noreturn void refuse_text(Source source, niqqud_BadUtf8 damage) {
  fprintf(stderr, "bad UTF-8 at byte %" PRId64 "%s\n", damage.offset,
          source == IN_WORDS ? " of the words" : "");
  exit(EXIT_TROUBLE);
}

static _Noreturn void refuse_tables(niqqud_BadTable fault) {
  fprintf(stderr, "the tables are wrong at U+%04" PRIX32 "\n", fault.code);
  exit(EXIT_TROUBLE);
}

// ---- Walking a text ----

typedef struct { uint8_t *data; size_t size, capacity; } Buffer;

static void append(Buffer *buffer, const void *data, size_t size) {
  if (size == 0) return;
  if (size > buffer->capacity - buffer->size) {
    buffer->capacity = 2 * (buffer->size + size);
    buffer->data = realloc(buffer->data, buffer->capacity);
    if (!buffer->data) quit("out of memory");
  }
  memcpy(buffer->data + buffer->size, data, size);
  buffer->size += size;
}

// One pass over a text, which is in a file or in memory.
typedef struct {
  FILE *file;
  Buffer *kept;       // Collects the file's bytes, unless it's NULL.
  niqqud_Bytes rest;  // What's left of the text, if there's no file.
  bool is_finished;
  uint8_t room[CHUNK_SIZE];
} Walk;

// Gives the next chunk, or returns false if there's none. The last chunk, and no other, is empty,
// which tells the caller to finish the text.
static bool next_chunk(Walk *walk, niqqud_Bytes *chunk) {
  if (walk->is_finished) return false;

  if (walk->file) {
    // A terminal can be read again after its end, and fread may do so.
    size_t size = feof(walk->file) ? 0 : fread(walk->room, 1, CHUNK_SIZE, walk->file);
    if (ferror(walk->file)) quit("can't read the sheet");
    if (walk->kept) append(walk->kept, walk->room, size);
    *chunk = (niqqud_Bytes){walk->room, size};
  } else {
    size_t size = walk->rest.size < CHUNK_SIZE ? walk->rest.size : CHUNK_SIZE;
    *chunk = (niqqud_Bytes){walk->rest.data, size};
    walk->rest = (niqqud_Bytes){walk->rest.data + size, walk->rest.size - size};
  }
  walk->is_finished = chunk->size == 0;
  return true;
}

// ---- Printing ----

// There may be a range for every byte of a sheet, and this is quicker than printf.
static void print_offset(int64_t offset) {
  if (offset >= 10) print_offset(offset / 10);
  putchar('0' + offset % 10);
}

static void print_range(niqqud_Span range) {
  print_offset(range.start);
  putchar('-');
  print_offset(range.end);
  putchar(' ');
}

// Reads the character that some valid UTF-8 starts with, and returns its size.
static int decode(const uint8_t *text, uint32_t *code) {
  int size = *text < 0x80 ? 1 : *text < 0xE0 ? 2 : *text < 0xF0 ? 3 : 4;
  *code = size == 1 ? *text : *text & (0x7F >> size);
  for (int i = 1; i < size; i++) *code = *code << 6 | (text[i] & 0x3F);
  return size;
}

static bool is_line_break(uint32_t code) {
  static const uint32_t line_breaks[] = {HEBREW_LINE_BREAKS};
#pragma GCC unroll 16  // This runs for every character that a search prints.
  for (size_t i = 0; i < COUNT(line_breaks); i++) {
    if (code == line_breaks[i]) return true;
  }
  return false;
}

// Prints a range of the sheet, with each line break as one space.
static void print_on_one_line(const Buffer *sheet, niqqud_Span range) {
  for (int64_t at = range.start, size; at < range.end; at += size) {
    uint32_t code;
    size = decode(sheet->data + at, &code);
    if (is_line_break(code)) putchar_unlocked(' ');
    else for (int i = 0; i < size; i++) putchar_unlocked(sheet->data[at + i]);
  }
  putchar('\n');
}

// ---- The commands that normalize ----

static niqqud_Normalizer new_normalizer(void) {
  niqqud_NormalizerOrBadTable made = new_hebrew_normalizer();
  if (made.kind != niqqud_NormalizerOrBadTable_ok) refuse_tables(made.failed);
  return made.ok;
}

// The caller drops the output.
static niqqud_Output normalize_chunk(niqqud_Normalizer *normalizer, niqqud_Bytes chunk,
                                     Source source) {
  niqqud_OutputOrBadUtf8 made = chunk.size > 0 ? niqqud_Normalizer_push(normalizer, chunk)
                                               : niqqud_Normalizer_finish(normalizer);
  if (made.kind != niqqud_OutputOrBadUtf8_ok) refuse_text(source, made.failed);
  return made.ok;
}

static niqqud_Text text_of(const niqqud_Output *output, niqqud_Version version) {
  if (version == niqqud_Version_marked) return output->marked;
  return version == niqqud_Version_vowels ? output->vowels : output->bare;
}

static int print(niqqud_Version version) {
  niqqud_Normalizer normalizer = new_normalizer();
  Walk walk = {.file = stdin};
  for (niqqud_Bytes chunk; next_chunk(&walk, &chunk);) {
    niqqud_Output output = normalize_chunk(&normalizer, chunk, IN_SHEET);
    niqqud_Text text = text_of(&output, version);
    if (text.size > 0) fwrite(text.data, 1, text.size, stdout);
    niqqud_drop_Output(&output);
  }
  niqqud_drop_Normalizer(&normalizer);
  return 0;
}

static int check(void) {
  int status = 0;
  niqqud_Normalizer normalizer = new_normalizer();
  Walk walk = {.file = stdin};
  for (niqqud_Bytes chunk; next_chunk(&walk, &chunk);) {
    niqqud_Output output = normalize_chunk(&normalizer, chunk, IN_SHEET);
    for (size_t i = 0; i < output.findings.size; i++) {
      niqqud_Finding finding = output.findings.data[i];
      const char *problem = finding.problem == niqqud_Problem_doubled ? "doubled" : "stranded";
      print_range(finding.cluster);
      printf("%s U+%04" PRIX32 " at %" PRId64 "\n", problem, finding.mark, finding.offset);
      status = 1;
    }
    niqqud_drop_Output(&output);
  }
  niqqud_drop_Normalizer(&normalizer);
  return status;
}

// One version of a whole text, and its boundaries.
typedef struct { Buffer text, boundaries; } Normalized;

static Normalized normalize_all(niqqud_Normalizer *normalizer, niqqud_Version version, Walk *walk,
                                Source source) {
  Normalized whole = {0};
  for (niqqud_Bytes chunk; next_chunk(walk, &chunk);) {
    niqqud_Output output = normalize_chunk(normalizer, chunk, source);
    niqqud_Text text = text_of(&output, version);
    append(&whole.text, text.data, text.size);
    append(&whole.boundaries, output.boundaries.data,
           output.boundaries.size * sizeof(niqqud_Boundary));
    niqqud_drop_Output(&output);
  }
  return whole;
}

static void free_normalized(Normalized *whole) {
  free(whole->text.data);
  free(whole->boundaries.data);
}

// Prints each match's range in the sheet, and the sheet's own bytes there.
static int find(niqqud_Version version, niqqud_Bytes words) {
  // The words have to be normalized just as the sheet is.
  niqqud_Normalizer normalizer = new_normalizer();
  Normalized wanted = normalize_all(&normalizer, version, &(Walk){.rest = words}, IN_WORDS);
  if (wanted.text.size == 0) quit("that version of the words is empty");

  Buffer sheet = {0};
  Normalized searched =
    normalize_all(&normalizer, version, &(Walk){.file = stdin, .kept = &sheet}, IN_SHEET);
  niqqud_BoundarySlice map = {(const niqqud_Boundary *)searched.boundaries.data,
                              searched.boundaries.size / sizeof(niqqud_Boundary)};

  int status = 1;
  for (size_t at = 0; at + wanted.text.size <= searched.text.size; at++) {
    if (memcmp(searched.text.data + at, wanted.text.data, wanted.text.size) != 0) continue;

    niqqud_Span match = {.start = (int64_t)at, .end = (int64_t)(at + wanted.text.size)};
    niqqud_SpanOrBadSpan mapped = niqqud_map_span(map, &match, version, niqqud_Version_original);
    if (mapped.kind != niqqud_SpanOrBadSpan_ok) quit("bug: a match lies outside the sheet");

    print_range(mapped.ok);
    fwrite(sheet.data + mapped.ok.start, 1, (size_t)(mapped.ok.end - mapped.ok.start), stdout);
    putchar('\n');
    status = 0;
  }

  free(sheet.data);
  free_normalized(&searched);
  free_normalized(&wanted);
  niqqud_drop_Normalizer(&normalizer);
  return status;
}

// ---- The search ----

// A search with or without a margin. A margin of 0 would give the same ranges as none, but a plain
// searcher is faster.
typedef struct {
  niqqud_Searcher plain;
  bool has_margin;
  niqqud_WideSearcher wide;  // Only if it has a margin.
} Search;

static Search new_search(niqqud_Scope scope, niqqud_Bytes words) {
  niqqud_SearcherOrBadSearch made = new_hebrew_searcher(words, scope);
  if (made.kind == niqqud_SearcherOrBadSearch_ok) return (Search){.plain = made.ok};
  if (made.failed.kind == niqqud_BadSearch_bad_table) refuse_tables(made.failed.bad_table);
  if (made.failed.kind == niqqud_BadSearch_bad_words) refuse_text(IN_WORDS, made.failed.bad_words);
  quit("nothing to search for");
}

static void add_margin(Search *search, int margin) {
  niqqud_WideSearcherOrBadMargin made = niqqud_WideSearcher_new(&search->plain, margin);
  if (made.kind != niqqud_WideSearcherOrBadMargin_ok) quit("bug: the margin is refused");
  search->wide = made.ok;
  search->has_margin = true;
}

static void drop_search(Search *search) {
  if (search->has_margin) niqqud_drop_WideSearcher(&search->wide);
  niqqud_drop_Searcher(&search->plain);
}

// Replaces `matches` with the next ones, each as a niqqud_WideMatch. Without a margin, a match is
// its own wide range.
static void search_chunk(Search *search, niqqud_Bytes chunk, Buffer *matches) {
  matches->size = 0;
  if (search->has_margin) {
    niqqud_WideMatchListOrBadUtf8 found = chunk.size > 0
      ? niqqud_WideSearcher_push(&search->wide, chunk)
      : niqqud_WideSearcher_finish(&search->wide);
    if (found.kind != niqqud_WideMatchListOrBadUtf8_ok) refuse_text(IN_SHEET, found.failed);
    append(matches, found.ok.data, found.ok.size * sizeof(niqqud_WideMatch));
    niqqud_drop_WideMatchList(&found.ok);
  } else {
    niqqud_SpanListOrBadUtf8 found = chunk.size > 0
      ? niqqud_Searcher_push(&search->plain, chunk)
      : niqqud_Searcher_finish(&search->plain);
    if (found.kind != niqqud_SpanListOrBadUtf8_ok) refuse_text(IN_SHEET, found.failed);
    for (size_t i = 0; i < found.ok.size; i++) {
      niqqud_WideMatch match = {.range = found.ok.data[i], .wide = found.ok.data[i]};
      append(matches, &match, sizeof match);
    }
    niqqud_drop_SpanList(&found.ok);
  }
}

// Searches a whole sheet, and returns whether it has a match. It prints the matches if it's given
// the sheet's bytes to show.
static bool search_all(Search *search, Walk *walk, const Buffer *shown) {
  bool has_match = false;
  Buffer found = {0};
  for (niqqud_Bytes chunk; next_chunk(walk, &chunk);) {
    search_chunk(search, chunk, &found);
    if (found.size > 0) has_match = true;
    if (!shown) continue;

    const niqqud_WideMatch *matches = (const niqqud_WideMatch *)found.data;
    for (size_t i = 0; i < found.size / sizeof *matches; i++) {
      print_range(matches[i].range);
      if (search->has_margin) print_range(matches[i].wide);
      print_on_one_line(shown, matches[i].wide);
    }
  }
  free(found.data);
  return has_match;
}

// Like `find`, this prints no match of a damaged sheet. Holding the matches until the end could
// take 16 times as much memory as the sheet, so it searches a second time to print them.
static int search(niqqud_Scope scope, niqqud_Bytes words, int margin) {
  Search search = new_search(scope, words);
  Buffer sheet = {0};
  bool has_match = search_all(&search, &(Walk){.file = stdin, .kept = &sheet}, NULL);
  if (has_match) {
    if (margin != NO_MARGIN) add_margin(&search, margin);
    search_all(&search, &(Walk){.rest = {sheet.data, sheet.size}}, &sheet);
  }

  free(sheet.data);
  drop_search(&search);
  return has_match ? 0 : 1;
}

// ---- The command line ----

static niqqud_Bytes bytes_of(const char *text) {
  return (niqqud_Bytes){(const uint8_t *)text, strlen(text)};
}

static niqqud_Version parse_version(const char *name) {
  if (strcmp(name, "marked") == 0) return niqqud_Version_marked;
  if (strcmp(name, "vowels") == 0) return niqqud_Version_vowels;
  if (strcmp(name, "bare") == 0) return niqqud_Version_bare;
  quit(usage);
}

static niqqud_Scope parse_scope(const char *name) {
  if (strcmp(name, "anywhere") == 0) return niqqud_Scope_anywhere;
  if (strcmp(name, "whole") == 0) return niqqud_Scope_whole;
  quit(usage);
}

static int parse_margin(const char *digits) {
  if (*digits == '\0') quit("bad margin");
  int margin = 0;
  for (const char *digit = digits; *digit; digit++) {
    if (*digit < '0' || *digit > '9') quit("bad margin");
    margin = 10 * margin + (*digit - '0');
    if (margin > niqqud_max_margin) quit("bad margin");
  }
  return margin;
}

static int run(int count, char **args) {
  if (count == 1 && strcmp(args[0], "check") == 0) return check();
  if (count == 2 && strcmp(args[0], "print") == 0) return print(parse_version(args[1]));
  if (count == 3 && strcmp(args[0], "find") == 0) {
    return find(parse_version(args[1]), bytes_of(args[2]));
  }
  if ((count == 3 || count == 4) && strcmp(args[0], "search") == 0) {
    niqqud_Scope scope = parse_scope(args[1]);
    return search(scope, bytes_of(args[2]), count == 4 ? parse_margin(args[3]) : NO_MARGIN);
  }
  quit(usage);
}

int main(int argc, char **argv) {
  int status = run(argc - 1, argv + 1);
  if (fflush(stdout) != 0 || ferror(stdout)) quit("can't write the output");
  return status;
}
