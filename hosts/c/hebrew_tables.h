// Sample character tables for Hebrew, Yiddish and Latin. The classes are Unicode's, and so are the
// decompositions, except where it says otherwise.
#ifndef HEBREW_TABLES_H
#define HEBREW_TABLES_H
#include "niqqud.h"

#define COUNT(array) (sizeof(array) / sizeof *(array))
#define LETTER(first, last) {first, last, {.kind = niqqud_Role_letter}}
#define JOINER(first, last) {first, last, {.kind = niqqud_Role_joiner}}
#define VOWEL(first, last, class) {first, last, {.kind = niqqud_Role_vowel, .vowel = class}}
#define ACCENT(first, last, class) {first, last, {.kind = niqqud_Role_accent, .accent = class}}
#define COMBINED(code, ...) \
  {code, {(const uint32_t[]){__VA_ARGS__}, COUNT(((const uint32_t[]){__VA_ARGS__}))}}
#define HEBREW_GROUP(...) \
  {{(const uint32_t[]){__VA_ARGS__}, COUNT(((const uint32_t[]){__VA_ARGS__}))}}

static const niqqud_CodeRange hebrew_ranges[] = {
  // Hebrew and Yiddish letters, the inverted nun, which some editions dot, and the dotted circle on
  // which a lesson shows a mark by itself.
  LETTER(0x05D0, 0x05EA), LETTER(0x05EF, 0x05F2), LETTER(0x05C6, 0x05C6), LETTER(0x25CC, 0x25CC),

  // For transliteration, every letter whose name in Unicode 14 begins with LATIN. That leaves out
  // the signs for alef and ayin, so that a whole word is found without them.
  LETTER('A', 'Z'), LETTER('a', 'z'), LETTER(0x00C0, 0x00D6), LETTER(0x00D8, 0x00F6),
  LETTER(0x00F8, 0x02AF), LETTER(0x1D00, 0x1D25), LETTER(0x1D62, 0x1D65), LETTER(0x1D6B, 0x1D77),
  LETTER(0x1D79, 0x1D9A), LETTER(0x1E00, 0x1EFF), LETTER(0x2090, 0x209C), LETTER(0x2184, 0x2184),
  LETTER(0x2C60, 0x2C7C), LETTER(0x2C7E, 0x2C7F), LETTER(0xA722, 0xA76F), LETTER(0xA771, 0xA787),
  LETTER(0xA78B, 0xA7CA), LETTER(0xA7D0, 0xA7D1), LETTER(0xA7D3, 0xA7D3), LETTER(0xA7D5, 0xA7D9),
  LETTER(0xA7F5, 0xA7F7), LETTER(0xA7FA, 0xA7FF), LETTER(0xAB30, 0xAB5A), LETTER(0xAB60, 0xAB64),
  LETTER(0xAB66, 0xAB68), LETTER(0xFB00, 0xFB06), LETTER(0x1DF00, 0x1DF1E),

  // Vowels, dagesh, rafe, the shin and sin dots, and varika.
  VOWEL(0x05B0, 0x05B0, 10), VOWEL(0x05B1, 0x05B1, 11), VOWEL(0x05B2, 0x05B2, 12),
  VOWEL(0x05B3, 0x05B3, 13), VOWEL(0x05B4, 0x05B4, 14), VOWEL(0x05B5, 0x05B5, 15),
  VOWEL(0x05B6, 0x05B6, 16), VOWEL(0x05B7, 0x05B7, 17), VOWEL(0x05B8, 0x05B8, 18),
  VOWEL(0x05B9, 0x05BA, 19), VOWEL(0x05BB, 0x05BB, 20), VOWEL(0x05BC, 0x05BC, 21),
  VOWEL(0x05BF, 0x05BF, 23), VOWEL(0x05C1, 0x05C1, 24), VOWEL(0x05C2, 0x05C2, 25),
  VOWEL(0x05C7, 0x05C7, 18), VOWEL(0xFB1E, 0xFB1E, 26),

  // Chanting marks, meteg, and the upper and lower dots.
  ACCENT(0x0591, 0x0591, 220), ACCENT(0x0592, 0x0595, 230), ACCENT(0x0596, 0x0596, 220),
  ACCENT(0x0597, 0x0599, 230), ACCENT(0x059A, 0x059A, 222), ACCENT(0x059B, 0x059B, 220),
  ACCENT(0x059C, 0x05A1, 230), ACCENT(0x05A2, 0x05A7, 220), ACCENT(0x05A8, 0x05A9, 230),
  ACCENT(0x05AA, 0x05AA, 220), ACCENT(0x05AB, 0x05AC, 230), ACCENT(0x05AD, 0x05AD, 222),
  ACCENT(0x05AE, 0x05AE, 228), ACCENT(0x05AF, 0x05AF, 230), ACCENT(0x05BD, 0x05BD, 22),
  ACCENT(0x05C4, 0x05C4, 230), ACCENT(0x05C5, 0x05C5, 220),

  // The marks that all scripts share, such as the dot that a masoretic note puts over a letter.
  ACCENT(0x0300, 0x0314, 230), ACCENT(0x0315, 0x0315, 232), ACCENT(0x0316, 0x0319, 220),
  ACCENT(0x031A, 0x031A, 232), ACCENT(0x031B, 0x031B, 216), ACCENT(0x031C, 0x0320, 220),
  ACCENT(0x0321, 0x0322, 202), ACCENT(0x0323, 0x0326, 220), ACCENT(0x0327, 0x0328, 202),
  ACCENT(0x0329, 0x0333, 220), ACCENT(0x0334, 0x0338, 1), ACCENT(0x0339, 0x033C, 220),
  ACCENT(0x033D, 0x0344, 230), ACCENT(0x0345, 0x0345, 240), ACCENT(0x0346, 0x0346, 230),
  ACCENT(0x0347, 0x0349, 220), ACCENT(0x034A, 0x034C, 230), ACCENT(0x034D, 0x034E, 220),
  ACCENT(0x0350, 0x0352, 230), ACCENT(0x0353, 0x0356, 220), ACCENT(0x0357, 0x0357, 230),
  ACCENT(0x0358, 0x0358, 232), ACCENT(0x0359, 0x035A, 220), ACCENT(0x035B, 0x035B, 230),
  ACCENT(0x035C, 0x035C, 233), ACCENT(0x035D, 0x035E, 234), ACCENT(0x035F, 0x035F, 233),
  ACCENT(0x0360, 0x0361, 234), ACCENT(0x0362, 0x0362, 233), ACCENT(0x0363, 0x036F, 230),
  ACCENT(0x1AB0, 0x1AB4, 230), ACCENT(0x1AB5, 0x1ABA, 220), ACCENT(0x1ABB, 0x1ABC, 230),
  ACCENT(0x1ABD, 0x1ABD, 220), ACCENT(0x1ABE, 0x1ABE, 0), ACCENT(0x1ABF, 0x1AC0, 220),
  ACCENT(0x1AC1, 0x1AC2, 230), ACCENT(0x1AC3, 0x1AC4, 220), ACCENT(0x1AC5, 0x1AC9, 230),
  ACCENT(0x1ACA, 0x1ACA, 220), ACCENT(0x1ACB, 0x1ACE, 230), ACCENT(0x1DC0, 0x1DC1, 230),
  ACCENT(0x1DC2, 0x1DC2, 220), ACCENT(0x1DC3, 0x1DC9, 230), ACCENT(0x1DCA, 0x1DCA, 220),
  ACCENT(0x1DCB, 0x1DCC, 230), ACCENT(0x1DCD, 0x1DCD, 234), ACCENT(0x1DCE, 0x1DCE, 214),
  ACCENT(0x1DCF, 0x1DCF, 220), ACCENT(0x1DD0, 0x1DD0, 202), ACCENT(0x1DD1, 0x1DF5, 230),
  ACCENT(0x1DF6, 0x1DF6, 232), ACCENT(0x1DF7, 0x1DF8, 228), ACCENT(0x1DF9, 0x1DF9, 220),
  ACCENT(0x1DFA, 0x1DFA, 218), ACCENT(0x1DFB, 0x1DFB, 230), ACCENT(0x1DFC, 0x1DFC, 233),
  ACCENT(0x1DFD, 0x1DFD, 220), ACCENT(0x1DFE, 0x1DFE, 230), ACCENT(0x1DFF, 0x1DFF, 220),
  ACCENT(0x20D0, 0x20D1, 230), ACCENT(0x20D2, 0x20D3, 1), ACCENT(0x20D4, 0x20D7, 230),
  ACCENT(0x20D8, 0x20DA, 1), ACCENT(0x20DB, 0x20DC, 230), ACCENT(0x20DD, 0x20E0, 0),
  ACCENT(0x20E1, 0x20E1, 230), ACCENT(0x20E2, 0x20E2, 0), ACCENT(0x20E4, 0x20E4, 0),
  ACCENT(0x20E5, 0x20E6, 1), ACCENT(0x20E7, 0x20E7, 230), ACCENT(0x20E8, 0x20E8, 220),
  ACCENT(0x20E9, 0x20E9, 230), ACCENT(0x20EA, 0x20EB, 1), ACCENT(0x20EC, 0x20EF, 220),
  ACCENT(0x20F0, 0x20F0, 230), ACCENT(0xFE20, 0xFE26, 230), ACCENT(0xFE27, 0xFE2D, 220),

  // What a reader can't see: the soft hyphen, the joiners, the direction marks and controls, the
  // invisible operators and the byte order mark. Not the zero-width space, which parts words.
  JOINER(0x00AD, 0x00AD), JOINER(0x034F, 0x034F), JOINER(0x061C, 0x061C), JOINER(0x200C, 0x200F),
  JOINER(0x202A, 0x202E), JOINER(0x2060, 0x2064), JOINER(0x2066, 0x206F), JOINER(0xFEFF, 0xFEFF),

  // The variation selectors and the keycap. Emoji put them on symbols, where they aren't mistakes.
  JOINER(0xFE00, 0xFE0F), JOINER(0x20E3, 0x20E3),
};

// Letters with a mark built in, wide letters, the alef-lamed ligature, and four duplicate marks.
static const niqqud_Decomposition hebrew_decompositions[] = {
  COMBINED(0x0340, 0x0300), COMBINED(0x0341, 0x0301), COMBINED(0x0343, 0x0313),
  COMBINED(0x0344, 0x0308, 0x0301), COMBINED(0xFB1D, 0x05D9, 0x05B4),
  COMBINED(0xFB1F, 0x05F2, 0x05B7), COMBINED(0xFB20, 0x05E2), COMBINED(0xFB21, 0x05D0),
  COMBINED(0xFB22, 0x05D3), COMBINED(0xFB23, 0x05D4), COMBINED(0xFB24, 0x05DB),
  COMBINED(0xFB25, 0x05DC), COMBINED(0xFB26, 0x05DD), COMBINED(0xFB27, 0x05E8),
  COMBINED(0xFB28, 0x05EA), COMBINED(0xFB2A, 0x05E9, 0x05C1), COMBINED(0xFB2B, 0x05E9, 0x05C2),
  COMBINED(0xFB2C, 0xFB49, 0x05C1), COMBINED(0xFB2D, 0xFB49, 0x05C2),
  COMBINED(0xFB2E, 0x05D0, 0x05B7), COMBINED(0xFB2F, 0x05D0, 0x05B8),
  COMBINED(0xFB30, 0x05D0, 0x05BC), COMBINED(0xFB31, 0x05D1, 0x05BC),
  COMBINED(0xFB32, 0x05D2, 0x05BC), COMBINED(0xFB33, 0x05D3, 0x05BC),
  COMBINED(0xFB34, 0x05D4, 0x05BC), COMBINED(0xFB35, 0x05D5, 0x05BC),
  COMBINED(0xFB36, 0x05D6, 0x05BC), COMBINED(0xFB38, 0x05D8, 0x05BC),
  COMBINED(0xFB39, 0x05D9, 0x05BC), COMBINED(0xFB3A, 0x05DA, 0x05BC),
  COMBINED(0xFB3B, 0x05DB, 0x05BC), COMBINED(0xFB3C, 0x05DC, 0x05BC),
  COMBINED(0xFB3E, 0x05DE, 0x05BC), COMBINED(0xFB40, 0x05E0, 0x05BC),
  COMBINED(0xFB41, 0x05E1, 0x05BC), COMBINED(0xFB43, 0x05E3, 0x05BC),
  COMBINED(0xFB44, 0x05E4, 0x05BC), COMBINED(0xFB46, 0x05E6, 0x05BC),
  COMBINED(0xFB47, 0x05E7, 0x05BC), COMBINED(0xFB48, 0x05E8, 0x05BC),
  COMBINED(0xFB49, 0x05E9, 0x05BC), COMBINED(0xFB4A, 0x05EA, 0x05BC),
  COMBINED(0xFB4B, 0x05D5, 0x05B9), COMBINED(0xFB4C, 0x05D1, 0x05BF),
  COMBINED(0xFB4D, 0x05DB, 0x05BF), COMBINED(0xFB4E, 0x05E4, 0x05BF),
  COMBINED(0xFB4F, 0x05D0, 0x05DC),

  // The Yiddish ligatures look just like their two letters, though Unicode doesn't decompose them.
  COMBINED(0x05F0, 0x05D5, 0x05D5), COMBINED(0x05F1, 0x05D5, 0x05D9),
  COMBINED(0x05F2, 0x05D9, 0x05D9),

  // A transliterated word has several spellings too.
#include "latin_decompositions.inc"
};

// Line and page breaks. They're gaps, and `sheets search` prints each as a space.
#define HEBREW_LINE_BREAKS '\n', '\v', '\f', '\r', 0x0085, 0x2028, 0x2029

// What parts words in a search.
static const uint32_t hebrew_gaps[] = {
  // Spaces.
  ' ', '\t', 0x00A0, 0x1680, 0x2000, 0x2001, 0x2002, 0x2003, 0x2004, 0x2005, 0x2006, 0x2007, 0x2008,
  0x2009, 0x200A, 0x200B, 0x202F, 0x205F, 0x3000,

  HEBREW_LINE_BREAKS,

  // Hyphens, dashes and maqaf.
  '-', 0x2010, 0x2011, 0x2012, 0x2013, 0x2014, 0x2015, 0x05BE,

  // Paseq, sof pasuq and other stops.
  0x05C0, 0x05C3, ',', '.', ':', ';', '?', '!', 0x2026,
};

// What counts as the same in a search.
static const niqqud_Group hebrew_groups[] = {
  // Gershayim and geresh, with the quotation marks that are typed for them.
  HEBREW_GROUP(0x05F4, '"', 0x201C, 0x201D), HEBREW_GROUP(0x05F3, '\'', 0x2018, 0x2019),

  // Qamats with qamats qatan, and holam with the holam haser for vav.
  HEBREW_GROUP(0x05B8, 0x05C7), HEBREW_GROUP(0x05B9, 0x05BA),

  // Capital and small letters.
  HEBREW_GROUP('A', 'a'), HEBREW_GROUP('B', 'b'), HEBREW_GROUP('C', 'c'), HEBREW_GROUP('D', 'd'),
  HEBREW_GROUP('E', 'e'), HEBREW_GROUP('F', 'f'), HEBREW_GROUP('G', 'g'), HEBREW_GROUP('H', 'h'),
  HEBREW_GROUP('I', 'i'), HEBREW_GROUP('J', 'j'), HEBREW_GROUP('K', 'k'), HEBREW_GROUP('L', 'l'),
  HEBREW_GROUP('M', 'm'), HEBREW_GROUP('N', 'n'), HEBREW_GROUP('O', 'o'), HEBREW_GROUP('P', 'p'),
  HEBREW_GROUP('Q', 'q'), HEBREW_GROUP('R', 'r'), HEBREW_GROUP('S', 's'), HEBREW_GROUP('T', 't'),
  HEBREW_GROUP('U', 'u'), HEBREW_GROUP('V', 'v'), HEBREW_GROUP('W', 'w'), HEBREW_GROUP('X', 'x'),
  HEBREW_GROUP('Y', 'y'), HEBREW_GROUP('Z', 'z'),
};

static inline niqqud_NormalizerOrBadTable new_hebrew_normalizer(void) {
  return niqqud_Normalizer_new(
    (niqqud_CodeRangeSlice){hebrew_ranges, COUNT(hebrew_ranges)},
    (niqqud_DecompositionSlice){hebrew_decompositions, COUNT(hebrew_decompositions)});
}

static inline niqqud_SearcherOrBadSearch new_hebrew_searcher(niqqud_Bytes words,
                                                             niqqud_Scope scope) {
  return niqqud_Searcher_new(
    (niqqud_CodeRangeSlice){hebrew_ranges, COUNT(hebrew_ranges)},
    (niqqud_DecompositionSlice){hebrew_decompositions, COUNT(hebrew_decompositions)},
    (niqqud_U32Slice){hebrew_gaps, COUNT(hebrew_gaps)},
    (niqqud_GroupSlice){hebrew_groups, COUNT(hebrew_groups)}, words, scope);
}
#endif
