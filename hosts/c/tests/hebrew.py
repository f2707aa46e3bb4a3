"""Letters, marks and words for the tests. Marks are spelled by name, since an editor may reorder literal ones."""

BET, SHIN, LAMED, VAV, FINAL_MEM = "בשלום"
ALEF, YOD, SAMEKH = "איס"
PATAH, QAMATS, HOLAM, DAGESH, SHIN_DOT, ETNAHTA = "\u05b7\u05b8\u05b9\u05bc\u05c1\u0591"
HIRIQ, SEGOL, QAMATS_QATAN, MAQAF, PASEQ = "\u05b4\u05b6\u05c7\u05be\u05c0"

SHALOM = SHIN + QAMATS + SHIN_DOT + LAMED + VAV + HOLAM + FINAL_MEM
SHALOM_TYPED = SHIN + SHIN_DOT + QAMATS + LAMED + ETNAHTA + VAV + HOLAM + FINAL_MEM
SHALOM_COMBINED = "\ufb2a" + QAMATS + LAMED + "\ufb4b" + FINAL_MEM
ALEIKHEM = "\u05e2\u05b2\u05dc\u05b5\u05d9\u05db\u05b6\u05dd"
