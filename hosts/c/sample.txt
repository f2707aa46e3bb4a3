שָׁלוֹם עֲלֵיכֶם
עֹשֶׂ֣ה שָׁל֑וֹם
שַׁבָּּת ַשָׁלוֹם
