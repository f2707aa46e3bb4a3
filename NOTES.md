# Notes

## Open questions
- **What counts as a vowel?** The C program's tables decide. The sample tables keep dagesh, rafe and the shin and sin dots in the vowels-only version, and drop meteg with the chanting marks.
- **Is damaged UTF-8 refused or repaired?** It's refused, with its offset, since a guess could lose a mark. A program that wants to go on can overwrite the bad bytes with `?`, which keeps every offset.
- **Are two different vowels on one letter "doubled"?** No, only the same mark twice is. The lamed of Jerusalem rightly has both patah and hiriq.

## Rules that always hold
1. The fully marked version never loses a mark, and no mark moves to another letter.
2. Words that differ only in the order of marks of different classes, or in using combined characters, come out the same.
3. Normalizing the fully marked version again changes nothing.
4. Marks of the same class keep their order.
5. A mapped range includes whole letters together with all their marks.
6. The three versions have the same letters, and their offsets stay in step.
7. It makes no difference where the text is cut into chunks.
