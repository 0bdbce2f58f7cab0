# Notes

## Open questions
SPEC.md leaves these open. Each has the answer that the program gives today.
- **What is a letter?** One Unicode character, once the name is in its composed form. So a Devanagari vowel sign, a virama, a joiner and a space are each a letter. Names in different scripts aren't transliterated, so Rampur is far from रामपुर.
- **Are RAMPUR and Rampur two spellings?** No. Capitals cost no edits, and the register keeps whichever was added first.
- **Is swapping two neighbouring letters one edit?** No, it's two. An edit adds, drops or replaces one letter.

## Rules that must always hold
1. The matches that I get are the ones I'd get by comparing my name with every name on file.
2. Names that are equally close always come in the same order, however they were added.
3. A search skips a branch only when its recorded distances show that nothing in it could be a match.
4. Each representative's recorded distance is the greatest number of edits from it to a name beneath it.
5. Adding or removing a name, even a representative, never hides or repeats another name.
6. A change that was reported is kept. One that's killed, even in a split, happens whole or not at all.
7. A damaged file is reported, and never answered from as if it were whole.
