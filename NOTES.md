# Notes

## Open questions
Each has the answer that the program gives today. A *legacy name* is one that an earlier build filed with invisible characters among its letters, or with more than 100 letters.
- **Should a legacy name stop its look-alike from being added?** It doesn't, since it keeps its own letters. With only a legacy Rampur and zero-width space on file, adding Rampur, with that space or without, adds a clean Rampur.
- **Whose is a byte-order mark at the start of a line given to `remove`?** It's the name's, if a legacy name is listed just so, and otherwise the file's. So a Notepad list that begins with Puri takes off a legacy Puri that has the mark, and leaves the clean one.

## Rules that must always hold
1. The matches that I get are the ones I'd get by comparing my name with every name on file.
2. Names that are equally close always come in the same order, however they were added.
3. A search skips a branch only when its recorded distances show that nothing in it could be a match.
4. Each representative's recorded distance is the greatest number of edits from it to a name beneath it.
5. Adding or removing a name, even a representative, never hides or repeats another name.
6. A change that was reported is kept. One that's killed, even in a split, happens whole or not at all.
7. A damaged file is reported, and never answered from as if it were whole.
8. Putting invisible characters anywhere in a name never changes which names are closest to it, or their edits, and never makes a second name.
9. `add` never puts a blank name on file, one of more than 100 letters, or a second copy of a spelling.
10. Every name that's on file can be removed.
11. A legacy name keeps its spelling and its letters until it's removed, and its register still passes `check`.

## Other rules
- A letter is one character of the composed name, apart from the invisible ones. So a Devanagari vowel sign, a virama and a space between words are each a letter. Names aren't transliterated, so Rampur is far from रामपुर.
- A character is invisible if Unicode calls it default ignorable. All but the joiners U+200C and U+200D are dropped from a spelling, before its spaces are tidied and it's composed.
- Capitals cost no edits. Of spellings that differ only in capitals or joiners, the register keeps the first. ß is the same as ss, so it's two letters, both for edits and for the limit.
- Swapping two neighbouring letters is two edits. An edit adds, drops or replaces one letter.
- A folder is used from one machine.
- Spaces around a name are dropped, and a run of them inside it becomes one. A tab counts as a space.
- Letters are ordered by their Unicode numbers, with capitals ignored. `list` uses the same order as ties do.
- A name with only spaces and invisible characters is blank.
- A name that's blank, too long, isn't UTF-8, or has a line break or another control character in it refuses its whole batch, before the register is opened. But `remove` takes any length, and a blank name that has an invisible character.
- `remove` takes a name for a legacy one only if it has the same capitals and invisible characters. Otherwise it goes by the visible letters. A legacy name that's in a batch twice is `not on file` the second time.
- Lines in a `--from` file end with LF or CR LF. Blank ones are skipped, unless `remove` finds that very line on file.
- All the names of one `add` or `remove` are one change. Adding a name that's on file isn't an error, and a name that isn't on file doesn't stop the others from being removed.
- Only `init` makes a register, so a mistyped folder is an error and not a new register.
- A `pages` file with no bytes, or a `journal` with no `pages`, is a damaged register. `init` never starts again over a damaged one, so move its files away first.
- A command only reports damage in the blocks that it reads. If it needs none of the damaged ones, it gives its usual answer.
- A comparison is one count of the edits between the query and a name or a representative.
- A removed name that was a representative stays in the file as a signpost, until its page is empty or splits. `tree` shows it, but `find` and `list` never do. Removal doesn't erase a name's bytes for certain.
- Empty pages are freed and used again. Thin pages aren't merged, and removing names never shrinks the file.
- If a change reaches the journal but can't be copied into the pages, as on a full disk, it counts as made, with a warning. After exit code 3 a change may or may not have been made, and it's safe to run it again, unless it removes a legacy name. Then look at `list` first, since a second run would take off the look-alike.
