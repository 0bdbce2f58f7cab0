# Notes

## Rules that must always hold
A *legacy name* is one that an earlier build filed with invisible characters among its letters, or with more than 100 letters. A *village* is an *official* name and its *variants*.

1. The matches that I get are the ones I'd get by comparing my name with every name on file.
2. Names that are equally close always come in the same order, however they were added.
3. A search skips a branch only when its recorded distances show that nothing in it could be a match.
4. Each representative's recorded distance is the greatest number of edits from it to a name beneath it.
5. Adding, removing or renaming a name, even a representative, never hides or repeats another name.
6. A change that was reported is kept. One that's killed, even in a split, happens whole or not at all.
7. A damaged file is reported, and never answered from as if it were whole.
8. Putting invisible characters anywhere in a name never changes which names are closest to it, or their edits, and never makes a second name.
9. None of `add`, `link` and `rename` puts a blank name on file, one of more than 100 letters, or a second copy of a spelling.
10. Every name that's on file can be removed, though an official name only with or after all of its variants.
11. A legacy name keeps its spelling and its letters until it's removed, and its register still passes `check`.
12. Every variant is on file and has exactly one official name, which is on file and isn't a variant.
13. Links never change which names are closest, their edits or their order.
14. A command's names and links are saved together or not at all, even if it's killed.
15. No split, and no removal of a representative, loses or alters another name's link.
16. A legacy name is never linked.
17. A rename changes one name's spelling and nothing else. Names that were one village still are.
18. A rename is saved whole or not at all, even if it's killed.
19. Restoring a backup as README.md shows gives exactly its names and links, whatever was killed since.
20. A legacy name given to `rename` as it's listed never changes another name.
21. No two cells of a tab-separated row ever become one name.

## Other rules
- A letter is one character of the composed name, apart from the invisible ones. So a Devanagari vowel sign, a virama and a space between words are each a letter. Names aren't transliterated, so Rampur is far from रामपुर.
- A character is invisible if Unicode calls it default ignorable. All but the joiners U+200C and U+200D are dropped from a spelling, before its spaces are tidied and it's composed.
- Capitals cost no edits. Of spellings that differ only in capitals or joiners, the register keeps the first. ß is the same as ss, so it's two letters, both for edits and for the limit.
- Swapping two neighbouring letters is two edits. An edit adds, drops or replaces one letter.
- A folder is used from one machine.
- Spaces around a name are dropped, and a run of them inside it becomes one. A tab before its first letter or after its last counts as a space.
- Letters are ordered by their Unicode numbers, with capitals ignored. `list` uses the same order as ties do.
- A name with only spaces and invisible characters is blank.
- A name that's blank, too long, isn't UTF-8, or has a tab, a line break or another control character in it refuses its whole batch, before the register is opened. But `remove` takes any length, and a blank name that has an invisible character.
- `remove` takes a name for a legacy one only if it has the same capitals and invisible characters. Otherwise it goes by the visible letters. A legacy name that's in a batch twice is `not on file` the second time. Once it has gone, a later command takes the same text for its look-alike, so a second `remove` takes off that one and its link.
- A legacy name doesn't stop its look-alike from being added, since it keeps its own letters. With only a legacy Rampur and zero-width space on file, adding Rampur, with that space or without, adds a clean Rampur.
- A byte-order mark at the start of a line given to `remove` is the name's, if a legacy name is listed just so, and otherwise the file's. So a Notepad list that begins with Puri takes off a legacy Puri that has the mark, and leaves the clean one.
- Lines in a `--from` file end with LF or CR LF. Blank ones are skipped, unless `remove` finds that very line on file.
- All the names of one `add`, `remove`, `link` or `unlink` are one change. Adding a name that's on file isn't an error, and a name that isn't on file doesn't stop the others from being removed.
- `link` refuses names together with `--from`, and OFFICIAL alone as an argument.
- `link` takes its lines, and the names in each, in turn. OFFICIAL has to be on file by then, and a variant stands for its official name. A NAME is added if it's new, and brings its variants along if it has any.
- Another village's variant, an OFFICIAL that's blank or isn't on file, or a name for which `add` would report a legacy one refuses the whole `link`.
- A line given to `link` is refused if it has a line break between two of its names, so rows that end with CR alone never become one village. Quotation marks are letters, as they are for `add`.
- `unlink` leaves a variant on file. Any other name gives exit 1, and doesn't stop the rest. An official name that loses its last variant has no links.
- Whenever `remove` would take an argument for a legacy name on file, `rename`'s OLD means that name too.
- Apart from that, `unlink`, `villages` and `rename` take a name for which `add` would report a legacy one for that legacy name, which has no links, and not for its look-alike. Any other name goes by its visible letters.
- `rename` refuses to correct a legacy name. It's `unchanged` if NEW is its very spelling, once NEW has lost all of its invisible characters but the joiners.
- `rename` refuses a NEW that's on file as another name, even within one village. That includes a NEW for which `add` would report a legacy name.
- `rename` refuses a bad OLD or NEW first. Then an OLD that isn't on file gives exit 1, even if NEW is on file.
- `remove` takes a variant's link with it. An official name stays, with exit 1, unless the same batch removes all of its variants. It's reported as it's on file, each time that the batch has it. A name that's added again has no links.
- The pages that `find` and `check` count are those of the names, and never those of the links.
- Only `init` makes a register, so a mistyped folder is an error and not a new register.
- A `pages` file with no bytes, or a `journal` with no `pages`, is a damaged register. `init` never starts again over a damaged one, so move its files away first.
- A command only reports damage in the blocks that it reads. If it needs none of the damaged ones, it gives its usual answer.
- A comparison is one count of the edits between the query and a name or a representative.
- A representative that's removed or renamed keeps its old spelling in the file as a signpost, until its page is empty or splits. `tree` shows it, but `find` and `list` never do. Removal doesn't erase a name's bytes for certain.
- Empty pages are freed and used again. Thin pages aren't merged, and removing names never shrinks the file.
- If a change reaches the journal but can't be copied into the pages, as on a full disk, it counts as made, with a warning. After exit code 3 a change may or may not have been made, and it's safe to run it again, unless it removes a legacy name. Then look at `list` first, since a second run would take off the look-alike. If a rename had been made, a second run says `not on file` or `unchanged`.
