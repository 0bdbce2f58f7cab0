# Notes
A *village* is an *official* name and its *variants*. A *legacy name* is one that an earlier build filed with invisible characters among its letters, or with more than 100 letters. Its *look-alike* is the name that has just its visible letters.

## Rules that must always hold
1. The matches that I get are the ones I'd get by comparing my name with every name on file. Those that are equally close always come in the same order, however they were added. Links never change the matches, their edits or their order.
2. Each representative's recorded distance is the greatest number of edits from it to a name beneath it. A search skips a branch only when its recorded distances show that nothing in it could be a match.
3. Adding, removing or renaming a name, even a representative, never hides or repeats another name. No split, and no removal of a representative, loses or alters another name's link.
4. A change that was reported is kept. All of a command's names, spellings and links are saved together or not at all, even if it's killed in a split.
5. A damaged file is reported, and never answered from as if it were whole.
6. Restoring a backup as README.md shows gives exactly its names and links, whatever was killed since.
7. Putting invisible characters anywhere in a name never changes which names are closest to it, or their edits, and never makes a second name.
8. No command puts a blank name on file, one of more than 100 letters, or a second copy of a spelling. No two cells of a tab-separated row ever become one name.
9. Every name that's on file can be removed, though an official name only with or after all of its variants.
10. Every variant is on file and has exactly one official name, which is on file and isn't a variant.
11. A rename changes one name's spelling and nothing else. Names that were one village still are.
12. A legacy name keeps its spelling and its letters until it's removed, and its register still passes `check`. It's never linked, and giving it to `rename` as it's listed never changes another name.

## Other rules
### Letters and edits
- A letter is one character of the composed name, apart from the invisible ones. So a Devanagari vowel sign, a virama and a space between words are each a letter. Names aren't transliterated, so Rampur is far from रामपुर.
- A character is invisible if Unicode calls it default ignorable. All but the joiners U+200C and U+200D are dropped from a spelling, before its spaces are tidied and it's composed.
- Spaces around a name are dropped, and a run of them inside it becomes one. A tab before its first letter or after its last counts as a space. Quotation marks are letters, even in a row given to `link`.
- Capitals cost no edits. Of spellings that differ only in capitals or joiners, the register keeps the first. ß is the same as ss, so it's two letters, both for edits and for the limit.
- Swapping two neighbouring letters is two edits.
- Letters are ordered by their Unicode numbers, with capitals ignored. `list` uses the same order as ties do.

### Arguments and lists
- A name with only spaces and invisible characters is blank.
- A name that's blank, too long, isn't UTF-8, or has a tab, a line break or another control character in it refuses its whole batch, before the register is opened. But `remove` takes any length, and a blank name that has an invisible character.
- Lines in a `--from` file end with LF or CR LF. Blank ones are skipped, unless `remove` finds that very line on file.
- Adding a name that's on file isn't an error. A name that `remove` or `unlink` passes over doesn't stop the rest of its batch.

### Which name is meant
A typed name means the one on file that has its visible letters, unless one of two rules takes it for a legacy name.
- **`add`'s rule** is also that of `link`, `unlink`, `villages` and `rename`'s NEW. A name means a legacy one if it has that very spelling once it has lost all of its invisible characters but the joiners. Otherwise a legacy name doesn't stop its look-alike from being added. With only a legacy Rampur and zero-width space on file, adding Rampur, with that space or without, adds a clean Rampur.
- **`remove`'s rule** is that a name means a legacy one only if it's typed with the same capitals and invisible characters. A legacy name that's in a batch twice is `not on file` the second time. Once it has gone, a later command takes the same text for its look-alike, so a second `remove` takes off that one and its link.
- `rename`'s OLD means a legacy name if `remove`'s rule says so, and otherwise goes by `add`'s.
- A byte-order mark at the start of a line given to `remove` is the name's, if a legacy name is listed just so, and otherwise the file's. So a Notepad list that begins with Puri takes off a legacy Puri that has the mark, and leaves the clean one.

### Links
- `link` refuses names together with `--from`, and OFFICIAL alone as an argument. It refuses a line that has a line break between two of its names, so rows that end with CR alone never become one village.
- `link` takes its lines, and the names in each, in turn. An OFFICIAL that's blank or isn't on file by then refuses the whole command, and so does any name that means a legacy one.
- An official name that loses its last variant has no links, and nor has a name that's removed and added again.
- An official name that `remove` leaves is reported as it's on file, each time that the batch has it.

### Renaming
- `rename` refuses a bad OLD or NEW first. Then an OLD that isn't on file gives exit 1, even if NEW is on file.
- A NEW that means another name on file is refused even if that's in OLD's own village, or is a legacy name.
- An OLD that means a legacy name is `unchanged`, and not refused, if NEW is its very spelling once NEW has lost all of its invisible characters but the joiners.

### Pages and counts
- A comparison is one count of the edits between the query and a name or a representative. The pages that `find` and `check` count are those of the names, and never those of the links.
- A representative that's removed or renamed keeps its old spelling in the file as a signpost, until its page is empty or splits. `tree` shows it, but `find` and `list` never do. Removal doesn't erase a name's bytes for certain.
- Empty pages are freed and used again. Thin pages aren't merged, and removing names never shrinks the file.

### Damage and failures
- Only `init` makes a register, so a mistyped folder is an error and not a new register.
- A `pages` file with no bytes, or a `journal` with no `pages`, is a damaged register. `init` never starts again over a damaged one, so move its files away first.
- A command only reports damage in the blocks that it reads. If it needs none of the damaged ones, it gives its usual answer.
- If a change reaches the journal but can't be copied into the pages, as on a full disk, it counts as made, with a warning.
- After exit code 3 a change may or may not have been made, and it's safe to run it again, unless it removes a legacy name. Then look at `list` first, since a second run would take off the look-alike. If a rename had been made, a second run says `not on file` or `unchanged`.
