# Reviews

## January 2027, at 4d19c47, after `rename`
**No bug found.** README.md promised more about legacy names than the program does, which is the first question below.

### What was tried, on the built program
- About 16,000 random adds, removes, links, unlinks and renames, compared with a separate model by `list`, `villages`, `find` and `check`. They had pages of 3 to 8 entries, many ties, capitals, ß, İ, joiners, other invisible characters, and names of 100 and 101 letters. Half of the registers began with legacy names that an earlier build had filed.
- 65,000 names, made from 34,500 different Unicode characters, were linked into one village, listed, added again and removed as listed. Its official name was renamed too.
- A kill, a full disk and a disk error at each read, write, sync and lock of a rename, and then a kill during recovery. It was always whole or not made, and always made after exit 0.
- `pages` cut short or changed at each block, and restored during a rename. 24 typists renaming and linking at once.
- A folder reached through a link, which works, and a `pages` that links outside its folder, which gives exit 3. Names that look like options, the program piped into itself, and README.md's cleaning-out steps after a rename.
- With 100,000 names, a rename took 0.01 to 0.04 s. It took about 0.1 s if every name had three words, and 0.2 s with `--page-entries 3`. Loading random names of the full 100 letters is slow: 10,000 took 33 s, and 100,000 were stopped after 6 minutes, with nothing added. No real list is like that.

### For the owner to decide
NOTES.md allows each of these, but they could hurt a typist. The first three start from a copy of src/golden/legacy-names.pages as `r/pages`. It has `Rampur` and `Puri`, and the legacy names `Rampur<U+200B>`, `<U+FEFF>Puri`, `Deo<U+00AD>garh` and `Kot<U+200C>la`.

1. **Should `rename` refuse every legacy name that's pasted from `list`?** Today it can rename the look-alike instead. After `link r Rampur Rampore`, `rename r 'Rampur<U+200B>' 'Rampur Kalan'` prints `renamed: Rampur -> Rampur Kalan`, which looks like what was asked for. But the legacy name stays, and `find` now offers Rampur Kalan as Rampore's official name. Likewise `rename r '<U+FEFF>Puri' Puri` says `unchanged`, and `rename r 'Deo<U+00AD>garh' Deogarh` says `not on file`. Of the four, only `Kot<U+200C>la` is refused. This follows the ticket, which has OLD read as `add` reads it.
2. **Should removing a legacy name twice reach its look-alike?** After `link r Kotla Rampur`, a second `remove r 'Rampur<U+200B>'` takes off the clean Rampur and its link. Both runs seem to print `removed: Rampur`.
3. **Should a list's byte-order mark choose a legacy name?** `remove --from` with a Notepad list that has just Puri seems to print `removed: Puri`, but the clean Puri stays.
4. **Should `add` and `rename` refuse a tab inside a name?** A spreadsheet's row given to `add`, or a variant and its official name copied from `find` as NEW, is filed as one name, such as `Rampore Rampur`. A spreadsheet's quotation marks are filed too, even by `link`, as in `"Rampur, Kalan"`.

The owner has already accepted the limits under "These checks can't notice". They apply to `rename` too: one that had been reported was lost without warning when its uncopied journal was deleted, and when `pages` was restored just as it was being saved.
