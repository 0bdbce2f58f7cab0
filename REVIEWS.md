# Reviews
The owner has since decided all seven of the questions below. README.md and NOTES.md have the answers.

## January 2027, at 8acf0e3, a second look
**No bug found.** This review looked where the one below didn't, and that one's four questions still stand.

### What was tried, on the built program
- 122 registers made by five earlier builds, with pages of 3 to 256 entries. 106 still had the journal of an earlier build's killed `add`. Each then got 40 changes under kills, signals, a full disk, a file size limit and failed syncs, so that unfinished changes piled up in one journal. Compared with a fresh register that had no faults, each change was whole or not made, and always made if it was reported. Builds from before links then refused each register, and left it alone.
- 40,000 mixes of Latin and Indian letters, stacked accents, nuktas, Arabic marks and invisible characters, compared with a separate model by `list` and `find`. Adding them again in capitals, decomposed, or with joiners throughout made no second name. In two old registers with thousands of such legacy names, every name could be removed as listed, and README.md's cleaning-out steps lost no good name or link.
- 100,000 names that were sorted, reversed, numbered like `Chak No. 17`, or in five Indian scripts, and 20,000 that were all one edit apart. Loading took 10 s at most, and every other command about 1 s at most. Replacing half of 5,000 names 200 times, with links made and dropped, hardly grew the file after the first ten rounds.
- An `add` among 32 typists who never stopped searching, and a `find` among 8 who never stopped adding. Each took 0.2 s at most. Waits of two minutes for a turn and for input ended normally, and a stalled reader of `list` held nobody up.
- Lists from a terminal, a named pipe, a link and a non-blocking pipe. A list in UTF-16, one with a disk error halfway and one that was interrupted changed nothing. Closed and full outputs, odd folder names, options before FOLDER, and one register inside another.
- A line of a million accents, tabs or byte-order marks took about 1 s at most. A line of 50 million letters took `remove` 29 s, and `add` and `link` refused it in 1 s.

### For the owner to decide
README.md allows each of these, but they could hurt a typist.

1. **Should README.md warn against copying a backup over the folder?** It says to "replace the whole folder", which could be read that way. With Rampur, its variant Rampore and Agra in `r`, run `cp -r r backup`. Let `remove r Rampur Rampore` be killed, or meet a full disk, once its journal is saved. After `cp -r backup/. r`, that journal is still there and repeats the removal: `list` shows only Agra, and `check` says `sound`. Deleting `r` before the copy restores all three.
2. **Should a command that changes nothing shut out earlier builds?** On a register from before links (b1c0a1b), `rename r Agra Agra` prints `unchanged`, and `remove r Nowhere` prints `not on file`. After either, the earlier build says that the register is damaged. README.md only warns of that after a change.
3. **Should a waiting typist be told to end another's command?** After 10 s, the message is `waiting for the lock on r/: end the run that has it`, with advice about WASI. README.md's load of 650,000 names takes 35 s, and ending it would discard the batch. Also, an `add` that's suspended while it's only waiting for its turn holds up `find` until it's resumed.

One of the accepted limits was confirmed too. With the header of `pages` damaged and another register's journal beside it, `list` showed the other register's names, and `check` said `sound`.

## January 2027, at 4d19c47, after `rename`
**No bug found.** README.md promised more about legacy names than the program does, which is the first question below.

### What was tried, on the built program
- About 16,000 random adds, removes, links, unlinks and renames, compared with a separate model by `list`, `villages`, `find` and `check`. They had pages of 3 to 8 entries, many ties, capitals, ß, İ, joiners, other invisible characters, and names of 100 and 101 letters. Half of the registers began with legacy names that an earlier build had filed.
- 65,000 names, made from 34,500 different Unicode characters, were linked into one village, listed, added again and removed as listed. Its official name was renamed too.
- A kill, a full disk and a disk error at each read, write, sync and lock of a rename, and then a kill during recovery. It was always whole or not made, and always made after exit 0.
- `pages` cut short or changed at each block, and restored during a rename. 24 typists renaming and linking at once.
- A folder reached through a link, which works, and a `pages` that links outside its folder, which gives exit 3. Names that look like options, the program piped into itself, and README.md's cleaning-out steps after a rename.
- With 100,000 names, a rename took 0.01 to 0.04 s. It took about 0.1 s if every name had three words, and 0.2 s with `--page-entries 3`. Loading random names of the full 100 letters is slow: 10,000 took 33 s, and 100,000 were stopped after 6 minutes, with nothing added. No real list is like that.

### For the owner to decide
NOTES.md allows each of these, but they could hurt a typist. The first three start from a copy of src/golden/legacy-names.pages as `r/pages`. It has `Rampur` and `Puri`, and the legacy names `Rampur<U+200B>`, `<U+FEFF>Puri`, `Deo<U+00AD>garh` and `Kot<U+200C>la`.

1. **Should `rename` refuse every legacy name that's pasted from `list`?** Today it can rename the look-alike instead. After `link r Rampur Rampore`, `rename r 'Rampur<U+200B>' 'Rampur Kalan'` prints `renamed: Rampur -> Rampur Kalan`, which looks like what was asked for. But the legacy name stays, and `find` now offers Rampur Kalan as Rampore's official name. Likewise `rename r '<U+FEFF>Puri' Puri` says `unchanged`, and `rename r 'Deo<U+00AD>garh' Deogarh` says `not on file`. Of the four, only `Kot<U+200C>la` is refused. This follows the ticket, which has OLD read as `add` reads it.
2. **Should removing a legacy name twice reach its look-alike?** After `link r Kotla Rampur`, a second `remove r 'Rampur<U+200B>'` takes off the clean Rampur and its link. Both runs seem to print `removed: Rampur`.
3. **Should a list's byte-order mark choose a legacy name?** `remove --from` with a Notepad list that has just Puri seems to print `removed: Puri`, but the clean Puri stays.
4. **Should `add` and `rename` refuse a tab inside a name?** A spreadsheet's row given to `add`, or a variant and its official name copied from `find` as NEW, is filed as one name, such as `Rampore Rampur`. A spreadsheet's quotation marks are filed too, even by `link`, as in `"Rampur, Kalan"`.

The owner has already accepted the limits under "These checks can't notice". They apply to `rename` too: one that had been reported was lost without warning when its uncopied journal was deleted, and when `pages` was restored just as it was being saved.
