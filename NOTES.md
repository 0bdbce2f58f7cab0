# Notes

## Open questions
SPEC.md leaves these open. Each has the answer that the program gives today.
- **What is a letter?** One Unicode character, once the name is in its composed form. So a Devanagari vowel sign, a virama, a joiner and a space are each a letter. Names in different scripts aren't transliterated, so Rampur is far from रामपुर.
- **Are RAMPUR and Rampur two spellings?** No. Capitals cost no edits, and the register keeps whichever was added first.
- **Is swapping two neighbouring letters one edit?** No, it's two. An edit adds, drops or replaces one letter.
- **Should characters that can't be seen count?** They do, since joiners matter in Indian scripts. So a pasted zero-width space or direction mark makes a second name that looks just like the first, one edit away. They could be dropped or refused.
- **Should a name have a greatest length?** It has none. A wrong file given to `--from` is added like any other, and holds everyone up: 66 lines of 1,000 letters take 8 s, and of 10,000 letters, over 8 minutes.
- **Will typists on several machines share one folder?** The program takes it that they won't. Its lock is on the folder, and over NFS or SMB that may only keep out typists on the same machine.

## Rules that must always hold
1. The matches that I get are the ones I'd get by comparing my name with every name on file.
2. Names that are equally close always come in the same order, however they were added.
3. A search skips a branch only when its recorded distances show that nothing in it could be a match.
4. Each representative's recorded distance is the greatest number of edits from it to a name beneath it.
5. Adding or removing a name, even a representative, never hides or repeats another name.
6. A change that was reported is kept. One that's killed, even in a split, happens whole or not at all.
7. A damaged file is reported, and never answered from as if it were whole.

## Other rules
- Spaces around a name are dropped, and a run of them inside it becomes one. A tab counts as a space.
- Letters are ordered by their Unicode numbers, with capitals ignored. `list` uses the same order as ties do.
- A name that's blank, isn't UTF-8, or has a line break or another control character in it refuses its whole batch.
- Lines in a `--from` file end with LF or CR LF. Blank ones are skipped, and a byte-order mark at the start of any line is dropped.
- All the names of one `add` or `remove` are one change. Adding a name that's on file isn't an error, and a name that isn't on file doesn't stop the others from being removed.
- Only `init` makes a register, so a mistyped folder is an error and not a new register.
- A `pages` file with no bytes, or a `journal` with no `pages`, is a damaged register. `init` never starts again over a damaged one, so move its files away first.
- A command only reports damage in the blocks that it reads. If it needs none of the damaged ones, it gives its usual answer.
- A comparison is one count of the edits between the query and a name or a representative.
- A removed name that was a representative stays in the file as a signpost, until its page is empty or splits. `tree` shows it, but `find` and `list` never do. Removal doesn't erase a name's bytes for certain.
- Empty pages are freed and used again. Thin pages aren't merged, and removing names never shrinks the file.
- If a change reaches the journal but can't be copied into the pages, as on a full disk, it counts as made, with a warning. After exit code 3 a change may or may not have been made, and it's safe to run it again.
