# Nearest Spelling Tree

Typists at an Indian district court meet many spellings of the same village name, and need to see the ones that are already on file. `spellings` is a command that does that for them. It keeps a *register* of names in a folder, and finds those that are the fewest *edits* from a name that you type. An edit adds, drops or replaces one letter. It also records which spellings are one village, and which of them is official.

## Getting started
Run these in the project's folder, to build the program and put it on your PATH:

    stet build -o tmp/spellings
    export PATH="$PWD/tmp:$PATH"

Then go to wherever you want to keep the register. This example starts one in a new folder called `villages`, adds four names, and asks for the two that are closest to "rampoor". Type what follows each `$`.

    $ spellings init villages
    $ spellings add villages Rampur Raampur Deogarh रामपुर
    added: Rampur
    added: Raampur
    added: Deogarh
    added: रामपुर
    $ spellings find villages rampoor -n 2
    2	Rampur
    3	Raampur
    4 comparisons, 1 page read, 4 names on file

So Rampur is 2 edits away, and Raampur is 3. The last line says how much work the search took.

Each example carries on from the one before. `remove` takes a name off file, and `check` makes sure that the register isn't damaged.

    $ spellings remove villages Raampur
    removed: Raampur
    $ spellings check villages
    sound: 3 names in 1 page, 1 level

## Linking spellings
A *village* is an *official* name and its *variants*, in any script. Give `link` the official name first, and then its variants. After that, `find` shows the official name beside each variant.

    $ spellings link villages Rampur Rampore रामपुर
    added: Rampore
    linked: Rampore -> Rampur
    linked: रामपुर -> Rampur
    $ spellings find villages rampor -n 1
    1	Rampore	Rampur
    4 comparisons, 1 page read, 4 names on file
    $ spellings villages villages
    Rampur	Rampore	रामपुर

If the first name is a variant, it stands for its own official name. Linking another village's official name brings its variants along. Another village's variant refuses the whole command, so unlink it first. `remove` takes a variant's link with it, but leaves an official name unless the same batch removes all of its variants.

To make a variant the official name, unlink it, and then link the old one to it:

    $ spellings unlink villages Rampore
    unlinked: Rampore
    $ spellings link villages Rampore Rampur
    linked: Rampur -> Rampore
    linked: रामपुर -> Rampore

## Correcting a spelling
`rename` changes how a name is spelled, even if it's only in capitals, or in the invisible *joiners* that can change how a word is drawn. A variant keeps its official name, and an official name keeps its variants.

    $ spellings rename villages rampore Rampoor
    renamed: Rampore -> Rampoor
    $ spellings villages villages
    Rampoor	Rampur	रामपुर

The old spelling isn't kept, so link it afterwards if you want it as a variant. A new spelling that's on file as another name is refused.

## All of the commands
| Command | What it does |
|-|-|
| `init FOLDER` | Starts an empty register. `--page-entries N` sets how many entries fill a page, from 3 to 256, and the default is 64 |
| `add FOLDER NAME...` | Puts names on file. `--from FILE` reads one from each line, and can be repeated. `-` is standard input |
| `remove FOLDER NAME...` | Takes names off file. It has `--from` too |
| `rename FOLDER OLD NEW` | Corrects one name's spelling, and keeps its place in its village |
| `link FOLDER OFFICIAL NAME...` | Makes names variants of an official name, and adds those that are new. With `--from FILE` instead, each line is OFFICIAL and its names, with tabs between |
| `unlink FOLDER NAME...` | Takes variants out of their villages, and leaves them on file. It has `--from` too |
| `find FOLDER NAME` | Shows the closest 5 names, or `-n N` of them, each after its number of edits, and a variant before its official name. Ties are in order of their letters |
| `list FOLDER` | Shows every name |
| `villages FOLDER [NAME]` | Shows each village on a line, with its official name first, or just the village of NAME |
| `tree FOLDER` | Shows each representative in brackets, with its radius, above what it represents |
| `check FOLDER` | Reads every page, and checks every recorded distance and every link |

A command exits with 1 if it printed `not on file`, `not a variant` or `has variants` for a name, with 2 for a bad request, and with 3 if the register is damaged or can't be read or written. If only its output can't be written, it exits with 101, and any change has been made.

## What counts as a name
A name has 100 letters at most. Characters that can't be seen, such as a zero-width space or a soft hyphen, aren't letters, so a name that's pasted with them is the same name. Of those, only the two joiners, U+200C and U+200D, are kept in its spelling. A tab or a line break between a name's letters refuses the whole command, so a spreadsheet's row is never taken for one name. Only `link --from` reads rows.

## Sharing a register
Several typists on one machine can use a folder at once, and wait for their turns. A command that has waited 10 s in all prints `spellings: waiting for another command to finish` on standard error, once. It goes on waiting, and then answers as usual. A command that's suspended, as by Ctrl-Z, can hold others up until it's resumed or ended, even if it was only waiting for its own turn. Turns may not be kept between machines that share a folder over a network.

## Backing up and restoring
**Only ever copy a register to a folder that doesn't exist yet.** Copying over a folder can lose names and links, even though `check` then says `sound`. If a change there was interrupted, it stays in a file called the *journal*, and is applied to the copy, so a killed `remove` takes its names off again. The commands below keep to this rule, since `mkdir` refuses a folder that exists, and then nothing is copied.

To back up `villages`, run this while nobody is changing it. Use a new name in place of `backup` each time, and don't rely on the copy unless it has printed `sound`.

    mkdir backup && cp -a villages/. backup && spellings check backup

To restore that backup, run both of these lines while no command is using the register or waiting for it. The first sets the old folder aside, inside a new one with a name like `set-aside.k3Xp9a`. If they're interrupted, run both again.

    mv villages "$(mktemp -d set-aside.XXXXXX)"
    mkdir villages && cp -a backup/. villages && spellings check villages

The register now has exactly the backup's names and links. Changes since the backup are only in the folder that was set aside.

## Older registers
You only need this section if an earlier build of the program made your register.

### Upgrading
An older register opens as it is, and its next change upgrades it. A command that changes no name, spelling or link leaves any register byte for byte as it was, unless it has an interrupted change to finish.

A register from before there were links opens with none. After its next change, even one that links nothing, earlier builds take it for damaged, so every typist needs this build.

A *ledger* is a list of checksums, which shows if one block of the file was replaced by an older version. A register from before there were ledgers gets one at its next change. Until then, each command first does the work of `check`, which misses an older block if the tree is still sound with it.

### Legacy names
Earlier builds took invisible characters for letters, and accepted names of any length. A name that they filed with an invisible letter, or with more than 100 letters, is a *legacy name*. It stays as it was filed. It may seem to be blank, or look just like an ordinary name, which is its *look-alike*.

Give a legacy name to `remove` exactly as `list` shows it, and it takes off that one and leaves its look-alike. `rename` refuses one that's given in that way, and leaves its look-alike alone too. So to correct a legacy name, remove it and add the right one.

### Cleaning out look-alike, blank and overlong names
You can't type what you can't see, so use the listing's own lines:

1. Save the lines that have an invisible character or are too long, **apart from linked names**. A linked name is never a legacy one, and removing it would lose its link. Nobody should link or rename names from now until the last step. This needs a UTF-8 locale and a recent GNU grep. You can also leave out the last grep, and delete the other lines in an editor.

       spellings villages villages | tr '\t' '\n' > linked.txt
       spellings list villages | grep -vxFf linked.txt | grep -P '\p{Default_Ignorable_Code_Point}|.{101}' > suspects.txt

2. Remove them, **just once**. When a legacy name has gone, the same line means its look-alike.

       spellings remove villages --from suspects.txt

3. Delete the overlong lines from suspects.txt, and add the rest again. A name that had no look-alike comes back clean, and blank lines are skipped. Don't leave this out, since step 1 also picks good names that have a joiner and no links.

       spellings add villages --from suspects.txt

## How it works
The register is an M-tree. Each page has a representative, and a radius, which is the greatest number of edits from that to a name beneath it. A new name goes under the closest representative, and a full page splits around two of its own entries. If a query is 7 edits from a representative whose radius is 2, no name beneath it is closer than 5, so a search that has enough closer names never reads that page.

The links are in a B+ tree of their own, where each is entered under both of its names. A search doesn't use it, and nor does a split.

The file `pages` holds both trees, in blocks with checksums. It ends with a ledger of those checksums, so that an older version of a block is noticed too. A change is saved whole in the file `journal` before it touches `pages`. After a crash, readers see the change through the journal, and the next change finishes copying it.

### Size and speed
With 650,000 made-up names, the register took 29 MB and 35 s to load. One `find` then took 0.1 s and compared 13% of the names, and one `add` or `remove` took 0.05 s. Asking for every name as a match took 0.7 s.

With 100,000 names, linking half of them to the others took 0.7 s, and the register grew from 4 MB to 12 MB. One `find`, `link`, `unlink` or `remove` then took 0.02 s at most, as it did with all of those variants in one village. Moving that whole village took 0.4 s. A `rename` took 0.01 s, or 0.15 s for that village's official name.

### Where the code is
| In src/ | What it does |
|-|-|
| main, options, input, commands, answers | options declares the command line, input reads arguments and lists, commands runs each command, answers words the result, and main prints it |
| names, meaning | names turns typed text into letters. meaning has the two rules for which name on file was meant, and says which commands use which |
| adding, removal, renaming, linking | Each makes one kind of change. linking plans its change first, in draft_links |
| tree, split, page, outline | They keep the tree of names, and outline shows it |
| search, shortlist, distance | They find the closest names |
| links, link_index, villages | They define the links, store them and read them back |
| vetted, audit | Commands open a register through vetted, which first audits one that has no ledger. audit is the work of `check` |
| pager, records, blocks | They store the pages. blocks/ has the journal, the ledger, and taking turns, with its notice about waiting |
| model, proofs/ | model says what the claims mean by sound, and proofs/ has the longer proofs |

A module's tests are beside it. The tests of whole commands are in src/main.tests and, by subject, in src/tests/. The scripts in test/ run the built program. To check a change, run `stet prove --thorough` and then `stet test --thorough --scripts`.

## What's proved
Stet's prover has checked these statements against the code, for every input, within the limits at the end of this section. A register is *sound* if every recorded distance is true, every radius is exact, no page or name is in the tree twice, and the count of names is right.

Searching:
- The number of edits between two lists of letters is the Levenshtein distance, and that obeys the triangle inequality.
- In a sound register, a search returns exactly the closest names, with the right edits and with ties in order of their letters. So no skipped branch could have helped. A listing has every name once, in order.
- A search counts the comparisons that it really made, and the pages of names that it really read.

Adding and removing:
- A new register is sound, and so is one that passes `check`. Every command keeps it sound.
- Adding names, with any splits, keeps every name that was on file. Each one that's asked for is either added or already on file, and nothing else is added.
- Removing names, even representatives, takes off just those. An official name stays if it still has a variant.
- Dividing a full page's entries in two loses and repeats none, and each half's representative is one of its own entries.
- Every name that's put on file, or that `find` searches for, has from 1 to 100 letters.
- If two texts differ only in invisible characters, `add` and `find` read the same letters from both, or refuse both.

Linking:
- Every variant is on file and has exactly one official name, which is on file and isn't a variant. That's true of a new register and of one that passes `check`, and every command keeps it true.
- Adding names, with any splits, changes no link. `remove` drops just the links of the variants that it removes.
- `link` and `unlink` take no name off file. After a `link`, names that were one village still are.
- Making or dropping a link doesn't change which names are closest, though a name that `link` adds can be a match like any other.

Renaming:
- A rename replaces OLD with NEW, both on file and in each of its links. No other name or link changes, so names that were one village still are.
- A rename never merges two names.
- Given two valid names, it's only refused if OLD means a legacy name, or NEW is another name on file. One that's refused, `unchanged` or `not on file` changes no name or link.

Legacy names, once they're recognized, which is only tested:
- `add` and `rename` never put a second copy of a legacy name's spelling on file.
- Neither `remove` nor `rename` takes the look-alike in place of a legacy name that's on file.
- `rename` never changes a legacy name.

Saving:
- A command saves at most once. That it does save, and that the save has all of its names and links, is only tested.
- `pages` is only written once a journal is saved with every block that the change wrote. It's only written with those blocks, each in its place, and the journal stays until all of them are on the disk. `init` needs no journal, since it saves a whole new file.
- A command takes its turn before it reads the register, and only readers share a turn. That the turn lasts until the command is done is only tested.

The proofs are about work that finishes, and don't say that it will. They don't cover getting names from arguments and lists, or what's printed, such as which names `remove` says that it removed. Those about names and links make three assumptions about the file: a page reads back as it was put, a new page gets an address that isn't in use, and the link index finds exactly the links that were made and haven't been dropped.

## What's only tested
These are tried on examples and generated inputs, and aren't proved:
- Those three assumptions, on generated changes with commits between them.
- Which names `link` adds, which links it makes or refuses, which `unlink` drops, and what `villages` and `find` show of them. Generated commands are compared with a plain register. That a legacy name is never linked is tested by examples, and `check` looks for one.
- That adding, removing, renaming and searching do finish, that `check` passes a sound register, that no page is overfull and that no block is lost. Generated changes are compared with a plain list, and audited after each step.
- That a kill, a power cut or a failing disk leaves all of a change or none, links included, and that typists who act at once take turns, even at `init`. Both are simulated at each file operation, and test/large.py tries real kills and real typists.
- That a change only waits for the searches that had begun, however many more come, and that a long wait is reported once.
- That a command that changes nothing writes nothing, and that a real change upgrades an older register.
- That the commands for backing up and restoring give back exactly the backup. test/restore.py reads them from this page, and runs them around changes that were stopped partway.
- That the examples with a `$` print what this page shows. test/examples.py runs them.
- That a search does skip most of a large register, and is quick however many matches are asked for.
- That every name can be removed as it's listed, on a register that an earlier build made, and that `rename` recognizes each legacy name there that `remove` does.
- The rest of turning typed text into letters, such as that spaces alone make none and that a tab between letters is refused, the layout of the files, and all that's printed.

## What's checked as it runs
Each block of either tree is checked against its checksum and the ledger when it's read, the ledger against the header, and a journal against the pages beside it. A command that meets damage exits with 3 and gives no answer. Only `check` reads every block. A change also exits with 3, and saves nothing, if `pages` was replaced while it was being worked out. Tests try blocks that were changed, moved or replaced by older versions, a file that was cut short or to nothing, and a journal from another time or another register.

These checks can't notice:
- A whole register that was replaced by an older copy of itself. A folder that has lost both of its files just has no register.
- A journal that was deleted before any of it had been copied.
- The wrong journal, if the header of `pages` is damaged too, since a power cut can leave it so.
- A restore that comes in the moment when a change is being saved.
