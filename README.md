# Nearest Spelling Tree

`spellings` keeps a register of village names in a folder, and finds the ones on file that are the fewest letter edits from a name that you type.

Build it with `stet build -o tmp/spellings`, and put tmp/spellings on your PATH.

    $ spellings init villages
    $ spellings add villages Rampur Raampur Deogarh रामपुर
    added: Rampur
    added: Raampur
    added: Deogarh
    added: रामपुर
    $ spellings find villages rampoor -n 2
    2	Rampur
    3	Raampur
    4 comparisons, 1 page read, 4 names on file
    $ spellings remove villages Raampur
    removed: Raampur
    $ spellings check villages
    sound: 3 names in 1 page, 1 level

| Command | What it does |
|-|-|
| `init FOLDER` | Starts an empty register. `--page-entries N` sets how many entries fill a page, from 3 to 256, and the default is 64 |
| `add FOLDER NAME...` | Puts names on file. `--from FILE` reads one from each line, and `-` is standard input |
| `remove FOLDER NAME...` | Takes names off file. It has `--from` too |
| `find FOLDER NAME` | Shows the closest 5 names, or `-n N` of them, each after its number of edits. Ties are in order of their letters |
| `list FOLDER` | Shows every name |
| `tree FOLDER` | Shows each representative in brackets, with its radius, above what it represents |
| `check FOLDER` | Reads every page, and checks every recorded distance |

It exits with 1 if a name to remove wasn't on file, with 2 for a bad request, and with 3 if the register is damaged or can't be read or written. Several typists can use one folder at once, and wait for their turns. To back a register up, copy the whole folder while nobody is changing it.

## How it works
The register is an M-tree. Each page has a representative, and a radius, which is the greatest number of edits from that to a name beneath it. A new name goes under the closest representative, and a full page splits around two of its own entries. If a query is 7 edits from a representative whose radius is 2, no name beneath it is closer than 5, so a search that has enough closer names never reads that page.

The file `pages` holds the tree, in blocks with checksums. A change is saved whole in the file `journal` before it touches `pages`. After a crash, readers see the change through the journal, and the next `add` or `remove` finishes copying it.

In src/, blocks, records and pager store the pages, tree and split change them, and search and shortlist answer a query.

With 650,000 made-up names, the register took 28 MB and 35 s to load. One `find` then took 0.1 s and compared 13% of the names, and one `add` or `remove` took 0.05 s. Asking for 100,000 matches took 10 s.

## What's proved
- The number of edits that's worked out between two lists of letters is the Levenshtein distance, and that obeys the triangle inequality.
- If the distances in the pages are true, a search that finishes returns exactly the closest names, with the right edits and with ties in order of their letters. So no skipped branch could have helped.
- Dividing a full page's entries in two loses and repeats none, and each half's representative is one of its own entries.
- A commit writes to `pages` only after the journal is saved, and removes the journal only after those writes are synced.

## What's only tested
- That adding and removing names, with their splits, keeps every other name and keeps the distances in the pages true and each radius exact. Generated changes are compared with a plain list, and audited after each step by the code behind `check`.
- That a kill, a power cut or a failing disk leaves all of a change or none, and that typists who act at once take turns. Both are simulated at each file operation, and test/large.py tries real kills and real typists.
- That a search does skip most of a large register, and counts its comparisons correctly.
- Turning typed text into letters, the layout of the files, and all that's printed.

A block's checksum is checked whenever it's read from the disk. That can't notice a block which was replaced by an older version of itself, so run `check` after a repair or a restore.
