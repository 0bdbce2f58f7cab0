// The command line. The comments on its types and fields are the text of `--help`.
import cli
import ./pager
import ./shortlist

// Keeps a register of names in a folder, and finds the spellings that are closest to a name.
pub data Options { command: Command }

pub type Command =
  | init(folder: cli.File, Init)              // start an empty register
  | add(folder: cli.File, Batch)              // put names on file
  | remove(folder: cli.File, Batch)           // take names off file
  | rename(folder: cli.File, Correction)      // correct a name's spelling
  | link(folder: cli.File, Rows)              // make names variants of an official name
  | unlink(folder: cli.File, Batch)           // take variants out of their villages
  | find(folder: cli.File, name: Text, Find)  // show the closest names, with their edits
  | list(folder: cli.File)                    // show every name
  | villages(folder: cli.File, name: Text?)   // show each official name with its variants
  | tree(folder: cli.File)                    // show the pages and their representatives
  | check(folder: cli.File)                   // read every page, and check distances and links

pub data Init {
  page_entries: pager.Capacity = 64,  // how many entries fill a page
}

pub data Batch {
  names: List<Text>,
  from: List<cli.FileOrDash>,  // a file with a name on each line
}
  where names.size > 0 or from.size > 0, "give a name, or --from FILE",
    from.count(file => file.path() is none) <= 1, "standard input can only be read once"

pub data Correction {
  name: Text,       // a name that's on file
  corrected: Text,  // how to spell it from now on
}

pub data Rows {
  official: Text?,
  names: List<Text>,
  from: List<cli.FileOrDash>,  // a file with OFFICIAL and names on each line, with tabs between
}
  where if from.is_empty() { names.size > 0 } else { official is none },
    "give either OFFICIAL and a name, or --from FILE",
    from.count(file => file.path() is none) <= 1, "standard input can only be read once"

pub data Find {
  count: shortlist.Count = 5,  // how many names to show
}

pub Options is cli.Cli { command as "COMMAND" }
pub Init is cli.Cli { page_entries as "--page-entries N" }
pub Batch is cli.Cli { names as "NAME", from as "--from FILE" }
pub Correction is cli.Cli { name as "OLD", corrected as "NEW" }

pub Rows is cli.Cli {
  official as "OFFICIAL", names as "NAME", from as "--from FILE"
}

pub Find is cli.Cli { count as "-n --count N" }
