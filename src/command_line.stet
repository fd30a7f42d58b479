// The command's options. Their comments are the text of --help.
import cli
import ./breaks { RowCount }
import ./paper { Paper }

// Draws several tellings of a story side by side, with ribbons between their parallel episodes.
pub data Options {
  file: cli.FileOrDash,  // the books and their episodes, or - for standard input
  out: cli.File?,        // save the SVG here, in place of printing it
  // highlight this tag, or book and reference, in place of the outline's lesson
  lesson: List<Text>,
  keep_order: Bool,  // put the columns in the order that the books were typed
  paper: Paper?,     // make pages of this size, and save them as FILE-1.svg, FILE-2.svg and so on
  landscape: Bool,   // turn the pages on their side
  rows: RowCount?,   // put at most N rows of cards on a page
  clear_old: Bool,   // once the pages are saved, remove those left from a longer handout
}
  where paper is none or out is not none, "--paper needs --out, to name the pages",
    paper is not none or not landscape, "--landscape needs --paper",
    paper is not none or rows is none, "--rows needs --paper",
    paper is not none or not clear_old, "--clear-old needs --paper"

pub Options is cli.Cli {
  file as "OUTLINE",
  out as "-o --out FILE",
  lesson as "--lesson NAME",
  paper as "--paper",
  rows as "--rows N"
}
