// Helpers that run commands on the simulated machine, and set up or look at its files.
import server/scenarios { CommandResult, read_file, run_command }
import ./outlines { doublet, one_row }

// This starts as the pages that teachers have already saved do.
pub const old_page = """
  <svg xmlns="http://www.w3.org/2000/svg" width="210mm" height="297mm" viewBox="0 0 633 895" font-family="Arial, Helvetica, 'Liberation Sans', sans-serif" fill="#22282f">
  <title>Last week</title>
  </svg>

  """

pub const own_drawing = """
  <svg xmlns="http://www.w3.org/2000/svg" width="210mm" height="297mm" viewBox="0 0 210 297">
  <title>Map of Galilee</title>
  </svg>

  """

pub fn write_old_pages(names: Str) {
  for name in names.words() { scenarios.write_file(name, old_page) }
}

pub fn all_files() -> Map<Text, List<u8>> {
  scenarios.main_host().edit_disk(disk => copy disk.files)
}

pub fn file_names() -> Text { all_files().keys().sorted().join(" ") }

// Runs a command whose --out is `out`, checks what it prints, and returns the pages.
pub fn pages_of(options: Str, outline: Str, printed: Str) -> List<Text> {
  run = run_command("- -o out {options}", input: outline)
  expect run.exit_code == 0 and run.stdout == printed
  count = printed.count("\n")
  expect read_file("out-{count + 1}.svg") is none
  List.filled_by(count, at => read_file("out-{at + 1}.svg") else panic("every page is saved"))
}

pub fn doublet_pages() -> List<Text> {
  printed = "out-1.svg\nout-2.svg\nout-3.svg (lesson)\n"
  pages_of("--paper a4 --landscape --rows 1 --lesson yeast", doublet, printed)
}

// Saves one page, so the leftovers start at 2.
pub fn clear_after_one(out: Str = "talk.svg") -> CommandResult {
  run_command("- --paper a4 --clear-old -o {out}", input: one_row)
}
