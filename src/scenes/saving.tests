// Where pages are saved, and what's left if saving fails.
import server/scenarios { CommandResult, check_all_or_nothing, read_file, run_command }
import ../main { with_tool }
import ./machine { doublet_pages, file_names, old_page, write_old_pages }
import ./outlines { doublet, level_outline }

// Saves the doublet's three pages as full-1.svg and so on, with room for only the first.
fn fill_the_disk(more_options: Str = "") {
  first = doublet_pages()[0]
  scenarios.main_host().edit_disk(disk => { disk.free_bytes = first.size * 3 / 2 })
  options = "--paper a4 --landscape --rows 1 --lesson yeast {more_options}"
  run = run_command("- {options} -o full", input: doublet)
  expect run.exit_code == 3 and run.stdout == "full-1.svg\n"
  expect read_file("full-1.svg") == first and read_file("full-2.svg") is none
}

test "saves pages beside --out, and prints their names" with scenarios {
  (out, name) = each(
    ("talk.svg", "talk-1.svg"),
    ("talk", "talk-1.svg"),
    ("talk.SVG", "talk-1.svg"),
    ("talk.v2", "talk.v2-1.svg"),
    ("talk.v2.svg", "talk.v2-1.svg"),
    ("./talk.svg", "./talk-1.svg"),
  )
  with_tool(() => {
    expect run_command("lake --paper a4 -o {out}") == CommandResult { stdout: "{name}\n" }
    expect read_file(out) is none
    expect run_command("lake --paper a4 -o {out} --lesson sower").stdout == "{name} (lesson)\n"
    expect read_file(name) is some(svg) and svg.contains("episode lesson")
  })
}

test "pages for a missing folder make no file or folder" with scenarios {
  with_tool(() => {
    run = run_command("- --paper a4 -o nowhere/talk.svg", input: level_outline)
    expect run.exit_code == 3 and run.stdout == "" and run.stderr.contains("couldn't write")
    expect file_names() == "lake"
    expect run_command("nowhere").stderr.contains("no such file or folder")
  })
}

test "whatever fails, a handout is saved whole or not at all" with scenarios {
  with_tool(() => check_all_or_nothing("lake -o week.svg"))
}

test "if the disk fills up, it names the pages that it saved" with scenarios {
  with_tool(() => fill_the_disk())
}

test "if the disk fills up before the last page, --clear-old removes nothing" with scenarios {
  with_tool(() => {
    write_old_pages("full-4.svg")
    fill_the_disk("--clear-old")
    expect read_file("full-4.svg") == old_page
  })
}
