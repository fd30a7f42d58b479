// Which files may be replaced or removed, and which are spared.
import server/scenarios { CommandResult, read_file, run_command }
import ../main { with_tool }
import ../outline
import ./machine { all_files, clear_after_one, file_names, old_page, own_drawing, write_old_pages }
import ./outlines { doublet, galilee, lake, level_outline, one_row }

// Puts the file at a new page's name, and then at a leftover's.
fn expect_spared(contents: [u8]) {
  scenarios.write_file("new-1.svg", contents)
  expect clear_after_one("new").exit_code == 2
  expect scenarios.read_file_bytes("new-1.svg") == contents

  scenarios.write_file("old-2.svg", contents)
  run = clear_after_one("old")
  expect run.exit_code == 0 and run.stdout == "old-1.svg\n" and run.stderr.contains("old-2.svg")
  expect scenarios.read_file_bytes("old-2.svg") == contents
}

// At --out.

test "saves what it would print, over last week's handout" with scenarios {
  with_tool(() => {
    expect run_command("lake --lesson sower -o week.svg") == CommandResult {}
    expect run_command("lake -o week.svg") == CommandResult {}
    expect read_file("week.svg") == run_command("lake").stdout

    expect run_command("lake --lesson strom -o week.svg").exit_code == 1
    expect read_file("week.svg") == run_command("lake").stdout
    expect run_command("lake -o nowhere/week.svg").exit_code == 3
  })
}

test "saves over an empty file" with scenarios {
  with_tool(() => {
    scenarios.write_file("empty", "")
    expect run_command("lake -o empty") == CommandResult {}
    expect read_file("empty") == run_command("lake").stdout
  })
}

test "no outline starts as a handout does" (rest: Text) {
  expect outline.parse("<svg {rest}\n{lake}") fails outline.Mistake { line: 1, .. }
}

test "never saves over the outline" with scenarios {
  arguments = each("lake -o lake", "lake -o ./lake", "- -o lake")
  with_tool(() => {
    expect run_command(arguments, input: lake) == CommandResult {
      exit_code: 2,
      stderr: "ribbons: --out names a file that isn't a handout, so choose another\n",
    }

    expect read_file("lake") == lake
  })
}

test "never saves over an outline that was changed on its way through a pipe" with scenarios {
  with_tool(() => {
    expect run_command("- -o lake", input: "lesson: storm\n{lake}").exit_code == 2
    expect read_file("lake") == lake
  })
}

// The file may be another week's outline, a part of one, or one in an encoding that's refused.
test "never saves over anything that a teacher typed" (more: List<u8>) with scenarios {
  typed = concat([each(lake, "title: Lent\n", "# <svg >\n", "\u{feff}", "\n", "1"), more])
  arguments = each("lake -o typed", "- -o typed")
  with_tool(() => {
    scenarios.write_file("typed", typed)
    expect run_command(arguments, input: lake).exit_code == 2
    expect scenarios.read_file_bytes("typed") == typed
  })
}

// At a new page's name.

test "a page is never saved over the outline, but may be named after it" with scenarios {
  with_tool(() => {
    scenarios.write_file("talk-1.svg", lake)
    expect run_command("talk-1.svg --paper a4 -o talk") == CommandResult {
      exit_code: 2,
      stderr: "ribbons: talk-1.svg isn't a page, so choose another --out\n",
    }

    expect run_command("lake --paper a4 -o lake").stdout == "lake-1.svg\n"
    expect read_file("talk-1.svg") == lake and read_file("lake") == lake
    expect run_command("lake --paper a4 -o nowhere/talk").exit_code == 3
  })
}

test "if a later page would be refused, none is saved" with scenarios {
  with_tool(() => {
    scenarios.write_file("talk-2.svg", level_outline)
    run = run_command("talk-2.svg --paper letter --rows 1 -o talk.svg")
    expect run.exit_code == 2 and run.stdout == ""
    expect read_file("talk-2.svg") == level_outline and read_file("talk-1.svg") is none
    expect run_command("talk-1.svg").exit_code == 2
  })
}

test "pages never replace a teacher's notes, and the error lists them" with scenarios {
  with_tool(() => {
    scenarios.write_file("talk-1.svg", "My notes\n")
    scenarios.write_file("talk-3.svg", "More notes\n")
    at_first = all_files()
    expect run_command("- --paper a4 --rows 1 -o talk.svg", input: level_outline) == CommandResult {
      exit_code: 2,
      stderr: "ribbons: talk-1.svg, talk-3.svg aren't pages, so choose another --out\n",
    }

    expect all_files() == at_first
  })
}

test "pages never replace a whole handout or a drawing, and each one is named" with scenarios {
  with_tool(() => {
    write_old_pages("week-1.svg week-4.svg")
    expect run_command("lake -o week-2.svg").exit_code == 0
    scenarios.write_file("week-3.svg", own_drawing)
    at_first = all_files()
    run = run_command("- --paper a4 --rows 1 --clear-old -o week.svg", input: doublet)
    expect run.exit_code == 2 and run.stdout == "" and all_files() == at_first
    expect [1, 2, 3, 4].filter(number => run.stderr.contains("week-{number}.svg")) == [2, 3]
  })
}

// At a leftover's name.

test "--clear-old never removes an outline, and counts on past it" with scenarios {
  source = each("talk-3.svg", "-", "lake")
  with_tool(() => {
    scenarios.write_file("talk-2.svg", "")
    scenarios.write_file("talk-3.svg", one_row)
    write_old_pages("talk-4.svg")
    expect run_command("{source} --paper a4 --clear-old -o talk", input: one_row) == CommandResult {
      stdout: "talk-1.svg\nremoved talk-2.svg\nremoved talk-4.svg\n",
      stderr: "ribbons: warning: talk-3.svg isn't a page, so it wasn't removed\n",
    }

    expect file_names() == "lake talk-1.svg talk-3.svg" and read_file("talk-3.svg") == one_row
  })
}

test "--clear-old keeps a whole handout, a drawing and an edited page" with scenarios {
  with_tool(() => {
    write_old_pages("talk-1.svg talk-2.svg talk-7.svg")
    expect run_command("lake -o talk-3.svg").exit_code == 0
    scenarios.write_file("talk-4.svg", own_drawing)
    scenarios.write_file("talk-5.svg", "<?xml version=\"1.0\"?>\n{old_page}")
    scenarios.write_file("talk-6.svg", "")
    kept = ["talk-3.svg", "talk-4.svg", "talk-5.svg"]
    at_first = kept.map(name => read_file(name))

    run = clear_after_one()
    expect run.exit_code == 0
    expect run.stdout == "talk-1.svg\nremoved talk-2.svg\nremoved talk-6.svg\nremoved talk-7.svg\n"
    expect run.stderr
      == kept.map(name => "ribbons: warning: {name} isn't a page, so it wasn't removed\n").join("")
    expect kept.map(name => read_file(name)) == at_first
    expect file_names() == "lake talk-1.svg {kept.join(" ")}"
  })
}

// At either, a page is told by its start.

test "a page of any paper and shape is replaced, or cleared away" with scenarios {
  sheet = each("a4", "a4 --landscape", "letter", "letter --landscape")
  wide = "W".repeat(20_000)
  input = each(doublet, galilee, "title: {wide}\n{doublet}", "[A]\n1 | {wide}\n2 | Two")
  with_tool(() => {
    expect run_command("- --paper {sheet} --rows 1 -o talk", input: input).exit_code == 0
    run = clear_after_one()
    expect run.exit_code == 0 and run.stderr == "" and file_names() == "lake talk-1.svg"
  })
}

test "pages spare any file that only starts a little like one" (rest: List<u8>) with scenarios {
  start = each("<", "<svg ", own_drawing, old_page.cut_text("viewBox").0, "\u{feff}{old_page}")
  with_tool(() => expect_spared(concat([start, rest])))
}

test "pages spare a file that differs anywhere in a page's first tag" with scenarios {
  with_tool(() => {
    for at in 1..old_page.cut('>').0.size {
      expect_spared(old_page[..at])
      expect_spared("{old_page[..at]}9{old_page[at..]}")
    }
  })
}
