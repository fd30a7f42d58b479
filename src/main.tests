// These tests run the real main on a simulated machine.
import server/scenarios { CommandResult, check_all_or_nothing, read_file, run_command }
import ./scenes/machine {
  all_files, clear_after_one, doublet_pages, file_names, old_page, own_drawing, write_old_pages,
}
import ./scenes/outlines { doublet, galilee, lake, level_outline, one_row }

pub fn with_tool(scene: fn()) {
  scenarios.run(main, autostart: false, files: [("lake", lake)], scene)
}

test "reads a file or standard input" with scenarios {
  with_tool(() => {
    run = run_command("lake")
    expect run.exit_code == 0 and run.stderr == ""
    expect run.stdout.starts_with("<svg ") and run.stdout.ends_with("</svg>\n")
    expect run.stdout.contains(">By the lake</text>") and run.stdout.contains(">4:26-29</text>")
    expect run_command("-", input: lake) == run_command("lake")
  })
}

test "warns of a tag that joins nothing, and still draws" with scenarios {
  with_tool(() => {
    run = run_command("-", input: "[A]\n1 | | x\n2 | | strom\n3 | | strom\n[B]\n1 | | X")
    expect run.stderr == "ribbons: warning: only A has the tag \"strom\", so it joins nothing\n"
    expect run.exit_code == 0 and run.stdout.count("episode unique") == 2
  })
}

test "a misspelled tag leaves two dashed cards and no ribbon" with scenarios {
  typo =
    "[Mark]\n4:35-41 | Calming the storm | storm\n[Luke]\n8:22-25 | Calming the storm | strom\n"
  with_tool(() => {
    scenarios.write_file("typo.txt", typo)
    run = run_command("typo.txt -o out.svg")
    expect run.exit_code == 0 and run.stdout == "" and run.stderr.contains("strom")
    svg = read_file("out.svg") else panic("it's saved")
    expect svg.count("episode unique") == 2 and not svg.contains("class=\"ribbon\"")
  })
}

test "an outline from Windows finds its lesson, whatever the case and spaces" with scenarios {
  input = "\u{feff}Lesson: the  storm\r\n# From Windows\r\n"
    + "[Mark]\r\n4:35-41 | Calming the storm | The Storm\r\n"
    + "[Luke]\r\n8:22-25 | Calming the storm | the   STORM\r\n"
  with_tool(() => {
    expect run_command("- --paper letter -o talk.SVG", input: input)
      == CommandResult { stdout: "talk-1.svg (lesson)\n" }
    svg = read_file("talk-1.svg") else panic("it's saved")
    expect svg.count("episode lesson") == 2 and svg.count("class=\"ribbon\"") == 1
    expect file_names() == "lake talk-1.svg"
  })
}

test "says what's wrong, and prints nothing else" with scenarios {
  with_tool(() => {
    expect run_command("-", input: "[Mark]\n")
      == CommandResult { exit_code: 1, stderr: "ribbons: line 1: this book has no episodes\n" }
    expect run_command("x")
      == CommandResult { exit_code: 2, stderr: "ribbons: \"x\": no such file or folder\n" }
    expect run_command("").exit_code == 2
  })
}

test "a book's name with a bar is refused, and nothing is saved" with scenarios {
  input = "[Matthew]\n8:23-27 | Storm | storm\n[Mark | Mk]\n4:35-41 | Storm | storm\n"
  with_tool(() => {
    expect run_command("- -o out.svg", input: input)
      == CommandResult { exit_code: 1, stderr: "ribbons: line 3: a book's name can't have a |\n" }
    expect read_file("out.svg") is none
  })
}

test "a book that's named twice is refused, and nothing is saved" with scenarios {
  twice = "[Mark]\n4:1-9 | The sower\n\n[ mark ]\n4:35-41 | Calming the storm\n"
  with_tool(() => {
    scenarios.write_file("twice.txt", twice)
    run = run_command("twice.txt -o out.svg")
    expect run.exit_code == 1 and run.stdout == "" and run.stderr.contains("line 4")
    expect read_file("out.svg") is none
  })
}

test "saves what it would print, over last week's handout" with scenarios {
  with_tool(() => {
    expect run_command("lake --lesson sower -o week.svg") == CommandResult {}
    expect run_command("lake -o week.svg") == CommandResult {}
    expect read_file("week.svg") == run_command("lake").stdout

    expect run_command("lake --lesson strom -o week.svg").exit_code == 1
    expect read_file("week.svg") == run_command("lake").stdout
    expect run_command("lake -o nowhere/week.svg").exit_code == 3
  })
}

test "saves over an empty file" with scenarios {
  with_tool(() => {
    scenarios.write_file("empty", "")
    expect run_command("lake -o empty") == CommandResult {}
    expect read_file("empty") == run_command("lake").stdout
  })
}

test "no outline starts as a handout does" (rest: Text) {
  expect outline.parse("<svg {rest}\n{lake}") fails outline.Mistake { line: 1, .. }
}

test "never saves over the outline" with scenarios {
  arguments = each("lake -o lake", "lake -o ./lake", "- -o lake")
  with_tool(() => {
    expect run_command(arguments, input: lake) == CommandResult {
      exit_code: 2,
      stderr: "ribbons: --out names a file that isn't a handout, so choose another\n",
    }

    expect read_file("lake") == lake
  })
}

test "never saves over an outline that was changed on its way through a pipe" with scenarios {
  with_tool(() => {
    expect run_command("- -o lake", input: "lesson: storm\n{lake}").exit_code == 2
    expect read_file("lake") == lake
  })
}

// The file may be another week's outline, a part of one, or one in an encoding that's refused.
test "never saves over anything that a teacher typed" (more: List<u8>) with scenarios {
  typed = concat([each(lake, "title: Lent\n", "# <svg >\n", "\u{feff}", "\n", "1"), more])
  arguments = each("lake -o typed", "- -o typed")
  with_tool(() => {
    scenarios.write_file("typed", typed)
    expect run_command(arguments, input: lake).exit_code == 2
    expect scenarios.read_file_bytes("typed") == typed
  })
}

test "whatever fails, a handout is saved whole or not at all" with scenarios {
  with_tool(() => check_all_or_nothing("lake -o week.svg"))
}

test "saves pages beside --out, and prints their names" with scenarios {
  (out, name) = each(
    ("talk.svg", "talk-1.svg"),
    ("talk", "talk-1.svg"),
    ("talk.SVG", "talk-1.svg"),
    ("talk.v2", "talk.v2-1.svg"),
    ("talk.v2.svg", "talk.v2-1.svg"),
    ("./talk.svg", "./talk-1.svg"),
  )
  with_tool(() => {
    expect run_command("lake --paper a4 -o {out}") == CommandResult { stdout: "{name}\n" }
    expect read_file(out) is none
    expect run_command("lake --paper a4 -o {out} --lesson sower").stdout == "{name} (lesson)\n"
    expect read_file(name) is some(svg) and svg.contains("episode lesson")
  })
}

test "refuses options for pages that make no sense, and saves nothing" with scenarios {
  options = each(
    "--paper legal -o talk",
    "--paper letter",
    "--landscape -o talk",
    "--rows 3 -o talk",
    "--paper a4 --rows 0 -o talk",
    "--paper a4 --rows=-1 -o talk",
  )
  with_tool(() => {
    run = run_command("- {options}", input: level_outline)
    expect run.exit_code == 2 and run.stdout == "" and run.stderr != ""
    expect read_file("talk") is none and read_file("talk-1.svg") is none
  })
}

test "a page is never saved over the outline, but may be named after it" with scenarios {
  with_tool(() => {
    scenarios.write_file("talk-1.svg", lake)
    expect run_command("talk-1.svg --paper a4 -o talk") == CommandResult {
      exit_code: 2,
      stderr: "ribbons: talk-1.svg isn't a page, so choose another --out\n",
    }

    expect run_command("lake --paper a4 -o lake").stdout == "lake-1.svg\n"
    expect read_file("talk-1.svg") == lake and read_file("lake") == lake
    expect run_command("lake --paper a4 -o nowhere/talk").exit_code == 3
  })
}

test "if a later page would be refused, none is saved" with scenarios {
  with_tool(() => {
    scenarios.write_file("talk-2.svg", level_outline)
    run = run_command("talk-2.svg --paper letter --rows 1 -o talk.svg")
    expect run.exit_code == 2 and run.stdout == ""
    expect read_file("talk-2.svg") == level_outline and read_file("talk-1.svg") is none
    expect run_command("talk-1.svg").exit_code == 2
  })
}

test "pages never replace a teacher's notes, and the error lists them" with scenarios {
  with_tool(() => {
    scenarios.write_file("talk-1.svg", "My notes\n")
    scenarios.write_file("talk-3.svg", "More notes\n")
    at_first = all_files()
    expect run_command("- --paper a4 --rows 1 -o talk.svg", input: level_outline) == CommandResult {
      exit_code: 2,
      stderr: "ribbons: talk-1.svg, talk-3.svg aren't pages, so choose another --out\n",
    }

    expect all_files() == at_first
  })
}

test "pages for a missing folder make no file or folder" with scenarios {
  with_tool(() => {
    run = run_command("- --paper a4 -o nowhere/talk.svg", input: level_outline)
    expect run.exit_code == 3 and run.stdout == "" and run.stderr.contains("couldn't write")
    expect file_names() == "lake"
    expect run_command("nowhere").stderr.contains("no such file or folder")
  })
}

test "if the disk fills up, it names the pages that it saved" with scenarios {
  with_tool(() => {
    first = doublet_pages()[0]
    scenarios.main_host().edit_disk(disk => { disk.free_bytes = first.size * 3 / 2 })
    run = run_command("- --paper a4 --landscape --rows 1 --lesson yeast -o full", input: doublet)
    expect run.exit_code == 3 and run.stdout == "full-1.svg\n"
    expect read_file("full-1.svg") == first and read_file("full-2.svg") is none
  })
}

const eleven_rows = """
  lesson: storm
  [Mark]
  1:9-11 | The baptism | baptism
  1:12-13 | The temptation | temptation
  1:29-31 | Simon's mother-in-law | fever
  1:40-45 | A leper cleansed | leper
  2:1-12 | The paralytic | paralytic
  4:1-9 | The sower | sower
  4:35-41 | Calming the storm | storm
  5:21-43 | Jairus's daughter | jairus
  6:30-44 | The five thousand | loaves
  8:27-30 | Peter's confession | confession
  9:2-8 | The transfiguration | mountain
  [Luke]
  3:21-22 | The baptism | baptism
  4:1-13 | The temptation | temptation
  4:38-39 | Simon's mother-in-law | fever
  5:12-16 | A leper cleansed | leper
  5:17-26 | The paralytic | paralytic
  8:4-8 | The sower | sower
  8:22-25 | Calming the storm | storm
  8:40-56 | Jairus's daughter | jairus
  9:10-17 | The five thousand | loaves
  9:18-21 | Peter's confession | confession
  9:28-36 | The transfiguration | mountain
  """

test "--clear-old removes the pages of a longer run, and nothing else" with scenarios {
  others = "talk-13.svg talk-04.svg talk.svg talks-4.svg talk-4.svg.bak"
  shorter = "long --paper letter --rows 4 -o talk.svg"
  three_pages = "talk-1.svg\ntalk-2.svg (lesson)\ntalk-3.svg\n"
  with_tool(() => {
    scenarios.write_file("long", eleven_rows)
    write_old_pages(others)
    at_first = all_files()

    var saved = List.filled_by(11, at => "talk-{at + 1}.svg\n")
    saved[6] = "talk-7.svg (lesson)\n"
    expect run_command("long --paper letter --rows 1 --clear-old -o talk.svg")
      == CommandResult { stdout: saved.join("") }

    var expected = all_files()
    expect expected.size == at_first.size + 11
    expect run_command(shorter) == CommandResult { stdout: three_pages }
    for name in ["talk-1.svg", "talk-2.svg", "talk-3.svg"] {
      svg = read_file(name) else panic("every page is saved")
      expect svg.contains(" of 3</text>")
      expected[name] = svg.into_bytes()
    }

    expect all_files() == expected

    refused = run_command("{shorter} --clear-old --lesson flood")
    expect refused.exit_code == 1 and refused.stdout == "" and refused.stderr.contains("flood")
    expect all_files() == expected

    var printed: Text = three_pages
    for number in 4..=11 {
      printed.add("removed talk-{number}.svg\n")
      _ = expected.swap_remove("talk-{number}.svg")
    }

    expect run_command("{shorter} --clear-old") == CommandResult { stdout: printed }
    expect all_files() == expected

    expect run_command("long --paper a4 --rows 6 --clear-old --lesson sower -o talk")
      == CommandResult { stdout: "talk-1.svg (lesson)\ntalk-2.svg\nremoved talk-3.svg\n" }
    var rest = all_files()
    expect rest.swap_remove("talk-1.svg") is some(svg) and svg.contains("Page 1 of 2")
    expect rest.swap_remove("talk-2.svg") is some(svg) and svg.contains("Page 2 of 2")
    expect rest == at_first
  })
}

test "--clear-old works beside the new pages, and counts on past a folder" with scenarios {
  with_tool(() => {
    write_old_pages("talk-2.svg pages/talk-2.svg pages/talk-3.svg/kept.svg pages/talk-4.svg")
    expect clear_after_one("pages/talk.svg") == CommandResult {
      stdout: "pages/talk-1.svg\nremoved pages/talk-2.svg\nremoved pages/talk-4.svg\n",
    }

    expect file_names() == "lake pages/talk-1.svg pages/talk-3.svg/kept.svg talk-2.svg"
  })
}

test "--clear-old changes nothing if a page is refused, or without --paper" with scenarios {
  (options, reason) = each(("--paper a4", "talk-1.svg isn't"), ("", "--clear-old needs --paper"))
  with_tool(() => {
    write_old_pages("talk-1.svg/kept.svg talk-2.svg")
    at_first = all_files()
    run = run_command("- {options} --clear-old -o talk.svg", input: one_row)
    expect run.exit_code == 2 and run.stdout == "" and run.stderr.contains(reason)
    expect all_files() == at_first
  })
}

test "--clear-old never removes an outline, and counts on past it" with scenarios {
  source = each("talk-3.svg", "-", "lake")
  with_tool(() => {
    scenarios.write_file("talk-2.svg", "")
    scenarios.write_file("talk-3.svg", one_row)
    write_old_pages("talk-4.svg")
    expect run_command("{source} --paper a4 --clear-old -o talk", input: one_row) == CommandResult {
      stdout: "talk-1.svg\nremoved talk-2.svg\nremoved talk-4.svg\n",
      stderr: "ribbons: warning: talk-3.svg isn't a page, so it wasn't removed\n",
    }

    expect file_names() == "lake talk-1.svg talk-3.svg" and read_file("talk-3.svg") == one_row
  })
}

test "pages never replace a whole handout or a drawing, and each one is named" with scenarios {
  with_tool(() => {
    write_old_pages("week-1.svg week-4.svg")
    expect run_command("lake -o week-2.svg").exit_code == 0
    scenarios.write_file("week-3.svg", own_drawing)
    at_first = all_files()
    run = run_command("- --paper a4 --rows 1 --clear-old -o week.svg", input: doublet)
    expect run.exit_code == 2 and run.stdout == "" and all_files() == at_first
    expect [1, 2, 3, 4].filter(number => run.stderr.contains("week-{number}.svg")) == [2, 3]
  })
}

test "--clear-old keeps a whole handout, a drawing and an edited page" with scenarios {
  with_tool(() => {
    write_old_pages("talk-1.svg talk-2.svg talk-7.svg")
    expect run_command("lake -o talk-3.svg").exit_code == 0
    scenarios.write_file("talk-4.svg", own_drawing)
    scenarios.write_file("talk-5.svg", "<?xml version=\"1.0\"?>\n{old_page}")
    scenarios.write_file("talk-6.svg", "")
    kept = ["talk-3.svg", "talk-4.svg", "talk-5.svg"]
    at_first = kept.map(name => read_file(name))

    run = clear_after_one()
    expect run.exit_code == 0
    expect run.stdout == "talk-1.svg\nremoved talk-2.svg\nremoved talk-6.svg\nremoved talk-7.svg\n"
    expect run.stderr
      == kept.map(name => "ribbons: warning: {name} isn't a page, so it wasn't removed\n").join("")
    expect kept.map(name => read_file(name)) == at_first
    expect file_names() == "lake talk-1.svg {kept.join(" ")}"
  })
}

// Puts the file at a new page's name, and then at a leftover's.
fn expect_spared(contents: [u8]) {
  scenarios.write_file("new-1.svg", contents)
  expect clear_after_one("new").exit_code == 2
  expect scenarios.read_file_bytes("new-1.svg") == contents

  scenarios.write_file("old-2.svg", contents)
  run = clear_after_one("old")
  expect run.exit_code == 0 and run.stdout == "old-1.svg\n" and run.stderr.contains("old-2.svg")
  expect scenarios.read_file_bytes("old-2.svg") == contents
}

test "pages spare any file that only starts a little like one" (rest: List<u8>) with scenarios {
  start = each("<", "<svg ", own_drawing, old_page.cut_text("viewBox").0, "\u{feff}{old_page}")
  with_tool(() => expect_spared(concat([start, rest])))
}

test "pages spare a file that differs anywhere in a page's first tag" with scenarios {
  with_tool(() => {
    for at in 1..old_page.cut('>').0.size {
      expect_spared(old_page[..at])
      expect_spared("{old_page[..at]}9{old_page[at..]}")
    }
  })
}

test "a page of any paper and shape is replaced, or cleared away" with scenarios {
  sheet = each("a4", "a4 --landscape", "letter", "letter --landscape")
  wide = "W".repeat(20_000)
  input = each(doublet, galilee, "title: {wide}\n{doublet}", "[A]\n1 | {wide}\n2 | Two")
  with_tool(() => {
    expect run_command("- --paper {sheet} --rows 1 -o talk", input: input).exit_code == 0
    run = clear_after_one()
    expect run.exit_code == 0 and run.stderr == "" and file_names() == "lake talk-1.svg"
  })
}

test "if the disk fills up before the last page, --clear-old removes nothing" with scenarios {
  with_tool(() => {
    first = doublet_pages()[0]
    write_old_pages("full-4.svg")
    scenarios.main_host().edit_disk(disk => { disk.free_bytes = first.size * 3 / 2 })
    options = "--paper a4 --landscape --rows 1 --lesson yeast --clear-old"
    run = run_command("- {options} -o full", input: doublet)
    expect run.exit_code == 3 and run.stdout == "full-1.svg\n"
    expect read_file("full-4.svg") == old_page
  })
}

test "--clear-old removes nothing if it can't look at a leftover" with scenarios {
  with_tool(() => {
    write_old_pages("talk-2.svg talk-3.svg talk-4.svg")
    scenarios.main_host().edit_disk(disk => { disk.denied = ["talk-3.svg"] })
    expect clear_after_one() == CommandResult {
      exit_code: 3,
      stdout: "talk-1.svg\n",
      stderr: "ribbons: couldn't clear away the old pages: \"./talk-3.svg\": access is denied\n",
    }

    expect file_names() == "lake talk-1.svg talk-2.svg talk-3.svg talk-4.svg"
  })
}

test "the same command finishes what a stopped --clear-old began" with scenarios {
  with_tool(() => {
    for number in 1..=8 { write_old_pages("talk-{number}.svg") }
    scenarios.main_host().edit_disk(disk => { disk.denied = ["talk-4.svg"] })
    expect clear_after_one().exit_code == 3
    expect clear_after_one().exit_code == 3

    scenarios.main_host().edit_disk(disk => { disk.denied = [] })
    expect clear_after_one().exit_code == 0
    expect file_names() == "lake talk-1.svg"
  })
}

test "whichever file operation fails, --clear-old names just what it removed" with scenarios {
  // What's printed and what's left, as the run gets further.
  stages: List<(Text, Text)> = [
    ("", "2 3"),
    ("talk-1.svg\n", "2 3"),
    ("talk-1.svg\nremoved talk-3.svg\n", "2"),
    ("talk-1.svg\nremoved talk-2.svg\nremoved talk-3.svg\n", ""),
  ]
  with_tool(() => {
    var stopped_at = List<(Text, Text)>()
    for working_calls in 0..80 {
      write_old_pages("talk-1.svg talk-2.svg talk-3.svg")
      scenarios.main_host().edit_disk(disk => { disk.failing_calls = [working_calls] })
      run = clear_after_one()
      scenarios.main_host().edit_disk(disk => { disk.failing_calls = [] })

      left = ["2", "3"].filter(number => read_file("talk-{number}.svg") == old_page).join(" ")
      if run.stdout != "" {
        expect read_file("talk-1.svg") is some(svg) and svg.contains("Mark")
      }

      if run.exit_code == 0 {
        expect (run.stdout, left) == stages[3]
      } else {
        expect run.exit_code == 3
        stopped_at.push_unique((run.stdout, left))
      }
    }

    expect stopped_at == stages
  })
}

type Stop = failed_call | kill | power_cut

test "wherever --clear-old stops, the next run removes just the rest" with scenarios {
  stop = each(Stop.all)
  seed = if stop is :power_cut { each(0..8) } else { 0 }
  with_tool(() => {
    // The count goes on past 4 and 6, and ends at 8.
    scenarios.write_file("talk-4.svg", own_drawing)
    write_old_pages("talk-6.svg/kept.svg talk-9.svg")
    var stopped_with = Set<Int>()
    for steps in 0..100 {
      write_old_pages("talk-1.svg talk-2.svg talk-3.svg talk-5.svg talk-7.svg")
      scenarios.main_host().edit_disk(disk => match stop {
        :failed_call => disk.failing_calls = [steps]
        :kill => disk.snapshot_at = steps
        :power_cut => disk.power_loss_after = steps
      })

      _ = clear_after_one()
      scenarios.main_host().edit_disk(disk => match stop {
        :failed_call => disk.failing_calls = []
        :kill => {
          disk = disk.at_snapshot()
          disk.snapshot_at = -1
        }
        :power_cut => disk.restart(seed)
      })

      stopped_with.add([2, 3, 5, 7].count(number => all_files().has("talk-{number}.svg")))
      expect clear_after_one().exit_code == 0
      expect file_names() == "lake talk-1.svg talk-4.svg talk-6.svg/kept.svg talk-9.svg"
    }

    // The stops came before the first removal, between each two, and after the last.
    expect stopped_with.size == 5
  })
}

test "a power cut doesn't bring back the pages that were removed" with scenarios {
  with_tool(() => {
    expect run_command("- --paper a4 --rows 1 -o talk", input: doublet).exit_code == 0
    expect clear_after_one().stdout == "talk-1.svg\nremoved talk-2.svg\nremoved talk-3.svg\n"
    seed = each(0..10)
    scenarios.main_host().edit_disk(disk => disk.restart(seed))
    expect file_names() == "lake talk-1.svg"
  })
}
