// These tests, and those in src/scenes/, run the real main on a simulated machine. Here are the
// ones on what it reads: the outline and the options.
import server/scenarios { CommandResult, read_file, run_command }
import ./scenes/machine { file_names }
import ./scenes/outlines { lake, level_outline }

pub fn with_tool(scene: fn()) {
  scenarios.run(main, autostart: false, files: [("lake", lake)], scene)
}

test "reads a file or standard input" with scenarios {
  with_tool(() => {
    run = run_command("lake")
    expect run.exit_code == 0 and run.stderr == ""
    expect run.stdout.starts_with("<svg ") and run.stdout.ends_with("</svg>\n")
    expect run.stdout.contains(">By the lake</text>") and run.stdout.contains(">4:26-29</text>")
    expect run_command("-", input: lake) == run_command("lake")
  })
}

test "an outline from Windows finds its lesson, whatever the case and spaces" with scenarios {
  input = "\u{feff}Lesson: the  storm\r\n# From Windows\r\n"
    + "[Mark]\r\n4:35-41 | Calming the storm | The Storm\r\n"
    + "[Luke]\r\n8:22-25 | Calming the storm | the   STORM\r\n"
  with_tool(() => {
    expect run_command("- --paper letter -o talk.SVG", input: input)
      == CommandResult { stdout: "talk-1.svg (lesson)\n" }
    svg = read_file("talk-1.svg") else panic("it's saved")
    expect svg.count("episode lesson") == 2 and svg.count("class=\"ribbon\"") == 1
    expect file_names() == "lake talk-1.svg"
  })
}

test "warns of a tag that joins nothing, and still draws" with scenarios {
  with_tool(() => {
    run = run_command("-", input: "[A]\n1 | | x\n2 | | strom\n3 | | strom\n[B]\n1 | | X")
    expect run.stderr == "ribbons: warning: only A has the tag \"strom\", so it joins nothing\n"
    expect run.exit_code == 0 and run.stdout.count("episode unique") == 2
  })
}

test "a misspelled tag leaves two dashed cards and no ribbon" with scenarios {
  typo =
    "[Mark]\n4:35-41 | Calming the storm | storm\n[Luke]\n8:22-25 | Calming the storm | strom\n"
  with_tool(() => {
    scenarios.write_file("typo.txt", typo)
    run = run_command("typo.txt -o out.svg")
    expect run.exit_code == 0 and run.stdout == "" and run.stderr.contains("strom")
    svg = read_file("out.svg") else panic("it's saved")
    expect svg.count("episode unique") == 2 and not svg.contains("class=\"ribbon\"")
  })
}

test "says what's wrong, and prints nothing else" with scenarios {
  with_tool(() => {
    expect run_command("-", input: "[Mark]\n")
      == CommandResult { exit_code: 1, stderr: "ribbons: line 1: this book has no episodes\n" }
    expect run_command("x")
      == CommandResult { exit_code: 2, stderr: "ribbons: \"x\": no such file or folder\n" }
    expect run_command("").exit_code == 2
  })
}

test "a book's name with a bar is refused, and nothing is saved" with scenarios {
  input = "[Matthew]\n8:23-27 | Storm | storm\n[Mark | Mk]\n4:35-41 | Storm | storm\n"
  with_tool(() => {
    expect run_command("- -o out.svg", input: input)
      == CommandResult { exit_code: 1, stderr: "ribbons: line 3: a book's name can't have a |\n" }
    expect read_file("out.svg") is none
  })
}

test "a book that's named twice is refused, and nothing is saved" with scenarios {
  twice = "[Mark]\n4:1-9 | The sower\n\n[ mark ]\n4:35-41 | Calming the storm\n"
  with_tool(() => {
    scenarios.write_file("twice.txt", twice)
    run = run_command("twice.txt -o out.svg")
    expect run.exit_code == 1 and run.stdout == "" and run.stderr.contains("line 4")
    expect read_file("out.svg") is none
  })
}

test "refuses options for pages that make no sense, and saves nothing" with scenarios {
  options = each(
    "--paper legal -o talk",
    "--paper letter",
    "--landscape -o talk",
    "--rows 3 -o talk",
    "--paper a4 --rows 0 -o talk",
    "--paper a4 --rows=-1 -o talk",
  )
  with_tool(() => {
    run = run_command("- {options}", input: level_outline)
    expect run.exit_code == 2 and run.stdout == "" and run.stderr != ""
    expect read_file("talk") is none and read_file("talk-1.svg") is none
  })
}
