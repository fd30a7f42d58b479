// How --clear-old finds the leftovers, and what happens if it's stopped.
import server/scenarios { CommandResult, read_file, run_command }
import ../main { with_tool }
import ./machine { all_files, clear_after_one, file_names, old_page, own_drawing, write_old_pages }
import ./outlines { doublet, one_row }

const eleven_rows = """
  lesson: storm
  [Mark]
  1:9-11 | The baptism | baptism
  1:12-13 | The temptation | temptation
  1:29-31 | Simon's mother-in-law | fever
  1:40-45 | A leper cleansed | leper
  2:1-12 | The paralytic | paralytic
  4:1-9 | The sower | sower
  4:35-41 | Calming the storm | storm
  5:21-43 | Jairus's daughter | jairus
  6:30-44 | The five thousand | loaves
  8:27-30 | Peter's confession | confession
  9:2-8 | The transfiguration | mountain
  [Luke]
  3:21-22 | The baptism | baptism
  4:1-13 | The temptation | temptation
  4:38-39 | Simon's mother-in-law | fever
  5:12-16 | A leper cleansed | leper
  5:17-26 | The paralytic | paralytic
  8:4-8 | The sower | sower
  8:22-25 | Calming the storm | storm
  8:40-56 | Jairus's daughter | jairus
  9:10-17 | The five thousand | loaves
  9:18-21 | Peter's confession | confession
  9:28-36 | The transfiguration | mountain
  """

// What stops a run. A power cut's seed chooses which unsynced changes are lost.
type Stop = denied(name: Text) | failed_call | kill | power_cut(seed: Int)

// Runs --clear-old until that stops it, and then puts the machine back in working order. A fault
// comes after so many `steps` on the disk, but a file is denied from the start.
fn clear_until(stop: Stop, steps: Int = 0) -> CommandResult {
  scenarios.main_host().edit_disk(disk => match stop {
    :denied(name) => disk.denied = [name]
    :failed_call => disk.failing_calls = [steps]
    :kill => disk.snapshot_at = steps
    :power_cut(_) => disk.power_loss_after = steps
  })

  run = clear_after_one()
  scenarios.main_host().edit_disk(disk => match stop {
    :denied(_) => disk.denied = []
    :failed_call => disk.failing_calls = []
    :kill => {
      disk = disk.at_snapshot()
      disk.snapshot_at = -1
    }
    :power_cut(seed) => disk.restart(seed)
  })

  run
}

// A run that finishes.

test "--clear-old removes the pages of a longer run, and nothing else" with scenarios {
  others = "talk-13.svg talk-04.svg talk.svg talks-4.svg talk-4.svg.bak"
  shorter = "long --paper letter --rows 4 -o talk.svg"
  three_pages = "talk-1.svg\ntalk-2.svg (lesson)\ntalk-3.svg\n"
  with_tool(() => {
    scenarios.write_file("long", eleven_rows)
    write_old_pages(others)
    at_first = all_files()

    var saved = List.filled_by(11, at => "talk-{at + 1}.svg\n")
    saved[6] = "talk-7.svg (lesson)\n"
    expect run_command("long --paper letter --rows 1 --clear-old -o talk.svg")
      == CommandResult { stdout: saved.join("") }

    var expected = all_files()
    expect expected.size == at_first.size + 11
    expect run_command(shorter) == CommandResult { stdout: three_pages }
    for name in ["talk-1.svg", "talk-2.svg", "talk-3.svg"] {
      svg = read_file(name) else panic("every page is saved")
      expect svg.contains(" of 3</text>")
      expected[name] = svg.into_bytes()
    }

    expect all_files() == expected

    refused = run_command("{shorter} --clear-old --lesson flood")
    expect refused.exit_code == 1 and refused.stdout == "" and refused.stderr.contains("flood")
    expect all_files() == expected

    var printed: Text = three_pages
    for number in 4..=11 {
      printed.add("removed talk-{number}.svg\n")
      _ = expected.swap_remove("talk-{number}.svg")
    }

    expect run_command("{shorter} --clear-old") == CommandResult { stdout: printed }
    expect all_files() == expected

    expect run_command("long --paper a4 --rows 6 --clear-old --lesson sower -o talk")
      == CommandResult { stdout: "talk-1.svg (lesson)\ntalk-2.svg\nremoved talk-3.svg\n" }
    var rest = all_files()
    expect rest.swap_remove("talk-1.svg") is some(svg) and svg.contains("Page 1 of 2")
    expect rest.swap_remove("talk-2.svg") is some(svg) and svg.contains("Page 2 of 2")
    expect rest == at_first
  })
}

test "--clear-old works beside the new pages, and counts on past a folder" with scenarios {
  with_tool(() => {
    write_old_pages("talk-2.svg pages/talk-2.svg pages/talk-3.svg/kept.svg pages/talk-4.svg")
    expect clear_after_one("pages/talk.svg") == CommandResult {
      stdout: "pages/talk-1.svg\nremoved pages/talk-2.svg\nremoved pages/talk-4.svg\n",
    }

    expect file_names() == "lake pages/talk-1.svg pages/talk-3.svg/kept.svg talk-2.svg"
  })
}

test "--clear-old changes nothing if a page is refused, or without --paper" with scenarios {
  (options, reason) = each(("--paper a4", "talk-1.svg isn't"), ("", "--clear-old needs --paper"))
  with_tool(() => {
    write_old_pages("talk-1.svg/kept.svg talk-2.svg")
    at_first = all_files()
    run = run_command("- {options} --clear-old -o talk.svg", input: one_row)
    expect run.exit_code == 2 and run.stdout == "" and run.stderr.contains(reason)
    expect all_files() == at_first
  })
}

test "a power cut doesn't bring back the pages that were removed" with scenarios {
  with_tool(() => {
    expect run_command("- --paper a4 --rows 1 -o talk", input: doublet).exit_code == 0
    expect clear_after_one().stdout == "talk-1.svg\nremoved talk-2.svg\nremoved talk-3.svg\n"
    seed = each(0..10)
    scenarios.main_host().edit_disk(disk => disk.restart(seed))
    expect file_names() == "lake talk-1.svg"
  })
}

// A run that is stopped.

test "--clear-old removes nothing if it can't look at a leftover" with scenarios {
  with_tool(() => {
    write_old_pages("talk-2.svg talk-3.svg talk-4.svg")
    expect clear_until(:denied("talk-3.svg")) == CommandResult {
      exit_code: 3,
      stdout: "talk-1.svg\n",
      stderr: "ribbons: couldn't clear away the old pages: \"./talk-3.svg\": access is denied\n",
    }

    expect file_names() == "lake talk-1.svg talk-2.svg talk-3.svg talk-4.svg"
  })
}

test "the same command finishes what a stopped --clear-old began" with scenarios {
  with_tool(() => {
    for number in 1..=8 { write_old_pages("talk-{number}.svg") }
    expect clear_until(:denied("talk-4.svg")).exit_code == 3
    expect clear_until(:denied("talk-4.svg")).exit_code == 3
    expect clear_after_one().exit_code == 0
    expect file_names() == "lake talk-1.svg"
  })
}

test "whichever file operation fails, --clear-old names just what it removed" with scenarios {
  // What's printed and what's left, as the run gets further.
  stages: List<(Text, Text)> = [
    ("", "2 3"),
    ("talk-1.svg\n", "2 3"),
    ("talk-1.svg\nremoved talk-3.svg\n", "2"),
    ("talk-1.svg\nremoved talk-2.svg\nremoved talk-3.svg\n", ""),
  ]
  with_tool(() => {
    var stopped_at = List<(Text, Text)>()
    for working_calls in 0..80 {
      write_old_pages("talk-1.svg talk-2.svg talk-3.svg")
      run = clear_until(:failed_call, working_calls)
      left = ["2", "3"].filter(number => read_file("talk-{number}.svg") == old_page).join(" ")
      if run.stdout != "" {
        expect read_file("talk-1.svg") is some(svg) and svg.contains("Mark")
      }

      if run.exit_code == 0 {
        expect (run.stdout, left) == stages[3]
      } else {
        expect run.exit_code == 3
        stopped_at.push_unique((run.stdout, left))
      }
    }

    expect stopped_at == stages
  })
}

test "wherever --clear-old stops, the next run removes just the rest" with scenarios {
  stop = each([Stop.failed_call, :kill] + List.filled_by(8, seed => Stop.power_cut(seed)))
  with_tool(() => {
    // The count goes on past 4 and 6, and ends at 8.
    scenarios.write_file("talk-4.svg", own_drawing)
    write_old_pages("talk-6.svg/kept.svg talk-9.svg")
    var stopped_with = Set<Int>()
    for steps in 0..100 {
      write_old_pages("talk-1.svg talk-2.svg talk-3.svg talk-5.svg talk-7.svg")
      _ = clear_until(stop, steps)
      stopped_with.add([2, 3, 5, 7].count(number => all_files().has("talk-{number}.svg")))
      expect clear_after_one().exit_code == 0
      expect file_names() == "lake talk-1.svg talk-4.svg talk-6.svg/kept.svg talk-9.svg"
    }

    // The stops came before the first removal, between each two, and after the last.
    expect stopped_with.size == 5
  })
}
