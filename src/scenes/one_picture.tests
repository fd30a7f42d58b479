// What the handout shows without --paper.
import server/scenarios { CommandResult, run_command }
import ../main { with_tool }
import ./machine { file_names }
import ./outlines { doublet, five_books, galilee, lake, level_outline }
import ./svg_reader { badges, is_before }

const two_lanes_svg: Str = embed "golden/two_lanes.svg"

// Columns and ribbons.

test "draws ribbons behind the books, and marks the episodes that have none" with scenarios {
  with_tool(() => {
    (behind, some(in_front)) =
      run_command("lake").stdout.cut_text("class=\"panel\"") else panic("there are panels")
    expect behind.count("class=\"ribbon\"") == 2 and in_front.count("class=\"ribbon\"") == 0
    expect in_front.count("episode parallel") == 4 and in_front.count("episode unique") == 1
  })
}

test "a handout with two curves in lanes is drawn byte for byte as it has been" with scenarios {
  input = """
    lesson: a
    [A]
    1 | First | a
    2 | Second | b
    3 | | x
    4 | | y
    5 | | z
    [B]
    1 | | x
    2 | | y
    3 | | z
    4 | First | a
    5 | Second | b
    """
  with_tool(() => {
    expect run_command("-", input: input) == CommandResult { stdout: two_lanes_svg }
    expect file_names() == "lake"
  })
}

test "chooses the column order, unless it's told to keep it" with scenarios {
  input = "[A]\n1 | | x\n[B]\n1 | | y\n[C]\n1 | | x\n2 | | y"
  with_tool(() => {
    expect is_before(run_command("-", input: input).stdout, "C", "B")
    expect is_before(run_command("- --keep-order", input: input).stdout, "B", "C")
  })
}

test "typed text can't become markup" with scenarios {
  with_tool(() => {
    svg = run_command("-", input: "title: <b>\n[<b>]\n1 & <b> | <b>").stdout
    expect svg.contains(">1 &amp; &lt;b&gt;</text>") and not svg.contains("<b>")
  })
}

// The lesson.

test "highlights the outline's lesson, or else the one on the command line" with scenarios {
  input = "lesson: storm\n{lake}"
  with_tool(() => {
    expect not run_command("lake").stdout.contains("This week")

    storm = run_command("-", input: input).stdout
    expect storm.count("episode lesson") == 2
    expect storm.contains(">This week’s lesson: Calming the storm<")
    expect storm.contains(">Matthew 8:23-27 · Mark 4:35-41<")

    seed = run_command("- --lesson 'Mark 4:26-29'", input: input).stdout
    expect seed.count("episode lesson") == 0 and seed.count("episode unique_lesson") == 1

    expect run_command("lake --lesson strom") == CommandResult {
      exit_code: 1,
      stderr: "ribbons: the lesson \"strom\" isn't a tag, or a book and its reference as typed\n",
    }
  })
}

test "the banner takes the first title that can be seen" with scenarios {
  with_tool(() => {
    run = run_command("- --lesson a", input: "[A]\n1 | \u{200b} | a\n[B]\n1 | Storm | a\n")
    expect run.stdout.contains(">This week’s lesson: Storm<")
  })
}

test "the legend only mentions a lesson if there is one" with scenarios {
  with_tool(() => {
    plain = run_command("lake").stdout
    expect plain.contains(">Different order<") and not plain.contains(">Lesson<")
    expect run_command("lake --lesson storm").stdout.contains(">Lesson<")
  })
}

// Numbers.

test "numbers the cards of each tag that has a curve, whatever the lesson" with scenarios {
  input = five_books()
  arguments = each("- --keep-order", "- --keep-order --lesson a --lesson g")
  with_tool(() => {
    expect badges(run_command(arguments, input: input).stdout)
      == "a=1 b=2 c=3 d=4 e=5 f=6 g=7 h=8 d=4 c=3 b=2 a=1 h=8 g=7 f=6 e=5"
  })
}

test "numbers go by the columns as they're drawn, and not as they were typed" with scenarios {
  with_tool(() => {
    luke = "4:16-30=1 4:38-39=2 5:17-26=3 8:4-8=4"
    mark = "1:29-31=2 2:1-12=3 4:1-9=4 6:1-6=1"
    matthew = "8:14-15=2 9:1-8=3 13:1-9=4 13:53-58=1"
    expect badges(run_command("-", input: galilee).stdout) == "{luke} {mark} {matthew}"
  })
}

test "both tellings of a doublet show its number" with scenarios {
  with_tool(() => {
    expect badges(run_command("-", input: doublet).stdout) == "8:11-13=1 12:38-42=1 16:1-4=1"
  })
}

test "a long reference is whole beside its number" with scenarios {
  long = "4:1-11, 14-22, 31-37, 40-44 and 5:1-11, 27-32"
  level = "x | x | x\ny | y | y\nz | z | z"
  input =
    "[A]\n{level}\n{long} | p | p\n[B]\nq | q | q\n{level}\n[C]\np | p | p\n{level}\nq | q | q"
  with_tool(() => {
    expect badges(run_command("- --keep-order", input: input).stdout) == "{long}=1 q=2 p=1 q=2"
  })
}

test "a handout with no curves has no badge" with scenarios {
  with_tool(() => {
    run = run_command("-", input: level_outline)
    expect run.exit_code == 0 and not run.stdout.contains("badge")
  })
}

test "the legend only explains the badge if a card has one" with scenarios {
  with_tool(() => {
    explanation = "Cards with the same number are parallel.<"
    expect run_command("lake").stdout.contains(explanation)
    expect not run_command("-", input: level_outline).stdout.contains(explanation)
  })
}
