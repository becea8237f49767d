// What the commands do with --end-numbers.
import server/scenarios { CommandResult, read_file, run_command, write_file }
import ./helpers { kept_warning, on_machine, outline_after, write_files, write_small_course }

// Makes a course in d/ whose lesson Loops has these files, and an outline that takes it to 04.
fn write_loops(files: Str) {
  write_files("d", "01-Hello/slides-01.pdf 02-Types/a.txt 05-Maps/slides-05.pdf")
  write_file("o", "Hello\nTypes\nInput\nLoops\nMaps\n")

  write_files("d/03-Loops", files)
}

test "a handout's end number follows its lesson's on request, change after change" with scenarios {
  on_machine(() => {
    write_loops("lesson03.md slides-03.en.pdf")
    write_file("d/03-Loops/Quiz 03", "quiz")
    expect run_command("plan d o") == CommandResult {
      stdout: """
        change,old path,new path
        moved,03-Loops,04-Loops
        moved,03-Loops/Quiz 03,04-Loops/Quiz 03
        moved,03-Loops/lesson03.md,04-Loops/lesson03.md
        moved,03-Loops/slides-03.en.pdf,04-Loops/slides-03.en.pdf
        added,,03-Input

        """,
    }

    expect run_command("apply d o --end-numbers") == CommandResult {
      stdout: """
        change,old path,new path
        moved,03-Loops,04-Loops
        moved,03-Loops/Quiz 03,04-Loops/Quiz 04
        moved,03-Loops/lesson03.md,04-Loops/lesson04.md
        moved,03-Loops/slides-03.en.pdf,04-Loops/slides-04.en.pdf
        added,,03-Input

        """,
      stderr: "makeroom: the table of the latest change is in d/.makeroom/1/paths.csv\n",
    }

    expect read_file("d/04-Loops/Quiz 04") == "quiz"
    write_file("o", "Hello\nTypes\nInput\nMaps\nLoops\n")
    expect run_command("plan d o --end-numbers") == CommandResult {
      stdout: """
        change,old path,new path
        moved,04-Loops,06-Loops
        moved,04-Loops/Quiz 04,06-Loops/Quiz 06
        moved,04-Loops/lesson04.md,06-Loops/lesson06.md
        moved,04-Loops/slides-04.en.pdf,06-Loops/slides-06.en.pdf

        """,
    }
  })
}

test "files that aren't handouts keep their end numbers, and one in a series is warned of"
    with scenarios {
  on_machine(() => {
    write_loops("03-sheet-03.pdf code-03/main-03.py fig-02.png fig-03.png notes-2024-02-03.txt")
    write_files("d/03-Loops", "quiz-103.pdf slides-3.pdf talk.03.pdf")
    expect run_command("plan d o --end-numbers") == CommandResult {
      stdout: """
        change,old path,new path
        moved,03-Loops,04-Loops
        moved,03-Loops/03-sheet-03.pdf,04-Loops/04-sheet-03.pdf
        moved,03-Loops/code-03,04-Loops/code-03
        moved,03-Loops/code-03/main-03.py,04-Loops/code-03/main-03.py
        moved,03-Loops/fig-02.png,04-Loops/fig-02.png
        moved,03-Loops/fig-03.png,04-Loops/fig-03.png
        moved,03-Loops/notes-2024-02-03.txt,04-Loops/notes-2024-02-03.txt
        moved,03-Loops/quiz-103.pdf,04-Loops/quiz-103.pdf
        moved,03-Loops/slides-3.pdf,04-Loops/slides-3.pdf
        moved,03-Loops/talk.03.pdf,04-Loops/talk.03.pdf
        added,,03-Input

        """,
      stderr: kept_warning("04-Loops/fig-03.png"),
    }
  })
}

test "a version keeps its name, with a warning" with scenarios {
  on_machine(() => {
    write_files("d", "0-Y/a.txt 1-A/a.txt 2-B/a.txt")
    write_files(
      "d/3-Setup",
      "code-3.7z jquery-3.7.1.min.js python3.11-setup.md python3.11.md slides-3.pdf talk-3.720p.mp4",
    )
    write_file("o", "Y\nA\nB\nNew\nSetup\n")
    expect run_command("plan d o --end-numbers") == CommandResult {
      stdout: """
        change,old path,new path
        moved,3-Setup,4-Setup
        moved,3-Setup/code-3.7z,4-Setup/code-4.7z
        moved,3-Setup/jquery-3.7.1.min.js,4-Setup/jquery-3.7.1.min.js
        moved,3-Setup/python3.11-setup.md,4-Setup/python3.11-setup.md
        moved,3-Setup/python3.11.md,4-Setup/python3.11.md
        moved,3-Setup/slides-3.pdf,4-Setup/slides-4.pdf
        moved,3-Setup/talk-3.720p.mp4,4-Setup/talk-4.720p.mp4
        added,,3-New

        """,
      stderr: kept_warning("4-Setup/jquery-3.7.1.min.js")
        + kept_warning("4-Setup/python3.11-setup.md")
        + kept_warning("4-Setup/python3.11.md"),
    }
  })
}

test "an end number widens with its lesson's" with scenarios {
  on_machine(() => {
    write_files("d", "7-Sets/a.txt 8-Maps/slides-8.pdf 9-Trees/lesson9.md index-9.md")
    write_file("o", "Sets\nMaps\nTrees\nGraphs\n")

    expect run_command("plan d o --end-numbers --keep-numbers") == CommandResult {
      stdout: """
        change,old path,new path
        moved,7-Sets,07-Sets
        moved,7-Sets/a.txt,07-Sets/a.txt
        moved,8-Maps,08-Maps
        moved,8-Maps/slides-8.pdf,08-Maps/slides-08.pdf
        moved,9-Trees,09-Trees
        moved,9-Trees/lesson9.md,09-Trees/lesson09.md
        added,,10-Graphs

        """,
    }
  })
}

test "an end number only follows the folder that it's directly in" with scenarios {
  on_machine(() => {
    write_files("d", "00-Setup/a.txt 01-Basics/a.txt")
    write_file("o", "Setup\nBasics\nTools\nData\n  Lists.mp4\n  Maps\n")

    write_files("d/02-Data", "01-Lists.mp4 02-Maps/slides-02.pdf summary-02.pdf")
    expect run_command("plan d o --end-numbers --files mp4") == CommandResult {
      stdout: """
        change,old path,new path
        moved,02-Data,03-Data
        moved,02-Data/01-Lists.mp4,03-Data/01-Lists.mp4
        moved,02-Data/02-Maps,03-Data/02-Maps
        moved,02-Data/02-Maps/slides-02.pdf,03-Data/02-Maps/slides-02.pdf
        moved,02-Data/summary-02.pdf,03-Data/summary-03.pdf
        added,,02-Tools

        """,
    }
  })
}

test "a title's number isn't taken for an end number, whether the title is old or new"
    with scenarios {
  (had, line) = each(
    ("Python 3", "Python 3"),
    ("Python 3", "Snakes <- 3-Python 3"),
    ("Snakes", "Python 3 <- 3-Snakes"),
  )
  on_machine(() => {
    write_files("d/3-{had}", "python3.md slides-3.pdf")
    write_files("d", "4-A/a 5-B/b")
    write_file("o", "A\nB\n{line}\n")
    applied = run_command("apply d o --end-numbers")
    lesson = "6-{line.cut_text(" <- ").0}"
    expect applied.stderr.starts_with(kept_warning("{lesson}/python3.md"))
    expect read_file("d/{lesson}/python3.md") == "python3.md"
    expect read_file("d/{lesson}/slides-6.pdf") == "slides-3.pdf"
  })
}

test "an end number doesn't become a position when its lesson passes through it" with scenarios {
  options = each("--end-numbers", "")
  on_machine(() => {
    write_files("d/0-A", ".keep")
    write_files("d/1-Setup", "python2.md")

    // The second change leaves Setup where it is, and hands on what the first one settled.
    for line in ["", "Later\n"] {
      write_file("o", "A\nB\nSetup\n{line}")
      expect run_command("apply d o {options}").exit_code == 0
      expect read_file("d/2-Setup/python2.md") is not none
    }

    write_file("d/2-Setup/slides-2.pdf", "slides")
    write_file("o", "A\nB\nC\nSetup\n")
    expect run_command("apply d o --end-numbers --remove").stderr
      .starts_with(kept_warning("3-Setup/python2.md"))
    expect read_file("d/3-Setup/python2.md") is not none
    expect read_file("d/3-Setup/slides-3.pdf") == "slides"
  })
}

test "an end number that was left behind follows once its lesson is back" with scenarios {
  on_machine(() => {
    write_files("d/1-Setup", "slides-1.pdf")
    write_files("d", "0-A/.keep")
    _ = outline_after("A\nB\nSetup")
    expect read_file("d/2-Setup/slides-1.pdf") is not none
    write_files("d/2-C", "a b")  // It has more paths, so it's the one that keeps the 2.
    _ = outline_after("A\nSetup\nC")
    expect read_file("d/1-Setup/slides-1.pdf") is not none

    write_file("o", "A\nB\nSetup\n")
    expect run_command("apply d o --end-numbers --remove").exit_code == 0
    expect read_file("d/2-Setup/slides-2.pdf") == "slides-1.pdf"
  })
}

test "the other commands ignore --end-numbers" with scenarios {
  command = each("outline c", "recover c")
  on_machine(() => {
    write_small_course()
    expect run_command("{command} --end-numbers") == run_command(command)
  })
}
