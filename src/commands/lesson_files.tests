// What the commands do with --files.
import server/scenarios { CommandResult, check_all_or_nothing, read_file, run_command, write_file }
import ./helpers {
  apply_outline, header, left_out, on_machine, outline_after, printed_outline, write_files,
  write_small_course,
}

const with_files = "--files mp4,pdf"

test "outline lists lesson files, but not their companions" with scenarios {
  on_machine(() => {
    write_files("d/01-Basics", "01-Welcome.mp4 02-Install.mp4 02-Install.en.srt 02-Install.pdf")
    write_files("d/01-Basics", "03-Lab/main.py 03-Lab.mp4 04-Quiz.pdf 2024-Recap.mp4 cover.pdf")
    write_files("d/02-Data", "01-Lists.mp4 02-Maps.mp4")
    write_files("d/03-Web", "03-01-Html.mp4")
    expect run_command("outline d --files mp4,pdf") == CommandResult {
      stdout: "Basics\n  Welcome.mp4\n  Install.mp4\n  Lab\n  Quiz.pdf\n  {left_out("2024-Recap.mp4")}"
        + "Data\n  Lists.mp4\n  Maps.mp4\nWeb\n  {left_out("03-01-Html.mp4")}",
    }

    expect run_command("outline d") == CommandResult { stdout: "Basics\n  Lab\nData\nWeb\n" }
  })
}

test "an extension is ASCII letters and digits" with scenarios {
  command = each("outline c", "plan c o", "apply c o")
  on_machine(() => {
    write_small_course()
    write_file("o", "Basics\n Hello\n Loops\nData\n Lists\n Maps\n")
    expect run_command("{command} --files 7z,MP4,7z").exit_code == 0
    for listed in ["", ",", "mp4,", ",mp4", "a,,b", ".mp4", "tar.gz", "a, b", "*", "é"] {
      expect run_command("{command} --files '{listed}'").exit_code == 2
    }
  })
}

test "a video that's added gets a number, and so do its companions" with scenarios {
  on_machine(() => {
    write_files("d/01-Basics", "01-Welcome.mp4 02-Install.mp4 02-Install.en.srt 05-Quiz.pdf")
    write_files("d/01-Basics", "03-Lab/01-03-notes.md 03-Lab.zip Vars.mp4 Vars.srt")
    wanted = "Basics\n  Welcome.mp4\n  Install.mp4\n  Vars.mp4\n  Lab\n  Quiz.pdf\n"
    write_file("o", wanted)
    expect run_command("apply d o --files mp4,pdf") == CommandResult {
      stdout: """
        change,old path,new path
        moved,01-Basics/03-Lab,01-Basics/04-Lab
        moved,01-Basics/03-Lab.zip,01-Basics/04-Lab.zip
        moved,01-Basics/03-Lab/01-03-notes.md,01-Basics/04-Lab/01-04-notes.md
        moved,01-Basics/Vars.mp4,01-Basics/03-Vars.mp4
        moved,01-Basics/Vars.srt,01-Basics/03-Vars.srt

        """,
      stderr: "makeroom: the table of the latest change is in d/.makeroom/1/paths.csv\n",
    }

    expect run_command("outline d --files mp4,pdf")
      == CommandResult { stdout: "# The course after change 1.\n{wanted}" }
  })
}

test "in a tie, the lesson with more companions keeps its number" with scenarios {
  on_machine(() => {
    write_files("d/01-One", "10-A.mp4 20-B.mp4 20-B.srt 30-C.mp4")
    write_files("d/02-Two", "10-D.mp4 20-E.mp4 30-F.mp4 30-F.de.srt 30-F.en.srt 30-F.pdf")
    write_file("o", "One\n  B.mp4\n  A.mp4\n  C.mp4\nTwo\n  F.mp4\n  D.mp4\n  E.mp4\n")
    stdout = """
      change,old path,new path
      moved,01-One/10-A.mp4,01-One/25-A.mp4
      moved,02-Two/30-F.de.srt,02-Two/05-F.de.srt
      moved,02-Two/30-F.en.srt,02-Two/05-F.en.srt
      moved,02-Two/30-F.mp4,02-Two/05-F.mp4
      moved,02-Two/30-F.pdf,02-Two/05-F.pdf

      """
    expect run_command("plan d o --files mp4") == CommandResult { stdout }
  })
}

test "a line that misuses a file is refused by name, and nothing changes" with scenarios {
  command = each("plan", "apply --remove")
  (line, options, named) = each(
    ("Vars.mp4", "--files mp4", "Vars.mp4"),
    ("Install.mp4\n    Lab", "--files mp4", "Lab"),
    ("Install.pdf <- 01-Basics/02-Install.mp4", "--files mp4,pdf", "02-Install.mp4"),
    ("Text.srt <- 01-Basics/02-Install.srt", "--files mp4,srt", "02-Install.srt"),
    ("Install.mp4", "", "02-Install.mp4. Give --files"),
  )
  on_machine(() => {
    write_files("d/01-Basics", "01-Welcome.mp4 02-Install.mp4 02-Install.srt")
    before = run_command("outline d --files mp4")
    write_file("o", "Basics\n  {line}\n  Welcome.mp4\n")
    refused = run_command("{command} d o {options}")
    expect refused.exit_code == 1 and refused.stdout == "" and refused.stderr.contains(named)
    expect run_command("outline d --files mp4") == before
  })
}

test "a numbered file's line is refused alike, whatever other extensions are listed"
    with scenarios {
  on_machine(() => {
    write_files("d", "01-Intro.mp4 04-Quiz.pdf")
    write_file("o", "Intro.mp4\nQuiz.pdf\n")
    expect run_command("plan d o --files mp4") == CommandResult {
      exit_code: 1,
      stderr: "makeroom: line 2: this seems to be about the file 04-Quiz.pdf. Give --files with its "
        + "extension, or start the line with + for a new folder\n",
    }
  })
}

test "lesson files move between chapters, and a file that's left behind is warned of"
    with scenarios {
  on_machine(() => {
    write_files("d/01-Basics", "01-Welcome.mp4 02-Install.mp4 02-Install.en.srt 02-exercise.zip")
    write_files("d/01-Basics", "03-Old.mp4 03-Old.srt notes.md")
    write_files("d/02-Data", "02-Maps.mp4")
    write_file(
      "o",
      "Basics\n  Welcome.mp4\nTools\n  Setup.mp4 <- 01-Basics/02-Install.mp4\nData\n  Maps.mp4\n",
    )
    expect run_command("apply d o --remove --files mp4") == CommandResult {
      stdout: """
        change,old path,new path
        moved,01-Basics/02-Install.en.srt,02-Tools/02-Setup.en.srt
        moved,01-Basics/02-Install.mp4,02-Tools/02-Setup.mp4
        removed,01-Basics/03-Old.mp4,
        removed,01-Basics/03-Old.srt,
        moved,02-Data,03-Data
        moved,02-Data/02-Maps.mp4,03-Data/02-Maps.mp4
        added,,02-Tools

        """,
      stderr: """
        makeroom: "01-Basics/02-exercise.zip" has a number that a lesson beside it gives up, but isn't its companion
        makeroom: the table of the latest change is in d/.makeroom/1/paths.csv
        makeroom: what was removed is in d/.makeroom/1/removed

        """,
    }
  })
}

test "a lesson and its companions are set aside in one folder, on request" with scenarios {
  on_machine(() => {
    write_files("d/01-A", "01-X.en.srt 01-X.mp4 01-X.pdf 02-Lab/main.py 02-Lab.zip")
    write_file("o", "A\n")
    expect run_command("apply d o --files mp4").exit_code == 1
    expect run_command("apply d o --files mp4 --remove").exit_code == 0
    for path in "0/01-X.en.srt 0/01-X.mp4 0/01-X.pdf 3/02-Lab/main.py 3/02-Lab.zip".words() {
      expect read_file("d/.makeroom/1/removed/{path}") == path[2..]
    }
  })
}

test "whatever fails, no lesson is parted from its companions" with scenarios {
  on_machine(() => {
    write_files("d/01-A", "01-X.mp4 01-X.srt 02-Y.mp4 02-Y.srt")
    write_file("o", "A\nZ.mp4 <- 01-A/02-Y.mp4\n")
    write_file("empty", "")  // Its plan lists every path.
    check_all_or_nothing("apply d o --remove --files mp4", reads: [
      "recover d",
      "plan d empty --files mp4",
    ])
  })
}

test "a lesson file stays a lesson, and one in doubt stays so, whatever its neighbors do"
    with scenarios {
  options = each("--files mp4,pdf", "--files zip", "")
  on_machine(() => {
    write_files("d/1-A", "10-X.mp4 20-Y.mp4 404-page.mp4")
    write_files("d/2-B", "01-Y/f 2-Way.mp4")
    rest = "A\n  X.mp4\n  {left_out("404-page.mp4")}B\n  {left_out("2-Way.mp4")}"
    expect outline_after("A\n X.mp4\nB\n", with_files) == rest

    // The next change hands that on, even if it has other options.
    kept = if options.contains("mp4") { " X.mp4\n" } else { "" }
    apply_outline("A\n{kept}B\nC\n", options)
    expect printed_outline(with_files) == "{rest}C\n"
  })
}

test "naming a file in doubt settles it, and a lesson that's put beside it" with scenarios {
  on_machine(() => {
    write_files("d/02-A", "02-10-Tips.pdf")
    write_file("o", "A\n")
    expect run_command("plan d o --files pdf") == CommandResult {
      stdout: header,
      stderr: "makeroom: \"02-A/02-10-Tips.pdf\" keeps its name, since its number may not be a position\n",
    }

    expect outline_after("A\n 10-Tips.pdf <- 02-A/02-10-Tips.pdf", with_files)
      == "A\n  10-Tips.pdf\n"
    expect read_file("d/.makeroom/1/paths.csv") == header
    write_files("d/02-A", "02-10-Tips.mp4")
    expect run_command("outline d --files mp4,pdf").stdout.ends_with("A\n  10-Tips.mp4\n")
  })
}

test "a file doesn't become a lesson by following its parents' numbers" with scenarios {
  on_machine(() => {
    write_files("d/01-A/02-B", "01_02-slides.pdf 01-02-video.mp4")
    expect outline_after("A\nB", with_files)
      == "A\nB\n  {left_out("02-slides.pdf")}  {left_out("02-video.mp4")}"
  })
}

test "a lesson file keeps its number when its chapter is renumbered without --files"
    with scenarios {
  on_machine(() => {
    write_files("d/1-A", "2-X.mp4 2-X.srt")
    write_files("d/0-B", "f")
    _ = outline_after("B\nC\nA\n X.mp4\n", with_files)
    expect read_file("d/2-A/2-X.mp4") is not none
    _ = outline_after("B\nC\nD\nA\n")
    for name in ["2-X.mp4", "2-X.srt"] { expect read_file("d/3-A/{name}") == name }
  })
}
