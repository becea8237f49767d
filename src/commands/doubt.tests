// What the commands leave in doubt, and what a change settles.
import server/scenarios { CommandResult, read_file, run_command, write_file }
import ./helpers { header, left_out, on_machine, outline_after, write_files }

test "a lesson that's left alone in its chapter is still a lesson" with scenarios {
  on_machine(() => {
    write_files("d/1-Basics", "10-Hello/.keep 20-Loops/.keep")
    write_files("d/2-Data", "10-Lists/.keep 20-Maps/.keep")
    wanted = "Basics\n  Hello\n  Loops\n  Maps\nData\n  Lists\n"
    expect outline_after(wanted) == wanted
    expect read_file("d/.makeroom/1/paths.csv") == "{header}moved,2-Data/20-Maps,1-Basics/30-Maps\n"

    // It can be left out of an outline too, which a folder that's in doubt can't.
    write_file("o", "Basics\n  Hello\n  Loops\n  Maps\nData\n")
    expect run_command("plan d o").stdout == "{header}removed,2-Data/10-Lists,\n"
  })
}

test "a lesson whose number looks like a year is still a lesson" with scenarios {
  on_machine(() => {
    write_files("d", "0010-A/.keep 2020-B/.keep")
    expect outline_after("B") == "B\n"
  })
}

test "an outline that names a folder in doubt settles it, though nothing moves" with scenarios {
  on_machine(() => {
    write_files("d", "1-A/10-X/.keep")
    expect outline_after("A\n  X <- 1-A/10-X") == "A\n  X\n"
    expect read_file("d/.makeroom/1/paths.csv") == header

    // Now there's nothing to record.
    expect outline_after("A\n X") == "A\n  X\n"
    expect read_file("d/.makeroom/2/paths.csv") is none
  })
}

test "a title's number doesn't become a position when the count reaches it" with scenarios {
  on_machine(() => {
    write_files("d", "10-A/.keep 20-B/.keep 4-Way/.keep")
    expect outline_after("A\nB\nC") == "A\nB\nC\n" + left_out("4-Way")
  })
}

test "a title's number doesn't become a position when the padded lessons go" with scenarios {
  on_machine(() => {
    write_files("d", "01-A/.keep 02-B/.keep 50-C/.keep 007-Films/.keep")
    expect outline_after("C") == "C\n" + left_out("007-Films")

    // The next change hands that on.
    expect outline_after("C\nD") == "C\nD\n" + left_out("007-Films")
  })
}

test "a file's number doesn't become a position when its lesson passes through it" with scenarios {
  on_machine(() => {
    write_file("d/1-Testing/2-minute-timer.mp3", "")
    write_files("d", "0-A/.keep")
    _ = outline_after("A\nB\nTesting")
    expect read_file("d/2-Testing/2-minute-timer.mp3") == ""

    write_file("o", "A\nB\nC\nTesting")
    applied = run_command("apply d o")
    expect read_file("d/3-Testing/2-minute-timer.mp3") == ""
    expect applied.stderr.contains("2-minute-timer.mp3\" keeps its name")
  })
}

test "a damaged record is reported, and the folders are guessed at without one" with scenarios {
  on_machine(() => {
    write_file("d/01-A/.keep", "")
    write_file("d/.makeroom/1/settled.json", "oops")
    expect run_command("outline d") == CommandResult {
      exit_code: 1,
      stderr: "makeroom: \"d/.makeroom/1/settled.json\" is damaged\n",
    }

    write_file("d/.makeroom/2/paths.csv", "")
    expect run_command("outline d") == CommandResult { stdout: "# The course after change 2.\nA\n" }
  })
}

test "a line with just the rest of a name in doubt is refused" with scenarios {
  command = each("plan d o", "apply d o")
  on_machine(() => {
    write_files("d", "01-Intro/a.md 02-Loops/a.md 2024-Recap/b.md")
    write_file("o", "Intro\nLoops\nRecap\n")
    expect run_command(command) == CommandResult {
      exit_code: 1,
      stderr: "makeroom: line 3: can't tell which lines with this title are about [\"2024-Recap\"]. "
        + "End each with <- PATH, or start it with + for a new folder\n",
    }

    write_file("o", "Intro\nLoops\n+ Recap\n")
    expect run_command(command).stdout == "{header}added,,03-Recap\n"
  })
}

test "a folder in doubt that moves keeps its own lesson, and a namesake is removed" with scenarios {
  on_machine(() => {
    write_files("d", "01-Intro/a.txt 02-Old/01-Quiz/old.txt 2024-Recap/01-Quiz/keep.txt")
    write_file("o", "Intro\n  2024-Recap\n    Quiz\nOld\n")

    applied = run_command("apply d o --remove")
    expect applied.exit_code == 0
    expect applied.stdout == """
      change,old path,new path
      removed,02-Old/01-Quiz,
      removed,02-Old/01-Quiz/old.txt,
      moved,2024-Recap,01-Intro/01-2024-Recap
      moved,2024-Recap/01-Quiz,01-Intro/01-2024-Recap/01-Quiz
      moved,2024-Recap/01-Quiz/keep.txt,01-Intro/01-2024-Recap/01-Quiz/keep.txt

      """
  })
}

test "a plain folder whose chapter moves keeps its own lesson" with scenarios {
  on_machine(() => {
    write_files("d", "01-Data/Extras/01-Quiz/keep.txt 02-Old/01-Quiz/old.txt")
    write_file("o", "Part\n  Data\n    Extras\n      Quiz\n")

    expect run_command("plan d o") == CommandResult {
      stdout: """
        change,old path,new path
        moved,01-Data,01-Part/01-Data
        moved,01-Data/Extras,01-Part/01-Data/01-Extras
        moved,01-Data/Extras/01-Quiz,01-Part/01-Data/01-Extras/01-Quiz
        moved,01-Data/Extras/01-Quiz/keep.txt,01-Part/01-Data/01-Extras/01-Quiz/keep.txt
        removed,02-Old,
        removed,02-Old/01-Quiz,
        removed,02-Old/01-Quiz/old.txt,
        added,,01-Part

        """,
    }
  })
}

test "a lone lesson that's in doubt is named by its path" with scenarios {
  on_machine(() => {
    write_files("d", "1-Intro/a.md 2-Data/10-Lists/b.md")
    write_file("o", "Intro\nData\n  Lists\n")
    expect run_command("plan d o").exit_code == 1
    write_file("o", "Intro\nData\n  Lists <- 2-Data/10-Lists\n")
    expect run_command("plan d o") == CommandResult { stdout: header }
  })
}

test "a plain count with a gap keeps all of its lessons" with scenarios {
  on_machine(() => {
    write_files("d", "1-A/a.md 2-B/a.md 3-C/a.md 4-D/a.md 5-E/a.md")
    write_files("d", "7-F/a.md 8-G/a.md 9-H/a.md 10-I/a.md 11-J/a.md 12-K/a.md")
    expect run_command("outline d") == CommandResult { stdout: "A\nB\nC\nD\nE\nF\nG\nH\nI\nJ\nK\n" }
  })
}

test "a count may widen, but two numbers in a row aren't a count" with scenarios {
  on_machine(() => {
    write_files("d/1-One", "8-A/a.md 9-B/a.md 10-C/a.md 11-D/a.md 404-page/a.md")
    write_files("d/2-Two", "9-Lives/a.md 10-E/a.md 20-F/a.md 30-G/a.md")
    expect run_command("outline d") == CommandResult {
      stdout: "One\n  A\n  B\n  C\n  D\n  {left_out("404-page")}Two\n  E\n  F\n  G\n  {left_out("9-Lives")}",
    }
  })
}

test "folders that repeat their chapter's number are left as they are" with scenarios {
  on_machine(() => {
    write_files("d/01-Intro/01-10 Tips", "a.md")
    write_files("d/01-Intro", "02-Setup/a.md 03-Video.mp4")
    write_files("d/02-Data", "02-01-Lists/a.md 02-02-Maps/a.md")
    stdout =
      "Intro\n  10 Tips\n  Setup\nData\n  {left_out("02-01-Lists")}  {left_out("02-02-Maps")}"
    expect run_command("outline d") == CommandResult { stdout }
    write_file("o", stdout)
    expect run_command("plan d o").stdout == header
  })
}
