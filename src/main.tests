// These tests run the real main on a simulated machine. commands/ has more, by topic.
import io
import server/scenarios {
  CommandResult, check_all_or_nothing, check_concurrent, main_host, read_file, run_command,
  write_file,
}
import ./commands/helpers {
  apply_outline, header, kept_warning, left_out, on_machine, outline_after, printed_outline,
  write_files, write_small_course,
}

test "outline prints the course" with scenarios {
  on_machine(() => {
    write_small_course()
    expect run_command("outline c")
      == CommandResult { stdout: "Basics\n  Hello\n  Loops\nData\n  Lists\n  Maps\n" }
    expect run_command("outline x")
      == CommandResult { exit_code: 1, stderr: "makeroom: \"x\": no such file or folder\n" }
  })
}

test "a course may have another separator" with scenarios {
  on_machine(() => {
    write_file("d/1. 1.5 Volts/a", "")
    expect run_command("outline d -s '. '") == CommandResult { stdout: "1.5 Volts\n" }
    expect run_command("outline d").stderr.contains("no folder is numbered with --separator")
    expect run_command("outline d -s /").exit_code == 2
  })
}

test "outline gives paths for namesakes, quotes odd titles, and looks only in lessons"
    with scenarios {
  on_machine(() => {
    write_files("d/01-Basics", "01-Quiz/a.txt 05-Quiz/a.txt")
    write_files("d/01-Basics/02-#1 Tip", "a.txt")
    write_files("d/.git", "01-Hidden/a.txt")
    write_files("d/3D Models", "01-Cube/a.txt")
    expect run_command("outline d") == CommandResult {
      stdout: "Basics\n  Quiz <- 01-Basics/01-Quiz\n  \"#1 Tip\"\n  Quiz <- 01-Basics/05-Quiz\n",
    }
  })
}

test "new lessons get the course's separator, and go on counting in tens" with scenarios {
  on_machine(() => {
    write_files("d/10. Intro", "a.txt")
    write_files("d/20. 1.5 Volts", "a.txt")
    write_file("o", "# Spring\nIntro\n\"#1 Tip\"\n1.5 Volts\n+ Intro\n")
    expect run_command("plan d o -s '. '")
      == CommandResult { stdout: "{header}added,,15. #1 Tip\nadded,,30. Intro\n" }
  })
}

test "a file follows its lesson's number, but not in a date or a subfolder" with scenarios {
  on_machine(() => {
    write_files("d/03-Loops", "03-15-2024.pdf 03-notes.pdf images/03.png")
    write_files("d", "04-A/a.txt 05-B/a.txt")
    write_file("o", "A\nB\nLoops\n")
    expect run_command("plan d o") == CommandResult {
      stdout: """
        change,old path,new path
        moved,03-Loops,06-Loops
        moved,03-Loops/03-15-2024.pdf,06-Loops/03-15-2024.pdf
        moved,03-Loops/03-notes.pdf,06-Loops/06-notes.pdf
        moved,03-Loops/images,06-Loops/images
        moved,03-Loops/images/03.png,06-Loops/images/03.png

        """,
      stderr: kept_warning("06-Loops/03-15-2024.pdf") + kept_warning("06-Loops/images/03.png"),
    }
  })
}

test "apply refuses to give two files one path" with scenarios {
  on_machine(() => {
    write_files("d", "01-A/01-x.txt 01-A/06-x.txt 04-B/a.txt 05-C/a.txt")
    write_file("o", "B\nC\nA\n")
    expect run_command("apply d o") == CommandResult {
      exit_code: 1,
      stderr: "makeroom: two things would have the path 06-A/06-x.txt\n",
    }
  })
}

test "plan prints the table, and changes nothing" with scenarios {
  on_machine(() => {
    write_small_course()
    before = run_command("outline c")
    write_file("o", "Basics\n  Hello\n  Loops\nData\n  Lists\n  Sets\n  Maps\n")
    expect run_command("plan c o") == CommandResult { stdout: "{header}added,,02-Data/03-Sets\n" }
    expect run_command("outline c") == before
  })
}

test "a mistake in the outline is reported with its line" with scenarios {
  on_machine(() => {
    write_small_course()
    write_file("o", "Basics\nText <- 03-Text\n")
    expect run_command("plan c o") == CommandResult {
      exit_code: 1,
      stderr: "makeroom: line 2: the course has no folder 03-Text\n",
    }
  })
}

test "padding widens to save a number only on request" with scenarios {
  on_machine(() => {
    write_file("d/5-A/.keep", "")
    write_file("d/9-B/.keep", "")
    write_file("o", "A\nB\nC")
    expect run_command("plan d o").stdout == "{header}moved,9-B,6-B\nadded,,7-C\n"
    expect run_command("plan d o --keep-numbers").stdout
      == "{header}moved,5-A,05-A\nmoved,9-B,09-B\nadded,,10-C\n"
  })
}

const reordered = "Basics\n  Hello\nData\n  Lists\n  Loops\n  Sets\n"

test "apply inserts, moves and removes, but only removes on request" with scenarios {
  on_machine(() => {
    write_small_course()
    write_file("o", reordered)
    expect run_command("apply c o") == CommandResult {
      exit_code: 1,
      stderr: "makeroom: \"02-Data/05-Maps\" isn't in the outline\n"
        + "makeroom: nothing was changed. To set those aside, add --remove\n",
    }

    applied = run_command("apply c o --remove")
    expect applied.exit_code == 0
    expect applied.stdout == """
      change,old path,new path
      moved,01-Basics/02-Loops,02-Data/02-Loops
      moved,01-Basics/02-Loops/01-02-slides.pdf,02-Data/02-Loops/02-02-slides.pdf
      removed,02-Data/05-Maps,
      removed,02-Data/05-Maps/notes.txt,
      added,,02-Data/03-Sets

      """
    expect run_command("outline c").stdout == "# The course after change 1.\n{reordered}"
    expect read_file("c/02-Data/02-Loops/02-02-slides.pdf") == "02-Loops/01-02-slides.pdf"
    expect read_file("c/.makeroom/1/removed/2/05-Maps/notes.txt") == "05-Maps/notes.txt"
    expect read_file("c/.makeroom/1/paths.csv") == applied.stdout
  })
}

test "a course can't be read until an interrupted change is rolled back" with scenarios {
  on_machine(() => {
    write_small_course()
    before = run_command("outline c")
    write_file("c/.makeroom/pending/paths.csv", "")
    expect run_command("outline c").stderr.contains("Run recover")
    expect run_command("recover c").exit_code == 0
    expect run_command("outline c") == before
  })
}

test "a file that's put beside the journal is named and kept, and the lessons are put back"
    with scenarios {
  command = each("recover d", "apply d o")
  on_machine(() => {
    pending = "d/.makeroom/pending"
    write_files(pending, "moving/0/a.txt lesson.txt")
    write_file("o", "A\nB\n")
    write_file("{pending}/gathering.json", `{"moves":[{"old_path":"01-A","new_path":"02-A"}]}`)
    for _ in 0..2 {
      stopped = run_command(command)
      expect read_file("{pending}/lesson.txt") == "lesson.txt"
      expect read_file("d/01-A/a.txt") == "moving/0/a.txt"
      expect stopped.exit_code == 1 and stopped.stdout == ""
      expect stopped.stderr.contains("{pending}/lesson.txt")
    }

    var disk = main_host().edit_disk(shared_disk => shared_disk.at_snapshot())
    with Fs, Disk, FileInfo, FileControl = edit disk {
      io.rename_new("d/.makeroom/pending/lesson.txt", "d/lesson.txt")
    }

    main_host().edit_disk(shared_disk => { shared_disk = disk.at_snapshot() })
    expect run_command(command).exit_code == 0
    expect run_command("outline d").exit_code == 0
  })
}

test "whatever fails, the course is the old one or the new one" with scenarios {
  on_machine(() => {
    write_small_course()
    write_file("o", reordered)
    write_file("empty", "")  // Its plan lists every path.
    check_all_or_nothing("apply c o --remove", reads: ["recover c", "plan c empty"])
  })
}

test "two commands at once act as if one ran after the other" with scenarios {
  set_time_limit(120s)
  second = each("apply c other --remove", "outline c", "recover c")
  on_machine(() => {
    write_small_course()
    write_file("o", reordered)
    write_file("other", "Data\n  Maps\n  Hello\n")
    check_concurrent("apply c o --remove", second)
  })
}

test "applying an outline again changes nothing, though its paths now mean other folders"
    with scenarios {
  on_machine(() => {
    write_file("d/01-A/01-Quiz/q", "from A")
    write_file("d/02-B/01-Quiz/q", "from B")
    write_file("o", "A\n Quiz <- 02-B/01-Quiz\nB\n Quiz <- 01-A/01-Quiz\n+ C\n")
    expect run_command("apply d o").exit_code == 0
    expect run_command("apply d o") == CommandResult {
      stdout: header,
      stderr: "makeroom: the course already matches the outline\n"
        + "makeroom: the table of the latest change is in d/.makeroom/1/paths.csv\n",
    }

    expect read_file("d/01-A/01-Quiz/q") == "from B"
  })
}

test "an outline that removes, retitles and adds is only carried out once" with scenarios {
  on_machine(() => {
    write_files("d", "01-A/a.txt 02-B/b.txt 03-C/c.txt")
    write_file("o", "A\nD <- 03-C\n+ Quiz\n")
    refused = run_command("apply d o")
    expect refused.exit_code == 1 and refused.stdout == "" and refused.stderr.contains("--remove")

    applied = run_command("apply d o --remove")
    expect applied.exit_code == 0
    expect applied.stdout == """
      change,old path,new path
      removed,02-B,
      removed,02-B/b.txt,
      moved,03-C,03-D
      moved,03-C/c.txt,03-D/c.txt
      added,,04-Quiz

      """

    again = run_command("apply d o --remove")
    expect again.exit_code == 0 and again.stdout == header and again.stderr.contains("already")
  })
}

// Prints the outline of d/, trades two of its lessons' lines, and applies it.
fn trade_lines(first: Int, second: Int) {
  var lines = run_command("outline d").stdout.lines().map(line => "{line}")
  comments = lines.count(line => line.starts_with("#"))
  lines.swap(comments + first, comments + second)
  write_file("o", lines.join("\n"))
  expect run_command("apply d o").exit_code == 0
}

test "namesakes that have traded places can trade back" with scenarios {
  on_machine(() => {
    write_files("d", "00-A/f 01-Quiz/f 02-Quiz/f 03-B/f")
    write_file("d/03-B/g", "This makes B the one that keeps its number.")
    trade_lines(1, 2)
    expect read_file("d/01-Quiz/f") == "02-Quiz/f"
    trade_lines(1, 2)
    expect read_file("d/01-Quiz/f") == "01-Quiz/f"
  })
}

// The lessons in d/ that have these titles, in the order of their names.
fn lessons_titled(titles: [Text]) -> List<Text> {
  paths = List
    .filled_by(10, number => number)
    .flat_map(number => { Set.of(titles).keys().map(title => "0{number}-{title}") })

  paths.filter(path => read_file("d/{path}/f") is not none)
}

test "each outline that's printed and edited is followed, and only once" with scenarios {
  titles: List<Text> = if each(true, false) { ["Quiz", "Quiz"] } else { ["Quiz", "Test"] }
  trades = [each(true, false), each(true, false), true]
  on_machine(() => {
    write_files("d", "00-A/f 03-B/f 03-B/g")
    var files: List<Text> = ["one", "two"]
    for at, title in titles { write_file("d/0{at + 1}-{title}/f", files[at]) }

    for is_traded in trades {
      var paths = lessons_titled(titles)
      if is_traded {
        paths.reverse()
        files.reverse()
      }

      printed = run_command("outline d").stdout
      comments = printed.lines().filter(line => line.starts_with("#")).join("\n")
      write_file("o", "{comments}\nA\n{titles[0]} <- {paths[0]}\n{titles[1]} <- {paths[1]}\nB")
      for _ in 0..2 {
        expect run_command("apply d o").exit_code == 0
        expect lessons_titled(titles).filter_map(path => read_file("d/{path}/f")) == files
      }
    }
  })
}

test "an outline is applied again if the course was restored from a backup" with scenarios {
  on_machine(() => {
    write_file("d/07-A/a", "")
    for path in ["o", "d/.makeroom/1/outline.txt"] { write_file(path, "B <- 07-A") }
    expect run_command("apply d o").stdout == "{header}moved,07-A,07-B\nmoved,07-A/a,07-B/a\n"
  })
}

test "a lesson that's left alone in its chapter is still a lesson" with scenarios {
  on_machine(() => {
    write_files("d/1-Basics", "10-Hello/.keep 20-Loops/.keep")
    write_files("d/2-Data", "10-Lists/.keep 20-Maps/.keep")
    wanted = "Basics\n  Hello\n  Loops\n  Maps\nData\n  Lists\n"
    expect outline_after(wanted) == wanted
    expect read_file("d/.makeroom/1/paths.csv") == "{header}moved,2-Data/20-Maps,1-Basics/30-Maps\n"

    // It can be left out of an outline too, which a folder that's in doubt can't.
    write_file("o", "Basics\n  Hello\n  Loops\n  Maps\nData\n")
    expect run_command("plan d o").stdout == "{header}removed,2-Data/10-Lists,\n"
  })
}

test "a lesson whose number looks like a year is still a lesson" with scenarios {
  on_machine(() => {
    write_files("d", "0010-A/.keep 2020-B/.keep")
    expect outline_after("B") == "B\n"
  })
}

test "an outline that names a folder in doubt settles it, though nothing moves" with scenarios {
  on_machine(() => {
    write_files("d", "1-A/10-X/.keep")
    expect outline_after("A\n  X <- 1-A/10-X") == "A\n  X\n"
    expect read_file("d/.makeroom/1/paths.csv") == header

    // Now there's nothing to record.
    expect outline_after("A\n X") == "A\n  X\n"
    expect read_file("d/.makeroom/2/paths.csv") is none
  })
}

test "a title's number doesn't become a position when the count reaches it" with scenarios {
  on_machine(() => {
    write_files("d", "10-A/.keep 20-B/.keep 4-Way/.keep")
    expect outline_after("A\nB\nC") == "A\nB\nC\n" + left_out("4-Way")
  })
}

test "a title's number doesn't become a position when the padded lessons go" with scenarios {
  on_machine(() => {
    write_files("d", "01-A/.keep 02-B/.keep 50-C/.keep 007-Films/.keep")
    expect outline_after("C") == "C\n" + left_out("007-Films")

    // The next change hands that on.
    expect outline_after("C\nD") == "C\nD\n" + left_out("007-Films")
  })
}

test "a file's number doesn't become a position when its lesson passes through it" with scenarios {
  on_machine(() => {
    write_file("d/1-Testing/2-minute-timer.mp3", "")
    write_files("d", "0-A/.keep")
    _ = outline_after("A\nB\nTesting")
    expect read_file("d/2-Testing/2-minute-timer.mp3") == ""

    write_file("o", "A\nB\nC\nTesting")
    applied = run_command("apply d o")
    expect read_file("d/3-Testing/2-minute-timer.mp3") == ""
    expect applied.stderr.contains("2-minute-timer.mp3\" keeps its name")
  })
}

test "a damaged record is reported, and the folders are guessed at without one" with scenarios {
  on_machine(() => {
    write_file("d/01-A/.keep", "")
    write_file("d/.makeroom/1/settled.json", "oops")
    expect run_command("outline d") == CommandResult {
      exit_code: 1,
      stderr: "makeroom: \"d/.makeroom/1/settled.json\" is damaged\n",
    }

    write_file("d/.makeroom/2/paths.csv", "")
    expect run_command("outline d") == CommandResult { stdout: "# The course after change 2.\nA\n" }
  })
}

test "a line with just the rest of a name in doubt is refused" with scenarios {
  command = each("plan d o", "apply d o")
  on_machine(() => {
    write_files("d", "01-Intro/a.md 02-Loops/a.md 2024-Recap/b.md")
    write_file("o", "Intro\nLoops\nRecap\n")
    expect run_command(command) == CommandResult {
      exit_code: 1,
      stderr: "makeroom: line 3: can't tell which lines with this title are about [\"2024-Recap\"]. "
        + "End each with <- PATH, or start it with + for a new folder\n",
    }

    write_file("o", "Intro\nLoops\n+ Recap\n")
    expect run_command(command).stdout == "{header}added,,03-Recap\n"
  })
}

test "a folder in doubt that moves keeps its own lesson, and a namesake is removed" with scenarios {
  on_machine(() => {
    write_files("d", "01-Intro/a.txt 02-Old/01-Quiz/old.txt 2024-Recap/01-Quiz/keep.txt")
    write_file("o", "Intro\n  2024-Recap\n    Quiz\nOld\n")

    applied = run_command("apply d o --remove")
    expect applied.exit_code == 0
    expect applied.stdout == """
      change,old path,new path
      removed,02-Old/01-Quiz,
      removed,02-Old/01-Quiz/old.txt,
      moved,2024-Recap,01-Intro/01-2024-Recap
      moved,2024-Recap/01-Quiz,01-Intro/01-2024-Recap/01-Quiz
      moved,2024-Recap/01-Quiz/keep.txt,01-Intro/01-2024-Recap/01-Quiz/keep.txt

      """
  })
}

test "so does a plain folder whose chapter moves" with scenarios {
  on_machine(() => {
    write_files("d", "01-Data/Extras/01-Quiz/keep.txt 02-Old/01-Quiz/old.txt")
    write_file("o", "Part\n  Data\n    Extras\n      Quiz\n")

    expect run_command("plan d o") == CommandResult {
      stdout: """
        change,old path,new path
        moved,01-Data,01-Part/01-Data
        moved,01-Data/Extras,01-Part/01-Data/01-Extras
        moved,01-Data/Extras/01-Quiz,01-Part/01-Data/01-Extras/01-Quiz
        moved,01-Data/Extras/01-Quiz/keep.txt,01-Part/01-Data/01-Extras/01-Quiz/keep.txt
        removed,02-Old,
        removed,02-Old/01-Quiz,
        removed,02-Old/01-Quiz/old.txt,
        added,,01-Part

        """,
    }
  })
}

test "a lone lesson that's in doubt is named by its path" with scenarios {
  on_machine(() => {
    write_files("d", "1-Intro/a.md 2-Data/10-Lists/b.md")
    write_file("o", "Intro\nData\n  Lists\n")
    expect run_command("plan d o").exit_code == 1
    write_file("o", "Intro\nData\n  Lists <- 2-Data/10-Lists\n")
    expect run_command("plan d o") == CommandResult { stdout: header }
  })
}

test "a plain count with a gap keeps all of its lessons" with scenarios {
  on_machine(() => {
    write_files("d", "1-A/a.md 2-B/a.md 3-C/a.md 4-D/a.md 5-E/a.md")
    write_files("d", "7-F/a.md 8-G/a.md 9-H/a.md 10-I/a.md 11-J/a.md 12-K/a.md")
    expect run_command("outline d") == CommandResult { stdout: "A\nB\nC\nD\nE\nF\nG\nH\nI\nJ\nK\n" }
  })
}

test "a count may widen, but two numbers in a row aren't a count" with scenarios {
  on_machine(() => {
    write_files("d/1-One", "8-A/a.md 9-B/a.md 10-C/a.md 11-D/a.md 404-page/a.md")
    write_files("d/2-Two", "9-Lives/a.md 10-E/a.md 20-F/a.md 30-G/a.md")
    expect run_command("outline d") == CommandResult {
      stdout: "One\n  A\n  B\n  C\n  D\n  {left_out("404-page")}Two\n  E\n  F\n  G\n  {left_out("9-Lives")}",
    }
  })
}

test "folders that repeat their chapter's number are left as they are" with scenarios {
  on_machine(() => {
    write_files("d/01-Intro/01-10 Tips", "a.md")
    write_files("d/01-Intro", "02-Setup/a.md 03-Video.mp4")
    write_files("d/02-Data", "02-01-Lists/a.md 02-02-Maps/a.md")
    stdout =
      "Intro\n  10 Tips\n  Setup\nData\n  {left_out("02-01-Lists")}  {left_out("02-02-Maps")}"
    expect run_command("outline d") == CommandResult { stdout }
    write_file("o", stdout)
    expect run_command("plan d o").stdout == header
  })
}

// ## Lesson files

const with_files = "--files mp4,pdf"

test "outline lists lesson files, but not their companions" with scenarios {
  on_machine(() => {
    write_files("d/01-Basics", "01-Welcome.mp4 02-Install.mp4 02-Install.en.srt 02-Install.pdf")
    write_files("d/01-Basics", "03-Lab/main.py 03-Lab.mp4 04-Quiz.pdf 2024-Recap.mp4 cover.pdf")
    write_files("d/02-Data", "01-Lists.mp4 02-Maps.mp4")
    write_files("d/03-Web", "03-01-Html.mp4")
    expect run_command("outline d --files mp4,pdf") == CommandResult {
      stdout: "Basics\n  Welcome.mp4\n  Install.mp4\n  Lab\n  Quiz.pdf\n  {left_out("2024-Recap.mp4")}"
        + "Data\n  Lists.mp4\n  Maps.mp4\nWeb\n  {left_out("03-01-Html.mp4")}",
    }

    expect run_command("outline d") == CommandResult { stdout: "Basics\n  Lab\nData\nWeb\n" }
  })
}

test "an extension is ASCII letters and digits" with scenarios {
  command = each("outline c", "plan c o", "apply c o")
  on_machine(() => {
    write_small_course()
    write_file("o", "Basics\n Hello\n Loops\nData\n Lists\n Maps\n")
    expect run_command("{command} --files 7z,MP4,7z").exit_code == 0
    for listed in ["", ",", "mp4,", ",mp4", "a,,b", ".mp4", "tar.gz", "a, b", "*", "é"] {
      expect run_command("{command} --files '{listed}'").exit_code == 2
    }
  })
}

test "a video that's added gets a number, and so do its companions" with scenarios {
  on_machine(() => {
    write_files("d/01-Basics", "01-Welcome.mp4 02-Install.mp4 02-Install.en.srt 05-Quiz.pdf")
    write_files("d/01-Basics", "03-Lab/01-03-notes.md 03-Lab.zip Vars.mp4 Vars.srt")
    wanted = "Basics\n  Welcome.mp4\n  Install.mp4\n  Vars.mp4\n  Lab\n  Quiz.pdf\n"
    write_file("o", wanted)
    expect run_command("apply d o --files mp4,pdf") == CommandResult {
      stdout: """
        change,old path,new path
        moved,01-Basics/03-Lab,01-Basics/04-Lab
        moved,01-Basics/03-Lab.zip,01-Basics/04-Lab.zip
        moved,01-Basics/03-Lab/01-03-notes.md,01-Basics/04-Lab/01-04-notes.md
        moved,01-Basics/Vars.mp4,01-Basics/03-Vars.mp4
        moved,01-Basics/Vars.srt,01-Basics/03-Vars.srt

        """,
      stderr: "makeroom: the table of the latest change is in d/.makeroom/1/paths.csv\n",
    }

    expect run_command("outline d --files mp4,pdf")
      == CommandResult { stdout: "# The course after change 1.\n{wanted}" }
  })
}

test "in a tie, the lesson with more companions keeps its number" with scenarios {
  on_machine(() => {
    write_files("d/01-One", "10-A.mp4 20-B.mp4 20-B.srt 30-C.mp4")
    write_files("d/02-Two", "10-D.mp4 20-E.mp4 30-F.mp4 30-F.de.srt 30-F.en.srt 30-F.pdf")
    write_file("o", "One\n  B.mp4\n  A.mp4\n  C.mp4\nTwo\n  F.mp4\n  D.mp4\n  E.mp4\n")
    stdout = """
      change,old path,new path
      moved,01-One/10-A.mp4,01-One/25-A.mp4
      moved,02-Two/30-F.de.srt,02-Two/05-F.de.srt
      moved,02-Two/30-F.en.srt,02-Two/05-F.en.srt
      moved,02-Two/30-F.mp4,02-Two/05-F.mp4
      moved,02-Two/30-F.pdf,02-Two/05-F.pdf

      """
    expect run_command("plan d o --files mp4") == CommandResult { stdout }
  })
}

test "a line that misuses a file is refused by name, and nothing changes" with scenarios {
  command = each("plan", "apply --remove")
  (line, options, named) = each(
    ("Vars.mp4", "--files mp4", "Vars.mp4"),
    ("Install.mp4\n    Lab", "--files mp4", "Lab"),
    ("Install.pdf <- 01-Basics/02-Install.mp4", "--files mp4,pdf", "02-Install.mp4"),
    ("Text.srt <- 01-Basics/02-Install.srt", "--files mp4,srt", "02-Install.srt"),
    ("Install.mp4", "", "02-Install.mp4. Give --files"),
  )
  on_machine(() => {
    write_files("d/01-Basics", "01-Welcome.mp4 02-Install.mp4 02-Install.srt")
    before = run_command("outline d --files mp4")
    write_file("o", "Basics\n  {line}\n  Welcome.mp4\n")
    refused = run_command("{command} d o {options}")
    expect refused.exit_code == 1 and refused.stdout == "" and refused.stderr.contains(named)
    expect run_command("outline d --files mp4") == before
  })
}

test "a numbered file's line is refused alike, whatever other extensions are listed"
    with scenarios {
  on_machine(() => {
    write_files("d", "01-Intro.mp4 04-Quiz.pdf")
    write_file("o", "Intro.mp4\nQuiz.pdf\n")
    expect run_command("plan d o --files mp4") == CommandResult {
      exit_code: 1,
      stderr: "makeroom: line 2: this seems to be about the file 04-Quiz.pdf. Give --files with its "
        + "extension, or start the line with + for a new folder\n",
    }
  })
}

test "lesson files move between chapters, and a file that's left behind is warned of"
    with scenarios {
  on_machine(() => {
    write_files("d/01-Basics", "01-Welcome.mp4 02-Install.mp4 02-Install.en.srt 02-exercise.zip")
    write_files("d/01-Basics", "03-Old.mp4 03-Old.srt notes.md")
    write_files("d/02-Data", "02-Maps.mp4")
    write_file(
      "o",
      "Basics\n  Welcome.mp4\nTools\n  Setup.mp4 <- 01-Basics/02-Install.mp4\nData\n  Maps.mp4\n",
    )
    expect run_command("apply d o --remove --files mp4") == CommandResult {
      stdout: """
        change,old path,new path
        moved,01-Basics/02-Install.en.srt,02-Tools/02-Setup.en.srt
        moved,01-Basics/02-Install.mp4,02-Tools/02-Setup.mp4
        removed,01-Basics/03-Old.mp4,
        removed,01-Basics/03-Old.srt,
        moved,02-Data,03-Data
        moved,02-Data/02-Maps.mp4,03-Data/02-Maps.mp4
        added,,02-Tools

        """,
      stderr: """
        makeroom: "01-Basics/02-exercise.zip" has a number that a lesson beside it gives up, but isn't its companion
        makeroom: the table of the latest change is in d/.makeroom/1/paths.csv
        makeroom: what was removed is in d/.makeroom/1/removed

        """,
    }
  })
}

test "a lesson and its companions are set aside in one folder, on request" with scenarios {
  on_machine(() => {
    write_files("d/01-A", "01-X.en.srt 01-X.mp4 01-X.pdf 02-Lab/main.py 02-Lab.zip")
    write_file("o", "A\n")
    expect run_command("apply d o --files mp4").exit_code == 1
    expect run_command("apply d o --files mp4 --remove").exit_code == 0
    for path in "0/01-X.en.srt 0/01-X.mp4 0/01-X.pdf 3/02-Lab/main.py 3/02-Lab.zip".words() {
      expect read_file("d/.makeroom/1/removed/{path}") == path[2..]
    }
  })
}

test "whatever fails, no lesson is parted from its companions" with scenarios {
  on_machine(() => {
    write_files("d/01-A", "01-X.mp4 01-X.srt 02-Y.mp4 02-Y.srt")
    write_file("o", "A\nZ.mp4 <- 01-A/02-Y.mp4\n")
    write_file("empty", "")  // Its plan lists every path.
    check_all_or_nothing("apply d o --remove --files mp4", reads: [
      "recover d",
      "plan d empty --files mp4",
    ])
  })
}

test "a lesson file stays a lesson, and one in doubt stays so, whatever its neighbors do"
    with scenarios {
  options = each("--files mp4,pdf", "--files zip", "")
  on_machine(() => {
    write_files("d/1-A", "10-X.mp4 20-Y.mp4 404-page.mp4")
    write_files("d/2-B", "01-Y/f 2-Way.mp4")
    rest = "A\n  X.mp4\n  {left_out("404-page.mp4")}B\n  {left_out("2-Way.mp4")}"
    expect outline_after("A\n X.mp4\nB\n", with_files) == rest

    // The next change hands that on, even if it has other options.
    kept = if options.contains("mp4") { " X.mp4\n" } else { "" }
    apply_outline("A\n{kept}B\nC\n", options)
    expect printed_outline(with_files) == "{rest}C\n"
  })
}

test "naming a file in doubt settles it, and a lesson that's put beside it" with scenarios {
  on_machine(() => {
    write_files("d/02-A", "02-10-Tips.pdf")
    write_file("o", "A\n")
    expect run_command("plan d o --files pdf") == CommandResult {
      stdout: header,
      stderr: "makeroom: \"02-A/02-10-Tips.pdf\" keeps its name, since its number may not be a position\n",
    }

    expect outline_after("A\n 10-Tips.pdf <- 02-A/02-10-Tips.pdf", with_files)
      == "A\n  10-Tips.pdf\n"
    expect read_file("d/.makeroom/1/paths.csv") == header
    write_files("d/02-A", "02-10-Tips.mp4")
    expect run_command("outline d --files mp4,pdf").stdout.ends_with("A\n  10-Tips.mp4\n")
  })
}

test "a file doesn't become a lesson by following its parents' numbers" with scenarios {
  on_machine(() => {
    write_files("d/01-A/02-B", "01_02-slides.pdf 01-02-video.mp4")
    expect outline_after("A\nB", with_files)
      == "A\nB\n  {left_out("02-slides.pdf")}  {left_out("02-video.mp4")}"
  })
}

test "a lesson file keeps its number when its chapter is renumbered without the option"
    with scenarios {
  on_machine(() => {
    write_files("d/1-A", "2-X.mp4 2-X.srt")
    write_files("d/0-B", "f")
    _ = outline_after("B\nC\nA\n X.mp4\n", with_files)
    expect read_file("d/2-A/2-X.mp4") is not none
    _ = outline_after("B\nC\nD\nA\n")
    for name in ["2-X.mp4", "2-X.srt"] { expect read_file("d/3-A/{name}") == name }
  })
}

// ## End numbers

// Makes a course in d/ whose lesson Loops has these files, and an outline that takes it to 04.
fn write_loops(files: Str) {
  write_files("d", "01-Hello/slides-01.pdf 02-Types/a.txt 05-Maps/slides-05.pdf")
  write_file("o", "Hello\nTypes\nInput\nLoops\nMaps\n")

  write_files("d/03-Loops", files)
}

test "a handout's end number follows its lesson's on request, change after change" with scenarios {
  on_machine(() => {
    write_loops("lesson03.md slides-03.en.pdf")
    write_file("d/03-Loops/Quiz 03", "quiz")
    expect run_command("plan d o") == CommandResult {
      stdout: """
        change,old path,new path
        moved,03-Loops,04-Loops
        moved,03-Loops/Quiz 03,04-Loops/Quiz 03
        moved,03-Loops/lesson03.md,04-Loops/lesson03.md
        moved,03-Loops/slides-03.en.pdf,04-Loops/slides-03.en.pdf
        added,,03-Input

        """,
    }

    expect run_command("apply d o --end-numbers") == CommandResult {
      stdout: """
        change,old path,new path
        moved,03-Loops,04-Loops
        moved,03-Loops/Quiz 03,04-Loops/Quiz 04
        moved,03-Loops/lesson03.md,04-Loops/lesson04.md
        moved,03-Loops/slides-03.en.pdf,04-Loops/slides-04.en.pdf
        added,,03-Input

        """,
      stderr: "makeroom: the table of the latest change is in d/.makeroom/1/paths.csv\n",
    }

    expect read_file("d/04-Loops/Quiz 04") == "quiz"
    write_file("o", "Hello\nTypes\nInput\nMaps\nLoops\n")
    expect run_command("plan d o --end-numbers") == CommandResult {
      stdout: """
        change,old path,new path
        moved,04-Loops,06-Loops
        moved,04-Loops/Quiz 04,06-Loops/Quiz 06
        moved,04-Loops/lesson04.md,06-Loops/lesson06.md
        moved,04-Loops/slides-04.en.pdf,06-Loops/slides-06.en.pdf

        """,
    }
  })
}

test "other files keep their end numbers, and one in a series is warned of" with scenarios {
  on_machine(() => {
    write_loops("03-sheet-03.pdf code-03/main-03.py fig-02.png fig-03.png notes-2024-02-03.txt")
    write_files("d/03-Loops", "quiz-103.pdf slides-3.pdf talk.03.pdf")
    expect run_command("plan d o --end-numbers") == CommandResult {
      stdout: """
        change,old path,new path
        moved,03-Loops,04-Loops
        moved,03-Loops/03-sheet-03.pdf,04-Loops/04-sheet-03.pdf
        moved,03-Loops/code-03,04-Loops/code-03
        moved,03-Loops/code-03/main-03.py,04-Loops/code-03/main-03.py
        moved,03-Loops/fig-02.png,04-Loops/fig-02.png
        moved,03-Loops/fig-03.png,04-Loops/fig-03.png
        moved,03-Loops/notes-2024-02-03.txt,04-Loops/notes-2024-02-03.txt
        moved,03-Loops/quiz-103.pdf,04-Loops/quiz-103.pdf
        moved,03-Loops/slides-3.pdf,04-Loops/slides-3.pdf
        moved,03-Loops/talk.03.pdf,04-Loops/talk.03.pdf
        added,,03-Input

        """,
      stderr: kept_warning("04-Loops/fig-03.png"),
    }
  })
}

test "a version keeps its name, with a warning" with scenarios {
  on_machine(() => {
    write_files("d", "0-Y/a.txt 1-A/a.txt 2-B/a.txt")
    write_files(
      "d/3-Setup",
      "code-3.7z jquery-3.7.1.min.js python3.11-setup.md python3.11.md slides-3.pdf talk-3.720p.mp4",
    )
    write_file("o", "Y\nA\nB\nNew\nSetup\n")
    expect run_command("plan d o --end-numbers") == CommandResult {
      stdout: """
        change,old path,new path
        moved,3-Setup,4-Setup
        moved,3-Setup/code-3.7z,4-Setup/code-4.7z
        moved,3-Setup/jquery-3.7.1.min.js,4-Setup/jquery-3.7.1.min.js
        moved,3-Setup/python3.11-setup.md,4-Setup/python3.11-setup.md
        moved,3-Setup/python3.11.md,4-Setup/python3.11.md
        moved,3-Setup/slides-3.pdf,4-Setup/slides-4.pdf
        moved,3-Setup/talk-3.720p.mp4,4-Setup/talk-4.720p.mp4
        added,,3-New

        """,
      stderr: kept_warning("4-Setup/jquery-3.7.1.min.js")
        + kept_warning("4-Setup/python3.11-setup.md")
        + kept_warning("4-Setup/python3.11.md"),
    }
  })
}

test "an end number widens with its lesson's" with scenarios {
  on_machine(() => {
    write_files("d", "7-Sets/a.txt 8-Maps/slides-8.pdf 9-Trees/lesson9.md index-9.md")
    write_file("o", "Sets\nMaps\nTrees\nGraphs\n")

    expect run_command("plan d o --end-numbers --keep-numbers") == CommandResult {
      stdout: """
        change,old path,new path
        moved,7-Sets,07-Sets
        moved,7-Sets/a.txt,07-Sets/a.txt
        moved,8-Maps,08-Maps
        moved,8-Maps/slides-8.pdf,08-Maps/slides-08.pdf
        moved,9-Trees,09-Trees
        moved,9-Trees/lesson9.md,09-Trees/lesson09.md
        added,,10-Graphs

        """,
    }
  })
}

test "an end number only follows the folder that it's directly in" with scenarios {
  on_machine(() => {
    write_files("d", "00-Setup/a.txt 01-Basics/a.txt")
    write_file("o", "Setup\nBasics\nTools\nData\n  Lists.mp4\n  Maps\n")

    write_files("d/02-Data", "01-Lists.mp4 02-Maps/slides-02.pdf summary-02.pdf")
    expect run_command("plan d o --end-numbers --files mp4") == CommandResult {
      stdout: """
        change,old path,new path
        moved,02-Data,03-Data
        moved,02-Data/01-Lists.mp4,03-Data/01-Lists.mp4
        moved,02-Data/02-Maps,03-Data/02-Maps
        moved,02-Data/02-Maps/slides-02.pdf,03-Data/02-Maps/slides-02.pdf
        moved,02-Data/summary-02.pdf,03-Data/summary-03.pdf
        added,,02-Tools

        """,
    }
  })
}

test "a title's number isn't taken for an end number, whether the title is old or new"
    with scenarios {
  (had, line) = each(
    ("Python 3", "Python 3"),
    ("Python 3", "Snakes <- 3-Python 3"),
    ("Snakes", "Python 3 <- 3-Snakes"),
  )
  on_machine(() => {
    write_files("d/3-{had}", "python3.md slides-3.pdf")
    write_files("d", "4-A/a 5-B/b")
    write_file("o", "A\nB\n{line}\n")
    applied = run_command("apply d o --end-numbers")
    lesson = "6-{line.cut_text(" <- ").0}"
    expect applied.stderr.starts_with(kept_warning("{lesson}/python3.md"))
    expect read_file("d/{lesson}/python3.md") == "python3.md"
    expect read_file("d/{lesson}/slides-6.pdf") == "slides-3.pdf"
  })
}

test "an end number doesn't become a position when its lesson passes through it" with scenarios {
  options = each("--end-numbers", "")
  on_machine(() => {
    write_files("d/0-A", ".keep")
    write_files("d/1-Setup", "python2.md")

    // The second change leaves Setup where it is, and hands on what the first one settled.
    for line in ["", "Later\n"] {
      write_file("o", "A\nB\nSetup\n{line}")
      expect run_command("apply d o {options}").exit_code == 0
      expect read_file("d/2-Setup/python2.md") is not none
    }

    write_file("d/2-Setup/slides-2.pdf", "slides")
    write_file("o", "A\nB\nC\nSetup\n")
    expect run_command("apply d o --end-numbers --remove").stderr
      .starts_with(kept_warning("3-Setup/python2.md"))
    expect read_file("d/3-Setup/python2.md") is not none
    expect read_file("d/3-Setup/slides-3.pdf") == "slides"
  })
}

test "an end number that was left behind follows once its lesson is back" with scenarios {
  on_machine(() => {
    write_files("d/1-Setup", "slides-1.pdf")
    write_files("d", "0-A/.keep")
    _ = outline_after("A\nB\nSetup")
    expect read_file("d/2-Setup/slides-1.pdf") is not none
    write_files("d/2-C", "a b")  // It has more paths, so it's the one that keeps the 2.
    _ = outline_after("A\nSetup\nC")
    expect read_file("d/1-Setup/slides-1.pdf") is not none

    write_file("o", "A\nB\nSetup\n")
    expect run_command("apply d o --end-numbers --remove").exit_code == 0
    expect read_file("d/2-Setup/slides-2.pdf") == "slides-1.pdf"
  })
}

test "the other commands ignore --end-numbers" with scenarios {
  command = each("outline c", "recover c")
  on_machine(() => {
    write_small_course()
    expect run_command("{command} --end-numbers") == run_command(command)
  })
}

// ## Numbers in titles

test "a title's number is kept at the end of a name, however either is punctuated" with scenarios {
  on_machine(() => {
    write_files("d", "0-Y/a.txt 1-A/a.txt 2-B/a.txt")
    write_files("d/3-Setup—Python 3", "LearnPython3.md lesson3.md python3.md")
    write_files("d/4-Wi-Fi 4", "wifi4.pdf slides-4.pdf")
    write_files("d/5-学习HTML5", "html5.md")
    write_files("d/6-WiFi 6", "wi-fi-6.pdf")
    write_file("o", "Y\nA\nB\nNew\nSetup—Python 3\nWi-Fi 4\n学习HTML5\nWiFi 6\n")
    expect run_command("plan d o --end-numbers") == CommandResult {
      stdout: """
        change,old path,new path
        moved,3-Setup—Python 3,4-Setup—Python 3
        moved,3-Setup—Python 3/LearnPython3.md,4-Setup—Python 3/LearnPython3.md
        moved,3-Setup—Python 3/lesson3.md,4-Setup—Python 3/lesson4.md
        moved,3-Setup—Python 3/python3.md,4-Setup—Python 3/python3.md
        moved,4-Wi-Fi 4,5-Wi-Fi 4
        moved,4-Wi-Fi 4/slides-4.pdf,5-Wi-Fi 4/slides-5.pdf
        moved,4-Wi-Fi 4/wifi4.pdf,5-Wi-Fi 4/wifi4.pdf
        moved,5-学习HTML5,6-学习HTML5
        moved,5-学习HTML5/html5.md,6-学习HTML5/html5.md
        moved,6-WiFi 6,7-WiFi 6
        moved,6-WiFi 6/wi-fi-6.pdf,7-WiFi 6/wi-fi-6.pdf
        added,,3-New

        """,
      stderr: kept_warning("4-Setup—Python 3/LearnPython3.md")
        + kept_warning("4-Setup—Python 3/python3.md")
        + kept_warning("5-Wi-Fi 4/wifi4.pdf")
        + kept_warning("6-学习HTML5/html5.md")
        + kept_warning("7-WiFi 6/wi-fi-6.pdf"),
    }
  })
}

test "a title's number is kept at the start of a name, wherever it stands in the title"
    with scenarios {
  on_machine(() => {
    write_files("d", "06-A/a.txt 07-B/a.txt 08-C/a.txt 09-D/a.txt")
    write_files("d/10-10 E-Mail Tips", "10-email-tips.pdf 10-exercises.pdf")
    write_files("d/11-11 Tips—Part One", "11-tips.pdf")
    write_file("d/11-11 Tips—Part One/11-11 Tips.pdf", "")
    write_files("d/12-The 12-Factor App", "12-factor-app.pdf 12-notes.pdf")
    write_file("o", "A\nB\nC\nD\nNew\n10 E-Mail Tips\n11 Tips—Part One\nThe 12-Factor App\n")
    expect run_command("plan d o") == CommandResult {
      stdout: """
        change,old path,new path
        moved,10-10 E-Mail Tips,11-10 E-Mail Tips
        moved,10-10 E-Mail Tips/10-email-tips.pdf,11-10 E-Mail Tips/10-email-tips.pdf
        moved,10-10 E-Mail Tips/10-exercises.pdf,11-10 E-Mail Tips/11-exercises.pdf
        moved,11-11 Tips—Part One,12-11 Tips—Part One
        moved,11-11 Tips—Part One/11-11 Tips.pdf,12-11 Tips—Part One/12-11 Tips.pdf
        moved,11-11 Tips—Part One/11-tips.pdf,12-11 Tips—Part One/11-tips.pdf
        moved,12-The 12-Factor App,13-The 12-Factor App
        moved,12-The 12-Factor App/12-factor-app.pdf,13-The 12-Factor App/12-factor-app.pdf
        moved,12-The 12-Factor App/12-notes.pdf,13-The 12-Factor App/13-notes.pdf
        added,,10-New

        """,
    }
  })
}

test "a retitled lesson keeps its number though its title starts with it, and its files follow"
    with scenarios {
  on_machine(() => {
    write_files("d/1-One/1-Intro", "a.txt")
    write_files("d/1-One/3-Graphics", "3-notes.pdf")
    write_files("d/1-One/9-End", "a.txt")
    write_files("d/2-Two/05-Start", "a.txt")
    write_files("d/2-Two/10-Review", "10-notes.pdf")
    write_files("d/2-Two/20-Finish", "a.txt")
    write_file(
      "o",
      "One\n  Intro\n  3D Graphics <- 1-One/3-Graphics\n  End\nTwo\n  Start\n  10 Common Mistakes <- 2-Two/10-Review\n  Finish\n",
    )
    expect run_command("plan d o") == CommandResult {
      stdout: """
        change,old path,new path
        moved,1-One/3-Graphics,1-One/3-3D Graphics
        moved,1-One/3-Graphics/3-notes.pdf,1-One/3-3D Graphics/3-notes.pdf
        moved,2-Two/10-Review,2-Two/10-10 Common Mistakes
        moved,2-Two/10-Review/10-notes.pdf,2-Two/10-10 Common Mistakes/10-notes.pdf

        """,
    }

    expect run_command("apply d o").exit_code == 0
    write_file("o", "One\n Intro\n End\n 10 Common Mistakes\nTwo\n Start\n Finish\n 3D Graphics\n")
    expect run_command("apply d o").exit_code == 0
    expect read_file("d/2-Two/21-3D Graphics/21-notes.pdf") == "3-notes.pdf"
    expect read_file("d/1-One/3-10 Common Mistakes/3-notes.pdf") == "10-notes.pdf"
  })
}

test "a number or a single letter can be the word that ties a number to a title" with scenarios {
  on_machine(() => {
    write_file("d/1-One/20-20-20 Vision/20-20-20 Vision.pdf", "")
    write_files("d/1-One/20-20-20 Vision", "20-notes.pdf")
    write_files("d/2-Two/10-E-Mail Tips", "a.txt")
    write_files("d", "1-One/21-A/a.txt 1-One/22-B/a.txt 2-Two/05-C/a.txt 2-Two/20-D/a.txt")
    write_file(
      "o",
      "One\n  A\n  B\n  20-20 Vision\nTwo\n  C\n  10 Exercises <- 2-Two/10-E-Mail Tips\n  D\n",
    )
    expect run_command("plan d o") == CommandResult {
      stdout: """
        change,old path,new path
        moved,1-One/20-20-20 Vision,1-One/23-20-20 Vision
        moved,1-One/20-20-20 Vision/20-20-20 Vision.pdf,1-One/23-20-20 Vision/20-20-20 Vision.pdf
        moved,1-One/20-20-20 Vision/20-notes.pdf,1-One/23-20-20 Vision/23-notes.pdf
        moved,2-Two/10-E-Mail Tips,2-Two/12-10 Exercises
        moved,2-Two/10-E-Mail Tips/a.txt,2-Two/12-10 Exercises/a.txt

        """,
    }
  })
}
