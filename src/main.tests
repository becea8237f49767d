// These tests run the real main on a simulated machine. commands/ has more, by topic.
import io
import server/scenarios {
  CommandResult, check_all_or_nothing, check_concurrent, main_host, read_file, run_command,
  write_file,
}
import ./commands/helpers { header, kept_warning, on_machine, write_files, write_small_course }

test "outline prints the course" with scenarios {
  on_machine(() => {
    write_small_course()
    expect run_command("outline c")
      == CommandResult { stdout: "Basics\n  Hello\n  Loops\nData\n  Lists\n  Maps\n" }
    expect run_command("outline x")
      == CommandResult { exit_code: 1, stderr: "makeroom: \"x\": no such file or folder\n" }
  })
}

test "a course may have another separator" with scenarios {
  on_machine(() => {
    write_file("d/1. 1.5 Volts/a", "")
    expect run_command("outline d -s '. '") == CommandResult { stdout: "1.5 Volts\n" }
    expect run_command("outline d").stderr.contains("no folder is numbered with --separator")
    expect run_command("outline d -s /").exit_code == 2
  })
}

test "outline gives paths for namesakes, quotes odd titles, and looks only in lessons"
    with scenarios {
  on_machine(() => {
    write_files("d/01-Basics", "01-Quiz/a.txt 05-Quiz/a.txt")
    write_files("d/01-Basics/02-#1 Tip", "a.txt")
    write_files("d/.git", "01-Hidden/a.txt")
    write_files("d/3D Models", "01-Cube/a.txt")
    expect run_command("outline d") == CommandResult {
      stdout: "Basics\n  Quiz <- 01-Basics/01-Quiz\n  \"#1 Tip\"\n  Quiz <- 01-Basics/05-Quiz\n",
    }
  })
}

test "new lessons get the course's separator, and go on counting in tens" with scenarios {
  on_machine(() => {
    write_files("d/10. Intro", "a.txt")
    write_files("d/20. 1.5 Volts", "a.txt")
    write_file("o", "# Spring\nIntro\n\"#1 Tip\"\n1.5 Volts\n+ Intro\n")
    expect run_command("plan d o -s '. '")
      == CommandResult { stdout: "{header}added,,15. #1 Tip\nadded,,30. Intro\n" }
  })
}

test "a file follows its lesson's number, but not in a date or a subfolder" with scenarios {
  on_machine(() => {
    write_files("d/03-Loops", "03-15-2024.pdf 03-notes.pdf images/03.png")
    write_files("d", "04-A/a.txt 05-B/a.txt")
    write_file("o", "A\nB\nLoops\n")
    expect run_command("plan d o") == CommandResult {
      stdout: """
        change,old path,new path
        moved,03-Loops,06-Loops
        moved,03-Loops/03-15-2024.pdf,06-Loops/03-15-2024.pdf
        moved,03-Loops/03-notes.pdf,06-Loops/06-notes.pdf
        moved,03-Loops/images,06-Loops/images
        moved,03-Loops/images/03.png,06-Loops/images/03.png

        """,
      stderr: kept_warning("06-Loops/03-15-2024.pdf") + kept_warning("06-Loops/images/03.png"),
    }
  })
}

test "apply refuses to give two files one path" with scenarios {
  on_machine(() => {
    write_files("d", "01-A/01-x.txt 01-A/06-x.txt 04-B/a.txt 05-C/a.txt")
    write_file("o", "B\nC\nA\n")
    expect run_command("apply d o") == CommandResult {
      exit_code: 1,
      stderr: "makeroom: two things would have the path 06-A/06-x.txt\n",
    }
  })
}

test "plan prints the table, and changes nothing" with scenarios {
  on_machine(() => {
    write_small_course()
    before = run_command("outline c")
    write_file("o", "Basics\n  Hello\n  Loops\nData\n  Lists\n  Sets\n  Maps\n")
    expect run_command("plan c o") == CommandResult { stdout: "{header}added,,02-Data/03-Sets\n" }
    expect run_command("outline c") == before
  })
}

test "a mistake in the outline is reported with its line" with scenarios {
  on_machine(() => {
    write_small_course()
    write_file("o", "Basics\nText <- 03-Text\n")
    expect run_command("plan c o") == CommandResult {
      exit_code: 1,
      stderr: "makeroom: line 2: the course has no folder 03-Text\n",
    }
  })
}

test "padding widens to save a number only on request" with scenarios {
  on_machine(() => {
    write_file("d/5-A/.keep", "")
    write_file("d/9-B/.keep", "")
    write_file("o", "A\nB\nC")
    expect run_command("plan d o").stdout == "{header}moved,9-B,6-B\nadded,,7-C\n"
    expect run_command("plan d o --keep-numbers").stdout
      == "{header}moved,5-A,05-A\nmoved,9-B,09-B\nadded,,10-C\n"
  })
}

const reordered = "Basics\n  Hello\nData\n  Lists\n  Loops\n  Sets\n"

test "apply inserts, moves and removes, but only removes on request" with scenarios {
  on_machine(() => {
    write_small_course()
    write_file("o", reordered)
    expect run_command("apply c o") == CommandResult {
      exit_code: 1,
      stderr: "makeroom: \"02-Data/05-Maps\" isn't in the outline\n"
        + "makeroom: nothing was changed. To set those aside, add --remove\n",
    }

    applied = run_command("apply c o --remove")
    expect applied.exit_code == 0
    expect applied.stdout == """
      change,old path,new path
      moved,01-Basics/02-Loops,02-Data/02-Loops
      moved,01-Basics/02-Loops/01-02-slides.pdf,02-Data/02-Loops/02-02-slides.pdf
      removed,02-Data/05-Maps,
      removed,02-Data/05-Maps/notes.txt,
      added,,02-Data/03-Sets

      """
    expect run_command("outline c").stdout == "# The course after change 1.\n{reordered}"
    expect read_file("c/02-Data/02-Loops/02-02-slides.pdf") == "02-Loops/01-02-slides.pdf"
    expect read_file("c/.makeroom/1/removed/2/05-Maps/notes.txt") == "05-Maps/notes.txt"
    expect read_file("c/.makeroom/1/paths.csv") == applied.stdout
  })
}

// ## Interruptions, and two runs at once

test "a course can't be read until an interrupted change is rolled back" with scenarios {
  on_machine(() => {
    write_small_course()
    before = run_command("outline c")
    write_file("c/.makeroom/pending/paths.csv", "")
    expect run_command("outline c").stderr.contains("Run recover")
    expect run_command("recover c").exit_code == 0
    expect run_command("outline c") == before
  })
}

test "a file that's put beside the journal is named and kept, and the lessons are put back"
    with scenarios {
  command = each("recover d", "apply d o")
  on_machine(() => {
    pending = "d/.makeroom/pending"
    write_files(pending, "moving/0/a.txt lesson.txt")
    write_file("o", "A\nB\n")
    write_file("{pending}/gathering.json", `{"moves":[{"old_path":"01-A","new_path":"02-A"}]}`)
    for _ in 0..2 {
      stopped = run_command(command)
      expect read_file("{pending}/lesson.txt") == "lesson.txt"
      expect read_file("d/01-A/a.txt") == "moving/0/a.txt"
      expect stopped.exit_code == 1 and stopped.stdout == ""
      expect stopped.stderr.contains("{pending}/lesson.txt")
    }

    var disk = main_host().edit_disk(shared_disk => shared_disk.at_snapshot())
    with Fs, Disk, FileInfo, FileControl = edit disk {
      io.rename_new("d/.makeroom/pending/lesson.txt", "d/lesson.txt")
    }

    main_host().edit_disk(shared_disk => { shared_disk = disk.at_snapshot() })
    expect run_command(command).exit_code == 0
    expect run_command("outline d").exit_code == 0
  })
}

test "whatever fails, the course is the old one or the new one" with scenarios {
  on_machine(() => {
    write_small_course()
    write_file("o", reordered)
    write_file("empty", "")  // Its plan lists every path.
    check_all_or_nothing("apply c o --remove", reads: ["recover c", "plan c empty"])
  })
}

test "two commands at once act as if one ran after the other" with scenarios {
  set_time_limit(120s)
  second = each("apply c other --remove", "outline c", "recover c")
  on_machine(() => {
    write_small_course()
    write_file("o", reordered)
    write_file("other", "Data\n  Maps\n  Hello\n")
    check_concurrent("apply c o --remove", second)
  })
}

// ## Applying an outline again

test "applying an outline again changes nothing, though its paths now mean other folders"
    with scenarios {
  on_machine(() => {
    write_file("d/01-A/01-Quiz/q", "from A")
    write_file("d/02-B/01-Quiz/q", "from B")
    write_file("o", "A\n Quiz <- 02-B/01-Quiz\nB\n Quiz <- 01-A/01-Quiz\n+ C\n")
    expect run_command("apply d o").exit_code == 0
    expect run_command("apply d o") == CommandResult {
      stdout: header,
      stderr: "makeroom: the course already matches the outline\n"
        + "makeroom: the table of the latest change is in d/.makeroom/1/paths.csv\n",
    }

    expect read_file("d/01-A/01-Quiz/q") == "from B"
  })
}

test "an outline that removes, retitles and adds is only carried out once" with scenarios {
  on_machine(() => {
    write_files("d", "01-A/a.txt 02-B/b.txt 03-C/c.txt")
    write_file("o", "A\nD <- 03-C\n+ Quiz\n")
    refused = run_command("apply d o")
    expect refused.exit_code == 1 and refused.stdout == "" and refused.stderr.contains("--remove")

    applied = run_command("apply d o --remove")
    expect applied.exit_code == 0
    expect applied.stdout == """
      change,old path,new path
      removed,02-B,
      removed,02-B/b.txt,
      moved,03-C,03-D
      moved,03-C/c.txt,03-D/c.txt
      added,,04-Quiz

      """

    again = run_command("apply d o --remove")
    expect again.exit_code == 0 and again.stdout == header and again.stderr.contains("already")
  })
}

// Prints the outline of d/, trades two of its lessons' lines, and applies it.
fn trade_lines(first: Int, second: Int) {
  var lines = run_command("outline d").stdout.lines().map(line => "{line}")
  comments = lines.count(line => line.starts_with("#"))
  lines.swap(comments + first, comments + second)
  write_file("o", lines.join("\n"))
  expect run_command("apply d o").exit_code == 0
}

test "namesakes that have traded places can trade back" with scenarios {
  on_machine(() => {
    write_files("d", "00-A/f 01-Quiz/f 02-Quiz/f 03-B/f")
    write_file("d/03-B/g", "This makes B the one that keeps its number.")
    trade_lines(1, 2)
    expect read_file("d/01-Quiz/f") == "02-Quiz/f"
    trade_lines(1, 2)
    expect read_file("d/01-Quiz/f") == "01-Quiz/f"
  })
}

// The lessons in d/ that have these titles, in the order of their names.
fn lessons_titled(titles: [Text]) -> List<Text> {
  paths = List
    .filled_by(10, number => number)
    .flat_map(number => { Set.of(titles).keys().map(title => "0{number}-{title}") })

  paths.filter(path => read_file("d/{path}/f") is not none)
}

test "each outline that's printed and edited is followed, and only once" with scenarios {
  titles: List<Text> = if each(true, false) { ["Quiz", "Quiz"] } else { ["Quiz", "Test"] }
  trades = [each(true, false), each(true, false), true]
  on_machine(() => {
    write_files("d", "00-A/f 03-B/f 03-B/g")
    var files: List<Text> = ["one", "two"]
    for at, title in titles { write_file("d/0{at + 1}-{title}/f", files[at]) }

    for is_traded in trades {
      var paths = lessons_titled(titles)
      if is_traded {
        paths.reverse()
        files.reverse()
      }

      printed = run_command("outline d").stdout
      comments = printed.lines().filter(line => line.starts_with("#")).join("\n")
      write_file("o", "{comments}\nA\n{titles[0]} <- {paths[0]}\n{titles[1]} <- {paths[1]}\nB")
      for _ in 0..2 {
        expect run_command("apply d o").exit_code == 0
        expect lessons_titled(titles).filter_map(path => read_file("d/{path}/f")) == files
      }
    }
  })
}

test "an outline is applied again if the course was restored from a backup" with scenarios {
  on_machine(() => {
    write_file("d/07-A/a", "")
    for path in ["o", "d/.makeroom/1/outline.txt"] { write_file(path, "B <- 07-A") }
    expect run_command("apply d o").stdout == "{header}moved,07-A,07-B\nmoved,07-A/a,07-B/a\n"
  })
}
