// These tests run the real main on a simulated machine.
import server/scenarios { CommandResult, run_command, write_file }

// Runs a test's commands on a machine that has a small course in c/.
fn with_course(scene: fn()) {
  scenarios.run(
    main,
    autostart: false,
    files: [
      ("c/01-Basics/01-Hello/01-01-slides.pdf", "hello"),
      ("c/01-Basics/02-Loops/01-02-slides.pdf", "loops"),
      ("c/02-Data/01-Lists/notes.txt", "lists"),
      ("c/02-Data/05-Maps/notes.txt", "maps"),
      ("c/.git/01-Hidden/HEAD", "hidden"),
    ],
    scene,
  )
}

test "outline prints the course" with scenarios {
  with_course(() => {
    expect run_command("outline c")
      == CommandResult { stdout: "Basics\n  Hello\n  Loops\nData\n  Lists\n  Maps\n" }
    expect run_command("outline x")
      == CommandResult { exit_code: 1, stderr: "makeroom: \"x\": no such file or folder\n" }
  })
}

test "a course may have another separator" with scenarios {
  with_course(() => {
    write_file("d/1. 1.5 Volts/a", "")
    expect run_command("outline d -s '. '") == CommandResult { stdout: "1.5 Volts\n" }
    expect run_command("outline d -s /").exit_code == 2
  })
}

const header = "change,old path,new path\n"

test "plan prints the table, and changes nothing" with scenarios {
  with_course(() => {
    before = run_command("outline c")
    write_file("o", "Basics\n  Hello\n  Loops\nData\n  Lists\n  Sets\n  Maps\n")
    expect run_command("plan c o") == CommandResult { stdout: "{header}added,,02-Data/03-Sets\n" }
    expect run_command("outline c") == before
  })
}

test "a mistake in the outline is reported with its line" with scenarios {
  with_course(() => {
    write_file("o", "Basics\nText <- 03-Text\n")
    expect run_command("plan c o") == CommandResult {
      exit_code: 1,
      stderr: "makeroom: line 2: the course has no folder 03-Text\n",
    }
  })
}

test "padding widens to save a number only on request" with scenarios {
  with_course(() => {
    write_file("d/5-A/.keep", "")
    write_file("d/9-B/.keep", "")
    write_file("o", "A\nB\nC")
    expect run_command("plan d o").stdout == "{header}moved,9-B,6-B\nadded,,7-C\n"
    expect run_command("plan d o --keep-numbers").stdout
      == "{header}moved,5-A,05-A\nmoved,9-B,09-B\nadded,,10-C\n"
  })
}
