// These tests run the real main on a simulated machine.
import server/scenarios { CommandResult, run_command, write_file }

// Runs a test's commands on a machine that has a small course in c/.
fn with_course(scene: fn()) {
  scenarios.run(
    main,
    autostart: false,
    files: [
      ("c/01-Basics/01-Hello/01-01-slides.pdf", "hello"),
      ("c/01-Basics/02-Loops/01-02-slides.pdf", "loops"),
      ("c/02-Data/01-Lists/notes.txt", "lists"),
      ("c/02-Data/05-Maps/notes.txt", "maps"),
      ("c/.git/01-Hidden/HEAD", "hidden"),
    ],
    scene,
  )
}

test "outline prints the course" with scenarios {
  with_course(() => {
    expect run_command("outline c")
      == CommandResult { stdout: "Basics\n  Hello\n  Loops\nData\n  Lists\n  Maps\n" }
    expect run_command("outline x")
      == CommandResult { exit_code: 1, stderr: "makeroom: \"x\": no such file or folder\n" }
  })
}

test "a course may have another separator" with scenarios {
  with_course(() => {
    write_file("d/1. 1.5 Volts/a", "")
    expect run_command("outline d -s '. '") == CommandResult { stdout: "1.5 Volts\n" }
    expect run_command("outline d -s /").exit_code == 2
  })
}
