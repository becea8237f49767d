// What main.tests and the tests in this folder share. They run the real main on a simulated
// machine.
import server/scenarios { run_command, write_file }
import /src/main

// Runs a test's commands on a machine whose disk starts empty.
pub fn on_machine(scene: fn()) { scenarios.run(main.main, autostart: false, scene) }

// Makes these files, whose paths have spaces between them, in the folder. Each holds that path.
pub fn write_files(folder: Str, paths: Str) {
  for path in paths.words() { write_file("{folder}/{path}", path) }
}

pub fn write_small_course() {
  write_files("c/01-Basics", "01-Hello/01-01-slides.pdf 02-Loops/01-02-slides.pdf")
  write_files("c/02-Data", "01-Lists/notes.txt 05-Maps/notes.txt")
  write_files("c/.git", "01-Hidden/HEAD")
}

pub const header = "change,old path,new path\n"

pub fn apply_outline(wanted: Str, options: Str) {
  write_file("o", wanted)
  expect run_command("apply d o --remove {options}").exit_code == 0
}

// What `outline` lists for d/ once it has been changed.
pub fn printed_outline(options: Str) -> Text {
  printed = run_command("outline d {options}").stdout
  (heading, some(rest)) = printed.cut('\n') else panic("there's a heading")
  expect heading.starts_with("# The course after change ")
  rest
}

pub fn outline_after(wanted: Str, options: Str = "") -> Text {
  apply_outline(wanted, options)
  printed_outline(options)
}

pub fn left_out(name: Str) -> Text {
  "# \"{name}\" is left out, since its number may be part of its title.\n"
}

pub fn kept_warning(path: Str) -> Text {
  "makeroom: \"{path}\" keeps its name, since its number may not be a position\n"
}
