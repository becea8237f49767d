// When a COURSE is refused for seeming to be one chapter.
import server/scenarios { CommandResult, run_command, write_file }
import ./helpers { header, on_machine, write_files }

fn needs_top_folder(file: Str) -> CommandResult {
  CommandResult {
    exit_code: 1,
    stderr: "makeroom: \"{file}\" repeats the number of the folder that was given, so that seems "
      + "to be a chapter. Give the course's top folder\n",
  }
}

test "one chapter is refused if a file that moves repeats its number" with scenarios {
  command = each("plan", "apply")
  given = each("d/01-Basics", "d/01-Basics/", "d/01-Basics/.", "d/01-Basics/01-Hello/..")
  on_machine(() => {
    write_files(
      "d/01-Basics",
      "01-Hello/01-01-slides.pdf 02-Loops/01-02-slides.pdf 03-Functions/01-03-slides.pdf",
    )
    write_file("o", "Loops\nFunctions\nHello\n")
    expect run_command("{command} {given} o") == needs_top_folder("01-Hello/01-01-slides.pdf")
    expect run_command("outline {given}") == CommandResult { stdout: "Hello\nLoops\nFunctions\n" }
  })
}

test "one chapter is refused if a file would keep a name that's out of date" with scenarios {
  on_machine(() => {
    write_files("d", "02-Data/01-Lists/02-01-slides.pdf 02-Data/02-Maps/a.md 02-Data/03-Sets/a.md")
    write_file("o", "Maps\nSets\nLists\n")

    expect run_command("plan d/02-Data/ o") == needs_top_folder("01-Lists/02-01-slides.pdf")
    write_file("o", "Lists\nSets\nMaps\n")
    expect run_command("plan d/02-Data/ o").exit_code == 0
  })
}

test "a course's top folder may have a number" with scenarios {
  on_machine(() => {
    write_files("101-Python/01-Basics", "01-Hello/01-01-slides.pdf 02-Loops/a.md 03-Functions/a.md")
    write_file("o", "Basics\n  Loops\n  Functions\n  Hello\n")
    expect run_command("plan 101-Python o") == CommandResult {
      stdout: header
        + "moved,01-Basics/01-Hello,01-Basics/04-Hello\n"
        + "moved,01-Basics/01-Hello/01-01-slides.pdf,01-Basics/04-Hello/01-04-slides.pdf\n",
    }
  })
}

// ## Generated chapters

table Number | text: Str {
  one        | "01"
  two        | "02"
  narrow     | "1"
}

type Numbers = List<Number> where it.size <= 2
type Digit = Int where 0 <= it <= 3

// A lesson, and its one file. The file's name starts with `extra`, and then `levels` of the numbers
// of its lessons and its chapter.
data Lesson {
  parent: Digit,
  rank: Digit,
  is_removed: Bool,
  extra: Numbers,
  levels: Digit,
  is_in_code: Bool,
}

type Lessons = List<Lesson> where it.size <= 4

fn Lesson.parent_id(self, id: Int) -> Int? {
  if @parent < id { @parent } else { none }
}

fn lines_below(lessons: Lessons, parent: Int?, indent: Str) -> Text {
  List
    .filled_by(lessons.size, id => id)
    .filter(id => lessons[id].parent_id(id) == parent and not lessons[id].is_removed)
    .sorted_by(id => lessons[id].rank)
    .map(id => "{indent}T{id}\n{lines_below(lessons, id, "{indent} ")}")
    .join("")
}

test "a chapter is refused just when a changed file repeats its number, or else planned as from the top" (
  number: Number,
  lessons: Lessons,
) with scenarios {
  chapter = "{number.text}-Part"
  var folders = List<Text>(), numbers = List<List<Text>>()
  var files = List<Text>(), repeating = List<Text>()
  for id, lesson in lessons {
    parent = lesson.parent_id(id)
    folders.push("{parent.map(at => folders[at]) else ""}0{id + 1}-T{id}/")
    above: List<Text> = parent.map(at => numbers[at]) else [number.text]
    numbers.push(above + ["0{id + 1}"])
    leading = lesson.extra.map(each => "{each.text}") + numbers[id].last_items(lesson.levels)
    start = leading.map(digits => "{digits}-").join("")
    files.push("{folders[id]}{if lesson.is_in_code { "code/" } else { "" }}{start}file")
    if "-{start}".contains("-{numbers[id].join("-")}-") { repeating.push(files[id]) }
  }

  on_machine(() => {
    for top in ["d/{chapter}", "unnumbered"] { write_files(top, "{files.join(" ")} .keep") }

    write_file("o", lines_below(lessons, none, ""))
    write_file("whole", "Part\n{lines_below(lessons, none, " ")}")
    unchecked = run_command("plan unnumbered o")
    given = run_command("plan d/{chapter} o")
    changed = repeating.filter(path => unchecked.stdout.contains("d,{path},"))
    if changed.is_empty() {
      expect given == unchecked
      expect given.stdout == run_command("plan d whole").stdout.replace(",{chapter}/", ",")
    } else {
      expect changed.any(path => given == needs_top_folder(path))
    }
  })
}
