// Which links `plan` and `apply` warn of.
import file_details
import io
import system
import server/scenarios { CommandResult, main_host, run_command, write_file }
import /src/course { name_of }
import ./helpers { header, on_machine, write_files }

fn make_link(path: Str, target: Str) {
  main_host().edit_disk(disk => {
    with Fs, Disk, FileInfo, FileControl = edit disk {
      file_details.make_symlink(system.any_path(target), system.any_path(path))
    }
  })
}

fn link_warning(path: Str) -> Text {
  "makeroom: \"{path}\" is a link that will no longer lead where it does now\n"
}

test "a link is warned of if its target moves without it" with scenarios {
  on_machine(() => {
    write_files("d", "01-A/.keep 02-B/.keep 03-C/data.csv")
    write_file("o", "C\nA\nB\n")
    make_link("d/01-A/data", "../03-C/data.csv")
    make_link("d/03-C/latest", "data.csv")
    stdout = "{header}moved,03-C,00-C\nmoved,03-C/data.csv,00-C/data.csv\n"
      + "moved,03-C/latest,00-C/latest\n"
    expect run_command("plan d o") == CommandResult { stdout, stderr: link_warning("01-A/data") }
    expect run_command("apply d o") == CommandResult {
      stdout,
      stderr: link_warning("01-A/data")
        + "makeroom: the table of the latest change is in d/.makeroom/1/paths.csv\n",
    }

    expect follow_links()["latest"].inode is not none
  })
}

// The links that `plan` warns of, among these, when C moves to the front and X into it.
fn warned_links(links: [(Str, Str)]) -> Text {
  write_files("d", "01-A/01-X/f 01-A/02-Y/f 02-B/f 03-C/f")
  write_file("o", "C\n X\nA\nB\n")
  for (path, target) in links { make_link("d/{path}", target) }
  planned = run_command("plan d o")
  expect planned.exit_code == 0
  planned.stderr.lines().filter_map(line => line.split('"').get(1)).join(" ")
}

test "a link's text is all that counts, so other links aren't followed" with scenarios {
  on_machine(() => {
    links = [
      ("shared", "03-C"),
      ("02-B/through", "../shared/f"),
      ("02-B/second", "../shared"),
      ("03-C/b", "../02-B"),
      ("02-B/through_moved", "../03-C/b/f"),
      ("02-B/circle", "circle"),
    ]
    expect warned_links(links) == "02-B/through_moved shared"
  })
}

test "a link that's renamed only breaks those that lead to it" with scenarios {
  on_machine(() => {
    expect warned_links([("03-C/03-link", "f"), ("03-C/other", "03-link")]) == "03-C/other"
  })
}

test "a link out of the course only breaks at another depth" with scenarios {
  on_machine(() => {
    links = [("01-A/01-X/out", "../../../x"), ("03-C/out", "../../x")]
    expect warned_links(links) == ""
    write_file("o", "A\nB\nC\nX\n")
    expect run_command("plan d o").stderr == link_warning("01-A/01-X/out")
  })
}

test "a link that keeps its path in a new chapter doesn't keep the old one's files" with scenarios {
  on_machine(() => {
    write_files("d", "01-A/data 01-A/01-X/f")
    write_file("o", "+ A\n X\n")
    make_link("d/01-A/01-X/up", "../data")
    expect run_command("plan d o").stderr == link_warning("01-A/01-X/up")
  })
}

test "absolute, hidden, removed and broken links get no warning" with scenarios {
  on_machine(() => {
    links = [
      ("02-B/absolute", "/here/d/03-C/f"),
      ("02-B/.hidden", "../03-C/f"),
      ("01-A/02-Y/removed", "../../03-C/f"),
      ("02-B/broken", "../03-C/missing"),
    ]
    expect warned_links(links) == ""
  })
}

// ## Generated links

type Digit = Int where 0 <= it <= 3

// Every lesson has the same title and the same files, so one often takes another's path.
data Namesake { parent: Digit, new_parent: Digit, rank: Digit, fate: Fate }
type Fate = stays | moves | removed | replaced

// What a target has after the path of a lesson.
table Ending | text: Str {
  lesson     | "."
  chapter    | ".."
  file       | "data"
  slashed    | "data/"
  renamed    | "01-slides"
  hidden     | ".cache/data"
  not_hidden | ".missing"
  missing    | "missing/../data"
  material   | "code//../code/data"
  first      | "01-T/data"
  neighbor   | "../02-T/data"
}

// How a target gets from the link's lesson to the other.
type Route = direct | by_top | by_outside | by_lesson(Digit)

data Link { from: Digit, is_in_code: Bool, route: Route, to: Digit, ending: Ending }

type Namesakes = List<Namesake> where 1 <= it.size <= 4
type Links = List<Link> where it.size <= 8

// The names in each lesson's path.
fn namesake_paths(lessons: Namesakes) -> List<List<Text>> {
  var paths = List<List<Text>>(), counts = Map<List<Text>, Int>()
  for lesson in lessons {
    above: List<Text> = paths.get(lesson.parent) else []
    counts.increment(above)
    paths.push(above + ["0{counts[above]}-T"])
  }

  paths
}

fn namesake_lines(lessons: Namesakes, parent: Int?, indent: Str) -> Text {
  var text = ""
  for id in List.filled_by(lessons.size, id => id).sorted_by(id => lessons[id].rank) {
    lesson = lessons[id]
    above = if lesson.fate is :moves { lesson.new_parent } else { lesson.parent }
    new_parent: Int? = if above < id { above } else { none }
    if lesson.fate is :removed or new_parent != parent { continue }
    path = namesake_paths(lessons)[id].join("/")
    text.add(if lesson.fate is :replaced { "{indent}+ T\n" } else { "{indent}T <- {path}\n" })
    text.add(namesake_lines(lessons, id, "{indent} "))
  }

  text
}

fn Link.folder(self, paths: [List<Text>]) -> List<Text> {
  var folder = copy paths[@from % paths.size]
  if @is_in_code { folder.push("code") }
  folder
}

fn Link.target(self, paths: [List<Text>]) -> Text {
  from = @folder(paths)
  to = paths[@to % paths.size]
  var shared = 0
  while @route is :direct and from.get(shared) is some(name) and to.get(shared) == name {
    shared += 1
  }

  detour: Text = match @route {
    :direct | :by_top => ""
    :by_outside => "../d/"
    :by_lesson(id) => "{paths[id % paths.size][0]}/../"
  }

  down = to[shared..].map(name => "{name}/").join("")
  "{"../".repeat(from.size - shared)}{detour}{down}{@ending.text}"
}

// A link in d/, and the file or folder that the disk finds at its end.
data Found { path: Text, inode: Int? }

// They're listed by their names.
fn follow_links() -> Map<Text, Found> {
  var disk = main_host().edit_disk(shared_disk => shared_disk.at_snapshot())
  with Fs, Disk, FileInfo, FileControl = edit disk {
    links = io.walk("d", below => below != ".makeroom").filter(entry => entry.stat.kind is :link)
    Map.of(links, link => {
      inode = file_details.metadata(system.any_path("d/{link.name}"), follow: true)?.inode
      ("{name_of(link.name)}", Found { path: link.name, inode })
    })
  }
}

// Whether the target passes a name outside the course, other than the course's own.
fn strays(link: Str, target: Str) -> Bool {
  var names = "d/{link}/..".split('/').map(name => "{name}")
  names.truncate(names.size - 2)
  for name in target.split('/').filter(name => name != "" and name != ".") {
    if name != ".." { names.push(name) } else if names.pop() is none { return true }
    if names.first() is some(first) and first != "d" { return true }
  }

  false
}

test "the links that are warned of are those that the disk then follows to something else" (
  lessons: Namesakes,
  links: Links,
) with scenarios {
  paths = namesake_paths(lessons)
  on_machine(() => {
    for path in paths {
      write_files("d/{path.join("/")}", "data 01-slides .cache/data code/data")
    }

    for at, link in links {
      make_link("d/{link.folder(paths).join("/")}/link{at}", link.target(paths))
    }

    write_file("o", namesake_lines(lessons, none, ""))
    before = follow_links()
    planned = run_command("plan d o")
    applied = run_command("apply d o --remove")
    expect planned.exit_code == 0 and applied.exit_code == 0
    expect applied.stderr.starts_with(planned.stderr)

    after = follow_links()
    for at, link in links {
      was = before["link{at}"]
      is_warned = planned.stderr.contains(link_warning(was.path))
      now = after.get("link{at}") else {
        expect not is_warned
        continue
      }

      // The program can't look outside the course, so it takes every name there to exist.
      is_unknown = was.inode is none and strays(now.path, link.target(paths))
      expect is_warned == (now.inode != was.inode or is_unknown)
    }
  })
}
