// Rearranges generated courses on a fake disk, and checks the result against the spec's words.
import io
import system { FakeDisk }
import ./journal
import ./outline
import ./plan { Plan }
import ./survey

with Fs, Disk, FileInfo, FileControl = FakeDisk.new()

type Digit = Int where 0 <= it <= 9
type Fate = stays | moves | added | removed
data Lesson { number: Digit, old_parent: Digit, new_parent: Digit, rank: Digit, fate: Fate }
type Lessons = List<Lesson> where it.size <= 12

// Each title starts with the same digits as its position.
fn title_of(lessons: [Lesson], id: Int) -> Text { "{lessons[id].number}-Topic{id}" }

// A lesson's parent is an earlier lesson, or none at the top.
fn old_parent(lessons: [Lesson], id: Int) -> Int? {
  parent = lessons[id].old_parent
  if parent < id and lessons[parent].fate is not :added { parent } else { none }
}

fn new_parent(lessons: [Lesson], id: Int) -> Int? {
  lesson = lessons[id]
  parent = if lesson.fate is :stays { lesson.old_parent } else { lesson.new_parent }
  if parent < id and lessons[parent].fate is not :removed { parent } else { none }
}

fn old_folder(lessons: [Lesson], id: Int) -> Text {
  above = old_parent(lessons, id).map(parent => old_folder(lessons, parent) + "/") else ""
  "{above}{lessons[id].number}-{title_of(lessons, id)}"
}

fn new_children(lessons: [Lesson], parent: Int?) -> List<Int> {
  List
    .filled_by(lessons.size, id => id)
    .filter(id => lessons[id].fate is not :removed and new_parent(lessons, id) == parent)
    .sorted_by(id => lessons[id].rank)
}

fn outline_text(lessons: [Lesson], parent: Int?, indent: Str) -> Text {
  new_children(lessons, parent)
    .map(id => "{indent}{title_of(lessons, id)}\n" + outline_text(lessons, id, "{indent} "))
    .join("")
}

// A lesson's folder, a file that repeats all of its numbers, and one that's named after its title.
// A file from the top level has only its lesson's number, wherever that goes.
fn paths_of(folder: Str, lessons: [Lesson], id: Int) -> List<Text> {
  numbers = folder.split('/').map(name => name.cut('-').0)
  repeated = numbers.last_items(if old_parent(lessons, id) is none { 1 } else { numbers.size })
  [folder, "{folder}/{repeated.join(".")}_slides", "{folder}/{title_of(lessons, id)}.txt"]
}

// Checks the lessons below `parent`, whose path is `above`, and notes each one's folder.
fn visit(
  course: io.Folder,
  lessons: [Lesson],
  parent: Int?,
  above: Str,
  edit found: Map<Int, Text>,
) {
  entries = course.list(above.trim_suffix("/"))
  names = entries
    .filter(entry => entry.stat.kind is :folder and entry.name != ".makeroom")
    .map(entry => entry.name)
    .sorted()
  children = new_children(lessons, parent)
  expect names.map(name => "{name.cut('-').1 else ""}") == children.map(id => title_of(lessons, id))
  for at, id in children {
    found[id] = above + names[at]
    visit(course, lessons, id, "{above}{names[at]}/", edit found)
  }
}

test "names sort as the outline does, and the table leads to every file" (lessons: Lessons) {
  course = io.Folder.open_or_create("course")
  for id, lesson in lessons {
    if lesson.fate is :added { continue }
    paths = paths_of(old_folder(lessons, id), lessons, id)
    course.make_folders(paths[0])
    for at in 1..3 { course.save(paths[at], "{id}.{at}") }
  }

  wanted = outline.parse(outline_text(lessons, none, ""))
  plan = Plan.new(survey.read_course(course, "-"), wanted, :paths)
  journal.carry_out(course, plan, "")

  var found = Map<Int, Text>(), rows: List<Text> = ["change,old path,new path"]
  visit(course, lessons, none, "", edit found)
  for id, lesson in lessons {
    before = paths_of(old_folder(lessons, id), lessons, id)
    match lesson.fate {
      :added => rows.push("added,,{found[id]}")
      :removed => rows += before.map(path => "removed,{path},")
      :stays | :moves => for at, path in paths_of(found[id], lessons, id) {
        if at > 0 { expect course.read_text(path) == "{id}.{at}" }
        if path != before[at] { rows.push("moved,{before[at]},{path}") }
      }
    }
  }

  expect plan.path_table().utf8_lossy().lines().sorted().join("\n") == rows.sorted().join("\n")
  expect Plan.new(survey.read_course(course, "-"), wanted, :paths) == Plan { settled: plan.settled }
}
