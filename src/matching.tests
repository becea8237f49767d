import ./course { NumberedNode, top }

// What each line is about. The listing has spaces between its paths, and a folder's ends in a
// slash.
fn lessons(listing: Str, text: Str, extensions: [Text] = ["mp4", "pdf"]) -> Text {
  course = Course.new(listing.words().map(path => "{path}"), "-", extensions: extensions)
  found = Matching.new(course, outline.parse(text)).node_of
  found[1..].map(node => node.map(id => course.nodes[id].path) else "new").join(" ")
}

// The same for a course that has only folders, so their slashes are left out.
fn folders(listing: Str, text: Str) -> Text {
  lessons(listing.words().map(path => "{path}/").join(" "), text, extensions: [])
}

const two_chapters = "01-A 01-A/01-Loops 01-A/01-Loops/01-Quiz 01-A/02-Quiz 02-B 02-B/01-Quiz"

test "a title is looked for in its own chapter first" {
  expect folders(two_chapters, "B\n Quiz\nA\n Quiz") == "02-B 02-B/01-Quiz 01-A 01-A/02-Quiz"
}

test "a lesson that moves brings its own parts, and a title that's left over is new" {
  expect folders(two_chapters, "C\n Quiz\nA\n Quiz\nB\n Loops\n  Quiz\n Quiz")
    == "new new 01-A 01-A/02-Quiz 02-B 01-A/01-Loops 01-A/01-Loops/01-Quiz 02-B/01-Quiz"
}

test "a lesson can be taken from a chapter that's removed" {
  expect folders(two_chapters, "Loops") == "01-A/01-Loops"
}

test "a line that could mean several namesakes is refused" {
  expect folders("01-A 01-A/01-Q 02-B 02-B/01-Q", "Q") fails :ambiguous(1, [
    "01-A/01-Q", "02-B/01-Q",
  ])
  expect folders("01-Q 02-Q", "Q") fails :ambiguous(1, _)
  expect folders("01-Q", "Q\nQ") fails :ambiguous(1, _)
  expect folders("01-Q 02-Q", "Q\nQ") == "01-Q 02-Q"
  expect folders("01-Q 02-Q", "Q\n+ Q\nQ <- 01-Q") == "02-Q new 01-Q"
}

test "a path has to name a folder, once" {
  expect folders("01-A", "B <- 02-A") fails :no_such_folder(1, "02-A")
  expect folders("01-A", "B <- /") fails :no_such_folder(1, "")
  expect folders("01-A", "B <- 01-A\nC <- 01-A") fails :used_twice(2, "01-A")
}

test "a whole name can be a title" {
  expect folders("01-A 12-Factor 3D", "+ Factor\n12-Factor\n3D") == "new 12-Factor 3D"
  expect folders("01-A 02-01-A", "A\n01-A") == "01-A 02-01-A"
}

test "a lesson's materials are only taken by path" {
  listing = "01-A 01-A/code 01-A/code/01-Setup"
  expect folders(listing, "A\ncode\nSetup") == "01-A new new"
  expect folders(listing, "Setup <- 01-A/code/01-Setup") == "01-A/code/01-Setup"
}

test "a wrong separator doesn't lead to an empty copy of the course" {
  expect folders("01_Intro", "Intro") fails :other_separator(1, "01_Intro")
  expect folders("01_Intro", "+ Intro") == "new"
}

test "a lesson can move to a chapter where another folder looks like it" {
  expect folders("01-A 01-A/Quiz 02-B 02-B/01-Quiz", "A\n Quiz\nB") == "01-A 02-B/01-Quiz 02-B"
  expect folders("01-A 01-A/01-Recap 2024-Recap", "A\nRecap") == "01-A 01-A/01-Recap"
  expect folders("10-A 10-A/10-Tips 20-B 20-B/10-10-Tips", "A\n Tips\n 10-Tips\nB")
    == "10-A 10-A/10-Tips 20-B/10-10-Tips 20-B"
}

test "a line that may be new doesn't take a lesson from its own line" {
  expect folders("10-Tips", "Tips\n10-Tips") fails :ambiguous(2, ["10-Tips"])
  expect folders("10-Tips", "Tips\n+ 10-Tips") == "10-Tips new"
  expect folders("10-Tips", "Tips <- 10-Tips\n10-Tips") == "10-Tips new"
}

test "a line that may be new doesn't fetch a folder in doubt, and drop its number" {
  expect folders("01-A 2024-Recap", "A\n Recap") fails :ambiguous(2, ["2024-Recap"])
  expect folders("01-A 2024-Recap", "A\n 2024-Recap") == "01-A 2024-Recap"
}

test "a line that may be new doesn't take a folder in doubt in its own chapter" {
  expect folders("01-A 2024-Recap", "A\nRecap") fails :ambiguous(2, ["2024-Recap"])
  expect folders("01-A 2024-Recap Recap", "A\nRecap") fails :ambiguous(2, ["2024-Recap"])
  expect folders("2023-Recap 2024-Recap", "Recap\nRecap") fails :ambiguous(1, ["2023-Recap"])
  expect folders("01-A 2024-Recap", "A\n2024-Recap\nRecap") == "01-A 2024-Recap new"
  expect folders("01-Recap 2024-Recap", "Recap") == "01-Recap"
}

test "a folder in doubt that a line names has first claim on the lines below it" {
  listing = "02-Quiz 02-Quiz/01-Tips 02-Quiz/05-4-Quiz 4-Quiz 4-Quiz/01-Tips"
  expect folders(listing, "4-Quiz\n Tips\nQuiz\n 4-Quiz")
    == "4-Quiz 4-Quiz/01-Tips 02-Quiz 02-Quiz/05-4-Quiz"
}

test "a folder in doubt that moves has first claim on the titles and whole names below it" {
  listing = "01-A 02-B 02-B/01-Q 02-B/2023-X 2024-R 2024-R/01-Q 2024-R/2023-X"
  line = each("2024-R", "2024-R <- 2024-R")
  expect folders(listing, "A\n {line}\n  {each("Q", "01-Q")}\n  2023-X")
    == "01-A 2024-R 2024-R/01-Q 2024-R/2023-X"
}

test "a folder that moves can still take a lesson that it doesn't have, or has given up" {
  listing = "01-A 02-B 02-B/01-Q 02-B/02-T 2024-R 2024-R/01-Q"
  expect folders(listing, "A\n 2024-R\n  Q\n  T") == "01-A 2024-R 2024-R/01-Q 02-B/02-T"
  expect folders(listing, "A\n 2024-R\n  Q\nQ <- 2024-R/01-Q")
    == "01-A 2024-R 02-B/01-Q 2024-R/01-Q"
}

test "a line is refused if it could also mean a namesake in a folder that moves" {
  listing = "01-A 02-B 02-B/01-Q 2024-R 2024-R/01-Q"
  line = each("2024-R", " 2024-R", " 2024-R <- 2024-R")
  expect folders(listing, "A\n{line}\nQ") fails :ambiguous(3, ["02-B/01-Q", "2024-R/01-Q"])
  expect folders("01-Q 01-Q/X 01-Q/X/01-Q", "A\n Q\n  X") == "new 01-Q 01-Q/X"
}

// ## Lesson files

test "a file's line is matched as a folder's is" {
  listing = "01-A/ 01-A/01-X.mp4 01-A/02-Y.mp4 01-A/Z.mp4 02-B/ 02-B/01-X.mp4"
  expect lessons(listing, "B\n X.mp4\n Y.mp4\nA\n Z.mp4\n X.mp4")
    == "02-B 02-B/01-X.mp4 01-A/02-Y.mp4 01-A 01-A/Z.mp4 01-A/01-X.mp4"
  expect lessons(listing, "W.mp4 <- 02-B/01-X.mp4") == "02-B/01-X.mp4"
  expect lessons(listing, "X.mp4") fails :ambiguous(1, _)
  expect lessons("01-A/ 2024-X.mp4", "A\nX.mp4") fails :ambiguous(2, ["2024-X.mp4"])
  expect lessons("01-A/ 2024-X.mp4", "A\n 2024-X.mp4") == "01-A 2024-X.mp4"
}

test "a line that ends in a listed extension has to match, unless it has a +" {
  expect lessons("01-A/ X.mp4", "A\n X.mp4") fails :no_such_file(2, "X.mp4")
  expect lessons("01-X.mp4 01-X.pdf", "X.mp4\nX.pdf") fails :no_such_file(2, "X.pdf")
  expect lessons("code/ code/01-X.mp4", "X.mp4") fails :no_such_file(1, "X.mp4")
  expect lessons("01-X.mp4/", "X.mp4\n A\n+ Y.mp4\nNode.js") == "01-X.mp4 new new new"
}

test "nothing goes inside a file" {
  expect lessons("01-X.mp4 02-A/", "X.mp4\n {each("A", "+ A")}") fails :below_file(
    2,
    "A",
    "01-X.mp4",
  )
}

test "a path can't change a file's extension, or name what can't be a lesson" {
  title = each("X.pdf", "X", "X.MP4", "Xmp4", ".mp4")
  expect lessons("01-X.mp4", "{title} <- 01-X.mp4") fails :other_extension(1, "01-X.mp4")
  expect lessons("01-X.zip", "X.zip <- 01-X.zip") fails :no_such_lesson(1, "01-X.zip")
  expect lessons("01-X.mp4", "X.mp4 <- 02-X.mp4") fails :no_such_lesson(1, "02-X.mp4")
}

test "a companion can't have a line" {
  ending = each("srt", "pdf", "en.mp4")
  expect lessons("01-X.mp4 01-X.{ending}", "Y.{ending} <- 01-X.{ending}") fails :companion(
    1,
    _,
    "01-X.mp4",
  )
  expect lessons("X.mp4 X.pdf", "X.pdf") fails :companion(1, "X.pdf", "X.mp4")
  expect lessons("X/ X.mp4", "X\nX.mp4") fails :companion(2, "X.mp4", "X")
  expect lessons("X/ X.mp4", "X.mp4") == "X.mp4"
}

test "without --files, a numbered file's line doesn't make a folder" {
  listing = "01-A/ 01-A/code/ 01-A/code/01-X.mp4 Y.mp4"
  expect lessons(listing, "A\nX.mp4", []) fails :needs_files(2, "01-A/code/01-X.mp4")
  expect lessons(listing, "A\n+ X.mp4\nX\nY.mp4", []) == "01-A new new new"
  expect lessons("01-X.mp4 02-X.mp4/", "X.mp4", []) == "02-X.mp4"
  expect lessons("01-X.mp4", "X.mp4 <- 01-X.mp4", []) fails :no_such_folder(1, "01-X.mp4")
  expect lessons("01-X", "X", []) fails :needs_files(1, "01-X")
}

test "a numbered file's line doesn't make a folder if --files lists other extensions" {
  listing = "01-X.mp4 01-X.srt 04-Quiz.pdf"
  expect lessons(listing, "X.mp4\nQuiz.pdf", ["mp4"]) fails :needs_files(2, "04-Quiz.pdf")
  expect lessons(listing, "X.mp4\nX.srt", ["mp4"]) fails :needs_files(2, "01-X.srt")
  expect lessons(listing, "X.mp4\n+ Quiz.pdf\nQuiz", ["mp4"]) == "01-X.mp4 new new"
  expect lessons("04-Quiz.pdf 05-Quiz.pdf/", "Quiz.pdf", ["mp4"]) == "05-Quiz.pdf"
}

// ## Generated courses

// Each of these can be taken for some of the others.
table Name    | text: Str {
  tips        | "Tips"
  tips_at_1   | "01-Tips"
  tips_at_10  | "10-Tips"
  ten_tips    | "20-10-Tips"
  old_tips    | "2024-Tips"
  dated_tips  | "03-2024-Tips"
  quiz        | "Quiz"
  quiz_at_2   | "02-Quiz"
  narrow_quiz | "4-Quiz"
  four_quiz   | "05-4-Quiz"
  part        | "06-Part"
}

type Digit = Int where 0 <= it <= 9

data Draft { name: Name, parent: Digit, new_parent: Digit }

type Drafts = List<Draft> where it.size <= 10

fn course_of(drafts: Drafts) -> Course {
  var paths: List<Text> = [""]
  for draft in drafts {
    paths.push_unique("{paths[draft.parent % paths.size]}{draft.name.text}/")
  }

  Course.new(paths[1..], "-")
}

// What `outline` would list.
fn lessons_in(course: Course, parent: NodeId) -> List<NumberedNode> {
  course.numbered_in(parent)
    .filter(folder => not folder.is_doubtful)
    .flat_map(folder => [folder] + lessons_in(course, folder.id))
}

// Every lesson's line, in a new place. One whose title another lesson shares has its path.
fn moved_lines(course: Course, drafts: Drafts) -> List<Text> {
  lessons = lessons_in(course, top)
  var lines = List<Text>(), depth = -1
  for at, lesson in lessons.reversed() {
    depth = drafts[at].new_parent % (depth + 2)
    is_shared = lessons.count(other => other.title == lesson.title) > 1
    path = if is_shared { " <- {course.nodes[lesson.id].path}" } else { "" }
    lines.push("{" ".repeat(depth)}{lesson.title}{path}")
  }

  lines
}

test "a lesson's line stays with its folder, wherever it's moved to" (drafts: Drafts) {
  course = course_of(drafts)
  found = Matching.new(course, outline.parse(moved_lines(course, drafts).join("\n"))).node_of
  expect found[1..] == lessons_in(course, top).reversed().map(lesson => some(lesson.id))
}

test "an added line takes no lesson, and no other folder without its whole name" (
  drafts: Drafts,
  added: Name,
  is_indented: Bool,
) {
  course = course_of(drafts)
  lines = moved_lines(course, drafts)
  indent = if is_indented and lines.last() is some(last) {
    " ".repeat(last.skip(0, " ") + 1)
  } else {
    ""
  }

  wanted = outline.parse((lines + [indent + added.text]).join("\n"))
  found = Matching.new(course, wanted).node_of catch :ambiguous(_, _) | :other_separator(_, _) {
    return
  }

  lessons = lessons_in(course, top).reversed()
  taken = found[lessons.size + 1]

  // Nothing shows which of two lines with the same title was added. If the other one is taken for
  // the newcomer, it may bring a folder of its own for the lines below it.
  var displaced = Set<ItemId>()
  for at, lesson in lessons {
    line = at + 1
    if lesson.title == added.text and taken == lesson.id {
      displaced.add(line)
    } else if displaced.has(wanted.items[line].parent) {
      displaced.add(line)
      expect found[line] is some(folder) and course.numbered(folder)?.title == lesson.title
    } else {
      expect found[line] == lesson.id
    }
  }

  if taken is some(folder) and not lessons.any(lesson => lesson.id == folder) {
    expect course.nodes[folder].name == added.text
  }
}

// A chapter has a title of its own, and all the other folders share two.
table Kind | start: Str | is_chapter: Bool {
  numbered | "03-"      | true
  in_doubt | "2024-"    | true
  plain    | ""         | true
  quiz     | "01-"      | false
  tips     | "02-"      | false
}

data Branch { kind: Kind, parent: Digit, new_parent: Digit?, is_removed: Bool }

type Branches = List<Branch> where it.size <= 12

// A line, and the folder that the teacher means by it.
data Meant { title: Text, path: Text, above: Text }

fn lines_below(lines: [Meant], above: Str, indent: Str) -> List<(Text, Text)> {
  lines.filter(line => line.above == above).flat_map(line => {
    [(indent + line.title, line.path)] + lines_below(lines, line.path, "{indent} ")
  })
}

test "a lesson that's left below its own chapter stays there, wherever that chapter moves" (
  branches: Branches,
) {
  // These are all removed, so each shared title has a namesake to be mistaken for.
  removed = "09-Old 09-Old/01-quiz 09-Old/01-quiz/02-tips"
  var paths: List<Text> = [""], listed: List<Text> = ["", "new"]
  var lines: List<Meant> = [Meant { title: "Part", path: "new", above: "" }]
  for at, branch in branches {
    kind = branch.kind
    parent = paths[paths.size - 1 - branch.parent % paths.size]
    rest: Text = if kind.is_chapter { "C{at}" } else { kind.name }
    path = join_path(parent, kind.start + rest)
    if paths.has(path) { continue }
    paths.push(path)
    if not listed.has(parent) or (branch.is_removed and not kind.is_chapter) { continue }

    // Only a path could take a plain folder out of its chapter.
    can_move = kind is :numbered | :in_doubt
    above = if can_move and branch.new_parent is some(to) {
      listed[to % listed.size]
    } else {
      parent
    }

    lines.push(Meant {
      title: if kind is :in_doubt { kind.start + rest } else { rest },
      path,
      above,
    })

    listed.push(path)
  }

  meant = lines_below(lines, "", "")
  expect folders("{removed} {paths.join(" ")}", meant.map(line => line.0).join("\n"))
    == meant.map(line => line.1).join(" ")
}
