const extensions: List<Text> = ["mp4", "pdf"]

// The listing has spaces between its paths, and a folder's ends in a slash.
fn plan_for(
  listing: Str,
  text: Str,
  files: [Text] = [],
  top_name: Str = "",
  follows_end_numbers: Bool = false,
) -> Plan {
  course = Course.new(listing.words().map(path => "{path}"), "-", extensions: files)
  Plan.new(course, outline.parse(text), :paths, top_name, follows_end_numbers)
}

fn moves(listing: Str, text: Str, files: [Text] = []) -> List<Text> {
  plan_for(listing, text, files).moves
    .map(each => "{each.old_path else ""}>{each.new_path else ""}")
}

test "the table has every path that changes, though only folders are moved" {
  listing = "01-A/ 01-A/a 02-B/ 02-B/x,y 03-C/ 03-C/c README"
  expect moves(listing, "A\nN\nB") == ["02-B>03-B", "03-C>", ">02-N"]
  expect plan_for(listing, "A\nN\nB").path_table().utf8_lossy() == """
    change,old path,new path
    moved,02-B,03-B
    moved,"02-B/x,y","03-B/x,y"
    removed,03-C,
    removed,03-C/c,
    added,,02-N

    """
}

test "a path is only altered in the table where a spreadsheet could run it as a formula" {
  (name, written) =
    each(("Signs (+, -, =)", "Signs (+, -, =)"), ("a\n\"b\", c", "a\n\"b\", c"), ("a;=b", "a;'=b"))
  course = Course.new(["01-A/", "01-A/{name}"], "-")
  table_text = Plan.new(course, outline.parse("B <- 01-A"), :paths).path_table().utf8_lossy()
  row = csv.rows(table_text, ',')[2]
  expect row == ["moved", "01-A/{written}", "01-B/{written}"]
  expect csv.unescape_formula(row[2]) == "01-B/{name}"
}

test "a lesson that keeps its path in a new chapter is moved, but isn't in the table" {
  expect moves("01-A/ 01-A/01-X/", "+ A\n X") == ["01-A>", "01-A/01-X>01-A/01-X", ">01-A"]
  expect plan_for("01-A/ 01-A/01-X/", "+ A\n X").changed_paths.size == 2
}

test "only a folder that's surely numbered is removed" {
  expect plan_for("01-A/ 2024-Archive/ code/ code/01-x/", "A") == Plan {
    left_alone: ["2024-Archive"],
    settled: Settled { is_lesson: Map.of_pairs([("01-A", true), ("2024-Archive", false)]) },
  }
}

test "files follow their lesson and their chapter" {
  listing = "00-Z/ 01-A/ 01-intro 02-B/ 02-B/01-X/ 02-B/01-X/01-x 02-B/01-X/code/ 02-B/01-X/code/02-01-y 02-B/02-b"
  expect moves(listing, "Z\nA\nN\nB\n X") == [
    "02-B>03-B",
    "02-B/01-X/code/02-01-y>03-B/01-X/code/03-01-y",
    "02-B/02-b>03-B/03-b",
    ">02-N",
  ]
}

test "a file in doubt keeps its name, and is listed" {
  listing = "00-Z/ 01-A/ 02-B/ 02-B/01-video 02-B/02-quiz"
  expect moves(listing, "Z\nA\nN\nB") == ["02-B>03-B", ">02-N"]
  expect plan_for(listing, "Z\nA\nN\nB").left_alone == ["03-B/02-quiz"]
}

test "files keep the number of a title that was never a position" {
  expect moves("12-Factor/ 12-Factor/12-rules", "12-Factor") == ["12-Factor>01-12-Factor"]
}

test "a name that's taken or too long is refused" {
  expect plan_for("01-A", "+ A") fails BadName.taken("01-A")
  expect plan_for("01-A/ 01-A/01-x 01-A/06-x 04-B/ 05-C/", "B\nC\nA") fails BadName.taken(
    "06-A/06-x"
  )
  expect plan_for("", "x".repeat(252)) succeeds
  expect plan_for("", "x".repeat(253)) fails BadName.too_long(_)
}

test "a chapter's number has to be followed by just those of the lessons that hold the file" {
  code = "01-A/ 01-A/code/ 01-A/code/05-x/ 01-A/code/05-x"
  expect plan_for("{code}/02.01.py", "B <- 01-A", top_name: "02-Data") fails GivenChapter { .. }
  expect plan_for("{code}/02.05.py", "B <- 01-A", top_name: "02-Data") succeeds
  expect plan_for(
    "01-A/ 01-A/02-01-x/ 01-A/02-1-x",
    "B <- 01-A\n 01-x",
    top_name: "02-Data",
  ) succeeds
  expect plan_for("02-notes 01-A/", "B <- 01-A", top_name: "02-Data") succeeds

  lone = "1-A/ 1-A/10-X/ 1-A/10-X/02-1-10-x"
  expect plan_for(lone, "A\n Y <- 1-A/10-X\n", top_name: "02-Data") fails GivenChapter { .. }
  expect plan_for(lone, "A\nX <- 1-A/10-X", top_name: "02-Data") fails GivenChapter { .. }
}

// ## Lesson files

test "companions are retitled with their lesson, and keep their endings" {
  expect moves("01-A.b.en.srt 01-A.b.mp4", "C.d.mp4 <- 01-A.b.mp4", extensions)
    == ["01-A.b.en.srt>01-C.d.en.srt", "01-A.b.mp4>01-C.d.mp4"]
  expect moves("01-A/ 01-A.mp4", "B.pdf <- 01-A", extensions)
    == ["01-A>01-B.pdf", "01-A.mp4>01-B.pdf.mp4"]
  expect moves("A/ A.mp4 B/ B.mp4", "A", extensions) == ["A>01-A", "A.mp4>01-A.mp4"]
  expect plan_for(
    "01-A.mp4 01-A.srt 01-B.srt",
    "B.mp4 <- 01-A.mp4",
    extensions,
  ) fails BadName.taken(_)
}

test "a folder only has companions with --files" {
  expect moves("01-A/ 01-A.zip", "B <- 01-A") == ["01-A>01-B"]
}

test "a lesson counts once, however many companions it has" {
  expect moves("01-A.a 01-A.b 01-A.c 01-A.mp4 02-B/ 03-C.pdf", "B\nC.pdf\nA.mp4", extensions)
    == ["01-A.a>04-A.a", "01-A.b>04-A.b", "01-A.c>04-A.c", "01-A.mp4>04-A.mp4"]
}

test "a lesson that's taken from a removed chapter brings its companions" {
  expect moves("01-A/ 01-A/01-X.mp4 01-A/01-X.srt 01-A/02-Y.mp4 01-A/02-Y.srt", "X.mp4", extensions)
    == ["01-A>", "01-A/01-X.mp4>01-X.mp4", "01-A/01-X.srt>01-X.srt"]
}

test "neither a lesson file nor its companion follows its chapter's number" {
  listing = "00-Y/ 01-Z/ 02-A/ 02-A/02-X.mp4 02-A/02-X.srt"
  expect moves(listing, "Y\nZ\nN\nA\n X.mp4", extensions) == ["02-A>03-A", ">02-N"]
  expect plan_for(listing, "Y\nZ\nN\nA\n X.mp4", extensions).left_alone == []
}

test "a file in doubt, or among a lesson's materials, counts as any other file" {
  listing = "02-A/ 02-A/02-01-X.mp4 02-A/02-01-X.srt 02-A/code/ 02-A/code/02-a.mp4 03-B/ 04-C/"
  expect moves(listing, "B\nC\nA", extensions) == moves(listing, "B\nC\nA")
  expect moves(listing, "B\nC\nA").size == 4
}

fn left_behind(listing: Str, text: Str) -> Text {
  plan_for(listing, text, extensions).left_behind.join(" ")
}

test "another file is warned of if a lesson file beside it gives up its number" {
  listing = "1-A/ 1-A/0-W.mp4 1-A/1-X.mp4 1-A/1-X.srt 1-A/1-x.zip 1-A/1D.obj 1-A/2-y.zip 1-B.zip"
  expect left_behind(listing, "A\n W.mp4\n N\n X.mp4") == "1-A/1-x.zip"
  expect left_behind(listing, "A\n W.mp4\nB\n X.mp4") == "1-A/1-x.zip"
  expect left_behind(listing, "A\n W.mp4") == "1-A/1-x.zip"
  expect left_behind(listing, "A\n W.mp4\n Y.mp4 <- 1-A/1-X.mp4") == ""
  expect left_behind(listing, "") == ""
  expect left_behind("1-X.mp4 01_x.zip 1.txt 11-x.zip", "") == "01_x.zip 1.txt"
  expect left_behind("1-X/ 1-X.mp4 1-x.zip", "") == ""
}

test "a lesson isn't given the stem of something in doubt" {
  chapter = "02-A/ 02-A/01-W.mp4 02-A/02-1-X.mp4"
  expect plan_for(
    "{chapter} 02-A/1-X.pdf",
    "A\n W.mp4\n 1-X.pdf <- 02-A/1-X.pdf",
    extensions,
  ) fails BadName.shared_stem("02-A/02-1-X.pdf", "02-A/02-1-X.mp4")
  expect plan_for(chapter, "A\n W.mp4\n + 1-X", extensions) fails BadName.shared_stem(
    "02-A/02-1-X.mp4",
    "02-A/02-1-X",
  )

  // Any other file may become a companion.
  expect moves("01-X.srt X.mp4", "X.mp4", extensions) == ["X.mp4>01-X.mp4"]
}

test "a lesson file's own number doesn't show the course to be a chapter, but two numbers do" {
  expect plan_for("02-X.mp4 02-X.srt", "Y.mp4 <- 02-X.mp4", extensions, "02-Data") succeeds
  expect plan_for("02-X/ 02-X.zip", "", extensions, "02-Data") succeeds
  expect plan_for("02-01-X.mp4", "X.mp4 <- 02-01-X.mp4", extensions, "02-Data") fails GivenChapter {
    ..,
  }

  expect plan_for(
    "01-A/ 01-A/02-01-X.pdf",
    "B <- 01-A\n 01-X.pdf",
    extensions,
    "02-Data",
  ) fails GivenChapter { .. }
}

// ## Several changes in a row

type Number = Int where 0 <= it <= 5

// A file in the lesson X. Its title starts with a number, and the lesson's may come before that.
data Handout { repeats_lesson: Bool, number: Number }

// Lines that are put before the chapter A, and before its lesson X.
data Insertion { chapters: Number, lessons: Number }

type Insertions = List<Insertion> where it.size <= 5

// Returns the listing that a plan leaves.
fn listing_after(listing: [Text], plan: Plan) -> List<Text> {
  new_paths = Map.of(plan.changed_paths, change => (change.old_path, change.new_path))
  kept = listing.filter_map(listed => {
    path = listed.trim_suffix("/")
    (new_paths.get(path) else some("{path}")).map(new_path => new_path + listed[path.size..])
  })

  added = plan.moves.filter(move => move.old_path is none).filter_map(move => move.new_path)
  (kept + added.map(path => "{path}/")).sorted()
}

test "a folder in doubt among a lesson's materials stays so when its neighbors leave" {
  listing: List<Text> = ["code/", "code/10-A/", "code/20-B/", "code/404-page/"]
  plan = Plan.new(Course.new(listing, "-"), outline.parse("A <- code/10-A\nB <- code/20-B"), :paths)
  course = Course.new(listing_after(listing, plan), "-", plan.settled)
  expect Plan.new(course, outline.parse("A\nB\ncode\n page"), :paths) fails :ambiguous(4, _)
}

test "a line has the whole name of a folder in doubt, though it's also another's title" {
  listing = "406-404-A/ B/ B/01-C/ B/404-A/"
  expect moves(listing, "404-A\nB\n C\n404-A <- 406-404-A").has("B/404-A>135-404-A")
}

test "a file's title never changes, whatever numbers its lesson is given" (
  handout: Handout,
  insertions: Insertions,
) {
  // The title's number starts out as neither the lesson's nor the chapter's.
  title = "{handout.number + 2}-minute-timer"
  start = if handout.repeats_lesson { "1-" } else { "" }
  var listing: List<Text> = ["0-A/", "0-A/1-X/", "0-A/1-X/{start}{title}"], settled = Settled {}
  for insertion in insertions {
    chapters = "+ Chapter\n".repeat(insertion.chapters)
    lessons = " + Lesson\n".repeat(insertion.lessons)
    wanted = outline.parse("{chapters}A\n{lessons} X")
    plan = Plan.new(Course.new(listing, "-", settled), wanted, :paths)
    listing = listing_after(listing, plan)
    settled = plan.settled

    lesson = listing.first_where(path => path.ends_with("-X/")) else panic("X is kept")
    position = name_of(lesson.trim_suffix("/")).trim_suffix("X")
    expect listing.has(lesson + if handout.repeats_lesson { position + title } else { title })
  }
}

// Which of these are in doubt depends on their neighbors.
table Start | text: Str {
  plain     | ""
  one       | "1-"
  padded    | "01-"
  ten       | "10-"
  twenty    | "20-"
  wide      | "404-"
  year      | "2024-"
}

data Draft { start: Start, parent: Number }

type Naming = rest_of_name | whole_name | path

data Line { folder: Number, naming: Naming, is_indented: Bool }

type Drafts = List<Draft> where 1 <= it.size <= 6
type Lines = List<Line> where it.size <= 4
type Outlines = List<Lines> where it.size <= 3

fn in_doubt(course: Course) -> List<NodeId> {
  List
    .filled_by(course.nodes.size, id => id)
    .flat_map(id => course.numbered_in(id))
    .filter(folder => folder.is_doubtful)
    .map(folder => folder.id)
}

test "a folder stays in doubt until an outline gives its path or its whole name" (
  drafts: Drafts,
  outlines: Outlines,
) {
  var paths: List<Text> = [""]
  for at, draft in drafts {
    paths.push("{paths[draft.parent % paths.size]}{draft.start.text}T{at}/")
  }

  var listing = paths[1..].sorted(), settled = Settled {}
  for lines in outlines.filter(lines => not lines.is_empty()) {
    course = Course.new(listing, "-", settled)
    var text = "", named = Set<NodeId>()
    for line in lines {
      id = 1 + line.folder % listing.size
      node = course.nodes[id]
      rest = course.numbered(id)?.title else node.name
      if line.naming is :path {
        named.add(id)
      } else {
        // After a change, the rest of one name may be the whole of another.
        title = if line.naming is :whole_name { node.name } else { rest }
        for other, each in course.nodes {
          if each.name == title { named.add(other) }
        }
      }

      if line.is_indented and not text.is_empty() { text.add(" ") }
      text.add(match line.naming {
        :rest_of_name => "{rest}\n"
        :whole_name => "{node.name}\n"
        :path => "{rest} <- {node.path}\n"
      })
    }

    plan = Plan.new(course, outline.parse(text), :paths) catch matching.Mismatch(_) { continue }
    listing = listing_after(listing, plan)
    settled = plan.settled

    after = Course.new(listing, "-", settled)
    for id in in_doubt(course).filter(id => not named.has(id)) {
      path = course.nodes[id].path
      change = plan.changed_paths.first_where(change => change.old_path == path)
      new_path = (change.map(each => each.new_path) else some(path)) else continue
      expect in_doubt(after).any(other => after.nodes[other].path == new_path)
    }
  }
}

// ## Generated stems

// Names made from these often share a stem, or start with another's.
table Stem | text: Str {
  short    | "A"
  dotted   | "A.b"
  numbered | "01-A"
}

table Ending | text: Str {
  folder     | "/"
  video      | ".mp4"
  handout    | ".pdf"
  subtitles  | ".en.srt"
}

// Unless it `is_alone`, it has the folder and the number of the one before it.
data Thing { parent: Number, start: Start, stem: Stem, ending: Ending, is_alone: Bool }

// A line with a path, which is left out if it's unused. It keeps a file's extension.
data Choice { is_used: Bool, rank: Number, new_stem: Stem?, is_indented: Bool }

type Things = List<Thing> where 1 <= it.size <= 8
type Rounds = List<[Choice; 8]> where 1 <= it.size <= 3

fn listing_of(things: Things) -> List<Text> {
  var folders: List<Text> = ["", "01-C/"], paths = Set.of(folders[1..]), start: Text = "01-C/01-"
  for thing in things {
    if thing.is_alone {
      start = folders[thing.parent % folders.size] + thing.start.text
    }

    path = "{start}{thing.stem.text}{thing.ending.text}"
    paths.add(path)
    if thing.ending is :folder { folders.push_unique(path) }
  }

  paths.keys().sorted()
}

fn plain_stem(node: course.Node) -> Text {
  if node.is_folder { node.name } else { node.name.cut_last('.').0 }
}

// A slow model of who leads: a folder first, then the shortest stem, then the extension listed
// first.
fn plain_leader(course: Course, file: NodeId, named: Set<NodeId>) -> NodeId? {
  node = course.nodes[file]
  rivals = course.nodes[node.parent].children.filter(id => {
    rival = course.nodes[id]
    can_lead = if rival.is_folder {
      rival.name.bytes[0].is_digit() or named.has(id)
    } else {
      not rival.name.ends_with(".srt")
    }

    can_lead and node.name.starts_with("{plain_stem(rival)}.")
  })

  rivals.min_by(id => {
    rival = course.nodes[id]
    (not rival.is_folder, plain_stem(rival).size, rival.name.ends_with(".pdf"))
  })
}

// The paths that `outline` has lines for, in its order.
fn lesson_paths(course: Course, parent: NodeId) -> List<Text> {
  course.numbered_in(parent)
    .filter(each => not each.is_doubtful)
    .flat_map(each => [course.nodes[each.id].path] + lesson_paths(course, each.id))
}

test "whatever stems are alike, companions follow, and outline lists just what was placed" (
  things: Things,
  rounds: Rounds,
) {
  var listing = listing_of(things), settled = Settled {}
  for choices in rounds {
    before = Course.new(listing, "-", settled, extensions)
    var text = "", named = Set<NodeId>(), has_chapter = false
    firsts: List<NodeId> = List.filled_by(min(listing.size, 8), at => at + 1)
    ids = firsts.filter(id => choices[id - 1].is_used)
    for id in ids.sorted_by(id => choices[id - 1].rank) {
      node = before.nodes[id]
      if not node.is_folder and plain_leader(before, id, Set.of(ids)) != id { continue }
      choice = choices[id - 1]
      title = choice.new_stem.map(stem => stem.text + node.name[plain_stem(node).size..])
        else before.numbered(id)?.title
        else node.name
      if choice.is_indented and has_chapter { text.add(" ") } else { has_chapter = node.is_folder }
      text.add("{title} <- {node.path}\n")
      named.add(id)
    }

    plan = Plan.new(before, outline.parse(text), :paths) catch BadName(_) { continue }
    new_paths = before.nodes.map(node => {
      change = plan.changed_paths.first_where(change => change.old_path == node.path)
      change.map(each => each.new_path) else some(node.path)
    })

    listing = listing_after(listing, plan)
    settled = plan.settled
    after = Course.new(listing, "-", settled, extensions)
    placed = ids.filter(id => named.has(id)).sorted_by(id => choices[id - 1].rank)
    expect lesson_paths(after, course.top) == placed.filter_map(id => new_paths[id])

    was_listed = lesson_paths(before, course.top)
    for id, node in before.nodes {
      if node.is_folder { continue }
      leader = plain_leader(before, id, named) else continue
      lesson = before.nodes[leader]
      if not named.has(leader) and not was_listed.has(lesson.path) { continue }
      stem = plain_stem(lesson)
      new_stem = new_paths[leader].map(path => "{path.trim_suffix(lesson.name[stem.size..])}")
      expect new_paths[id] == new_stem.map(start => start + node.name[stem.size..])
    }

    for id in in_doubt(before).filter(id => not named.has(id)) {
      path = new_paths[id] else continue
      now = after.node_at(path) else panic("it was kept")
      expect in_doubt(after).has(after.leaders[now])
    }
  }
}

// ## End numbers

fn new_file_paths(listing: Str, text: Str) -> Text {
  changes = plan_for(listing, text, extensions, follows_end_numbers: true).changed_paths
  changes.filter_map(change => change.new_path).filter(path => path.has('.')).join(" ")
}

test "an end number isn't followed in a folder that had no position" {
  expect new_file_paths("12-F/ 12-F/x-12.a", "12-F") == "01-12-F/x-12.a"
  expect new_file_paths("02-A/ 02-A/B/ 02-A/B/x-02.a", "A\n B") == "02-A/01-B/x-02.a"
}

test "a file that becomes a lesson keeps its end number, and so does its companion" {
  listing = "01-A/ 01-A/x-01.mp4 01-A/x-01.srt 01-A/y-01.pdf 02-B/ 03-C/"
  expect new_file_paths(listing, "B\nC\nA\n x-01.mp4")
    == "04-A/01-x-01.mp4 04-A/01-x-01.srt 04-A/y-04.pdf"
}

test "a folder makes no series, and an end number can't take its name or grow too long" {
  expect new_file_paths("1-A/ 1-A/x1.a 1-A/x2/ 2-B/ 3-C/", "B\nC\nA") == "4-A/x4.a"
  expect plan_for(
    "1-A/ 1-A/x1 1-A/x4/ 2-B/ 3-C/",
    "B\nC\nA",
    extensions,
    follows_end_numbers: true,
  ) fails BadName.taken("4-A/x4")
  long = "1-A/ 1-A/{"x".repeat(254)}1"
  expect plan_for(
    long,
    "A\n{"+ B\n".repeat(10)}",
    extensions,
    follows_end_numbers: true,
  ) fails BadName.too_long(_)
}

// What comes before an end number, and whether that number may follow its lesson's.
table Before | text: Str   | may_follow: Bool {
  dashed     | "fig-"      | true
  bare       | "fig"       | true
  spaced     | "v1 part "  | true
  in_title   | "Topic_"    | true
  dated      | "log-7 _-"  | false
  dotted     | "talk."     | false
  digit      | "7D-"       | false
  in_folder  | "code/fig-" | false
}

table After | text: Str   | is_version: Bool {
  nothing   | ""          | false
  one       | ".pdf"      | false
  two       | ".1.txt"    | true
  last      | ".11"       | true
  dashed    | ".11-a.md"  | true
  long_dash | ".11—a.md"  | true
  archive   | ".7z"       | false
  size      | ".720p.mp4" | false
  accented  | ".2ème.md"  | false
  later     | ".en.1.txt" | false
}

data Sheet { lesson: Number, before: Before, number: Number, is_padded: Bool, after: After }

// One change to the lessons T0 to T2. Their lines are given by path.
data Shuffle {
  ranks: [Number; 3],
  is_nested: Bool,
  added: Number,
  priority: Priority,
  has_option: Bool,
}

type Sheets = List<Sheet> where it.size <= 8
type Shuffles = List<Shuffle> where it.size <= 5

// A file's number is its lesson's own if it started out so. Each title ends in Topic 2.
data Tracked { lesson: Int, before: Before, digits: Text, after: After, is_own: Bool }

fn Tracked.path(self, lessons: [Text]) -> Text {
  "{lessons[@lesson]}/{@before.text}{@digits}{@after.text}"
}

fn digits_at(path: Str) -> Text { names.leading_digits(name_of(path)) }

fn Shuffle.text(self, lessons: [Text]) -> Text {
  var text = "+ New\n".repeat(@added * 2)
  for at, id in [0, 1, 2].sorted_by(id => @ranks[id]) {
    text.add("{if @is_nested and at == 2 { " " } else { "" }}T{id} Topic 2 <- {lessons[id]}\n")
  }

  text
}

test "end numbers follow as in a plain model through runs of changes, and change nothing else" (
  sheets: Sheets,
  shuffles: Shuffles,
) {
  var lessons: List<Text> = ["1-T0 Topic 2", "2-T1 Topic 2", "2-T1 Topic 2/01-T2 Topic 2"]
  var files = List<Tracked>(), settled = Settled {}
  for sheet in sheets {
    lesson = sheet.lesson % 3
    digits = (sheet.number % 4).zero_pad(if sheet.is_padded { 2 } else { 1 })
    is_own = digits == digits_at(lessons[lesson])
    files.push_unique(Tracked { lesson, before: sheet.before, digits, after: sheet.after, is_own })
  }

  var listing = lessons.flat_map(path => ["{path}/", "{path}/code/"])
  listing = (listing + files.map(file => file.path(lessons))).sorted()
  for shuffle in shuffles {
    course = Course.new(listing, "-", settled)
    wanted = outline.parse(shuffle.text(lessons))
    without = Plan.new(course, wanted, shuffle.priority)
    plan = Plan.new(course, wanted, shuffle.priority, follows_end_numbers: shuffle.has_option)
    placed = lessons.map(path => {
      without.changed_paths.first_where(change => change.old_path == path)?.new_path else path
    })

    var warned = List<Text>(), renamed = copy files
    for edit file in renamed {
      had = digits_at(lessons[file.lesson])
      gets = digits_at(placed[file.lesson])
      if not shuffle.has_option or not file.before.may_follow or file.digits != had or had == gets {
        continue
      }

      is_in_series = files.any(other => {
        other.lesson == file.lesson and other.before == file.before and other.digits != had
      })

      is_in_title = file.before is :in_title and had == "2"
      if is_in_series or is_in_title or file.after.is_version or not file.is_own {
        warned.push(file.path(placed))
      } else {
        file.digits = gets
      }
    }

    // Every folder is where it would be without the option.
    folders = listing_after(listing, without).filter(path => path.ends_with("/"))
    listing = listing_after(listing, plan)
    expect listing == (folders + renamed.map(file => file.path(placed))).sorted()
    expect plan.left_alone.sorted() == warned.sorted()
    lessons = placed
    files = renamed
    settled = plan.settled
  }
}

// ## Numbers in titles

table Syllable | lower: Str | capitalized: Str | upper: Str {
  latin        | "wi"       | "Wi"             | "WI"
  accented     | "éß"       | "Éß"             | "ÉSS"
  greek        | "ος"       | "Ος"             | "ΟΣ"
}

// What comes before a syllable.
table Joint | text: Str {
  nothing   | ""
  capital   | ""
  space     | " "
  dash      | "-"
  plus      | "+"
  long_dash | "—"
  quote     | "’"
  sign      | "®"
  colon     | "："
  no_break  | "\u{a0}"
}

type Syllables = List<(Joint, Syllable)> where 1 <= it.size <= 3

data Phrase { syllables: Syllables, is_upper: Bool }

fn Phrase.text(self) -> Text {
  var text = ""
  for at, (joint, syllable) in @syllables {
    if at > 0 { text.add(joint.text) }
    mixed = if joint is :capital { syllable.capitalized } else { syllable.lower }
    text.add(if @is_upper { syllable.upper } else { mixed })
  }

  text
}

// Each run of syllables that can be the phrase's last word, or else its first.
fn Phrase.words(self, is_last: Bool) -> List<List<Syllable>> {
  all = @syllables.map(each => each.1)
  var words: List<List<Syllable>> = [all]
  for at in 1..all.size {
    joint = @syllables[at].0
    if joint is :nothing or (joint is :capital and @is_upper) { continue }
    words.push(if is_last { all[at..] } else { all[..at] })
  }

  words
}

// Which title has the number.
type Holder = lesson | old_title | new_title | chapter

test "a file keeps a title's number just when the same word can be read beside both" (
  in_title: Phrase,
  in_file: Phrase,
  joint: Joint,
  is_in_middle: Bool,
  holder: Holder,
) {
  is_end = each(true, false)
  rest: Text = if not is_in_middle {
    ""
  } else if is_end {
    "{joint.text}Up"
  } else {
    "Top{joint.text}"
  }

  title: Text = if is_end {
    "{in_title.text()}{joint.text}3{rest}"
  } else {
    "{rest}3{joint.text}{in_title.text()}"
  }

  (start, end) = if is_end { (in_file.text(), "") } else { ("", "-{in_file.text()}") }

  chapter = if holder is :chapter { title } else { "C" }
  had = if holder is :lesson | :old_title { title } else { "L" }
  gets = if holder is :lesson | :new_title { title } else { "L" }
  inside: List<Text> = ["", "3-{had}/", "3-{had}/{start}3{end}.md", "4-A/", "5-B/"]
  course = Course.new(inside.map(path => "1-{chapter}/{path}"), "-")
  wanted = outline.parse("{chapter}\n A\n B\n {gets} <- 1-{chapter}/3-{had}")
  plan = Plan.new(course, wanted, :paths, follows_end_numbers: true)

  is_kept = in_file.words(is_end).any(word => in_title.words(is_end).has(word))
  path = "1-{chapter}/6-{gets}/{start}{if is_kept { 3 } else { 6 }}{end}.md"
  expect plan.changed_paths.last()?.new_path == path
  expect plan.left_alone.has(path) == (is_kept and is_end)
}

test "a retitled lesson keeps its number, unless its old title's first word comes after that" (
  had: Phrase,
  gets: Phrase,
  joint: Joint,
  is_quoted: Bool,
  is_file: Bool,
) {
  bare = "3{joint.text}{gets.text()}"
  ending = if is_file { ".mp4" } else { "" }
  title = (if is_quoted { "“{bare}”" } else { bare }) + ending
  path = "3-{had.text()}{ending}"
  listing: List<Text> = ["1-A/", if is_file { path } else { "{path}/" }, "9-B/"]
  course = Course.new(listing, "-", extensions: extensions)
  plan = Plan.new(course, outline.parse("A\n{title} <- {path}\nB"), :paths)

  word_size =
    1 + (had.syllables[1..].find_where(each => each.0.text != "") else had.syllables.size - 1)
  is_in_title = gets.syllables.first_items(word_size).map(each => each.1)
    == had.syllables[..word_size].map(each => each.1)
  expect plan.moves
    == [Move { old_path: path, new_path: "{if is_in_title { 5 } else { 3 }}-{title}" }]
}
