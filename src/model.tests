// Rearranges generated courses on a fake disk, and checks the result against the spec's words.
import csv
import file_details
import io
import random
import system { FakeDisk }
import ./course { Settled }
import ./faults { Fault, interrupt }
import ./journal
import ./numbering { Priority }
import ./outline
import ./plan { Move, Plan }
import ./survey

with Fs, Disk, FileInfo, FileControl = FakeDisk.new()

// How a digit is made into a position. Those that start with 9 run out of room.
table Style | before: Str         | after: Str {
  ones      | ""                  | ""
  padded    | "0"                 | ""
  tens      | ""                  | "0"
  nineties  | "9"                 | ""
  hundreds  | "0"                 | "0"
  years     | "202"               | ""
  widest    | "99999999999999999" | ""
}

table Mark   | text: Str {
  dash       | "-"
  underscore | "_"
  space      | " "
  dot        | "."
  dot_space  | ". "
  long_dash  | " - "
}

type Digit = Int where 0 <= it <= 9
type Fate = stays | moves | added | removed

data Lesson {
  number: Digit,
  style: Style,  // of the lessons inside it
  old_parent: Digit,
  new_parent: Digit,
  rank: Digit,
  fate: Fate,
  is_retitled: Bool,
  is_video: Bool,
  companions: Digit,
}

type Lessons = List<Lesson> where it.size <= 12

// A course, and a change to it. A lesson's id is its index.
data Trial {
  lessons: Lessons,
  top_style: Style,
  is_mixed: Bool,  // If so, each lesson is numbered in its own style, and not its chapter's.
  separator: Mark,
  priority: Priority,
  has_files: Bool,     // If not, --files isn't given, and there are no videos or companions.
  has_handouts: Bool,  // If so, --end-numbers is given, and each folder has a file that needs it.
}

fn Trial.ids(self) -> List<Int> { List.filled_by(@lessons.size, id => id) }

fn Trial.extensions(self) -> List<Text> {
  if @has_files { ["mp4", "pdf"] } else { [] }
}

fn Trial.is_file(self, id: Int) -> Bool {
  @has_files and @lessons[id].is_video and @lessons[id].fate is not :added
}

fn Trial.extension(self, id: Int) -> Text {
  if @is_file(id) { ".mp4" } else { "" }
}

const endings: List<Text> = [".pdf", ".en.mp4", ".en.srt"]

// ## The course as it starts

fn Trial.old_ids(self) -> List<Int> { @ids().filter(id => @lessons[id].fate is not :added) }

// A lesson's parent is an earlier folder, or none at the top.
fn Trial.old_parent(self, id: Int) -> Int? {
  parent = @lessons[id].old_parent
  if parent < id and @lessons[parent].fate is not :added and not @is_file(parent) {
    parent
  } else {
    none
  }
}

fn Trial.old_digits(self, id: Int) -> Text {
  styled = if @is_mixed { id } else { @old_parent(id) }
  style = styled.map(by => @lessons[by].style) else @top_style
  "{style.before}{@lessons[id].number}{style.after}"
}

// Each title starts with the same digits as its position.
fn Trial.old_title(self, id: Int) -> Text { "{@old_digits(id)}{@separator.text}Topic{id}" }

fn Trial.old_path(self, id: Int) -> Text {
  above = @old_parent(id).map(parent => @old_path(parent) + "/") else ""
  "{above}{@old_digits(id)}{@separator.text}{@old_title(id)}{@extension(id)}"
}

fn digits_of(name: Str) -> Text { name[..name.skip(0, ascii_set("0123456789"))] }

// The lesson's own path, then those inside it, and then its companions'.
fn Trial.paths_of(self, id: Int, path: Str) -> List<Text> {
  stem = path.trim_suffix(@extension(id))
  count = if @has_files { @lessons[id].companions % 4 } else { 0 }
  var paths: List<Text> = [path]
  if not @is_file(id) { paths += @materials_of(id, path) }
  paths + endings.first_items(count).map(ending => stem + ending)
}

// A file that repeats all of a folder's numbers, and one that's named after its title. A file from
// the top level has only its lesson's number, wherever that goes.
fn Trial.materials_of(self, id: Int, folder: Str) -> List<Text> {
  numbers = folder.split('/').map(name => digits_of(name))
  repeated = numbers.last_items(if @old_parent(id) is none { 1 } else { numbers.size })
  titled = "{folder}/{@old_title(id)}.txt"

  // Beside other numbered files, the first might be taken for one of a series.
  has_neighbors = @has_files and @old_ids().any(other => {
    @old_parent(other) == id and (@is_file(other) or @lessons[other].companions % 4 > 0)
  })

  var paths: List<Text> = [titled]
  if not has_neighbors { paths.insert(0, "{folder}/{repeated.join(".")}_slides") }
  if @has_handouts {
    paths.push("{folder}/sheet{numbers[numbers.size - 1]}.en.txt")
  }

  paths
}

fn Trial.make_course(self) -> io.Folder {
  folder = io.Folder.open_or_create("course")
  for id in @old_ids() {
    for at, path in @paths_of(id, @old_path(id)) {
      if at > 0 or @is_file(id) {
        folder.save(path, "{id}.{at}")
      } else {
        folder.make_folders(path)
      }
    }
  }

  folder
}

// Whether anything that NOTES.md lists might put this lesson's number in doubt.
fn Trial.may_be_doubted(self, id: Int) -> Bool {
  width = @old_digits(id).size
  others = @old_ids().filter(other => other != id and @old_parent(other) == @old_parent(id))
  compared = if others.is_empty() and @old_parent(id) is some(parent) { [parent] } else { others }
  @old_digits(id).starts_with("202")
    or compared.any(other => @old_digits(other).size != width)
    or @repeats_chapter(id, others)
}

// Every name here starts with two numbers, so it's only the first that has to be compared.
fn Trial.repeats_chapter(self, id: Int, others: [Int]) -> Bool {
  digits = @old_digits(id)
  above = @old_parent(id).map(parent => @old_path(parent)) else return false
  holders = above.split('/').map(name => digits_of(name))
  if @is_file(id) { return holders.has(digits) }
  holders.last() == digits
    and others.any(other => not @is_file(other) and @old_digits(other) == digits)
}

// Records those as lessons, as an earlier change would have. The rest have to be recognized.
fn Trial.settle_doubts(self, folder: io.Folder) {
  doubted = @old_ids().filter(id => @may_be_doubted(id))
  if doubted.is_empty() { return }
  settled = Settled { is_lesson: Map.of(doubted, id => (@old_path(id), true)) }
  journal.carry_out(folder, Plan { settled }, "")
}

// ## The change

fn Trial.new_parent(self, id: Int) -> Int? {
  lesson = @lessons[id]
  parent = if lesson.fate is :stays { lesson.old_parent } else { lesson.new_parent }
  if parent < id and @lessons[parent].fate is not :removed and not @is_file(parent) {
    parent
  } else {
    none
  }
}

fn Trial.new_title(self, id: Int) -> Text {
  revised = if @lessons[id].is_retitled { " Revised" } else { "" }
  "{@old_title(id)}{revised}{@extension(id)}"
}

fn Trial.new_children(self, parent: Int?) -> List<Int> {
  @ids()
    .filter(id => @lessons[id].fate is not :removed and @new_parent(id) == parent)
    .sorted_by(id => @lessons[id].rank)
}

// The lines of the new outline, where `has_path` says which old lessons are given by their paths.
fn Trial.lines(self, has_path: fn(Int) -> Bool, parent: Int? = none) -> List<Text> {
  var lines = List<Text>()
  for id in @new_children(parent) {
    is_by_path = @lessons[id].fate is not :added and has_path(id)
    lines.push(@new_title(id) + if is_by_path { " <- {@old_path(id)}" } else { "" })
    lines += @lines(has_path, id).map(line => "  {line}")
  }

  lines
}

fn Trial.plan(self, folder: io.Folder, lines: [Text]) -> Plan {
  course = survey.read_course(folder, @separator.text, @extensions())
  Plan.new(course, outline.parse(lines.join("\n")), @priority, follows_end_numbers: @has_handouts)
}

fn Trial.prepare(self, folder: io.Folder) -> Plan {
  @settle_doubts(folder)
  @plan(folder, @lines(id => @lessons[id].is_retitled))
}

fn Trial.apply(self, folder: io.Folder) -> Plan {
  plan = @prepare(folder)
  journal.carry_out(folder, plan, "")
  plan
}

// ## What has to hold afterward

fn is_video(name: Str) -> Bool { name.ends_with(".mp4") and not name.ends_with(".en.mp4") }

// Checks the lessons below `parent`, whose path is `above`, and notes each one's path.
fn Trial.visit(self, folder: io.Folder, parent: Int?, above: Str, edit found: Map<Int, Text>) {
  names = folder.list(above.trim_suffix("/"))
    .filter(entry => entry.name != ".makeroom")
    .filter(entry => entry.stat.kind is :folder or is_video(entry.name))
    .map(entry => entry.name)
    .sorted()
  children = @new_children(parent)
  expect names.map(name => "{name.trim_prefix(digits_of(name))}")
    == children.map(id => "{@separator.text}{@new_title(id)}")
  for at, id in children {
    found[id] = above + names[at]
    if not @is_file(id) { @visit(folder, id, "{above}{names[at]}/", edit found) }
  }
}

// Each lesson's new path, by its id.
fn Trial.find_lessons(self, folder: io.Folder) -> Map<Int, Text> {
  var found = Map<Int, Text>()
  @visit(folder, none, "", edit found)
  found
}

test "names sort as the outline does, and the table leads to every file" (trial: Trial) {
  folder = trial.make_course()
  plan = trial.apply(folder)

  found = trial.find_lessons(folder)
  var rows: List<List<Text>> = [["change", "old path", "new path"]]
  for id, lesson in trial.lessons {
    before = trial.paths_of(id, trial.old_path(id))
    match lesson.fate {
      :added => rows.push(["added", "", found[id]])
      :removed => for path in before { rows.push(["removed", path, ""]) }
      :stays | :moves => for at, path in trial.paths_of(id, found[id]) {
        if at > 0 or trial.is_file(id) { expect folder.read_text(path) == "{id}.{at}" }
        if path != before[at] { rows.push(["moved", before[at], path]) }
      }
    }
  }

  expect csv.rows(plan.path_table().utf8_lossy(), ',').sorted() == rows.sorted()
  expect trial.plan(folder, trial.lines(_ => false)) == Plan { settled: plan.settled }
}

test "every lesson gets the same path with --end-numbers as without it" (drawn: Trial) {
  trial = Trial { ..drawn, has_handouts: true }
  folder = trial.make_course()
  followed = trial.prepare(folder)
  plain = Trial { ..trial, has_handouts: false }.plan(
    folder,
    trial.lines(id => trial.lessons[id].is_retitled),
  )
  expect followed.moves.filter(move => move.old_path?.ends_with(".en.txt") != true) == plain.moves
}

// Every way to number these lessons from `lowest` up, where each keeps its number or gets the next.
fn Trial.numberings(self, ids: [Int], lowest: Int) -> List<List<Int>> {
  id = ids.first() else return [[]]
  var firsts: List<Int> = [lowest], found = List<List<Int>>()
  if @old_digits(id).to_int() is some(had) and had > lowest { firsts.push(had) }
  for first in firsts {
    for rest in @numberings(ids[1..], first + 1) { found.push([first] + rest) }
  }

  found
}

// What one folder's lessons keep with these positions: first their names, and then their numbers.
fn Trial.kept(self, ids: [Int], positions: [Text]) -> (Int, Int) {
  var names = 0, numbers = 0
  for at, id in ids {
    if @lessons[id].fate is :added { continue }
    can_stay = @new_parent(id) == @old_parent(id) and not @lessons[id].is_retitled
    names += Int(can_stay and positions[at] == @old_digits(id))
    numbers += Int(positions[at].to_int() == @old_digits(id).to_int())
  }

  (if @priority is :paths { names } else { 0 }, numbers)
}

// Each of those numberings, written at each width that it fits in.
fn Trial.spellings(self, ids: [Int]) -> List<List<Text>> {
  var found = List<List<Text>>()
  for numbers in @numberings(ids, 0) {
    for width in 1..=18 {
      positions = numbers.map(number => number.zero_pad(width))
      if positions.all(digits => digits.size == width) { found.push(positions) }
    }
  }

  found
}

fn Trial.most_kept(self, ids: [Int]) -> (Int, Int) {
  @spellings(ids).map(positions => @kept(ids, positions)).max() else panic("some width fits")
}

test "each folder keeps as many names and numbers as any numbering could" (trial: Trial) {
  folder = trial.make_course()
  _ = trial.apply(folder)

  found = trial.find_lessons(folder)
  for _, siblings in found.keys().group_by(id => trial.new_parent(id)) {
    positions = siblings.map(id => digits_of(found[id].split('/').last() else ""))
    expect positions.all(digits => digits.size == positions[0].size)
    expect trial.kept(siblings, positions) == trial.most_kept(siblings)
  }
}

fn Trial.path_count(self, id: Int) -> Int { @paths_of(id, @old_path(id)).size }

// How many paths of the lessons below this one could stay, if each folder keeps the most that it
// can.
fn Trial.most_paths(self, parent: Int?) -> Int {
  ids = @new_children(parent)
  most_kept = @most_kept(ids)
  at_stake = ids.map(id => {
    lesson = @lessons[id]
    can_stay = lesson.fate is not :added and parent == @old_parent(id) and not lesson.is_retitled
    if can_stay { @path_count(id) + @most_paths(id) } else { 0 }
  })

  var most = 0
  for positions in @spellings(ids).filter(each => @kept(ids, each) == most_kept) {
    var paths = 0
    for at, id in ids {
      if positions[at] == @old_digits(id) { paths += at_stake[at] }
    }

    most = max(most, paths)
  }

  most
}

// The same lessons in three chapters, which often have to give way to each other.
fn Trial.crowded(self) -> Trial {
  var lessons = copy @lessons
  for id, edit lesson in lessons {
    lesson.is_retitled = false
    lesson.old_parent = if id < 3 { 9 } else { lesson.old_parent % 3 }
    lesson.new_parent = if id < 3 { 9 } else { lesson.new_parent % 3 }
    if id < 3 {
      lesson.number = id + 4
      lesson.fate = :stays
      lesson.is_video = false
    }
  }

  Trial { ..self, lessons }
}

test "of the numberings that keep the most, none leaves more of the course's paths" (drawn: Trial) {
  trial = if each(true, false) { drawn.crowded() } else { drawn }
  folder = trial.make_course()
  _ = trial.apply(folder)

  found = trial.find_lessons(folder)
  unchanged = trial.old_ids().filter(id => found.get(id) == trial.old_path(id))
  expect unchanged.sum(id => trial.path_count(id)) == trial.most_paths(none)
}

// Nothing is settled beforehand here, so a lesson that the outline drops may stay, in doubt.
test "outline reads back just the lessons that were placed" (trial: Trial) {
  folder = trial.make_course()
  journal.carry_out(folder, trial.plan(folder, trial.lines(_ => true)), "")

  printed =
    survey.outline_of(survey.read_course(folder, trial.separator.text, trial.extensions())).lines()
  lines = printed.filter(line => not line.trim().starts_with("#")).map(line => "{line}")
  expect lines == trial.lines(_ => false)
  expect not trial.plan(folder, lines).is_needed
}

// ## Faults

// Interrupts the job anywhere, with any fault. Generated values would lean toward its two ends.
fn strike(edit disk: FakeDisk, job: faults.Job, edit rng: random.Rng) -> Bool {
  var rehearsal = disk.at_snapshot()
  start = rehearsal.changes_tried
  faults.finish(edit rehearsal, job)
  changes = rng.below(rehearsal.changes_tried - start + 1)
  fault: Fault = match rng.below(4) {
    0 => :kill
    1 => :disk_error
    else => :power_cut(u8(rng.below(8)))
  }

  interrupt(edit disk, job, fault, changes)
}

// Every path in the course and its records, and what each file holds.
fn contents(edit disk: FakeDisk) -> List<Text> {
  with Fs, Disk, FileInfo, FileControl = edit disk {
    folder = io.Folder.open_to_read("course")
    folder.walk(enter: _ => true).filter(entry => entry.name != ".makeroom").map(entry => {
      is_folder = entry.stat.kind is :folder
      if is_folder { entry.name } else { "{entry.name}={folder.read_text(entry.name)}" }
    })
  }
}

test "whatever cuts a change and its rollbacks short, all of it is made or none" (
  trial: Trial,
  is_like_nfs: Bool,
  seed: u64,
) {
  var disk = FakeDisk.new(), plan = Plan {}
  disk.supports_new_renames = not is_like_nfs
  with Fs, Disk, FileInfo, FileControl = edit disk { plan = trial.prepare(trial.make_course()) }

  as_it_was = contents(edit disk)
  var undisturbed = disk.at_snapshot()
  faults.finish(edit undisturbed, :change(plan))
  as_planned = contents(edit undisturbed)

  var rng = random.new(seed)
  for rollbacks_cut in [0, 0, 1, 1, 2, 3] {
    var struck = disk.at_snapshot()
    is_done = strike(edit struck, :change(plan), edit rng)
    for _ in 0..rollbacks_cut { _ = strike(edit struck, :rollback, edit rng) }

    faults.finish(edit struck, :rollback)
    if contents(edit struck) != as_planned {
      expect not is_done and contents(edit struck) == as_it_was
      faults.finish(edit struck, :change(plan))
      expect contents(edit struck) == as_planned
    }
  }
}

// Why a new path can't be used, however often it's tried.
type Obstacle = too_long | file | link

test "a change is rolled back, whichever of its new paths can't be used" (
  trial: Trial,
  obstacle: Obstacle,
) {
  var disk = FakeDisk.new(), plan = Plan {}
  with Fs, Disk, FileInfo, FileControl = edit disk { plan = trial.prepare(trial.make_course()) }

  for path in plan.moves.filter_map(move => move.new_path) {
    // The obstacle is at the top, so that the change doesn't carry it away.
    blocked = if obstacle is :too_long { "x".repeat(256) } else { "x" }
    moves = plan.moves.map(move => {
      rest = move.new_path?.strip_prefix(path) else return move
      if rest == "" or rest.starts_with("/") {
        Move { ..move, new_path: blocked + rest }
      } else {
        move
      }
    })

    var struck = disk.at_snapshot()
    with Fs, Disk, FileInfo, FileControl = edit struck {
      if obstacle is :file { io.save("course/x", "") }
      if obstacle is :link { file_details.make_symlink("elsewhere", "course/x") }
    }

    expect faults.finish(edit struck, :change(Plan { moves })) fails io.Error { .. }
    faults.finish(edit struck, :rollback)
    with Fs, Disk, FileInfo, FileControl = edit struck { io.remove("course/x") }

    expect contents(edit struck) == contents(edit disk)
  }
}

test "without its journal, a rollback keeps the table for as long as any file is in a slot" (
  trial: Trial,
  seed: u64,
) {
  var disk = FakeDisk.new(), plan = Plan {}, rng = random.new(seed)
  with Fs, Disk, FileInfo, FileControl = edit disk { plan = trial.prepare(trial.make_course()) }

  _ = strike(edit disk, :change(plan), edit rng)
  with Fs, Disk, FileInfo, FileControl = edit disk {
    for half in ["gathering", "placing"] { io.remove("course/.makeroom/pending/{half}.json") }
  }

  files = contents(edit disk).filter(entry => entry.has('='))
  is_stranded =
    files.any(file => file.contains("pending/moving/") or file.contains("pending/removed/"))
  if is_stranded {
    expect faults.finish(edit disk, :rollback) fails io.Error { reason: :not_empty, .. }
    expect contents(edit disk).filter(entry => entry.has('=')) == files
  } else {
    faults.finish(edit disk, :rollback)
  }
}

// Where the teacher may put a file.
table Place | path: Str {
  records   | ".makeroom"
  pending   | ".makeroom/pending"
  moving    | ".makeroom/pending/moving"
  rescue    | ".makeroom/pending/rescue"
}

// Most of these come close to the program's own names.
table Stray | text: Str {
  lesson    | "lesson.txt"
  backup    | "paths.csv.bak"
  copied    | "old-gathering.json"
  capital   | "Outline.txt"
  hidden    | ".settled.json"
  swap_file | ".outline.txt.swp"
  unsaved   | ".lesson.txt.0123456789abcdef.saving~"
}

type Strays = List<(Place, Stray)> where 1 <= it.size <= 3

test "files that are put in .makeroom outlive a rollback, which finishes once they're moved out" (
  trial: Trial,
  strays: Strays,
  seed: u64,
) {
  var disk = FakeDisk.new(), plan = Plan {}, rng = random.new(seed)
  with Fs, Disk, FileInfo, FileControl = edit disk { plan = trial.prepare(trial.make_course()) }

  _ = strike(edit disk, :change(plan), edit rng)
  var undisturbed = disk.at_snapshot()
  faults.finish(edit undisturbed, :rollback)
  recovered = contents(edit undisturbed)

  paths = Set.of(strays.map(((place, stray)) => "{place.path}/{stray.text}")).keys()
  with Fs, Disk, FileInfo, FileControl = edit disk {
    folder = io.Folder.open_to_edit("course")
    for (place, _) in strays { folder.make_folders(place.path) }
    for path in paths { folder.save_new(path, "mine") }
  }

  expect faults.attempt(edit disk, :rollback) == strays.all(((place, _)) => place is :records)
  left = contents(edit disk)
  for entry in recovered + paths.map(path => "{path}=mine") { expect left.has(entry) }

  with Fs, Disk, FileInfo, FileControl = edit disk {
    for path in paths { io.Folder.open_to_edit("course").remove(path) }
  }

  faults.finish(edit disk, :rollback)
  expect contents(edit disk) == recovered
}
