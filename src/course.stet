// The files and folders of a course, as they are before a change.
import json { Json }
import ./names { Numbered, Prefix, Separator }
import ./repeats

// An index into a course's nodes. A folder's is lower than those of its contents.
pub type NodeId = Size

pub const top: NodeId = 0

pub data Node {
  name: Text,
  path: Text,
  is_folder: Bool,
  parent: NodeId,  // The top folder is its own parent.
  children: List<NodeId> = [],
}

// What the latest change took names for, by the paths that it left them at. A guess from their
// neighbors or their parents could come out differently, now that those have changed.
pub data Settled {
  is_lesson: Map<Text, Bool> = Map(),  // for each numbered folder, lesson file and companion
  positions: Map<Text, Size> = Map(),  // for each file that needs a `Reminder`
}

pub Settled is Json { is_saved = true }

// What the next change has to be told about a file, since its name would mislead.
pub type Reminder =
  | leading_positions(Size)  // More of its leading numbers match, but only this many are positions.
  | end_by_chance            // Its end number matches its lesson's, but isn't a position.
  | end_left_behind          // Its end number is a position, but no longer matches its lesson's.

// Each is saved as how many of the file's numbers are positions. A name with leading numbers has no
// end number to judge, so the name shows which are counted.
pub fn Settled.remember(edit self, path: Str, reminder: Reminder) {
  @positions[path] = match reminder {
    :leading_positions(count) => count
    :end_by_chance => 0
    :end_left_behind => 1
  }
}

pub type Course {
  pub readonly nodes: List<Node>,
  pub readonly separator: Separator,
  pub readonly extensions: List<Text>,  // of the files that can be lessons, best first
  pub readonly leaders: List<NodeId>,   // before an outline has named anything
  by_path: Map<Text, NodeId>,           // It only has files if some can be lessons.
  settled: Settled,
}

// In `listing`, a folder's path ends in a slash, and comes before those of its contents.
pub fn Course.new(
  listing: [Text],
  separator: Separator,
  take settled: Settled = Settled {},
  extensions: [Text] = [],
) -> Course {
  var nodes: List<Node> = [Node { name: "", path: "", is_folder: true, parent: top }]
  var by_path = Map<Text, NodeId>()
  by_path[""] = top
  for listed in listing {
    path = listed.trim_suffix("/")
    (folder, name) = split_path(path)
    parent = by_path.get(folder) else panic("a folder is listed before its contents")
    id = nodes.size
    is_folder = listed.ends_with("/")
    if is_folder or not extensions.is_empty() { by_path[path] = id }
    nodes[parent].children.push(id)
    nodes.push(Node { name, path, is_folder, parent })
  }

  var course = Course { nodes, separator, extensions, leaders: [], by_path, settled }
  course.leaders = course.find_leaders(is_named: _ => false)

  // What was settled about 10-Tips.pdf holds for a 10-Tips.mp4 that was put beside it since.
  for id in 1..course.nodes.size {
    leader = course.leaders[id]
    if leader != id and course.was_lesson(leader) is none and course.was_lesson(id) is some(was) {
      course.settled.is_lesson[course.nodes[leader].path] = was
    }
  }

  course
}

fn split_path(path: Str) -> (Str, Str) {
  (folder, some(name)) = path.cut_last('/') else return ("", path)
  (folder, name)
}

pub fn parent_of(path: Str) -> Str { split_path(path).0 }

pub fn name_of(path: Str) -> Str { split_path(path).1 }

pub fn join_path(folder: Str, name: Str) -> Text {
  claim result == path_inside(folder, name)

  if folder.is_empty() { name } else { "{folder}/{name}" }
}

pub spec fn path_inside(folder: [u8], name: [u8]) -> [u8] {
  if folder.is_empty() { name } else { folder + ['/'] + name }
}

pub fn Course.node_at(self, path: Str) -> NodeId? {
  if path.is_empty() { none } else { @by_path.get(path) }
}

// Whether the latest change took this name's first number for a position, if it settled that.
pub fn Course.was_lesson(self, id: NodeId) -> Bool? { @settled.is_lesson.get(@nodes[id].path) }

// How many of the file's numbers are positions, if the latest change left a reminder of that.
pub fn Course.settled_positions(self, file: NodeId) -> Size? {
  @settled.positions.get(@nodes[file].path)
}

// ## Lesson files and companions

// The name without its dot and extension, if that's one of the listed ones.
pub fn Course.file_stem(self, name: Str) -> Text? {
  (stem, some(extension)) = name.cut_last('.') else return none
  if @extensions.has(extension) { stem } else { none }
}

// Only what can be a lesson has a stem: a folder, or a file with a listed extension.
pub fn Course.stem(self, id: NodeId) -> Text? {
  node = @nodes[id]
  if node.is_folder { node.name } else { @file_stem(node.name) }
}

// For each node, its leader: the one whose companion it is if that's a lesson, or else itself. A
// folder with no number only leads if it `is_named` in the outline.
pub fn Course.find_leaders(self, is_named: fn(NodeId) -> Bool) -> List<NodeId> {
  var leaders: List<NodeId> = List.filled_by(@nodes.size, id => id)
  if @extensions.is_empty() { return leaders }
  for folder in @nodes {
    var by_stem = Map<Text, List<NodeId>>()
    for id in folder.children {
      is_plain_folder = @nodes[id].is_folder and @numbered(id) is none and not is_named(id)
      if not is_plain_folder and @stem(id) is some(stem) {
        by_stem.get_or_insert(stem, []).push(id)
      }
    }

    for id in folder.children.filter(id => not @nodes[id].is_folder) {
      name = @nodes[id].name
      var rivals = List<NodeId>()
      for at, byte in name.bytes {
        if byte == '.' and by_stem.get(name[..at]) is some(ids) { rivals.extend(ids) }
      }

      if rivals.min_by(rival => @rank(rival)) is some(leader) { leaders[id] = leader }
    }
  }

  leaders
}

// Where a companion goes when its lesson gets this path: beside it, with its stem and its own
// ending.
pub fn Course.companion_path(self, id: NodeId, lesson: NodeId, lesson_path: Str) -> Text {
  stem = @stem(lesson) else panic("a lesson has a stem")
  start = lesson_path.strip_suffix(@nodes[lesson].name[stem.size..])
    else panic("a lesson keeps its extension")
  start + @nodes[id].name[stem.size..]
}

// A folder comes first, then the shortest stem, then the extension that's listed first. But what's
// numbered comes before all else, or 1.mp4 would lead the lesson "1. Intro.mp4".
fn Course.rank(self, id: NodeId) -> (Bool, Bool, Int, Int) {
  node = @nodes[id]
  is_plain = @numbered(id) is none
  if node.is_folder { return (is_plain, false, node.name.size, 0) }
  (stem, some(extension)) = node.name.cut_last('.') else panic("only a file with a stem leads")
  (is_plain, true, stem.size, @extensions.find(extension) else panic("its extension is listed"))
}

// ## Positions and doubt

// The name of what can be a lesson, as a position and a title, if it can be read that way. A file's
// title has its extension, as its line does.
pub fn Course.numbered(self, id: NodeId) -> Numbered? {
  node = @nodes[id]
  if node.is_folder { names.split(node.name, @separator) } else { @numbered_file(node.name) }
}

pub fn Course.numbered_file(self, name: Str) -> Numbered? {
  _ = try names.split(try @file_stem(name), @separator)
  names.split(name, @separator)
}

// What looks like a lesson by its name. If it's doubtful, the number may be the start of a title.
pub data NumberedNode { id: NodeId, prefix: Prefix, title: Text, is_doubtful: Bool = false }

// The numbered folders and lesson files directly inside this one, in the order of their numbers.
pub fn Course.numbered_in(self, folder: NodeId) -> List<NumberedNode> {
  var found = @nodes[folder].children.filter_map(id => {
    if @leaders[id] != id { return none }
    @numbered(id).map(name => NumberedNode { id, prefix: name.prefix, title: name.title })
  })

  style = Style.new(found.map(each => each.prefix), @numbered(folder)?.prefix)
  repeating = @repeating_in(folder)
  var guessed = Set<NodeId>()
  for edit each in found {
    if @was_lesson(each.id) is some(is_lesson) {
      each.is_doubtful = not is_lesson
    } else if repeating.has(each.id) or @is_repeating_file(each.id) {
      each.is_doubtful = true
    } else if not style.allows(each.prefix) {
      each.is_doubtful = true
      guessed.add(each.id)
    }
  }

  found.sort_by(each => each.prefix.number)
  if not style.is_padded { accept_counts(edit found, guessed) }
  found
}

// Those of them that aren't in doubt.
pub fn Course.lessons_in(self, folder: NodeId) -> List<NumberedNode> {
  without_doubtful(@numbered_in(folder))
}

pub fn without_doubtful(take numbered: List<NumberedNode>) -> List<NumberedNode> {
  numbered.retain(each => not each.is_doubtful)
  numbered
}

// The folders in this one whose first number seems to be its own, as in 02-Data/02-01-Lists. One
// alone may be a lesson whose title starts with a number.
fn Course.repeating_in(self, folder: NodeId) -> Set<NodeId> {
  own = @numbered(folder)?.prefix else return Set()
  digits = own.digits()
  folders = @nodes[folder].children.filter(id => {
    node = @nodes[id]
    node.is_folder and node.name.starts_with(digits) and repeats.first_of_two(node.name) == own
  })

  if folders.size >= 2 { Set.of(folders) } else { Set() }
}

// Whether it's a file that starts with two numbers, of which the first is that of a lesson above
// it.
fn Course.is_repeating_file(self, id: NodeId) -> Bool {
  if @nodes[id].is_folder { return false }
  first = repeats.first_of_two(@nodes[id].name) else return false
  var holder = @nodes[id].parent
  while holder != top and @numbered(holder)?.prefix != first { holder = @nodes[holder].parent }

  holder != top
}

// Three or more numbers in a row are all positions if one of them is. That only lifts a doubt that
// was `guessed` from a number's width.
fn accept_counts(edit sorted: [NumberedNode], guessed: Set<NodeId>) {
  var start: Size = 0
  for end in 1..=sorted.size {
    last = sorted[end - 1].prefix.number
    if sorted.get(end) is some(next) and next.prefix.number - last <= 1 { continue }
    is_count = last - sorted[start].prefix.number >= 2
    if is_count and sorted[start..end].any(each => not each.is_doubtful) {
      for edit each in sorted[start..end] {
        if guessed.has(each.id) { each.is_doubtful = false }
      }
    }

    start = end
  }
}

// How the positions in one folder are written.
data Style { width: Int?, is_padded: Bool, count: Int }

fn Style.new(prefixes: [Prefix], parent: Prefix?) -> Style {
  // Titles seldom start with a zero, so padded numbers are the best evidence.
  padded = prefixes.filter(prefix => prefix.is_padded())

  // A number such as 2024 only passes if a neighbor that's no year is as wide.
  not_years = prefixes.filter(prefix => not prefix.is_year())
  width = if not padded.is_empty() {
    commonest_width(padded)
  } else if prefixes is [only] and not only.is_year() and parent is some(above) {
    above.width
  } else {
    commonest_width(not_years)
  }

  Style { width, is_padded: not padded.is_empty(), count: prefixes.size }
}

fn commonest_width(prefixes: [Prefix]) -> Int? {
  var counts = Map<Int, Int>()
  for prefix in prefixes { counts.increment(prefix.width) }

  counts.entry_list().max_by(entry => (entry.value, -entry.key))?.key
}

fn Style.allows(self, prefix: Prefix) -> Bool {
  if @is_padded { return @width == prefix.width }

  // Without padding, a plain count grows wider, as in 8, 9, 10.
  prefix.number <= @count or @width == prefix.width
}
