// The files and folders of a course, as they are before a change.
import json { Json }
import ./names { Numbered, Prefix, Separator }
import ./repeats

// An index into a course's nodes. A folder's is lower than those of its contents.
pub type NodeId = Size

pub const top: NodeId = 0

pub data Node {
  name: Text,
  path: Text,
  is_folder: Bool,
  parent: NodeId,  // The top folder is its own parent.
  children: List<NodeId> = [],
}

// What the latest change took names for, by the paths that it left them at. A guess from their
// neighbors or their parents could come out differently, now that those have changed.
pub data Settled {
  is_lesson: Map<Text, Bool> = Map(),  // for each numbered folder
  // How many of a file's leading numbers are positions, if more of them than that match by chance.
  positions: Map<Text, Size> = Map(),
}

pub Settled is Json { is_saved = true }

pub type Course {
  pub readonly nodes: List<Node>,
  pub readonly separator: Separator,
  folders: Map<Text, NodeId>,
  settled: Settled,
}

// In `listing`, a folder's path ends in a slash, and comes before those of its contents.
pub fn Course.new(
  listing: [Text],
  separator: Separator,
  take settled: Settled = Settled {},
) -> Course {
  var nodes: List<Node> = [Node { name: "", path: "", is_folder: true, parent: top }]
  var folders = Map<Text, NodeId>()
  folders[""] = top
  for listed in listing {
    path = listed.trim_suffix("/")
    (folder, name) = split_path(path)
    parent = folders.get(folder) else panic("a folder is listed before its contents")
    id = nodes.size
    is_folder = listed.ends_with("/")
    if is_folder { folders[path] = id }
    nodes[parent].children.push(id)
    nodes.push(Node { name, path, is_folder, parent })
  }

  Course { nodes, separator, folders, settled }
}

fn split_path(path: Str) -> (Str, Str) {
  (folder, some(name)) = path.cut_last('/') else return ("", path)
  (folder, name)
}

pub fn parent_of(path: Str) -> Str { split_path(path).0 }

pub fn name_of(path: Str) -> Str { split_path(path).1 }

pub fn join_path(folder: Str, name: Str) -> Text {
  claim result == path_inside(folder, name)

  if folder.is_empty() { name } else { "{folder}/{name}" }
}

pub spec fn path_inside(folder: [u8], name: [u8]) -> [u8] {
  if folder.is_empty() { name } else { folder + ['/'] + name }
}

pub fn Course.folder_at(self, path: Str) -> NodeId? {
  if path.is_empty() { none } else { @folders.get(path) }
}

pub fn Course.settled_positions(self, file: NodeId) -> Size? {
  @settled.positions.get(@nodes[file].path)
}

// A folder's name as a position and a title, if it can be read that way.
pub fn Course.numbered(self, id: NodeId) -> Numbered? {
  if @nodes[id].is_folder { names.split(@nodes[id].name, @separator) } else { none }
}

// A folder whose name looks numbered. If it's doubtful, the number may be the start of a title.
pub data NumberedNode { id: NodeId, prefix: Prefix, title: Text, is_doubtful: Bool = false }

// The numbered folders directly inside this one, in the order of their numbers.
pub fn Course.numbered_in(self, folder: NodeId) -> List<NumberedNode> {
  var found = @nodes[folder].children.filter_map(id => {
    @numbered(id).map(name => NumberedNode { id, prefix: name.prefix, title: name.title })
  })

  style = Style.new(found.map(each => each.prefix), @numbered(folder)?.prefix)
  repeating = @repeating_in(folder)
  var guessed = Set<NodeId>()
  for edit each in found {
    if @settled.is_lesson.get(@nodes[each.id].path) is some(is_lesson) {
      each.is_doubtful = not is_lesson
    } else if repeating.has(each.id) {
      each.is_doubtful = true
    } else if not style.allows(each.prefix) {
      each.is_doubtful = true
      guessed.add(each.id)
    }
  }

  found.sort_by(each => each.prefix.number)
  if not style.is_padded { accept_counts(edit found, guessed) }
  found
}

// The folders in this one whose first number seems to be its own, as in 02-Data/02-01-Lists. One
// alone may be a lesson whose title starts with a number.
fn Course.repeating_in(self, folder: NodeId) -> Set<NodeId> {
  own = @numbered(folder)?.prefix else return Set()
  digits = own.digits()
  folders = @nodes[folder].children.filter(id => {
    node = @nodes[id]
    node.is_folder and node.name.starts_with(digits) and repeats.first_of_two(node.name) == own
  })

  if folders.size >= 2 { Set.of(folders) } else { Set() }
}

// Three or more numbers in a row are all positions if one of them is. That only lifts a doubt that
// was `guessed` from a number's width.
fn accept_counts(edit sorted: [NumberedNode], guessed: Set<NodeId>) {
  var start: Size = 0
  for end in 1..=sorted.size {
    last = sorted[end - 1].prefix.number
    if sorted.get(end) is some(next) and next.prefix.number - last <= 1 { continue }
    is_count = last - sorted[start].prefix.number >= 2
    if is_count and sorted[start..end].any(each => not each.is_doubtful) {
      for edit each in sorted[start..end] {
        if guessed.has(each.id) { each.is_doubtful = false }
      }
    }

    start = end
  }
}

// How the positions in one folder are written.
data Style { width: Int?, is_padded: Bool, count: Int }

fn Style.new(prefixes: [Prefix], parent: Prefix?) -> Style {
  // Titles seldom start with a zero, so padded numbers are the best evidence.
  padded = prefixes.filter(prefix => prefix.is_padded())

  // A number such as 2024 only passes if a neighbor that's no year is as wide.
  not_years = prefixes.filter(prefix => not prefix.is_year())
  width = if not padded.is_empty() {
    commonest_width(padded)
  } else if prefixes is [only] and not only.is_year() and parent is some(above) {
    above.width
  } else {
    commonest_width(not_years)
  }

  Style { width, is_padded: not padded.is_empty(), count: prefixes.size }
}

fn commonest_width(prefixes: [Prefix]) -> Int? {
  var counts = Map<Int, Int>()
  for prefix in prefixes { counts.increment(prefix.width) }

  counts.entry_list().max_by(entry => (entry.value, -entry.key))?.key
}

fn Style.allows(self, prefix: Prefix) -> Bool {
  if @is_padded { return @width == prefix.width }

  // Without padding, a plain count grows wider, as in 8, 9, 10.
  prefix.number <= @count or @width == prefix.width
}
