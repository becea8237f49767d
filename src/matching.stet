// Says which folder or file each line of an outline is about. `pairing` finds those, and this
// module refuses an outline that could mean something else, or that misuses a file.
import ./course { Course, NodeId, join_path }
import ./names
import ./outline { Item, ItemId, Outline }
import ./pairing { Pairing }

pub type Matching {
  pub readonly node_of: List<NodeId?>,   // by item, and none for a new folder
  pub readonly item_of: List<ItemId?>,   // by node
  pub readonly leader_of: List<NodeId>,  // by node, as `Course.find_leaders` says
  pub readonly settles_doubt: Bool,      // True if the outline names something in doubt.
}

pub type Mismatch =
  | no_such_folder(line: Int, path: Text)
  | used_twice(line: Int, path: Text)
  | ambiguous(line: Int, paths: List<Text>)
  | other_separator(line: Int, path: Text)
  | no_such_lesson(line: Int, path: Text)
  | no_such_file(line: Int, title: Text)
  | below_file(line: Int, title: Text, path: Text)
  | other_extension(line: Int, path: Text)
  | companion(line: Int, path: Text, lesson: Text)
  | needs_files(line: Int, path: Text)

pub Mismatch is Shown {
  fn text(self) -> LogLine {
    match self {
      :no_such_folder(line, path) => "line {line}: the course has no folder {path}"
      :used_twice(line, path) => "line {line}: an earlier line already names {path}"
      :ambiguous(line, paths) => "line {line}: can't tell which lines with this title are about {paths}. End each with <- PATH, or start it with + for a new folder"
      :other_separator(line, path) => "line {line}: {path} seems to be numbered in another way. Give its --separator, or start the line with + for a new folder"
      :no_such_lesson(line, path) =>
        "line {line}: {path} is neither a folder nor a file with a listed extension"
      :no_such_file(line, title) => "line {line}: {title} matches no lesson. Put the file in its chapter, or start the line with + for a new folder"
      :below_file(line, title, path) => "line {line}: {title} can't go inside the file {path}"
      :other_extension(line, path) =>
        "line {line}: {path} needs a title that ends in its own extension"
      :companion(line, path, lesson) =>
        "line {line}: {path} goes with {lesson}, so it can't have a line"
      :needs_files(line, path) => "line {line}: this seems to be about the file {path}. Give --files with its extension, or start the line with + for a new folder"
    }
  }
}

pub fn Matching.new(course: Course, outline: Outline) -> Matching {
  pairing = Pairing.new(course, outline, named_by_path(course, outline))
  leader_of = course.find_leaders(is_named: id => pairing.item_of[id] is not none)
  doubtful = pairing.doubtful_pairs()

  check_files(pairing, leader_of)
  check_doubtful_are_named(pairing, doubtful)
  check_rest_are_new(pairing)
  check_rest_are_folders(pairing)
  check_no_namesake_is_left(pairing)

  Matching {
    node_of: pairing.node_of,
    item_of: pairing.item_of,
    leader_of,
    settles_doubt: not doubtful.is_empty(),
  }
}

// What the outline gives by path, and the line that gives each.
fn named_by_path(course: Course, outline: Outline) -> Map<NodeId, ItemId> {
  var named = Map<NodeId, ItemId>()
  for id, item in outline.items {
    :path(path) = item.origin else continue
    node_id = course.node_at(path) else {
      if course.extensions.is_empty() { fail Mismatch.no_such_folder(item.line_number, path) }
      fail Mismatch.no_such_lesson(item.line_number, path)
    }

    if named.has(node_id) { fail Mismatch.used_twice(item.line_number, path) }
    named[node_id] = id
  }

  named
}

// A line can only be about a file that stays a lesson file under its new name.
fn check_files(pairing: Pairing, leader_of: [NodeId]) {
  for id, item in pairing.outline.items {
    file = pairing.node_of[id] else continue
    node = pairing.course.nodes[file]
    if node.is_folder { continue }
    if leader_of[file] != file {
      fail Mismatch.companion(
        item.line_number,
        node.path,
        pairing.course.nodes[leader_of[file]].path,
      )
    }

    stem = pairing.course.stem(file) else fail Mismatch.no_such_lesson(item.line_number, node.path)
    ending = node.name[stem.size..]
    if not item.title.ends_with(ending) or item.title == ending {
      fail Mismatch.other_extension(item.line_number, node.path)
    }

    if item.children.first() is some(child) {
      below = pairing.outline.items[child]
      fail Mismatch.below_file(below.line_number, below.title, node.path)
    }
  }
}

// Only its path or its whole name makes a lesson of a folder in doubt. Recap may be about
// 2024-Recap, but may as well be new.
fn check_doubtful_are_named(pairing: Pairing, doubtful: [(ItemId, NodeId)]) {
  for (id, node_id) in doubtful {
    item = pairing.outline.items[id]
    node = pairing.course.nodes[node_id]
    if item.origin is :by_title and item.title != node.name {
      fail Mismatch.ambiguous(item.line_number, [node.path])
    }
  }
}

// A line that's left unpaired makes a new folder, unless it may be about one that's there.
fn check_rest_are_new(pairing: Pairing) {
  wanted = pairing.unpaired_lines()
  candidates = pairing.candidates_for(wanted)
  for _, items in wanted {
    for id in items {
      item = pairing.outline.items[id]
      check_has_no_candidate(pairing.course, item, candidates)
      chapter = pairing.node_of[item.parent] else continue
      check_is_no_whole_name(pairing, item, chapter)
      check_has_no_look_alike(pairing, item, chapter)
    }
  }
}

// The line Quiz may be unpaired only because two lessons have that title.
fn check_has_no_candidate(course: Course, item: Item, candidates: Map<Text, List<NodeId>>) {
  if candidates.get(item.title) is some(ids) {
    fail Mismatch.ambiguous(item.line_number, ids.map(id => course.nodes[id].path))
  }
}

// The folder 10-Tips may have gone to the line Tips, though this line has its whole name.
fn check_is_no_whole_name(pairing: Pairing, item: Item, chapter: NodeId) {
  path = join_path(pairing.course.nodes[chapter].path, item.title)
  if pairing.course.node_at(path) is some(id)
      and pairing.item_of[id] is some(rival)
      and pairing.outline.items[rival].origin is :by_title {
    fail Mismatch.ambiguous(item.line_number, [path])
  }
}

// The line Intro may be about 01_Intro, though the separator isn't an underscore.
fn check_has_no_look_alike(pairing: Pairing, item: Item, chapter: NodeId) {
  nodes = pairing.course.nodes
  for id in nodes[chapter].children {
    node = nodes[id]
    if node.is_folder
        and pairing.item_of[id] is none
        and names.is_loosely_numbered(node.name, item.title) {
      fail Mismatch.other_separator(item.line_number, node.path)
    }
  }
}

// A line that seems to be about a file only makes a folder if it starts with +.
fn check_rest_are_folders(pairing: Pairing) {
  wanted = pairing.unpaired_lines()
  if wanted.is_empty() { return }
  numbered = files_by_title(pairing.course)
  for title, items in wanted {
    line = pairing.outline.items[items[0]].line_number
    if pairing.course.file_stem(title) is not none { fail Mismatch.no_such_file(line, title) }
    if numbered.get(title) is some(file) {
      fail Mismatch.needs_files(line, pairing.course.nodes[file].path)
    }
  }
}

// A numbered file, anywhere in the course, for each name that's left without its position.
fn files_by_title(course: Course) -> Map<Text, NodeId> {
  var files = Map<Text, NodeId>()
  for id, node in course.nodes {
    if not node.is_folder and names.split(node.name, course.separator) is some(name) {
      files[name.title] = id
    }
  }

  files
}

// A line only fetches a lesson if no other has its title, even in a folder that was paired later.
// But one inside that very lesson is no rival, since it only counts once the lesson is fetched.
fn check_no_namesake_is_left(pairing: Pairing) {
  arrivals = pairing.arrivals(pairing.outline.ids())
  if arrivals.is_empty() { return }
  left = pairing.unlisted_lessons().group_by(numbered => numbered.title)
  for (id, node_id) in arrivals {
    item = pairing.outline.items[id]
    namesakes = left.get(item.title) else continue
    path = pairing.course.nodes[node_id].path
    paths = namesakes.map(namesake => pairing.course.nodes[namesake.id].path)
    if not paths.all(other => other.starts_with("{path}/")) {
      fail Mismatch.ambiguous(item.line_number, [path] + paths)
    }
  }
}
