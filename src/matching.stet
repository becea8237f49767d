// Works out which folder each line of an outline is about.
import ./course { Course, NodeId, NumberedFolder, top }
import ./names { Prefix }
import ./outline { ItemId, Outline, root }

pub type Matching {
  pub readonly folder_of: List<NodeId?>,  // by item, and none for a new folder
  pub readonly item_of: List<ItemId?>,    // by node
}

pub type Mismatch =
  | no_such_folder(line: Int, path: Text)
  | used_twice(line: Int, path: Text)
  | ambiguous(line: Int, paths: List<Text>)
  | other_separator(line: Int, path: Text)

pub Mismatch is Shown {
  fn text(self) -> LogLine {
    match self {
      :no_such_folder(line, path) => "line {line}: the course has no folder {path}"
      :used_twice(line, path) => "line {line}: an earlier line already names {path}"
      :ambiguous(line, paths) => "line {line}: can't tell which lines with this title are about {paths}. End each with <- PATH, or start it with + for a new folder"
      :other_separator(line, path) => "line {line}: {path} seems to be numbered in another way. Give its --separator, or start the line with + for a new folder"
    }
  }
}

// Paths decide first, then titles in the same chapter, and then titles anywhere in the course.
pub fn Matching.new(course: Course, outline: Outline) -> Matching {
  var matching = Matching {
    folder_of: List.filled(outline.items.size, none),
    item_of: List.filled(course.nodes.size, none),
  }

  matching.pair(root, top)
  matching.pair_by_path(course, outline)
  loop {
    for item in 0..outline.items.size { matching.pair_children(course, outline, item) }

    if not matching.pair_moved(course, outline) { break }
  }

  matching.check_rest_are_new(course, outline)
  matching
}

fn Matching.pair(edit self, item: ItemId, folder: NodeId) {
  require @folder_of[item] is none, @item_of[folder] is none

  @folder_of[item] = folder
  @item_of[folder] = item
}

fn Matching.pair_by_path(edit self, course: Course, outline: Outline) {
  for id, item in outline.items {
    :path(path) = item.origin else continue
    folder = course.folder_at(path) else fail Mismatch.no_such_folder(item.line_number, path)
    if @item_of[folder] is not none { fail Mismatch.used_twice(item.line_number, path) }
    @pair(id, folder)
  }
}

// Namesakes are paired in order, but only if there are as many lines as folders.
fn Matching.pair_children(edit self, course: Course, outline: Outline, parent: ItemId) {
  chapter = @folder_of[parent] else return
  wanted = @unpaired_by_title(outline, outline.items[parent].children)
  if wanted.is_empty() { return }
  var found = by_title(course, @unlisted_in(course, chapter), wanted)
  for id in course.nodes[chapter].children {
    node = course.nodes[id]
    is_unnumbered = node.is_folder and course.numbered(id) is none
    if is_unnumbered and @item_of[id] is none and not found.has(node.name) {
      found[node.name] = [id]
    }
  }

  for title, items in wanted {
    if found.get(title) is some(folders) and folders.size == items.size {
      for at, item in items { @pair(item, folders[at]) }
    }
  }
}

// Pairs each title that only one line and one folder still have. Returns whether there was any.
fn Matching.pair_moved(edit self, course: Course, outline: Outline) -> Bool {
  wanted = @unpaired_by_title(outline, outline.ids())
  found = by_title(course, @unlisted(course), wanted)
  var has_paired = false
  for title, items in wanted {
    if items is [item] and found.get(title) is some([folder]) {
      @pair(item, folder)
      has_paired = true
    }
  }

  has_paired
}

fn Matching.check_rest_are_new(self, course: Course, outline: Outline) {
  wanted = @unpaired_by_title(outline, outline.ids())
  found = by_title(course, @unlisted(course), wanted)
  for title, items in wanted {
    for id in items {
      item = outline.items[id]
      if found.get(title) is some(folders) {
        fail Mismatch.ambiguous(item.line_number, folders.map(folder => course.nodes[folder].path))
      }

      if @folder_of[item.parent] is some(chapter)
          and @look_alike(course, chapter, title) is some(folder) {
        fail Mismatch.other_separator(item.line_number, course.nodes[folder].path)
      }
    }
  }
}

// Finds a folder such as 01_Intro for the title Intro, where the separator isn't an underscore.
fn Matching.look_alike(self, course: Course, chapter: NodeId, title: Str) -> NodeId? {
  for id in course.nodes[chapter].children {
    node = course.nodes[id]
    if node.is_folder and @item_of[id] is none and names.is_loosely_numbered(node.name, title) {
      return id
    }
  }

  none
}

fn Matching.unpaired_by_title(self, outline: Outline, among: [ItemId]) -> Map<Text, List<ItemId>> {
  unpaired = among.filter(id => @folder_of[id] is none and outline.items[id].origin is :by_title)
  unpaired.group_by(id => outline.items[id].title)
}

// Whether any line is about a folder whose number is in doubt.
pub fn Matching.has_doubtful(self, course: Course) -> Bool {
  @folder_of.filter_map(folder => folder).any(parent => {
    course.numbered_in(parent).any(folder => folder.is_doubtful and @item_of[folder.id] is not none)
  })
}

// The numbered folders directly inside this one that no line is about.
pub fn Matching.unlisted_in(self, course: Course, parent: NodeId) -> List<NumberedFolder> {
  course.numbered_in(parent).filter(folder => @item_of[folder.id] is none)
}

// The same at any depth, apart from those inside a lesson's materials, as in code/01-setup.
fn Matching.unlisted(self, course: Course) -> List<NumberedFolder> {
  var found = List<NumberedFolder>(), is_lesson = @item_of.map(item => item is not none)
  for id in 0..course.nodes.size {
    if not is_lesson[id] { continue }
    for folder in @unlisted_in(course, id) {
      is_lesson[folder.id] = not folder.is_doubtful
      found.push(folder)
    }
  }

  found
}

// If the outline asks for a folder's whole name, as in 12-Factor App, then that's its title.
fn by_title(
  course: Course,
  folders: [NumberedFolder],
  wanted: Map<Text, List<ItemId>>,
) -> Map<Text, List<NodeId>> {
  sure_titles = Set.of(folders.filter(each => not each.is_doubtful).map(each => each.title))
  var found = Map<Text, List<NodeId>>()
  for folder in folders {
    name = course.nodes[folder.id].name
    if wanted.has(name) and not sure_titles.has(name) {
      found.get_or_insert(name, []).push(folder.id)
    } else if not (folder.is_doubtful and sure_titles.has(folder.title)) {
      found.get_or_insert(folder.title, []).push(folder.id)
    }
  }

  found
}
