// Works out which folder or file each line of an outline is about.
import ./course { Course, NodeId, NumberedNode, join_path, top, without_doubtful }
import ./names { Prefix }
import ./outline { ItemId, Outline, root }

pub type Matching {
  pub readonly node_of: List<NodeId?>,   // by item, and none for a new folder
  pub readonly item_of: List<ItemId?>,   // by node
  pub readonly leader_of: List<NodeId>,  // by node, as `Course.find_leaders` says
}

pub type Mismatch =
  | no_such_folder(line: Int, path: Text)
  | used_twice(line: Int, path: Text)
  | ambiguous(line: Int, paths: List<Text>)
  | other_separator(line: Int, path: Text)
  | no_such_lesson(line: Int, path: Text)
  | no_such_file(line: Int, title: Text)
  | below_file(line: Int, title: Text, path: Text)
  | other_extension(line: Int, path: Text)
  | companion(line: Int, path: Text, lesson: Text)
  | needs_files(line: Int, path: Text)

pub Mismatch is Shown {
  fn text(self) -> LogLine {
    match self {
      :no_such_folder(line, path) => "line {line}: the course has no folder {path}"
      :used_twice(line, path) => "line {line}: an earlier line already names {path}"
      :ambiguous(line, paths) => "line {line}: can't tell which lines with this title are about {paths}. End each with <- PATH, or start it with + for a new folder"
      :other_separator(line, path) => "line {line}: {path} seems to be numbered in another way. Give its --separator, or start the line with + for a new folder"
      :no_such_lesson(line, path) =>
        "line {line}: {path} is neither a folder nor a file with a listed extension"
      :no_such_file(line, title) => "line {line}: {title} matches no lesson. Put the file in its chapter, or start the line with + for a new folder"
      :below_file(line, title, path) => "line {line}: {title} can't go inside the file {path}"
      :other_extension(line, path) =>
        "line {line}: {path} needs a title that ends in its own extension"
      :companion(line, path, lesson) =>
        "line {line}: {path} goes with {lesson}, so it can't have a line"
      :needs_files(line, path) => "line {line}: this seems to be about the file {path}. Give --files with its extension, or start the line with + for a new folder"
    }
  }
}

pub fn Matching.new(course: Course, outline: Outline) -> Matching {
  // The lessons in a plain folder or one in doubt only count once that's paired, and by then one of
  // their lines may have fetched a namesake. If so, start again, and keep that line in its chapter.
  var staying = Set<ItemId>(), matching = pair_all(course, outline, staying)
  loop {
    swapped = matching.swapped_lines(course, outline)
    if swapped.is_empty() { break }
    staying.extend(swapped)
    matching = pair_all(course, outline, staying)
  }

  matching.leader_of = course.find_leaders(is_named: id => matching.item_of[id] is not none)
  matching.check_files(course, outline)
  matching.check_doubtful_are_named(course, outline)
  matching.check_rest_are_new(course, outline)
  matching.check_rest_are_folders(course, outline)
  matching.check_no_namesake_is_left(course, outline)
  matching
}

// Paths decide first, then titles in the same chapter, and then, for all but the lines that are
// `staying`, titles anywhere in the course.
fn pair_all(course: Course, outline: Outline, staying: Set<ItemId>) -> Matching {
  var matching = Matching {
    node_of: List.filled(outline.items.size, none),
    item_of: List.filled(course.nodes.size, none),
    leader_of: [],
  }

  matching.pair(root, top)
  matching.pair_by_path(course, outline)
  while matching.pair_in_chapters(course, outline)
    or matching.pair_moved(course, outline, staying) {}

  matching
}

fn Matching.pair(edit self, item: ItemId, node_id: NodeId) {
  require @node_of[item] is none, @item_of[node_id] is none

  @node_of[item] = node_id
  @item_of[node_id] = item
}

fn Matching.pair_by_path(edit self, course: Course, outline: Outline) {
  for id, item in outline.items {
    :path(path) = item.origin else continue
    node_id = course.node_at(path) else {
      if course.extensions.is_empty() { fail Mismatch.no_such_folder(item.line_number, path) }
      fail Mismatch.no_such_lesson(item.line_number, path)
    }

    if @item_of[node_id] is not none { fail Mismatch.used_twice(item.line_number, path) }
    @pair(id, node_id)
  }
}

// Pairs lines with what's in their own chapters. Returns whether there were any.
fn Matching.pair_in_chapters(edit self, course: Course, outline: Outline) -> Bool {
  left = @titles_left(course, outline)
  var has_paired = false
  for parent, chapter_line in outline.items {
    chapter = @node_of[parent] else continue
    wanted = @unpaired_by_title(outline, chapter_line.children)
    if wanted.is_empty() { continue }
    found = @candidates_in(course, chapter, wanted, left)

    // Namesakes are paired in order, but only if there are as many lines as folders.
    for title, items in wanted {
      if found.get(title) is some(node_ids) and node_ids.size == items.size {
        for at, item in items { @pair(item, node_ids[at]) }
        has_paired = true
      }
    }
  }

  has_paired
}

// What can be a lesson directly inside a chapter, by the title of the line that could take each.
fn Matching.candidates_in(
  self,
  course: Course,
  chapter: NodeId,
  wanted: Map<Text, List<ItemId>>,
  left: TitlesLeft,
) -> Map<Text, List<NodeId>> {
  var found = candidates_among(course, @unlisted_in(course, chapter), wanted, left)
  for id in course.nodes[chapter].children {
    node = course.nodes[id]
    is_free = course.stem(id) is not none and course.numbered(id) is none and @item_of[id] is none
    if is_free and not found.has(node.name) and not left.of_lessons.has(node.name) {
      found[node.name] = [id]
    }
  }

  found
}

// Pairs each title that only one line and one lesson still have. Returns whether there was any.
fn Matching.pair_moved(edit self, course: Course, outline: Outline, staying: Set<ItemId>) -> Bool {
  wanted = @unpaired_by_title(outline, outline.ids())

  // A folder in doubt is only fetched from another chapter by its whole name.
  movable = @unlisted(course).filter(numbered => {
    not numbered.is_doubtful or wanted.has(course.nodes[numbered.id].name)
  })

  found = candidates_among(course, movable, wanted, @titles_left(course, outline))
  var has_paired = false
  for title, items in wanted {
    if items is [item] and not staying.has(item) and found.get(title) is some([node_id]) {
      @pair(item, node_id)
      has_paired = true
    }
  }

  has_paired
}

// Those of these lines that fetched something from another chapter by title, and what each fetched.
fn Matching.arrivals(
  self,
  course: Course,
  outline: Outline,
  among: [ItemId],
) -> List<(ItemId, NodeId)> {
  among.filter_map(id => {
    item = outline.items[id]
    node_id = try @node_of[id]
    has_moved = @node_of[item.parent] != course.nodes[node_id].parent
    if item.origin is :by_title and has_moved { (id, node_id) } else { none }
  })
}

// The lines that fetched a namesake of what their own chapters have. Those further below them are
// left out, since their chapters may be the wrong ones.
fn Matching.swapped_lines(self, course: Course, outline: Outline) -> List<ItemId> {
  var swapped = List<ItemId>(), unsure = Set<ItemId>()
  for parent, chapter_line in outline.items {
    if unsure.has(parent) or unsure.has(chapter_line.parent) {
      unsure.add(parent)
      continue
    }

    chapter = @node_of[parent] else continue
    arrivals = @arrivals(course, outline, chapter_line.children)
    if arrivals.is_empty() { continue }
    own = course.lessons_in(chapter).filter(numbered => {
      @item_of[numbered.id].map(line => outline.items[line].origin is :by_title) else true
    })

    titles = Set.of(own.map(numbered => numbered.title))
    whole_names =
      Set.of(@unlisted_in(course, chapter).map(numbered => course.nodes[numbered.id].name))
    for (id, node_id) in arrivals {
      title = outline.items[id].title
      if titles.has(title) or (title == course.nodes[node_id].name and whole_names.has(title)) {
        swapped.push(id)
        unsure.add(id)
      }
    }
  }

  swapped
}

// A line can only be about a file that stays a lesson file under its new name.
fn Matching.check_files(self, course: Course, outline: Outline) {
  for id, item in outline.items {
    file = @node_of[id] else continue
    node = course.nodes[file]
    if node.is_folder { continue }
    if @leader_of[file] != file {
      fail Mismatch.companion(item.line_number, node.path, course.nodes[@leader_of[file]].path)
    }

    stem = course.stem(file) else fail Mismatch.no_such_lesson(item.line_number, node.path)
    ending = node.name[stem.size..]
    if not item.title.ends_with(ending) or item.title == ending {
      fail Mismatch.other_extension(item.line_number, node.path)
    }

    if item.children.first() is some(child) {
      below = outline.items[child]
      fail Mismatch.below_file(below.line_number, below.title, node.path)
    }
  }
}

// Only its path or its whole name makes a lesson of a folder in doubt. Recap may be about
// 2024-Recap, but may as well be new.
fn Matching.check_doubtful_are_named(self, course: Course, outline: Outline) {
  for (id, node_id) in @doubtful_pairs(course) {
    item = outline.items[id]
    node = course.nodes[node_id]
    if item.origin is :by_title and item.title != node.name {
      fail Mismatch.ambiguous(item.line_number, [node.path])
    }
  }
}

fn Matching.check_rest_are_new(self, course: Course, outline: Outline) {
  wanted = @unpaired_by_title(outline, outline.ids())
  found = candidates_among(course, @unlisted(course), wanted, @titles_left(course, outline))
  for title, items in wanted {
    for id in items {
      item = outline.items[id]
      if found.get(title) is some(node_ids) {
        fail Mismatch.ambiguous(
          item.line_number,
          node_ids.map(node_id => course.nodes[node_id].path),
        )
      }

      chapter = @node_of[item.parent] else continue

      // The folder 10-Tips went to the line Tips, though this line has its whole name.
      path = join_path(course.nodes[chapter].path, title)
      if course.node_at(path) is some(node_id)
          and @item_of[node_id] is some(rival)
          and outline.items[rival].origin is :by_title {
        fail Mismatch.ambiguous(item.line_number, [path])
      }

      if @look_alike(course, chapter, title) is some(node_id) {
        fail Mismatch.other_separator(item.line_number, course.nodes[node_id].path)
      }
    }
  }
}

// A line that seems to be about a file only makes a folder if it starts with +.
fn Matching.check_rest_are_folders(self, course: Course, outline: Outline) {
  wanted = @unpaired_by_title(outline, outline.ids())
  if wanted.is_empty() { return }
  numbered = files_by_title(course)
  for title, items in wanted {
    line = outline.items[items[0]].line_number
    if course.file_stem(title) is not none { fail Mismatch.no_such_file(line, title) }
    if numbered.get(title) is some(file) {
      fail Mismatch.needs_files(line, course.nodes[file].path)
    }
  }
}

// A line only fetches a lesson if no other has its title, even in a folder that was paired later.
// But one inside that very lesson is no rival, since it only counts once the lesson is fetched.
fn Matching.check_no_namesake_is_left(self, course: Course, outline: Outline) {
  arrivals = @arrivals(course, outline, outline.ids())
  if arrivals.is_empty() { return }
  left = @unlisted_lessons(course).group_by(numbered => numbered.title)
  for (id, node_id) in arrivals {
    item = outline.items[id]
    namesakes = left.get(item.title) else continue
    path = course.nodes[node_id].path
    paths = namesakes.map(namesake => course.nodes[namesake.id].path)
    if not paths.all(other => other.starts_with("{path}/")) {
      fail Mismatch.ambiguous(item.line_number, [path] + paths)
    }
  }
}

// A numbered file, anywhere in the course, for each name that's left without its position.
fn files_by_title(course: Course) -> Map<Text, NodeId> {
  var files = Map<Text, NodeId>()
  for id, node in course.nodes {
    if not node.is_folder and names.split(node.name, course.separator) is some(name) {
      files[name.title] = id
    }
  }

  files
}

// Finds a folder such as 01_Intro for the title Intro, where the separator isn't an underscore.
fn Matching.look_alike(self, course: Course, chapter: NodeId, title: Str) -> NodeId? {
  for id in course.nodes[chapter].children {
    node = course.nodes[id]
    if node.is_folder and @item_of[id] is none and names.is_loosely_numbered(node.name, title) {
      return id
    }
  }

  none
}

fn Matching.unpaired_by_title(self, outline: Outline, among: [ItemId]) -> Map<Text, List<ItemId>> {
  unpaired = among.filter(id => @node_of[id] is none and outline.items[id].origin is :by_title)
  unpaired.group_by(id => outline.items[id].title)
}

// The lines that are about folders or files in doubt, directly inside the course or one of its
// lessons.
pub fn Matching.doubtful_pairs(self, course: Course) -> List<(ItemId, NodeId)> {
  @node_of
    .filter_map(id => id)
    .flat_map(parent => course.numbered_in(parent).filter(numbered => numbered.is_doubtful))
    .filter_map(numbered => @item_of[numbered.id].map(item => (item, numbered.id)))
}

// The numbered folders and lesson files directly inside this one that no line is about.
pub fn Matching.unlisted_in(self, course: Course, parent: NodeId) -> List<NumberedNode> {
  course.numbered_in(parent).filter(numbered => @item_of[numbered.id] is none)
}

// The same at any depth, apart from those inside a lesson's materials, as in code/01-setup.
fn Matching.unlisted(self, course: Course) -> List<NumberedNode> {
  var found = List<NumberedNode>(), is_lesson = @item_of.map(item => item is not none)
  for id in 0..course.nodes.size {
    if not is_lesson[id] { continue }
    for numbered in @unlisted_in(course, id) {
      is_lesson[numbered.id] = not numbered.is_doubtful
      found.push(numbered)
    }
  }

  found
}

fn Matching.unlisted_lessons(self, course: Course) -> List<NumberedNode> {
  without_doubtful(@unlisted(course))
}

// The titles that aren't paired yet, anywhere in the course or the outline.
data TitlesLeft { of_lessons: Set<Text>, of_lines: Set<Text> }

fn Matching.titles_left(self, course: Course, outline: Outline) -> TitlesLeft {
  lessons = @unlisted_lessons(course)
  TitlesLeft {
    of_lessons: Set.of(lessons.map(lesson => lesson.title)),
    of_lines: Set.of(@unpaired_by_title(outline, outline.ids()).keys()),
  }
}

// These folders and files, by the title of the line that could take each.
fn candidates_among(
  course: Course,
  unlisted: [NumberedNode],
  wanted: Map<Text, List<ItemId>>,
  left: TitlesLeft,
) -> Map<Text, List<NodeId>> {
  var found = Map<Text, List<NodeId>>()
  for numbered in unlisted {
    // If the outline asks for a whole name, as in 12-Factor App, then that's its title.
    name = course.nodes[numbered.id].name
    asked = if wanted.has(name) { name } else { numbered.title }

    // But a lesson and a line with the same title are kept for each other, wherever they are.
    is_line_reserved = left.of_lessons.has(asked)
    if numbered.is_doubtful {
      if not is_line_reserved { found.get_or_insert(asked, []).push(numbered.id) }
    } else {
      keeps_title = is_line_reserved or left.of_lines.has(numbered.title)
      found.get_or_insert(if keeps_title { numbered.title } else { asked }, []).push(numbered.id)
    }
  }

  found
}
