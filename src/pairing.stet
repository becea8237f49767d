// Pairs an outline's lines with folders and files by their titles. It refuses nothing, and leaves a
// line unpaired where it can't tell. `matching` then decides whether the result will do.
import ./course { Course, NodeId, NumberedNode, top, without_doubtful }
import ./outline { ItemId, Outline, root }

pub type Pairing {
  pub readonly course: read Course,
  pub readonly outline: read Outline,
  pub readonly node_of: List<NodeId?>,  // by item
  pub readonly item_of: List<ItemId?>,  // by node
}

// `named` has what the outline gives by path, and the line that gives each.
pub fn Pairing.new(course: Course, outline: Outline, named: Map<NodeId, ItemId>) -> Pairing {
  // The lessons in a plain folder or one in doubt only count once that's paired, and by then one of
  // their lines may have fetched a namesake. If so, start again, and keep that line in its chapter.
  // A line that stays fetches nothing, so each round adds new ones, and the lines run out.
  var staying = Set<ItemId>()
  loop {
    pairing = pair_all(course, outline, named, staying)
    swapped = pairing.swapped_lines()
    if swapped.is_empty() { return pairing }
    staying.extend(swapped)
  }
}

// Paths decide first, then titles in the same chapter, and then, for all but the lines that are
// `staying`, titles anywhere in the course.
fn pair_all(
  course: Course,
  outline: Outline,
  named: Map<NodeId, ItemId>,
  staying: Set<ItemId>,
) -> Pairing {
  from course, outline

  var pairing = Pairing {
    course,
    outline,
    node_of: List.filled(outline.items.size, none),
    item_of: List.filled(course.nodes.size, none),
  }

  pairing.pair(root, top)
  for node_id, item in named { pairing.pair(item, node_id) }
  while pairing.pair_in_chapters() or pairing.pair_moved(staying) {}

  pairing
}

fn Pairing.pair(edit self, item: ItemId, node_id: NodeId) {
  require @node_of[item] is none, @item_of[node_id] is none

  @node_of[item] = node_id
  @item_of[node_id] = item
}

// Pairs lines with what's in their own chapters. Returns whether there were any.
fn Pairing.pair_in_chapters(edit self) -> Bool {
  left = @titles_left()
  var has_paired = false
  for parent, chapter_line in @outline.items {
    chapter = @node_of[parent] else continue
    wanted = @unpaired_among(chapter_line.children)
    if wanted.is_empty() { continue }
    found = @candidates_in(chapter, wanted, left)

    // Namesakes are paired in order, but only if there are as many lines as folders.
    for title, items in wanted {
      if found.get(title) is some(node_ids) and node_ids.size == items.size {
        for at, item in items { @pair(item, node_ids[at]) }
        has_paired = true
      }
    }
  }

  has_paired
}

// What can be a lesson directly inside a chapter, by the title of the line that could take each.
fn Pairing.candidates_in(
  self,
  chapter: NodeId,
  wanted: Map<Text, List<ItemId>>,
  left: TitlesLeft,
) -> Map<Text, List<NodeId>> {
  var found = candidates_among(@course, @unlisted_in(chapter), wanted, left)
  for id in @course.nodes[chapter].children {
    node = @course.nodes[id]
    is_free = @course.stem(id) is not none and @course.numbered(id) is none and @item_of[id] is none
    if is_free and not found.has(node.name) and not left.of_lessons.has(node.name) {
      found[node.name] = [id]
    }
  }

  found
}

// Pairs each title that only one line and one lesson still have. Returns whether there was any.
fn Pairing.pair_moved(edit self, staying: Set<ItemId>) -> Bool {
  wanted = @unpaired_lines()

  // A folder in doubt is only fetched from another chapter by its whole name.
  movable = @unlisted().filter(numbered => {
    not numbered.is_doubtful or wanted.has(@course.nodes[numbered.id].name)
  })

  found = candidates_among(@course, movable, wanted, @titles_left())
  var has_paired = false
  for title, items in wanted {
    if items is [item] and not staying.has(item) and found.get(title) is some([node_id]) {
      @pair(item, node_id)
      has_paired = true
    }
  }

  has_paired
}

// ## What's been paired

// Those of these lines that fetched something from another chapter by title, and what each fetched.
pub fn Pairing.arrivals(self, among: [ItemId]) -> List<(ItemId, NodeId)> {
  among.filter_map(id => {
    item = @outline.items[id]
    node_id = try @node_of[id]
    has_moved = @node_of[item.parent] != @course.nodes[node_id].parent
    if item.origin is :by_title and has_moved { (id, node_id) } else { none }
  })
}

// The lines that fetched a namesake of what their own chapters have. Those further below them are
// left out, since their chapters may be the wrong ones.
fn Pairing.swapped_lines(self) -> List<ItemId> {
  var swapped = List<ItemId>(), unsure = Set<ItemId>()
  for parent, chapter_line in @outline.items {
    if unsure.has(parent) or unsure.has(chapter_line.parent) {
      unsure.add(parent)
      continue
    }

    chapter = @node_of[parent] else continue
    arrivals = @arrivals(chapter_line.children)
    if arrivals.is_empty() { continue }
    own = @course.lessons_in(chapter).filter(numbered => {
      @item_of[numbered.id].map(line => @outline.items[line].origin is :by_title) else true
    })

    titles = Set.of(own.map(numbered => numbered.title))
    whole_names = Set.of(@unlisted_in(chapter).map(numbered => @course.nodes[numbered.id].name))
    for (id, node_id) in arrivals {
      title = @outline.items[id].title
      if titles.has(title) or (title == @course.nodes[node_id].name and whole_names.has(title)) {
        swapped.push(id)
        unsure.add(id)
      }
    }
  }

  swapped
}

// The lines that are about folders or files in doubt, directly inside the course or one of its
// lessons.
pub fn Pairing.doubtful_pairs(self) -> List<(ItemId, NodeId)> {
  @node_of
    .filter_map(id => id)
    .flat_map(parent => @course.numbered_in(parent).filter(numbered => numbered.is_doubtful))
    .filter_map(numbered => @item_of[numbered.id].map(item => (item, numbered.id)))
}

// ## What's left unpaired

// The lines that give just a title and have nothing yet, by that title.
pub fn Pairing.unpaired_lines(self) -> Map<Text, List<ItemId>> { @unpaired_among(@outline.ids()) }

fn Pairing.unpaired_among(self, among: [ItemId]) -> Map<Text, List<ItemId>> {
  unpaired = among.filter(id => @node_of[id] is none and @outline.items[id].origin is :by_title)
  unpaired.group_by(id => @outline.items[id].title)
}

// The numbered folders and lesson files directly inside this one that no line is about.
fn Pairing.unlisted_in(self, parent: NodeId) -> List<NumberedNode> {
  @course.numbered_in(parent).filter(numbered => @item_of[numbered.id] is none)
}

// The same at any depth, apart from those inside a lesson's materials, as in code/01-setup.
fn Pairing.unlisted(self) -> List<NumberedNode> {
  var found = List<NumberedNode>(), is_lesson = @item_of.map(item => item is not none)
  for id in 0..@course.nodes.size {
    if not is_lesson[id] { continue }
    for numbered in @unlisted_in(id) {
      is_lesson[numbered.id] = not numbered.is_doubtful
      found.push(numbered)
    }
  }

  found
}

pub fn Pairing.unlisted_lessons(self) -> List<NumberedNode> { without_doubtful(@unlisted()) }

// The titles that aren't paired yet, anywhere in the course or the outline.
data TitlesLeft { of_lessons: Set<Text>, of_lines: Set<Text> }

fn Pairing.titles_left(self) -> TitlesLeft {
  lessons = @unlisted_lessons()
  TitlesLeft {
    of_lessons: Set.of(lessons.map(lesson => lesson.title)),
    of_lines: Set.of(@unpaired_lines().keys()),
  }
}

// What these lines could still be about, anywhere in the course.
pub fn Pairing.candidates_for(self, wanted: Map<Text, List<ItemId>>) -> Map<Text, List<NodeId>> {
  candidates_among(@course, @unlisted(), wanted, @titles_left())
}

// These folders and files, by the title of the line that could take each.
fn candidates_among(
  course: Course,
  unlisted: [NumberedNode],
  wanted: Map<Text, List<ItemId>>,
  left: TitlesLeft,
) -> Map<Text, List<NodeId>> {
  var found = Map<Text, List<NodeId>>()
  for numbered in unlisted {
    // If the outline asks for a whole name, as in 12-Factor App, then that's its title.
    name = course.nodes[numbered.id].name
    asked = if wanted.has(name) { name } else { numbered.title }

    // But a lesson and a line with the same title are kept for each other, wherever they are.
    is_line_reserved = left.of_lessons.has(asked)
    if numbered.is_doubtful {
      if not is_line_reserved { found.get_or_insert(asked, []).push(numbered.id) }
    } else {
      keeps_title = is_line_reserved or left.of_lines.has(numbered.title)
      found.get_or_insert(if keeps_title { numbered.title } else { asked }, []).push(numbered.id)
    }
  }

  found
}
