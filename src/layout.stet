// Gives each item of an outline its new number and path, and says what becomes of everything else.
import ./course { Course, NodeId, NumberedNode, join_path, path_inside }
import ./keeping { Natural }
import ./matching { Matching }
import ./names { Prefix, Width }
import ./numbering { Entry, Numbering, Priority, fits, unchanged }
import ./outline { ItemId, Outline }
import ./titles

pub data Place {
  path: Text,
  positions: List<Prefix>,  // its chapters', from the top down, and then its own
}

// What an outline does with a file or a folder. A companion shares its lesson's fate.
pub type Fate =
  | placed(ItemId)  // It goes where this line says.
  | removed         // It's a lesson that has no line, though its chapter has.
  | with_folder     // It stays in its folder, whether that's kept, moved or removed.

pub data Layout {
  old_positions: List<Prefix?>,  // by node
  fates: List<Fate>,             // by node
  numberings: List<Numbering>,   // by item, for the lessons inside it
  places: List<Place>,           // by item
}

pub fn Layout.new(
  course: Course,
  outline: Outline,
  matching: Matching,
  priority: Priority,
) -> Layout {
  claim result.places.size == outline.items.size and result.numberings.size == outline.items.size
  claim every parent in 0..outline.items.size {
    is_placed(outline, course.separator, parent, result.numberings[parent], result.places)
  }

  claim every parent in 0..outline.items.size {
    source = Source { course, outline, matching, old_positions: result.old_positions }
    source.keeps_most(parent, priority, result.numberings[parent])
  }

  old_positions = find_positions(course, outline, matching)
  source = Source { course, outline, matching, old_positions }
  fates = List.filled_by(course.nodes.size, id => source.fate_of(id))
  numberings = source.number_chapters(fates, priority)
  var places = List.filled(outline.items.size, Place { path: "", positions: [] })
  for parent in 0..outline.items.size {
    // A chapter comes before its lessons, so placing later ones leaves its own as they are.
    invariant every done in 0..parent {
      is_placed(outline, course.separator, done, numberings[done], places)
    }

    place_lessons(edit places, outline, course.separator, parent, numberings[parent])
  }

  Layout { old_positions, fates, numberings, places }
}

// What a layout is made from.
data Source {
  course: read Course,
  outline: read Outline,
  matching: read Matching,
  old_positions: [Prefix?],
} where old_positions.size == course.nodes.size

fn Source.fate_of(self, id: NodeId) -> Fate {
  leader = @matching.leader_of[id]
  if @matching.item_of[leader] is some(item) { return :placed(item) }
  is_in_listed_folder = @matching.item_of[@course.nodes[id].parent] is not none
  if is_in_listed_folder and @old_positions[leader] is not none { :removed } else { :with_folder }
}

// ## Keeping names

// No other rising numbers, at any width, let more of this chapter's lessons keep what they had.
spec fn Source.keeps_most(self, parent: ItemId, priority: Priority, chosen: Numbering) -> Bool {
  count = @outline.items.get(parent)?.children.size else return false
  every width: Width, other: [Int] {
    if fits(other, count, width) {
      @kept(parent, priority, width, other, count)
        <= @kept(parent, priority, chosen.width, chosen.numbers, count)
    }
  }
}

// How many of the chapter's first `count` lessons keep what they had, given these numbers.
spec fn Source.kept(
  self,
  parent: ItemId,
  priority: Priority,
  width: Int,
  numbers: [Int],
  count: Int,
) -> Int {
  decreases count

  if count <= 0 { return 0 }
  item = @outline.items.get(parent)?.children.get(count - 1) else return 0
  number = numbers.get(count - 1) else return 0
  @kept(parent, priority, width, numbers, count - 1)
    + Int(@keeps(parent, item, priority, width, number))
}

// Whether the lesson is already in this chapter, under the very name that it would get.
// With `:numbers`, it only has to have had this number, wherever it was.
spec fn Source.keeps(
  self,
  parent: ItemId,
  item: ItemId,
  priority: Priority,
  width: Int,
  number: Int,
) -> Bool {
  some(some(lesson)) = @matching.node_of.get(item) else return false
  node = @course.nodes.get(lesson) else return false
  title = @outline.items.get(item)?.title else return false
  match priority {
    :paths => @matching.node_of.get(parent) is some(some(chapter))
      and node.parent == chapter
      and node.name == zero_padded(number, width) + @course.separator.bytes + title.bytes
    :numbers => @position_of(lesson, title)?.number == number
  }
}

// Lessons are numbered before their chapters, since a chapter's name is only worth the paths inside
// it that would stay.
fn Source.number_chapters(self, fates: [Fate], priority: Priority) -> List<Numbering> {
  claim result.size == @outline.items.size
  claim every parent in 0..result.size { @is_numbered(parent, priority, result[parent]) }

  var sizes = @count_materials(fates)
  var numberings = List.filled(@outline.items.size, Numbering { width: 1, numbers: [] })
  for parent in reverse 0..@outline.items.size {
    chosen = @number_lessons(sizes, parent, priority)
    if @matching.node_of[parent] is some(chapter) {
      sizes[chapter] += @paths_kept(sizes, parent, chosen)
    }

    numberings[parent] = chosen
  }

  numberings
}

spec fn Source.is_numbered(self, parent: ItemId, priority: Priority, chosen: Numbering) -> Bool {
  count = @outline.items.get(parent)?.children.size else return false
  fits(chosen.numbers, count, chosen.width) and @keeps_most(parent, priority, chosen)
}

// For each node, how many paths there are at or below it and among its companions, apart from
// those of the lessons inside it.
fn Source.count_materials(self, fates: [Fate]) -> List<Int> {
  claim every size in result { size >= 1 }

  var sizes = List.filled(@course.nodes.size, 1)
  for id in reverse 1..@course.nodes.size {
    leader = @matching.leader_of[id]
    if fates[id] is :with_folder {
      sizes[@course.nodes[id].parent] += sizes[id]
    } else if leader != id {
      sizes[leader] += 1
    }
  }

  sizes
}

// How many paths in this chapter's lessons stay as they are, if its own does.
fn Source.paths_kept(self, sizes: [Int], parent: ItemId, chosen: Numbering) -> Natural {
  proved require parent < @outline.items.size, every size in sizes { size >= 1 }

  var paths = 0
  for at, item in @outline.items[parent].children {
    entry = @entry(sizes, parent, item)
    if entry.had == chosen.prefix(at) { paths += entry.paths }
  }

  paths
}

fn Source.number_lessons(self, sizes: [Int], parent: ItemId, priority: Priority) -> Numbering {
  proved require parent < @outline.items.size, every size in sizes { size >= 1 }
  claim fits(result.numbers, @outline.items[parent].children.size, result.width)
  claim @keeps_most(parent, priority, result)

  entries = @outline.items[parent].children.map(item => @entry(sizes, parent, item))
  chosen = numbering.choose(entries, priority)
  prove every width: Width, other: [Int] {
    if fits(other, entries.size, width) {
      @kept(parent, priority, width, other, entries.size)
        == unchanged(entries, priority, width, other, entries.size)
    }
  } by {
    counts_agree(self, parent, entries, priority, width, other, entries.size)
  }

  chosen
}

fn Source.entry(self, sizes: [Int], parent: ItemId, item: ItemId) -> Entry {
  proved require every size in sizes { size >= 1 }
  proved require item < @outline.items.size and @outline.items[item].title.size > 0
  claim @describes(parent, item, result)

  lesson = @matching.node_of[item] else return Entry { had: none, paths: 0 }
  title = @outline.items[item].title
  can_stay = @matching.node_of[parent] == @course.nodes[lesson].parent
    and names.split(@course.nodes[lesson].name, @course.separator)?.title == title

  proof names.parts_spell_name(@course.nodes[lesson].name, @course.separator)
  prove every prefix: Prefix {
    if prefix.number < 10.power(prefix.width)
        and @course.nodes[lesson].name
          == zero_padded(prefix.number, prefix.width) + @course.separator.bytes + title.bytes {
      names.split(@course.nodes[lesson].name, @course.separator) is some(parts)
        and parts.prefix == prefix
        and parts.title == title
    }
  } by {
    names.name_reads_back(prefix, @course.separator, title)
  }

  Entry { had: @position_of(lesson, title), paths: if can_stay { sizes[lesson] } else { 0 } }
}

// The first case repeats `old_positions`, so that the proof needn't rely on how those were found.
fn Source.position_of(self, lesson: NodeId, title: Str) -> Prefix? {
  if names.split(@course.nodes[lesson].name, @course.separator) is some(name)
      and name.title == title {
    name.prefix
  } else {
    @old_positions[lesson]
  }
}

// The numbering counts this entry as unchanged just when the lesson keeps what it had.
spec fn Source.describes(self, parent: ItemId, item: ItemId, entry: Entry) -> Bool {
  every priority: Priority, prefix: Prefix {
    if prefix.number < 10.power(prefix.width) {
      entry.is_unchanged(priority, prefix.width, prefix.number)
        == @keeps(parent, item, priority, prefix.width, prefix.number)
    }
  }
}

proof fn counts_agree(
  source: Source,
  parent: ItemId,
  entries: [Entry],
  priority: Priority,
  width: Width,
  numbers: [Int],
  count: Int,
) {
  require parent < source.outline.items.size,
    source.outline.items[parent].children.size == entries.size
  require every at, item in source.outline.items[parent].children {
    source.describes(parent, item, entries[at])
  }

  require fits(numbers, entries.size, width), 0 <= count <= entries.size
  decreases count
  claim source.kept(parent, priority, width, numbers, count)
    == unchanged(entries, priority, width, numbers, count)

  if count > 0 {
    counts_agree(source, parent, entries, priority, width, numbers, count - 1)
  }
}

// ## Placing lessons

// Each of the chapter's lessons is inside it, under its own number and title, and their paths sort
// as plain text in the outline's order.
spec fn is_placed(
  outline: Outline,
  separator: Str,
  parent: ItemId,
  chosen: Numbering,
  places: [Place],
) -> Bool {
  chapter = outline.items.get(parent) else return false
  places.size == outline.items.size
    and fits(chosen.numbers, chapter.children.size, chosen.width)
    and every at, item in chapter.children {
      name = zero_padded(chosen.numbers[at], chosen.width)
        + separator.bytes
        + outline.items[item].title.bytes
      places[item].path == path_inside(places[parent].path, name)
        and (at == 0 or places[chapter.children[at - 1]].path < places[item].path)
    }
}

fn place_lessons(
  edit places: List<Place>,
  outline: Outline,
  separator: Str,
  parent: ItemId,
  chosen: Numbering,
) {
  proved require parent < outline.items.size, places.size == outline.items.size
  proved require fits(chosen.numbers, outline.items[parent].children.size, chosen.width)
  claim is_placed(outline, separator, parent, chosen, places)
  claim every id, item in outline.items {
    if id <= parent or item.parent != parent { places[id].path == (old places)[id].path }
  }

  lessons = outline.items[parent].children
  chapter = places[parent]
  folder_names = chosen.folder_names(separator, lessons.map(item => outline.items[item].title))
  for at, name in folder_names {
    invariant every id, item in outline.items {
      if id <= parent or item.parent != parent { places[id].path == (old places)[id].path }
    }

    invariant every done in 0..at {
      places[lessons[done]].path == path_inside(chapter.path, folder_names[done])
    }

    places[lessons[at]] = Place {
      path: join_path(chapter.path, name),
      positions: chapter.positions + [chosen.prefix(at)],
    }
  }
}

// ## Old positions

fn find_positions(course: Course, outline: Outline, matching: Matching) -> List<Prefix?> {
  var positions: List<Prefix?> = List.filled(course.nodes.size, none)
  for parent in 0..course.nodes.size {
    for entry in course.numbered_in(parent) {
      positions[entry.id] = if matching.item_of[entry.id] is some(item) {
        position_under_title(entry, course.nodes[entry.id].name, outline.items[item].title)
      } else if entry.is_doubtful {
        none
      } else {
        entry.prefix
      }
    }
  }

  positions
}

// The outline's title shows whether a number is a position. In `12 Factors <- 12-Factor`, it isn't.
fn position_under_title(entry: NumberedNode, name: Str, title: Str) -> Prefix? {
  if title == entry.title { return entry.prefix }
  is_in_title = titles.was_number_in_title(title, entry.prefix.digits(), entry.title)
  if entry.is_doubtful or title == name or is_in_title { none } else { entry.prefix }
}
