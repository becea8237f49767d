// Gives each item of an outline its new number and path.
import ./course { Course, NumberedFolder, join_path, path_inside }
import ./matching { Matching }
import ./names { Prefix }
import ./numbering { Entry, Numbering, Priority, fits }
import ./outline { ItemId, Outline }

pub data Place {
  path: Text,
  positions: List<Prefix>,  // its chapters', from the top down, and then its own
}

pub data Layout {
  old_positions: List<Prefix?>,  // by node
  numberings: List<Numbering>,   // by item, for the lessons inside it
  places: List<Place>,           // by item
}

pub fn Layout.new(
  course: Course,
  outline: Outline,
  matching: Matching,
  priority: Priority,
) -> Layout {
  claim result.places.size == outline.items.size and result.numberings.size == outline.items.size
  claim every parent in 0..outline.items.size {
    is_placed(outline, course.separator, parent, result.numberings[parent], result.places)
  }

  old_positions = find_positions(course, outline, matching)
  sizes = course.tree_sizes()
  var places = List.filled(outline.items.size, Place { path: "", positions: [] })
  var numberings = List<Numbering>()
  for parent, chapter in outline.items {
    invariant places.size == outline.items.size and numberings.size == parent
    invariant every done in 0..parent {
      is_placed(outline, course.separator, done, numberings[done], places)
    }

    entries = chapter.children.map(item => {
      folder = matching.folder_of[item] else return Entry { had: none, paths: 0 }
      can_stay = matching.folder_of[parent] == course.nodes[folder].parent
        and course.numbered(folder)?.title == outline.items[item].title
      Entry { had: old_positions[folder], paths: if can_stay { sizes[folder] } else { 0 } }
    })

    chosen = numbering.choose(entries, priority)
    place_lessons(edit places, outline, course.separator, parent, chosen)
    numberings.push(chosen)
  }

  Layout { old_positions, numberings, places }
}

// Each of the chapter's lessons is inside it, under its own number and title, and their paths sort
// as plain text in the outline's order.
spec fn is_placed(
  outline: Outline,
  separator: Str,
  parent: ItemId,
  chosen: Numbering,
  places: [Place],
) -> Bool {
  chapter = outline.items.get(parent) else return false
  places.size == outline.items.size
    and fits(chosen.numbers, chapter.children.size, chosen.width)
    and every at, item in chapter.children {
      name = zero_padded(chosen.numbers[at], chosen.width)
        + separator.bytes
        + outline.items[item].title.bytes
      places[item].path == path_inside(places[parent].path, name)
        and (at == 0 or places[chapter.children[at - 1]].path < places[item].path)
    }
}

fn place_lessons(
  edit places: List<Place>,
  outline: Outline,
  separator: Str,
  parent: ItemId,
  chosen: Numbering,
) {
  proved require parent < outline.items.size, places.size == outline.items.size
  proved require fits(chosen.numbers, outline.items[parent].children.size, chosen.width)
  claim is_placed(outline, separator, parent, chosen, places)
  claim every id, item in outline.items {
    if id <= parent or item.parent != parent { places[id].path == (old places)[id].path }
  }

  lessons = outline.items[parent].children
  chapter = places[parent]
  folder_names = chosen.folder_names(separator, lessons.map(item => outline.items[item].title))
  for at, name in folder_names {
    invariant places.size == outline.items.size
    invariant every id, item in outline.items {
      if id <= parent or item.parent != parent { places[id].path == (old places)[id].path }
    }

    invariant every done in 0..at {
      places[lessons[done]].path == path_inside(chapter.path, folder_names[done])
    }

    places[lessons[at]] = Place {
      path: join_path(chapter.path, name),
      positions: chapter.positions + [chosen.prefix(at)],
    }
  }

  prove every at in 1..lessons.size { places[lessons[at - 1]].path < places[lessons[at]].path } by {
    paths_sort_as_names(chapter.path, folder_names[at - 1], folder_names[at])
  }
}

proof fn paths_sort_as_names(folder: [u8], first: [u8], second: [u8]) {
  require first.less(second)
  claim path_inside(folder, first).less(path_inside(folder, second))

  if not folder.is_empty() {
    less_past(path_inside(folder, first), path_inside(folder, second), folder.size + 1)
  }
}

fn find_positions(course: Course, outline: Outline, matching: Matching) -> List<Prefix?> {
  var positions: List<Prefix?> = List.filled(course.nodes.size, none)
  for parent in 0..course.nodes.size {
    for folder in course.numbered_in(parent) {
      positions[folder.id] = if matching.item_of[folder.id] is some(item) {
        position_under_title(folder, course.nodes[folder.id].name, outline.items[item].title)
      } else if folder.is_doubtful {
        none
      } else {
        folder.prefix
      }
    }
  }

  positions
}

// The outline's title shows whether a number is a position. In `12 Factors <- 12-Factor`, it isn't.
fn position_under_title(folder: NumberedFolder, name: Str, title: Str) -> Prefix? {
  if title == folder.title { return folder.prefix }
  digits = folder.prefix.digits()
  is_in_title =
    names.leading_digits(title) == digits and names.leading_digits(folder.title) != digits
  if folder.is_doubtful or title == name or is_in_title { none } else { folder.prefix }
}
