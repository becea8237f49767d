// Gives each item of an outline its new number and path.
import ./course { Course, NumberedFolder, join_path }
import ./matching { Matching }
import ./names { Prefix }
import ./numbering { Entry, Priority }
import ./outline { Outline }

pub data Place {
  path: Text,
  positions: List<Prefix>,  // its chapters', from the top down, and then its own
}

pub data Layout {
  old_positions: List<Prefix?>,  // by node
  places: List<Place>,           // by item
}

pub fn Layout.new(
  course: Course,
  outline: Outline,
  matching: Matching,
  priority: Priority,
) -> Layout {
  old_positions = find_positions(course, outline, matching)
  sizes = course.tree_sizes()
  var places = List.filled(outline.items.size, Place { path: "", positions: [] })
  for parent, chapter in outline.items {
    if chapter.children.is_empty() { continue }
    titles = chapter.children.map(item => outline.items[item].title)
    entries = chapter.children.map(item => {
      folder = matching.folder_of[item] else return Entry { had: none, paths: 0 }
      can_stay = matching.folder_of[parent] == course.nodes[folder].parent
        and course.numbered(folder)?.title == outline.items[item].title
      Entry { had: old_positions[folder], paths: if can_stay { sizes[folder] } else { 0 } }
    })

    chosen = numbering.choose(entries, priority)
    for at, name in chosen.folder_names(course.separator, titles) {
      places[chapter.children[at]] = Place {
        path: join_path(places[parent].path, name),
        positions: places[parent].positions + [chosen.prefix(at)],
      }
    }
  }

  Layout { old_positions, places }
}

fn find_positions(course: Course, outline: Outline, matching: Matching) -> List<Prefix?> {
  var positions: List<Prefix?> = List.filled(course.nodes.size, none)
  for parent in 0..course.nodes.size {
    for folder in course.numbered_in(parent) {
      positions[folder.id] = if matching.item_of[folder.id] is some(item) {
        position_under_title(folder, course.nodes[folder.id].name, outline.items[item].title)
      } else if folder.is_doubtful {
        none
      } else {
        folder.prefix
      }
    }
  }

  positions
}

// The outline's title shows whether a number is a position. In `12 Factors <- 12-Factor`, it isn't.
fn position_under_title(folder: NumberedFolder, name: Str, title: Str) -> Prefix? {
  if title == folder.title { return folder.prefix }
  digits = folder.prefix.digits()
  is_in_title =
    names.leading_digits(title) == digits and names.leading_digits(folder.title) != digits
  if folder.is_doubtful or title == name or is_in_title { none } else { folder.prefix }
}
