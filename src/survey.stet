// Reads a course from its folder, and describes it as an outline.
import io
import json
import ./course { Course, NodeId, top }
import ./journal
import ./names { Separator }
import ./outline

// A link counts as a file, so nothing outside the course is ever renamed through one.
pub fn read_course(folder: io.Folder, separator: Separator) -> Course {
  entries = folder.walk(enter: path => is_visible(path)).filter(entry => is_visible(entry.name))
  listing =
    entries.map(entry => if entry.stat.kind is :folder { "{entry.name}/" } else { entry.name })
  Course.new(listing, separator, journal.last_settled(folder))
}

fn is_visible(path: Str) -> Bool {
  not path.starts_with(".") and not path.contains("/.") and path != "lost+found"
}

// The outline that keeps the course as it is, for the teacher to edit.
pub fn outline_of(course: Course) -> Text {
  var text = ""
  add_items(edit text, course, top, "")
  text
}

fn add_items(edit text: Text, course: Course, parent: NodeId, indent: Str) {
  folders = course.numbered_in(parent)
  by_title = folders.group_by(folder => folder.title)
  for folder in folders.filter(folder => not folder.is_doubtful) {
    // Paths tell namesakes apart, wherever their lines are moved to.
    line = if by_title[folder.title].size > 1 {
      outline.line_with_path(folder.title, course.nodes[folder.id].path)
    } else {
      outline.quote(folder.title)
    }

    text.add("{indent}{line}\n")
    add_items(edit text, course, folder.id, "{indent}  ")
  }

  for folder in folders.filter(folder => folder.is_doubtful) {
    name = json.quote(course.nodes[folder.id].name)
    text.add("{indent}# {name} is left out, since its number may be part of its title.\n")
  }
}
