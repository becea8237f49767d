// Reads a course from its folder, and describes it as an outline.
import file_details
import io
import json
import system
import ./course { Course, NodeId, top }
import ./journal
import ./links
import ./names { Separator }
import ./outline
import ./plan { Plan }

// Hidden folders are listed, but not what's in them.
pub fn list(folder: io.Folder) -> List<io.Entry> { folder.walk(enter: path => is_visible(path)) }

pub fn read_course(folder: io.Folder, separator: Separator, extensions: [Text] = []) -> Course {
  course_of(folder, list(folder), separator, extensions)
}

// A link counts as a file, so nothing outside the course is ever renamed through one.
pub fn course_of(
  folder: io.Folder,
  listed: [io.Entry],
  separator: Separator,
  extensions: [Text],
) -> Course {
  entries = listed.filter(entry => is_visible(entry.name))
  listing =
    entries.map(entry => if entry.stat.kind is :folder { "{entry.name}/" } else { entry.name })
  Course.new(listing, separator, journal.last_settled(folder), extensions)
}

// The links that the plan would break or lead elsewhere. `location` is the folder's absolute path.
pub fn links_at_risk(
  folder: io.Folder,
  listed: [io.Entry],
  location: Str,
  plan: Plan,
) -> List<Text> {
  if plan.moves.is_empty() or not listed.any(entry => is_visible_link(entry)) { return [] }
  entries = listed.map(entry => {
    links.Entry { path: entry.name, kind: kind_of(entry), target: relative_target(folder, entry) }
  })

  links.led_astray(location, entries, plan.moves)
}

fn kind_of(entry: io.Entry) -> links.Kind {
  match entry.stat.kind {
    :folder if is_visible(entry.name) => :folder
    :folder | :link => :opaque
    else => :file
  }
}

fn relative_target(folder: io.Folder, entry: io.Entry) -> Text? {
  if not is_visible_link(entry) { return none }
  target = system.decode_file_name(file_details.link_target_in(folder, entry.name))
  if target.starts_with("/") { none } else { target }
}

fn is_visible_link(entry: io.Entry) -> Bool { entry.stat.kind is :link and is_visible(entry.name) }

fn is_visible(path: Str) -> Bool {
  not path.starts_with(".") and not path.contains("/.") and path != "lost+found"
}

// The outline that keeps the course as it is, for the teacher to edit.
pub fn outline_of(course: Course) -> Text {
  var text = ""
  add_items(edit text, course, top, "")
  text
}

fn add_items(edit text: Text, course: Course, parent: NodeId, indent: Str) {
  entries = course.numbered_in(parent)
  by_title = entries.group_by(entry => entry.title)
  for entry in entries.filter(entry => not entry.is_doubtful) {
    // Paths tell namesakes apart, wherever their lines are moved to.
    line = if by_title[entry.title].size > 1 {
      outline.line_with_path(entry.title, course.nodes[entry.id].path)
    } else {
      outline.quote(entry.title)
    }

    text.add("{indent}{line}\n")
    add_items(edit text, course, entry.id, "{indent}  ")
  }

  for entry in entries.filter(entry => entry.is_doubtful) {
    name = json.quote(course.nodes[entry.id].name)
    text.add("{indent}# {name} is left out, since its number may be part of its title.\n")
  }
}
