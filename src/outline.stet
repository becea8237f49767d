// The teacher's outline: a title on each line, indented below its chapter.
import json
import system

const arrow = "<-"
const indentation = ascii_set(" \t")

// An index into an outline's items. A chapter's is lower than those of its lessons.
pub type ItemId = Size

// The item that stands for the whole course, and has no line.
pub const root: ItemId = 0

// Which folder or file an item is about.
pub type Origin = by_title | new_folder | path(Text)

pub data Item {
  title: Text,
  origin: Origin,
  line_number: Int,
  parent: ItemId,  // The root is its own parent.
  children: List<ItemId> = [],
}

pub type Outline { pub readonly items: List<Item> }
  claim is_tree(@items)
  // No line is left out of its chapter.
  claim every id in 1..@items.size {
    @items[id].parent < id and @items[@items[id].parent].children.has(id)
  }

// Each chapter lists its own lessons, once each and in the order of their lines.
pub spec fn is_tree(items: [Item]) -> Bool {
  every id, item in items {
    every at, child in item.children {
      id < child < items.size
        and items[child].parent == id
        and items[child].title.size > 0
        and every earlier in 0..at { item.children[earlier] < child }
    }
  }
}

// The same outline, without its paths and + marks.
pub fn Outline.titles_only(self) -> Outline {
  Outline { items: @items.map(item => Item { ..item, origin: :by_title }) }
}

pub fn Outline.ids(self) -> List<ItemId> { List.filled_by(@items.size, id => id) }

pub table Mistake | message: LogLine {
  bad_indent      | "the indentation matches no line above it"
  no_title        | "the title is missing"
  bad_title       | "a folder can't have this title: look for a slash"
  bad_quotes      | "text that starts with a quote must be one JSON string"
  no_path         | "expected a folder's path after <-"
  new_with_path   | "a line can't have both + and <-"
}

pub data BadLine { line_number: Int, mistake: Mistake }

pub BadLine is Shown {
  fn text(self) -> LogLine { "line {@line_number}: {@mistake.message}" }
}

// A folder whose items are being read, and the indentation that they share.
data Level { parent: ItemId, indent: Text }

pub fn parse(text: Str) -> Outline {
  var items: List<Item> = [Item { title: "", origin: :by_title, line_number: 0, parent: root }]
  var levels = List<Level>()
  for index, line in text.lines() {
    if line.is_blank() or line.trim().starts_with("#") { continue }
    line_number = index + 1
    indent = line[..line.skip(0, indentation)]
    parent = enter_level(edit levels, indent, previous: items.size - 1)
      else fail BadLine { line_number, mistake: :bad_indent }
    (title, origin) = parse_item(line.trim()) catch mistake {
      fail BadLine { line_number, mistake }
    }

    id = items.size
    items[parent].children.push(id)
    items.push(Item { title, origin, line_number, parent })
  }

  Outline { items }
}

// Returns the parent of a line that has this indentation.
fn enter_level(edit levels: List<Level>, indent: Str, previous: ItemId) -> ItemId? {
  if levels.find_where(level => level.indent == indent) is some(depth) {
    levels.truncate(depth + 1)
    return levels[depth].parent
  }

  if levels.last() is some(deepest) and not indent.starts_with(deepest.indent) { return none }
  levels.push(Level { parent: previous, indent })
  previous
}

fn parse_item(line: Str) -> (Text, Origin) {
  claim if succeeds { result.0.size > 0 }

  is_new = line == "+" or line.starts_with("+ ")
  (written_title, written_path) = cut_at_arrow(if is_new { line[1..].trim() } else { line })
  title = unquote(written_title.trim())
  if title.is_empty() { fail Mistake.no_title }
  if system.encode_file_name(title) is none or title.has('/') or title.has(0) {
    fail Mistake.bad_title
  }

  written = written_path else return (title, if is_new { :new_folder } else { :by_title })
  if is_new { fail Mistake.new_with_path }
  path = unquote(written.trim())
  if path.is_empty() { fail Mistake.no_path }
  (title, :path(path.trim_prefix("./").trim_suffix("/")))
}

// Cuts at the first arrow that isn't inside a quoted title.
fn cut_at_arrow(line: Str) -> (Str, Str?) {
  var is_quoted = line.starts_with("\""), is_escaped = false
  for at, byte in line.bytes {
    if not is_quoted and line.bytes[at..].starts_with(arrow) {
      return (line[..at], line[at + arrow.size..])
    }

    if at > 0 and byte == '"' and not is_escaped { is_quoted = false }
    is_escaped = byte == '\\' and not is_escaped
  }

  (line, none)
}

fn unquote(text: Str) -> Text {
  if not text.starts_with("\"") { return text }
  json.try_decode<Text>(text) else fail Mistake.bad_quotes
}

// Writes a title or a path so that `parse` reads it back exactly.
pub fn quote(text: Str) -> Text {
  is_plain = text == text.trim()
    and not ["#", "+", "\"", "\u{feff}"].any(mark => text.starts_with(mark))
    and not text.contains(arrow)
    and not text.bytes.any(byte => byte < ' ')
  if is_plain { text } else { json.quote(text) }
}

// The line that gives a title to the lesson at this path.
pub fn line_with_path(title: Str, path: Str) -> Text { "{quote(title)} {arrow} {quote(path)}" }
