// Finds the links that a change would break, or lead to something else.
import ./course { join_path, name_of, parent_of }
import ./plan { Move }

// Links, hidden folders and what's outside the course are opaque. Nothing in them was looked at, so
// any name there is taken to exist.
pub type Kind = folder | file | opaque

// Something that was seen in the course. It has a target if it's a link that's to be checked.
pub data Entry { path: Text, kind: Kind, target: Text? }

// Returns their present paths. `location` is the course's absolute path, and `entries` has each
// folder before its contents.
pub fn led_astray(location: Str, entries: [Entry], moves: [Move]) -> List<Text> {
  top = location.trim_prefix("/")
  new_paths = new_paths_of(entries, moves)
  var before = Tree.new(top), after = Tree.new(top)
  for entry in entries {
    thing = Thing { kind: entry.kind, was_at: join_path(top, entry.path) }
    before.add(entry.path, thing)
    if new_paths[entry.path] is some(path) { after.add(path, thing) }
  }

  for move in moves {
    if move.old_path is none and move.new_path is some(path) {
      after.add(path, Thing { kind: :folder, was_at: none })
    }
  }

  entries.filter_map(entry => {
    target = try entry.target
    new_path = try new_paths[entry.path]
    is_same = before.follow(entry.path, target) == after.follow(new_path, target)
    if is_same { none } else { entry.path }
  })
}

// Where each entry ends up, or none if it's removed. Without a move, it goes with its folder.
fn new_paths_of(entries: [Entry], moves: [Move]) -> Map<Text, Text?> {
  var new_paths = Map<Text, Text?>()
  new_paths[""] = ""
  for move in moves {
    if move.old_path is some(path) { new_paths[path] = move.new_path }
  }

  for entry in entries {
    if new_paths.has(entry.path) { continue }
    folder = new_paths[parent_of(entry.path)]
    new_paths[entry.path] = folder.map(path => join_path(path, name_of(entry.path)))
  }

  new_paths
}

// A file or a folder is known by the path that it has before the change. A new folder has none.
data Thing { kind: Kind, was_at: Text? }

// The course and the folders above it. Paths here start at the disk's root, with no slash.
data Tree { top: Text, things: Map<Text, Thing> }

fn Tree.new(top: Str) -> Tree {
  var things = Map<Text, Thing>(), path = top
  things[top] = Thing { kind: :folder, was_at: top }
  while not path.is_empty() {
    path = parent_of(path)
    things[path] = Thing { kind: :opaque, was_at: path }
  }

  Tree { top, things }
}

fn Tree.add(edit self, path: Str, take thing: Thing) { @things[join_path(@top, path)] = thing }

// The last thing on a target's way that was seen, and the names that come after it.
data End { thing: Thing, unseen: List<Text> }

// Returns none if the link leads nowhere. It goes a name at a time, as Linux does, since a/../b
// only leads anywhere while a is there.
fn Tree.follow(self, link: Str, target: Str) -> End? {
  var path: Text = parent_of(join_path(@top, link)), unseen = List<Text>()
  for name in target.split('/') {
    kind = @things[path].kind
    if kind is :file { return none }
    if name == "" or name == "." { continue }

    if name == ".." {
      if unseen.pop() is none { path = parent_of(path) }
    } else if unseen.is_empty() and @things.has(join_path(path, name)) {
      path = join_path(path, name)
    } else if kind is :opaque {
      unseen.push(name)
    } else {
      return none
    }
  }

  End { thing: @things[path], unseen }
}
