// All that has to change for a course to match an outline.
import csv
import system
import ./course { Course, NodeId, Settled, join_path, name_of }
import ./end_numbers { Series }
import ./layout { Layout }
import ./matching { Matching }
import ./names { Prefix }
import ./numbering { Priority }
import ./outline { Outline, root }
import ./repeats { Neighbors, Parents, Verdict }

const max_name_bytes = 255  // This is Linux's limit.

// Something that's new has no old path, and something that's removed has no new one.
pub data Move {
  old_path: Text?,
  new_path: Text?,
  lesson: Text? = none,  // For a companion that's removed, this is its lesson's old path.
}

pub fn Move.removed_path(self) -> Text? {
  if @new_path is none { @old_path } else { none }
}

pub data Plan {
  moves: List<Move> = [],          // A folder takes along whatever has no move of its own.
  changed_paths: List<Move> = [],  // These include what's taken along.
  left_alone: List<Text> = [],     // the new paths of names whose numbers are in doubt
  left_behind: List<Text> = [],    // the old paths of files with numbers that lesson files give up
  settled: Settled = Settled {},
  is_needed: Bool = false,  // True if anything moves, or the outline names something in doubt.
}

pub type BadName = taken(Text) | too_long(Text) | shared_stem(file: Text, leader: Text)

pub BadName is Shown {
  fn text(self) -> LogLine {
    match self {
      :taken(path) => "two things would have the path {path}"
      :too_long(path) => "a name would be over {max_name_bytes} bytes long: {path}"
      :shared_stem(file, leader) => "{file} would become a companion of {leader}"
    }
  }
}

pub data GivenChapter { file: Text }

pub GivenChapter is Shown {
  fn text(self) -> LogLine {
    "{@file} repeats the number of the folder that was given, so that seems to be a chapter. Give the course's top folder"
  }
}

// `top_name` is the name of the course's own folder.
pub fn Plan.new(
  course: Course,
  outline: Outline,
  priority: Priority,
  top_name: Str = "",
  follows_end_numbers: Bool = false,
) -> Plan {
  matching = Matching.new(course, outline)
  layout = Layout.new(course, outline, matching, priority)
  verdicts = judge_files(course, outline, matching, layout, follows_end_numbers)
  var plan = Plan {}, new_paths: List<Text?> = [""]
  for id in 1..course.nodes.size {
    node = course.nodes[id]
    is_in_listed_folder = matching.item_of[node.parent] is not none
    leader = matching.leader_of[id]
    if layout.fates[id] is :placed(item) {
      place = layout.places[item].path
      path: Text = if leader == id { place } else { course.companion_path(id, leader, place) }
      chapter = outline.items[item].parent
      has_same_parent = matching.node_of[chapter] == node.parent
      if not node.is_folder {
        plan.settle_lesson_file(path, layout.places[chapter].positions)
      }

      new_paths.push(path)
      plan.add(node.path, path, is_taken_along: has_same_parent and name_of(path) == node.name)
    } else if layout.fates[id] is :removed {
      new_paths.push(none)
      lesson: Text? = if leader == id { none } else { course.nodes[leader].path }
      plan.add(node.path, none, is_taken_along: false, lesson: lesson)
    } else if new_paths[node.parent] is some(folder) {
      name = verdicts[id].new_name else node.name
      path = join_path(folder, name)
      numbered = if node.is_folder { course.numbered(id) } else { course.numbered_file(name) }
      is_doubtful = numbered is not none and layout.old_positions[leader] is none
      if is_doubtful {
        plan.settled.is_lesson[path] = false
      } else if not node.is_folder and course.was_lesson(id) is some(was) {
        plan.settled.is_lesson[path] = was  // A later run may list its extension again.
      }

      if verdicts[id].positions is some(count) { plan.settled.positions[path] = count }
      is_left_out = is_doubtful and is_in_listed_folder and leader == id
      if (is_left_out and name == node.name) or verdicts[id].is_doubtful {
        plan.left_alone.push(path)
      }

      new_paths.push(path)
      plan.add(node.path, path, is_taken_along: name == node.name)
    } else {
      new_paths.push(none)
      plan.add(node.path, none, is_taken_along: true)
    }
  }

  plan.left_behind = find_left_behind(course, outline, matching, layout)
  if names.split(top_name, course.separator) is some(name) {
    check_is_top(course, matching, layout, name.prefix, new_paths)
  }

  for item, place in layout.places {
    if matching.node_of[item] is not none { continue }
    new_paths.push(place.path)
    plan.add(none, place.path, is_taken_along: false)
  }

  for place in layout.places[1..] { plan.settled.is_lesson[place.path] = true }

  plan.is_needed = not plan.moves.is_empty() or not matching.doubtful_pairs(course).is_empty()
  check_names(new_paths.filter_map(path => path))
  check_stems(course, matching, new_paths, plan.settled)
  plan
}

// Whether the course has just these titles, in this order, with nothing to rename.
pub fn already_matches(course: Course, outline: Outline) -> Bool {
  Plan.new(course, outline.titles_only(), :paths).moves.is_empty() catch _ { false }
}

fn Plan.add(
  edit self,
  take old_path: Text?,
  take new_path: Text?,
  is_taken_along: Bool,
  take lesson: Text? = none,
) {
  change = Move { old_path, new_path, lesson }
  if not is_taken_along { @moves.push(change) }
  if change.old_path != change.new_path { @changed_paths.push(change) }
}

// The number of a lesson file or a companion is its own. Even a run that doesn't list its extension
// mustn't take it for its chapter's.
fn Plan.settle_lesson_file(edit self, path: Str, parents: [Prefix]) {
  @settled.is_lesson[path] = true
  if repeats.may_repeat(name_of(path), parents) { @settled.positions[path] = 0 }
}

// Says, for each node, whether it's a file that has to follow its parents' numbers.
fn judge_files(
  course: Course,
  outline: Outline,
  matching: Matching,
  layout: Layout,
  follows_end_numbers: Bool,
) -> List<Verdict> {
  var verdicts = List.filled(course.nodes.size, Verdict {})
  for folder, node in course.nodes {
    files = node.children.filter(id => not course.nodes[id].is_folder)
    if files.is_empty() { continue }
    parents = parents_of_files(course, outline, matching, layout, folder)
    file_names = files.map(id => course.nodes[id].name)
    neighbors = Neighbors.new(file_names, parents)
    series = Series.new(if follows_end_numbers { file_names } else { [] })
    for id in files {
      name = course.nodes[id].name
      settled = course.settled_positions(id)
      verdicts[id] = end_numbers.judge(name, settled, parents, series, follows_end_numbers)
        else repeats.judge(name, settled, parents, neighbors, course.separator)
    }
  }

  verdicts
}

fn parents_of_files(
  course: Course,
  outline: Outline,
  matching: Matching,
  layout: Layout,
  folder: NodeId,
) -> Parents {
  item = matching.item_of[folder] else {
    above = parents_of_files(course, outline, matching, layout, course.nodes[folder].parent)
    return Parents { ..above, is_direct: false }
  }

  new_positions = layout.places[item].positions
  var parents = Parents { old_positions: [], new_positions, titles: [], is_direct: true }
  var id = folder
  while layout.old_positions[id] is some(position) and course.numbered(id) is some(name) {
    parents.old_positions.insert(0, position)
    parents.titles.insert(0, name.title)
    id = course.nodes[id].parent
  }

  var line = item
  while line != root {
    parents.new_titles.insert(0, outline.items[line].title)
    line = outline.items[line].parent
  }

  parents
}

// The other files that have a number which a lesson file beside them gives up.
fn find_left_behind(
  course: Course,
  outline: Outline,
  matching: Matching,
  layout: Layout,
) -> List<Text> {
  var given_up = Set<(NodeId, Int)>(), others = List<NodeId>()
  for id, node in course.nodes {
    if node.is_folder { continue }
    fate = layout.fates[id]
    if fate is :with_folder {
      others.push(id)
    } else if matching.leader_of[id] == id and layout.old_positions[id] is some(had) {
      stays = fate is :placed(line)
        and matching.node_of[outline.items[line].parent] == node.parent
        and layout.places[line].positions.last() == had
      if not stays { given_up.add((node.parent, had.number)) }
    }
  }

  if given_up.is_empty() { return [] }
  others.filter_map(id => {
    node = course.nodes[id]
    first = try repeats.first_number(node.name)
    if given_up.has((node.parent, first.number)) { node.path } else { none }
  })
}

// A file that repeats the number of the course's own folder shows that to be a chapter. It could
// only be renamed rightly from the top.
fn check_is_top(
  course: Course,
  matching: Matching,
  layout: Layout,
  number: Prefix,
  new_paths: [Text?],
) {
  // For each node, that number and then those of the lessons down to it.
  var numbers: List<List<Prefix>> = [[number]], is_lesson: List<Bool> = [true]
  for id in 1..course.nodes.size {
    node = course.nodes[id]
    position = layout.old_positions[id]
    is_lesson.push(
      matching.item_of[id] is not none or (is_lesson[node.parent] and position is not none)
    )

    numbers.push(numbers[node.parent])
    if is_lesson[id] and position is some(own) { numbers[id].push(own) }

    if node.is_folder or new_paths[id] == node.path { continue }

    // The one number of a lesson file or its companion is its own position.
    leader = matching.leader_of[id]
    has_position = layout.old_positions[leader] is not none
      and (is_lesson[node.parent] or matching.item_of[leader] is not none)
    if has_position and repeats.first_of_two(node.name) is none { continue }
    if repeats.has_in_a_row(node.name, numbers[node.parent]) {
      fail GivenChapter { file: node.path }
    }
  }
}

fn check_names(paths: [Text]) {
  var seen = Set<Text>()
  for path in paths {
    if seen.has(path) { fail BadName.taken(path) }
    if system.raw_name_bytes(name_of(path)).size > max_name_bytes { fail BadName.too_long(path) }
    seen.add(path)
  }
}

// Under the new names, each lesson file and companion has to keep its leader, and no lesson may
// gain a file that was left in doubt. `new_paths` has those of the nodes, and then the new
// folders'.
fn check_stems(course: Course, matching: Matching, new_paths: [Text?], settled: Settled) {
  if course.extensions.is_empty() { return }
  var listing = List<Text>()
  for id in 1..new_paths.size {
    path = new_paths[id] else continue
    is_file = id < course.nodes.size and not course.nodes[id].is_folder
    listing.push(if is_file { path } else { "{path}/" })
  }

  after = Course.new(listing.sorted(), course.separator, extensions: course.extensions)
  for id, node in course.nodes {
    file = new_paths[id] else continue
    if node.is_folder { continue }
    leader = after.nodes[after.leaders[after.node_at(file) else panic("it was listed")]].path
    is_sound = if matching.item_of[matching.leader_of[id]] is not none {
      new_paths[matching.leader_of[id]] == leader
    } else {
      settled.is_lesson.get(file) != false or settled.is_lesson.get(leader) != true
    }

    if not is_sound { fail BadName.shared_stem(file, leader) }
  }
}

// The students' table, as CSV.
pub fn Plan.path_table(self) -> List<u8> {
  var writer = csv.Writer.for_people(',', line_ending: :lf)
  writer.write_row(["change", "old path", "new path"])
  for change in @changed_paths {
    writer.write_row([change.verb(), change.old_path else "", change.new_path else ""])
  }

  system.raw_name_bytes(writer.take_text())
}

fn Move.verb(self) -> Text {
  if @old_path is none { "added" } else if @new_path is none { "removed" } else { "moved" }
}
