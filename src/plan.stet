// All that has to change for a course to match an outline.
import csv
import system
import ./course { Course, NodeId, Settled, join_path, name_of }
import ./end_numbers
import ./layout { Layout }
import ./matching { Matching }
import ./names { Prefix }
import ./numbering { Priority }
import ./outline { ItemId, Outline, root }
import ./repeats
import ./verdicts { Parents, Verdict }

const max_name_bytes = 255  // This is Linux's limit.

// Something that's new has no old path, and something that's removed has no new one.
pub data Move {
  old_path: Text?,
  new_path: Text?,
  lesson: Text? = none,  // For a companion that's removed, this is its lesson's old path.
}

pub fn Move.removed_path(self) -> Text? {
  if @new_path is none { @old_path } else { none }
}

pub data Plan {
  moves: List<Move> = [],          // A folder takes along whatever has no move of its own.
  changed_paths: List<Move> = [],  // These include what's taken along.
  left_alone: List<Text> = [],     // the new paths of names whose numbers are in doubt
  left_behind: List<Text> = [],    // the old paths of files with numbers that lesson files give up
  settled: Settled = Settled {},
  is_needed: Bool = false,  // True if anything moves, or the outline names something in doubt.
}

pub type BadName = taken(Text) | too_long(Text) | shared_stem(file: Text, leader: Text)

pub BadName is Shown {
  fn text(self) -> LogLine {
    match self {
      :taken(path) => "two things would have the path {path}"
      :too_long(path) => "a name would be over {max_name_bytes} bytes long: {path}"
      :shared_stem(file, leader) => "{file} would become a companion of {leader}"
    }
  }
}

pub data GivenChapter { file: Text }

pub GivenChapter is Shown {
  fn text(self) -> LogLine {
    "{@file} repeats the number of the folder that was given, so that seems to be a chapter. Give the course's top folder"
  }
}

// `top_name` is the name of the course's own folder.
pub fn Plan.new(
  course: Course,
  outline: Outline,
  priority: Priority,
  top_name: Str = "",
  follows_end_numbers: Bool = false,
) -> Plan {
  matching = Matching.new(course, outline)
  layout = Layout.new(course, outline, matching, priority)
  verdicts = judge_files(course, outline, matching, layout, follows_end_numbers)
  outcome = Outcome {
    course,
    outline,
    matching,
    layout,
    new_paths: find_new_paths(course, matching, layout, verdicts),
    new_folders: find_new_folders(outline, matching, layout),
    verdicts,
  }

  settled = outcome.settled()
  if names.split(top_name, course.separator) is some(name) { outcome.check_is_top(name.prefix) }
  outcome.check_names()
  outcome.check_stems(settled)

  (moves, changed_paths) = outcome.changes()
  Plan {
    is_needed: not moves.is_empty() or matching.settles_doubt,
    moves,
    changed_paths,
    left_alone: outcome.left_alone(),
    left_behind: outcome.left_behind(),
    settled,
  }
}

// Whether the course has just these titles, in this order, with nothing to rename.
pub fn already_matches(course: Course, outline: Outline) -> Bool {
  Plan.new(course, outline.titles_only(), :paths).moves.is_empty() catch _ { false }
}

// The students' table, as CSV.
pub fn Plan.path_table(self) -> List<u8> {
  var writer = csv.Writer.for_people(',', line_ending: :lf)
  writer.write_row(["change", "old path", "new path"])
  for change in @changed_paths {
    writer.write_row([change.verb(), change.old_path else "", change.new_path else ""])
  }

  system.raw_name_bytes(writer.take_text())
}

fn Move.verb(self) -> Text {
  if @old_path is none { "added" } else if @new_path is none { "removed" } else { "moved" }
}

// ## Where everything ends up

// A course, and what an outline makes of it. Each part of a plan is read from this.
data Outcome {
  course: read Course,
  outline: read Outline,
  matching: read Matching,
  layout: read Layout,
  verdicts: List<Verdict>,  // by node
  new_paths: List<Text?>,   // by node, and none for what's removed
  new_folders: List<Text>,
}

fn find_new_paths(
  course: Course,
  matching: Matching,
  layout: Layout,
  verdicts: [Verdict],
) -> List<Text?> {
  var paths: List<Text?> = [""]
  for id in 1..course.nodes.size {
    node = course.nodes[id]
    leader = matching.leader_of[id]
    path: Text? = match layout.fates[id] {
      :placed(item) if leader == id => layout.places[item].path
      :placed(item) => course.companion_path(id, leader, layout.places[item].path)
      :removed => none
      :with_folder =>
        paths[node.parent].map(folder => join_path(folder, verdicts[id].new_name else node.name))
    }

    paths.push(path)
  }

  paths
}

fn find_new_folders(outline: Outline, matching: Matching, layout: Layout) -> List<Text> {
  outline.ids().filter(item => matching.node_of[item] is none).map(item => layout.places[item].path)
}

// Says, for each node, whether it's a file that has to follow its parents' numbers.
fn judge_files(
  course: Course,
  outline: Outline,
  matching: Matching,
  layout: Layout,
  follows_end_numbers: Bool,
) -> List<Verdict> {
  var verdicts = List.filled(course.nodes.size, Verdict {})
  for folder, node in course.nodes {
    files = node.children.filter(id => not course.nodes[id].is_folder)
    if files.is_empty() { continue }
    parents = parents_of_files(course, outline, matching, layout, folder)
    file_names = files.map(id => course.nodes[id].name)
    starts = repeats.neighbors_of(file_names, parents)
    ends = end_numbers.neighbors_of(if follows_end_numbers { file_names } else { [] })
    for id in files {
      name = course.nodes[id].name
      settled = course.settled_positions(id)
      verdicts[id] = end_numbers.judge(name, settled, parents, ends, follows_end_numbers)
        else repeats.judge(name, settled, parents, starts, course.separator)
    }
  }

  verdicts
}

fn parents_of_files(
  course: Course,
  outline: Outline,
  matching: Matching,
  layout: Layout,
  folder: NodeId,
) -> Parents {
  item = matching.item_of[folder] else {
    above = parents_of_files(course, outline, matching, layout, course.nodes[folder].parent)
    return Parents { ..above, is_direct: false }
  }

  new_positions = layout.places[item].positions
  var parents = Parents { old_positions: [], new_positions, old_titles: [], is_direct: true }
  var id = folder
  while layout.old_positions[id] is some(position) and course.numbered(id) is some(name) {
    parents.old_positions.insert(0, position)
    parents.old_titles.insert(0, name.title)
    id = course.nodes[id].parent
  }

  var line = item
  while line != root {
    parents.new_titles.insert(0, outline.items[line].title)
    line = outline.items[line].parent
  }

  parents
}

// ## Moves

// A plan's `moves`, and then its `changed_paths`.
fn Outcome.changes(self) -> (List<Move>, List<Move>) {
  var moves = List<Move>(), changed_paths = List<Move>()
  for id in 1..@course.nodes.size {
    if not @is_taken_along(id) { moves.push(@move_of(id)) }
    if @new_paths[id] != @course.nodes[id].path { changed_paths.push(@move_of(id)) }
  }

  added = @new_folders.map(path => Move { old_path: none, new_path: path })
  moves.extend(added)
  changed_paths.extend(added)
  (moves, changed_paths)
}

fn Outcome.move_of(self, id: NodeId) -> Move {
  leader = @matching.leader_of[id]
  is_removed_companion = @layout.fates[id] is :removed and leader != id
  Move {
    old_path: @course.nodes[id].path,
    new_path: @new_paths[id],
    lesson: if is_removed_companion { @course.nodes[leader].path } else { none },
  }
}

// Whether it ends up where it should just by going with its folder.
fn Outcome.is_taken_along(self, id: NodeId) -> Bool {
  match @layout.fates[id] {
    :placed(item) => @keeps_chapter(id, item) and not @is_renamed(id)
    :removed => false
    :with_folder => not @is_renamed(id)
  }
}

fn Outcome.keeps_chapter(self, id: NodeId, item: ItemId) -> Bool {
  @matching.node_of[@outline.items[item].parent] == @course.nodes[id].parent
}

fn Outcome.is_renamed(self, id: NodeId) -> Bool {
  @new_paths[id] is some(path) and name_of(path) != @course.nodes[id].name
}

// ## What's settled for the next change

fn Outcome.settled(self) -> Settled {
  var settled = Settled {}
  for id, node in @course.nodes {
    path = @new_paths[id] else continue
    if @layout.fates[id] is :placed(item) {
      if node.is_folder { continue }

      // The number of a lesson file or a companion is its own. Even a run that doesn't list its
      // extension mustn't take it for its chapter's.
      settled.is_lesson[path] = true
      chapter = @layout.places[@outline.items[item].parent]
      if repeats.may_repeat(name_of(path), chapter.positions) {
        settled.remember(path, :leading_positions(0))
      }
    } else {
      if @stays_in_doubt(id, path) {
        settled.is_lesson[path] = false
      } else if not node.is_folder and @course.was_lesson(id) is some(was) {
        settled.is_lesson[path] = was  // A later run may list its extension again.
      }

      if @verdicts[id].reminder is some(reminder) { settled.remember(path, reminder) }
    }
  }

  for place in @layout.places[1..] { settled.is_lesson[place.path] = true }

  settled
}

// Whether something that goes with its folder looks like a lesson at its new path, and wasn't one.
fn Outcome.stays_in_doubt(self, id: NodeId, new_path: Str) -> Bool {
  if @layout.old_positions[@matching.leader_of[id]] is not none { return false }
  if @course.nodes[id].is_folder { return @course.numbered(id) is not none }
  @course.numbered_file(name_of(new_path)) is not none
}

// ## Warnings

// The new paths of the names that keep a number, though it may be a position.
fn Outcome.left_alone(self) -> List<Text> {
  var paths = List<Text>()
  for id, node in @course.nodes {
    if @layout.fates[id] is not :with_folder { continue }
    path = @new_paths[id] else continue
    could_have_line = @matching.item_of[node.parent] is not none and @matching.leader_of[id] == id
    is_left_out = could_have_line and @stays_in_doubt(id, path) and not @is_renamed(id)
    if is_left_out or @verdicts[id].is_doubtful { paths.push(path) }
  }

  paths
}

// The other files that have a number which a lesson file beside them gives up.
fn Outcome.left_behind(self) -> List<Text> {
  var given_up = Set<(NodeId, Int)>(), others = List<NodeId>()
  for id, node in @course.nodes {
    if node.is_folder { continue }
    fate = @layout.fates[id]
    if fate is :with_folder {
      others.push(id)
    } else if @matching.leader_of[id] == id and @layout.old_positions[id] is some(had) {
      stays = fate is :placed(item)
        and @keeps_chapter(id, item)
        and @layout.places[item].positions.last() == had
      if not stays { given_up.add((node.parent, had.number)) }
    }
  }

  if given_up.is_empty() { return [] }
  others.filter_map(id => {
    node = @course.nodes[id]
    first = try repeats.first_number(node.name)
    if given_up.has((node.parent, first.number)) { node.path } else { none }
  })
}

// ## Refusals

// A file that repeats the number of the course's own folder shows that to be a chapter. It could
// only be renamed rightly from the top.
fn Outcome.check_is_top(self, number: Prefix) {
  // For each node, that number and then those of the lessons down to it.
  var numbers: List<List<Prefix>> = [[number]], is_lesson: List<Bool> = [true]
  for id in 1..@course.nodes.size {
    node = @course.nodes[id]
    position = @layout.old_positions[id]
    is_lesson.push(
      @matching.item_of[id] is not none or (is_lesson[node.parent] and position is not none)
    )

    numbers.push(numbers[node.parent])
    if is_lesson[id] and position is some(own) { numbers[id].push(own) }

    if node.is_folder or @new_paths[id] == node.path { continue }

    // The one number of a lesson file or its companion is its own position.
    leader = @matching.leader_of[id]
    has_position = @layout.old_positions[leader] is not none
      and (is_lesson[node.parent] or @layout.fates[id] is :placed(_))
    if has_position and repeats.first_of_two(node.name) is none { continue }
    if repeats.has_in_a_row(node.name, numbers[node.parent]) {
      fail GivenChapter { file: node.path }
    }
  }
}

fn Outcome.check_names(self) {
  var paths = @new_paths.filter_map(path => path), seen = Set<Text>()
  paths.extend(@new_folders)
  for path in paths {
    if not seen.add(path) { fail BadName.taken(path) }
    if system.raw_name_bytes(name_of(path)).size > max_name_bytes { fail BadName.too_long(path) }
  }
}

// Under the new names, each lesson file and companion has to keep its leader, and no lesson may
// gain a file that was left in doubt.
fn Outcome.check_stems(self, settled: Settled) {
  if @course.extensions.is_empty() { return }
  after = @course_after()
  for id, node in @course.nodes {
    file = @new_paths[id] else continue
    if node.is_folder { continue }
    leader = after.nodes[after.leaders[after.node_at(file) else panic("it was listed")]].path
    is_sound = if @layout.fates[id] is :placed(_) {
      @new_paths[@matching.leader_of[id]] == leader
    } else {
      settled.is_lesson.get(file) != false or settled.is_lesson.get(leader) != true
    }

    if not is_sound { fail BadName.shared_stem(file, leader) }
  }
}

fn Outcome.course_after(self) -> Course {
  var listing: List<Text> = @new_folders.map(path => "{path}/")
  for id in 1..@course.nodes.size {
    path = @new_paths[id] else continue
    listing.push(if @course.nodes[id].is_folder { "{path}/" } else { path })
  }

  Course.new(listing.sorted(), @course.separator, extensions: @course.extensions)
}
