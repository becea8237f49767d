// Carries out a plan so that it can be rolled back from any point, even after a power cut.
//
// Each move has a slot in a hidden folder. First everything that moves is gathered into its slot,
// deepest first, which frees all the old names. Then each is placed at its new path, shallowest
// first. So names may trade places, and a chapter may move into its own lesson.
//
// The journal's file name says which half is under way, and that's all that a rollback has to
// know: whatever isn't in its slot is at its old path in the first half, and at its new path in
// the second. A new folder starts in its slot, and a removed one stays there.
import file_trees
import io
import json { Json }
import ./course { Settled, name_of, parent_of }
import ./names { Prefix }
import ./plan { Move, Plan }

const records = ".makeroom"
const pending = ".makeroom/pending"
const gathering = "{pending}/{SavedFile.journal.file_name}"
const placing = "{pending}/placing.json"

// What a change saves in `pending`, in this order. That folder then becomes the change's record.
table SavedFile | file_name: Str {
  path_table    | "paths.csv"
  settled       | "settled.json"
  outline       | "outline.txt"
  journal       | "gathering.json"
}

fn SavedFile.path_in(self, record: Str) -> Text { "{record}/{@file_name}" }

pub fn table_in(record: Str) -> Text { SavedFile.path_table.path_in(record) }

pub fn removed_in(record: Str) -> Text { "{record}/removed" }

data Journal { moves: List<Move> }

Journal is Json { is_saved = true }

// Makes the change, and keeps a numbered record of it. If this fails, call `roll_back`.
pub fn carry_out(folder: io.Folder, plan: Plan, outline_text: Str) {
  journal = Journal { moves: plan.moves }
  prepare(folder, journal, plan, outline_text)
  gather(folder, journal.old_spots())
  folder.rename_new(gathering, placing)
  place(folder, journal.new_spots())

  folder.rename_new(pending, "{records}/{(latest_number(folder) else 0) + 1}")
}

// Puts back whatever an unfinished change had moved. Returns false if there was no such change.
pub fn roll_back(folder: io.Folder) -> Bool {
  sync_last_step(folder)
  if not is_unfinished(folder) { return false }

  if folder.exists(placing) {
    spots = read_journal(folder, placing).new_spots()
    drop_second_names(folder, spots)
    gather(folder, spots)

    // The journal itself may have been left under both of its names.
    if folder.exists(gathering) {
      folder.remove(placing)
    } else {
      folder.rename_new(placing, gathering)
    }
  }

  if folder.exists(gathering) {
    spots = read_journal(folder, gathering).old_spots()
    drop_second_names(folder, spots)
    place(folder, spots)
    folder.remove(gathering)
  }

  clear_pending(folder)
  true
}

pub fn is_unfinished(folder: io.Folder) -> Bool { folder.exists(pending) }

// The folder that has the latest change's table, and the lessons that it removed.
pub fn latest_record(folder: io.Folder) -> Text? {
  latest_number(folder).map(number => "{records}/{number}")
}

pub fn was_last_applied(folder: io.Folder, outline_text: Str) -> Bool {
  record = latest_record(folder) else return false
  saved = folder.read(SavedFile.outline.path_in(record)) catch io.Error { reason: :missing, .. } {
    return false
  }

  saved == outline_text.bytes
}

// A record from an earlier version of this program has settled nothing.
pub fn last_settled(folder: io.Folder) -> Settled {
  record = latest_record(folder) else return Settled {}
  path = SavedFile.settled.path_in(record)
  if folder.exists(path) { read_saved<Settled>(folder, path) } else { Settled {} }
}

pub fn latest_number(folder: io.Folder) -> Int? {
  if not folder.exists(records) { return none }
  numbers = folder.list_names(records).filter_map(name => Prefix.parse(name))
  numbers.filter(each => not each.is_padded()).map(each => each.number).max()
}

fn prepare(folder: io.Folder, journal: Journal, plan: Plan, outline_text: Str) {
  folder.make_folders("{pending}/moving")
  slots = journal.slots()
  for index, move in journal.moves {
    if move.old_path is none { folder.make_folders(slots[index]) }
    if move.new_path is none { folder.make_folders(parent_of(slots[index])) }
  }

  for file in SavedFile.all {
    path = file.path_in(pending)
    match file {
      :path_table => folder.save_new(path, plan.path_table())
      :settled => folder.save_new(path, json.encode(plan.settled))
      :outline => folder.save_new(path, outline_text)
      :journal => folder.save_new(path, json.encode(journal))
    }
  }
}

type Slot = Text where it.starts_with("{pending}/moving/") or it.starts_with("{pending}/removed/")

// A removed lesson and its companions share a folder, which has the index of the first of them.
fn Journal.slots(self) -> List<Slot> {
  var slots = List<Slot>(), firsts = Map<Text, Int>()
  for index, move in @moves {
    if move.removed_path() is some(path) {
      first = firsts.get_or_insert(move.lesson else path, index)
      slots.push("{removed_in(pending)}/{first}/{name_of(path)}")
    } else {
      slots.push("{pending}/moving/{index}")
    }
  }

  slots
}

// A plan never touches what's hidden at the top of a course, where the journal is.
type CoursePath = Text where not it.starts_with(".")

// Where something is in the course, when it isn't in its slot.
data Spot { path: CoursePath, slot: Slot }

fn Journal.old_spots(self) -> List<Spot> { @spots(move => move.old_path) }

fn Journal.new_spots(self) -> List<Spot> { @spots(move => move.new_path) }

// Sorting puts each folder before its contents.
fn Journal.spots(self, path_of: fn(Move) -> Text?) -> List<Spot> {
  slots = @slots()
  var spots = List<Spot>()
  for index, move in @moves {
    if path_of(move) is some(path) { spots.push(Spot { path, slot: slots[index] }) }
  }

  spots.sorted_by(spot => spot.path)
}

fn gather(folder: io.Folder, spots: [Spot]) {
  for spot in reverse spots {
    if not folder.exists(spot.slot) { folder.rename_new(spot.path, spot.slot) }
  }
}

fn place(folder: io.Folder, spots: [Spot]) {
  for spot in spots {
    if folder.exists(spot.slot) { folder.rename_new(spot.slot, spot.path) }
  }
}

// A run that was killed may not have synced its last rename, and a rollback builds on that.
fn sync_last_step(folder: io.Folder) {
  spots = if folder.exists(placing) {
    read_journal(folder, placing).new_spots()
  } else if folder.exists(gathering) {
    read_journal(folder, gathering).old_spots()
  } else {
    []
  }

  var parents = Set<Text>()
  parents.extend([records, pending])
  for spot in spots { parents.extend([parent_of(spot.path), parent_of(spot.slot)]) }

  for parent in parents {
    if look_at(folder, parent)?.kind == :folder { folder.sync(parent) }
  }
}

// On some disks, a rename that's interrupted leaves a file under both of its names.
fn drop_second_names(folder: io.Folder, spots: [Spot]) {
  for spot in spots {
    in_slot = folder.stat(spot.slot) else continue
    in_course = look_at(folder, spot.path) else continue
    if in_slot.is_same_file(in_course) { folder.remove(spot.slot) }
  }
}

// Nothing can have been moved to a name that the disk refuses, or through a link.
inline fn look_at(folder: io.Folder, path: Str) -> io.Stat? {
  folder.stat(path) catch io.Error { reason: :invalid | :link, .. } { none }
}

pub data DamagedJournal { path: Text }

pub DamagedJournal is Shown {
  fn text(self) -> LogLine { "{@path} is damaged" }
}

fn read_journal(folder: io.Folder, path: Str) -> Journal {
  journal = read_saved<Journal>(folder, path)
  paths = journal.moves.flat_map(move => [move.old_path, move.new_path]).filter_map(each => each)
  if paths.any(each => CoursePath.of(each) is none) {
    fail DamagedJournal { path: folder.name_of(path) }
  }

  journal
}

fn read_saved<T: Json + Owned>(folder: io.Folder, path: Str) -> T {
  contents = folder.read(path)
  json.decode_saved<T>(contents) catch _ { fail DamagedJournal { path: folder.name_of(path) } }
}

// Whether it's the journal, a file that `prepare` saves, or what an interrupted save of one leaves.
fn is_own_file(name: Str) -> Bool {
  name == "placing.json" or SavedFile.all.any(file => {
    saved = file.file_name
    name == saved or (name.starts_with(".{saved}.") and file_trees.is_unfinished(name))
  })
}

pub data StrayFiles { paths: List<Text> }

pub StrayFiles is Shown {
  fn text(self) -> LogLine {
    "move {@paths} out of that folder, which is only for makeroom's own files, and then run recover"
  }
}

// Removes empty folders, and then this module's own files. If anything else is left, it fails while
// the table is still there to say where that belongs.
fn clear_pending(folder: io.Folder) {
  entries = folder.walk(pending, below => not below.has('/'))
  files = entries.filter(entry => entry.stat.kind is not :folder and not entry.name.has('/'))
  strays = files.filter(file => not is_own_file(file.name))
  if not strays.is_empty() {
    fail StrayFiles { paths: strays.map(file => folder.name_of("{pending}/{file.name}")) }
  }

  for entry in reverse entries {
    if entry.stat.kind is :folder { remove_empty(folder, "{pending}/{entry.name}") }
  }

  for file in files { folder.remove("{pending}/{file.name}") }

  remove_empty(folder, pending)
}

fn remove_empty(folder: io.Folder, path: Str) {
  if not folder.remove_folder_if_empty(path) { fail folder.error(path, :not_empty) }
}
