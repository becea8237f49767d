import file_details
import system { FakeDisk }
import ./faults { Fault, interrupt }

fn disk_with_course() -> FakeDisk {
  var disk = FakeDisk.new()
  for path in ["a/x", "a/b/y", "c/p", "c/q", "d/z"] { disk.write_file("course/{path}", path) }
  disk.folders["course/empty"] = true
  disk
}

with Fs, Disk, FileInfo, FileControl = disk_with_course()

// A folder moves into its own child, two files trade names, one folder goes and another is new.
// One that moves is empty, as the slot of the new one is.
fn tangled_plan() -> Plan {
  Plan {
    moves: [
      Move { old_path: "a", new_path: "new/b/a" },
      Move { old_path: "a/b", new_path: "new/b" },
      Move { old_path: "c/p", new_path: "c/q" },
      Move { old_path: "c/q", new_path: "c/p" },
      Move { old_path: "d", new_path: none },
      Move { old_path: none, new_path: "new" },
      Move { old_path: "empty", new_path: "new/empty" },
    ],
  }
}

const as_it_was = "a a/b a/b/y=a/b/y a/x=a/x c c/p=c/p c/q=c/q d d/z=d/z empty"
const as_planned = "c c/p=c/q c/q=c/p new new/b new/b/a new/b/a/x=a/x new/b/y=a/b/y new/empty"

fn described(folder: io.Folder) -> Text {
  entries = folder.walk(enter: path => path != records).filter(entry => entry.name != records)
  entries
    .map(entry => {
      if entry.stat.kind is :folder {
        entry.name
      } else {
        "{entry.name}={folder.read_text(entry.name)}"
      }
    })
    .join(" ")
}

test "a tangled plan is carried out, and what's removed is kept" {
  folder = io.Folder.open_to_edit("course")
  carry_out(folder, tangled_plan(), "")
  expect not roll_back(folder)
  expect described(folder) == as_planned
  expect folder.read_text(".makeroom/1/removed/4/d/z") == "d/z"
  carry_out(folder, Plan {}, "")
  expect latest_record(folder) == ".makeroom/2"
}

test "only a name that a change would give counts as a record" {
  folder = io.Folder.open_to_edit("course")
  carry_out(folder, Plan {}, "")
  folder.make_folders("{records}/{each("9223372036854775807", "007", "1.old")}")
  expect latest_record(folder) == ".makeroom/1"
  carry_out(folder, Plan {}, "")
  expect latest_record(folder) == ".makeroom/2"
}

test "a name that was taken after planning isn't replaced" {
  folder = io.Folder.open_to_edit("course")
  folder.make_folders("new")
  expect carry_out(folder, tangled_plan(), "") fails io.Error { reason: :exists, .. }
  expect roll_back(folder)
  expect described(folder) == "{as_it_was} new"
}

test "lessons in their slots outlive a lost journal" {
  folder = io.Folder.open_to_edit("course")
  folder.make_folders("new")
  expect carry_out(folder, tangled_plan(), "") fails io.Error { .. }
  folder.save(placing, "oops")
  expect roll_back(folder) fails DamagedJournal { .. }
  folder.remove(placing)
  expect roll_back(folder) fails io.Error { reason: :not_empty, .. }
  expect folder.read_text("{pending}/moving/0/x") == "a/x"
}

test "the table that says where lessons belong outlives a lost journal" {
  folder = io.Folder.open_to_edit("course")
  plan = Plan { moves: [Move { old_path: "a", new_path: "c" }] }
  expect carry_out(folder, plan, "") fails io.Error { reason: :exists, .. }
  folder.remove(placing)
  expect roll_back(folder) fails io.Error { reason: :not_empty, .. }
  expect folder.exists("{pending}/paths.csv")
}

test "a journal from before there were companions is rolled back" {
  folder = io.Folder.open_to_edit("course")
  for at, name in ["p", "q"] {
    folder.make_folders("{pending}/removed/{at}")
    folder.rename_new("c/{name}", "{pending}/removed/{at}/{name}")
  }

  moves = `[{"old_path":"c/p","new_path":null},{"old_path":"c/q","new_path":null}]`
  folder.save(placing, `{"moves":` + moves + "}")
  expect roll_back(folder)
  expect described(folder) == as_it_was
}

test "a journal can't pass a slot off as its file's second name" {
  folder = io.Folder.open_to_edit("course")
  slot = "{pending}/moving/0"
  folder.make_folders("{pending}/moving")
  folder.rename_new("a/x", slot)
  folder.save(gathering, json.encode(Journal { moves: [Move { old_path: slot, new_path: "a/y" }] }))
  expect roll_back(folder) fails DamagedJournal { .. }
  expect folder.read_text(slot) == "a/x"
}

test "a file that has taken an old name isn't mistaken for the one in the slot" {
  folder = io.Folder.open_to_edit("course")
  plan = Plan { moves: [Move { old_path: "c/p", new_path: "c/r" }] }
  journal = Journal { moves: plan.moves }
  prepare(folder, journal, plan, "")
  gather(folder, journal.old_spots())
  folder.save("c/p", "newer")
  expect roll_back(folder) fails io.Error { reason: :exists, .. }

  folder.rename_new("c/p", "newer")
  expect roll_back(folder)
  expect described(folder) == "{as_it_was} newer=newer"
}

test "after a power cut at any point, a rollback leaves all of the change or none" {
  io.sync_tree(".")
  cut_after = each(0..=100)
  Disk.power_loss_after = cut_after
  is_done = {
    carry_out(io.Folder.open_to_edit("course"), tangled_plan(), "")
    true
  } catch _ {
    false
  }

  expect is_done or cut_after < 100  // The cuts have to reach the end of the work.
  Disk.restart(each(0..4))
  expect_all_or_none(is_done)
}

fn expect_all_or_none(is_done: Bool) {
  folder = io.Folder.open_to_edit("course")
  _ = roll_back(folder)
  is_recorded = latest_record(folder) is not none
  expect is_recorded or not is_done
  expect described(folder) == if is_recorded { as_planned } else { as_it_was }
  expect not is_unfinished(folder)
}

test "a rollback that's cut at any point is finished by the next" {
  set_time_limit(120s)
  var disk = disk_with_course()
  disk.supports_new_renames = each(true, false)
  with Fs, Disk, FileInfo, FileControl = edit disk { io.sync_tree(".") }

  // Until the change has synced what it did, a later power cut can still undo it.
  (first, second) = each(
    (Fault.kill, Fault.power_cut(0)),
    (Fault.power_cut(1), Fault.power_cut(2)),
    (Fault.power_cut(0), Fault.kill),
  )
  cut_after = each(0..=100)
  is_done = interrupt(edit disk, :change(tangled_plan()), first, cut_after)
  expect is_done or cut_after < 100  // The cuts have to reach the end of the work.

  var changes = 0, is_rolled_back = false
  while not is_rolled_back {
    var later = disk.at_snapshot()
    is_rolled_back = interrupt(edit later, :rollback, second, changes)
    with Fs, Disk, FileInfo, FileControl = edit later {
      // What a rollback has finished, or found to be done, outlasts the fault.
      if is_rolled_back { expect not is_unfinished(io.Folder.open_to_read("course")) }
      expect_all_or_none(is_done)
    }

    changes += 1
    expect changes < 100
  }
}

test "a journal that was left under both of its names is rolled back" {
  folder = io.Folder.open_to_edit("course")
  journal = Journal { moves: tangled_plan().moves }
  prepare(folder, journal, tangled_plan(), "")
  gather(folder, journal.old_spots())
  file_details.make_hard_link(
    "course/.makeroom/pending/gathering.json",
    "course/.makeroom/pending/placing.json",
  )
  expect roll_back(folder)
  expect described(folder) == as_it_was
}

// Some disks, such as eCryptfs, have a lower limit than the one that a plan is checked against.
test "a change is rolled back when the disk refuses a new name as too long" {
  folder = io.Folder.open_to_edit("course")
  plan = Plan { moves: [Move { old_path: "a", new_path: "x".repeat(256) }] }
  expect carry_out(folder, plan, "") fails io.Error { reason: :invalid, .. }
  expect roll_back(folder)
  expect described(folder) == as_it_was
}

test "a file that can't be read doesn't stop a rollback" {
  folder = io.Folder.open_to_edit("course")
  folder.save("c/.swap", "another user's")
  folder.make_folders("new")
  expect carry_out(folder, tangled_plan(), "") fails io.Error { reason: :exists, .. }

  Disk.file_system = 0x65735546  // This is FUSE, which has no call to sync a whole disk.
  Disk.denied = ["course/c/.swap"]
  expect roll_back(folder)
  expect not is_unfinished(folder)
}

test "what a killed change had moved is on the disk before its rollback starts" {
  var disk = disk_with_course()
  with Fs, Disk, FileInfo, FileControl = edit disk { io.sync_tree(".") }

  cut_after = each(0..=100)
  is_done = interrupt(edit disk, :change(tangled_plan()), :kill, cut_after)
  expect is_done or cut_after < 100  // The cuts have to reach the end of the work.

  with Fs, Disk, FileInfo, FileControl = edit disk {
    folder = io.Folder.open_to_edit("course")
    has_begun = [gathering, placing, ".makeroom/1"].any(path => folder.exists(path))
    sync_last_step(folder)
    seen = folder.walk(enter: _ => true).map(entry => entry.name)
    Disk.restart(0)
    kept = io.Folder.open_to_read("course").walk(enter: _ => true).map(entry => entry.name)
    if has_begun { expect kept == seen }
  }
}
