// Interrupts a change or a rollback of the folder `course`, on a fake disk.
import io
import system { FakeDisk }
import ./journal
import ./plan { Plan }

pub type Job = change(Plan) | rollback

// A kill loses nothing, but leaves changes unsynced. A power cut's seed chooses which of those are
// lost, and 0 loses them all.
pub type Fault = kill | power_cut(seed: u8) | disk_error

// The fault comes once the job has made this many changes. Returns whether the job finished first.
pub fn interrupt(edit disk: FakeDisk, job: Job, fault: Fault, changes: Int) -> Bool {
  match fault {
    :kill => {
      disk.snapshot_at = changes
      finish(edit disk, job)
      is_done = not disk.has_snapshot()
      disk = disk.at_snapshot()
      disk.snapshot_at = -1
      is_done
    }
    :power_cut(seed) => {
      disk.power_loss_after = changes
      is_done = attempt(edit disk, job)
      disk.restart(seed)
      is_done
    }
    :disk_error => {
      disk.failing_changes = [changes]
      is_done = attempt(edit disk, job)
      disk.failing_changes = []
      is_done
    }
  }
}

pub fn attempt(edit disk: FakeDisk, job: Job) -> Bool {
  finish(edit disk, job) catch _ { return false }
  true
}

pub fn finish(edit disk: FakeDisk, job: Job) {
  with Fs, Disk, FileInfo, FileControl = edit disk {
    folder = io.Folder.open_to_edit("course")
    match job {
      :change(plan) => journal.carry_out(folder, plan, "")
      :rollback => _ = journal.roll_back(folder)
    }
  }
}
