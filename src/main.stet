// The commands of makeroom, which renumbers a course's folders to match an outline.
import cli
import error
import file_trees
import io
import sockets
import ./course { name_of }
import ./journal
import ./names { Extensions, Separator }
import ./numbering { Priority }
import ./outline
import ./plan { Plan, already_matches }
import ./survey

// Nothing that the program calls can replace a file, and only `remove` can delete one.
claim never uses files except [
  files.read,
  io.Folder.open_to_edit,
  io.Folder.lock,
  io.Folder.sync,
  io.Folder.make_folders,
  io.Folder.save_new,
  io.Folder.rename_new,
  io.Folder.remove,
  io.Folder.remove_folder_if_empty,
]

// Only two commands write anything, and only one of them carries out a plan.
claim never uses files except [files.read, io.Folder.lock, apply, recover]
claim never uses journal.carry_out except [apply]
claim never uses apply except [run]
claim never uses recover except [run]

// A file of the teacher's only loses a name in .makeroom/pending, and only if it has another in the
// course, and nothing has moved since that was seen.
claim before io.Folder.remove(path: removed) {
  is_journal_file(removed)
    or (removed.starts_with(".makeroom/pending/")
      and has_name_in_course(removed)
      and after io.Folder.rename_new returned _ { has_name_in_course(removed) })
}

// Nothing of the teacher's can be moved to where it would pass for one of the journal's files.
claim before io.Folder.rename_new(from: from, to: to) {
  to != ".makeroom"
    and to != ".makeroom/pending"
    and (is_journal_file(from) or not is_beside_journal(to))
}

claim before io.Folder.remove_folder_if_empty(path: removed) {
  removed == ".makeroom/pending" or removed.starts_with(".makeroom/pending/")
}

// Each step is on the disk before the next one starts, and so is the last of a run that was killed.
claim before io.Folder.rename_new { journal.sync_last_step returned _ }
claim before io.Folder.remove { journal.sync_last_step returned _ }
claim before io.Folder.make_folders(durable: is_durable) { is_durable }
claim before io.Folder.save_new(durable: is_durable) { is_durable }
claim before io.Folder.rename_new(durable: is_durable) { is_durable }
claim before io.Folder.remove(durable: is_durable) { is_durable }
claim before io.Folder.remove_folder_if_empty(durable: is_durable) { is_durable }

// Whether the path is directly inside .makeroom/pending.
spec fn is_beside_journal(path: Str) -> Bool {
  path.strip_prefix(".makeroom/pending/") is some(name) and not name.has('/')
}

// Whether the path has one of the names that README.md calls the program's own.
spec fn is_journal_file(path: Str) -> Bool {
  name = path.strip_prefix(".makeroom/pending/") else return false
  not name.has('/')
    and (is_save_of(name, "paths.csv")
      or is_save_of(name, "settled.json")
      or is_save_of(name, "outline.txt")
      or is_save_of(name, "gathering.json")
      or name == "placing.json")
}

spec fn is_save_of(name: Str, saved: Str) -> Bool {
  name == saved or (name.starts_with(".{saved}.") and file_trees.is_unfinished(name))
}

// Whether the file at this path was seen to be the same as one that isn't hidden.
spec fn has_name_in_course(path: Str) -> Bool {
  any io.Folder.stat(path: hidden) returned some(one) {
    hidden == path and any io.Folder.stat(path: visible) returned some(other) {
      not visible.starts_with(".") and one.device == other.device and one.inode == other.inode
    }
  }
}

// Renumbers a course's folders to match an outline, and breaks as few paths as it can.
data Options {
  separator: Separator = "-",  // what stands between a folder's number and its title
  keep_numbers: Bool,  // widen the padding whenever that saves a number, though it renames more
  files: Extensions?,  // take numbered files with these extensions for lessons, as in mp4,pdf
  end_numbers: Bool,  // renumber files that end in their lesson's number, as slides-03.pdf does
  command: Command,
}

type Command =
  | outline(course: cli.File)  // print the course's outline, for you to edit
  | plan(course: cli.File, outline: cli.File)  // print the paths that an outline would change
  | apply(course: cli.File, outline: cli.File, Consent)  // change them, and print the same table
  | recover(course: cli.File)  // roll back a change that was interrupted

data Consent {
  remove: Bool,  // set aside the lessons that the outline leaves out
}

Options is cli.Cli {
  separator as "-s --separator", files as "--files EXTENSIONS", command as "COMMAND"
}

Consent is cli.Cli

fn Options.extensions(self) -> List<Text> {
  listed = @files else return []
  listed.split(',').map(extension => "{extension}")
}

fn current_outline(path: Path, options: Options) -> Text {
  claim never uses files except [files.read, io.Folder.lock]

  folder = io.Folder.open_to_read(path)
  _lock = lock_to_read(folder)
  text = survey.outline_of(survey.read_course(folder, options.separator, options.extensions()))
  if text.is_empty() {
    tell("no folder is numbered with --separator {options.separator}")
  }

  // This line keeps a new outline from passing for a retry of the last one, if the rest is the
  // same.
  change = journal.latest_number(folder) else return text
  "# The course after change {change}.\n{text}"
}

fn preview(path: Path, outline_path: Path, options: Options) -> Plan {
  claim never uses files except [files.read, io.Folder.lock]

  outline_text = io.read_text(outline_path)
  folder = io.Folder.open_to_read(path)
  _lock = lock_to_read(folder)
  make_plan(folder, io.real_path(path), outline_text, options)
}

// Waits for any change that's under way.
fn lock_to_read(folder: io.Folder) -> io.Lock {
  lock = folder.lock(shared: true)
  if journal.is_unfinished(folder) {
    fail error.other("a change was interrupted. Run recover to put the course back as it was")
  }

  lock
}

fn apply(path: Path, outline_path: Path, consent: Consent, options: Options) -> Plan {
  claim before journal.carry_out(plan: carried) {
    consent.remove or carried.moves.all(move => move.old_path is none or move.new_path is not none)
  }

  outline_text = io.read_text(outline_path)
  folder = io.Folder.open_to_edit(path)
  _lock = folder.lock()
  roll_back(folder)

  plan = make_plan(folder, io.real_path(path), outline_text, options)
  removed = plan.moves.filter_map(move => move.removed_path())
  if not removed.is_empty() and not consent.remove {
    for lesson in removed { tell("{lesson} isn't in the outline") }
    fail error.other("nothing was changed. To set those aside, add --remove")
  }

  if plan.moves.is_empty() { tell("the course already matches the outline") }
  if plan.is_needed { carry_out_or_roll_back(folder, plan, outline_text) }

  if journal.latest_record(folder) is some(record) {
    tell("the table of the latest change is in {folder.name_of(journal.table_in(record))}")
    if not removed.is_empty() {
      tell("what was removed is in {folder.name_of(journal.removed_in(record))}")
    }
  }

  plan
}

// Ctrl-C is ignored meanwhile, since it would leave lessons hidden in the journal's folder.
fn carry_out_or_roll_back(folder: io.Folder, plan: Plan, outline_text: Str) {
  sockets.ignore_signals([:int, :term, :hup], () => {
    journal.carry_out(folder, plan, outline_text) catch failure {
      roll_back(folder) catch e {
        tell("can't roll back yet, so mend this and run recover: {e}")
      }

      fail failure
    }
  })
}

fn recover(path: Path) {
  folder = io.Folder.open_to_edit(path)
  _lock = folder.lock()
  roll_back(folder)
}

fn roll_back(folder: io.Folder) {
  if journal.roll_back(folder) { tell("an unfinished change was rolled back") }
}

// `location` is the folder's absolute path, with no links in it.
fn make_plan(folder: io.Folder, location: Str, outline_text: Str, options: Options) -> Plan {
  wanted = outline.parse(outline_text)
  listed = survey.list(folder)
  course = survey.course_of(folder, listed, options.separator, options.extensions())

  // Once an outline has been applied, its paths and its + marks are out of date.
  if journal.was_last_applied(folder, outline_text) and already_matches(course, wanted) {
    return Plan {}
  }

  priority: Priority = if options.keep_numbers { :numbers } else { :paths }
  plan = Plan.new(
    course,
    wanted,
    priority,
    top_name: name_of(location),
    follows_end_numbers: options.end_numbers,
  )
  for path in plan.left_alone {
    tell("{path} keeps its name, since its number may not be a position")
  }

  for path in plan.left_behind {
    tell("{path} has a number that a lesson beside it gives up, but isn't its companion")
  }

  for path in survey.links_at_risk(folder, listed, location, plan) {
    tell("{path} is a link that will no longer lead where it does now")
  }

  plan
}

// Printing comes after the lock is released, so that a pager holds up no other run.
fn run(options: Options) {
  claim before apply(consent: given) { options.command is :apply(_, _, asked) and given == asked }
  claim before recover { options.command is :recover(_) }

  match options.command {
    :outline(course) => io.write_stdout(current_outline(course.path(), options))
    :plan(course, wanted) => print_table(preview(course.path(), wanted.path(), options))
    :apply(course, wanted, consent) =>
      print_table(apply(course.path(), wanted.path(), consent, options))
    :recover(course) => recover(course.path())
  }
}

fn print_table(plan: Plan) { io.write_stdout(plan.path_table()) }

fn tell(message: LogLine) { Log.line("makeroom: {message}") }

fn main() -> u8 {
  options = cli.read<Options>("makeroom") catch e { return cli.report(e) }
  run(options) catch e {
    tell("{e}")
    return 1
  }

  0
}
