// The commands of makeroom, which renumbers a course's folders to match an outline.
import cli
import io
import ./names { Separator }
import ./numbering { Priority }
import ./outline
import ./plan { Plan }
import ./survey

// Renumbers a course's folders to match an outline, and breaks as few paths as it can.
data Options {
  separator: Separator = "-",  // what stands between a folder's number and its title
  keep_numbers: Bool,  // widen the padding whenever that saves a number, though it renames more
  command: Command,
}

type Command =
  | outline(course: cli.File)                  // print the course's outline, for you to edit
  | plan(course: cli.File, outline: cli.File)  // print the paths that an outline would change

Options is cli.Cli { separator as "-s --separator", command as "COMMAND" }

fn print_outline(path: Path, separator: Separator) {
  folder = io.Folder.open_to_read(path)
  io.write_stdout(survey.outline_of(survey.read_course(folder, separator)))
}

fn print_plan(path: Path, outline_path: Path, options: Options) {
  wanted = outline.parse(io.read_text(outline_path))
  folder = io.Folder.open_to_read(path)
  io.write_stdout(make_plan(folder, wanted, options).path_table())
}

fn make_plan(folder: io.Folder, wanted: outline.Outline, options: Options) -> Plan {
  priority: Priority = if options.keep_numbers { :numbers } else { :paths }
  plan = Plan.new(survey.read_course(folder, options.separator), wanted, priority)
  for path in plan.left_alone {
    tell("{path} keeps its name, since its number may not be a position")
  }

  plan
}

fn run(options: Options) {
  match options.command {
    :outline(course) => print_outline(course.path(), options.separator)
    :plan(course, wanted) => print_plan(course.path(), wanted.path(), options)
  }
}

fn tell(message: LogLine) { Log.line("makeroom: {message}") }

fn main() -> u8 {
  options = cli.read<Options>("makeroom") catch e { return cli.report(e) }
  run(options) catch e {
    tell("{e}")
    return 1
  }

  0
}
