// The commands of makeroom, which renumbers a course's folders to match an outline.
import cli
import io
import system
import ./names { Separator }
import ./survey

// Renumbers a course's folders to match an outline, and breaks as few paths as it can.
data Options {
  separator: Separator = "-",  // what stands between a folder's number and its title
  command: Command,
}

type Command =
  | outline(course: cli.File)  // print the course's outline, for you to edit

Options is cli.Cli { separator as "-s --separator", command as "COMMAND" }

fn print_outline(path: Path, separator: Separator) {
  folder = io.Folder.open_to_read(path)
  io.write_stdout(survey.outline_of(survey.read_course(folder, separator)))
}

fn run(options: Options) {
  match options.command {
    :outline(course) => print_outline(course.path(), options.separator)
  }
}

fn tell(message: Str) { io.print_error("makeroom: {message}") }

fn main() -> u8 {
  options = cli.read<Options>("makeroom") catch e { return cli.report(e) }
  run(options) catch e {
    tell("{e}")
    return 1
  }

  0
}
