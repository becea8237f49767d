// What a file's number is judged by, and what comes of that. `repeats` judges the numbers that a
// name starts with, and `end_numbers` the one that it ends in.
import ./course { Reminder }
import ./names { Prefix }

// The numbered folders above a file, from the top down, before the change and after it.
pub data Parents {
  old_positions: List<Prefix>,
  new_positions: List<Prefix>,
  old_titles: List<Text>,
  new_titles: List<Text> = [],
  is_direct: Bool,  // False if another folder, such as images/, comes between them and the file.
}

pub fn Parents.any_title(self, passes: fn(Str) -> Bool) -> Bool {
  @old_titles.any(title => passes(title)) or @new_titles.any(title => passes(title))
}

// The numbers of the files in one folder, by the text that comes before them. They show whether a
// number counts the files themselves.
pub data Neighbors<Number: Key + Copy> { numbers: Map<Text, Set<Number>> = Map() }

pub fn Neighbors.add(edit self, before: Str, take number: Number) {
  @numbers.get_or_insert(before, Set()).add(number)
}

pub data Verdict {
  new_name: Text? = none,
  is_doubtful: Bool = false,  // If so, it keeps a number that may be a position.
  reminder: Reminder? = none,
}
