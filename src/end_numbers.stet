// Renames a file that has its lesson's number at the end, such as 03-Loops/slides-03.en.pdf.
import unicode
import ./course { Reminder }
import ./names { Prefix, decimal_digits }
import ./titles
import ./verdicts { Neighbors, Parents, Verdict }

// All the digits just before a name's first dot, or at its end, and the text on each side of them.
data EndNumber { before: Str, digits: Str, after: Str }

const joiners = ascii_set("-_ ")

// Returns none if the name has no end number that could be a lesson's.
fn end_number_of(name: Str) -> EndNumber? {
  end = name.find_or_end('.')
  before = name[..end].trim_end_chars(decimal_digits)
  if before.size == end or not names.leading_digits(name).is_empty() { return none }

  // It may be the end of a date, as in notes-2024-02-03.
  if before.trim_end_chars(joiners).bytes is [.., '0'..='9'] { return none }
  EndNumber { before, digits: name[before.size..end], after: name[end..] }
}

// Whether a dot and digits come next, as in python3.11.md. In code-3.7z, those start a word.
fn EndNumber.is_version(self) -> Bool {
  if @after.bytes is not ['.', '0'..='9', ..] { return false }
  (next, _) = @after.bytes.decode_char(@after.skip(1, decimal_digits)) else return true
  not unicode.is_letter(next)
}

pub fn neighbors_of(file_names: [Text]) -> Neighbors<Text> {
  var neighbors = Neighbors<Text> {}
  for name in file_names {
    if end_number_of(name) is some(end) { neighbors.add(end.before, end.digits) }
  }

  neighbors
}

// Whether the number seems to count the files themselves, as in fig-02 and fig-03.
fn EndNumber.is_in_series(self, neighbors: Neighbors<Text>) -> Bool {
  neighbors.numbers.get(@before) is some(numbers) and numbers.size > 1
}

// Returns none if the file has no end number to judge. It only follows if that `is_wanted`.
// `settled` is how many of the name's numbers the latest change took for positions.
pub fn judge(
  name: Str,
  settled: Size?,
  parents: Parents,
  neighbors: Neighbors<Text>,
  is_wanted: Bool,
) -> Verdict? {
  claim if result?.new_name is some(new_name) {
    is_wanted
      and parents.is_direct
      and parents.old_positions.last() is some(had)
      and parents.new_positions.last() is some(gets)
      and differs_in_end_number(name, new_name, had, gets)
  }

  claim if has_version(name) { result?.new_name is none }

  if not parents.is_direct { return none }
  end = try end_number_of(name)
  new_digits = (try parents.new_positions.last()).digits()
  matches = parents.old_positions.last()?.digits() == end.digits
  is_position = settled.map(count => count > 0) else matches
  is_outdated = is_wanted and matches and new_digits != end.digits
  follows = is_outdated
    and is_position
    and not end.is_version()
    and not end.is_in_series(neighbors)
    and not titles.has_end_number(parents, end.before, end.digits)

  will_match = follows or new_digits == end.digits
  Verdict {
    new_name: if follows { end.before + new_digits + end.after } else { none },
    is_doubtful: is_outdated and not follows,
    reminder: reminder_for(is_position, will_match),
  }
}

// Unless it's reminded, the next change takes an end number for a position just when it matches.
table reminder_for(is_position: Bool, will_match: Bool) -> Reminder? {
  false | true  => :end_by_chance
  true  | false => :end_left_behind
  _     | _     => none
}

// All the digits just before the name's first dot spell `had`, and the new name is the same but for
// having `gets` there.
spec fn differs_in_end_number(name: [u8], new_name: [u8], had: Prefix, gets: Prefix) -> Bool {
  end = name.find_or_end('.')
  start = end - zero_padded(had.number, had.width).size
  0 < start <= end
    and not name[start - 1].is_digit()
    and name[start..end] == zero_padded(had.number, had.width)
    and new_name == name[..start] + zero_padded(gets.number, gets.width) + name[end..]
}

// Digits follow the name's first dot, up to its end or to anything in ASCII but a letter.
spec fn has_version(name: [u8]) -> Bool {
  start = name.find_or_end('.') + 1
  any end in start + 1..=name.size {
    (end == name.size
        or (name[end] < 128 and not name[end].is_letter() and not name[end].is_digit()))
      and every at in start..end { name[at].is_digit() }
  }
}
