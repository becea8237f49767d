// Renames a file that repeats its parents' numbers, such as 02-Data/03-Maps/02-03-slides.pdf.
import ./names { Prefix, punctuation }
import ./titles
import ./verdicts { Neighbors, Parents, Verdict }

// One of the numbers that a name starts with, and the text on each side of it.
data Lead { before: Str, prefix: Prefix, after: Str }

fn Lead.joiner(self) -> Str { @after[..@after.skip(0, punctuation)] }

fn leads_of(name: Str) -> List<Lead> {
  var leads = List<Lead>(), at: Size = 0
  while Prefix.parse(names.leading_digits(name[at..])) is some(prefix) {
    lead = Lead { before: name[..at], prefix, after: name[at + prefix.width..] }
    if lead.joiner().is_empty() and not lead.after.is_empty() { break }  // as in 3D
    at += prefix.width + lead.joiner().size
    leads.push(lead)
  }

  leads
}

// Each count of leading numbers that are those of the nearest parents, exactly as they write them.
fn repeated_counts(leads: [Lead], positions: [Prefix]) -> List<Int> {
  prefixes = leads.map(lead => lead.prefix)
  counts = List.filled_by(leads.size, at => at + 1)
  counts.filter(count => prefixes[..count] == positions.last_items(count))
}

// Whether the name would pass for one that repeats the numbers of these parents.
pub fn may_repeat(name: Str, positions: [Prefix]) -> Bool {
  not repeated_counts(leads_of(name), positions).is_empty()
}

// Whether these numbers come in a row among the name's leading ones, exactly as they're written.
pub fn has_in_a_row(name: Str, numbers: [Prefix]) -> Bool {
  prefixes = leads_of(name).map(lead => lead.prefix)
  for at in 0..prefixes.size {
    if prefixes[at..].first_items(numbers.size) == numbers { return true }
  }

  false
}

pub fn first_number(name: Str) -> Prefix? { leads_of(name).first()?.prefix }

// The first of the name's leading numbers, if it has two or more, as 02-01-Lists does.
pub fn first_of_two(name: Str) -> Prefix? {
  [first, _, ..] = leads_of(name) else return none
  first.prefix
}

pub fn neighbors_of(file_names: [Text], parents: Parents) -> Neighbors<Prefix> {
  var neighbors = Neighbors<Prefix> {}
  for name in file_names {
    leads = leads_of(name)

    // The chapter's number in 01-02-slides doesn't make a series with the lesson's in 02-notes.
    if repeated_counts(leads, parents.old_positions).any(count => count >= 2) { continue }
    for lead in leads { neighbors.add(lead.before, lead.prefix) }
  }

  neighbors
}

// Whether the number seems to count the files themselves, as in 01-video, 02-reading, 03-quiz.
fn Lead.is_in_series(self, neighbors: Neighbors<Prefix>) -> Bool {
  numbers = neighbors.numbers.get(@before) else return false
  alike = numbers.keys().filter(other => other.width == @prefix.width and other != @prefix)
  alike.size >= 2 or alike.any(other => (other.number - @prefix.number).abs() == 1)
}

// `settled` is how many of the name's leading numbers the latest change took for positions.
pub fn judge(
  name: Str,
  settled: Size?,
  parents: Parents,
  neighbors: Neighbors<Prefix>,
  separator: Str,
) -> Verdict {
  leads = leads_of(name)
  guess = count_repeated(leads, parents, neighbors)
  count =
    settled.map(most => count_repeated(leads.first_items(most), parents, neighbors)) else guess
  follows = count > 0
    and (renumber(leads[..count], parents) == name
      or are_positions(leads, count, parents, neighbors, separator))
  new_name: Text = if follows { renumber(leads[..count], parents) } else { name }
  positions = if follows { new_repeated(count, parents).size } else { 0 }

  has_chance_match =
    repeated_counts(leads_of(new_name), parents.new_positions).any(each => each > positions)
  Verdict {
    new_name: if new_name == name { none } else { new_name },
    is_doubtful: new_name == name and guess > 0 and renumber(leads[..guess], parents) != name,
    reminder: if has_chance_match { :leading_positions(positions) } else { none },
  }
}

// Whether these numbers, which match the parents', are unlikely to do so by chance.
fn are_positions(
  leads: [Lead],
  count: Int,
  parents: Parents,
  neighbors: Neighbors<Prefix>,
  separator: Str,
) -> Bool {
  last = leads[count - 1]
  if titles.comes_after_number(parents, last.after) {
    true
  } else if count < 3 and leads.get(2) is some(third) and third.prefix.is_year() {
    false  // It may be a date, as in 02-03-2024.
  } else {
    count >= 2
      or (parents.is_direct
        and not last.is_in_series(neighbors)
        and not last.may_be_amount(separator))
  }
}

// As in "10 Tips" or "1.5 Volts".
fn Lead.may_be_amount(self, separator: Str) -> Bool {
  is_fraction = @after.bytes is ['.', '0'..='9', ..]
  is_before_word = @after.starts_with(" ") and not @after.starts_with(separator)
  not @prefix.is_padded() and (is_fraction or is_before_word)
}

fn Lead.is_in_title(self, parents: Parents) -> Bool {
  titles.has_leading_number(parents, @prefix.digits(), @after)
}

// How many of the leading numbers are taken to be positions.
fn count_repeated(leads: [Lead], parents: Parents, neighbors: Neighbors<Prefix>) -> Int {
  before_title = leads.find_where(lead => lead.is_in_title(parents)) else leads.size
  counts = repeated_counts(leads[..before_title], parents.old_positions)

  // In lesson 01 of chapter 01, the file 01-01 is the lesson's first part if 01-02 is beside it.
  counts.last_where(count => not leads[count - 1].is_in_series(neighbors)) else counts.last() else 0
}

// What takes the place of `count` repeated numbers. A name that had every level's number gets every
// level's again, even at another depth.
fn new_repeated(count: Int, parents: Parents) -> [Prefix] {
  has_every_level = count >= 2 and count == parents.old_positions.size
  if has_every_level { parents.new_positions } else { parents.new_positions.last_items(count) }
}

fn renumber(leads: [Lead], parents: Parents) -> Text {
  var name = ""
  for at, position in new_repeated(leads.size, parents) {
    if at > 0 { name.add(leads[min(at - 1, leads.size - 2)].joiner()) }
    name.add(position.digits())
  }

  name + leads[leads.size - 1].after
}
