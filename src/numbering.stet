// Chooses the numbers and the padding for the entries of one folder.
import ./keeping { Natural, Wish, granted, rises_within }
import ./names { Prefix, Width, limit_of, max_width }

const new_folder_width = 2

pub data Entry {
  had: Prefix?,
  // How many paths rely on the entry's name: its own, and all those inside it. This is 0 for an
  // entry whose path changes whatever its number, as when it comes from another folder.
  paths: Natural,
}

// What to keep when wider padding would save numbers, at the cost of every path in the folder.
pub type Priority = paths | numbers

pub data Numbering { width: Width, numbers: List<Int> }

pub fn choose(entries: [Entry], priority: Priority) -> Numbering {
  claim result.numbers.size == entries.size
  claim rises_within(result.numbers, 0, limit_of(result.width))

  // Another width, or a start at 0, has to do strictly better than this.
  var width = usual_width(entries)
  var wishes = wishes_at(entries, width, priority)
  var numbers = keeping.best_numbers(wishes, 1, limit_of(width))
  for lowest in reverse 0..2 {
    for other_width in 1..max_width + 1 {
      other_wishes = wishes_at(entries, other_width, priority)
      to_beat = worth(wishes, numbers)
      if better_numbers(other_wishes, lowest, limit_of(other_width), to_beat) is some(better) {
        (width, wishes, numbers) = (other_width, other_wishes, better)
      }
    }
  }

  Numbering { width, numbers: spread(wishes, numbers, limit_of(width), usual_step(entries)) }
}

// The narrowest padding that's in use, or as much as it takes to count the entries from 1.
fn usual_width(entries: [Entry]) -> Width {
  narrowest = entries.filter_map(entry => entry.had?.width).min() else new_folder_width
  max(narrowest, "{entries.size}".size)
}

// A folder that counts in tens goes on in tens.
fn usual_step(entries: [Entry]) -> Natural {
  numbers = entries.filter_map(entry => entry.had?.number)
  if numbers.size >= 2 and numbers.all(number => number % 10 == 0) { 10 } else { 1 }
}

// Whether giving the entry its old number, at this width, keeps what matters most.
fn Entry.counts(self, width: Width, priority: Priority) -> Bool {
  had = @had else return false
  match priority {
    :paths => @paths > 0 and had.width == width
    :numbers => true
  }
}

// The weights have three tiers, and one unit of each outweighs all of those below it: what the
// priority asks for, then numbers, and then the paths inside the entries.
fn wishes_at(entries: [Entry], width: Width, priority: Priority) -> List<Wish> {
  number_unit = 1 + entries.sum(entry => 1 + entry.paths)
  tie_breakers = entries.map(entry => entry.tie_breaker(width, number_unit))
  unit = 1 + tie_breakers.sum()
  List.filled_by(entries.size, at => Wish {
    number: entries[at].had?.number else 0,
    weight: tie_breakers[at] + if entries[at].counts(width, priority) { unit } else { 0 },
  })
}

fn Entry.tie_breaker(self, width: Width, number_unit: Natural) -> Natural {
  had = @had else return 0
  number_unit + if had.width == width { 1 + @paths } else { 0 }
}

// Returns the best numbers in this range, if they're worth more than `to_beat`.
fn better_numbers(wishes: [Wish], lowest: Natural, limit: Natural, to_beat: Int) -> List<Int>? {
  if lowest + wishes.size > limit { return none }

  // Most widths lose even if every wish is granted, which saves searching them.
  if wishes.sum(wish => wish.weight) <= to_beat { return none }
  numbers = keeping.best_numbers(wishes, lowest, limit)
  if worth(wishes, numbers) > to_beat { numbers } else { none }
}

fn worth(wishes: [Wish], numbers: [Int]) -> Int {
  require numbers.size == wishes.size

  var total = 0
  for at, wish in wishes {
    if numbers[at] == wish.number { total += wish.weight }
  }

  total
}

// Spaces the entries that get new numbers evenly across their gaps, to leave room for the next
// change. In `packed` they have the lowest numbers that they can.
fn spread(wishes: [Wish], packed: [Int], limit: Natural, step: Natural) -> List<Int> {
  require packed.size == wishes.size, step >= 1

  var numbers = copy packed, above: Int = limit
  for at in reverse 0..packed.size {
    run = new_numbers_up_to(wishes, packed, at)
    spare = above - 1 - packed[at]
    share = spare - spare.ceil_div(run + 1)
    is_last = at == packed.size - 1
    numbers[at] = packed[at] + if is_last { min(share, (step - 1) * run) } else { share }
    above = numbers[at]
  }

  numbers
}

// How many entries in a row get new numbers, counting back from `last`.
fn new_numbers_up_to(wishes: [Wish], numbers: [Int], last: Size) -> Size {
  for at in reverse 0..last + 1 {
    if wishes[at].weight > 0 and wishes[at].number == numbers[at] { return last - at }
  }

  last + 1
}
