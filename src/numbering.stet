// Chooses the numbers and the padding for the entries of one folder.
import ./keeping { Natural, Wish, granted, rises_within }
import ./names { Prefix, Width, limit_of, max_width }

const new_folder_width = 2

pub data Entry {
  had: Prefix?,
  // How many paths rely on the entry's name: its own, and those inside it that would stay. This is
  // 0 for an entry whose path changes whatever its number, as when it comes from another folder.
  paths: Natural,
}

// What to keep when wider padding would save numbers, at the cost of every path in the folder.
pub type Priority = paths | numbers

pub data Numbering { width: Width, numbers: List<Int> }

// How many of the first `count` entries keep their names, or with `:numbers`, just their numbers.
pub spec fn unchanged(
  entries: [Entry],
  priority: Priority,
  width: Int,
  numbers: [Int],
  count: Int,
) -> Int {
  decreases count

  if count <= 0 or count > entries.size or count > numbers.size { return 0 }
  is_same = entries[count - 1].is_unchanged(priority, width, numbers[count - 1])
  unchanged(entries, priority, width, numbers, count - 1) + Int(is_same)
}

pub spec fn Entry.is_unchanged(self, priority: Priority, width: Int, number: Int) -> Bool {
  @had is some(had)
    and had.number == number
    and (priority is :numbers or (had.width == width and @paths > 0))
}

pub spec fn fits(numbers: [Int], count: Int, width: Width) -> Bool {
  numbers.size == count and rises_within(numbers, 0, 10.power(width))
}

pub fn choose(entries: [Entry], priority: Priority) -> Numbering {
  claim fits(result.numbers, entries.size, result.width)

  // No other numbers, at any width, change fewer entries.
  claim every width: Width, other: [Int] {
    if fits(other, entries.size, width) {
      unchanged(entries, priority, width, other, entries.size)
        <= unchanged(entries, priority, result.width, result.numbers, entries.size)
    }
  }

  if entries.is_empty() { return Numbering { width: new_folder_width, numbers: [] } }
  scale = Scale.new(entries, priority)
  width = usual_width(entries)
  wishes = scale.wishes(entries, width)
  usual = Candidate { width, wishes, numbers: keeping.best_numbers(wishes, 1, limit_of(width)) }

  // Another width, and then a start at 0, is only chosen if it does strictly better.
  from_one = best_at_any_width(entries, scale, 1, usual)
  best = best_at_any_width(entries, scale, 0, from_one)
  numbers = spread(best.wishes, best.numbers, limit_of(best.width), usual_step(entries))

  proof keeping.granted_grows(best.wishes, best.numbers, numbers, entries.size)
  proof weight_tells_count(entries, scale, best.width, best.wishes, numbers, entries.size)
  Numbering { width: best.width, numbers }
}

// The entries' folder names, which are in order as plain text.
pub fn Numbering.folder_names(self, separator: Str, titles: [Text]) -> List<Text> {
  proved require fits(@numbers, titles.size, @width)
  claim result.size == titles.size
  claim every at in 1..result.size { result[at - 1] < result[at] }
  claim every at, title in titles {
    result[at] == zero_padded(@numbers[at], @width) + separator.bytes + title.bytes
  }

  named = List.filled_by(titles.size, at => names.join(@prefix(at), separator, titles[at]))
  prove every at in 1..named.size { named[at - 1] < named[at] } by {
    names.names_sort_by_number(
      @prefix(at - 1),
      @prefix(at),
      separator.bytes + titles[at - 1].bytes,
      separator.bytes + titles[at].bytes,
    )
  }

  named
}

pub fn Numbering.prefix(self, at: Int) -> Prefix { Prefix { number: @numbers[at], width: @width } }

data Candidate { width: Width, wishes: List<Wish>, numbers: List<Int> }

fn best_at_any_width(
  entries: [Entry],
  scale: Scale,
  lowest: Natural,
  take start: Candidate,
) -> Candidate {
  proved require scale.suits(entries), start.is_sound(entries, scale)
  claim result.is_sound(entries, scale)
  claim every width in 1..max_width + 1 {
    none_beats(entries, scale, lowest, width, granted(result.wishes, result.numbers, entries.size))
  }

  var best = start
  for width in 1..max_width + 1 {
    invariant best.is_sound(entries, scale)
    invariant every tried in 1..width {
      none_beats(entries, scale, lowest, tried, granted(best.wishes, best.numbers, entries.size))
    }

    wishes = scale.wishes(entries, width)
    prove every other: [Int] {
      if other.size == entries.size {
        scale.priority_unit * unchanged(entries, scale.priority, width, other, entries.size)
          <= granted(wishes, other, entries.size)
      }
    } by {
      weight_tells_count(entries, scale, width, wishes, other, entries.size)
    }

    to_beat = worth(best.wishes, best.numbers)
    if better_numbers(wishes, lowest, limit_of(width), to_beat) is some(numbers) {
      best = Candidate { width, wishes, numbers }
    }
  }

  best
}

// The narrowest padding that's in use, or as much as it takes to count the entries from 1.
fn usual_width(entries: [Entry]) -> Width {
  narrowest = entries.filter_map(entry => entry.had?.width).min() else new_folder_width
  max(narrowest, "{entries.size}".size)
}

// A folder that counts in tens goes on in tens.
fn usual_step(entries: [Entry]) -> Natural {
  numbers = entries.filter_map(entry => entry.had?.number)
  if numbers.size >= 2 and numbers.all(number => number % 10 == 0) { 10 } else { 1 }
}

// Weights have four tiers, and one unit of each outweighs everything below it: what the priority
// asks for, then keeping a number at all, then the paths inside an entry, and then its padding.
data Scale { priority: Priority, priority_unit: Natural, number_unit: Natural, path_unit: Natural }

fn Scale.new(entries: [Entry], priority: Priority) -> Scale {
  claim result.priority == priority and result.suits(entries)

  path_unit = 1 + entries.size
  number_unit = 1 + entries.sum(entry => 1 + path_unit * entry.paths)
  Scale { priority, priority_unit: 2 * number_unit * entries.size + 1, number_unit, path_unit }
}

fn Scale.wishes(self, entries: [Entry], width: Width) -> List<Wish> {
  proved require @suits(entries)
  claim are_weighed(entries, self, width, result)

  entries.map(entry => @wish(entry, width))
}

fn Scale.wish(self, entry: Entry, width: Width) -> Wish {
  had = entry.had else return Wish { number: 0, weight: 0 }
  var weight = @number_unit
  if had.width == width { weight += 1 + @path_unit * entry.paths }
  if @priority is :numbers or (had.width == width and entry.paths > 0) { weight += @priority_unit }
  Wish { number: had.number, weight }
}

// Returns the best numbers in this range, if they're worth more than `to_beat`.
fn better_numbers(wishes: [Wish], lowest: Natural, limit: Natural, to_beat: Natural) -> List<Int>? {
  claim if result is some(numbers) {
    numbers.size == wishes.size
      and rises_within(numbers, lowest, limit)
      and granted(wishes, numbers, wishes.size) > to_beat
  }

  claim every other: [Int] {
    if other.size == wishes.size and rises_within(other, lowest, limit) {
      granted(wishes, other, wishes.size)
        <= if result is some(numbers) { granted(wishes, numbers, wishes.size) } else { to_beat }
    }
  }

  if lowest + wishes.size > limit { return none }

  // Most widths lose even if every wish is granted, which saves searching them.
  if wishes.sum(wish => wish.weight) <= to_beat { return none }
  numbers = keeping.best_numbers(wishes, lowest, limit)
  if worth(wishes, numbers) > to_beat { numbers } else { none }
}

fn worth(wishes: [Wish], numbers: [Int]) -> Natural {
  require numbers.size == wishes.size
  claim result == granted(wishes, numbers, wishes.size)

  var total = 0
  for at, wish in wishes {
    if numbers[at] == wish.number { total += wish.weight }
  }

  total
}

// Spaces the entries that get new numbers evenly across their gaps, to leave room for the next
// change. In `packed` they have the lowest numbers that they can.
fn spread(wishes: [Wish], packed: [Int], limit: Natural, step: Natural) -> List<Int> {
  require packed.size == wishes.size, step >= 1
  proved require rises_within(packed, 0, limit)
  claim result.size == packed.size and rises_within(result, 0, limit)
  claim every at, wish in wishes {
    if wish.is_granted_by(packed[at]) { result[at] == packed[at] }
  }

  var numbers = copy packed, above: Int = limit
  for at in reverse 0..packed.size {
    invariant above == if at == packed.size { limit } else { numbers[at] }
    invariant every i in at..packed.size {
      packed[i] <= numbers[i] < limit
        and (i == at or numbers[i - 1] < numbers[i])
        and if wishes[i].is_granted_by(packed[i]) { numbers[i] == packed[i] }
    }

    run = new_numbers_up_to(wishes, packed, at)
    spare = above - 1 - packed[at]
    share = spare - spare.ceil_div(run + 1)
    is_last = at == packed.size - 1
    numbers[at] = packed[at] + if is_last { min(share, (step - 1) * run) } else { share }
    above = numbers[at]
  }

  numbers
}

// How many entries in a row get new numbers, counting back from `last`.
fn new_numbers_up_to(wishes: [Wish], numbers: [Int], last: Size) -> Size {
  require last < wishes.size, numbers.size == wishes.size
  claim (result == 0) == wishes[last].is_granted_by(numbers[last])

  for at in reverse 0..last + 1 {
    if wishes[at].is_granted_by(numbers[at]) { return last - at }
  }

  last + 1
}

// ## Why the heaviest numbers change the fewest entries

spec fn Scale.suits(self, entries: [Entry]) -> Bool {
  @priority_unit > 2 * @number_unit * entries.size
    and every entry in entries { @path_unit * entry.paths < @number_unit }
}

spec fn is_weighed(entry: Entry, scale: Scale, width: Int, wish: Wish) -> Bool {
  had = entry.had else return wish.weight == 0
  counts = scale.priority is :numbers or (had.width == width and entry.paths > 0)
  lower_tiers = wish.weight - if counts { scale.priority_unit } else { 0 }
  wish.number == had.number and 0 <= lower_tiers <= 2 * scale.number_unit
}

spec fn are_weighed(entries: [Entry], scale: Scale, width: Int, wishes: [Wish]) -> Bool {
  wishes.size == entries.size
    and every at in 0..entries.size { is_weighed(entries[at], scale, width, wishes[at]) }
}

spec fn Candidate.is_sound(self, entries: [Entry], scale: Scale) -> Bool {
  are_weighed(entries, scale, @width, @wishes) and fits(@numbers, entries.size, @width)
}

spec fn none_beats(entries: [Entry], scale: Scale, lowest: Int, width: Int, weight: Int) -> Bool {
  every other: [Int] {
    if other.size == entries.size and rises_within(other, lowest, 10.power(width)) {
      scale.priority_unit * unchanged(entries, scale.priority, width, other, entries.size) <= weight
    }
  }
}

proof fn weight_tells_count(
  entries: [Entry],
  scale: Scale,
  width: Int,
  wishes: [Wish],
  numbers: [Int],
  count: Int,
) {
  require are_weighed(entries, scale, width, wishes), numbers.size == entries.size
  require 0 <= count <= entries.size
  decreases count
  claim 0
    <= granted(wishes, numbers, count)
      - scale.priority_unit * unchanged(entries, scale.priority, width, numbers, count)
    <= 2 * scale.number_unit * count

  if count > 0 {
    weight_tells_count(entries, scale, width, wishes, numbers, count - 1)
  }
}
