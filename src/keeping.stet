// Chooses which entries of a list keep their numbers, so that the numbers rise and the others fit
// between them.
//
// An entry's slack is its number less its index, which is how many spare numbers come before it.
// Numbers rise exactly when slack never falls, so the job is to find the heaviest run of entries
// whose old slack never falls.

// What it's worth for an entry to get `number`. An entry with no preference has a weight of 0.
pub data Wish { number: Natural, weight: Natural }

pub type Natural = Int where it >= 0

pub fn Wish.is_granted_by(self, number: Int) -> Bool { @weight > 0 and @number == number }

// Whether the numbers rise, from at least `lowest` to below `limit`.
pub spec fn rises_within(numbers: [Int], lowest: Int, limit: Int) -> Bool {
  (every number in numbers { lowest <= number < limit })
    and every at in 1..numbers.size { numbers[at - 1] < numbers[at] }
}

// The total weight that these numbers grant, of the first `count` wishes.
pub spec fn granted(wishes: [Wish], numbers: [Int], count: Int) -> Int {
  decreases count

  if count <= 0 or count > wishes.size or count > numbers.size { return 0 }
  last = wishes[count - 1]
  granted(wishes, numbers, count - 1)
    + if numbers[count - 1] == last.number { last.weight } else { 0 }
}

// Numbers that grant every wish that others do are worth at least as much.
pub proof fn granted_grows(wishes: [Wish], before: [Int], after: [Int], count: Int) {
  require 0 <= count <= wishes.size, count <= before.size, count <= after.size
  require every at in 0..count {
    if wishes[at].is_granted_by(before[at]) { after[at] == before[at] }
  }

  claim granted(wishes, before, count) <= granted(wishes, after, count)
}

// Returns rising numbers that grant the most weight. An entry whose wish isn't granted gets the
// lowest number that it can. In a tie, earlier entries are favored.
pub fn best_numbers(wishes: [Wish], lowest: Natural, limit: Natural) -> List<Int> {
  require lowest + wishes.size <= limit
  claim result.size == wishes.size and rises_within(result, lowest, limit)
  claim every other: [Int] {
    if other.size == wishes.size and rises_within(other, lowest, limit) {
      granted(wishes, other, wishes.size) <= granted(wishes, result, wishes.size)
    }
  }

  max_slack = limit - wishes.size
  var gains = List.filled(wishes.size, 0)
  for at in reverse 0..wishes.size {
    // The gains so far are what trying every choice would give, as `most` does.
    invariant are_gains(wishes, gains, at, max_slack)

    wish = wishes[at]
    gains[at] = wish.weight + best_gain(wishes, gains, at + 1, wish.number - at, max_slack)
  }

  var numbers = List<Int>(), slack: Int = lowest
  var to_gain = best_gain(wishes, gains, 0, slack, max_slack)
  for at, wish in wishes {
    invariant numbers.size == at and lowest <= slack <= max_slack
    invariant rises_within(numbers, lowest, at + slack)
    invariant to_gain == most(wishes, at, slack, max_slack)
    invariant granted(wishes, numbers, at) + to_gain >= most(wishes, 0, lowest, max_slack)

    if slack <= wish.number - at <= max_slack and gains[at] == to_gain {
      slack = wish.number - at
      to_gain -= wish.weight
    }

    numbers.push(at + slack)
  }

  prove every other: [Int] {
    if other.size == wishes.size and rises_within(other, lowest, limit) {
      granted(wishes, other, wishes.size) <= most(wishes, 0, lowest, max_slack)
    }
  } by {
    none_grants_more(wishes, other, lowest, limit, wishes.size)
  }

  numbers
}

// The most weight that can be granted from index `from` on, once `slack` spare numbers have been
// passed. `gains[at]` is the most from `at` on, given that the wish at `at` is granted.
fn best_gain(wishes: [Wish], gains: [Int], from: Size, slack: Int, max_slack: Int) -> Int {
  require gains.size == wishes.size, from <= wishes.size
  proved require are_gains(wishes, gains, from, max_slack)
  claim result == most(wishes, from, slack, max_slack)

  var best = 0
  for at in reverse from..wishes.size {
    if slack <= wishes[at].number - at <= max_slack { best = max(best, gains[at]) }
  }

  best
}

// ## Why no other numbers grant more

// Tries both granting and refusing each wish from index `from` on.
spec fn most(wishes: [Wish], from: Int, slack: Int, max_slack: Int) -> Int {
  decreases wishes.size - from

  if from < 0 or from >= wishes.size { return 0 }
  wish = wishes[from]
  if_refused = most(wishes, from + 1, slack, max_slack)
  if not (slack <= wish.number - from <= max_slack) { return if_refused }
  max(if_refused, wish.weight + most(wishes, from + 1, wish.number - from, max_slack))
}

spec fn are_gains(wishes: [Wish], gains: [Int], from: Int, max_slack: Int) -> Bool {
  0 <= from and gains.size == wishes.size and every at in from..wishes.size {
    gains[at] == wishes[at].weight + most(wishes, at + 1, wishes[at].number - at, max_slack)
  }
}

proof fn more_slack_gains_less(wishes: [Wish], from: Int, less: Int, more: Int, max_slack: Int) {
  require less <= more
  claim most(wishes, from, more, max_slack) <= most(wishes, from, less, max_slack)
}

proof fn leaves_room(numbers: [Int], lowest: Int, limit: Int, at: Int) {
  require rises_within(numbers, lowest, limit), 0 <= at < numbers.size
  decreases numbers.size - at
  claim numbers[at] - at <= limit - numbers.size

  if at + 1 < numbers.size { leaves_room(numbers, lowest, limit, at + 1) }
}

proof fn none_grants_more(wishes: [Wish], numbers: [Int], lowest: Int, limit: Int, count: Int) {
  require numbers.size == wishes.size, rises_within(numbers, lowest, limit)
  require 0 <= count <= wishes.size
  decreases count
  claim granted(wishes, numbers, count)
      + most(wishes, count, slack_after(numbers, lowest, count), limit - wishes.size)
    <= most(wishes, 0, lowest, limit - wishes.size)

  if count > 0 {
    none_grants_more(wishes, numbers, lowest, limit, count - 1)

    // A wish that these numbers grant leaves room for the rest, so `most` tries it too.
    leaves_room(numbers, lowest, limit, count - 1)
    more_slack_gains_less(
      wishes,
      count,
      slack_after(numbers, lowest, count - 1),
      slack_after(numbers, lowest, count),
      limit - wishes.size,
    )
  }
}

spec fn slack_after(numbers: [Int], lowest: Int, count: Int) -> Int {
  if 0 < count <= numbers.size { numbers[count - 1] - (count - 1) } else { lowest }
}
