// Chooses which entries of a list keep their numbers, so that the numbers rise and the others fit
// between them.
//
// An entry's slack is its number less its index, which is how many spare numbers come before it.
// Numbers rise exactly when slack never falls, so the job is to find the heaviest run of entries
// whose old slack never falls.

// What it's worth for an entry to get `number`. An entry with no preference has a weight of 0.
pub data Wish { number: Natural, weight: Natural }

pub type Natural = Int where it >= 0

// Whether the numbers rise, from at least `lowest` to below `limit`.
pub spec fn rises_within(numbers: [Int], lowest: Int, limit: Int) -> Bool {
  (every number in numbers { lowest <= number < limit })
    and every at in 1..numbers.size { numbers[at - 1] < numbers[at] }
}

// The total weight of the wishes that these numbers grant, from index `from` on.
pub spec fn granted(wishes: [Wish], numbers: [Int], from: Int) -> Int {
  decreases wishes.size - from

  if from < 0 or from >= wishes.size or from >= numbers.size { return 0 }
  here = if numbers[from] == wishes[from].number { wishes[from].weight } else { 0 }
  here + granted(wishes, numbers, from + 1)
}

// Returns rising numbers that grant the most weight. An entry whose wish isn't granted gets the
// lowest number that it can. In a tie, earlier entries are favored.
pub fn best_numbers(wishes: [Wish], lowest: Natural, limit: Natural) -> List<Int> {
  require lowest + wishes.size <= limit
  claim result.size == wishes.size and rises_within(result, lowest, limit)
  claim every other: [Int] {
    if other.size == wishes.size and rises_within(other, lowest, limit) {
      granted(wishes, other, 0) <= granted(wishes, result, 0)
    }
  }

  max_slack = limit - wishes.size
  var gains = List.filled(wishes.size, 0)
  for at in reverse 0..wishes.size {
    wish = wishes[at]
    gains[at] = wish.weight + best_gain(wishes, gains, at + 1, wish.number - at, max_slack)
  }

  var numbers = List<Int>(), slack: Int = lowest
  var to_gain = best_gain(wishes, gains, 0, slack, max_slack)
  for at, wish in wishes {
    if slack <= wish.number - at <= max_slack and gains[at] == to_gain {
      slack = wish.number - at
      to_gain -= wish.weight
    }

    numbers.push(at + slack)
  }

  numbers
}

// The most weight that can be granted from index `from` on, once `slack` spare numbers have been
// passed. `gains[at]` is the most from `at` on, given that the wish at `at` is granted.
fn best_gain(wishes: [Wish], gains: [Int], from: Size, slack: Int, max_slack: Int) -> Int {
  require gains.size == wishes.size

  var best = 0
  for at in reverse from..wishes.size {
    if slack <= wishes[at].number - at <= max_slack { best = max(best, gains[at]) }
  }

  best
}
