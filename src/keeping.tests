// Each old number is worth the same, and none stands for a new entry.
fn renumbered(old_numbers: [Natural?], limit: Natural = 100) -> List<Int> {
  wishes = old_numbers.map(had => Wish { number: had else 0, weight: Int(had is not none) })
  best_numbers(wishes, 1, limit)
}

test "a new entry takes a spare number" { expect renumbered([1, none, 3]) == [1, 2, 3] }

test "entries shift only as far as the nearest gap" {
  expect renumbered([1, none, 2, 4, 5]) == [1, 2, 3, 4, 5]
  expect renumbered([1, 3, none, 4, 5]) == [1, 2, 3, 4, 5]
}

test "the longest rising run isn't kept if it leaves no room" {
  expect renumbered([8, 9, 1, 2, 3]) == [8, 9, 10, 11, 12]
}

test "an entry makes way at the limit" { expect renumbered([5, 9, none], limit: 10) == [5, 6, 7] }

test "of two entries with one number, the first keeps it" { expect renumbered([4, 4]) == [4, 5] }

test "one heavy wish beats two light ones" {
  wishes = [
    Wish { number: 9, weight: 3 },
    Wish { number: 2, weight: 1 },
    Wish { number: 3, weight: 1 },
  ]
  expect best_numbers(wishes, 1, 100) == [9, 10, 11]
}

expect renumbered([]) == []
