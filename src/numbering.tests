// Each word is an entry's old digits. `new` has none, and one after > comes from another folder.
fn renumbered(words: Str, priority: Priority = :paths) -> Text {
  entries = words.words().map(word => {
    had = Prefix.parse(word.trim_prefix(">"))
    Entry { had, paths: Int(had is not none and not word.starts_with(">")) }
  })

  digits_of(choose(entries, priority)).join(" ")
}

fn digits_of(numbering: Numbering) -> List<Text> {
  numbering.numbers.map(number => number.zero_pad(numbering.width))
}

test renumbered {
  ""                       => ""
  "new new new"            => "01 02 03"
  "01 03 07"               => "01 03 07"
  "01 02 new"              => "01 02 03"
  "10 new 20 new new"      => "10 15 20 30 40"
  "new 10 new new 19"      => "05 10 13 16 19"
  "80 90 new"              => "80 90 95"
  "02 03 04 01"            => "02 03 04 05"
  "new 01 02"              => "00 01 02"
  "01 new 02"              => "01 02 03"
  "1 2 3 4 5 6 7 8 9 new"  => "01 02 03 04 05 06 07 08 09 10"
  "1 2 9 10"               => "1 2 3 4"
  "9 10 11"                => "09 10 11"
  "10 20 99 new"           => "10 20 21 22"
  "01 >07 09"              => "01 07 09"
  ">05 >06 03"             => "01 02 03"
  ">00"                    => "00"
  "999999999999999999 new" => "000000000000000001 000000000000000002"
}

test "numbers can be kept at the cost of wider padding" {
  expect renumbered("10 20 99 new", :numbers) == "010 020 099 100"
  expect renumbered("98 new 99", :numbers) == "33 66 99"
}

test "a new folder of a hundred counts from 1" {
  expect renumbered("new ".repeat(100)).starts_with("001 002 ")
}

test "of two entries that trade places, the one with more inside stays" {
  small = Entry { had: Prefix.parse("05"), paths: 2 }
  large = Entry { had: Prefix.parse("04"), paths: 30 }
  expect choose([small, large], :paths).numbers == [2, 4]
}

test "titles don't affect the order of the names" {
  numbering = choose(List.filled(2, Entry { had: none, paths: 0 }), :paths)
  expect numbering.folder_names("_", ["9 Lives", "1 Life"]) == ["01_9 Lives", "02_1 Life"]
}

type Digit = Int where 0 <= it <= 9
type Digits = List<Digit?> where it.size <= 10

test "keeps as many names as trying every set of digits does" (olds: Digits) {
  var most_kept = 0
  for set in 0..1024 {
    digits = List.filled_by(10, digit => digit).filter(digit => (set >> digit) & 1 == 1)
    if digits.size != olds.size { continue }
    kept = List.filled_by(olds.size, at => Int(olds[at] == digits[at])).sum()
    most_kept = max(most_kept, kept)
  }

  before = olds.map(had => if had is some(digit) { "{digit}" } else { "new" })
  after = renumbered(before.join(" ")).words().map(word => "{word}")
  expect after == Set.of(after).keys().sorted()
  expect List.filled_by(olds.size, at => Int(before[at] == after[at])).sum() == most_kept
}
