// The folders, among these in the chapter 01-Basics, whose numbers may belong to their titles.
fn doubtful(folders: Str) -> Text {
  listing = ["01-Basics/"] + folders.words().map(name => "01-Basics/{name}/")
  course = Course.new(listing, "-")
  found = course.numbered_in(1).filter(folder => folder.is_doubtful)
  found.map(folder => course.nodes[folder.id].name).join(" ")
}

test doubtful {
  "01-a 02-b 50-c"                           => ""
  "10-a 20-b"                                => ""
  "1-a 2-b 3-c 4-d 5-e 6-f 7-g 8-h 9-i 10-j" => ""
  "0010-a 2020-b"                            => ""
  "1999-a 2000-b 2100-c"                     => ""
  "1-a"                                      => ""
  "01-a 3-Way-Merge 4-Square"                => "3-Way-Merge 4-Square"
  "01-a 007-Films"                           => "007-Films"
  "10-a 20-b 101-Dalmatians"                 => "101-Dalmatians"
  "2024-01-15 2024-02-15"                    => "2024-01-15 2024-02-15"
  "404-page"                                 => "404-page"
}

test "three numbers in a row are all positions if one is, where none is padded" {
  expect doubtful("1-a 2-b 3-c 4-d 5-e 7-f 8-g 9-h 10-i 11-j 12-k") == ""
  expect doubtful("8-a 9-b 10-c 11-d 404-page") == "404-page"
  expect doubtful("9-Lives 10-a 20-b 30-c") == "9-Lives"
  expect doubtful("8-a 9-b 9-c 11-d 12-e") == "11-d 12-e"
  expect doubtful("1-a 2022-b 2023-c 2024-d") == "2022-b 2023-c 2024-d"
  expect doubtful("01-a 99-b 100-c 101-d") == "100-c 101-d"
}

test "two folders that each start with their chapter's number and another are in doubt" {
  expect doubtful("01-01-a 01-02-b 02-c") == "01-01-a 01-02-b"
  expect doubtful("01-1.5_Volts 01-1984") == "01-1.5_Volts 01-1984"
  expect doubtful("01-10-Tips 02-10-Tricks") == ""
  expect doubtful("01-01-a 01-3D 01-b") == ""
  expect doubtful("1-1-a 1-2-b") == ""
}

test "a count doesn't lift the doubt about two numbers, but a record does" {
  listing: List<Text> = ["2-A/", "2-A/1-a/", "2-A/2-1-b/", "2-A/2-2-c/", "2-A/3-d/"]
  settled = Settled { is_lesson: Map.of_pairs([("2-A/2-1-b", true)]) }
  found = Course.new(listing, "-", settled).numbered_in(1)
  expect found.map(each => each.is_doubtful) == [false, false, true, false]
}

test "only folders are numbered, and they come in the order of their numbers" {
  course = Course.new(["10-Last/", "3-notes.txt", "9-First/", "images/"], "-")
  expect course.numbered_in(top).map(folder => folder.title) == ["First", "Last"]
}

test "a listing becomes a tree" {
  course = Course.new(["a/", "a b", "a/b/", "a/b/c.txt"], "-")
  expect course.nodes[top].children == [1, 2]
  expect course.nodes[4] == Node { name: "c.txt", path: "a/b/c.txt", is_folder: false, parent: 3 }
}

// ## Lesson files

fn course_with_files(listing: Str, separator: Separator = "-") -> Course {
  Course.new(listing.words().map(path => "{path}"), separator, extensions: ["mp4", "pdf"])
}

// Each companion among these, and then its leader.
fn companions(listing: Str, separator: Separator = "-") -> Text {
  course = course_with_files(listing, separator)
  led = List.filled_by(course.nodes.size, id => id).filter(id => course.leaders[id] != id)
  led.map(id => "{course.nodes[id].name}>{course.nodes[course.leaders[id]].name}").join(" ")
}

test "a companion starts with a stem and a dot" {
  expect companions("1-a.mp4 1-a.en.srt 1-a 1-ab.srt 1-a.d/") == "1-a.en.srt>1-a.mp4"
  expect companions("1-a.b.mp4 1-a.srt 1-a.b.") == "1-a.b.>1-a.b.mp4"
  expect companions("1-a.MP4 1-a.srt") == ""
  expect companions("a/ a.mp4 a.srt") == "a.srt>a.mp4"
}

test "a folder leads first, then the shortest stem, then the first extension" {
  expect companions("1-a/ 1-a.mp4 1-a.zip") == "1-a.mp4>1-a 1-a.zip>1-a"
  expect companions("1-a.b/ 1-a.mp4 1-a.b.mp4") == "1-a.b.mp4>1-a.b"
  expect companions("1-a/ 1-a.b/ 1-a.b.zip") == "1-a.b.zip>1-a"
  expect companions("1-a.b.mp4 1-a.b.srt 1-a.pdf") == "1-a.b.mp4>1-a.pdf 1-a.b.srt>1-a.pdf"
  expect companions("1-a.pdf 1-a.mp4") == "1-a.pdf>1-a.mp4"
  expect companions("1.mp4 1.a.mp4 1.a.srt", ".") == "1.a.srt>1.a.mp4"
}

// The titles of the lessons among these in 02-A/03-B, with a question mark if they're in doubt.
fn titles(listing: Str) -> Text {
  inside = listing.words().map(name => "02-A/03-B/{name}").join(" ")
  found = course_with_files("02-A/ 02-A/03-B/ {inside}").numbered_in(2)
  found.map(each => each.title + if each.is_doubtful { "?" } else { "" }).join(" ")
}

test titles {
  "02-b/ 01-a.mp4 03-c.pdf 03-c.en.pdf"    => "a.mp4 b c.pdf"
  "01-a.zip 01-.mp4 01.mp4 a.mp4 01-mp4"   => ""
  "01-a/ 2024-b.mp4 2024-b.pdf"            => "a b.mp4?"
  "01-a.mp4 3-Way/"                        => "a.mp4 Way?"
  "8-a/ 9-b.mp4 10-c.pdf 404-d.mp4"        => "a b.mp4 c.pdf d.mp4?"
  "10-a/ 20-b/ 4-c.mp4 4-c.pdf 4-c.en.pdf" => "c.mp4? a b"
  "02-03-a.pdf 03-01-b.mp4 04-01-c.mp4"    => "03-a.pdf? 01-b.mp4? 01-c.mp4"
  "02-a.mp4 03-3D.mp4"                     => "a.mp4 3D.mp4"
  "03-01-a/ 03-02-b.mp4"                   => "01-a 02-b.mp4?"
}

// ## Generated counts

// Counts from these cross into another width, or into the years.
table Base | number: Int {
  ones     | 7
  tens     | 97
  years    | 1897
}

type Step = Int where 0 <= it <= 5
type Record = nothing | lesson | in_doubt

data Draft { base: Base, step: Step, record: Record }

type Drafts = List<Draft> where it.size <= 12

fn Draft.number(self) -> Int { @base.number + @step }

test "a count adds just the unsettled numbers that are in a row of three with a position" (
  drafts: Drafts,
  is_one_count: Bool,
  has_padded: Bool,
) {
  folders = drafts.map(draft => if is_one_count { Draft { ..draft, base: :ones } } else { draft })
  var paths = List<Text>(), settled = Settled {}
  for at, folder in folders {
    paths.push("{folder.number()}-T{at}")
    if folder.record is not :nothing { settled.is_lesson[paths[at]] = folder.record is :lesson }
  }

  if has_padded { paths.push("01-Padded") }
  course = Course.new(paths.map(path => "{path}/"), "-", settled)
  found = course.numbered_in(top)

  // What each would be taken for by its record, or else by its width.
  style = Style.new(found.map(folder => folder.prefix), none)
  positions = found.filter(folder => {
    settled.is_lesson.get(paths[folder.id - 1]) else style.allows(folder.prefix)
  })

  numbers = Set.of(found.map(folder => folder.prefix.number))
  for folder in found {
    var low = folder.prefix.number, high = folder.prefix.number
    while numbers.has(low - 1) { low -= 1 }
    while numbers.has(high + 1) { high += 1 }

    is_counted = not has_padded
      and not settled.is_lesson.has(paths[folder.id - 1])
      and high - low >= 2
      and positions.any(other => low <= other.prefix.number <= high)
    expect (not folder.is_doubtful) == (is_counted or positions.any(other => other.id == folder.id))
  }
}
