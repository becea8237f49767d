// The folders, among these in the chapter 01-Basics, whose numbers may belong to their titles.
fn doubtful(folders: Str) -> Text {
  listing = ["01-Basics/"] + folders.words().map(name => "01-Basics/{name}/")
  course = Course.new(listing, "-")
  found = course.numbered_in(1).filter(folder => folder.is_doubtful)
  found.map(folder => course.nodes[folder.id].name).join(" ")
}

test doubtful {
  "01-a 02-b 50-c"                           => ""
  "10-a 20-b"                                => ""
  "1-a 2-b 3-c 4-d 5-e 6-f 7-g 8-h 9-i 10-j" => ""
  "0010-a 2020-b"                            => ""
  "1999-a 2000-b 2100-c"                     => ""
  "1-a"                                      => ""
  "01-a 3-Way-Merge 4-Square"                => "3-Way-Merge 4-Square"
  "01-a 007-Films"                           => "007-Films"
  "10-a 20-b 101-Dalmatians"                 => "101-Dalmatians"
  "2024-01-15 2024-02-15"                    => "2024-01-15 2024-02-15"
  "404-page"                                 => "404-page"
}

test "three numbers in a row are all positions if one is, where none is padded" {
  expect doubtful("1-a 2-b 3-c 4-d 5-e 7-f 8-g 9-h 10-i 11-j 12-k") == ""
  expect doubtful("8-a 9-b 10-c 11-d 404-page") == "404-page"
  expect doubtful("9-Lives 10-a 20-b 30-c") == "9-Lives"
  expect doubtful("8-a 9-b 9-c 11-d 12-e") == "11-d 12-e"
  expect doubtful("1-a 2022-b 2023-c 2024-d") == "2022-b 2023-c 2024-d"
  expect doubtful("01-a 99-b 100-c 101-d") == "100-c 101-d"
}

test "only folders are numbered, and they come in the order of their numbers" {
  course = Course.new(["10-Last/", "3-notes.txt", "9-First/", "images/"], "-")
  expect course.numbered_in(top).map(folder => folder.title) == ["First", "Last"]
}

test "a listing becomes a tree" {
  course = Course.new(["a/", "a b", "a/b/", "a/b/c.txt"], "-")
  expect course.nodes[top].children == [1, 2]
  expect course.nodes[4] == Node { name: "c.txt", path: "a/b/c.txt", is_folder: false, parent: 3 }
}
