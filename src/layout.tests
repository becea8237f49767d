// Each line's new path, in a course that has these folders.
fn new_paths(listing: Str, text: Str, priority: Priority = :paths) -> Text {
  course = Course.new(listing.words().map(path => "{path}/"), "-")
  wanted = outline.parse(text)
  layout = Layout.new(course, wanted, Matching.new(course, wanted), priority)
  layout.places[1..].map(place => place.path).join(" ")
}

test "every level is numbered" {
  expect new_paths("01-A 01-A/01-X 01-A/01-X/04-P", "B\n Y\nA\n X\n  Q\n  P")
    == "00-B 00-B/01-Y 01-A 01-A/01-X 01-A/01-X/02-Q 01-A/01-X/04-P"
}

test "a lesson that arrives gives way to one that's already there" {
  expect new_paths("01-A 01-A/01-X 02-B 02-B/01-Y", "A\nB\n Y\n X")
    == "01-A 02-B 02-B/01-Y 02-B/02-X"
}

test "the larger of two chapters stays" {
  expect new_paths("03-A 03-A/01-X 04-B", "B\nA\n X") == "01-B 03-A 03-A/01-X"
  expect new_paths("03-A 04-B 04-B/01-X", "B\n X\nA") == "04-B 04-B/01-X 05-A"
}

test "a chapter's size doesn't count the lessons that leave it" {
  listing = "03-A 03-A/01-X 03-A/02-Y 04-B 04-B/01-Z"
  expect new_paths(listing, "B\n Z\nA") == "04-B 04-B/01-Z 05-A"
}

test "lessons that arrive don't change the padding when that saves no number" {
  listing = "1-A 1-A/1-W 2-B 2-B/02-X 2-B/03-Y 2-B/04-Z"
  expect new_paths(listing, "A\n W\n X\n Y\n Z\nB", :numbers)
    == "1-A 1-A/1-W 1-A/2-X 1-A/3-Y 1-A/4-Z 2-B"
}

test "a new title keeps the position" {
  expect new_paths("07-A", "B <- 07-A") == "07-B"
  expect new_paths("10-10-Tips", "10-Hints <- 10-10-Tips") == "10-10-Hints"
  expect new_paths("2-2.1-Sets", "2.2-Sets <- 2-2.1-Sets") == "2-2.2-Sets"
  expect new_paths("10-iPhone", "10-Ideas <- 10-iPhone") == "10-10-Ideas"
  expect new_paths("5-★", "5-Stars <- 5-★") == "5-5-Stars"
}

test "a title's number isn't a position" {
  expect new_paths("01-A 12-Factor 1984", "A\n12-Factor\n1984") == "01-A 02-12-Factor 03-1984"
  expect new_paths("01-A 12-Factor", "A\n12-Factors <- 12-Factor") == "01-A 02-12-Factors"
  expect new_paths("01-A 2024-Recap", "A\nReview <- 2024-Recap") == "01-A 02-Review"
  expect new_paths("01-A 2024-Recap", "A\n2024-Plans <- 2024-Recap") == "01-A 02-2024-Plans"
}
