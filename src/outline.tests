fn parents(text: Str) -> List<ItemId> { parse(text).items[1..].map(item => item.parent) }

test "indentation nests to any depth, and comments and blank lines are skipped" {
  expect parents("A\n  B\n      C\n\n # note\n  D\nE\n\tF\n") == [0, 1, 2, 1, 0, 5]
  expect parents("\u{feff}  A\r\n  B\r\n") == [0, 0]
  expect parents("") == []
}

test "a line may say which folder it's about" {
  expect parse_item("10 Tips for C#") == ("10 Tips for C#", :by_title)
  expect parse_item("+ Quiz") == ("Quiz", :new_folder)
  expect parse_item("+1 Rule") == ("+1 Rule", :by_title)
  expect parse_item("Quiz <- ./01-A/02-Test/") == ("Quiz", :path("01-A/02-Test"))
  expect parse_item(`"x <- \"1\"" <- 01-R`) == (`x <- "1"`, :path("01-R"))
}

test "a mistake is reported with its line" {
  expect parse("A\n    B\n  C") fails BadLine { line_number: 3, mistake: :bad_indent }
  expect parse("A\n  B\n\tC") fails BadLine { line_number: 3, mistake: :bad_indent }
  expect parse("\n<- 01-A") fails BadLine { line_number: 2, mistake: :no_title }
  expect parse("+") fails BadLine { mistake: :no_title, .. }
  expect parse("TCP/IP") fails BadLine { mistake: :bad_title, .. }
  expect parse(`"a\u0000"`) fails BadLine { mistake: :bad_title, .. }
  expect parse(`"Hello" World`) fails BadLine { mistake: :bad_quotes, .. }
  expect parse("A <-") fails BadLine { mistake: :no_path, .. }
  expect parse("+ A <- 01-A") fails BadLine { mistake: :new_with_path, .. }
}

table Piece  | text: Str {
  letter     | "é"
  digit      | "1"
  space      | " "
  newline    | "\n"
  plus       | "+"
  hash       | "#"
  less       | "<"
  dash       | "-"
  quote_mark | "\""
  backslash  | "\\"
}

type Pieces = List<Piece> where it.size > 0

test "any title reads back as it was written" (pieces: Pieces) {
  title = pieces.map(piece => piece.text).join("")
  expect parse(quote(title)).items[1..].map(item => item.title) == [title]
  expect parse_item(line_with_path(title, title)) == (title, :path(title))
}
