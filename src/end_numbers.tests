import ./verdicts { after }

test "an end number follows its lesson's, at the new width" {
  expect after(:end, "03-A/slides-03.en.pdf", "04") == "slides-04.en.pdf"
  expect after(:end, "02-A/03-B/lesson03.md", "010") == "lesson010.md"
  expect after(:end, "003-A/Quiz 003", "4") == "Quiz 4"
  expect after(:end, "03-A/v03-été03.03b.tar", "04") == "v03-été04.03b.tar"
  expect after(:end, "03-A/-03.", "04") == "-04."
}

test "a name that doesn't end in just its own folder's number is left alone" {
  name = each("quiz-3.pdf", "sheet-103.pdf", "x-003", "talk.03.pdf", "x-03b", "x-02", "code/x-03")
  expect after(:end, "02-A/03-B/{name}", "04") == "unchanged"
}

test "a name that starts with a digit keeps its end number" {
  expect after(:end, "03-A/{each("03", "03.pdf", "3D-03.obj", "01-sheet-03.pdf")}", "04")
    == "unchanged"
}

test "an end number that follows another is left alone, with no warning" {
  name = each("notes-2024-02-03.txt", "ch2_03", "x 1 - 03.md")
  expect after(:end, "03-A/{name}", "04", beside: "notes-2024-02-04.txt") == "unchanged"
  expect after(:end, "03-A/x2+03", "04") == "x2+04"
}

test "a file in a series is doubted, if it would have been renamed" {
  other = each("fig-02.png", "fig-04.png", "fig-3.png", "fig-90", "fig-12345678901234567890.svg")
  expect after(:end, "03-A/fig-03.png", "04", beside: other) == "doubtful"
  expect after(:end, "03-A/fig-03.png", "03", beside: other) == "unchanged"
  expect after(:end, "03-A/{other}", "05", beside: "fig-03.png") == "unchanged"
}

test "a version is doubted, if it would have been renamed" {
  name = each("v03-été03.03.tar", "x-03.1", "x-03.1 (1).md", "x-03.7.1a.js")
  expect after(:end, "03-A/{name}", "04") == "doubtful"
  expect after(:end, "03-A/{name}", "03") == "unchanged"
  expect after(:end, "02-A/{name}", "04") == "unchanged"
}

test "a series needs the same text before another end number" {
  others = "fig-03.svg,fig02.png,Fig-02.png,fig-.png,fig-02b.png,fig-.02"
  expect after(:end, "03-A/fig-03.png", "04", beside: others) == "fig-04.png"
}

test "a number that's part of a title is doubted, even if it equals the position" {
  expect after(:end, "3-Python 3/{each("Python 3.pdf", "python3.md", "install_PYTHON-3")}", "4")
    == "doubtful"
  expect after(:end, "10-Top10 Tips/top-10.pdf", "11") == "doubtful"
  expect after(:end, "1-Été 3/3-Loops/été3.md", "4") == "doubtful"
  expect after(:end, "3-Python 3/python3.md", "3") == "unchanged"
}

test "a title's end number is doubted however the title is punctuated" {
  title = each("“Python 3”", "Python® 3", "入门：Python 3", "学习Python3", "Python\u{a0}3")
  expect after(:end, "3-{title}/python3.md", "4") == "doubtful"
  expect after(:end, "6-ASP.NET 6/{each("aspnet6", "AspNet6", "net6", "dotNET6")}.md", "7")
    == "doubtful"
  expect after(:end, "3-E\u{301}TE\u{301} 3/été3.md", "4") == "doubtful"
  expect after(:end, "3-Level ★ 3/★3.md", "4") == "doubtful"
}

test "a word isn't broken where nothing shows a break" {
  expect after(:end, "3-Setup—Python 3/learnpython3.md", "4") == "learnpython4.md"
  expect after(:end, "5-XHTML5/html5.md", "6") == "html6.md"
}

test "a title's number doesn't hold back any other end number" {
  expect after(:end, "3-Python 3/slides-3.pdf", "4") == "slides-4.pdf"
  expect after(:end, "3-Python 3/python-3-slides-3.pdf", "4") == "python-3-slides-4.pdf"
  expect after(:end, "03-Python 3/python-03.pdf", "04") == "python-04.pdf"
  expect after(:end, "3-Python {each("", "30", "13", "in 3 Days")}/python3.md", "4") == "python4.md"
  expect after(:end, "3-3 Tips/_3.md", "4") == "_4.md"
}
