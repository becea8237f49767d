import ./verdicts { after }

test "a file follows the numbers that it repeats" {
  expect after(:leading, "02-A/03-B/02-03-slides.pdf", "04 010") == "04-010-slides.pdf"
  expect after(:leading, "02-A/03-B/02.03 part 03.pdf", "04 05") == "04.05 part 03.pdf"
  expect after(:leading, "02-A/03-B/03_notes.txt", "04 05") == "05_notes.txt"
  expect after(:leading, "01-A/02-B/2000-C/01-02-2000-x", "01 02 2001") == "01-02-2001-x"
  expect after(:leading, "9-A/9.mp4", "10") == "10.mp4"
  expect after(:leading, "02-A/02-03-summary", "04") == "04-03-summary"
  expect after(:leading, "02-A/03-B/code/02-03-answer.py", "04 05") == "04-05-answer.py"
  expect after(:leading, "03-Maps/code/03-maps.py", "04") == "04-maps.py"
}

test "a file follows its lesson to another depth" {
  expect after(:leading, "02-A/03-B/02.03-x", "07") == "07-x"
  expect after(:leading, "02-A/03-B/02.03-x", "07 08 09") == "07.08.09-x"
  expect after(:leading, "01-P/02-A/03-B/02.03-x", "07 08 09") == "08.09-x"
  expect after(:leading, "03-B/03-x", "07 08") == "08-x"
}

test "a name that doesn't start with just its nearest parents' numbers is left alone" {
  name = each("3D.obj", "030-x", "3-x", "x-03", "02-x", "04-x", "03x")
  expect after(:leading, "02-A/03-B/{name}", "08 09") == "unchanged"
}

test "a title's number is left alone, even if it equals the position" {
  expect after(:leading, "10-10-Minute Drills/10_minute_answers.pdf", "11") == "unchanged"
  expect after(:leading, "10-10 Étapes/10-étapes.pdf", "11") == "unchanged"
  expect after(:leading, "10-10-Minute Drills/10-slides.pdf", "11") == "11-slides.pdf"
  expect after(:leading, "10-A/10-10 Tips/10-10 Tips.pdf", "12 11") == "11-10 Tips.pdf"
  expect after(:leading, "10-A/10-10 Tips/10-10-10 Tips.pdf", "12 11") == "12-11-10 Tips.pdf"
  expect after(:leading, "20-20-20 Vision/20-20 Vision.pdf", "21") == "unchanged"
  expect after(:leading, "02-Novels/03-1984/02-03-1984.pdf", "02 04") == "02-04-1984.pdf"
}

test "a title's number is left alone wherever it stands in the title, however that's punctuated" {
  title = each("10 Tips…", "“10 Tips”", "Top10Tips", "Top 10 ❤️ Tips", "10 Days, 10 Tips")
  expect after(:leading, "10-{title}/10-tips.pdf", "11") == "unchanged"
  expect after(:leading, "10-{title}/10-tipsy.pdf", "11") == "11-tipsy.pdf"
  expect after(:leading, "6-6 Do's and Don'ts/6-dos-and-donts.pdf", "7") == "unchanged"
  expect after(:leading, "12-The 12-Factor App/12-12-factor.pdf", "13") == "13-12-factor.pdf"
}

test "the title has to have the whole number, as it's written" {
  expect after(:leading, "10-{each("110", "100", "010")} Tips/10-tips.pdf", "11") == "11-tips.pdf"
}

test "at a title's start, a sign or a number can be the word, and a lone number needs none" {
  expect after(:leading, "5-5 ★ Hotels/5-★.pdf", "6") == "unchanged"
  expect after(:leading, "01-Day 01 — Loops/01 — notes.pdf", "02") == "02 — notes.pdf"
  expect after(:leading, "20-20-20 Vision/20-20-20 Vision.pdf", "21") == "unchanged"
  expect after(:leading, "42-{each("42", "42!", "“42”")}/42-notes.pdf", "43") == "unchanged"
}

test "a number that may be a coincidence is doubted" {
  expect after(:leading, "03-B/03-quiz", "04", beside: "02-video") == "doubtful"
  expect after(:leading, "20-B/20-quiz", "21", beside: "10-video,30-end") == "doubtful"
  expect after(:leading, "03-B/03-quiz", "04", beside: "10-tips") == "04-quiz"
  expect after(:leading, "01-B/images/01.png", "04") == "doubtful"
  expect after(:leading, "10-B/10 Tips.pdf", "11") == "doubtful"
  expect after(:leading, "1-B/1.5 Volts.pdf", "2") == "doubtful"
  expect after(:leading, "02-A/03-B/02-03-2024.mp4", "04 05") == "doubtful"
}

test "files that repeat different levels aren't a series" {
  expect after(:leading, "01-A/02-B/02-notes", "01 04", beside: "01-02-slides") == "04-notes"
}

test "a part's own number isn't taken for its lesson's" {
  expect after(:leading, "01-A/01-B/01-01-video", "01 05", beside: "01-02-video") == "05-01-video"
}
