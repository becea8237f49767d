# Notes

## Rules that must always hold
1. Sorting the lessons' names as plain text gives exactly my outline's order.
2. Within each folder, as few entries as possible change their numbers.
3. A number that is part of a title is never mistaken for a position, however the title is punctuated.
4. None of my files is ever deleted or overwritten, even if the power fails halfway, and even one that I put in `.makeroom` under a name of my own.
5. Every path that changes is in the students' table, and leads to the same file as before. But the table leaves out hidden files, and stays safe to open in a spreadsheet: where a path could run as a formula, as `a;=b` could, it has a `'` before the sign (`a;'=b`).
6. Looking at a plan changes nothing.
7. After a change, `outline` lists exactly the lessons that it placed.
8. A folder in doubt only becomes a lesson when my outline gives its path or its whole name.
9. Of the links that are checked, I'm warned of just those whose text would stop leading to the same thing.
10. A lesson and its companions are never parted. They end up side by side with one stem, or are set aside together, even if a change is interrupted and recovered.
11. With the same options, each of these rules holds for lesson files as it does for lesson folders, and for chapters that mix them.
12. Every lesson gets the same number with `--end-numbers` as without it.
13. When a file's end number follows its lesson's, nothing else in its name changes.
14. A lesson that I leave below its own chapter is never swapped for another with its title, wherever that chapter moves.

## Other rules

### Numbers
- Paths come before numbers, so a number counts as changed when it's written differently. To add a lesson after `10 20 99`, 99 moves, and the padding only widens to `010 020 099 100` with `--keep-numbers`.
- 0 is a spare number, but only where using it saves a path or a number.
- A folder's lessons, whether files or folders, all get one width, of at most 18 digits. A new folder counts from 01.
- Of the ways that keep the most names, it takes one that keeps the most numbers, counting lessons that arrive or are retitled, and then the most paths inside the lessons and among their companions, not counting those that change anyway.
- New numbers are spread evenly across their gap. At the end they go up by 1, or by 10 in a folder that counts in tens.

### What's a lesson
- Only a name's first number can be its position, since only files repeat their parents' numbers. The outline decides a name that reads both ways. For a hand-made `12-Factor App` beside `01-Intro`, `outline` suggests `Factor App`, and the teacher has to correct that once.
- A link counts as a file.
- With `--files`, a file is a lesson if it's directly in the course or in a lesson's folder, and its name is a number, the separator, a title, a dot and a listed extension. An extension is ASCII letters and digits, and its case counts. A chapter's files and folders share one order, and a lesson file's number never follows its chapter's.
- A lesson's stem is its name, less a file's extension. With `--files`, its companions are the files beside it that start with its stem and a dot. Where several could be the lesson, a folder comes first, then the shortest stem, then the extension listed first.
- Names that start with a dot, and a lost+found at the top, aren't looked into, renamed or listed in the table. Any other folder that can't be read stops the command.
- A folder with no number, and anything in doubt, stays with its parent and has no companions until an outline names it. So `2024-Recap.mp4` and `2024-Recap.pdf` get one comment, and only the first can be named. `Vars.mp4` can be added beside `Vars/` or `Vars.pdf`, but they can't both have lines.
- A change is refused if it would give one stem to a lesson and to something in doubt, since one would become the other's companion.

### Doubt
- A number is in doubt if it's wider or narrower than its neighbors' (or, if it's alone and has no leading zero, its parent's), or looks like a year where no other number has four digits. Its neighbors are the numbered folders and lesson files beside it, without their companions. Without padding, a number that's no higher than the count of them all, itself included, isn't in doubt.
- Where no number in a folder has a leading zero, three or more consecutive numbers are all positions if one of them is, as in `8-A`, `9-B`, `10-C`. A repeated number counts once, and one settled lesson is enough to make the rest positions. One that's settled as in doubt, or is in doubt for its two numbers, stays so, but doesn't break the row.
- A file is in doubt if it starts with two numbers, and the first is that of a lesson that holds it, as in `02-Data/02-01-Lists.mp4`. So are two or more folders side by side that each start with their chapter's number and a second number. The first has to be written exactly as the lesson's is. `01-10 Tips` has two numbers, while `01-3D` has one.
- What's in doubt gets a warning if it keeps its name. A file in doubt may follow its parents' numbers instead.
- An outline that moves nothing, but names something in doubt, counts as a change. Its record has an empty table.

### What's settled
- What the latest change settled comes before any guess, for as long as the name is at the path where that change left it, even among a lesson's materials. A lesson stays a lesson, and what's in doubt stays so until an outline names it.
- A file's number, at either end of its name, isn't a position if it only came to match through a change. So `2-Setup/python3.md` keeps its name, with a warning, when Setup has been 3 and becomes 4. An end number that matched before a change left it behind follows again once its lesson has that number back.
- A change records and hands on all of this, whatever its `--files` and `--end-numbers`. What was settled about a companion holds for a lesson that's put beside it by hand.
- It's kept in `.makeroom/N/settled.json`. If that's missing, as in a copy without `.makeroom`, every name is guessed at again, and if it's damaged, the command stops.

### Matching lines
- A line with just the rest of a name in doubt (`Recap` for `2024-Recap`) is refused in any chapter, unless a lesson has that title. So is one with the whole name of a lesson that also has its own line (`10-Tips` beside `Tips`).
- Once the outline names a plain folder or one in doubt, the lessons in it count as any others do, wherever it moves. So a line in another chapter is refused if it could mean one of those or a namesake.
- Lessons with the same title in one chapter are matched in order, if there are as many lines as folders.
- A lesson file's line is its name without the position, and is matched as a folder's is. A line indented below it is refused, and so is a `<-` that changes a file's extension or names a companion.
- Without `+`, a line that would make a folder is refused if it ends in a dot and a listed extension. So it is, with or without `--files`, if it's any numbered file's name without the position, even one among a lesson's materials or with no extension.
- Applying the latest outline again changes nothing while the course has its titles in its order, even if it has `<-` or `+`. It has to be the very same text. `outline` starts with a comment that numbers the latest change, so an outline that's printed afresh is always followed.

### Numbers in files' names
- A file repeats its parents' numbers if its name starts with those of its nearest one or more lessons, written exactly as theirs are, with dashes, underscores, dots or spaces between and after them. So `10-minute-timer.mp3` in a hand-made `10-Testing` does.
- At a new depth, a name that had two or more numbers, one for every level, gets every level's. Any other keeps as many as it had, if there are that many.
- Unless the title follows the numbers, a file keeps its name, with a warning, if they may be a date (`02-03-2024`). So does one with a single number that's in a series with its neighbors (`01-video`, `02-quiz`), is in a subfolder (`images/01.png`), or may be an amount (`10 Tips`, `1.5 Volts`).
- A file's end number is all the digits just before its first dot, or at the end of a name with no dot. With `--end-numbers`, it takes the new number and width of the lesson that the file is directly in, if it was written exactly as that lesson's. Folders and names that start with a digit are left alone. So is an end number that follows another number, with only dashes, underscores or spaces between them, as in `notes-2024-02-03.txt`.
- An end number that would have followed is kept, with a warning, if it's in a series or starts a version. It starts one if a dot and digits follow it, as in `jquery-3.7.1.min.js`, unless a letter comes straight after those digits, as in `code-3.7z`.
- The end numbers in a folder make a series if they're written differently, as in `fig-3.png` and `fig-03.png`, after exactly the same text. What comes after them doesn't count, so `python3.md` and `python2.7.md` are one. Only files make a series.
- A file that the outline makes a lesson keeps its end number, as part of its title, and so do its companions.
- A lesson file gives up its number if that's changed or written differently, or if it leaves its chapter or is removed. Any file but a companion stays in its chapter, with a warning if it's beside that lesson and its first number has that value.

### Numbers in titles
- The title of any lesson that holds a file, before the change or after it, protects the file's number if both have the same digits, written alike, beside the same word: before an end number, or after a leading one, anywhere in the title. So `wifi4.pdf` keeps its name in `4-Wi-Fi 4`, and `12-factor-app.pdf` in `12-The 12-Factor App`. A protected end number gets a warning, as `3-Week 3/week3.pdf` does. A leading one gets none, and no number after it is a position, so `20-20-20 Vision.pdf` keeps its name in `20-20-20 Vision`.
- In those words, case doesn't count, and an accent matches however it's stored. A word may be broken, or not, at any space or punctuation, at signs such as ® and characters that don't show, and at a capital that doesn't follow a capital. Sometimes less than a word will do. A sign that isn't ASCII can be the word before an end number, or after a number that starts an old title, as in `5 ★ Hotels` and `5-★.pdf`. And an old title that's just a number, such as `1984`, protects that leading number whatever follows it.
- A lesson's old number is only part of its new title if that starts with the number and then the old title's first word, whatever the case and the punctuation. That word ends at the first space or punctuation, however short it is, and may go on in the new title. So neither `12-Factors <- 12-Factor` nor `10 Exercises <- 10-E-Mail Tips` has a number to keep. But a lesson whose old title starts with that number too keeps its position, as in `2.2 Sets <- 2-2.1 Sets`.

### Commands
- A change that would give two things one path, or a name over 255 bytes, is refused before anything moves.
- COURSE is refused as a chapter if its real folder's name, even through a link, is a number, the separator and a title, and the plan would move, rename or remove a file whose leading numbers include that number, directly followed by those of all the lessons that hold the file. If no lesson holds a file that moves, as when the outline names a plain folder, COURSE's number alone among its leading ones is enough for a refusal. The position of a lesson file or its companion only counts if a second number follows.
- Every command accepts `--files` and `--end-numbers`, and ignores one that it has no use for.
- A removed lesson and its companions go to one folder in `.makeroom/N/removed`.
- If a file that isn't the program's own is directly in `.makeroom/pending`, `recover` and `apply` put the lessons back, name that file and exit with 1. They finish once it has been moved out.
- If something is left in a folder below `.makeroom/pending` that has no old path, such as a file that was saved into a new lesson after the interruption, `recover` stops and names its folder. So it does if the journal is gone. It keeps the table there, and finishes once that has been moved out by hand.

### Links
- A target is read a name at a time, as Linux reads it. So `../03-C/../02-B` breaks when `03-C` moves, and a target that leaves the course and comes back by the course's name is checked too.
- Any name is taken to exist if it's outside the course, in a hidden folder or past another link, since those aren't looked into. A link to one is warned of if its text would name another place.
- A link that's already broken only gets a warning if the change would make it lead to something, or to a place that isn't looked into.
- A link to a lesson's folder leads to the same thing for as long as it reaches that folder, whatever changes inside it.
