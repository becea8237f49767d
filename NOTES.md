# Notes

## Open questions
- **Should a file follow its lesson if it has the position and then a title that starts with that number twice?** In `20-20-20 Vision`, the file `20-20-20 Vision.pdf` keeps its name, since its first 20 has the same word after it as the title's does.
- **Should a very short first word cost a retitled lesson its number?** `12-Factors` counts as starting with 12 and `Factor`, so `10 Exercises <- 10-E-Mail Tips` counts as starting with 10 and `E`, and has no number to keep.

## Rules that must always hold
1. Sorting the lessons' names as plain text gives exactly my outline's order.
2. Within each folder, as few entries as possible change their numbers.
3. A number that is part of a title is never mistaken for a position, however the title is punctuated.
4. None of my files is ever deleted or overwritten, even if the power fails halfway, and even one that I put in `.makeroom` under a name of my own.
5. Every path that changes is in the students' table, and leads to the same file as before. But the table leaves out hidden files, and stays safe to open in a spreadsheet: where a path could run as a formula, as `a;=b` could, it has a `'` before the sign (`a;'=b`).
6. Looking at a plan changes nothing.
7. After a change, `outline` lists exactly the lessons that it placed.
8. A folder in doubt only becomes a lesson when my outline gives its path or its whole name.
9. Of the links that are checked, I'm warned of just those whose text would stop leading to the same thing.
10. A lesson and its companions are never parted. They end up side by side with one stem, or are set aside together, even if a change is interrupted and recovered.
11. With the same options, each of these rules holds for lesson files as it does for lesson folders, and for chapters that mix them.
12. Every lesson gets the same number with `--end-numbers` as without it.
13. When a file's end number follows its lesson's, nothing else in its name changes.
14. A lesson that I leave below its own chapter is never swapped for another with its title, wherever that chapter moves.

## Other rules

### Numbers
- Paths come before numbers, so a number counts as changed when it's written differently. To add a lesson after `10 20 99`, 99 moves, and the padding only widens to `010 020 099 100` with `--keep-numbers`.
- 0 is a spare number, but only where using it saves a path or a number.
- A folder's lessons, whether files or folders, all get one width, of at most 18 digits. A new folder counts from 01.
- Of the ways that keep the most names, it takes one that keeps the most numbers, counting lessons that arrive or are retitled, and then the most paths inside the lessons and among their companions, not counting those that change anyway.
- New numbers are spread evenly across their gap. At the end they go up by 1, or by 10 in a folder that counts in tens.

### Folders
- Without `--files`, only folders are lessons. Only a name's first number can be its position. A link counts as a file, and its target is neither followed nor updated.
- Only files repeat their parents' numbers. So the folder `02-Data/02-01-Lists` has the position 02 and the title `01-Lists`. But two or more side by side that each start with their chapter's number and a second number are in doubt.
- The outline decides a name that reads both ways. For a hand-made `12-Factor App` beside `01-Intro`, `outline` suggests `Factor App`, and the teacher has to correct that once.
- A folder with no number stays with its parent, unless the outline names it.
- So does one whose number is in doubt, with a warning: one that's wider or narrower than its neighbors' (or, if it's alone and has no leading zero, its parent's), or that looks like a year where no other number has four digits. Without padding, a number that's no higher than the count of numbered folders isn't in doubt, and README.md gives the rule for three in a row.
- That guess is only made for a folder that the latest change didn't settle. While it stays at the path where that change left it, a lesson stays a lesson, and a folder in doubt stays in doubt until an outline names it, even among a lesson's materials. This is kept in `.makeroom/N/settled.json`. If that's missing, as in a copy without `.makeroom`, every folder is guessed at again, and if it's damaged, the command stops.
- In a row of three, only the numbers of folders and lesson files count, and a repeated number counts once. One settled lesson is enough to make the rest positions. One that's settled as in doubt, or is in doubt for its two numbers, stays so, but doesn't break the row.
- An outline that moves nothing, but names a folder or a file in doubt, counts as a change. Its record has an empty table.
- A line with just the rest of a name in doubt (`Recap` for `2024-Recap`) is refused in any chapter, unless a lesson has that title. So is one with the whole name of a lesson that also has its own line (`10-Tips` beside `Tips`).
- Once the outline names a plain folder or one in doubt, the lessons in it count as any others do, wherever it moves. So a line in another chapter is refused if it could mean one of those or a namesake.
- Lessons with the same title in one chapter are matched in order, if there are as many lines as folders.
- Names that start with a dot, and lost+found, aren't looked into, renamed or listed in the table. Any other folder that can't be read stops the command.
- Applying the latest outline again changes nothing while the course has its titles in its order, even if it has `<-` or `+`. It has to be the very same text. `outline` starts with a comment that numbers the latest change, so an outline that's printed afresh is always followed.

### Lesson files
- The rules for folders above take a chapter's lesson files and folders together. Companions don't count as neighbors.
- A file that starts with two numbers is in doubt if the first is that of any lesson that holds it. Here and for folders, the number has to be written exactly as the lesson's is, and `01-10 Tips` has two numbers, while `01-3D` has one.
- A file in doubt only has companions once an outline names it. So `2024-Recap.mp4` and `2024-Recap.pdf` get one comment, and only the first can be named. Until then, each counts as any other file.
- A file in doubt follows its parents' numbers as any other file does. If it keeps its name, it gets the same warning as a folder in doubt.
- A folder with no number only has companions if the outline names it. So `Vars.mp4` can be added beside `Vars/`, but they can't both have lines. Nor can `Vars.pdf` have one beside `Vars.mp4`, with `--files mp4,pdf`.
- A lesson file gives up its number if that's changed or written differently, or if it leaves its chapter or is removed. Each other file beside it whose first number has that value gets a warning.
- A change is refused if it would give one stem to a lesson and to something in doubt, since one would become the other's companion.
- A removed lesson and its companions go to one folder in `.makeroom/N/removed`.
- What was settled about a file is handed on by a change that doesn't list its extension. What was settled about a companion holds for a lesson that's put beside it by hand.
- With or without `--files`, a line that would make a folder is refused if it's any numbered file's name without the position, even one among a lesson's materials or with no extension.
- `recover` accepts `--files`, and has no need of it.

### Recovering
- If something is left in a folder below `.makeroom/pending` that has no old path, such as a file that was saved into a new lesson after the interruption, `recover` stops and names its folder. So it does if the journal is gone. It keeps the table there, and finishes once that has been moved out by hand.

### Files
- A file repeats its parents' numbers if its name starts with those of its nearest one or more lessons, written exactly as theirs are, with dashes, underscores, dots or spaces between and after them. So `10-minute-timer.mp3` in a hand-made `10-Testing` does. Its contents never change.
- At a new depth, a name that had two or more numbers, one for every level, gets every level's. Any other keeps as many as it had, if there are that many.
- Unless the title follows the numbers, a file keeps its name, with a warning, if they may be a date (`02-03-2024`). So does one with a single number that's in a series with its neighbors (`01-video`, `02-quiz`), is in a subfolder (`images/01.png`), or may be an amount (`10 Tips`, `1.5 Volts`).
- A file's number that only came to match its parents' through a change isn't a position. The file keeps that number, with a warning, for as long as it's at the path where the latest change left it. This is kept in `settled.json` too.
- COURSE's own name is that of the real folder, even if it's given through a link. If no lesson holds a file that moves, as when the outline names a plain folder, COURSE's number alone among its leading ones is enough for a refusal.
- When COURSE seems to be one chapter, removing a file counts as changing its path, so it's refused too. The position of a lesson file or its companion doesn't show COURSE to be a chapter, unless a second number follows.
- A change that would give two things one path, or a name over 255 bytes, is refused before anything moves.

### End numbers
- Two end numbers differ if they're written differently, so `fig-3.png` and `fig-03.png` are a series. The text before them has to be exactly the same, and what comes after doesn't count. Only files make a series.
- An end number that's also in a title doesn't follow its lesson's. So `3-Python 3/python3.md` keeps its name, with a warning, and so does `3-Week 3/week3.pdf`.
- Nor does one that only came to match through a change. `2-Setup/python3.md` keeps its name, with a warning, when Setup has been 3 and becomes 4.
- A change records which end numbers only came to match, even without `--end-numbers`. One that matched before a change left it behind follows again once its lesson has that number back.
- A version still counts in a series, so `python3.md` keeps its name beside `python2.7.md`.
- A file that the outline makes a lesson keeps its end number, as part of its title, and so do its companions.

### Numbers in titles
- The title of any lesson that holds a file can protect its number. The titles before the change count, and so do those after it. The digits have to be written alike.
- Signs such as ® and characters that don't show count as punctuation. One that isn't ASCII can also be the word before an end number, or after a number that starts an old title, as in `5 ★ Hotels` and `5-★.pdf`. An accent matches however it's stored.
- A leading number that's part of a title gets no warning, and no number after it is a position.
- An old title that's just a number, such as `1984`, protects that leading number whatever follows it.
- A lesson's old number is only part of its new title if that starts with the number and then the old title's first word, whatever the case and the punctuation, as in `12-Factors <- 12-Factor`. That word ends at the first space or punctuation, and may go on in the new title. A lesson whose old title starts with that number too keeps its position, as in `2.2 Sets <- 2-2.1 Sets`.

### Links
- A target is read a name at a time, as Linux reads it. So `../03-C/../02-B` breaks when `03-C` moves, and a target that leaves the course and comes back by the course's name is checked too.
- Any name is taken to exist if it's outside the course, in a hidden folder or past another link, since those aren't looked into. A link to one is warned of if its text would name another place.
- A link that's already broken only gets a warning if the change would make it lead to something, or to a place that isn't looked into.
- A link to a lesson's folder leads to the same thing for as long as it reaches that folder, whatever changes inside it.
