# makeroom

Inserts, moves and removes the numbered folders of a course, and on request its numbered files, at any level, and breaks as few of the students' bookmarks as it can. It runs on Linux.

Build it with `stet build`, and copy tmp/main onto your PATH as `makeroom`.

## An example

    $ mkdir -p course/01-Basics/{01-Hello,02-Loops,04-Functions} "course/02-Practice/01-10 Tips"
    $ touch course/01-Basics/01-Hello/01-01-slides.pdf course/01-Basics/02-Loops/01-02-slides.pdf
    $ makeroom outline course | tee outline.txt
    Basics
      Hello
      Loops
      Functions
    Practice
      10 Tips
    $ sed -i 's/  Loops/  Variables\n&/' outline.txt
    $ makeroom apply course outline.txt
    makeroom: the table of the latest change is in course/.makeroom/1/paths.csv
    change,old path,new path
    moved,01-Basics/02-Loops,01-Basics/03-Loops
    moved,01-Basics/02-Loops/01-02-slides.pdf,01-Basics/03-Loops/01-03-slides.pdf
    added,,01-Basics/02-Variables

| Command | What it does |
|-|-|
| `outline COURSE` | Prints the course's outline, for you to edit. |
| `plan COURSE OUTLINE` | Prints the students' table of old and new paths, as CSV, and changes nothing. |
| `apply COURSE OUTLINE` | Makes the change, and prints the same table. If the outline leaves lessons out, it needs `--remove`. |
| `recover COURSE` | Rolls back a change that a kill or a power cut interrupted. `apply` starts by doing this too. |

COURSE is always the course's top folder, even to change one chapter. Folders are named like `01-Title`. For another style, give `--separator`, as in `-s _` or `-s '. '`. With `--keep-numbers`, the padding widens whenever that saves a number, though that renames everything in the folder. The exit code is 1 for a refusal or a failure, and 2 for a wrong command line.

Each change leaves its table, its outline and any lessons that it removed in `COURSE/.makeroom/N/`. It also records which folders and files are lessons and which files' numbers aren't positions, for when their names alone would leave that in doubt. So keep `.makeroom` with your own copy, and leave it out of what you publish.

Symbolic links are never rewritten. `plan` and `apply` warn on standard error of each link in the course with a relative target that the change would break or lead elsewhere, and name it by its present path. They go by the target's text, without following other links. Absolute targets, hidden links and links written inside files aren't checked.

## The outline

Write a title on each line, without its position, and indent it below its chapter. Move a line to move a lesson, add one to make an empty folder, and delete one to remove a lesson.

| Line | Meaning |
|-|-|
| `Loops` | The lesson with this title in this chapter, or else the only one left elsewhere, or else an unnumbered folder in this chapter with this name, or else a new one. If several could be meant, it's refused. It's also refused if it may be about a folder in doubt, as `Recap` may be about `2024-Recap`. Use `<-` or `+` there. |
| `12-Factor App` | The same. If no lesson has this title, but a folder's whole name is this, the 12 is part of its title, and it gets a position in front. |
| `For Loops <- 01-Basics/03-Loops` | The folder that's at this path now, with this title. |
| `+ Quiz` | A new folder, even if another has this title. |
| `"#1 Tip"` | A JSON string, for a title that would otherwise be read as something else. |
| `# A comment` | Nothing. |

A retitled lesson can keep its number, as in `3D Graphics <- 3-Graphics`. But if the new title starts with that number and then the old title's first word, as in `12-Factors <- 12-Factor`, the number was part of the title, and the lesson gets a position in front.

## Lessons that are files

Give `--files` with their extensions to `outline`, `plan` and `apply`, the same each time. An extension is ASCII letters and digits, and its case counts.

    $ mkdir -p videos/01-Basics/03-Lab
    $ touch videos/01-Basics/{01-Welcome.mp4,02-Install.mp4,02-Install.en.srt,03-Lab.zip}
    $ makeroom outline videos --files mp4,pdf | tee outline.txt
    Basics
      Welcome.mp4
      Install.mp4
      Lab
    $ touch videos/01-Basics/{Vars.mp4,Vars.srt}
    $ sed -i 's/  Lab/  Vars.mp4\n&/' outline.txt
    $ makeroom plan videos outline.txt --files mp4,pdf
    change,old path,new path
    moved,01-Basics/03-Lab,01-Basics/04-Lab
    moved,01-Basics/03-Lab.zip,01-Basics/04-Lab.zip
    moved,01-Basics/Vars.mp4,01-Basics/03-Vars.mp4
    moved,01-Basics/Vars.srt,01-Basics/03-Vars.srt

A file is a lesson if it's directly in the course or in a lesson's folder, and its name is a number, the separator, a title, a dot and a listed extension. Its line is its name without the position, and is matched as a folder's is. A chapter's files and folders share one order and one width, and a lesson file's number never follows its chapter's.

A lesson's stem is its name, less a file's extension. Files beside it that start with its stem and a dot are its *companions*. They have no line, and are moved, renumbered, retitled and removed with it. Where several could be the lesson, a folder comes first, then the shortest stem, then the extension listed first. Any other file, such as `02-exercise.zip`, stays in its chapter, with a warning if a lesson file beside it gives up its number.

These are refused:
- a line that ends in a dot and a listed extension, and matches nothing. With `+`, it makes a folder.
- a line indented below a file's.
- a `<-` that changes a file's extension, or names a companion.
- with or without `--files`, a line with no `+` that would make a folder, though it's a numbered file's name without the position, anywhere in the course.

## Numbers at the end of a name

Give `--end-numbers` to `plan` and `apply`, and a handout that ends in its lesson's number follows that too. The other commands ignore it.

    $ mkdir -p notes/{01-Hello,02-Types,03-Loops,05-Maps}
    $ touch notes/02-Types/a.txt notes/03-Loops/{lesson03.md,quiz-3.pdf,slides-03.en.pdf}
    $ printf '%s\n' Hello Types Input Loops Maps > outline.txt
    $ makeroom plan notes outline.txt --end-numbers
    change,old path,new path
    moved,03-Loops,04-Loops
    moved,03-Loops/lesson03.md,04-Loops/lesson04.md
    moved,03-Loops/quiz-3.pdf,04-Loops/quiz-3.pdf
    moved,03-Loops/slides-03.en.pdf,04-Loops/slides-04.en.pdf
    added,,03-Input

It covers the files directly in a lesson's folder, at any level. A file's *end number* is all the digits just before its first dot, or at the end of a name with no dot. If that's the lesson's number, written exactly as the lesson's is, it becomes the lesson's new number, at the new width. So in `03-Loops`, `quiz-3.pdf`, `sheet-103.pdf`, `talk.03.pdf` and `code/main-03.py` keep their names. The option does nothing to folders, or to files whose names start with a digit.

These keep their names too. All but the first get a warning, if they would otherwise have been renamed.
- a file whose end number follows another number, with only dashes, underscores or spaces between them, as in `notes-2024-02-03.txt`.
- a file in a series, where a file beside it has the same text before a different end number, as with `fig-02.png` and `fig-03.png`.
- a file whose end number is part of the title of a lesson that holds it, as in `3-Python 3/python3.md`.
- a file whose end number starts a version, as in `jquery-3.7.1.min.js` and `python3.11.md`. That's when a dot and digits follow it, unless a letter comes straight after those digits. So `code-3.7z` and `talk-3.720p.mp4` do follow.
- a file whose end number only came to match through an earlier change, as `python3.md` does when `2-Setup` becomes `3-Setup`.

The limit is that names can't always tell. A lone `python3.md` in a hand-made `3-Setup` is renamed, and so is one that came to match under an older version of makeroom, so read the plan first. And a handout that an earlier change left with an old number isn't mended.

## After an interruption

While a change is under way, what it moves waits below `.makeroom/pending`. These names there are the program's own, so don't give one to anything of yours:
- the files `paths.csv`, `settled.json`, `outline.txt`, `gathering.json` and `placing.json`
- what an interrupted save of one leaves, such as `.paths.csv.b85b6ea799ab2fed.saving~`
- the folders `moving` and `removed`, and the numbers directly inside them.

If any other file is directly in `.makeroom/pending`, `recover` and `apply` put the lessons back, name that file and exit with 1. They finish once you've moved it out.

The limit is that `recover` expects each lesson to be where the change left it. If you've deleted a new, empty lesson since, it stops with a message such as `"course/01-New": no such file or folder`, and other lessons stay hidden. Make that folder again, and then run `recover`.

## Where names can mislead it

**Counts.** `outline` leaves out a folder whose number may be part of its title, and says so in a comment. But where no number in a folder has a leading zero, three or more consecutive numbers are all positions if one of them is, as in `8-A`, `9-B`, `10-C`. What the latest change settled still comes first. The limit is that names can't always tell. `10-Tips` after `8-A` and `9-B` is taken for a lesson even if 10 is part of its title, so write `10-Tips` in the outline. And a real lesson outside such a row, as `9-A` is beside `10-B` and `20-C`, is left out until you write `A <- 9-A`.

**Files.** With `--files`, a chapter's lesson files and folders are judged together. So `2024-Recap.mp4` beside `01-Intro` is left out with the same comment, and counts as any other file until a line gives its path or its whole name. The limit is that a video with an odd width can put a folder's number in doubt too.

**Two numbers.** A file is in doubt if it starts with two numbers, and the first is that of a lesson that holds it, as in `02-Data/02-01-Lists.mp4`. So are two or more folders side by side that each start with their chapter's number and a second number, even without `--files`. What the latest change settled still comes first. The limit is that a real lesson such as `01-Intro/01-10 Tips.mp4` is left out until you write `10 Tips.mp4 <- 01-Intro/01-10 Tips.mp4`, while a lone folder `02-Data/02-01-Lists` is taken for the lesson `01-Lists`. A folder in doubt keeps its name when its chapter is renumbered.

**Titles.** A file's number is part of the title of a lesson that holds it, wherever it stands there, if both have the same word beside it: before an end number, or after a leading one. Then it doesn't follow the lesson's. Case doesn't count, and a word may be broken, or not, at any space or punctuation, and at a capital that doesn't follow a capital. So `wifi4.pdf` keeps its name in `4-Wi-Fi 4`, and so does `12-factor-app.pdf` in `12-The 12-Factor App`, while `lesson4.md` and `12-notes.pdf` follow. The limit is that a break has to show. In `3-Setup—Python 3`, `LearnPython3.md` keeps its name, but `learnpython3.md` is renamed.

**Dates.** In `03-Loops`, `03-15-2024.pdf` keeps its name, with a warning. The limit is that other dates which start with the lesson's number are renumbered, with no warning. Those are the ones where a bracket, a comma or a letter touches the year, as in `03-15-2024(1).pdf`, and other forms such as `03-15-24.pdf`, `03-2024.csv`, `03-Mar-2024.pdf` and `03 March 2024.pdf`. A lesson that's named by date, such as `01-14-2025`, has its first number taken for a position too.

**A folder that becomes a lesson.** A file repeats the numbers of its nearest lessons, so it stops following those above once the outline makes a lesson of its own folder. If `Extras` gets a line as `03-Maps` becomes 04, `02-Data/03-Maps/Extras/02-03-notes.pdf` keeps its `02-03`, with no warning. Rename such a file by hand.

**One chapter.** `plan` and `apply` refuse a COURSE that seems to be a chapter. That's when its own name is a number, the separator and a title, and the plan would move, rename or remove a file whose leading numbers include that number, directly followed by those of all the lessons that hold the file, as `01-Hello/02-01-slides.pdf` does in `02-Data`. A lesson file's own number, as in `02-Maps.mp4`, doesn't count. The limit is that only such a file shows it. Without one, a chapter is changed as if it were a course, with a `.makeroom` of its own. And a real top folder, such as `101-Python`, is refused if a file has its number in that way, until you take the number off the folder's name.

## What's proved

**Numbers and names**

- Each line of an outline is given a path inside its chapter's, made of a number and that line's title. A chapter's lessons sort as plain text in the outline's order, whatever the titles are.
- Without `--keep-numbers`, as many lessons as possible keep their names in each chapter. No other numbers in the outline's order, at any one width of up to 18 digits, would keep more.
- With `--keep-numbers`, as many as possible keep their numbers. Deciding whether an old name's number was a position is only tested, and a lesson whose number is taken for part of its title has none to keep.
- A name made from a position and a title splits back into the same two, whatever digits the title has.
- When a file's end number follows its lesson's, nothing else in its name changes. One that starts a version never follows, though that's only tested where a character that isn't ASCII comes straight after the dot and its digits. Which other files follow, and finding their lesson's numbers, are only tested.

These cover how names are chosen for lessons, whether folders or files, and for end numbers. The steps on either side are only tested: matching the outline's lines to your lessons, and getting the chosen names into the table and onto the disk. So are the names of companions, and of files that repeat their parents' numbers. Nor is it proved that a plan is always made: one folder with about 47,000 lessons crashes the program, before anything moves.

**Your files**

- `outline` and `plan` only read files and take a lock.
- `apply` carries out no plan that removes a lesson unless it's given `--remove`.
- No rename or save replaces anything.
- None of your files is deleted, even while a change holds it in `.makeroom/pending` or after its lesson is removed, or if you put it in `.makeroom` under a name of your own. The program deletes just three things:
  - a file with one of its own names directly inside `.makeroom/pending`, where it never moves anything of yours
  - a file's second name further down in that folder, as an interrupted rename can leave, once it has seen that the same file is in the course
  - that folder and those below it, when they're empty.
- The program asks for each rename, save and deletion to be on the disk before it goes on. It's only tested that it also does so for the last step of a run that was killed.

These cover what the program itself asks Linux to do. They don't cover another program that changes the course at the same moment, or what a disk loses in a power cut. That an interrupted change can be rolled back is only tested.

## What's only tested

- Reading outlines, and matching lines to folders and files. In generated courses whose names can be confused, a lesson's line stays with its folder wherever it's moved, and a folder stays in doubt until a line gives its path or its whole name. A lesson that's left below its own chapter isn't swapped for a namesake, wherever that chapter moves.
- That an outline which is printed afresh is followed, and that applying it twice changes nothing more.
- Telling a position from a title in a name that someone else made, and finding the files that repeat their parents' numbers. These are rules of thumb, which NOTES.md lists, so read the plan first. A file's own number is kept through generated runs of changes, and the rule for counts is tried on generated folders.
- Whether a file's number is part of a title. This is tried on generated titles and names, with mixed case, scripts and punctuation.
- On generated courses, with several widths and separators, videos and companions, retitled lessons, `--keep-numbers` and `--end-numbers`:
  - The course ends up as planned, and the table has every changed path.
  - The names on the disk keep as much as the best of all numberings. Among those that keep the most names, the one that's chosen keeps the most numbers, and then the most paths in the whole course.
  - `outline` reads back the lessons that were placed, and no others.
  - Every lesson gets the same number with `--end-numbers` as without it.
- Which files are lessons and companions, and that a lesson and its companions end up side by side with one stem, or are set aside together. This is tried on generated names with stems that are alike, through runs of changes, and with the faults below.
- Which end numbers follow, and which are warned of. Generated names are compared with a plain model, through runs of changes with and without the option.
- The warning about a number that a lesson file gives up, on examples.
- That a generated chapter is refused just when a file that changes repeats its number.
- That the links which are warned of are just those that would stop leading to the same thing. Generated links are followed on a simulated disk, before and after the change.
- That a change is made whole or rolled back after a kill, a power cut or a failing disk, even if the rollback is cut short too, and on a disk that renames as NFS does. This is tried at every step of one tangled plan, and at random steps of generated ones.
- That a change is rolled back if the disk refuses a new name, or another file in the course can't be read.
- That an empty lesson is put back before the empty folders in `.makeroom/pending` are deleted. It wouldn't be if you deleted the journal by hand.
- That a rollback stops at a file of yours in `.makeroom/pending` with the lessons back in place, and finishes once it's moved out.
- That two runs take turns.

## What's checked at run time

- No folder or file is given to two lines, and no two things are given one path.
- Under the planned names, each lesson file that's kept is still a lesson, and each of its companions is still its own.
- No path in a plan or a journal starts with a dot, so none leads into `.makeroom`. The proof about deleting relies on this check.
