# makeroom

makeroom is for teachers who hand out a course as numbered folders, such as `01-Basics/02-Loops`. Every folder that's renamed breaks a student's bookmark. So when you insert, move or remove lessons, makeroom uses the spare numbers and renames as few lessons as it can. It also renumbers the files that repeat those lessons' numbers, and prints a table of old and new paths for your students. It runs on Linux.

## Changing a course

Build the program with `stet build`, and copy tmp/main onto your PATH as `makeroom`. Then print your course's outline, edit it, and apply it. This example, for bash, adds the lesson Variables before Loops.

    $ mkdir -p course/01-Basics/{01-Hello,02-Loops,04-Functions} "course/02-Practice/01-10 Tips"
    $ touch course/01-Basics/01-Hello/01-01-slides.pdf course/01-Basics/02-Loops/01-02-slides.pdf
    $ makeroom outline course | tee outline.txt
    Basics
      Hello
      Loops
      Functions
    Practice
      10 Tips
    $ sed -i 's/  Loops/  Variables\n&/' outline.txt
    $ makeroom apply course outline.txt
    makeroom: the table of the latest change is in course/.makeroom/1/paths.csv
    change,old path,new path
    moved,01-Basics/02-Loops,01-Basics/03-Loops
    moved,01-Basics/02-Loops/01-02-slides.pdf,01-Basics/03-Loops/01-03-slides.pdf
    added,,01-Basics/02-Variables

| Command | What it does |
|-|-|
| `outline COURSE` | Prints the course's outline, for you to edit. |
| `plan COURSE OUTLINE` | Prints the students' table of old and new paths, as CSV, and changes nothing. |
| `apply COURSE OUTLINE` | Makes the change, and prints the same table. If the outline leaves lessons out, it needs `--remove`. |
| `recover COURSE` | Rolls back a change that a kill or a power cut interrupted. `apply` starts by doing this too. |

Print a new outline for each change, and read the plan before you apply it, since [names can mislead the program](#limits). COURSE is always the course's top folder, even to change one chapter. The exit code is 1 for a refusal or a failure, and 2 for a wrong command line.

## What's proved

The compiler proves these things about the names that are chosen:
- Each line of the outline gets a path inside its chapter's, made of a number and that line's title. A chapter's lessons sort as plain text in the outline's order.
- As many lessons as possible keep their names in each chapter, or with `--keep-numbers`, their numbers. No other numbering in that order, at any one width of up to 18 digits, would keep more. A lesson whose number is taken for part of its title has none to keep.
- A name made from a number and a title splits back into the same two, whatever digits the title has.
- When the number at the end of a file's name follows its lesson's, nothing else in the name changes. A version, as in `python3.11.md`, never follows. The case where a character that isn't ASCII comes straight after the version is only tested.

It also proves these things about what the program asks Linux to do:
- `outline` and `plan` only read files and take a lock.
- `apply` carries out no plan that removes a lesson unless it's given `--remove`.
- No rename or save replaces anything.
- None of your files is deleted. The program only deletes in its work folder, `.makeroom/pending`. There it deletes empty folders, files with [its own names](#after-an-interruption), and the second name of a file that it has seen in the course.
- It asks for each rename, save and deletion to be on the disk before it goes on. It's only tested that it also does so for the last step of a run that was killed.

The proofs don't cover another program that changes the course at the same moment, or what a disk loses in a power cut. Nor do they say that a plan is always made.

A few rules are checked on every run instead. No folder or file goes to two lines, no two things get one path, and a lesson file stays a lesson and keeps the files that go with it. No planned path leads into `.makeroom`, which the proof about deleting relies on.

## What's only tested

The rest is tested, mostly on generated courses as well as examples. The tests check that:
- Outlines are read rightly, each line is matched to the right lesson, and applying an outline twice changes nothing more.
- The numbers that set the order are told from those in titles, by the rules of thumb in [NOTES.md](NOTES.md).
- The course ends up as planned, the table has every changed path, and `outline` reads back the lessons that were placed.
- Of the numberings that keep the most names, the chosen one keeps the most numbers, and then the most paths.
- The right files are renumbered, and a video is never parted from its subtitles.
- Warnings and refusals come just when they should, and two runs take turns.
- A change is made whole or rolled back after a kill, a power cut or a disk error, even if the rollback is cut short too.

## The outline

A lesson's name has a *position*, which is the number that sets its order, and then a title. Write just the title on each line, and indent it below its chapter. Move a line to move a lesson, add one to make an empty folder, and delete one to remove a lesson.

| Line | Meaning |
|-|-|
| `Loops` | The lesson with this title in this chapter, or else the only one left elsewhere, or else an unnumbered folder in this chapter with this name, or else a new one. If several could be meant, it's refused, so use `<-` or `+`. |
| `12-Factor App` | The same. If no lesson has this title, but a folder's whole name is this, the 12 is part of its title, and it gets a position in front. |
| `For Loops <- 01-Basics/03-Loops` | The folder that's at this path now, with this title. |
| `+ Quiz` | A new folder, even if another has this title. |
| `"#1 Tip"` | A JSON string, for a title that would otherwise be read as something else. |
| `# A comment` | Nothing. |

A folder is *in doubt* if its number may be part of its title, as with `2024-Recap` beside `01-Intro`. `outline` gives it a comment instead of a line, and it keeps its name until you write a line with its whole name or its path.

Each change records what it took for lessons and positions. Those names are then *settled*, so the next run doesn't guess at them again. The record is in `COURSE/.makeroom/N/`, with the change's table, its outline and any lessons that it removed. Keep `.makeroom` with your own copy, and leave it out of what you publish.

## Options

`--separator` is for folders that aren't named like `01-Title`, as in `-s _` or `-s '. '`.

`--keep-numbers` widens the padding whenever that saves a number, though that renames everything in the folder.

`--files` makes lessons of the numbered files with the extensions that you list. Give the same list to `outline`, `plan` and `apply`. A file that shares a lesson's name, as subtitles do, is its *companion*. It has no line, and is moved, renamed and removed with that lesson.

    $ mkdir -p videos/01-Basics/03-Lab
    $ touch videos/01-Basics/{01-Welcome.mp4,02-Install.mp4,02-Install.en.srt,03-Lab.zip}
    $ makeroom outline videos --files mp4,pdf | tee outline.txt
    Basics
      Welcome.mp4
      Install.mp4
      Lab
    $ touch videos/01-Basics/{Vars.mp4,Vars.srt}
    $ sed -i 's/  Lab/  Vars.mp4\n&/' outline.txt
    $ makeroom plan videos outline.txt --files mp4,pdf
    change,old path,new path
    moved,01-Basics/03-Lab,01-Basics/04-Lab
    moved,01-Basics/03-Lab.zip,01-Basics/04-Lab.zip
    moved,01-Basics/Vars.mp4,01-Basics/03-Vars.mp4
    moved,01-Basics/Vars.srt,01-Basics/03-Vars.srt

`--end-numbers` renumbers a handout that ends in its lesson's number, written just as the lesson's is. Give it to `plan` and `apply`.

    $ mkdir -p notes/{01-Hello,02-Types,03-Loops,05-Maps}
    $ touch notes/02-Types/a.txt notes/03-Loops/{lesson03.md,quiz-3.pdf,slides-03.en.pdf}
    $ printf '%s\n' Hello Types Input Loops Maps > outline.txt
    $ makeroom plan notes outline.txt --end-numbers
    change,old path,new path
    moved,03-Loops,04-Loops
    moved,03-Loops/lesson03.md,04-Loops/lesson04.md
    moved,03-Loops/quiz-3.pdf,04-Loops/quiz-3.pdf
    moved,03-Loops/slides-03.en.pdf,04-Loops/slides-04.en.pdf
    added,,03-Input

[NOTES.md](NOTES.md) has the exact rules for lesson files and end numbers.

## After an interruption

Run `recover`. While a change is under way, what it moves waits below `.makeroom/pending`. These names there are the program's own, so don't give one to anything of yours:
- the files `paths.csv`, `settled.json`, `outline.txt`, `gathering.json` and `placing.json`
- what an interrupted save of one leaves, such as `.paths.csv.b85b6ea799ab2fed.saving~`
- the folders `moving` and `removed`, and the numbers directly inside them.

## Limits

- **Size.** One folder with about 47,000 lessons crashes the program, before anything moves.
- **Reused outlines.** An outline that was applied and then edited makes its `+` folders afresh, so with `--remove`, work in the old ones is set aside. Print a new outline for each change.
- **Unlisted folders.** A link to a folder, or a folder with another separator, gets no line or comment, and a new lesson may take its number.
- **Links.** Symbolic links and files' contents are never rewritten. You're warned of each relative link that would break or lead elsewhere, judged by its text without following other links. Absolute targets, hidden links and links written inside files aren't checked.
- **Recovering.** `recover` expects each lesson to be where the change left it. If you've deleted a new, empty lesson since, it stops with "no such file or folder", and other lessons stay hidden. Make that folder again, and then run `recover`.
- **One chapter.** A chapter that's given as COURSE is only refused if a file that would change repeats its number, as `01-Hello/02-01-slides.pdf` does in `02-Data`. Otherwise it's changed as if it were a course, with a `.makeroom` of its own. A real top folder such as `101-Python` can be refused in the same way, until you take the number off its name.

Names can't always tell the program what's a lesson:
- `10-Tips` after `8-A` and `9-B` is taken for lesson 10. If 10 is part of its title, write `10-Tips` in the outline.
- A real lesson with an odd width, as `9-A` has beside `10-B` and `20-C`, is in doubt until you write `A <- 9-A`. With `--files`, a video with an odd width can put a folder in doubt too.
- A real lesson such as `01-Intro/01-10 Tips.mp4` seems to repeat its chapter's number, and is in doubt until you give its path. But a lone folder `02-Data/02-01-Lists` is taken for the lesson `01-Lists`.
- A lesson that's named by date, such as `01-14-2025`, has its first number taken for a position.

These files are renumbered by mistake, with no warning:
- Most dates that start with the lesson's number are changed. In `03-Loops`, `03-15-2024.pdf` keeps its name, but not if a bracket, a comma or a letter touches the year. Nor do `03-15-24.pdf`, `03-2024.csv`, `03-Mar-2024.pdf` or `03 March 2024.pdf`.
- With `--end-numbers`, a lone `python3.md` in a hand-made `3-Setup` is renamed. So is one that came to match under an older version of makeroom.
- A title's word is only recognized where a break shows. In `3-Setup—Python 3`, `LearnPython3.md` keeps its name, but `--end-numbers` renames `learnpython3.md`.

These files keep an old number, with no warning, so rename them by hand:
- `3-Day 3 - Loops/3-loops.pdf` keeps its 3, which is taken for the title's.
- A file stops following the lessons above it once its own folder becomes a lesson. If `Extras` gets a line as `03-Maps` becomes 04, `02-Data/03-Maps/Extras/02-03-notes.pdf` keeps its `02-03`.
- A handout that an earlier change left with an old end number isn't mended.
