# makeroom

Inserts, moves and removes the numbered folders of a course, at any level, and breaks as few of the students' bookmarks as it can. It runs on Linux.

Build it with `stet build`, and copy tmp/main onto your PATH as `makeroom`.

## An example

    $ mkdir -p course/01-Basics/{01-Hello,02-Loops,04-Functions} "course/02-Practice/01-10 Tips"
    $ touch course/01-Basics/01-Hello/01-01-slides.pdf course/01-Basics/02-Loops/01-02-slides.pdf
    $ makeroom outline course | tee outline.txt
    Basics
      Hello
      Loops
      Functions
    Practice
      10 Tips
    $ sed -i 's/  Loops/  Variables\n&/' outline.txt
    $ makeroom apply course outline.txt
    makeroom: the table of the latest change is in course/.makeroom/1/paths.csv
    change,old path,new path
    moved,01-Basics/02-Loops,01-Basics/03-Loops
    moved,01-Basics/02-Loops/01-02-slides.pdf,01-Basics/03-Loops/01-03-slides.pdf
    added,,01-Basics/02-Variables

| Command | What it does |
|-|-|
| `outline COURSE` | Prints the course's outline, for you to edit. |
| `plan COURSE OUTLINE` | Prints the students' table of old and new paths, as CSV, and changes nothing. |
| `apply COURSE OUTLINE` | Makes the change, and prints the same table. If the outline leaves lessons out, it needs `--remove`. |
| `recover COURSE` | Rolls back a change that a kill or a power cut interrupted. `apply` starts by doing this too. |

Folders are named like `01-Title`. For another style, give `--separator`, as in `-s _` or `-s '. '`. With `--keep-numbers`, the padding widens whenever that saves a number, though that renames everything in the folder. The exit code is 1 for a refusal or a failure, and 2 for a wrong command line.

Each change leaves its table, its outline and any lessons that it removed in `COURSE/.makeroom/N/`. Leave `.makeroom` out of what you publish.

## The outline

Write a title on each line, without its position, and indent it below its chapter. Move a line to move a lesson, add one to make an empty folder, and delete one to remove a lesson.

| Line | Meaning |
|-|-|
| `Loops` | The folder with this title in this chapter, or else the only one left elsewhere, or else a new one. If several could be meant, it's refused. |
| `12-Factor App` | The same. If a folder's whole name is this, the 12 is part of its title, and it gets a position in front. |
| `For Loops <- 01-Basics/03-Loops` | The folder that's at this path now, with this title. |
| `+ Quiz` | A new folder, even if another has this title. |
| `"#1 Tip"` | A JSON string, for a title that would otherwise be read as something else. |
| `# A comment` | Nothing. |

## What's proved

- In each folder, the names that are chosen sort as plain text in the order that they were asked for, whatever the titles are.
- No other rising numbers, at any one width of up to 18 digits, leave more of a folder's own entries with their names. With `--keep-numbers`, none leave more entries with their numbers.
- A name made from a position and a title splits back into the same two, whatever digits the title has.
- `outline` and `plan` only read files and take a lock.
- `apply` carries out no plan that removes a lesson unless it's given `--remove`.
- The program only renames and saves with calls that refuse to replace anything, and only deletes paths that start with `.makeroom/pending`.

## What's only tested

- Reading outlines, matching lines to folders, and giving the proved numbering the right entries.
- Telling a position from a title in a name that someone else made, and finding the files that repeat their parents' numbers. These are rules of thumb, which NOTES.md lists, so read the plan first.
- That the course ends up as planned, and that the table has every changed path. This is tested on generated courses.
- That a change is made whole or rolled back after a kill, a power cut or a failing disk, and that two runs take turns.

That no folder is given to two lines is checked at run time.
