# Reviews

## 2027-01-08, at e33ab5c

Three bugs were found. None of them loses a file.

### What was tried
All of it was on the built program, with real folders.
- About 9,000 generated courses with names that can be confused, under five separators and each option, through about 29,000 changes. The table always matched what moved, `outline` read back what was placed, and applying twice changed nothing more.
- About 3,500 of those changes were first cut short at a rename, by a kill or a disk error, and so were some of their rollbacks. Each course came back whole.
- By hand: titles with typographic punctuation, other scripts, line breaks and bytes that aren't UTF-8; outlines with CR LF, a byte order mark or no-break spaces, and one piped in; links and a FIFO; a course reached through a link; a record cut short; four runs at once; 18-digit numbers; 200,000 files of materials; and the gaps that README.md and NOTES.md name.

Real power cuts, NFS and a user without root's rights weren't tried.

### Bugs, worst first

**1. A title's number is renumbered in a file's name if punctuation that isn't ASCII touches the title's words.**

    mkdir -p c/{1-A,2-B} 'c/3-Setup—Python 3'
    touch 'c/3-Setup—Python 3/python3.md'
    printf '%s\n' A B New 'Setup—Python 3' > o
    makeroom apply c o --end-numbers

- Right: `python3.md` keeps its name, with a warning, as it does under `Setup-Python 3` and `Setup (Python 3)`. SPEC.md says that a title's number is never mistaken for a position, and NOTES.md says "whatever the case and the punctuation".
- Seen: it becomes `python4.md`, with no warning. `plan` shows the same for the titles `“Python 3”`, `Python® 3`, `入门：Python 3` and `学习Python3`, and for `Python 3` with a no-break space.

It happens to leading numbers too, with no option:

    mkdir -p d/{08-A,09-B} 'd/10-10 Tips—Part One'
    touch 'd/10-10 Tips—Part One/10-tips.pdf'
    printf '%s\n' A B New '10 Tips—Part One' > o
    makeroom apply d o

- Right: `10-tips.pdf` keeps its name, as it does under `10 Tips-Part One` and `10 Tips!`, since it has the title's first two words.
- Seen: it becomes `11-tips.pdf`, with no warning. `plan` shows the same for `10 Tips…` and `“10 Tips”`.

**2. A lesson loses its number if its new title starts with the same digits, and its files are left with the old one.**

    mkdir -p c/{1-Intro,3-Graphics,9-End}
    touch c/3-Graphics/3-notes.pdf
    printf '%s\n' Intro '3D Graphics <- 3-Graphics' End > o
    makeroom plan c o

- Right: `3-3D Graphics/3-notes.pdf`, just as the title `Solid Graphics` gives `3-Solid Graphics/3-notes.pdf`. The order is the same, so no number has to change (rule 2). NOTES.md counts retitled lessons among those that keep their numbers, and doesn't take `3D` for a number.
- Seen: `5-3D Graphics/3-notes.pdf`, with no warning, even with `--keep-numbers`. A lesson inside it is left with `3-1-slides.pdf` too.
- It also happens to a lesson that the latest change settled, whose name no longer reads both ways. Between `05-Intro` and `20-End`, `10 Common Mistakes <- 10-Review` gives `12-10 Common Mistakes/10-notes.pdf`.
- Where the gap gives the lesson its number back, as between `2-Colors` and `4-End`, the harm comes later. At the lesson's next move, `3-notes.pdf` keeps its name, with a warning, and doesn't follow.

**3. A folder with 47,000 lessons ends in a panic.** Few courses would have one, but a numbered data set directly in a lesson's folder is enough, and then no plan can be made for that course.

    mkdir c
    seq -f 'c/%05g-f' 47000 | xargs mkdir
    makeroom outline c > o
    makeroom plan c o

- Right: an empty table, or a refusal that names a limit. README.md gives none, and 46,000 take under a second.
- Seen: `stopped: Overflow at src/keeping.stet:59`, and the exit code 101. So it is with `--files png`, for 50,000 files like `00001-f1.png` in one lesson.

### For the owner to decide
Each of these was seen. They follow the written rules or fall between them, but could hurt. Unless it says otherwise, there's no warning beyond the table.

1. **Should a version be taken for an end number?** With `--end-numbers`, `3-Setup/jquery-3.7.1.min.js` becomes `4-Setup/jquery-4.7.1.min.js`. That's the ticket's rule, but it breaks whatever loads the file.
2. **Should a number in the middle of a title protect a leading number?** `12-The 12-Factor App/12-factor-app.pdf` becomes `13-factor-app.pdf`. NOTES.md only protects a number that starts the title, while SPEC.md says "never".
3. **Should a file leave its series because it has its chapter's title?** Without `--files`, `01-Introduction` holds `01-Introduction.mp4`, `02-Setup.mp4` and `03-Quiz.mp4`. When it becomes 02, the first video becomes `02-Introduction.mp4`, beside `02-Setup.mp4`.
4. **Should folders count in a file's series?** Without `--files`, `02-Data/02-Quiz.pdf` lies between `01-Lists/` and `03-Maps/`. When Data becomes 03, it becomes `03-Quiz.pdf`, beside `03-Maps`.
5. **Should an outline that's been applied and then edited be refused if it still has a `+`?** Apply one with `+ Quiz`, put work in the new folder, add a line, and apply it with `--remove`. The work is set aside in `.makeroom`, and an empty Quiz takes its path. The program only says where it put what was removed.
6. **Should `recover` get past a new, empty lesson that has been deleted?** After a kill, the course may show the new `01-N` while old lessons are still hidden. If the teacher deletes it, `recover` and `apply` stop with `"c/01-N": no such file or folder`, and the lessons stay hidden. Making that folder again mends it, but nothing says so.
7. **Should the top folder notice a chapter's interrupted change?** Kill `apply c/02-Data o` partway. `recover c` then succeeds and does nothing, and `outline c` leaves out the lessons that wait in the chapter's own `.makeroom`.
8. **Should `recover` delete a file that someone put directly in `.makeroom/pending`?** It does, without a word. That's where a teacher might put a lesson file while rescuing it by hand.
9. **Should a lesson that's a link to a folder be mentioned?** `outline` has no line or comment for the link `02-B`, and a new lesson beside it gets 02 as well.
10. **Should an absolute link into the course be checked?** One to `02-B/x` breaks when B is renumbered.
11. **Is a row of three enough?** `outline` gives `Tips` for `10-Tips` after `8-A` and `9-B`, with no comment, as README.md says it will.
