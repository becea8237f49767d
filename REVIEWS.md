# Reviews

## 2027-01-08, at e33ab5c

Three bugs were found. None of them loses a file.

### What was tried
All of it was on the built program, with real folders.
- About 9,000 generated courses with names that can be confused, under five separators and each option, through about 29,000 changes. The table always matched what moved, `outline` read back what was placed, and applying twice changed nothing more.
- About 3,500 of those changes were first cut short at a rename, by a kill or a disk error, and so were some of their rollbacks. Each course came back whole.
- By hand: titles with typographic punctuation, other scripts, line breaks and bytes that aren't UTF-8; outlines with CR LF, a byte order mark or no-break spaces, and one piped in; links and a FIFO; a course reached through a link; a record cut short; four runs at once; 18-digit numbers; 200,000 files of materials; and the gaps that README.md and NOTES.md name.

Real power cuts, NFS and a user without root's rights weren't tried.

### Bugs, worst first

**1. A title's number is renumbered in a file's name if punctuation that isn't ASCII touches the title's words.**

    mkdir -p c/{1-A,2-B} 'c/3-Setup—Python 3'
    touch 'c/3-Setup—Python 3/python3.md'
    printf '%s\n' A B New 'Setup—Python 3' > o
    makeroom apply c o --end-numbers

- Right: `python3.md` keeps its name, with a warning, as it does under `Setup-Python 3` and `Setup (Python 3)`. SPEC.md says that a title's number is never mistaken for a position, and NOTES.md says "whatever the case and the punctuation".
- Seen: it becomes `python4.md`, with no warning. `plan` shows the same for the titles `“Python 3”`, `Python® 3`, `入门：Python 3` and `学习Python3`, and for `Python 3` with a no-break space.

It happens to leading numbers too, with no option:

    mkdir -p d/{08-A,09-B} 'd/10-10 Tips—Part One'
    touch 'd/10-10 Tips—Part One/10-tips.pdf'
    printf '%s\n' A B New '10 Tips—Part One' > o
    makeroom apply d o

- Right: `10-tips.pdf` keeps its name, as it does under `10 Tips-Part One` and `10 Tips!`, since it has the title's first two words.
- Seen: it becomes `11-tips.pdf`, with no warning. `plan` shows the same for `10 Tips…` and `“10 Tips”`.

**2. A lesson loses its number if its new title starts with the same digits, and its files are left with the old one.**

    mkdir -p c/{1-Intro,3-Graphics,9-End}
    touch c/3-Graphics/3-notes.pdf
    printf '%s\n' Intro '3D Graphics <- 3-Graphics' End > o
    makeroom plan c o

- Right: `3-3D Graphics/3-notes.pdf`, just as the title `Solid Graphics` gives `3-Solid Graphics/3-notes.pdf`. The order is the same, so no number has to change (rule 2). NOTES.md counts retitled lessons among those that keep their numbers, and doesn't take `3D` for a number.
- Seen: `5-3D Graphics/3-notes.pdf`, with no warning, even with `--keep-numbers`. A lesson inside it is left with `3-1-slides.pdf` too.
- It also happens to a lesson that the latest change settled, whose name no longer reads both ways. Between `05-Intro` and `20-End`, `10 Common Mistakes <- 10-Review` gives `12-10 Common Mistakes/10-notes.pdf`.
- Where the gap gives the lesson its number back, as between `2-Colors` and `4-End`, the harm comes later. At the lesson's next move, `3-notes.pdf` keeps its name, with a warning, and doesn't follow.

**3. A folder with 47,000 lessons ends in a panic.** Few courses would have one, but a numbered data set directly in a lesson's folder is enough, and then no plan can be made for that course.

    mkdir c
    seq -f 'c/%05g-f' 47000 | xargs mkdir
    makeroom outline c > o
    makeroom plan c o

- Right: an empty table, or a refusal that names a limit. README.md gives none, and 46,000 take under a second.
- Seen: `stopped: Overflow at src/keeping.stet:59`, and the exit code 101. So it is with `--files png`, for 50,000 files like `00001-f1.png` in one lesson.

### For the owner to decide
Each of these was seen. They follow the written rules or fall between them, but could hurt. Unless it says otherwise, there's no warning beyond the table.

1. **Should a version be taken for an end number?** With `--end-numbers`, `3-Setup/jquery-3.7.1.min.js` becomes `4-Setup/jquery-4.7.1.min.js`. That's the ticket's rule, but it breaks whatever loads the file.
2. **Should a number in the middle of a title protect a leading number?** `12-The 12-Factor App/12-factor-app.pdf` becomes `13-factor-app.pdf`. NOTES.md only protects a number that starts the title, while SPEC.md says "never".
3. **Should a file leave its series because it has its chapter's title?** Without `--files`, `01-Introduction` holds `01-Introduction.mp4`, `02-Setup.mp4` and `03-Quiz.mp4`. When it becomes 02, the first video becomes `02-Introduction.mp4`, beside `02-Setup.mp4`.
4. **Should folders count in a file's series?** Without `--files`, `02-Data/02-Quiz.pdf` lies between `01-Lists/` and `03-Maps/`. When Data becomes 03, it becomes `03-Quiz.pdf`, beside `03-Maps`.
5. **Should an outline that's been applied and then edited be refused if it still has a `+`?** Apply one with `+ Quiz`, put work in the new folder, add a line, and apply it with `--remove`. The work is set aside in `.makeroom`, and an empty Quiz takes its path. The program only says where it put what was removed.
6. **Should `recover` get past a new, empty lesson that has been deleted?** After a kill, the course may show the new `01-N` while old lessons are still hidden. If the teacher deletes it, `recover` and `apply` stop with `"c/01-N": no such file or folder`, and the lessons stay hidden. Making that folder again mends it, but nothing says so.
7. **Should the top folder notice a chapter's interrupted change?** Kill `apply c/02-Data o` partway. `recover c` then succeeds and does nothing, and `outline c` leaves out the lessons that wait in the chapter's own `.makeroom`.
8. **Should `recover` delete a file that someone put directly in `.makeroom/pending`?** It does, without a word. That's where a teacher might put a lesson file while rescuing it by hand.
9. **Should a lesson that's a link to a folder be mentioned?** `outline` has no line or comment for the link `02-B`, and a new lesson beside it gets 02 as well.
10. **Should an absolute link into the course be checked?** One to `02-B/x` breaks when B is renumbered.
11. **Is a row of three enough?** `outline` gives `Tips` for `10-Tips` after `8-A` and `9-B`, with no comment, as README.md says it will.

## 2027-01-08, a second look, at e9b969c

Four more bugs were found. None of them deletes a file, but the first sets the wrong lesson aside. The code hasn't changed since the review above, so its three still stand.

### What was tried
All of it was on the built program, with real folders.
- 4,000 generated courses with known answers, through about 16,000 changes that add, move, retitle and remove lessons at any depth. Each chapter kept as many names or numbers as a separate search could, and handouts and companions got the right names. About 110,000 links were followed by Linux before and after, and the warnings were as NOTES.md says.
- One tangled change, with a hard link and a symbolic link, cut short in about 1,100 ways: a disk error at each open, read, write, sync and rename, and a kill at each call that writes. The syncs and renames were tried again with renames that can't refuse to replace, as on NFS. After `recover`, the course was always wholly old or wholly new.
- By hand: folders that can't be read or written, by a run without root's right to ignore permissions; dates and versions in names; plain folders and folders in doubt that become lessons while something else moves; a run from inside a lesson; paths over 4,096 bytes; a deleted record; and a full standard output.
- Sizes: 20,000 new lessons, 20,000 reversed with `--keep-numbers`, 10,000 files renamed and 200,000 warnings. None took over 8 seconds.

Real power cuts and a real NFS disk weren't tried.

### Bugs, worst first

**1. The wrong one of two lessons with one title is removed, if the one that's kept is inside a folder that both moves and becomes a lesson.**

    mkdir -p c/{01-Intro,02-Old/01-Quiz,2024-Recap/01-Quiz}
    touch c/02-Old/01-Quiz/old.txt c/2024-Recap/01-Quiz/keep.txt
    printf '%s\n' Intro '  2024-Recap' '    Quiz' Old > o
    makeroom apply c o --remove

- Right: Recap keeps its own Quiz, and Old's is removed. README.md says that a line is first of all "the lesson with this title in this chapter", and that it's refused if several could be meant. The right one is kept if the line is `2024-Recap <- 2024-Recap`, or if Recap stays at the top.
- Seen: Recap's own Quiz, with `keep.txt`, is set aside in `.makeroom`. Old's Quiz, which the teacher deleted from the outline, takes its place in the course. Only the table shows it, and the exit code is 0.
- It happens to a plain folder whose chapter moves, too. With `01-Data/Extras/01-Quiz` and `02-Old/01-Quiz`, an outline of just `Part`, `Data`, `Extras` and `Quiz`, each inside the last, removes the Quiz of Extras.

**2. A title's number is renumbered in a file's name if only one of them has punctuation inside a word.** Unlike bug 1 of the review above, this needs only ASCII.

    mkdir -p c/{4-A,5-B} 'c/6-Wi-Fi 6'
    touch 'c/6-Wi-Fi 6/wifi6.pdf'
    printf '%s\n' A B New 'Wi-Fi 6' > o
    makeroom apply c o --end-numbers

- Right: `wifi6.pdf` keeps its name, with a warning, as it does under `WiFi 6`. That's rule 3, and NOTES.md says "whatever the case and the punctuation".
- Seen: it becomes `wifi7.pdf`, with no warning. `plan` shows the same for `wi-fi-6.pdf` under `WiFi 6`, `nodejs6.md` under `Node.js 6`, and `aspnet6.md` under `ASP.NET 6`.
- It happens to leading numbers too, with no option. When `10-10 E-Mail Tips` becomes 11, `10-email-tips.pdf` becomes `11-email-tips.pdf`, while `10-e-mail-tips.pdf` keeps its name. So it is for `6-dos-and-donts.pdf` in `6-6 Do's and Don'ts`.

**3. A date in a file's name is changed if a bracket, a comma or a letter touches its year.**

    mkdir -p c/{01-A,02-B,03-Loops}
    touch c/03-Loops/03-15-2024.pdf 'c/03-Loops/03-15-2024(1).pdf'
    printf '%s\n' A B New Loops > o
    makeroom apply c o

- Right: both keep their names, with warnings. NOTES.md says so of numbers that "may be a date", and `(1)` is just what a browser adds to a second download.
- Seen: the first does, but the second becomes `04-15-2024(1).pdf`, a month later, with no warning. `plan` shows the same for `03-15-2024, notes.txt` and `03-15-2024T10-30.mp4`, and for `recordings/02-03-2024(1).mp4` in lesson 03 of chapter 02.

**4. A file stops following its parents' numbers, with no warning, when the outline makes a lesson of its folder.**

    mkdir -p c/02-Data/{01-X,02-Y,03-Maps/Extras}
    touch c/02-Data/03-Maps/Extras/02-03-notes.pdf
    printf '%s\n' Data '  X' '  Y' '  New' '  Maps' '    Extras' > o
    makeroom apply c o

- Right: the file starts with the numbers of its nearest two lessons, Data and Maps, so it's renumbered with them, or at least warned of. Without the outline's last line, it becomes `02-04-notes.pdf`.
- Seen: it ends up as `02-Data/04-Maps/01-Extras/02-03-notes.pdf`, with no warning, though 02-03 is now the new lesson.
- The warning is lost for a folder in doubt, too. If Data becomes 03 in the change that has `Lists <- 02-Data/02-01-Lists`, beside `02-02-Maps`, the result is `03-Data/01-Lists/02-01-slides.pdf`, and nothing is said. Without that line, or if it's applied first, the file is warned of.

### For the owner to decide
Each of these was seen. They follow the written rules or fall between them, but could hurt. Unless it says otherwise, there's no warning beyond the table. The numbers go on from the list above.

12. **Should other ways of writing a date be protected?** When `03-Loops` becomes 04, `03-15-24.pdf`, `03-2024.csv`, `03-Mar-2024.pdf` and `03 March 2024.pdf` all get 04.
13. **Should a lesson whose name is a date be in doubt?** `outline` gives `14-2025` for the folder `02-Live/01-14-2025`. Moving that line below those of `11-15-2024` and `12-10-2024` makes it `13-14-2025`. Videos named by date go the same way with `--files`.
14. **Should two matching numbers be enough, deep in a lesson's materials or in a series?** When `1-A/2-Y` becomes `1-A/5-Y`, `node_modules/x/1.2.0.md` becomes `1.5.0.md`, and `tests/1-2.txt` becomes `1-5.txt`, between `1-1.txt` and `1-3.txt`.
15. **Should a chapter's title turn an amount into a position?** In `1-Python/3-Y`, `3 Python Tricks.pdf` becomes `4 Python Tricks.pdf`, while `3 Java Tricks.pdf` keeps its name, with a warning.
16. **Should a second number count if a letter or a bracket touches it?** When `01-A/01-X` becomes `01-A/03-X`, `01-01.pdf` becomes `01-03.pdf`, but `01-01a-s.pdf` and `01-01(1).pdf` become `03-01a-s.pdf` and `03-01(1).pdf`, as if they were in chapter 03.
17. **Should a failure say that the change was made?** If the disk fails at the very last sync, `apply` prints an error about `.makeroom/pending`, no table, and exits with 1, just as after a rollback. But the course has changed. The table is in `.makeroom`, and applying again says where.
18. **Should a new lesson get its chapter's group?** In a chapter that's shared through the setgid bit, a folder made by hand gets the group and the bit, and a new lesson gets neither.
19. **Should a read-only lesson stop a change?** Without root's rights, renumbering a lesson with the mode 555 fails with "access is denied", and is rolled back.
20. **Should `lost+found` be skipped at any level?** NOTES.md seems to say so, but it's only skipped at the top. One that can't be read in `c/disk`, as where a disk is mounted, stops `outline`.
21. **Should a folder with another separator be mentioned?** `outline` has no line or comment for `02_Setup` between `01-Intro` and `03-End`, and a new lesson there gets 02 as well.
22. **Should an accent match however it's stored?** The line `Étude` doesn't match a plain folder whose É is stored as two characters, as a Mac may do. It makes an empty lesson beside it.
