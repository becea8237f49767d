# Notes

## Open questions
- **Keep the paths or the numbers, when both can't be kept?** To add a lesson after `10 20 99`, either 99 changes, which breaks one path, or the padding widens to `010 020 099 100`, which changes no number's value and breaks every path. The spec asks for both. Bookmarks are its reason, so a number counts as changed when it's written differently, and 99 moves. `--keep-numbers` gives the other reading.
- **Is 0 a spare number?** It's taken to be one, but only where using it saves a rename.

## Rules that must always hold
1. Sorting the lessons' names as plain text gives exactly my outline's order.
2. Within each folder, as few entries as possible change their numbers.
3. A number that is part of a title is never mistaken for a position.
4. None of my files is ever deleted or overwritten, even if the power fails halfway.
5. Every path that changes is in the students' table, and leads to the same file as before.
6. Looking at a plan changes nothing.
