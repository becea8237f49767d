#!/bin/sh
# Reverses a chapter of 1,000 videos with subtitles on a real disk, and kills a run partway.
set -eu
export LC_ALL=C

# Prints the chapter's outline from what its videos hold, and checks the subtitles beside each.
read_back() {
  echo Talks
  for video in course/01-Talks/*.mp4; do
    read -r title < "$video"
    read -r subtitled < "${video%.mp4}.en.srt"
    test "$title" = "$subtitled"
    echo "  $title.mp4"
  done
}

mkdir -p course/01-Talks
seq -w 1 1000 | while read -r number; do
  for ending in mp4 en.srt; do echo "Talk$number" > "course/01-Talks/$number-Talk$number.$ending"; done
done
read_back > before
{ echo Talks; seq -w 1000 -1 1 | sed 's/.*/  Talk&.mp4/'; } > outline

# A companion may be a link, even one that leads nowhere.
ln -s missing course/01-Talks/0950-Talk0950.link

"$PROGRAM" apply course outline --files mp4 > /dev/null 2>&1 &
run=$!
while [ -f course/01-Talks/0900-Talk0900.mp4 ] && kill -0 "$run" 2> /dev/null; do :; done
kill -KILL "$run" 2> /dev/null || true
wait "$run" 2> /dev/null || true

"$PROGRAM" recover course
read_back > recovered
if [ -d course/.makeroom/1 ]; then diff outline recovered; else diff before recovered; fi

"$PROGRAM" apply course outline --files mp4 > /dev/null
read_back > after
diff outline after
"$PROGRAM" outline course --files mp4 | sed 1d | diff outline -
video=$(echo course/01-Talks/*-Talk0950.mp4)
test -L "${video%.mp4}.link"
