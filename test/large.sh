#!/bin/sh
# Reverses a chapter of 1,000 lessons on a real disk, and sends signals to runs partway.
set -eu
export LC_ALL=C

mkdir -p course/01-Drills
cd course/01-Drills
seq 1 1000 | awk '{ printf "%04d-Drill%d\n", $1, $1 }' > ../../names
mkdir $(cat ../../names)
for name in *; do echo "${name#*-}" > "$name/01-${name%-*}-sheet"; done
cd ../..
{ echo Drills; seq 1000 -1 1 | sed 's/^/  Drill/'; } > outline
"$PROGRAM" plan course outline > planned

"$PROGRAM" apply course outline > /dev/null 2>&1 &
run=$!
while [ -d course/01-Drills/0900-Drill900 ] && kill -0 "$run" 2> /dev/null; do :; done
kill -KILL "$run" 2> /dev/null || true
wait "$run" 2> /dev/null || true

"$PROGRAM" apply course outline > /dev/null
diff planned course/.makeroom/1/paths.csv
{
  echo Drills
  cd course/01-Drills
  for name in *; do
    read -r title < "$name/01-${name%-*}-sheet"
    echo "  $title"
  done
} | diff outline -

# Unlike SIGKILL, SIGTERM lets a change finish.
{ echo Drills; seq 1 1000 | sed 's/^/  Drill/'; } > outline
"$PROGRAM" apply course outline > /dev/null 2>&1 &
run=$!
while [ ! -d course/.makeroom/pending ] && kill -0 "$run" 2> /dev/null; do :; done
kill -TERM "$run" 2> /dev/null || true
wait "$run" 2> /dev/null || true
"$PROGRAM" outline course > printed
{ echo '# The course after change 2.'; cat outline; } | diff - printed
