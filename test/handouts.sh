#!/bin/sh
# Reverses 1,000 lessons whose handouts end in their numbers on a real disk, and kills a run partway.
set -eu
export LC_ALL=C

# Prints the course's outline from what its handouts hold, so each has to have its lesson's number.
read_back() {
  for lesson in course/*; do
    name=${lesson#course/}
    read -r title < "$lesson/slides-${name%-*}.en.pdf"
    echo "$title"
  done
}

mkdir course
mkdir $(seq -w 1 1000 | sed 's|.*|course/&-Drill&|')
for number in $(seq -w 1 1000); do
  echo "Drill$number" > "course/$number-Drill$number/slides-$number.en.pdf"
done
read_back > before
sort -r before > outline

# One lesson can keep its number, and it's the one with the most paths.
for name in a b c; do touch "course/0500-Drill0500/$name"; done

# A name needn't be UTF-8, and a link to a handout is warned of.
latin1=$(printf 'caf\351')
touch "course/0950-Drill0950/${latin1}0950"
ln -s slides-0950.en.pdf course/0950-Drill0950/latest
"$PROGRAM" plan course outline --end-numbers > planned 2> warned
grep -q '0950-Drill0950/latest" is a link' warned

"$PROGRAM" apply course outline --end-numbers > /dev/null 2>&1 &
run=$!
while [ -d course/0900-Drill0900 ] && kill -0 "$run" 2> /dev/null; do :; done
kill -KILL "$run" 2> /dev/null || true
wait "$run" 2> /dev/null || true

"$PROGRAM" recover course
read_back > recovered
if [ -d course/.makeroom/1 ]; then diff outline recovered; else diff before recovered; fi

"$PROGRAM" apply course outline --end-numbers > /dev/null
diff planned course/.makeroom/1/paths.csv
read_back > after
diff outline after
name=$(cd course && echo *-Drill0950)
test -f "course/$name/$latin1${name%-*}"
