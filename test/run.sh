#!/bin/sh
# Tests the output and exit codes of the built program, $PROGRAM. It runs in an empty folder.
set -eu

# Runs a command, saves what it prints in the files out and err, and checks its exit code.
expect_exit() {
  expected_code=$1
  shift
  code=0
  "$@" > out 2> err || code=$?
  if [ "$code" != "$expected_code" ]; then
    echo "$*: expected exit code $expected_code, but got $code: $(cat err)"
    exit 1
  fi
}

expect_text() {
  grep -qF -- "$2" "$1" || { echo "expected '$2' in $1, but got: $(cat "$1")"; exit 1; }
}

mkdir -p course/01-Basics/01-Hello course/01-Basics/02-Loops course/02-Data
expect_exit 0 "$PROGRAM" outline course
printf 'Basics\n  Hello\n  Loops\nData\n' | diff - out

# A file keeps its identity, a name needn't be UTF-8, and a link isn't followed.
latin1=$(printf 'caf\351')
mkdir outside "course/02-Data/01-$latin1"
touch outside/02-private course/01-Basics/02-Loops/01-02-slides.pdf
ln -s "$PWD/outside" course/01-Basics/02-Loops/02-link
mkfifo course/01-Basics/02-Loops/pipe
inode=$(stat -c %i course/01-Basics/02-Loops/01-02-slides.pdf)
"$PROGRAM" outline course | sed 's/^  Loops/  Names\n  Types\n&/' > outline
expect_exit 0 "$PROGRAM" plan course outline
mv out planned
test ! -e course/.makeroom
expect_exit 0 "$PROGRAM" apply course outline
diff planned out
test "$(stat -c %i course/01-Basics/04-Loops/01-04-slides.pdf)" = "$inode"
test -L course/01-Basics/04-Loops/04-link
test -f outside/02-private
test -d "course/02-Data/01-$latin1"

# The outline may come through a pipe.
"$PROGRAM" outline course | grep -v Names | "$PROGRAM" apply course /dev/stdin --remove > out
expect_text out removed,01-Basics/02-Names,

# A chapter is known by its own name, however it's given.
ln -s course/01-Basics current
printf 'Hello\nTypes\nLists\nArrays\nLoops\n' > chapter
(cd course/01-Basics && "$PROGRAM" apply . ../../chapter) > out 2> err && exit 1
expect_text err 04-Loops/01-04-slides.pdf
expect_exit 1 "$PROGRAM" apply current chapter
expect_text err "top folder"
test ! -e course/01-Basics/.makeroom

# Links keep their text. One may leave the course and come back, or lead to a name that isn't UTF-8.
mkdir -p linked/01-A linked/02-B linked/03-C
touch linked/03-C/data.csv "linked/03-C/$latin1"
ln -s ../03-C/data.csv linked/01-A/data
ln -s "../../linked/03-C/$latin1" linked/02-B/back
ln -s "$PWD/linked/03-C/data.csv" linked/02-B/absolute
ln -s ../03-C/data.csv linked/02-B/.hidden
ln -s data.csv linked/03-C/latest
ln -s ../../outside linked/03-C/outside
printf 'C\nA\nB\n' > outline
expect_exit 0 "$PROGRAM" apply linked outline
test "$(grep 'is a link' err | cut -d '"' -f 2 | tr '\n' ' ')" = '01-A/data 02-B/back '
test "$(readlink linked/01-A/data) $(readlink linked/00-C/latest)" = '../03-C/data.csv data.csv'

expect_exit 1 "$PROGRAM" apply missing outline
expect_text err 'no such file or folder'
expect_exit 2 "$PROGRAM" apply course
expect_exit 0 "$PROGRAM" --help
expect_text out usage
