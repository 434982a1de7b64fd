#!/bin/sh
# Tests the output and exit codes of the built program, $PROGRAM. It runs in an empty folder.
set -eu

# Runs a command, saves what it prints in the files out and err, and checks its exit code.
expect_exit() {
  expected_code=$1
  shift
  code=0
  "$@" > out 2> err || code=$?
  if [ "$code" != "$expected_code" ]; then
    echo "$*: expected exit code $expected_code, but got $code: $(cat err)"
    exit 1
  fi
}

expect_text() {
  grep -qF -- "$2" "$1" || { echo "expected '$2' in $1, but got: $(cat "$1")"; exit 1; }
}

mkdir shots
echo 'P2 2 1 255 0 250' > target.pgm
echo 'P2 1 1 255 10' > shots/cave.pgm
echo 'P2 1 1 255 255' > shots/snow.pgm
expect_exit 0 "$PROGRAM" target.pgm shots -o wall.ppm -k key.csv --width 2 --height 1
printf 'P6\n2 1\n255\n\012\012\012\377\377\377' | cmp - wall.ppm
expect_text key.csv '1,0,1,1,snow.pgm'

# A key that's sent to standard output has nothing else in it.
expect_exit 0 "$PROGRAM" target.pgm shots -o wall.ppm -k /dev/stdout --width 2 --height 1
cmp key.csv out

# So has a mosaic.
mkdir day
echo 'P2 2 1 255 60 130' > day.pgm
echo 'P2 1 1 255 65' > day/dusk.pgm
echo 'P2 1 1 255 122' > day/noon.pgm
expect_exit 0 "$PROGRAM" day.pgm day -o /dev/stdout -k day.csv --width 2 --height 1
printf 'P6\n2 1\n255\nAAAzzz' | cmp - out

# The mosaic can be dropped, by someone who only wants the key.
expect_exit 0 "$PROGRAM" target.pgm shots -o /dev/null -k only.csv --width 2 --height 1
cmp key.csv only.csv

expect_exit 1 "$PROGRAM" target.pgm shots -o wall.ppm -k key.csv
expect_text err 'too few screenshots'

# An input stays safe when it's reached by a link.
ln -s shots/cave.pgm cave-link
ln -s target.pgm target-link
expect_exit 2 "$PROGRAM" target.pgm shots -o cave-link -k key.csv
expect_text err "screenshots' folder"
expect_exit 2 "$PROGRAM" target.pgm shots -o wall.ppm -k target-link
expect_text err 'overwrite the target'

# The folder stays as it is even if the link names a file that isn't there yet.
ln -s shots/wall.ppm new-link
expect_exit 2 "$PROGRAM" target.pgm shots -o new-link -k key.csv --width 2 --height 1
expect_text err "screenshots' folder"
mkdir links
ln -s ../new-link links/again
expect_exit 2 "$PROGRAM" target.pgm shots -o wall.ppm -k links/again --width 2 --height 1
expect_text err "screenshots' folder"
test ! -e shots/wall.ppm

# Such a link is followed if it leads anywhere else.
ln -s elsewhere.ppm links/wall
expect_exit 0 "$PROGRAM" target.pgm shots -o links/wall -k key.csv --width 2 --height 1
cmp wall.ppm links/elsewhere.ppm

# A screenshot stays safe if the link is turned to it during the run, while the target is awaited.
cp shots/cave.pgm cave.before
ln -s elsewhere.ppm turned
mkfifo target.pipe
timeout 60 sh -c '{ ln -sf shots/cave.pgm turned; cat target.pgm; } > target.pipe' &
expect_exit 2 "$PROGRAM" target.pipe shots -o turned -k key.csv --width 2 --height 1
expect_text err "screenshots' folder"
cmp shots/cave.pgm cave.before

# A screenshot that's only linked into the folder stays safe too.
cp shots/cave.pgm outside.pgm
ln -s ../outside.pgm shots/linked.pgm
expect_exit 2 "$PROGRAM" target.pgm shots -o outside.pgm -k key.csv --width 2 --height 1
echo "mosaic: linked.pgm: it's a link that leads out of the folder" | diff - err
cmp shots/cave.pgm outside.pgm

# Such a link stops the run even if it's excluded.
expect_exit 2 "$PROGRAM" target.pgm shots -o wall.ppm -k key.csv --width 2 --height 1 --exclude 'link*'
echo "mosaic: linked.pgm: it's a link that leads out of the folder" | diff - err
rm shots/linked.pgm

# Standard output is written in place, so it can't be a screenshot under another name.
ln shots/cave.pgm hard-link
expect_exit 2 sh -c '"$PROGRAM" target.pgm shots -o wall.ppm -k /dev/stdout --width 2 --height 1 >> hard-link'
expect_text err 'overwrite a screenshot'
cmp shots/cave.pgm outside.pgm

# Excluding it doesn't change that.
expect_exit 2 sh -c '"$PROGRAM" target.pgm shots -o /dev/stdout -k key.csv --width 1 --height 1 --exclude cave.pgm >> hard-link'
expect_text err 'overwrite a screenshot'
cmp shots/cave.pgm outside.pgm

# An output that's a hard link to a screenshot gets a file of its own.
expect_exit 0 "$PROGRAM" target.pgm shots -o hard-link -k key.csv --width 2 --height 1
cmp shots/cave.pgm outside.pgm

# The mosaic doesn't replace its key by way of a link that led nowhere at first.
ln -s new.ppm key-link
expect_exit 2 "$PROGRAM" target.pgm shots -o new.ppm -k key-link --width 2 --height 1
expect_text err 'the same file'
test ! -e new.ppm

expect_exit 0 "$PROGRAM" --help
expect_text out usage
expect_text out '--exclude PATTERN'
