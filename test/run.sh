#!/bin/sh
# Tests the output and exit codes of the built program, $PROGRAM. It runs in an empty folder.
set -eu

# Runs a command, saves what it prints in the files out and err, and checks its exit code.
expect_exit() {
  expected_code=$1
  shift
  code=0
  "$@" > out 2> err || code=$?
  if [ "$code" != "$expected_code" ]; then
    echo "$*: expected exit code $expected_code, but got $code: $(cat err)"
    exit 1
  fi
}

expect_text() {
  grep -qF -- "$2" "$1" || { echo "expected '$2' in $1, but got: $(cat "$1")"; exit 1; }
}

printf '[Mark]\n4:35-41 | Calming the storm | storm\n[Luke]\n8:22-25 | The storm | storm\n' > lake.txt
expect_exit 0 "$PROGRAM" lake.txt
expect_text out Mark
mv out printed.svg
expect_exit 0 "$PROGRAM" lake.txt -o saved.svg
cmp printed.svg saved.svg

ln -s lake.txt link.svg
expect_exit 2 "$PROGRAM" lake.txt -o link.svg
expect_text lake.txt '[Mark]'

printf '[Mark]\n' > empty.txt
expect_exit 1 "$PROGRAM" empty.txt
expect_text err 'line 1: this book has no episodes'

expect_exit 2 "$PROGRAM" missing
expect_text err 'no such file or folder'

expect_exit 0 "$PROGRAM" --help
expect_text out usage

# The exit code is 101 if the help or the pages' names can't be printed, and 3 for the handout.
into_full_disk() { "$@" > /dev/full; }
expect_exit 101 into_full_disk "$PROGRAM" --help
expect_exit 101 into_full_disk "$PROGRAM" lake.txt --paper a4 -o unnamed
expect_exit 3 into_full_disk "$PROGRAM" lake.txt

# Pages go beside --out, in any folder.
mkdir work pages
(cd work && expect_exit 0 "$PROGRAM" ../lake.txt --paper a4 -o ../pages/talk.svg)
[ "$(cat work/out)" = ../pages/talk-1.svg ]
[ "$(ls -A pages)" = talk-1.svg ]

# A link or a folder at any page's name stops them all, wherever the link leads.
printf '[Mark]\n1 | One\n2 | Two\n' > two.txt
for target in lake.txt saved.svg missing.svg; do
  ln -sf "$target" linked-2.svg
  expect_exit 2 "$PROGRAM" two.txt --paper a4 --rows 1 -o linked
done
mkdir folder-2.svg
expect_exit 2 "$PROGRAM" two.txt --paper a4 --rows 1 -o folder
for name in linked-1.svg folder-1.svg missing.svg; do [ ! -e "$name" ]; done
expect_text lake.txt '[Mark]'
cmp printed.svg saved.svg

# So does a named pipe or a socket.
mkfifo pipe-2.svg
python3 -c 'import socket; socket.socket(socket.AF_UNIX).bind("socket-2.svg")'
for stem in pipe socket; do
  cp pages/talk-1.svg "$stem-1.svg"
  expect_exit 2 "$PROGRAM" two.txt --paper a4 --rows 1 -o "$stem"
  expect_text err "$stem-2.svg"
  cmp pages/talk-1.svg "$stem-1.svg"
done

# Every page is saved, even if nobody is reading the names.
{ echo '[Mark]'; seq -f '%g | An episode' 200; } > long.txt
"$PROGRAM" long.txt --paper a4 --rows 1 -o unread | true
[ -s unread-200.svg ]

# Every leftover is removed then, too.
"$PROGRAM" long.txt --paper a4 --rows 2 --clear-old -o unread | true
[ "$(ls unread-*.svg | wc -l)" -eq 100 ]

# --clear-old counts on past links, wherever they lead, and past an empty folder and a named pipe.
mkdir old old/talk-7.svg
cp pages/talk-1.svg old/talk-9.svg
ln -s ../saved.svg old/talk-2.svg
ln -s missing.svg old/talk-3.svg
ln -s talk-1.svg old/talk-4.svg
ln -s talk-5.svg old/talk-5.svg
ln -s talk-9.svg old/talk-6.svg
mkfifo old/talk-8.svg
expect_exit 0 "$PROGRAM" lake.txt --paper a4 --clear-old -o "$PWD/old/talk.SVG"
printf '%s\n' "$PWD/old/talk-1.svg" "removed $PWD/old/talk-9.svg" | diff - out
echo "ribbons: warning: $PWD/old/talk-8.svg isn't a page, so it wasn't removed" | diff - err
[ "$(ls -A old)" = "$(seq -f 'talk-%g.svg' 8)" ]
expect_text old/talk-1.svg 'Page 1 of 1'
cmp printed.svg saved.svg

# The new page stays, even if a leftover was another name for the page that it replaced.
ln pages/talk-1.svg pages/talk-2.svg
expect_exit 0 "$PROGRAM" lake.txt --paper a4 --clear-old -o pages/talk
[ "$(ls -A pages)" = talk-1.svg ]
cmp old/talk-1.svg pages/talk-1.svg
