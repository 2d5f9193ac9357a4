#!/bin/sh
# Tests the output and exit codes of the built program, $PROGRAM. It runs in an empty folder.
set -eu
project=$(dirname "$0")/..

# Runs a command, saves what it prints in the files out and err, and checks its exit code.
expect_exit() {
  expected_code=$1
  shift
  code=0
  "$@" > out 2> err || code=$?
  if [ "$code" != "$expected_code" ]; then
    echo "$*: expected exit code $expected_code, but got $code: $(cat err)"
    exit 1
  fi
}

expect_text() {
  grep -qF -- "$2" "$1" || { echo "expected '$2' in $1, but got: $(cat "$1")"; exit 1; }
}

cc -I"$project/legacy" "$project/sample/make_sample.c" "$project/legacy/scrapbook.c" -o make_sample
./make_sample

expect_exit 0 "$PROGRAM" seaside.scb garden.scb --out album.html
expect_text err 'The old loader agrees about 12 objects on 2 pages. The album has 1 question.'
test "$(grep -c '<img src=.data:image/bmp;base64,Qk' album.html)" = 5

sed '1,/<\/style>/d; s/<[^>]*>//g; /^$/d' album.html > words
diff - words <<'END'
Scrapbook album
Page 1 has 1 question for you.
Page 1 seaside.scb
Photo 1: sandcastle.bmp
Tom &amp; Zoë&#39;s castle
Photo 2: sunset.bmp
Question 1. Does this describe photo 1 or photo 2?
The best day
of the whole summer
Also written on this page
Whitby, August 1998
Stickers: starfish
Page 2 garden.scb
Photo 1: blurry.bmp, which was completely hidden on the page
Photo 2: lawn.bmp
Grandad&#39;s new lawn
Photo 3: snow.bmp
The same spot at Christmas
END

"$PROGRAM" seaside.scb garden.scb 2> err | cmp - album.html

expect_exit 0 "$PROGRAM" seaside.scb garden.scb --skip-hidden
expect_text err 'The album has 1 question. It leaves out 1 hidden photo.'
expect_text out "<p class='note'>Left out: photo 1 (blurry.bmp)</p>"
test "$(grep -c '<img' out)" = 4

# Looking for a page at --out mustn't read from a pipe.
mkfifo pipe
timeout 60 cat pipe > piped &
expect_exit 0 timeout 60 "$PROGRAM" seaside.scb garden.scb --out pipe
wait $!
cmp piped album.html

# A page that's also named by a link appears once.
ln seaside.scb hard
ln -s garden.scb soft
"$PROGRAM" seaside.scb garden.scb hard soft 2> err | cmp - album.html

cp garden.scb original
ln -s garden.scb link.html
expect_exit 2 "$PROGRAM" --out ./*.scb
expect_exit 2 "$PROGRAM" seaside.scb --out link.html
cmp garden.scb original

# This is the round that README.md shows, saved as a Windows editor might.
expect_exit 0 "$PROGRAM" seaside.scb --form --out form.txt
{
  printf '\357\273\277'
  sed '/1998/s/$/ title/; /best day/s/$/ 1 2/; s/$/\r/' form.txt
} > answers.txt
expect_exit 0 "$PROGRAM" seaside.scb garden.scb --answers answers.txt --form --out more.txt
expect_exit 0 "$PROGRAM" seaside.scb garden.scb --answers more.txt --out answered.html
expect_text err 'The album has 0 questions.'
expect_text answered.html "<h3 class='wording' dir='auto'>Whitby, August 1998</h3>"
expect_text answered.html "About <a href='#page-1-photo-1'>photo 1</a> and <a"

# The answers are safe under any name, and neither a form nor an album replaces them behind a link.
cp answers.txt original
ln answers.txt hard.txt
ln -s answers.txt soft.txt
for name in hard.txt soft.txt "$PWD/answers.txt"; do
  expect_exit 2 "$PROGRAM" seaside.scb --answers answers.txt --out "$name"
  expect_exit 2 "$PROGRAM" seaside.scb --answers "$name" --out answers.txt
  expect_exit 2 "$PROGRAM" seaside.scb --form --out "$name"
  expect_exit 2 "$PROGRAM" seaside.scb --out "$name"
done
expect_exit 2 "$PROGRAM" seaside.scb --answers /dev/stdin --out answers.txt < answers.txt
cmp answers.txt original

# A form that arrives at --out while a page is being read is safe too.
timeout 60 sh -c '{ cp answers.txt late.txt; cat seaside.scb; } > pipe' &
expect_exit 2 timeout 60 "$PROGRAM" pipe --out late.txt
wait $!
cmp late.txt answers.txt

# Devices take an album. So does a standard stream, even if the shell adds it to a file.
expect_exit 0 "$PROGRAM" seaside.scb --out /dev/null
for name in /dev/stdout /dev/fd/1 /proc/self/fd/1 /dev/stderr /dev/fd/2 /proc/self/fd/2; do
  echo earlier > log
  "$PROGRAM" seaside.scb --out "$name" >> log 2>&1
  test "$(head -n 2 log | tr '\n' ' ')" = 'earlier <!doctype html> '
done

# A pipe isn't a regular file, so a form can go there.
timeout 60 cat pipe > piped &
expect_exit 0 timeout 60 "$PROGRAM" seaside.scb --form --out pipe
wait $!
cmp piped form.txt

# No bad line goes unreported, however many there are.
seq 50000 > numbers.txt
expect_exit 1 "$PROGRAM" seaside.scb --answers numbers.txt
test "$(grep -c ': line [0-9]*: ' err)" = 50000

expect_exit 1 "$PROGRAM" missing.scb
expect_text err 'no such file or folder'

expect_exit 0 "$PROGRAM" --help
expect_text out usage
expect_text out --skip-hidden
