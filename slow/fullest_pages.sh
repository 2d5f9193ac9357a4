#!/bin/sh
# Runs the built program, $PROGRAM, on pages of 65,535 objects, the most that a file can hold.
set -eu
project=$(dirname "$0")/..
work=$(mktemp -d)
trap 'rm -r "$work"' EXIT
cc -I"$project/legacy" "$project/test/make_large.c" "$project/legacy/scrapbook.c" -o "$work/make_large"

expect_captions() {
  "$work/make_large" "$1" > "$work/page.scb"
  "$PROGRAM" "$work/page.scb" --out "$work/album.html"
  test "$(grep -c '>words<' "$work/album.html")" = "$2"
}

# Gives the same answer for every text on the last page that was made.
expect_answered() {
  "$PROGRAM" "$work/page.scb" --form | sed "s/=\$/= $1/" > "$work/answers.txt"
  "$PROGRAM" "$work/page.scb" --answers "$work/answers.txt" --out "$work/album.html"
  test "$(grep -c '>About <' "$work/album.html")" = "$2"
  "$PROGRAM" "$work/page.scb" --answers "$work/answers.txt" --form | cmp - "$work/answers.txt"
}

# Each photo on the last page that was made is in a figure or in the note, and no text is lost.
expect_skipped() {
  "$PROGRAM" "$work/page.scb" --skip-hidden --out "$work/album.html" 2> "$work/err"
  grep -q ' It leaves out [1-9]' "$work/err"
  test "$(grep -c '>words<' "$work/album.html")" = "$2"
  seq "$1" > "$work/numbers"
  grep -oE 'Photo [0-9]+:|photo [0-9]+ \(' "$work/album.html" | tr -cd '0-9\n' | sort -n | cmp - "$work/numbers"
}

expect_captions rows 32767
expect_answered '1 32768' 32767
expect_captions pile 32767
expect_skipped 32768 32767
expect_captions nested 21845
expect_answered '1 2 21845' 21845
expect_captions backdrop 32767
expect_captions mats 32767
