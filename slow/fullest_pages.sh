#!/bin/sh
# Runs the built program, $PROGRAM, on pages of 65,535 objects, the most that a file can hold.
set -eu
project=$(dirname "$0")/..
work=$(mktemp -d)
trap 'rm -r "$work"' EXIT
cc -I"$project/legacy" "$project/test/make_large.c" "$project/legacy/scrapbook.c" -o "$work/make_large"

# Saves the last page that was made as an album. No photo has a picture, so each figure needs a warning.
make_album() {
  "$PROGRAM" "$work/page.scb" "$@" --out "$work/album.html" 2> "$work/err" || { cat "$work/err"; exit 1; }
  test "$(grep -c "can't be shown\$" "$work/err")" = "$(grep -c '^<figure' "$work/album.html")"
}

expect_captions() {
  "$work/make_large" "$1" > "$work/page.scb"
  make_album
  test "$(grep -c '>words<' "$work/album.html")" = "$2"
}

# Gives the same answer for every text on the last page that was made.
expect_answered() {
  "$PROGRAM" "$work/page.scb" --form | sed "s/=\$/= $1/" > "$work/answers.txt"
  make_album --answers "$work/answers.txt"
  test "$(grep -c '>About <' "$work/album.html")" = "$2"
  "$PROGRAM" "$work/page.scb" --answers "$work/answers.txt" --form | cmp - "$work/answers.txt"
}

# Each photo on the last page that was made is in a figure or in the note, and no text is lost.
expect_skipped() {
  make_album --skip-hidden
  grep -q ' It leaves out [1-9]' "$work/err"
  test "$(grep -c '>words<' "$work/album.html")" = "$2"
  seq "$1" > "$work/numbers"
  grep -oE 'Photo [0-9]+:|photo [0-9]+ \(' "$work/album.html" | tr -cd '0-9\n' | sort -n | cmp - "$work/numbers"
}

expect_captions rows 32767
expect_answered '1 32768' 32767
expect_captions pile 32767
expect_skipped 32768 32767
expect_captions nested 21845
expect_answered '1 2 21845' 21845
expect_captions backdrop 32767
expect_captions mats 32767
expect_captions buried 100
test "$(sed '1,/Also written/d' "$work/album.html" | grep -c '>words<')" = 100
