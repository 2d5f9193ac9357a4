#!/bin/sh
# Runs the built program, $PROGRAM, on pages of 65,535 objects, the most that a file can hold.
set -eu
project=$(dirname "$0")/..
work=$(mktemp -d)
trap 'rm -r "$work"' EXIT
cc -I"$project/legacy" "$project/test/make_large.c" "$project/legacy/scrapbook.c" -o "$work/make_large"

expect_captions() {
  "$work/make_large" "$1" > "$work/page.scb"
  "$PROGRAM" "$work/page.scb" --out "$work/album.html"
  test "$(grep -c '>words<' "$work/album.html")" = "$2"
}

expect_captions rows 32767
expect_captions pile 32767
expect_captions nested 21845
expect_captions backdrop 32767
expect_captions mats 32767
