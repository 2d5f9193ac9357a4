#!/bin/sh
# Makes one album of 100 pages, with 100 MB of pictures, by the built program, $PROGRAM. Then
# it answers every text in their form.
set -eu
project=$(dirname "$0")/..
cc -I"$project/legacy" "$project/test/make_large.c" "$project/legacy/scrapbook.c" -o make_large

for number in $(seq 100); do ./make_large pictures > "$number.scb"; done
"$PROGRAM" ./*.scb --out album.html
test "$(grep -c '<img' album.html)" = 400
test "$(grep -c '>words<' album.html)" = 400

"$PROGRAM" ./*.scb --form | sed 's/=$/= title/' > answers.txt
"$PROGRAM" ./*.scb --answers answers.txt --out album.html
test "$(grep -c '>words</h3>' album.html)" = 400
