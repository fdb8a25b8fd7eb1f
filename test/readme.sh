#!/bin/sh
# The commands in README.md's sh blocks have to print what its text blocks show.
. "$(dirname "$0")/common.sh"

project="$(dirname "$0")/.."

blocks() {
  awk -v kind="$1" '/^```/ { inside = $0 == "```" kind; next } inside' "$project/README.md"
}

# This stands in for `stet build`.
mkdir tmp
ln -s "$PROGRAM" tmp/main
cp -R "$project/example" example

blocks sh | grep -vx 'stet build' > commands
blocks text > expected
sh -e commands > printed
tr -d '\r' < printed | diff expected -

grep -q '^þABC0005þ.*þclearedþ' tmp/try/second/documents.dat
grep -q ',Ann,The box still covers it,' tmp/try/second/signoffs.csv
grep -q '^ABC0005,.*,,,Ann' tmp/try/third/signoffs.csv
