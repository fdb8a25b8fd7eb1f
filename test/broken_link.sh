#!/bin/sh
# A prefixes.csv that's a link to nothing mustn't pass for a case without the list.
. "$(dirname "$0")/common.sh"

new_case
ln -s moved.csv case/prefixes.csv
code=0
"$PROGRAM" case out 2> errors || code=$?
test "$code" = 2
grep -q prefixes.csv errors
test ! -e out
