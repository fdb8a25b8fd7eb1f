#!/bin/sh
# A prefixes.csv that's a link to nothing mustn't pass for a case without the list.
set -eu

mkdir case
for list in pages inserts rescans breaks attachments precedence markings blackouts; do
  echo stamp,image,width,height,first,last,field,marking,means,x,y,label > "case/$list.csv"
done

ln -s moved.csv case/prefixes.csv
code=0
"$PROGRAM" case out 2> errors || code=$?
test "$code" = 2
grep -q prefixes.csv errors
test ! -e out
