#!/bin/sh
# Runs the built program on a case of a million pages, listed out of order, and checks its export.
set -eu

# Writes a case with this many original pages.
make_case() {
  mkdir -p case
  awk -v total="$1" 'function stamp(n) { return sprintf("ABC%07d", n) }
  BEGIN {
    print "stamp,image,width,height" > "case/pages.csv"
    print "stamp,image,width,height" > "case/inserts.csv"
    print "stamp,image,width,height" > "case/rescans.csv"
    print "stamp" > "case/breaks.csv"
    print "first,last" > "case/attachments.csv"
    print "stamp,field,marking" > "case/markings.csv"
    print "stamp,x,y,width,height,label" > "case/blackouts.csv"
    print "field,marking,means\nAccess,Open,cleared\nAccess,Secret,confidential" > "case/precedence.csv"

    # Documents have 5 pages, and families have 20.
    for (i = 0; i < total; i++) {
      n = (i * 7919) % total
      print stamp(n) ",IMG\\" n ".tif,2550,3300" > "case/pages.csv"
      print stamp(n) ",Access," (n % 100 == 2 ? "Secret" : "Open") > "case/markings.csv"
      if (n % 5 == 0) print stamp(n) > "case/breaks.csv"
      if (n % 20 == 0) print stamp(n) "," stamp(n + 19) > "case/attachments.csv"
      if (n % 10 == 7) print stamp(n) ",10,10,500,50,Name" > "case/blackouts.csv"
      if (n % 1000 == 7) print stamp(n) ",NEW\\" n ".tif,1700,2200" > "case/rescans.csv"
      if (n % 1000 == 11) print stamp(n) ".001,NEW\\" n ".tif,2550,3300" > "case/inserts.csv"
    }
  }'
}

expect() {
  [ "$2" = "$3" ] || { echo "$1: expected '$2', but got '$3'"; exit 1; }
}

make_case 1000000
expect summary "1,001,000 pages, 200,000 documents, 50,000 families, 0 gaps, 2,000 held for review" \
  "$("$PROGRAM" case out)"

# Every page is there once, in order. These stamps are padded, so they sort as text.
tail -q -n +2 case/pages.csv case/inserts.csv | cut -d, -f1 | LC_ALL=C sort > expected
cut -d, -f1 out/images.opt | cmp - expected

expect confidential 10000 "$(grep -c 'þconfidentialþ' out/documents.dat)"
expect cleared 188000 "$(grep -c 'þclearedþ' out/documents.dat)"
expect resized 1000 "$(grep -c ',resized,' out/review.csv)"
expect boxes 100000 "$(grep -c ',Name,' out/blackouts.csv)"

# The other extremes: one document that has every page, and one family whose ranges all overlap.
# Quadratic work would take many minutes even at this smaller size.
make_case 200000
printf 'stamp\nABC0000000\n' > case/breaks.csv
expect "one document" "200,200 pages, 1 document, 1 family, 0 gaps, 1 held for review" \
  "$("$PROGRAM" case one-document)"

cut -d, -f1 case/pages.csv > case/breaks.csv
sed '1s/.*/first,last/; 2,$s/$/,ABC0199999/' case/breaks.csv > case/attachments.csv
expect "one family" \
  "200,200 pages, 200,000 documents, 1 family, 0 gaps, 200,000 held for review" \
  "$("$PROGRAM" case one-family)"
