#!/bin/sh
# Runs the built program on a million pages, in which every break and every clearance is in doubt.
. "$(dirname "$0")/common.sh"

# Each document is nine pages that are cleared for access, and an insert that's cleared for privacy
# as well. markings.csv has no column last, so each ignored cell has to be looked at.
new_case
printf 'Access,Open,cleared\nPrivacy,Fine,cleared\n' >> case/precedence.csv
echo stamp,field,marking,document > case/markings.csv
awk 'BEGIN {
  for (n = 0; n < 900000; n++) {
    page = sprintf("ABC%07d", n)
    if (n % 9 == 0) { first = page; print page >> "case/breaks.csv" }
    print page ",old.tif,1,1" >> "case/pages.csv"
    print page ",Access,Open," first >> "case/markings.csv"
    if (n % 9 == 8) {
      print page ".001,new.tif,1,1" >> "case/inserts.csv"
      print page ".001,Access,Open," first "\n" page ".001,Privacy,Fine," first >> "case/markings.csv"
    }
  }
}'

expect summary "1,000,000 pages, 100,000 documents, 100,000 families, 0 gaps, 100,000 held for review" \
  "$("$PROGRAM" case first)"
expect "partly cleared" 900000 "$(grep -c 'not marked cleared in Privacy,' first/review.csv)"

# Both sides of every break are signed. Then one document is rescanned, which ends its own two
# sign-offs and one in each neighbor.
sign first insert_at_break
echo 'ABC0000010,again.tif,1,1' >> case/rescans.csv
expect "second round" "199,994 signed off, 4 lapsed" \
  "$("$PROGRAM" case second --reviewed first | sed 's/.* review, //')"

# Every page that fits no listed prefix is compared with the volumes, up to a forgotten one.
printf 'prefix\nVOL1.\n' > case/prefixes.csv
printf 'VOL1.1,new.tif,1,1\nVOL10.1,new.tif,1,1\n' >> case/inserts.csv
expect "forgotten volume" 1 \
  "$("$PROGRAM" case third 2>&1 | grep -c 'prefixes.csv: the prefix of VOL10.1 ')"
