#!/bin/sh
# Runs the built program on a case of a million pages, listed out of order, and checks its export.
. "$(dirname "$0")/common.sh"

# Writes a case with this many original pages, and this prefix.
make_case() {
  new_case
  printf 'Access,Open,cleared\nAccess,Secret,confidential\n' >> case/precedence.csv
  awk -v total="$1" -v prefix="$2" 'function stamp(n) { return sprintf("%s%07d", prefix, n) }
  BEGIN {
    # Documents have 5 pages, and families have 20.
    for (i = 0; i < total; i++) {
      n = (i * 7919) % total
      print stamp(n) ",IMG\\" n ".tif,2550,3300" >> "case/pages.csv"
      print stamp(n) ",Access," (n % 100 == 2 ? "Secret" : "Open") >> "case/markings.csv"
      if (n % 5 == 0) print stamp(n) >> "case/breaks.csv"
      if (n % 20 == 0) print stamp(n) "," stamp(n + 19) >> "case/attachments.csv"
      if (n % 10 == 7) print stamp(n) ",10,10,500,50,Name" >> "case/blackouts.csv"
      if (n % 1000 == 7) print stamp(n) ",NEW\\" n ".tif,1700,2200" >> "case/rescans.csv"
      if (n % 1000 == 11) print stamp(n) ".001,NEW\\" n ".tif,2550,3300" >> "case/inserts.csv"
    }
  }'
}

make_case 1000000 ABC
expect summary "1,001,000 pages, 200,000 documents, 50,000 families, 0 gaps, 2,000 held for review" \
  "$("$PROGRAM" case out)"

# Every page is there once, in order. These stamps are padded, so they sort as text.
tail -q -n +2 case/pages.csv case/inserts.csv | cut -d, -f1 | LC_ALL=C sort > expected
cut -d, -f1 out/images.opt | cmp - expected

expect confidential 10000 "$(grep -c 'þconfidentialþ' out/documents.dat)"
expect cleared 188000 "$(grep -c 'þclearedþ' out/documents.dat)"
expect resized 1000 "$(grep -c ',resized,' out/review.csv)"
expect boxes 100000 "$(grep -c ',Name,' out/blackouts.csv)"

# A run for each document marks the same pages, since a confidential one is left out of its run.
awk 'function run(first, marking, last) { printf "ABC%07d,Access,%s,ABC%07d\n", first, marking, last }
BEGIN {
  print "stamp,field,marking,last"
  for (i = 0; i < 200000; i++) {
    n = (i * 7919) % 200000 * 5
    if (n % 100 > 0) run(n, "Open", n + 4)
    else { run(n, "Open", n + 1); run(n + 2, "Secret", n + 2); run(n + 3, "Open", n + 4) }
  }
}' > case/markings.csv
"$PROGRAM" case runs > /dev/null
diff -r runs out

# One run for them all clears every page but the 1,000 inserts. Another 1,000 are resized.
printf 'stamp,field,marking,last\nABC0000000,Access,Open,ABC0999999\n' > case/markings.csv
"$PROGRAM" case one-run > /dev/null
expect "cleared by one run" 198000 "$(grep -c 'þclearedþ' one-run/documents.dat)"

# So does a run from each document to the end, which would take hours if each visited its pages.
sed '1s/.*/stamp,field,marking,last/; 2,$s/$/,Access,Open,ABC0999999/' case/breaks.csv \
  > case/markings.csv
"$PROGRAM" case overlaps > /dev/null
diff -r overlaps one-run

# A listed prefix changes nothing but the spelling.
make_case 1000000 VOL1.
printf 'prefix\nVOL1.\n' > case/prefixes.csv
"$PROGRAM" case listed > /dev/null
for file in documents.dat images.opt blackouts.csv gaps.csv review.csv signoffs.csv; do
  sed 's/VOL1\./ABC/g' "listed/$file" | cmp - "out/$file"
done

# A second round, in which one signed document has been rescanned.
sign listed
echo 'VOL1.0000005,again.tif,2550,3300' >> case/rescans.csv
expect "second round" "1 held for review, 1,999 signed off, 1 lapsed" \
  "$("$PROGRAM" case second --reviewed listed | sed 's/.* gaps, //')"
expect "cleared after review" 188999 "$(grep -c 'þclearedþ' second/documents.dat)"

# The other extremes: one document that has every page, and one family whose ranges all overlap.
# Quadratic work would take many minutes even at this smaller size.
make_case 200000 ABC
printf 'stamp\nABC0000000\n' > case/breaks.csv
expect "one document" "200,200 pages, 1 document, 1 family, 0 gaps, 1 held for review" \
  "$("$PROGRAM" case one-document)"

# All but one page is partly_cleared, 200 are resized, and the ranges give 29,997 more holds.
printf 'stamp,field,marking\nABC0000000,Access,Open\n' > case/markings.csv
"$PROGRAM" case one-cleared-page > /dev/null
sign one-cleared-page
expect "a hold on every page" "0 held for review, 230,396 signed off, 0 lapsed" \
  "$("$PROGRAM" case every-page --reviewed one-cleared-page | sed 's/.* gaps, //')"

cut -d, -f1 case/pages.csv > case/breaks.csv
sed '1s/.*/first,last/; 2,$s/$/,ABC0199999/' case/breaks.csv > case/attachments.csv
expect "one family" \
  "200,200 pages, 200,000 documents, 1 family, 0 gaps, 200,000 held for review" \
  "$("$PROGRAM" case one-family)"

# 199,999 documents are in two ranges, 400 are beside a loose insert and 200 are resized.
sign one-family
expect "a hold on every document" "0 held for review, 200,599 signed off, 0 lapsed" \
  "$("$PROGRAM" case every-document --reviewed one-family | sed 's/.* gaps, //')"

# A long run of slotted-in documents before a split, and then a gap at every break of the family.
new_case
printf 'Access,Open,cleared\nAccess,Secret,confidential\n' >> case/precedence.csv
echo A0,A399998 >> case/attachments.csv
seq 0 2 399998 | sed 's/.*/A&,a.tif,1,1/' >> case/pages.csv
seq 200000 | sed 's/.*/A0.&,a.tif,1,1/' >> case/inserts.csv
{ cat case/pages.csv; tail -n +2 case/inserts.csv; } | grep -v '^A2,' > case/breaks.csv
expect "splits and gaps" \
  "400,000 pages, 399,999 documents, 1 family, 199,999 gaps, 200,000 held for review" \
  "$("$PROGRAM" case splits)"
expect splits 2 "$(grep -c ',A0.200000,split_by_insert,' splits/review.csv)"
