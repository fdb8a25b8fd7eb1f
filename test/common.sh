# What the scripts here share. It has no #! line, so it isn't run as a test.
set -eu

# Writes the folder case anew, with a header and no rows in each of its eight lists.
new_case() {
  rm -rf case
  mkdir case
  for list in pages inserts rescans; do echo stamp,image,width,height > "case/$list.csv"; done
  echo stamp > case/breaks.csv
  echo first,last > case/attachments.csv
  echo field,marking,means > case/precedence.csv
  echo stamp,field,marking > case/markings.csv
  echo stamp,x,y,width,height,label > case/blackouts.csv
}

# Takes a name for the check, what's expected and what was found.
expect() {
  [ "$2" = "$3" ] || { echo "$1: expected '$2', but got '$3'"; exit 1; }
}

# Takes an export, and has Ann sign every hold on its sheet, or just those with a given reason.
sign() {
  awk -F, -v reason="${2-}" '
    NR == 1 { print "document,stamp,reason,by"; next }
    reason == "" || $3 == reason { print $1 "," $2 "," $3 ",Ann" }' "$1/signoffs.csv" > signed.csv
  mv signed.csv "$1/signoffs.csv"
}
