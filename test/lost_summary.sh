#!/bin/sh
# The exit code says whether the export was written, even if its summary can't be printed.
. "$(dirname "$0")/common.sh"

new_case

# Takes the name of the export, and prints the summary wherever the caller has sent it.
expect_export() {
  "$PROGRAM" case "$1" 2> errors || { echo "$1: exited with $?" >&2; exit 1; }
  test -f "$1/documents.dat"
  grep -q "^families: the export was written, but its summary wasn't printed: " errors
}

expect_export closed >&-
if [ -w /dev/full ]; then expect_export full > /dev/full; fi

# The pipe's only reader is closed before the program starts.
mkfifo pipe
exec 3<> pipe 4> pipe 3<&-
expect_export unread >&4
