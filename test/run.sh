#!/bin/sh
# Runs the built program, $PROGRAM, on the example, and checks its output and exit codes.
set -eu

example=$(dirname "$0")/../example
cp "$example/adjuster.csv" "$example/contractor.csv" "$example/catalog.json" "$example/agreed.csv" .

"$PROGRAM" adjuster.csv contractor.csv --catalog catalog.json > sheet.txt
diff "$example/sheet.txt" sheet.txt

"$PROGRAM" adjuster.csv contractor.csv --catalog catalog.json --agreed agreed.csv > next-sheet.txt
diff "$example/next-sheet.txt" next-sheet.txt

code=0
"$PROGRAM" adjuster.csv missing.csv --catalog catalog.json 2> errors || code=$?
test "$code" = 2
grep -q 'no such file or folder' errors

# Only some systems have a device that's always full.
if [ -w /dev/full ]; then
  code=0
  "$PROGRAM" adjuster.csv contractor.csv --catalog catalog.json > /dev/full 2> errors || code=$?
  test "$code" = 3
  grep -q 'the sheet is incomplete' errors
fi
