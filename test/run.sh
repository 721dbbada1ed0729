#!/bin/sh
# Runs the built program, $PROGRAM, on the example, and checks its output and exit codes.
set -eu

example=$(dirname "$0")/../example
cp "$example/adjuster.csv" "$example/contractor.csv" "$example/catalog.json" .

"$PROGRAM" adjuster.csv contractor.csv --catalog catalog.json > sheet.txt
diff "$example/sheet.txt" sheet.txt

code=0
"$PROGRAM" adjuster.csv missing.csv --catalog catalog.json 2> errors || code=$?
test "$code" = 2
grep -q 'no such file or folder' errors
