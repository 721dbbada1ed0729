#!/bin/sh
# Runs the built program, $PROGRAM, on README.md's first comparison, just as it's shown there.
set -eu

# Prints the indented block that follows the line which ends with these words.
block_after() {
  awk -v words="$1" '
    !found { found = $0 ~ words "$"; next }
    /^    / { printf "%s%s\n", blanks, substr($0, 5); blanks = ""; begun = 1; next }
    /^$/ { if (begun) blanks = blanks "\n"; next }
    { exit }
  ' "$(dirname "$0")/../README.md"
}

for file in adjuster.csv contractor.csv catalog.json; do
  block_after "as \`$file\`:" > "$file"
done

"$PROGRAM" $(block_after "Then compare them:" | cut -d ' ' -f 2-) > sheet.txt
block_after "That prints this sheet:" | diff - sheet.txt
