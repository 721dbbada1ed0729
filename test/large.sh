#!/bin/sh
# Runs the built program, $PROGRAM, on far more than a house: 2,000 rooms, a third of them named
# differently on each side, and one bundle of 2,000 tasks. Then it adds up what was printed.
set -eu

awk 'BEGIN {
  tasks = "{\"name\": \"Task 0\", \"unit\": \"SF\"}"
  all = "{\"item\": \"Task 0\", \"quantity\": 1}"
  bundles = ""
  print "room,item,quantity,unit,unit_price" > "a.csv"
  print "room,item,quantity,unit,unit_price" > "c.csv"
  print "Annex,Everything,100,SF,2000" > "a.csv"
  adjuster = 20000000
  for (n = 1; n < 2000; n++) {
    tasks = tasks ", {\"name\": \"Task " n "\", \"unit\": \"SF\"}"
    all = all ", {\"item\": \"Task " n "\", \"quantity\": 1}"
  }

  for (n = 0; n < 400; n++) {
    parts = "{\"item\": \"Task " 5 * n "\", \"quantity\": 1}"
    for (k = 1; k < 5; k++) parts = parts ", {\"item\": \"Task " 5 * n + k "\", \"quantity\": 1}"
    bundles = bundles "{\"name\": \"Bundle " n "\", \"unit\": \"SF\", \"includes\": [" parts "]}, "
  }

  bundles = bundles "{\"name\": \"Everything\", \"unit\": \"SF\", \"includes\": [" all "]}"
  print "{\"tasks\": [" tasks "], \"bundles\": [" bundles "]}" > "catalog.json"

  for (room = 0; room < 2000; room++) {
    print "Annex,Task " room "," 100 + room ",SF,1.01" > "c.csv"
    contractor += (100 + room) * 101
    for (n = 0; n < 4; n++) {
      bundle = (room * 7 + n * 101) % 400
      print "Room " room ",Bundle " bundle "," 100 + n ",SF,5.25" > "a.csv"
      adjuster += (100 + n) * 525
      for (k = 0; k < 5; k++) {
        print (room % 3 ? "Room " room : "Area " room) ",Task " 5 * bundle + k "," 11 + k ",SY,9.99" > "c.csv"
        contractor += (11 + k) * 999
      }
    }
  }

  printf "%.0f\n", contractor - adjuster > "gap"
}'

"$PROGRAM" a.csv c.csv --catalog catalog.json > sheet.txt
awk '/^[0-9]+\. / { gsub(/[$,.]/, "", $2); sum += $2 } END { printf "%.0f\n", sum }' sheet.txt | diff gap -
test "$(grep -cE '^ +(Adjuster|Contractor) row ' sheet.txt)" = 50001

# Agrees this for every group on that sheet, or the contractor's figures for a line that's alone.
agree() {
  awk -v value="$1" 'BEGIN { print "line,agreed" }
    /^ +(Adjuster|Contractor) row / { lines++; last = $1 " row " $3 }
    /^$/ && lines { print last "," (lines > 1 ? value : "contractor"); lines = 0 }
  ' sheet.txt > agreed.csv
  "$PROGRAM" a.csv c.csv --catalog catalog.json --agreed agreed.csv > next.txt
  test "$(grep -cE '^ +(Adjuster|Contractor) row ' next.txt)" = 50001
}

agree contractor
awk 'NR == 4 { now = $4 } NR == 5 { exit !(now == $3 && $4 == $3) }' next.txt
test "$(grep -c '^[0-9]' next.txt)" = 0

# The contractor's lines are single tasks, so its prices fit any quantities.
agree "contractor prices"
awk '/^[0-9]+\. / { gsub(/[$,.]/, "", $2); sum += $2; if ($3 != "Measurement") exit 1 }
  /^Gap / { gsub(/[$,.]/, "", $3); gap = $3 }
  END { if (gap == 0 || sum != gap + 0) exit 1 }' next.txt

# Settles each of one side's lines that are to clarify, and leaves the other side's open.
settle() {
  awk -v side="$1" 'BEGIN { print "line,agreed" }
    /^[0-9]+\. / { is_unclear = $3 == "To" }
    /^ +(Adjuster|Contractor) row / && is_unclear && $1 == side { print $1 " row " $3 ",0" }
    /^$/ { is_unclear = 0 }
  ' sheet.txt > agreed.csv
  "$PROGRAM" a.csv c.csv --catalog catalog.json --agreed agreed.csv > next.txt
  settled=$(grep -c ' row ' agreed.csv)
  left=$(($(grep -c '  To clarify  ' sheet.txt) - settled))
}

# The adjuster's lines are bundles, so they still hold back the contractor's work.
settle Adjuster
test "$(grep -c '  To clarify  ' next.txt)" = "$left"

settle Contractor
test "$(grep -c '  To clarify  ' next.txt)" = 0
test "$(grep -c '  Omitted work  ' next.txt)" = "$left"

# A deduction of every task under General joins all the rooms, and a zeroed bundle in each room
# stays apart. Against an empty estimate, the contractor's work is a group for each task.
awk 'BEGIN { for (n = 0; n < 2000; n++) print "General,Task " n ",-1,SF,1\nRoom " n ",Bundle " n % 400 ",0,SF,5" }' >> c.csv
"$PROGRAM" a.csv c.csv --catalog catalog.json > next.txt
test "$(grep -cE '^ +(Adjuster|Contractor) row ' next.txt)" = 54001
test "$(grep -cE '^[0-9]+\. ' next.txt)" = 2
test "$(sed '1,/^NO DIFFERENCE/d' next.txt | grep -c ' row ')" = 2000

head -n 1 a.csv > empty.csv
"$PROGRAM" empty.csv c.csv --catalog catalog.json > next.txt
test "$(grep -c '  Omitted work  ' next.txt)" = 2000
