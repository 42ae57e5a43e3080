#!/bin/sh
# Runs a chamber of 435 districts and 7 moods, with 40 races called, through the built program. It
# compares the majority odds and the projected seats with those that awk works out in floating point.
set -e

awk 'BEGIN {
  print "side Red\nside Blue"
  for (m = 1; m <= 7; m++) { print "mood M" m " | " m; belief[m] = m; chance[m, 0] = 1 }

  for (d = 1; d <= 435; d++) {
    line = "district D" d " | 1"
    for (m = 1; m <= 7; m++) {
      tenths = 60 + (d * 37) % 800 + 10 * m
      line = line sprintf(" | %.1f %.1f", tenths / 10, 100 - tenths / 10)
      win = tenths / 1000
      if (d <= 40) { belief[m] *= d % 2 ? win : 1 - win; win = d % 2 }
      for (s = d; s >= 0; s--) chance[m, s] = chance[m, s] * (1 - win) + chance[m, s - 1] * win
    }
    print line
    if (d <= 40) print "call D" d " | " (d % 2 ? "Red" : "Blue")
  }

  for (m = 1; m <= 7; m++) {
    whole += belief[m]
    for (s = 218; s <= 435; s++) red += belief[m] * chance[m, s]
    for (s = 0; s <= 435; s++) seats += belief[m] * chance[m, s] * s
  }
  printf "%.2f%%\n", 100 * red / whole > "expected"
  printf "Projected seats: Red %.0f, Blue %.0f.\n", seats / whole, 435 - seats / whole > "projected"
}' > house.txt

"$PROGRAM" report house.txt > report
awk '$1 == "Red" { print $4; exit }' report | diff expected -

# Red can end with 20 to 415 seats, and each row has to add up to the chamber.
"$PROGRAM" seats house.txt > seats
awk '$1 == 218 { print $4 }' seats | diff expected -
test "$(awk 'NR > 1 && $1 + $2 == 435' seats | wc -l)" -eq 396
test "$(wc -l < seats)" -eq 397

"$PROGRAM" projection house.txt | diff projected -

"$PROGRAM" call house.txt D100 Blue > called
"$PROGRAM" retract house.txt D100 | diff report -
