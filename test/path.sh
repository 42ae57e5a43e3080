#!/bin/sh
# Runs `path` on 650 districts with 5 sides and 5 moods, where only partners can have a majority. It
# compares the figures of the first line and of one race with those that awk works out in floating
# point.
set -e

awk 'function chance(first, needed,  m, d, s, by_seats, sum, whole) {
  for (m = 1; m <= 5; m++) {
    for (s = -1; s <= 650; s++) by_seats[s] = s == 0
    for (d = first; d <= 650; d++)
      for (s = d; s >= 0; s--) by_seats[s] += (by_seats[s - 1] - by_seats[s]) * win[d, m]
    for (s = needed; s <= 650; s++) sum += belief[m] * by_seats[s]
    whole += belief[m]
  }
  return sprintf("%.2f%%", 100 * sum / whole)
}

BEGIN {
  for (s = 0; s < 5; s++) print "side S" s
  for (m = 1; m <= 5; m++) print "mood M" m " | " m

  # Two neighbors stand in each district, and the team is S0 and S2.
  for (d = 1; d <= 650; d++) {
    line = "district D" d " | 1"
    a = (d + 4) % 5; b = d % 5
    if (b == 0 || b == 2) { b = a; a = d % 5 }
    for (m = 1; m <= 5; m++) {
      tenths = 410 + (d * 37) % 300 + 20 * m
      win[d, m] = a == 0 || a == 2 ? tenths / 1000 : 0
      line = line " |"
      for (s = 0; s < 5; s++) line = line " " (s == a ? tenths / 10 : s == b ? 100 - tenths / 10 : "-")
    }
    print line
  }

  for (m = 1; m <= 5; m++) belief[m] = m
  print chance(1, 326) "." > "expected"
  for (m = 1; m <= 5; m++) belief[m] = m * win[1, m]
  print chance(2, 325) > "expected"
  for (m = 1; m <= 5; m++) belief[m] = m * (1 - win[1, m])
  print chance(2, 326) > "expected"
}' > house.txt

"$PROGRAM" report house.txt > report
grep -q 'A deadlock is certain' report
"$PROGRAM" path house.txt S0 S2 > path
awk 'NR == 1 { print $NF } $1 == "D1" { print $5; print $6 }' path | diff expected -
grep -q '^Fewest wins: 326 of 520\.' path
test "$(wc -l < path)" -eq 524
