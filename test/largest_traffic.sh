#!/bin/sh
# Plans for the most rows of traffic, at the highest total frequency, and then for one row more.
set -eu

awk 'BEGIN {
  print "name,id,frequency,max_probes"
  for (row = 0; row < 128; row++) printf "M%d,%d,1,128\n", row, row * 511
}' > in.csv
awk 'BEGIN {
  print "id,frequency"
  for (row = 0; row < 1048576; row++) printf "%d,%d\n", row * 511, row < 48576 ? 0 : 1000
}' > bus.csv
"$PROGRAM" in.csv --slots 128 --seeds 4 --others bus.csv --max-rejection auto > report
grep -qx 'Other traffic:    1,048,448 identifiers, 128 skipped' report

# The table has no empty slot, so every rejection takes as long as the worst.
worst=$(awk '/^Worst rejection:/ { print $3 }' report)
grep -qxF "Rejection cost:   ${worst}000000000 ($worst.000 probes per arrival)" report

echo '1,0' >> bus.csv
code=0
"$PROGRAM" in.csv --others bus.csv 2> err || code=$?
test "$code" = 2
grep -q 'bus.csv: line 1048578: there are more than 1048576 rows' err
