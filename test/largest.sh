#!/bin/sh
# Fills the largest table to its last slot, and then asks for one message more.
set -eu

awk 'BEGIN {
  print "name,id,frequency,max_probes"
  for (row = 0; row < 1048576; row++) printf "M%d,%d,%d,1048576\n", row, row * 511, row % 4 * 10
}' > in.csv
"$PROGRAM" in.csv --seeds 1 -o table.h > report
grep -q '1,048,576 messages in 1,048,576 slots' report
test "$(grep -c '^M' report)" = 1048576
test "$(grep -c '^    msg_ROW_' table.h)" = 1048576

echo 'OneMore,1,1,1' >> in.csv
code=0
"$PROGRAM" in.csv 2> err || code=$?
test "$code" = 2
grep -q 'line 1048578: there are more messages than' err
