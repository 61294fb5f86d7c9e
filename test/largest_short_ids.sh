#!/bin/sh
# Puts every 16-bit identifier in the largest table, and then asks for the next identifier too.
set -eu

awk 'BEGIN {
  print "name,id,frequency,max_probes"
  for (id = 0; id < 65536; id++) printf "M%d,%d,%d,8\n", id, id, id % 4 * 10
}' > in.csv
"$PROGRAM" in.csv --slots 1048576 --seeds 1 --short-ids -o table.h > report
grep -qx 'Table memory:     6,291,456 bytes' report
test "$(grep -c '^    0x[0-9A-F]\{4\}u,' table.h)" = 1048576

echo 'OneMore,65536,1,8' >> in.csv
code=0
"$PROGRAM" in.csv --slots 1048576 --seeds 1 --short-ids 2> err || code=$?
test "$code" = 2
grep -q 'OneMore has the id 0x10000' err
