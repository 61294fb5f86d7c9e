#!/bin/sh
# In this sparse table, no unknown identifier gets as far as the deepest message does. So the worst
# rejection is less than the table's depth, and finding that out takes all 2^32 lookups.
#
# Run it as: PROGRAM=tmp/slotplan slow/rare_rejection.sh
set -eu

PROGRAM=$(realpath "$PROGRAM")
folder=$(mktemp -d)
trap 'rm -r "$folder"' EXIT
cd "$folder"

cat > in.csv <<LIST
name,id,frequency,max_probes
Deepest,0x005,1,3
InItsWay,0x159B89,1,1
AlsoInItsWay,0x166E97,1,1
LIST
"$PROGRAM" in.csv --slots 1048576 --seeds 1 -o table.h > report
grep -q 'msg_MAX_PROBES 3u' table.h
grep -qx 'Worst rejection:  2 probes, as for 0x1267DD' report
