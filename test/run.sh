#!/bin/sh
# Tests the output and exit codes of the built program, $PROGRAM. It runs in an empty folder.
set -eu

# Runs a command, saves what it prints in the files out and err, and checks its exit code.
expect_exit() {
  expected_code=$1
  shift
  code=0
  "$@" > out 2> err || code=$?
  if [ "$code" != "$expected_code" ]; then
    echo "$*: expected exit code $expected_code, but got $code: $(cat err)"
    exit 1
  fi
}

expect_text() {
  grep -qF -- "$2" "$1" || { echo "expected '$2' in $1, but got: $(cat "$1")"; exit 1; }
}

printf 'name,id,frequency,max_probes\nBrake,0xA0,100,1\nDoor,0x470,2,2\n' > in.csv
expect_exit 0 "$PROGRAM" in.csv
expect_text out '2 messages in 4 slots'

expect_exit 1 "$PROGRAM" in.csv --slots 1
expect_text err 'All 2 messages compete for 1 slot'

# The message list is recognized under its other names too.
cp in.csv original.csv
ln -s in.csv soft.h
ln in.csv hard.h
for link in soft.h hard.h; do
  expect_exit 2 "$PROGRAM" in.csv -o "$link"
  expect_text err 'would overwrite the message list'
  expect_exit 2 "$PROGRAM" "$link" -o in.csv
  expect_text err 'would overwrite the message list'
done
cmp in.csv original.csv

# So is the bus's traffic.
printf 'id,frequency\n0x120,100\n' > bus.csv
cp bus.csv original.csv
ln -s bus.csv soft_bus.h
ln bus.csv hard_bus.h
for link in soft_bus.h hard_bus.h; do
  expect_exit 2 "$PROGRAM" in.csv --others bus.csv -o "$link"
  expect_text err "would overwrite the bus's traffic, bus.csv"
  expect_exit 2 "$PROGRAM" --others "$link" in.csv -o bus.csv
  expect_text err "would overwrite the bus's traffic, $link"
done
cmp bus.csv original.csv

expect_exit 0 "$PROGRAM" --others bus.csv in.csv -o table.h
expect_text out '1 identifier, 0 skipped'

# The option takes no value, so what follows it is the list.
expect_exit 0 "$PROGRAM" --short-ids in.csv -o table.h
expect_text table.h 'uint16_t msg_ids'

expect_exit 2 "$PROGRAM" missing
expect_text err 'no such file or folder'

expect_exit 0 "$PROGRAM" --help
expect_text out usage
