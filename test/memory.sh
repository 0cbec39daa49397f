#!/bin/sh
# Apart from the log, memory has to follow the cores plus the most that the machine has held at once.
set -eu

folder=$(mktemp -d)
trap 'rm -rf "$folder"' EXIT
stet build bench/memory.stet -o "$folder/memory"

expect_under_100_mb() {
  "$folder/memory" "$1" | tee "$folder/printed"
  grep -qx "$2" "$folder/printed"
  grep -Eqx 'peak: [0-9]{1,2} MB' "$folder/printed"
}

expect_under_100_mb relay 'the last core has 100,000 timers'
expect_under_100_mb bursts 'every timer and call came back once'
