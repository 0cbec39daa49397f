#!/bin/sh
# Apart from the log, memory has to follow the cores plus the most that the machine has held at once.
set -eu

folder=$(mktemp -d)
trap 'rm -rf "$folder"' EXIT
stet build bench/memory.stet -o "$folder/memory"

expect_under_100_mb() {
  "$folder/memory" "$1" | tee "$folder/printed"
  grep -qx "$2" "$folder/printed"
  grep -Eqx 'peak: [0-9]{1,2} MB' "$folder/printed"
}

expect_under_100_mb relay 'the last core has 100,000 timers'
expect_under_100_mb bursts 'every timer and call came back once'

# These hold as much at first as they ever do, so the peak shouldn't rise by more than the
# allocator's slack.
failures=0
expect_level() {
  "$folder/memory" "$1" "$2" > "$folder/printed"
  first=$(sed -n 's/^at first: \(.*\) MB$/\1/p' "$folder/printed")
  peak=$(sed -n 's/^peak: \(.*\) MB$/\1/p' "$folder/printed")
  if ! [ "$peak" -le $((first + 8)) ]; then
    echo "$1, $2: memory grew from $first MB to $peak MB"
    failures=$((failures + 1))
  fi
}

for work in tasks interrupts timers calls; do
  for treatment in no_change removal failed_removal suspend suspend_and_resume; do
    expect_level $work $treatment
  done
done

expect_level tasks own_sets
expect_level interrupts own_sets
[ $failures -eq 0 ]
