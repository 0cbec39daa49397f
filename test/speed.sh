#!/bin/sh
# Runs the benchmarks that judge their own times. Every line that they print has to begin with "ok".
set -eu

folder=$(mktemp -d)
trap 'rm -rf "$folder"' EXIT

run() {
  stet build "bench/$1.stet" -o "$folder/$1"
  "$folder/$1" >> "$folder/printed"
}

run resume  # A change that moves nothing has to take time in proportion to cores plus items.
run ticks   # The time to fire timers has to follow the number that fire, and not the cores.

cat "$folder/printed"
! grep -qv '^ok: ' "$folder/printed"
