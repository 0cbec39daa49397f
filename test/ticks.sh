#!/bin/sh
# The time to fire timers has to follow the number that fire, and not the number of cores.
set -eu

folder=$(mktemp -d)
trap 'rm -rf "$folder"' EXIT
stet build bench/ticks.stet -o "$folder/ticks"
"$folder/ticks" > "$folder/printed"

cat "$folder/printed"
! grep -qv '^ok: ' "$folder/printed"
