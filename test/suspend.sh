#!/bin/sh
# Suspends and resumes 4,095 cores with a million tasks. That takes under a second, and would take
# minutes if its time grew with cores times tasks.
set -eu

folder=$(mktemp -d)
trap 'rm -rf "$folder"' EXIT
stet build bench/suspend.stet -o "$folder/suspend"
timeout 10 "$folder/suspend" > "$folder/printed"

grep '^suspend: 999,755 moves' "$folder/printed"
grep '^resume: 999,755 moves' "$folder/printed"
grep '^every queue is as it began' "$folder/printed"
