#!/bin/sh
# A change that moves nothing has to take time in proportion to cores plus items.
set -eu

folder=$(mktemp -d)
trap 'rm -rf "$folder"' EXIT
stet build bench/resume.stet -o "$folder/resume"
"$folder/resume" > "$folder/printed"

cat "$folder/printed"
! grep -qv '^ok: ' "$folder/printed"
