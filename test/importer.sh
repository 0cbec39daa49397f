#!/bin/sh
# Runs tests/ and README.md's example from another project. Code in this folder is allowed more than
# an importer is, such as comparing records that have private fields, so passing here isn't enough.
set -eu

package=$PWD
project=$(mktemp -d)
trap 'rm -rf "$project"' EXIT
cd "$project"
stet new . tool empty
stet add "$package" kernel/hotplug

sed -n '/^```stet$/,/^```$/ { /^```/!p; }' "$package/README.md" > src/main.stet
mkdir tests
for file in "$package"/tests/*.tests; do
  sed 's|^import hotplug|import kernel/hotplug|' "$file" > "tests/${file##*/}"
done

stet test
stet run | grep 'the task is back on core 2'
