#!/bin/sh
# Runs tests/ and README.md's examples from another project. Code in this folder is allowed more
# than an importer is, such as comparing records with private fields, so passing here isn't enough.
set -eu

package=$PWD
project=$(mktemp -d)
trap 'rm -rf "$project"' EXIT
cd "$project"
stet new . tool empty
stet add "$package" kernel/hotplug

use_example() {
  awk -v wanted="$1" '/^```/ { inside = /stet/ && ++seen == wanted; next } inside' \
    "$package/README.md" > src/main.stet
}

use_example 1
mkdir tests
for file in "$package"/tests/*.tests; do
  sed 's|^import hotplug|import kernel/hotplug|' "$file" > "tests/${file##*/}"
done

stet test
stet run | grep 'the task is back on core 2'

use_example 2
stet run > printed
grep 'core 0 has 800 tasks' printed
grep 'core 5 is running its task again' printed

use_example 3
stet run | grep 'core 3 is faulty'
