#!/bin/sh
# Runs tests/ and README.md's examples from another project. Code in this folder is allowed more
# than an importer is, such as comparing records with private fields, so passing here isn't enough.
set -eu

package=$PWD
TMPDIR=$(mktemp -d)
export TMPDIR
trap 'rm -rf "$TMPDIR"' EXIT

# Prints one of README.md's blocks, given its language and its number among those.
block() {
  awk -v fence="\`\`\`$1" -v wanted="$2" \
    '/^```/ { inside = $0 == fence && ++seen == wanted; next } inside' "$package/README.md"
}

use_example() { block stet "$1" > src/main.stet; }

# This makes the project, inside TMPDIR, and goes there.
eval "$(block sh 1)"

use_example 1
mkdir tests
for file in "$package"/tests/*.tests; do
  sed 's|^import hotplug|import kernel/hotplug|' "$file" > "tests/${file##*/}"
done

stet test
stet run > printed
block text 1 | diff - printed

use_example 2
stet run > printed
grep 'core 0 has 800 tasks' printed
grep 'core 5 is running its task again' printed

use_example 3
stet run | grep 'core 3 is faulty'
