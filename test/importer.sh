#!/bin/sh
# Uses the package from another project. Code in this folder is allowed more than an importer is,
# such as comparing records that have private fields, so tests/ can't show this by itself.
set -eu

package=$PWD
project=$(mktemp -d)
trap 'rm -rf "$project"' EXIT
cd "$project"
stet new . tool empty
stet add "$package" kernel/hotplug

cat > src/main.tests <<'END'
import kernel/hotplug { CoreSet, Machine }

test "an importer can find its own task in the log, and tell which timer fired" {
  var machine = Machine.new(2)
  task = machine.spawn_task(CoreSet.of([1]))
  timer = machine.arm_timer(1, deadline: 10)
  _ = machine.remove_core(1)
  expect machine.take_log().has(:displaced(:task(task), 0))
  expect machine.fire_timers(10)[0].timer == timer
}
END

stet test
