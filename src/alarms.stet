// Holds each core's earliest deadline, and finds a core that has a timer due without a search.
import ./loads { CoreCount }
import ./tournament { has_winner, holds_winner, root_is_least, set_leaf }

// A core's key has its number in the low 32 bits, and its deadline above them. Any Int can be a
// deadline, so a core that has none needs a key beyond them all.
const unset_key = i128.max_value()

// keys is a tournament tree, in which core c's leaf is at core_count + c.
pub type Alarms { pub readonly core_count: CoreCount, keys: List<i128> }
  claim @keys.size == 2 * @core_count
  claim every core in 0..@core_count {
    @keys[@core_count + core] == unset_key or u32.wrap(@keys[@core_count + core]) == core
  }
  claim every node in 1..@core_count { holds_winner(@keys, node) }

pub fn Alarms.new(core_count: CoreCount) -> Alarms {
  claim result.core_count == core_count and every core: Int { result.deadline(core) is none }

  Alarms { core_count, keys: List.filled(2 * core_count, unset_key) }
}

pub fn Alarms.set(edit self, core: Int, deadline: Int?) {
  proved require 0 <= core < @core_count
  claim never panics
  claim @core_count == old @core_count and every other: Int {
    @deadline(other) == if other == core { deadline } else { (old self).deadline(other) }
  }

  key = deadline.map(time => (i128(time) << 32) + core) else unset_key
  if @keys[@core_count + core] != key { set_leaf(edit @keys, @core_count + core, key) }
}

// Returns the core that has the earliest deadline, if that has come.
pub fn Alarms.first_due(self, now: Int) -> Int? {
  claim never panics
  claim if result is some(core) { @deadline(core) is some(deadline) and deadline <= now }
  claim every core: Int {
    if result is none and @deadline(core) is some(deadline) { deadline > now }
  }

  proof has_winner(@keys, 1)
  prove every core in 0..@core_count { @keys[1] <= @keys[@core_count + core] } by {
    root_is_least(@keys, @core_count + core)
  }

  if @keys[1] >> 32 <= now { Int(u32.wrap(@keys[1])) } else { none }
}

// For proofs

pub spec fn Alarms.deadline(self, core: Int) -> Int? {
  opaque

  claim if result is not none { 0 <= core < @core_count }

  if core < 0 or core >= @core_count { return none }
  key = @keys[@core_count + core]
  if key == unset_key { none } else { Int(key >> 32) }
}
