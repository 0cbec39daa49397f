// Holds each core's earliest deadline, and finds a core that has a timer due without a search.
import ./loads { CoreCount }
import ./tournament { has_winner, holds_winner, root_is_least, set_leaf }

// A core's rank has its number in the low 32 bits, and its deadline above them. Any Int can be a
// deadline, so a core that has none needs a rank beyond them all.
const unset_rank = i128.max_value()

// ranks is a tournament tree, in which core c's leaf is at core_count + c.
pub type Alarms { pub readonly core_count: CoreCount, ranks: List<i128> }
  claim @ranks.size == 2 * @core_count
  claim every core in 0..@core_count {
    @ranks[@core_count + core] == unset_rank or u32.wrap(@ranks[@core_count + core]) == core
  }
  claim every node in 1..@core_count { holds_winner(@ranks, node) }

pub fn Alarms.new(core_count: CoreCount) -> Alarms {
  claim result.core_count == core_count and every core: Int { result.deadline(core) is none }

  Alarms { core_count, ranks: List.filled(2 * core_count, unset_rank) }
}

pub fn Alarms.set(edit self, core: Int, deadline: Int?) {
  proved require 0 <= core < @core_count
  claim never panics
  claim @core_count == old @core_count and every other: Int {
    @deadline(other) == if other == core { deadline } else { (old self).deadline(other) }
  }

  rank = deadline.map(time => (i128(time) << 32) + core) else unset_rank
  if @ranks[@core_count + core] != rank { set_leaf(edit @ranks, @core_count + core, rank) }
}

// Returns the core that has the earliest deadline, if that has come.
pub fn Alarms.first_due(self, now: Int) -> Int? {
  claim never panics
  claim if result is some(core) { @deadline(core) is some(deadline) and deadline <= now }
  claim every core: Int {
    if result is none and @deadline(core) is some(deadline) { deadline > now }
  }

  proof has_winner(@ranks, 1)
  prove every core in 0..@core_count { @ranks[1] <= @ranks[@core_count + core] } by {
    root_is_least(@ranks, @core_count + core)
  }

  if @ranks[1] >> 32 <= now { Int(u32.wrap(@ranks[1])) } else { none }
}

// For proofs

pub spec fn Alarms.deadline(self, core: Int) -> Int? {
  opaque

  claim if result is not none { 0 <= core < @core_count }

  if core < 0 or core >= @core_count { return none }
  rank = @ranks[@core_count + core]
  if rank == unset_rank { none } else { Int(rank >> 32) }
}
