// Counts what each core holds, and picks the core for the next placement: the open one that holds
// least, and of those, the one with the lowest number.
import ./core_set { CoreSet, Run }
import ./limits { too_many_items }
import ./tournament { has_winner, holds_winner, root_is_least, set_leaf }

// A core's number is stored in 32 bits.
pub type CoreCount = Int where 1 <= it < 1 << 32

// An open core's key has its count in the high half and its number in the low half, so the lowest
// key is the core to pick.
const closed_key = u64.max_value()

// keys is a tournament tree, in which core c's leaf is at counts.size + c.
pub type Loads { counts: List<u32>, keys: List<u64> }
  claim 1 <= @counts.size < 1 << 32 and @keys.size == 2 * @counts.size
  claim every core, count in @counts {
    @keys[@counts.size + core] == closed_key or @keys[@counts.size + core] == (count << 32) + core
  }
  claim every node in 1..@counts.size { holds_winner(@keys, node) }

// Every core starts open and empty.
pub fn Loads.new(core_count: CoreCount) -> Loads {
  claim result.core_count() == core_count
  claim every core in 0..core_count { result.accepts(core) and result.load(core) == 0 }

  var loads = Loads {
    counts: List.filled(core_count, u32(0)),
    keys: List.filled(2 * core_count, closed_key),
  }

  for core in 0..core_count { loads.set_open(core, true) }

  loads
}

pub fn Loads.count(self, core: Int) -> Size { @counts[core] }
pub fn Loads.is_open(self, core: Int) -> Bool { @keys[@counts.size + core] != closed_key }

pub fn Loads.set_open(edit self, core: Int, is_open: Bool) {
  proved require 0 <= core < @core_count()
  claim never panics
  claim @has_set_open(old self, core, is_open)

  count = @counts[core]
  set_leaf(edit @keys, @counts.size + core, if is_open { key_of(count, core) } else { closed_key })
}

pub fn Loads.add(edit self, core: Int, difference: Int) {
  proved require 0 <= core < @core_count()
    and @load(core) + difference >= 0
    and difference < 1 << 32
  claim never panics except [too_many_items]
  claim @has_added(old self, core, difference)

  total = @count(core) + difference
  count = u32.of(total) else too_many_items(total)
  if @is_open(core) {
    set_leaf(edit @keys, @counts.size + core, key_of(count, core))
  }

  @counts[core] = count
}

pub fn Loads.lightest(self) -> Int {
  proved require @has_open_core()
  claim never panics
  claim @accepts(result)
  claim every other: Int {
    if @accepts(other) { @is_no_worse(result, other) }
  }

  proof has_winner(@keys, 1)
  prove every core in 0..@counts.size { @keys[1] <= @keys[@counts.size + core] } by {
    root_is_least(@keys, @counts.size + core)
  }

  core_of(@keys[1]) else panic("the last open core is never closed")
}

// Returns none if no permitted core is open.
pub fn Loads.lightest_of(self, permitted: CoreSet) -> Int? {
  proved require @has_open_core() and @has_all(permitted)
  claim never panics
  claim if result is some(core) { @accepts(core) and permitted.includes(core) }
  claim every other: Int {
    if @accepts(other) and permitted.includes(other) {
      result is some(core) and @is_no_worse(core, other)
    }
  }

  lightest = @lightest()
  if permitted.has(lightest) { return lightest }

  runs = permitted.runs()
  var best = closed_key
  for done, run in runs {
    invariant best == closed_key or any seen in 0..@counts.size {
      permitted.includes(seen) and best == @keys[@counts.size + seen]
    }

    invariant every earlier in runs[..done] {
      every seen in earlier.first..=earlier.last { best <= @keys[@counts.size + seen] }
    }

    prove permitted.includes(run.last)
    best = min(best, @least_key(run))
  }

  core_of(best)
}

fn Loads.least_key(self, run: Run) -> u64 {
  proved require run.first <= run.last < @counts.size
  claim any core in run.first..=run.last { result == @keys[@counts.size + core] }
  claim every core in run.first..=run.last { result <= @keys[@counts.size + core] }

  @keys[@counts.size + run.first..=@counts.size + run.last].min() else panic("no run is empty")
}

fn key_of(count: u32, core: Int) -> u64 {
  claim if 0 <= core < 1 << 32 { result == (count << 32) + core }

  (u64(count) << 32) | u64(core)
}

fn core_of(key: u64) -> Int? {
  if key == closed_key { none } else { Int(u32.wrap(key)) }
}

// For proofs

pub spec fn Loads.core_count(self) -> Int { @counts.size }

pub spec fn Loads.load(self, core: Int) -> Int {
  if 0 <= core < @counts.size { @counts[core] } else { 0 }
}

// Whether this core exists and is open.
pub spec fn Loads.accepts(self, core: Int) -> Bool {
  0 <= core < @counts.size and @keys[@counts.size + core] != closed_key
}

pub spec fn Loads.has_open_core(self) -> Bool {
  any core in 0..@counts.size { @accepts(core) }
}

pub spec fn Loads.has_open_core_besides(self, core: Int) -> Bool {
  any other in 0..@counts.size { other != core and @accepts(other) }
}

pub spec fn Loads.has_all(self, cores: CoreSet) -> Bool {
  every core: Int {
    if cores.includes(core) { 0 <= core < @counts.size }
  }
}

pub spec fn Loads.is_closed(self, core: Int) -> Bool {
  0 <= core < @counts.size and not @accepts(core)
}

pub spec fn Loads.holds_only_on_open_cores(self) -> Bool {
  every core: Int { @accepts(core) or @load(core) == 0 }
}

pub spec fn Loads.has_set_open(self, before: Loads, core: Int, is_open: Bool) -> Bool {
  @core_count() == before.core_count() and every other: Int {
    @load(other) == before.load(other)
      and @accepts(other) == if other == core { is_open } else { before.accepts(other) }
  }
}

pub spec fn Loads.has_added(self, before: Loads, core: Int, difference: Int) -> Bool {
  @core_count() == before.core_count() and every other: Int {
    @accepts(other) == before.accepts(other)
      and @load(other) == before.load(other) + if other == core { difference } else { 0 }
  }
}

// The same cores are open, and no other core holds more than it did.
pub spec fn Loads.only_fills_open_cores(self, before: Loads) -> Bool {
  @core_count() == before.core_count() and every core: Int {
    @accepts(core) == before.accepts(core) and (@accepts(core) or @load(core) <= before.load(core))
  }
}

pub spec fn Loads.is_no_worse(self, core: Int, other: Int) -> Bool {
  @load(core) < @load(other) or (@load(core) == @load(other) and core <= other)
}
