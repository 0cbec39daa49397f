// Counts what each core holds, and picks the core for the next placement: the open one that holds
// least, and of those, the one with the lowest number.
import ./core_set { CoreSet }

// A core's number is stored in 32 bits.
pub type CoreCount = Int where 1 <= it < 1 << 32

// An open core's rank has its count in the high half and its number in the low half, so the lowest
// rank is the core to pick.
const closed_rank = u64.max_value()

// ranks is a tournament tree. Core c's leaf is at counts.size + c, node n holds the lower of nodes
// 2n and 2n + 1, and node 1 is the root.
pub type Loads { counts: List<u32>, ranks: List<u64> }

// Every core starts open and empty.
pub fn Loads.new(core_count: CoreCount) -> Loads {
  var loads = Loads {
    counts: List.filled(core_count, u32(0)),
    ranks: List.filled(2 * core_count, closed_rank),
  }

  for core in 0..core_count { loads.set_open(core, true) }
  loads
}

pub fn Loads.count(self, core: Int) -> Size { @counts[core] }
pub fn Loads.is_open(self, core: Int) -> Bool { @ranks[@counts.size + core] != closed_rank }

pub fn Loads.set_open(edit self, core: Int, is_open: Bool) {
  var node = @counts.size + core
  var rank = if is_open { (u64(@counts[core]) << 32) | u64(core) } else { closed_rank }
  @ranks[node] = rank
  while node > 1 {
    decreases node

    rank = min(rank, @ranks[node ^ 1])
    node /= 2
    @ranks[node] = rank
  }
}

pub fn Loads.add(edit self, core: Int, difference: Int) {
  @counts[core] = u32(@count(core) + difference)
  if @is_open(core) { @set_open(core, true) }
}

pub fn Loads.lightest(self) -> Int {
  core_of(@ranks[1]) else panic("the last open core is never closed")
}

// Returns none if no permitted core is open.
pub fn Loads.lightest_of(self, permitted: CoreSet) -> Int? {
  lightest = @lightest()
  if permitted.has(lightest) { return lightest }

  var best = closed_rank
  for core in permitted.iter() { best = min(best, @ranks[@counts.size + core]) }
  core_of(best)
}

fn core_of(rank: u64) -> Int? {
  if rank == closed_rank { none } else { Int(u32.wrap(rank)) }
}
