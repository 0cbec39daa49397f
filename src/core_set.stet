import bitset { BitSet }

// The cores that a task or an interrupt is permitted to use. Copies share their memory, so make a
// set once and give it to as many tasks as you like.
pub type CoreSet { bits: Frozen<BitSet> }

pub fn CoreSet.of(cores: [Size]) -> CoreSet { CoreSet { bits: Frozen.of(BitSet.of(cores)) } }

// The cores from start up to, but not including, end.
pub fn CoreSet.range(start: Size, end: Size) -> CoreSet {
  require start <= end

  var bits = BitSet.new()
  _ = bits.add_range(start, end)
  CoreSet { bits: Frozen.of(bits) }
}

pub fn CoreSet.has(self, core: Int) -> Bool { @bits.has(core) }
pub fn CoreSet.first_from(self, start: Int) -> Size? { @bits.first_from(start) }
pub fn CoreSet.last(self) -> Size? { @bits.last() }

// Yields the cores in rising order.
pub fn CoreSet.iter(self) -> bitset.Iter { @bits.iter() }
