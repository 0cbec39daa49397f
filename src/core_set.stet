// The cores that a task or an interrupt is permitted to use. Copies share their memory, so make a
// set once and give it to as many tasks as you like.
//
// No machine has checked the numbers yet, so a set's memory mustn't depend on how high they are, as
// a bit set's would.
pub type CoreSet { internal readonly runs: Frozen<List<Run>> }
  claim are_in_order(@runs)

// The cores from first to last, including both.
internal data Run { first: Size, last: Size }

pub fn CoreSet.of(cores: [Size]) -> CoreSet {
  claim every core: Int {
    result.includes(core) == any listed in cores { listed == core }
  }

  var runs = List<Run>()
  sorted = cores.sorted()
  for done, core in sorted {
    invariant are_in_order(runs) and runs.last()?.last == sorted.get(done - 1)
    invariant every other: Int {
      covers(runs, other) == any listed in sorted[..done] { listed == other }
    }

    if edit runs.last() is some(run) and core <= run.last + 1 {
      run.last = core
    } else {
      runs.push(Run { first: core, last: core })
    }
  }

  CoreSet { runs: Frozen.of(runs) }
}

// The cores from start up to, but not including, end.
pub fn CoreSet.range(start: Size, end: Size) -> CoreSet {
  require start <= end
  claim every core: Int { result.includes(core) == (start <= core < end) }

  runs: List<Run> = if start < end { [Run { first: start, last: end - 1 }] } else { [] }
  CoreSet { runs: Frozen.of(runs) }
}

pub fn CoreSet.has(self, core: Int) -> Bool {
  claim never panics
  claim result == @includes(core)

  @first_from(core) == core
}

// Returns the lowest core that's at least start.
pub fn CoreSet.first_from(self, start: Int) -> Size? {
  claim never panics
  claim if result is some(core) { core >= start and @includes(core) }
  claim every core: Int {
    if core >= start and @includes(core) { result is some(first) and first <= core }
  }

  run = try @runs.get(@runs.partition_point(each => each.last < start))
  max(run.first, start)
}

pub fn CoreSet.last(self) -> Size? {
  claim if result is some(core) { @includes(core) }
  claim every core: Int {
    if @includes(core) { result is some(last) and core <= last }
  }

  @runs.last()?.last
}

// Yields the cores in rising order.
pub fn CoreSet.iter(self) -> CoreIter { CoreIter { cores: self, start: 0 } }

pub type CoreIter { cores: CoreSet, start: Int }

pub CoreIter is Iterator {
  fn next(edit self) -> Size? {
    core = try @cores.first_from(@start)
    @start = core + 1
    core
  }
}

// For proofs

pub spec fn CoreSet.includes(self, core: Int) -> Bool {
  opaque

  covers(@runs, core)
}

spec fn covers(runs: [Run], core: Int) -> Bool {
  any run in runs { run.first <= core <= run.last }
}

spec fn are_in_order(runs: [Run]) -> Bool {
  every j in 0..runs.size {
    runs[j].first <= runs[j].last and every i in 0..j { runs[i].last < runs[j].first }
  }
}
