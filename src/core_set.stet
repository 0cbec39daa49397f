import splitmix

// A set of cores: those that a task or an interrupt is permitted to use, or those that a change
// takes offline or brings back. Copies share their memory, so make a set once and reuse it.
//
// No machine has checked the numbers yet, so a set's memory mustn't depend on how high they are, as
// a bit set's would.
pub type CoreSet { shape: Frozen<Shape> }
  claim are_in_order(@shape.runs)

data Shape { fingerprint: u64, runs: List<Run> }

// The cores from first to last, including both.
internal data Run { first: Size, last: Size }

// A set that has no more runs than this is compared with another about as quickly as a lookup.
const few_runs = 4

pub fn CoreSet.of(cores: [Size]) -> CoreSet {
  claim every core: Int {
    result.includes(core) == any listed in cores { listed == core }
  }

  var runs = List<Run>()
  sorted = cores.sorted()
  for done, core in sorted {
    invariant are_in_order(runs) and runs.last()?.last == sorted.get(done - 1)
    invariant every other: Int {
      covers(runs, other) == any listed in sorted[..done] { listed == other }
    }

    if edit runs.last() is some(run) and core <= run.last + 1 {
      run.last = core
    } else {
      runs.push(Run { first: core, last: core })
    }
  }

  CoreSet { shape: shape_of(runs) }
}

// The cores from start up to, but not including, end.
pub fn CoreSet.range(start: Size, end: Size) -> CoreSet {
  require start <= end
  claim every core: Int { result.includes(core) == (start <= core < end) }

  runs: List<Run> = if start < end { [Run { first: start, last: end - 1 }] } else { [] }
  CoreSet { shape: shape_of(runs) }
}

fn shape_of(take runs: List<Run>) -> Frozen<Shape> {
  claim result.runs == runs

  var fingerprint: u64 = 0
  for run in runs {
    fingerprint = splitmix.mix(fingerprint +% u64(run.first)) +% u64(run.last)
  }

  Frozen.of(Shape { fingerprint, runs })
}

pub fn CoreSet.has(self, core: Int) -> Bool {
  claim never panics
  claim result == @includes(core)

  @first_from(core) == core
}

// Returns the lowest core that's at least start.
pub fn CoreSet.first_from(self, start: Int) -> Size? {
  claim never panics
  claim if result is some(core) { core >= start and @includes(core) }
  claim every core: Int {
    if core >= start and @includes(core) { result is some(first) and first <= core }
  }

  run = try @shape.runs.get(@shape.runs.partition_point(each => each.last < start))
  max(run.first, start)
}

// Returns the lowest core that passes the test.
internal fn CoreSet.first_where(self, passes: pure fn(Int) -> Bool) -> Int? {
  claim never panics
  claim terminates
  claim if result is some(core) { @includes(core) and passes(core) }
  claim if result is none {
    every core: Int { not (@includes(core) and passes(core)) }
  }

  var start = 0
  while @first_from(start) is some(core) {
    decreases (@last() else 0) + 1 - start
    invariant every seen in 0..start { not (@includes(seen) and passes(seen)) }

    if passes(core) { return core }
    start = core + 1
  }

  none
}

pub fn CoreSet.last(self) -> Size? {
  claim if result is some(core) { @includes(core) }
  claim every core: Int {
    if @includes(core) { result is some(last) and core <= last }
  }

  @shape.runs.last()?.last
}

// Returns the runs of adjacent cores, lowest first.
internal fn CoreSet.runs(self) -> [Run] {
  claim every run in result { run.first <= run.last }
  claim every core: Int { @includes(core) == covers(result, core) }

  @shape.runs
}

// Whether `meets` may be slow, if the other set is scattered too.
internal fn CoreSet.is_scattered(self) -> Bool { @shape.runs.size > few_runs }

// Sets that have the same cores have the same fingerprint, and others almost never do.
internal fn CoreSet.fingerprint(self) -> u64 { @shape.fingerprint }

// Copies of a set share a Frozen, so for them `==` doesn't have to read the runs.
internal fn CoreSet.is_same_as(self, other: CoreSet) -> Bool { @shape == other.shape }

// Whether any core is in both. It skips to the next run of whichever set is behind, so it takes
// about two searches for each run of the one that has fewer.
internal fn CoreSet.meets(self, other: CoreSet) -> Bool {
  claim never panics
  claim terminates
  claim result == @shares_core(other)

  ours = @shape.runs
  theirs = other.shape.runs
  var our_at = 0, their_at = 0
  while ours.get(our_at) is some(our) and theirs.get(their_at) is some(their) {
    decreases ours.size - our_at + theirs.size - their_at
    invariant every i in 0..ours.size {
      every j in 0..theirs.size {
        (i >= our_at and j >= their_at)
          or ours[i].last < theirs[j].first
          or theirs[j].last < ours[i].first
      }
    }

    if our.last < their.first {
      our_at = first_reaching(ours, our_at + 1, their.first)
    } else if their.last < our.first {
      their_at = first_reaching(theirs, their_at + 1, our.first)
    } else {
      prove @includes(max(our.first, their.first)) and other.includes(max(our.first, their.first))
      return true
    }
  }

  false
}

// Returns the position of the first run from start on that doesn't end below this core.
fn first_reaching(runs: [Run], start: Int, core: Int) -> Int {
  proved require are_in_order(runs) and 0 <= start <= runs.size
  claim never panics
  claim start <= result <= runs.size and every at in start..result { runs[at].last < core }

  // Where two sets alternate, it's the very next.
  if start == runs.size or runs[start].last >= core { return start }
  runs.partition_point(run => run.last < core)
}

// Yields the cores in rising order.
pub fn CoreSet.iter(self) -> CoreIter { CoreIter { cores: self, start: 0 } }

pub type CoreIter { cores: CoreSet, start: Int }

pub CoreIter is Iterator {
  fn next(edit self) -> Size? {
    core = try @cores.first_from(@start)
    @start = core + 1
    core
  }
}

// For proofs

pub spec fn CoreSet.includes(self, core: Int) -> Bool {
  opaque

  covers(@shape.runs, core)
}

internal spec fn CoreSet.shares_core(self, other: CoreSet) -> Bool {
  any core: Int { @includes(core) and other.includes(core) }
}

spec fn covers(runs: [Run], core: Int) -> Bool {
  any run in runs { run.first <= core <= run.last }
}

spec fn are_in_order(runs: [Run]) -> Bool {
  every j in 0..runs.size {
    runs[j].first <= runs[j].last and every i in 0..j { runs[i].last < runs[j].first }
  }
}
