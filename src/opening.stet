// The cores that open together, and which of them a displaced item goes to.
import ./core_set { CoreSet }
import ./loads { Loads }

type Answer { permitted: CoreSet, meets: Bool }

// Two scattered sets take long to compare, and many items may share one. So `answers` remembers
// those sets, by their fingerprints.
pub type Opening { pub readonly cores: CoreSet, only_core: Size?, answers: Map<u64, Answer> }
  claim if @only_core is some(only) {
    every core: Int { @cores.includes(core) == (core == only) }
  }
  claim every _, answer in @answers { answer.meets == answer.permitted.shares_core(@cores) }

pub fn Opening.new(take cores: CoreSet) -> Opening {
  claim identical(result.cores, cores)

  only_core = if cores.first_from(0) == cores.last() { cores.last() } else { none }
  Opening { cores, only_core, answers: Map() }
}

// Returns the best open core that a displaced item permits. Only an opening core can be both, so
// the permitted cores are searched only if the item will move and there's a choice of cores.
pub inline fn Opening.core_for(edit self, permitted: CoreSet, loads: Loads) -> Int? {
  proved require loads.has_open_core() and loads.has_all(permitted)
  proved require every core: Int {
    if loads.accepts(core) and permitted.includes(core) { @cores.includes(core) }
  }

  claim never panics
  claim identical(@cores, old @cores)
  claim if result is some(core) { loads.accepts(core) and permitted.includes(core) }
  claim if result is none {
    every core: Int { not (loads.accepts(core) and permitted.includes(core)) }
  }

  match @only_core {
    some(core) => if permitted.has(core) and loads.is_open(core) { core } else { none }
    none => if @meets(permitted) { loads.lightest_of(permitted) } else { none }
  }
}

inline fn Opening.meets(edit self, permitted: CoreSet) -> Bool {
  claim never panics
  claim result == permitted.shares_core(@cores) and identical(@cores, old @cores)

  if not (permitted.is_scattered() and @cores.is_scattered()) { return permitted.meets(@cores) }

  key = permitted.fingerprint()
  if @answers.get(key) is some(known) and known.permitted.is_same_as(permitted) {
    return known.meets
  }

  meets = permitted.meets(@cores)
  @answers[key] = Answer { permitted, meets }
  meets
}
