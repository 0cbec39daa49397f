// The cores that open together, and which sets of permitted cores have any of them.
import ./core_set { CoreSet }

type Answer { permitted: CoreSet, meets: Bool }

// Two scattered sets take long to compare, and many items may share one. So `answers` remembers
// those sets, by their fingerprints.
pub type Opening { pub readonly cores: CoreSet, answers: Map<u64, Answer> }
  claim every _, answer in @answers { answer.meets == answer.permitted.shares_core(@cores) }

pub fn Opening.new(take cores: CoreSet) -> Opening {
  claim identical(result.cores, cores)

  Opening { cores, answers: Map() }
}

pub fn Opening.meets(edit self, permitted: CoreSet) -> Bool {
  claim never panics
  claim result == permitted.shares_core(@cores) and identical(@cores, old @cores)

  if not (permitted.is_scattered() and @cores.is_scattered()) { return permitted.meets(@cores) }

  key = permitted.fingerprint()
  if @answers.get(key) is some(known) and known.permitted.is_same_as(permitted) {
    return known.meets
  }

  meets = permitted.meets(@cores)
  @answers[key] = Answer { permitted, meets }
  meets
}
