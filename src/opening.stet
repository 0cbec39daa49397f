// The cores that open together, and which sets of permitted cores have any of them.
import ./core_set { CoreSet }

// If either set has no more runs than this, comparing them is about as quick as a lookup.
const few_runs = 4

type Answer { permitted: CoreSet, meets: Bool }

// Two scattered sets take long to compare, and many items may share one. So `answers` remembers
// those sets, by their fingerprints.
pub type Opening { pub readonly cores: CoreSet, answers: Map<u64, Answer> }
  claim every _, answer in @answers { answer.meets == answer.permitted.shares_core(@cores) }

pub fn Opening.new(take cores: CoreSet) -> Opening {
  claim identical(result.cores, cores)

  Opening { cores, answers: Map() }
}

pub fn Opening.meets(edit self, permitted: CoreSet) -> Bool {
  claim never panics
  claim result == permitted.shares_core(@cores) and identical(@cores, old @cores)

  if min(permitted.shape.runs.size, @cores.shape.runs.size) <= few_runs {
    return permitted.meets(@cores)
  }

  // Copies of a set share a Frozen, so `==` doesn't have to read their runs.
  key = permitted.shape.fingerprint
  if @answers.get(key) is some(known) and known.permitted.shape == permitted.shape {
    return known.meets
  }

  meets = permitted.meets(@cores)
  @answers[key] = Answer { permitted, meets }
  meets
}
