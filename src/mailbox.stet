// One core's pending calls, oldest first. It gives back its spare memory as they leave.
import ./event_log { EventLog }
import ./events { Call }
import ./high_water { HighWater }

pub type Mailbox { calls: Deque<Call> = Deque(), high_water: HighWater = HighWater.new() }

pub fn Mailbox.new() -> Mailbox {
  claim result.count() == 0

  Mailbox {}
}

pub fn Mailbox.count(self) -> Size { @calls.size }
pub fn Mailbox.list(self) -> List<Call> { @calls.map(call => call) }
pub fn Mailbox.push(edit self, call: Call) { @calls.push_back(call) }

pub fn Mailbox.take_all(edit self) -> List<Call> {
  claim never panics
  claim result == (old self).items() and @count() == 0

  calls = @list()
  @calls.clear()
  @trim(had: calls.size)
  calls
}

// Runs the oldest calls, up to this many, which the log then shows as drained on their core.
pub fn Mailbox.drain(edit self, limit: Int, edit log: EventLog, core: ProofOnly<Int>) {
  proved require limit >= 0 and every call in @items() { call.to == core }
  claim never panics
  claim @count() == max((old self).count() - limit, 0)
  claim @has_drained(old self, log, old log, core)
  claim log.shows_at_most(old log, moves: 0, drains: limit)
  claim identical(log.sightings, old log.sightings) and (old log.events).is_prefix_of(log.events)

  had = @calls.size
  for done in 0..limit {
    invariant @calls.size == had - done and @has_drained(old self, log, old log, core)
    invariant log.shows_at_most(old log, moves: 0, drains: done)

    call = @calls.pop_front() else break
    log.push(:drained(call))
  }

  @trim(had)
}

fn Mailbox.trim(edit self, had: Size) {
  claim never panics
  claim @count() == (old self).count() and identical(@items(), (old self).items())

  if @high_water.has_ebbed(from: had, to: @calls.size) { @calls.shrink_to_fit() }
}

// For proofs

pub spec fn Mailbox.items(self) -> [Call] { @calls.items() }

// Just the calls that have left the front are in the log, and the rest are still for this core.
spec fn Mailbox.has_drained(
  self,
  before: Mailbox,
  log: EventLog,
  log_before: EventLog,
  core: Int,
) -> Bool {
  log.drained_on(core) + @items() == log_before.drained_on(core) + before.items()
    and (every other: Int {
      other == core or log.drained_on(other) == log_before.drained_on(other)
    })
    and every call in @items() { call.to == core }
}
