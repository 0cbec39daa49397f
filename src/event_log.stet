// The events that a machine's caller has yet to take. For proofs, it also follows what a reader of
// every event so far would believe about each item.
import ./events { Call, Event, Item }
import ./roster { Move }

// Where the log last put an item, and the core that its notice names, until it regains its own.
pub data Sighting { core: Int, notice: Int? = none }

pub type EventLog {
  pub readonly events: List<Event> = [],
  pub readonly sightings: ProofOnly<SpecMap<Item, Sighting>> =
    proof_only(SpecMap<Item, Sighting>()),
}

pub fn EventLog.new() -> EventLog { EventLog {} }

pub fn EventLog.take_all(edit self) -> List<Event> {
  claim result == old @events and @events == [] and identical(@sightings, old @sightings)

  replace(edit @events, [])
}

// A new item's first core isn't an event, since the caller can ask for it. This only tells proofs.
pub fn EventLog.introduce(edit self, item: Item, core: ProofOnly<Int>) {
  claim @events == old @events and @has_only_seen(old self, item, Sighting { core })

  @sightings = proof_only(@sightings.with_entry(item, Sighting { core }))
}

pub fn EventLog.push(edit self, event: Event) {
  proved require @can_follow(event)
  claim @shows_at_most(old self, Int(event is :moved(_, _, _)), Int(event is :drained(_)))
  claim every core: Int {
    @drained_on(core) == (old self).drained_on(core) + drained_by(event, core)
  }

  claim every item: Item {
    @moves_of(item) == (old self).moves_of(item) + Int(is_move_of(event, item))
  }

  claim @events == old @events + [event] and identical(@sightings, after(old @sightings, event))

  @events.push(event)
  @sightings = proof_only(after(@sightings, event))
}

// Logs what happened to a task or an interrupt. One that's still displaced gets a new notice.
pub fn EventLog.report<Kind>(edit self, item: Item, move: Move<Kind>) {
  proved require @sighting(item) == sighting_on(move.from, move.was_displaced)
  claim @shows_at_most(old self, moves: 1, drains: 0)
  claim every core: Int { @drained_on(core) == (old self).drained_on(core) }
  claim every other: Item {
    @moves_of(other) <= (old self).moves_of(other) + Int(other == item)
  }

  claim @has_only_seen(old self, item, sighting_on(move.to, move.is_displaced))
  claim (old @events).is_prefix_of(@events)
  claim if move.is_displaced {
    @events.size > old @events.size and @events.last() == :displaced(item, move.to)
  }

  if move.from != move.to { @push(:moved(item, move.from, move.to)) }
  if move.is_displaced {
    @push(:displaced(item, move.to))
  } else if move.was_displaced {
    @push(:regained(item, move.to))
  }
}

// For proofs

pub spec fn EventLog.sighting(self, item: Item) -> Sighting? { @sightings.get(item) }

pub spec fn EventLog.move_count(self) -> Int { @events.count(event => event is :moved(_, _, _)) }
pub spec fn EventLog.drain_count(self) -> Int { @events.count(event => event is :drained(_)) }

pub spec fn EventLog.moves_of(self, item: Item) -> Int {
  @events.count(event => is_move_of(event, item))
}

spec fn is_move_of(event: Event, item: Item) -> Bool {
  event is :moved(moved, _, _) and moved == item
}

// Whether the events since then show at most this many moves and drained calls.
pub spec fn EventLog.shows_at_most(self, before: EventLog, moves: Int, drains: Int) -> Bool {
  @move_count() <= before.move_count() + moves
    and @drain_count() <= before.drain_count() + drains
    and (moves > 0 or every item: Item { @moves_of(item) == before.moves_of(item) })
}

// The calls that the events show this core to have run, oldest first.
pub spec fn EventLog.drained_on(self, core: Int) -> [Call] {
  @events.flat_map(event => drained_by(event, core))
}

spec fn drained_by(event: Event, core: Int) -> [Call] {
  if event is :drained(call) and call.to == core { [call] } else { [] }
}

// What a reader who's up to date believes of a task or an interrupt.
pub spec fn sighting_on(core: u32, is_displaced: Bool) -> Sighting {
  Sighting { core, notice: if is_displaced { Int(core) } else { none } }
}

pub spec fn EventLog.has_only_seen(self, before: EventLog, item: Item, now: Sighting) -> Bool {
  every other: Item {
    @sighting(other) == if other == item { now } else { before.sighting(other) }
  }
}

// An event never contradicts those before it.
pub spec fn EventLog.can_follow(self, event: Event) -> Bool {
  match event {
    :moved(item, from, _) => @sighting(item)?.core == from
    :displaced(item, core) => @sighting(item)?.core == core
    :regained(item, core) =>
      @sighting(item) is some(seen) and seen.core == core and seen.notice is not none
    else => true
  }
}

spec fn after(sightings: SpecMap<Item, Sighting>, event: Event) -> SpecMap<Item, Sighting> {
  match event {
    :moved(item, _, to) =>
      sightings.with_entry(item, Sighting { core: to, notice: sightings.get(item)?.notice })
    :displaced(item, core) => sightings.with_entry(item, Sighting { core, notice: core })
    :regained(item, core) => sightings.with_entry(item, Sighting { core })
    else => sightings
  }
}
