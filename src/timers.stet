// Keeps each core's timers in a binary heap, earliest first. Every timer knows its position, so it
// can be canceled or moved without a search.
import ./alarms { Alarms }
import ./arena { Arena, Id }
import ./events { Timer }
import ./high_water { HighWater }
import ./limits { too_many_items }
import ./loads { CoreCount, Loads }

// A timer that went off, and the core that it went off on.
pub data Fired { timer: Id<Timer>, deadline: Int, core: Int }

type Place { core: u32, position: u32 }
type Entry { deadline: Int, slot: u32 }

// One core's timers. It gives back its spare memory as they leave.
type TimerHeap { entries: List<Entry> = [], high_water: HighWater = HighWater.new() }

// Leaves the last entry in the gap, for sift to put in order.
fn TimerHeap.swap_remove(edit self, position: Int) -> Entry {
  entry = @entries.swap_remove(position)
  if @high_water.has_ebbed(from: @entries.size + 1, to: @entries.size) { @entries.shrink_to_fit() }
  entry
}

// is_valid isn't a claim on the type, since a timer that's being moved is briefly in no heap.
pub type Timers {
  places: Arena<Place>,
  heaps: List<TimerHeap>,
  alarms: Alarms,
  pub readonly loads: Loads,
}
  claim every pub method { @is_valid() }
  claim every pub method except [set_open] { @loads.only_fills_open_cores((old self).loads) }

pub fn Timers.new(core_count: CoreCount) -> Timers {
  claim result.is_valid() and result.loads.core_count() == core_count
  claim every core in 0..core_count { result.loads.accepts(core) }
  claim every id: Id<Timer> { result.find(id) is none }

  Timers {
    places: Arena.new(),
    heaps: List.filled(core_count, TimerHeap {}),
    alarms: Alarms.new(core_count),
    loads: Loads.new(core_count),
  }
}

pub fn Timers.count(self, core: Int) -> Size { @heaps[core].entries.size }
pub fn Timers.core_of(self, id: Id<Timer>) -> Int? { Int(@places.at(try @places.slot_of(id)).core) }

// Returns a core's timers in the order that they'll fire.
pub fn Timers.list(self, core: Int) -> List<Id<Timer>> {
  proved require @is_valid()
  claim every id in result { @find(id)?.core == core }
  claim every id: Id<Timer> {
    if @find(id)?.core == core { result.has(id) }
  }

  claim result.all_distinct(id => id)

  @heaps[core].entries
    .sorted_by(entry => (entry.deadline, @id_at(entry.slot).number))
    .map(entry => @id_at(entry.slot))
}

pub fn Timers.arm(edit self, wanted_core: Int, deadline: Int) -> Id<Timer> {
  proved require @is_valid() and 0 <= wanted_core < @loads.core_count()
  claim (old self).find(result) is none and @keeps_others(old self, result)
  claim @find(result) is some(armed) and armed.deadline == deadline and @loads.accepts(armed.core)
  claim if @loads.accepts(wanted_core) { @find(result)?.core == wanted_core }

  core = if @loads.is_open(wanted_core) { wanted_core } else { @loads.lightest() }
  slot = @places.insert(Place { core: u32(core), position: u32(@heaps[core].entries.size) })
  @push(core, Entry { deadline, slot })
  @id_at(slot)
}

// Returns false if the timer had already fired or been canceled.
pub fn Timers.cancel(edit self, id: Id<Timer>) -> Bool {
  proved require @is_valid()
  claim result == ((old self).find(id) is not none)
  claim if result {
    @find(id) is none and @keeps_others(old self, id)
  } else {
    identical(self, old self)
  }

  slot = @places.slot_of(id) else return false
  _ = @pull(slot)
  @places.remove(slot)
  true
}

pub fn Timers.fire(edit self, now: Int) -> List<Fired> {
  proved require @is_valid()
  claim @has_fired(old self, result)
  claim every timer in result { timer.deadline <= now }
  claim every id: Id<Timer> {
    if @find(id) is some(armed) { armed.deadline > now }
  }

  var fired = List<Fired>()
  while @alarms.first_due(now) is some(core) {
    invariant @has_fired(old self, fired) and every timer in fired { timer.deadline <= now }

    // Finishing a core while its heap is in the cache is faster than going by deadline.
    while @heaps[core].entries.first() is some(first) and first.deadline <= now {
      invariant @has_fired(old self, fired) and every timer in fired { timer.deadline <= now }

      timer = @id_at(first.slot)
      fired.push(Fired { timer, deadline: first.deadline, core })
      _ = @cancel(timer)
    }
  }

  prove every id: Id<Timer> {
    if @find(id) is some(armed) { armed.deadline > now }
  } by {
    if @places.find(id) is some(place) {
      first_is_earliest(@heaps[place.core].entries, place.position)
    }
  }

  fired.sort_by(each => (each.deadline, each.timer.number))
  fired
}

pub fn Timers.set_open(edit self, core: Int, is_open: Bool) {
  proved require @is_valid() and 0 <= core < @loads.core_count()
  proved require is_open or @loads.has_open_core_besides(core)
  claim @keeps_all(old self) and @loads.has_set_open((old self).loads, core, is_open)

  @loads.set_open(core, is_open)
}

// Moves one timer off a closed core, and returns it with its new core. It takes the heap's last,
// which leaves the rest in order.
pub fn Timers.evict(edit self, core: Int) -> (Id<Timer>, Int)? {
  proved require @is_valid() and @loads.is_closed(core)
  claim never panics except [too_many_items]
  claim if result is some((id, to)) {
    @has_moved(old self, id, core, to) and @loads.load(core) == (old self).loads.load(core) - 1
  } else {
    @loads.load(core) == 0 and identical(self, old self)
  }

  slot = (try @heaps[core].entries.last()).slot
  to = @loads.lightest()
  @push(to, @pull(slot))
  (@id_at(slot), to)
}

// Returns the core that the timer was on, or none if it has fired or been canceled.
pub fn Timers.move_to(edit self, id: Id<Timer>, core: Int) -> Int? {
  proved require @is_valid() and @loads.accepts(core)
  claim never panics except [too_many_items]
  claim if result is some(from) {
    @has_moved(old self, id, from, core)
  } else {
    @find(id) is none and identical(self, old self)
  }

  slot = try @places.slot_of(id)
  from = Int(@places.at(slot).core)
  @push(core, @pull(slot))
  from
}

fn Timers.id_at(self, slot: u32) -> Id<Timer> { @places.id_at(slot) }

fn Timers.push(edit self, core: Int, entry: Entry) {
  proved require 0 <= core < @loads.core_count()
  claim never panics except [too_many_items]
  proved require @is_valid_but(entry.slot) and @places.get(entry.slot) is not none
  claim @is_valid() and @keeps_slots_but(old self, entry.slot)
  claim @armed_at(entry.slot) == Armed { core, deadline: entry.deadline }
  claim @loads.has_added((old self).loads, core, 1)

  @loads.add(core, 1)
  @places.at(entry.slot).core = u32(core)
  edit heap = @heaps[core].entries
  heap.push(entry)
  sift(edit heap, edit @places, heap.size - 1)
  @alarms.set(core, heap[0].deadline)
}

// Takes a timer out of its core's heap.
fn Timers.pull(edit self, slot: u32) -> Entry {
  proved require @is_valid() and @places.get(slot) is not none
  claim never panics except [too_many_items]
  claim @is_valid_but(slot) and @keeps_slots_but(old self, slot) and result.slot == slot
  claim (old self).armed_at(slot) is some(armed)
    and armed.deadline == result.deadline
    and @loads.has_added((old self).loads, armed.core, -1)

  Place { core, position } = @places.at(slot)
  @loads.add(core, -1)
  entry = @heaps[core].swap_remove(position)
  edit heap = @heaps[core].entries
  if position < heap.size { sift(edit heap, edit @places, position) }
  @alarms.set(core, heap.first()?.deadline)
  entry
}

// Restores the heap's order, given that only the entry at start may be out of place.
fn sift(edit heap: [Entry], edit places: Arena<Place>, start: Int) {
  proved require 0 <= start < heap.size and is_indexed_around(heap, places, start, heap[start])
  proved require is_ordered_around(heap, start) and heap.size < 1 << 32
  claim never panics
  claim terminates
  claim is_ordered(heap)
  claim every at, entry in heap { places.get(entry.slot)?.position == at }
  claim every slot: u32 {
    entry_of(heap, places, slot)
      == entry_around(old heap, old places, start, (old heap)[start], slot)
  }

  claim every slot: u32 { is_place_kept(old heap, old places, places, start, slot) }

  entry = heap[start]
  var hole = start
  while next_hole(heap, hole, entry.deadline) is some(next) {
    decreases if hole > 0 and heap[(hole - 1) / 2].deadline > entry.deadline {
      heap.size + hole
    } else {
      heap.size - hole
    }

    invariant 0 <= hole < heap.size and is_indexed_around(heap, places, hole, entry)
    invariant is_ordered_around(heap, hole)

    // Moving the hole loses no timer.
    invariant every slot: u32 {
      entry_around(heap, places, hole, entry, slot)
        == entry_around(old heap, old places, start, entry, slot)
    }

    heap[hole] = heap[next]
    places.at(heap[hole].slot).position = u32(hole)
    hole = next
  }

  heap[hole] = entry
  places.at(entry.slot).position = u32(hole)
}

// Returns the parent or child that would be out of order with this deadline in the hole, if any.
fn next_hole(heap: [Entry], hole: Int, deadline: Int) -> Int? {
  parent = (hole - 1) / 2
  if hole > 0 and heap[parent].deadline > deadline { return parent }

  var child = 2 * hole + 1
  if child + 1 < heap.size {
    child += Int(heap[child + 1].deadline < heap[child].deadline)
  }

  if child < heap.size and heap[child].deadline < deadline { child } else { none }
}

// For proofs

pub spec data Armed { core: Int, deadline: Int }

pub spec fn Timers.find(self, id: Id<Timer>) -> Armed? {
  if @places.find(id) is none { none } else { @armed_at(id.slot_number()) }
}

spec fn Timers.armed_at(self, slot: u32) -> Armed? {
  core = (try @places.get(slot)).core
  entry = try entry_of((try @heaps.get(core)).entries, @places, slot)
  Armed { core, deadline: entry.deadline }
}

// Each timer is in one heap, at the place that's recorded for it, and the heaps hold nothing else.
pub spec fn Timers.is_valid(self) -> Bool {
  @has_valid_heaps()
    and every slot: u32 { (@places.get(slot) is none) == (@armed_at(slot) is none) }
}

spec fn Timers.is_valid_but(self, pulled: u32) -> Bool {
  @has_valid_heaps() and @armed_at(pulled) is none and every slot: u32 {
    slot == pulled or (@places.get(slot) is none) == (@armed_at(slot) is none)
  }
}

spec fn Timers.has_valid_heaps(self) -> Bool {
  @heaps.size == @loads.core_count()
    and @loads.has_open_core()
    and @has_alarms_set()
    and every core, heap in @heaps {
      entries = heap.entries
      entries.size == @loads.load(core) and is_ordered(entries) and every at, entry in entries {
        @places.get(entry.slot) is some(place) and place.core == core and place.position == at
      }
    }
}

spec fn Timers.has_alarms_set(self) -> Bool {
  @alarms.core_count == @heaps.size
    and every core, heap in @heaps { @alarms.deadline(core) == heap.entries.first()?.deadline }
}

pub spec fn Timers.keeps_all(self, before: Timers) -> Bool {
  every id: Id<Timer> { @find(id) == before.find(id) }
}

pub spec fn Timers.keeps_others(self, before: Timers, id: Id<Timer>) -> Bool {
  every other: Id<Timer> { other == id or @find(other) == before.find(other) }
}

// None has come or gone or has another deadline.
pub spec fn Timers.has_same_deadlines(self, before: Timers) -> Bool {
  every id: Id<Timer> { @find(id)?.deadline == before.find(id)?.deadline }
}

// Every timer that has been armed or moved since is on a core that was open.
pub spec fn Timers.has_placed_well(self, before: Timers) -> Bool {
  every id: Id<Timer> {
    if @find(id) is some(armed) and before.find(id)?.core != armed.core {
      before.loads.accepts(armed.core)
    }
  }
}

spec fn Timers.keeps_slots_but(self, before: Timers, slot: u32) -> Bool {
  every other: u32 {
    @places.number_at(other) == before.places.number_at(other)
      and (other == slot or @armed_at(other) == before.armed_at(other))
  }
}

pub spec fn Timers.has_moved(self, before: Timers, id: Id<Timer>, from: Int, to: Int) -> Bool {
  before.find(id) is some(armed)
    and armed.core == from
    and @loads.accepts(to)
    and @find(id) == Armed { core: to, deadline: armed.deadline }
    and @keeps_others(before, id)
}

// The list has each timer that has gone, once, as it was. The other timers haven't changed.
pub spec fn Timers.has_fired(self, before: Timers, fired: [Fired]) -> Bool {
  fired.all_distinct(each => each.timer)
    and (every each in fired {
      @find(each.timer) is none
        and before.find(each.timer) == Armed { core: each.core, deadline: each.deadline }
    })
    and every id: Id<Timer> {
      @find(id) == before.find(id) or fired.any(each => each.timer == id)
    }
}

spec fn entry_of(heap: [Entry], places: Arena<Place>, slot: u32) -> Entry? {
  entry = try heap.get((try places.get(slot)).position)
  if entry.slot == slot { entry } else { none }
}

spec fn is_ordered(heap: [Entry]) -> Bool {
  every at in 1..heap.size { heap[(at - 1) / 2].deadline <= heap[at].deadline }
}

// The rest describe a heap while sift is looking for the place of `moving`.

spec fn entry_around(
  heap: [Entry],
  places: Arena<Place>,
  hole: Int,
  moving: Entry,
  slot: u32,
) -> Entry? {
  if slot == moving.slot { return moving }
  if places.get(slot)?.position == hole { none } else { entry_of(heap, places, slot) }
}

spec fn is_indexed_around(heap: [Entry], places: Arena<Place>, hole: Int, moving: Entry) -> Bool {
  places.get(moving.slot) is not none and every at, entry in heap {
    at == hole or (entry.slot != moving.slot and places.get(entry.slot)?.position == at)
  }
}

spec fn is_ordered_around(heap: [Entry], hole: Int) -> Bool {
  every at in 1..heap.size {
    parent = (at - 1) / 2
    above = if parent == hole { (hole - 1) / 2 } else { parent }
    at == hole or above == hole or heap[above].deadline <= heap[at].deadline
  }
}

// Only a position may have changed, and only if the slot is in this heap.
spec fn is_place_kept(
  heap: [Entry],
  before: Arena<Place>,
  places: Arena<Place>,
  start: Int,
  slot: u32,
) -> Bool {
  places.number_at(slot) == before.number_at(slot)
    and places.get(slot)?.core == before.get(slot)?.core
    and (places.get(slot) == before.get(slot)
      or (heap.get(start) is some(moving)
        and entry_around(heap, before, start, moving, slot) is not none))
}

proof fn first_is_earliest(heap: [Entry], at: Int) {
  require is_ordered(heap), 0 <= at < heap.size
  decreases at
  claim heap[0].deadline <= heap[at].deadline

  if at > 0 { first_is_earliest(heap, (at - 1) / 2) }
}
