// Keeps each core's timers in a binary heap, earliest first. Every timer knows its position, so it
// can be canceled or moved without a search.
import ./arena { Arena, Id }
import ./events { Timer }
import ./loads { CoreCount, Loads }

// A timer that went off, and the core that it went off on.
pub data Fired { timer: Id<Timer>, deadline: Int, core: Int }

type Place { core: u32, position: u32 }
type Entry { deadline: Int, slot: u32 }

pub type Timers { places: Arena<Place>, heaps: List<List<Entry>>, loads: Loads }

pub fn Timers.new(core_count: CoreCount) -> Timers {
  Timers { places: Arena.new(), heaps: List.filled(core_count, []), loads: Loads.new(core_count) }
}

pub fn Timers.count(self, core: Int) -> Size { @heaps[core].size }
pub fn Timers.core_of(self, id: Id<Timer>) -> Int? { Int(@places.at(try @places.slot_of(id)).core) }

// Returns a core's timers in the order that they'll fire.
pub fn Timers.list(self, core: Int) -> List<Id<Timer>> {
  @heaps[core]
    .sorted_by(entry => (entry.deadline, @id_at(entry.slot).number))
    .map(entry => @id_at(entry.slot))
}

pub fn Timers.arm(edit self, wanted_core: Int, deadline: Int) -> Id<Timer> {
  core = if @loads.is_open(wanted_core) { wanted_core } else { @loads.lightest() }
  slot = @places.insert(Place { core: u32(core), position: u32(@heaps[core].size) })
  @push(core, Entry { deadline, slot })
  @id_at(slot)
}

// Returns false if the timer had already fired or been canceled.
pub fn Timers.cancel(edit self, id: Id<Timer>) -> Bool {
  slot = @places.slot_of(id) else return false
  _ = @pull(slot)
  @places.remove(slot)
  true
}

pub fn Timers.fire(edit self, now: Int) -> List<Fired> {
  var fired = List<Fired>()
  for core in 0..@heaps.size {
    while @heaps[core].first() is some(first) and first.deadline <= now {
      Entry { deadline, slot } = @pull(first.slot)
      fired.push(Fired { timer: @id_at(slot), deadline, core })
      @places.remove(slot)
    }
  }

  fired.sort_by(each => (each.deadline, each.timer.number))
  fired
}

pub fn Timers.set_open(edit self, core: Int, is_open: Bool) { @loads.set_open(core, is_open) }

// Moves one timer off a closed core, and returns it with its new core. It takes the heap's last,
// which leaves the rest in order.
pub fn Timers.evict(edit self, core: Int) -> (Id<Timer>, Int)? {
  slot = (try @heaps[core].last()).slot
  to = @loads.lightest()
  @push(to, @pull(slot))
  (@id_at(slot), to)
}

// Returns the core that the timer was on, or none if it has fired or been canceled.
pub fn Timers.move_to(edit self, id: Id<Timer>, core: Int) -> Int? {
  slot = try @places.slot_of(id)
  from = Int(@places.at(slot).core)
  @push(core, @pull(slot))
  from
}

fn Timers.id_at(self, slot: u32) -> Id<Timer> { @places.id_at(slot) }

fn Timers.push(edit self, core: Int, entry: Entry) {
  @loads.add(core, 1)
  @places.at(entry.slot).core = u32(core)
  edit heap = @heaps[core]
  heap.push(entry)
  settle(edit heap, edit @places, heap.size - 1)
}

// Takes a timer out of its core's heap.
fn Timers.pull(edit self, slot: u32) -> Entry {
  Place { core, position } = @places.at(slot)
  @loads.add(core, -1)
  edit heap = @heaps[core]
  entry = heap.swap_remove(position)
  if position < heap.size { settle(edit heap, edit @places, position) }
  entry
}

// Restores the heap's order, given that only the entry at start may be out of place.
fn settle(edit heap: [Entry], edit places: Arena<Place>, start: Int) {
  entry = heap[start]
  var hole = start
  while next_hole(heap, hole, entry.deadline) is some(next) {
    heap[hole] = heap[next]
    places.at(heap[hole].slot).position = u32(hole)
    hole = next
  }

  heap[hole] = entry
  places.at(entry.slot).position = u32(hole)
}

// Returns the parent or child that would be out of order with this deadline in the hole, if any.
fn next_hole(heap: [Entry], hole: Int, deadline: Int) -> Int? {
  parent = (hole - 1) / 2
  if hole > 0 and heap[parent].deadline > deadline { return parent }

  var child = 2 * hole + 1
  if child + 1 < heap.size {
    child += Int(heap[child + 1].deadline < heap[child].deadline)
  }

  if child < heap.size and heap[child].deadline < deadline { child } else { none }
}
