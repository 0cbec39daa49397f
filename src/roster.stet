// Keeps each core's queue of tasks, or of interrupts. The two are placed by the same rules, and
// "resident" here means either. A resident is displaced while it's on a core that it doesn't
// permit.
import ./arena { Arena, Id }
import ./core_set { CoreSet }
import ./loads { CoreCount, Loads }
import ./queues { Queues }
import ./waiting_list { WaitingList }

type Resident {
  core: u32,
  permitted: CoreSet,
  is_displaced: Bool = false,
  // Whether a stage made its latest move. Its core can't tell, as it may have left and come back.
  can_undo: Bool = false,
}

// What happened to a resident. If it stayed on its core, from and to are the same.
pub data Move<Kind> {
  id: Id<Kind>,
  from: u32,
  to: u32,
  was_behind: Id<Kind>? = none,  // Its neighbor in the queue that it left.
  was_displaced: Bool,
  is_displaced: Bool,
}

pub type Roster<Kind> {
  residents: Arena<Resident>,
  queues: Queues,
  loads: Loads,
  displaced: WaitingList,
}

pub fn Roster.new(core_count: CoreCount) -> Roster<Kind> {
  Roster {
    residents: Arena.new(),
    queues: Queues.new(core_count),
    loads: Loads.new(core_count),
    displaced: WaitingList.new(),
  }
}

pub fn Roster.count(self, core: Int) -> Size { @loads.count(core) }

pub fn Roster.core_of(self, id: Id<Kind>) -> Int? {
  Int(@residents.at(try @residents.slot_of(id)).core)
}

pub fn Roster.list(self, core: Int) -> List<Id<Kind>> {
  @queues.list(core).map(slot => @id_at(slot))
}

pub fn Roster.add(edit self, take permitted: CoreSet) -> Move<Kind> {
  core = @best_core(permitted)
  slot = @residents.insert(Resident { core, permitted })
  @queues.push_back(core, slot)
  @loads.add(core, 1)
  @settle(slot, core)
}

// Returns false if the resident had already gone.
pub fn Roster.remove(edit self, id: Id<Kind>) -> Bool {
  slot = @residents.slot_of(id) else return false
  @queues.remove(slot)
  @loads.add(@residents.at(slot).core, -1)
  if @residents.at(slot).is_displaced { @displaced.remove(slot) }
  @residents.remove(slot)
  true
}

// Returns none if the resident has gone.
pub fn Roster.set_permitted(edit self, id: Id<Kind>, take permitted: CoreSet) -> Move<Kind>? {
  slot = try @residents.slot_of(id)
  core = @residents.at(slot).core
  better = if permitted.has(core) { none } else { @loads.lightest_of(permitted) }
  @residents.at(slot).permitted = permitted
  if better is some(to) { return @move(slot, u32(to), can_undo: false) }
  @settle(slot, core)
}

// Sends the first of a core's queue to the back, and returns the new first.
pub fn Roster.rotate(edit self, core: Int) -> Id<Kind>? {
  slot = try @queues.first(core)
  @queues.remove(slot)
  @queues.push_back(core, slot)
  @id_at(try @queues.first(core))
}

// Opening a core starts a review of the displaced residents, since any of them may permit it.
pub fn Roster.set_open(edit self, core: Int, is_open: Bool) {
  if is_open and not @loads.is_open(core) { @displaced.start_review() }
  @loads.set_open(core, is_open)
}

pub fn Roster.is_reviewed(self) -> Bool { @displaced.is_reviewed() }

// Looks at one displaced resident, and moves it to the core that opened if it permits that one.
pub fn Roster.review_next(edit self, opened: Int) -> Move<Kind>? {
  slot = try @displaced.review_next()
  if not @residents.at(slot).permitted.has(opened) { return none }
  @move(slot, u32(opened), can_undo: true)
}

// Moves the first of a closed core's queue to the best open core.
pub fn Roster.evict_first(edit self, core: Int) -> Move<Kind>? { @evict(try @queues.first(core)) }

pub fn Roster.evict_second(edit self, core: Int) -> Move<Kind>? {
  @evict(try @queues.after(try @queues.first(core)))
}

// Puts a resident back where it was. Returns none, and leaves it alone, if it has since gone, moved
// again, or been given permitted cores that rule that out.
pub fn Roster.undo(edit self, move: Move<Kind>) -> Move<Kind>? {
  slot = try @residents.slot_of(move.id)
  if not @residents.at(slot).can_undo { return none }
  permitted = @residents.at(slot).permitted
  if not permitted.has(move.from) and @loads.lightest_of(permitted) is not none { return none }

  @queues.remove(slot)
  if move.was_behind is some(id) and @slot_on(move.from, id) is some(ahead) {
    @queues.insert_after(ahead, slot)
  } else {
    @queues.push_front(move.from, slot)
  }

  @reassign(slot, move.from, can_undo: false)
}

fn Roster.slot_on(self, core: u32, id: Id<Kind>) -> u32? {
  slot = try @residents.slot_of(id)
  if @residents.at(slot).core == core { slot } else { none }
}

fn Roster.evict(edit self, slot: u32) -> Move<Kind> {
  @move(slot, @best_core(@residents.at(slot).permitted), can_undo: true)
}

fn Roster.id_at(self, slot: u32) -> Id<Kind> { @residents.id_at(slot) }

fn Roster.best_core(self, permitted: CoreSet) -> u32 {
  u32(@loads.lightest_of(permitted) else @loads.lightest())
}

// Moves a resident to the back of another core's queue.
fn Roster.move(edit self, slot: u32, to: u32, can_undo: Bool) -> Move<Kind> {
  was_behind = @queues.before(slot).map(ahead => @id_at(ahead))
  @queues.remove(slot)
  @queues.push_back(to, slot)
  Move { ..@reassign(slot, to, can_undo), was_behind }
}

// Does the bookkeeping for a resident that has just joined another core's queue.
fn Roster.reassign(edit self, slot: u32, to: u32, can_undo: Bool) -> Move<Kind> {
  from = replace(edit @residents.at(slot).core, to)
  @residents.at(slot).can_undo = can_undo
  @loads.add(from, -1)
  @loads.add(to, 1)
  @settle(slot, from)
}

// Ends every change to a resident's core or permitted cores.
fn Roster.settle(edit self, slot: u32, from: u32) -> Move<Kind> {
  id = @id_at(slot)
  edit resident = @residents.at(slot)
  is_displaced = not resident.permitted.has(resident.core)
  was_displaced = replace(edit resident.is_displaced, is_displaced)
  if is_displaced and not was_displaced { @displaced.add(slot) }
  if was_displaced and not is_displaced { @displaced.remove(slot) }
  Move { id, from, to: resident.core, was_displaced, is_displaced }
}
