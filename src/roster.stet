// Keeps each core's queue of tasks, or of interrupts. The two are placed by the same rules, and
// "resident" here means either. A resident is displaced while it's on a core that it doesn't
// permit, and waiting_list.stet says in what order those return.
import ./arena { Arena, Id }
import ./core_set { CoreSet }
import ./homes { Homes, unless_in }
import ./limits { too_many_items }
import ./loads { CoreCount, Loads }
import ./opening { Opening }
import ./queues { Queues }
import ./waiting_list { WaitingList }

pub data Resident {
  core: u32,
  permitted: CoreSet,
  is_displaced: Bool = false,
  // Whether a stage made its latest move. Its core can't tell, as it may have left and come back.
  can_undo: Bool = false,
}

// What happened to a resident. If it stayed on its core, from and to are the same.
pub data Move<Kind> {
  id: Id<Kind>,
  from: u32,
  to: u32,
  was_behind: Id<Kind>? = none,     // Its neighbor in the queue that it left.
  waited_behind: Id<Kind>? = none,  // Its neighbor in the waiting list, if it left that.
  was_displaced: Bool,
  is_displaced: Bool,
}

// is_valid isn't a claim on the type, since the private helpers are called part way through a move.
pub type Roster<Kind> {
  residents: Arena<Resident>,
  queues: Queues,
  pub readonly loads: Loads,
  pub readonly displaced: WaitingList,
  pub readonly homes: Homes,
  no_cores: CoreSet = CoreSet.of([]),
  // The cores that the latest review is for.
  pub readonly opening: Opening = Opening.new(CoreSet.of([])),
}
  claim every pub method { @is_valid() }
  // Nothing else opens or closes a core, or adds to a closed one.
  claim every pub method except [open, close] {
    @loads.only_fills_open_cores((old self).loads) and identical(@opening.cores, old @opening.cores)
  }
  // Nothing else makes a review longer.
  claim every pub method except [open, close] { @displaced.unreviewed <= old @displaced.unreviewed }
  claim every pub method except [remove, set_permitted, evict_first, evict_second, forget_homes] {
    identical(@homes, old @homes)
  }

pub fn Roster.new(core_count: CoreCount) -> Roster<Kind> {
  claim result.is_valid()
    and result.has_nothing_to_return()
    and result.loads.core_count() == core_count
  claim every core in 0..core_count { result.loads.accepts(core) }
  claim every id: Id<Kind> { result.find(id) is none }

  Roster {
    residents: Arena.new(),
    queues: Queues.new(core_count),
    loads: Loads.new(core_count),
    displaced: WaitingList.new(),
    homes: Homes.new(core_count),
  }
}

pub fn Roster.count(self, core: Int) -> Size { @loads.count(core) }

pub fn Roster.core_of(self, id: Id<Kind>) -> Int? {
  claim result == @core(id)

  Int(@residents.at(try @residents.slot_of(id)).core)
}

pub fn Roster.home_of(self, id: Id<Kind>) -> Int? {
  claim result == @home(id)

  @homes.of(try @residents.slot_of(id))
}

pub fn Roster.list(self, core: Int) -> List<Id<Kind>> {
  proved require @is_valid() and 0 <= core < @loads.core_count()
  claim every id in result { @core(id) == core }
  claim every id: Id<Kind> {
    if @core(id) == core { result.has(id) }
  }

  claim result.all_distinct(id => id)

  @queues.list(core).map(slot => @id_at(slot))
}

pub fn Roster.add(edit self, take permitted: CoreSet) -> Move<Kind> {
  proved require @is_valid() and @loads.has_all(permitted)
  claim (old self).find(result.id) is none and @has_placed(old self, result)
  claim result.from == result.to and not result.was_displaced and @has_placed_well(old self)
  claim identical(@find(result.id)?.permitted, some(permitted)) and @home(result.id) is none

  core = @best_core(permitted)
  slot = @residents.insert(Resident { core, permitted })
  @queues.push_back(core, slot)
  @loads.add(core, 1)
  @update_displaced(slot, core)
}

// Returns false if the resident had already gone.
pub fn Roster.remove(edit self, id: Id<Kind>) -> Bool {
  proved require @is_valid()
  claim result == ((old self).find(id) is not none)
  claim if result {
    @find(id) is none and @keeps_others(old self, id) and @keeps_other_homes(old self, id)
  } else {
    identical(self, old self)
  }

  slot = @residents.slot_of(id) else return false
  @queues.remove(slot)
  @loads.add(@residents.at(slot).core, -1)
  if @residents.at(slot).is_displaced { @displaced.remove(slot) }
  @homes.forget(slot)
  @residents.at(slot).permitted = @no_cores  // A vacant slot would keep the old set in memory.
  @residents.remove(slot)
  true
}

// Returns none if the resident has gone.
pub fn Roster.set_permitted(edit self, id: Id<Kind>, take permitted: CoreSet) -> Move<Kind>? {
  proved require @is_valid() and @loads.has_all(permitted)
  claim if result is some(move) {
    move.id == id
      and (old self).is_start_of(move)
      and @has_placed(old self, move)
      and identical(@find(id)?.permitted, some(permitted))
      and @find(id) is some(resident)
      and (@may_place(resident) or (move.to == move.from and not @loads.accepts(move.to)))
      and @home(id) is none
      and @keeps_other_homes(old self, id)
  } else {
    @find(id) is none and identical(self, old self)
  }

  slot = try @residents.slot_of(id)
  core = @residents.at(slot).core
  better = if permitted.has(core) { none } else { @loads.lightest_of(permitted) }
  @residents.at(slot).permitted = permitted
  @homes.forget(slot)
  if better is some(to) { return @move(slot, u32(to), can_undo: false) }
  @update_displaced(slot, core)
}

// Sends the first of a core's queue to the back, and returns the new first.
pub fn Roster.rotate(edit self, core: Int) -> Id<Kind>? {
  proved require @is_valid() and 0 <= core < @loads.core_count()
  claim @keeps_all(old self)

  slot = try @queues.first(core)
  @queues.remove(slot)
  @queues.push_back(core, slot)
  @id_at(try @queues.first(core))
}

// Opening a core starts a review of the displaced residents, since any of them may permit it.
// `among` has the cores that open with it, and share that review.
pub fn Roster.open(edit self, core: Int, among: CoreSet) {
  proved require @is_valid() and @loads.is_closed(core) and among.includes(core)
  proved require @has_nothing_to_return() or identical(@opening.cores, among)
  claim @keeps_all(old self) and @loads.has_set_open((old self).loads, core, true)
  claim identical(@opening.cores, among)

  @loads.set_open(core, true)
  @opening = Opening.new(among)
  @displaced.start_review()
}

// A rollback may close a core part way through its review.
pub fn Roster.close(edit self, core: Int) {
  proved require @is_valid() and 0 <= core < @loads.core_count()
  proved require @loads.has_open_core_besides(core)
  claim @keeps_all(old self) and @loads.has_set_open((old self).loads, core, false)
  claim identical(@opening.cores, old @opening.cores)
  claim (@displaced.unreviewed == 0) == (old @displaced.unreviewed == 0)

  @loads.set_open(core, false)
  @displaced.rewind_review()
}

pub fn Roster.is_reviewed(self) -> Bool { @displaced.is_reviewed() }

// Looks at one displaced resident, and moves it to the best core that it permits, if one is open.
// This is inline, as is Opening.core_for, since a call would cost a third as much as the look.
pub inline fn Roster.review_next(edit self) -> Move<Kind>? {
  proved require @is_valid()
  claim never panics except [too_many_items]
  claim @displaced.unreviewed == max(old @displaced.unreviewed - 1, 0)
  claim if result is some(move) {
    @has_moved(old self, move)
      and @opening.cores.includes(move.to)
      and move.was_displaced
      and not move.is_displaced
      and @find(move.id)?.can_undo == true
      and move.from != move.to
      and (old self).loads.load(move.from) > 0
  } else {
    @keeps_all(old self)
  }

  slot = try @displaced.review_next()
  to = try @opening.core_for(@residents.at(slot).permitted, @loads)
  prove @waits_if_displaced(slot) and @only_residents_wait()
  prove if @queues.before(slot) is some(ahead) { @residents.get(ahead) is not none }
  move = @move(slot, u32(to), can_undo: true)
  prove @residents.keeps_others(old @residents, slot)
    and @displaced.keeps_others(old @displaced, slot)

  move
}

// Moves the first of a closed core's queue to the best open core. With gives_home, the closed core
// becomes its home, if it permits that core and has none.
pub fn Roster.evict_first(edit self, core: Int, gives_home: Bool, is_running: Bool) -> Move<Kind>? {
  proved require @is_valid() and @loads.is_closed(core)
  claim never panics except [too_many_items]
  claim @has_evicted(old self, core, result)
    and (result is none) == ((old self).loads.load(core) == 0)
  claim @has_given_home(old self, result?.id, gives_home)

  @evict(try @queues.first(core), gives_home, is_running)
}

pub fn Roster.evict_second(edit self, core: Int, gives_home: Bool) -> Move<Kind>? {
  proved require @is_valid() and @loads.is_closed(core)
  claim never panics except [too_many_items]
  claim @has_evicted(old self, core, result)
    and (result is none) == ((old self).loads.load(core) <= 1)
  claim @has_given_home(old self, result?.id, gives_home)

  @evict(try @queues.after(try @queues.first(core)), gives_home, is_running: false)
}

// Moves the resident that has this rank in coming home to a core, unless it has lost that home.
pub fn Roster.bring_home(edit self, core: Int, rank: Int) -> Move<Kind>? {
  proved require @is_valid() and @loads.accepts(core) and 0 <= rank < @homes.given(core)
  claim never panics except [too_many_items]
  claim every id: Id<Kind> {
    (result?.id == id) == ((old self).home(id) == core and (old self).rank(id) == rank)
  }

  claim if result is some(move) {
    @has_moved(old self, move)
      and move.to == core
      and not move.is_displaced
      and @find(move.id)?.can_undo == true
  } else {
    @keeps_all(old self)
  }

  @move(try @homes.at_rank(core, rank), u32(core), can_undo: true)
}

pub fn Roster.forget_homes(edit self, cores: CoreSet) {
  proved require @is_valid() and @loads.has_all(cores)
  claim identical(self, Roster { ..old self, homes: @homes })
  claim every id: Id<Kind> { @home(id) == unless_in(cores, (old self).home(id)) }
  claim @homes.keeps_other_cores(old @homes, cores)

  @homes.forget_cores(cores)
}

// Puts a resident back where it was, in its queue and among the displaced. Returns none, and leaves
// it alone, if it has since gone, moved again, or been given permitted cores that rule that out, or
// if that core is now closed.
pub fn Roster.undo(edit self, move: Move<Kind>) -> Move<Kind>? {
  proved require @is_valid() and move.from < @loads.core_count() and move.was_behind != move.id
  proved require @can_undo_moves()
  claim never panics except [too_many_items]
  claim (result is not none)
    == ((old self).find(move.id) is some(resident)
      and resident.can_undo
      and (old self).may_place(Resident { ..resident, core: move.from }))
  claim if result is some(back) {
    @has_moved(old self, back) and back.id == move.id and back.to == move.from
  } else {
    @keeps_all(old self)
  }

  slot = try @residents.slot_of(move.id)
  if not @residents.at(slot).can_undo or not @loads.is_open(move.from) { return none }
  permitted = @residents.at(slot).permitted
  if not permitted.has(move.from) and @loads.lightest_of(permitted) is not none { return none }

  @queues.remove(slot)
  if move.was_behind is some(id) and @slot_on(move.from, id) is some(ahead) {
    @queues.insert_after(ahead, slot)
  } else {
    @queues.push_front(move.from, slot)
  }

  waited_behind = @waiting_slot(move.waited_behind)
  back = @reassign(slot, move.from, can_undo: false)
  if back.is_displaced and not back.was_displaced { @displaced.put_behind(slot, waited_behind) }
  back
}

fn Roster.waiting_slot(self, id: Id<Kind>?) -> u32? {
  slot = try @residents.slot_of(try id)
  if @residents.at(slot).is_displaced { slot } else { none }
}

fn Roster.slot_on(self, core: u32, id: Id<Kind>) -> u32? {
  slot = try @residents.slot_of(id)
  if @residents.at(slot).core == core { slot } else { none }
}

fn Roster.evict(edit self, slot: u32, gives_home: Bool, is_running: Bool) -> Move<Kind> {
  proved require @is_valid() and @residents.get(slot) is not none

  move = @move(slot, @best_core(@residents.at(slot).permitted), can_undo: true)
  if gives_home and not move.was_displaced and @homes.of(slot) is none {
    @homes.give(slot, move.from, is_running)
  }

  move
}

fn Roster.id_at(self, slot: u32) -> Id<Kind> { @residents.id_at(slot) }

fn Roster.best_core(self, permitted: CoreSet) -> u32 {
  proved require @loads.has_open_core() and @loads.has_all(permitted)

  u32(@loads.lightest_of(permitted) else @loads.lightest())
}

// Moves a resident to the back of another core's queue.
fn Roster.move(edit self, slot: u32, to: u32, can_undo: Bool) -> Move<Kind> {
  proved require @waits_if_displaced(slot) and @only_residents_wait()
  proved require @can_reassign(slot, to)
  proved require @queues.queue_of(slot) is not none and to < @queues.queue_count

  was_behind = @queues.before(slot).map(ahead => @id_at(ahead))
  @queues.remove(slot)
  @queues.push_back(to, slot)
  Move { ..@reassign(slot, to, can_undo), was_behind }
}

// Does the bookkeeping for a resident that has just joined another core's queue.
fn Roster.reassign(edit self, slot: u32, to: u32, can_undo: Bool) -> Move<Kind> {
  proved require @waits_if_displaced(slot) and @only_residents_wait()
  proved require @can_reassign(slot, to)

  from = replace(edit @residents.at(slot).core, to)
  @residents.at(slot).can_undo = can_undo
  @loads.add(from, -1)
  @loads.add(to, 1)
  @update_displaced(slot, from)
}

// Ends every change to a resident's core or permitted cores.
fn Roster.update_displaced(edit self, slot: u32, from: u32) -> Move<Kind> {
  proved require @waits_if_displaced(slot) and @only_residents_wait()

  id = @id_at(slot)
  edit resident = @residents.at(slot)
  is_displaced = not resident.permitted.has(resident.core)
  was_displaced = replace(edit resident.is_displaced, is_displaced)
  var move = Move { id, from, to: resident.core, was_displaced, is_displaced }
  if is_displaced and not was_displaced { @displaced.add(slot) }
  if was_displaced and not is_displaced {
    move.waited_behind = @displaced.ahead_of(slot).map(ahead => @id_at(ahead))
    @displaced.remove(slot)
  }

  move
}

// For proofs

pub spec fn Roster.find(self, id: Id<Kind>) -> Resident? { @residents.find(id) }
pub spec fn Roster.core(self, id: Id<Kind>) -> Int? { Int((try @find(id)).core) }

pub spec fn Roster.home(self, id: Id<Kind>) -> Int? {
  if @find(id) is none { none } else { @homes.home(id.slot_number()) }
}

pub spec fn Roster.rank(self, id: Id<Kind>) -> Int { @homes.rank(id.slot_number()) }

pub spec fn Roster.is_valid(self) -> Bool {
  @queues.queue_count == @loads.core_count()
    and @loads.has_open_core()
    and (every core in 0..@loads.core_count() { @loads.load(core) == @queues.items(core).size })
    and (every slot: u32 { @is_slot_valid(slot) })
    and @homes.core_count() == @loads.core_count()
    and every slot: u32 { @permits_home(slot) }
}

spec fn Roster.permits_home(self, slot: u32) -> Bool {
  home = @homes.home(slot) else return true
  @residents.get(slot) is some(resident) and resident.permitted.includes(home)
}

// A resident is in its core's queue, and in the waiting list if it's displaced. If it permits an
// open core all the same, that's one of those that are opening, and the review has yet to reach it.
spec fn Roster.is_slot_valid(self, slot: u32) -> Bool {
  resident =
    @residents.get(slot) else return @queues.queue_of(slot) is none and not @displaced.has(slot)
  @queues.queue_of(slot) == Int(resident.core)
    and @loads.has_all(resident.permitted)
    and resident.is_displaced == not resident.permitted.includes(resident.core)
    and resident.is_displaced == @displaced.has(slot)
    and every core in 0..@loads.core_count() {
      if resident.is_displaced and @loads.accepts(core) and resident.permitted.includes(core) {
        @opening.cores.includes(core) and @displaced.awaits_review(slot)
      }
    }
}

spec fn Roster.can_reassign(self, slot: u32, to: u32) -> Bool {
  to < @loads.core_count()
    and @residents.get(slot) is some(resident)
    and @loads.load(resident.core) > 0
}

// A resident is in the waiting list just if its is_displaced says so. That may be out of date part
// way through a move.
spec fn Roster.waits_if_displaced(self, slot: u32) -> Bool {
  @residents.get(slot)?.is_displaced == @displaced.has(slot)
}

spec fn Roster.only_residents_wait(self) -> Bool {
  every slot: u32 { not @displaced.has(slot) or @residents.get(slot) is not none }
}

// No review is under way, or none of its cores is open.
pub spec fn Roster.has_nothing_to_return(self) -> Bool {
  @displaced.unreviewed == 0
    or every core: Int { not (@opening.cores.includes(core) and @loads.accepts(core)) }
}

// Undoing a move makes a resident displaced again only if it takes it off a closed core. So while
// this holds, none rejoins the waiting list during a review.
pub spec fn Roster.can_undo_moves(self) -> Bool {
  @has_nothing_to_return() or @loads.holds_only_on_open_cores()
}

pub spec fn Roster.keeps_all(self, before: Roster<Kind>) -> Bool {
  every id: Id<Kind> { identical(@find(id), before.find(id)) }
}

pub spec fn Roster.keeps_others(self, before: Roster<Kind>, id: Id<Kind>) -> Bool {
  every other: Id<Kind> { other == id or identical(@find(other), before.find(other)) }
}

pub spec fn Roster.keeps_other_homes(self, before: Roster<Kind>, id: Id<Kind>) -> Bool {
  @homes.keeps_others(before.homes, id.slot_number())
}

// None has come or gone, or been given other permitted cores.
pub spec fn Roster.has_same_residents(self, before: Roster<Kind>) -> Bool {
  every id: Id<Kind> { identical(@find(id)?.permitted, before.find(id)?.permitted) }
}

// Its core is open, and is one that it permits unless none of those is.
pub spec fn Roster.may_place(self, resident: Resident) -> Bool {
  @loads.accepts(resident.core)
    and (resident.permitted.includes(resident.core) or every core: Int {
      not (@loads.accepts(core) and resident.permitted.includes(core))
    })
}

// Whether that was true of every resident that has been placed or moved since.
pub spec fn Roster.has_placed_well(self, before: Roster<Kind>) -> Bool {
  every id: Id<Kind> {
    if @find(id) is some(resident) and before.core(id) != @core(id) { before.may_place(resident) }
  }
}

// This resident now permits these cores, or is gone if there are none. No other has changed.
pub spec fn Roster.has_only_set(
  self,
  before: Roster<Kind>,
  id: Id<Kind>,
  permitted: CoreSet?,
) -> Bool {
  identical(@find(id)?.permitted, permitted) and @keeps_others(before, id)
}

pub spec fn Roster.is_start_of(self, move: Move<Kind>) -> Bool {
  @find(move.id) is some(resident)
    and resident.core == move.from
    and resident.is_displaced == move.was_displaced
}

// The move says truly where its resident is now, and no other resident has changed.
pub spec fn Roster.has_placed(self, before: Roster<Kind>, move: Move<Kind>) -> Bool {
  @find(move.id) is some(resident)
    and resident.core == move.to
    and resident.is_displaced == move.is_displaced
    and (move.to == move.from or @may_place(resident))
    and @keeps_others(before, move.id)
}

pub spec fn Roster.has_moved(self, before: Roster<Kind>, move: Move<Kind>) -> Bool {
  before.is_start_of(move)
    and move.was_behind != move.id
    and @has_placed(before, move)
    and identical(@find(move.id)?.permitted, before.find(move.id)?.permitted)
}

pub spec fn Roster.has_evicted(
  self,
  before: Roster<Kind>,
  core: Int,
  evicted: Move<Kind>?,
) -> Bool {
  move = evicted else return @keeps_all(before)
  @has_moved(before, move)
    and move.from == core
    and before.loads.accepts(move.to)
    and @find(move.id)?.can_undo == true
    and @loads.load(core) == before.loads.load(core) - 1
}

pub spec fn Roster.has_given_home(
  self,
  before: Roster<Kind>,
  evicted: Id<Kind>?,
  gives_home: Bool,
) -> Bool {
  every id: Id<Kind> {
    if id == evicted and before.find(id) is some(was) {
      @home(id) == home_on_leaving(was, before.home(id), gives_home)
    } else {
      @home(id) == before.home(id)
    }
  }
}

// Whatever has moved has left these cores. With gives_home, the one that it was on is now its home,
// unless it had one or doesn't permit that core.
pub spec fn Roster.has_cleared(
  self,
  before: Roster<Kind>,
  cores: CoreSet,
  gives_home: Bool,
) -> Bool {
  every id: Id<Kind> {
    if @core(id) == before.core(id) {
      @home(id) == before.home(id)
    } else {
      before.find(id) is some(was)
        and @find(id) is some(now)
        and cores.includes(was.core)
        and not cores.includes(now.core)
        and @home(id) == home_on_leaving(was, before.home(id), gives_home)
    }
  }
}

pub spec fn home_on_leaving(resident: Resident, home: Int?, gives_home: Bool) -> Int? {
  if home is none and gives_home and resident.permitted.includes(resident.core) {
    Int(resident.core)
  } else {
    home
  }
}
