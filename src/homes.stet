// Remembers the core that each of an arena's slots calls home, and the order that they left it in.
import ./core_set { CoreSet }
import ./leavers { Leavers }
import ./limits { too_many_items }

type Place { core: Int, position: u32 }

// A slot has a home only while its place and that core's list point to each other. So dropping a
// list takes all of a core's homes at once, and no step has to visit more than a batch of them.
pub type Homes { leavers: List<Leavers>, places: List<Place?> = [] }

pub fn Homes.new(core_count: Size) -> Homes {
  claim result.core_count() == core_count and every slot: u32 { result.home(slot) is none }

  Homes { leavers: List.filled(core_count, Leavers.new()) }
}

pub fn Homes.of(self, slot: u32) -> Int? {
  claim never panics
  claim result == @home(slot)

  place = try (try @places.get(slot))
  if (try @leavers.get(place.core)).slot_at(place.position) == slot { place.core } else { none }
}

// How many slots have been given this home, including any that have since lost it.
pub fn Homes.count(self, core: Int) -> Size { @leavers[core].given }

// Returns the slot that has this rank in the order of coming home, unless it has lost its home. The
// task that was running is first, and the rest are in the order that they left.
pub fn Homes.at_rank(self, core: Int, rank: Int) -> u32? {
  proved require 0 <= core < @core_count() and 0 <= rank < @given(core)
  claim never panics
  claim every slot: u32 {
    (result == slot) == (@home(slot) == core and @rank(slot) == rank)
  }

  leavers = @leavers[core]
  position = if not leavers.ends_with_running {
    u32(rank)
  } else if rank == 0 {
    leavers.given - 1
  } else {
    u32(rank - 1)
  }

  slot = try leavers.slot_at(position)
  if (try @places.get(slot)) == Place { core, position } { slot } else { none }
}

// The task that was running is the last to leave its core.
pub fn Homes.give(edit self, slot: u32, core: Int, was_running: Bool) {
  proved require 0 <= core < @core_count()
  claim never panics except [too_many_items]
  claim @core_count() == (old self).core_count()
  claim every other: u32 {
    @home(other) == if other == slot { core } else { (old self).home(other) }
  }

  @places.grow_to(Int(slot) + 1, none)
  @places[slot] = Place { core, position: @leavers[core].push(slot, was_running) }
}

pub fn Homes.forget(edit self, slot: u32) {
  claim never panics
  claim @home(slot) is none and @keeps_others(old self, slot)

  if @of(slot) is some(core) and @places[slot] is some(place) {
    @leavers[core].forget(place.position)
  }
}

pub fn Homes.forget_cores(edit self, cores: CoreSet) {
  proved require every core: Int { not cores.includes(core) or 0 <= core < @core_count() }
  claim never panics
  claim terminates
  claim @core_count() == (old self).core_count()
  claim every slot: u32 { @home(slot) == unless_in(cores, (old self).home(slot)) }
  claim @keeps_other_cores(old self, cores)

  var start = 0
  while cores.first_from(start) is some(core) {
    decreases @leavers.size - start
    invariant every at, leavers in @leavers {
      if at < start and cores.includes(at) {
        leavers.given == 0
      } else {
        identical(leavers, (old @leavers)[at])
      }
    }

    @leavers[core] = Leavers.new()
    start = core + 1
  }
}

// For proofs

pub spec fn Homes.core_count(self) -> Int { @leavers.size }

pub spec fn Homes.home(self, slot: u32) -> Int? {
  Place { core, position } = try (try @places.get(slot))
  if (try @leavers.get(core)).has(position, slot) { core } else { none }
}

pub spec fn Homes.given(self, core: Int) -> Int { @leavers.get(core)?.given else 0 }

pub spec fn Homes.rank(self, slot: u32) -> Int {
  place = @places.get(slot) else return 0
  Place { core, position } = place else return 0
  if @leavers.get(core)?.ends_with_running != true { return position }
  if position == @given(core) - 1 { 0 } else { position + 1 }
}

pub spec fn Homes.keeps_others(self, before: Homes, slot: u32) -> Bool {
  @core_count() == before.core_count()
    and (every core: Int { @given(core) == before.given(core) })
    and every other: u32 {
      other == slot or (@home(other) == before.home(other) and @rank(other) == before.rank(other))
    }
}

// These cores' lists are empty, and every other's order of coming home is as it was.
pub spec fn Homes.keeps_other_cores(self, before: Homes, cores: CoreSet) -> Bool {
  (every core: Int {
    @given(core) == if cores.includes(core) { 0 } else { before.given(core) }
  }) and every slot: u32 { @home(slot) is none or @rank(slot) == before.rank(slot) }
}

pub spec fn unless_in(cores: CoreSet, home: Int?) -> Int? {
  if home is some(core) and not cores.includes(core) { core } else { none }
}
