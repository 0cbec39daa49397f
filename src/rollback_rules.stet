// Why a rollback puts things back. An item's *origin* is the core that it was on when the change
// began. One that has since been created, or given other permitted cores, has none.
part of hotplug

spec fn Machine.origin(self, item: Item) -> Int? { @origins.get(item)?.core }

spec fn Machine.core_of(self, item: Item) -> Int? {
  match item {
    :task(id) => @tasks.core(id)
    :timer(id) => @timers.find(id)?.core
    :interrupt(id) => @interrupts.core(id)
  }
}

spec fn Machine.resident(self, item: Item) -> Resident? {
  match item {
    :task(id) => @tasks.find(id)
    :timer(_) => none
    :interrupt(id) => @interrupts.find(id)
  }
}

spec fn Machine.is_all_at_origins(self) -> Bool {
  every item: Item {
    if @origin(item) is some(origin) and @core_of(item) is some(core) { core == origin }
  }
}

spec fn Machine.has_same_places(self, before: Machine) -> Bool {
  every item: Item { @core_of(item) == before.core_of(item) }
}

spec fn Machine.can_roll_back(self) -> Bool {
  change = @cores.change else return true
  (every item: Item { @can_return_to_origin(item, change) })
    and (not may_undo(change)
      or every entry in @journal { @leads_back(entry, change) and not is_starting(change) })
}

// An item was fairly placed at its origin, so only this change can move it. If that has, the
// journal is still to be undone, and has the move.
spec fn Machine.can_return_to_origin(self, item: Item, change: Change) -> Bool {
  origin = @origin(item) else return true
  core = @core_of(item) else return true
  @was_online(origin, change)
    and @is_fair(item, origin, change)
    and (core == origin
      or (may_undo(change)
        and @cores.members.includes(origin) != @cores.members.includes(core)
        and @resident(item)?.can_undo != false
        and @journal.any(entry => item_of(entry) == item)))
}

spec fn Machine.is_fair(self, item: Item, origin: Int, change: Change) -> Bool {
  Resident { permitted, .. } = @resident(item) else return true
  permitted.includes(origin) or every core in 0..@cores.states.size {
    not (permitted.includes(core) and @was_online(core, change))
  }
}

// Whether a core was online when the change began.
spec fn Machine.was_online(self, core: Int, change: Change) -> Bool {
  if @cores.members.includes(core) {
    basis(change.goal) == :remove
  } else {
    @cores.states.get(core) == :online
  }
}

// Whether the change's moves may yet be undone.
spec fn may_undo(change: Change) -> Bool {
  change.failed is none
    or change.stage is :power_on | :allow_placements | :stop_placements | :undo_moves
}

// Whether the change has yet to reach a stage that moves anything.
spec fn is_starting(change: Change) -> Bool {
  change.failed is none and change.stage is :stop_placements | :power_on | :allow_placements
}

// Undoing this entry leads to the origin, if there is one. A timer's core will be open by then.
spec fn Machine.leads_back(self, entry: JournalEntry, change: Change) -> Bool {
  from = match entry {
    :task(move) => Int(move.from)
    :timer(_, core) => Int(core)
    :interrupt(move) => Int(move.from)
  }

  @has_core(from) and (@origin(item_of(entry)) else from) == from and match entry {
    :task(move) => move.was_behind != move.id
    :timer(_, _) => @was_online(from, change)
    :interrupt(move) => move.was_behind != move.id
  }
}

spec fn item_of(entry: JournalEntry) -> Item {
  match entry {
    :task(move) => :task(move.id)
    :timer(timer, _) => :timer(timer)
    :interrupt(move) => :interrupt(move.id)
  }
}

// Between changes, every item is where the log says, and is fairly placed on an online core.
proof fn is_placed_at_rest(machine: Machine, item: Item) {
  require machine.cores.change is none
  claim if machine.core_of(item) is some(core) {
    machine.cores.states.get(core) == :online and machine.log.sighting(item)?.core == core
  }

  claim if machine.resident(item) is some(resident)
      and not resident.permitted.includes(resident.core) {
    every core, state in machine.cores.states {
      state != :online or not resident.permitted.includes(core)
    }
  }

  cases item
}

// A restoration moves things only to its own core, so whatever is elsewhere hasn't moved yet.
proof fn was_at_origin(machine: Machine, item: Item) {
  claim if machine.cores.change is some(change)
      and change.goal == :restore
      and machine.origin(item) is some(origin)
      and machine.core_of(item) is some(core) {
    core == origin or core == change.core
  }
}
