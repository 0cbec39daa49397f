// The words that Machine's claims about homes are written in.
part of hotplug

spec fn Machine.home_of(self, item: Item) -> Int? {
  match item {
    :task(id) => @tasks.home(id)
    :timer(_) => none
    :interrupt(id) => @interrupts.home(id)
  }
}

spec fn Machine.has_same_homes(self, before: Machine) -> Bool {
  every item: Item { @home_of(item) == before.home_of(item) }
}

// This item has no home, and every other has the one that it had.
spec fn Machine.has_only_lost_home(self, before: Machine, lost: Item) -> Bool {
  every item: Item {
    @home_of(item) == if item == lost { none } else { before.home_of(item) }
  }
}

// What steps do to homes. A change that ends with its cores online takes those on its cores.
spec fn Machine.has_right_homes(self, before: Machine, outcome: Outcome?) -> Bool {
  Change { goal, .. } = before.cores.change else return false
  if outcome is some(ending) and (ending == :completed) == (basis(goal) == :restore) {
    @has_taken_homes(before)
  } else {
    @has_given_homes(before)
  }
}

spec fn Machine.has_taken_homes(self, before: Machine) -> Bool {
  every item: Item {
    @home_of(item) == unless_in(@cores.members, before.home_of(item))
  }
}

// Only a suspend gives homes. It moves things only out of its set, so never off a second core.
spec fn Machine.has_given_homes(self, before: Machine) -> Bool {
  if not before.cores.is_going_to(:suspend) { return @has_same_homes(before) }
  @tasks.has_cleared(before.tasks, before.cores.members, gives_home: true)
    and @interrupts.has_cleared(before.interrupts, before.cores.members, gives_home: true)
}

// Each item that had no home, and was on one of these cores and permitted it, now has that one.
spec fn Machine.has_homes_from(self, before: Machine, cores: CoreSet) -> Bool {
  every item: Item {
    left: Int? = if before.resident(item) is some(was)
        and cores.includes(was.core)
        and was.permitted.includes(was.core) {
      Int(was.core)
    } else {
      none
    }

    @home_of(item) == (before.home_of(item) else left)
  }
}

// Whatever had its home in the latest change's set is on that core.
spec fn Machine.has_brought_home(self, before: Machine) -> Bool {
  every item: Item {
    if before.home_of(item) is some(home) and @cores.members.includes(home) {
      @core_of(item) == home
    }
  }
}

// What holds between any two calls

// A home is a core that's offline, or was when the change began, or that this suspend has closed.
spec fn Machine.has_homes_away<Kind>(self, roster: Roster<Kind>) -> Bool {
  every id: Id<Kind> {
    if roster.home(id) is some(home) { @can_be_home(home) }
  }
}

spec fn Machine.can_be_home(self, core: Int) -> Bool {
  if @cores.change is some(change) and @cores.members.includes(core) {
    basis(change.goal) == :restore or (change.goal == :suspend and not is_starting(change))
  } else {
    @cores.states.get(core) == :offline
  }
}

// An item whose home is being resumed is outside the set until its moment comes, and then at home.
spec fn Machine.is_homecoming_on_track<Kind>(self, roster: Roster<Kind>, stage: Stage) -> Bool {
  not @cores.is_going_to(:resume) or every id: Id<Kind> {
    if roster.home(id) is some(home)
        and @cores.members.includes(home)
        and roster.core(id) is some(core) {
      is_past =
        has_passed(@cores, home, stage) or (@is_at(home, stage) and roster.rank(id) < @homes_seen)
      if is_past { core == home } else { not @cores.members.includes(core) }
    }
  }
}

// Offline cores own nothing, so a suspend that completes has moved all that was in its set.
proof fn all_have_left(begun: Machine, ended: Machine) {
  require begun.cores.is_going_to(:suspend), ended.has_given_homes(begun)
  require identical(ended.cores.members, begun.cores.members), ended.cores.all_are(:offline)
  require ended.cores.change is none
  claim ended.has_homes_from(begun, begun.cores.members)

  prove every item: Item {
    if ended.core_of(item) is some(core) { not begun.cores.members.includes(core) }
  } by {
    is_placed_at_rest(ended, item)
  }
}
