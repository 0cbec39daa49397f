// The requests that take cores offline and bring them back, and the questions about a change.
part of hotplug

// Removes a core, running every step at once.
pub fn Machine.remove_core(edit self, core: Int, fault: Fault? = none) -> Outcome fails Refusal {
  claim succeeds == (old self).can_begin_one(:remove, core, fault)
  claim never panics except [too_many_items]
  claim if succeeds and result is :rolled_back(_) { @has_same_places(old self) }
  claim @has_same_homes(old self)
  claim terminates
  claim if succeeds {
    @has_one_member(core) and @has_ended(old @cores.states, :remove, fault?.stage, result)
  }

  @begin(:remove, core, fault)
  @finish()
}

// Brings a core back, running every step at once.
pub fn Machine.restore_core(edit self, core: Int, fault: Fault? = none) -> Outcome fails Refusal {
  claim succeeds == (old self).can_begin_one(:restore, core, fault)
  claim never panics except [too_many_items]
  claim if succeeds and result is :rolled_back(_) {
    @has_same_places(old self) and @has_same_homes(old self)
  }

  claim if succeeds and result == :completed { @has_taken_homes(old self) }
  claim terminates
  claim if succeeds {
    @has_one_member(core) and @has_ended(old @cores.states, :restore, fault?.stage, result)
  }

  @begin(:restore, core, fault)
  @finish()
}

// Takes a set of cores offline together, running every step at once.
pub fn Machine.suspend(edit self, cores: CoreSet, fault: Fault? = none) -> Outcome fails Refusal {
  claim succeeds == (old self).can_begin(:suspend, cores, fault)
  claim never panics except [too_many_items]
  claim if succeeds and result is :rolled_back(_) {
    @has_same_places(old self) and @has_same_homes(old self)
  }

  claim if succeeds and result == :completed { @has_homes_from(old self, cores) }
  claim if succeeds and result == :completed { @has_moved_nothing_twice(old self) }
  claim terminates
  claim if succeeds {
    identical(@cores.members, cores)
      and @has_ended(old @cores.states, :suspend, fault?.stage, result)
  }

  @begin_suspend(cores, fault)
  spec begun = self
  outcome = @finish()
  proof if outcome == :completed { all_have_left(begun, self) }
  outcome
}

// Brings back a set of offline cores, and whatever has its home on them, running every step at
// once.
pub fn Machine.resume(edit self, cores: CoreSet, fault: Fault? = none) -> Outcome fails Refusal {
  claim succeeds == (old self).can_begin(:resume, cores, fault)
  claim never panics except [too_many_items]
  claim if succeeds and result is :rolled_back(_) {
    @has_same_places(old self) and @has_same_homes(old self)
  }

  claim if succeeds and result == :completed {
    @has_brought_home(old self) and @has_taken_homes(old self)
  }

  claim if succeeds and result == :completed { @has_moved_nothing_twice(old self) }
  claim terminates
  claim if succeeds {
    identical(@cores.members, cores)
      and @has_ended(old @cores.states, :resume, fault?.stage, result)
  }

  @begin_resume(cores, fault)
  @finish()
}

// Starts a change to one core, for step to carry out. Only one change can be under way at a time.
pub fn Machine.begin(edit self, goal: Goal, core: Int, fault: Fault? = none) fails Refusal {
  claim succeeds == (old self).can_begin_one(goal, core, fault)
  claim never panics
  claim if succeeds { @has_one_member(core) and @has_begun(old self, goal, fault) }

  check_stage(fault, goal)
  @check_core(core)
  @begin_change(goal, CoreSet.range(core, core + 1), fault)
}

pub fn Machine.begin_suspend(edit self, cores: CoreSet, fault: Fault? = none) fails Refusal {
  claim succeeds == (old self).can_begin(:suspend, cores, fault)
  claim never panics
  claim if succeeds {
    identical(@cores.members, cores) and @has_begun(old self, :suspend, fault)
  }

  check_stage(fault, :suspend)
  @begin_change(:suspend, cores, fault)
}

pub fn Machine.begin_resume(edit self, cores: CoreSet, fault: Fault? = none) fails Refusal {
  claim succeeds == (old self).can_begin(:resume, cores, fault)
  claim never panics
  claim if succeeds {
    identical(@cores.members, cores) and @has_begun(old self, :resume, fault)
  }

  check_stage(fault, :resume)
  @begin_change(:resume, cores, fault)
}

fn Machine.begin_change(edit self, goal: Goal, cores: CoreSet, fault: Fault?) fails Refusal {
  proved require fault is none or fault?.stage.goal == basis(goal)
  claim succeeds == (old self).can_begin(goal, cores, fault)
  claim never panics
  claim if succeeds {
    identical(@cores.members, cores) and @has_begun(old self, goal, fault)
  }

  claim if fails { identical(self, old self) }

  if fault?.core is some(core) and not cores.has(core) { fail :fault_outside_change(core) }
  @cores.begin(cores, goal)
  @fault = fault
  @journal.clear()
  @origins = proof_only(@log.sightings)
  prove every item: Item { @core_of(item) is none or @origin(item) == @core_of(item) } by {
    is_placed_at_rest(old self, item)
  }

  prove every item: Item {
    @cores.change is some(change) and @snapshot().has_fair_origin(item, change)
  } by {
    is_placed_at_rest(old self, item)
  }

  @log.push(:began(@cores.lowest, goal))
  log_progress(edit @log, @cores, none)
}

pub fn Machine.state_of(self, core: Int) -> CoreState fails Refusal {
  claim never panics
  claim if @has_core(core) { succeeds and result == @cores.states[core] } else { fails }

  @cores.state_of(core)
}

// Returns the change that's under way, with the core and stage that the next step will work on.
pub fn Machine.change(self) -> Change? {
  claim never panics
  claim result == @cores.change

  @cores.change
}

// Returns every core of the change that's under way.
pub fn Machine.changing_cores(self) -> CoreSet? {
  claim never panics
  claim identical(result, if @cores.change is none { none } else { some(@cores.members) })

  if @cores.change is none { none } else { @cores.members }
}
