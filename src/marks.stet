// Marks cores as faulty. The Lifecycle keeps those from coming back.
part of hotplug

// Marks a core as faulty, for good. That moves nothing and turns nothing off, but no restoration
// or resume will bring it online. One that's under way, and has yet to, fails at its next turn.
pub fn Machine.mark_faulty(edit self, core: Int) fails Refusal {
  claim never panics
  claim succeeds == @has_core(core)
  claim if succeeds { @cores.has_only_marked(old @cores, core) }
  claim if succeeds and not (old @cores).is_faulty(core) {
    @log.events == old @log.events + [:marked_faulty(core)]
  } else {
    identical(self, old self)
  }

  claim @has_same_places(old self) and @has_only_lost_retired_homes(old self)
  claim @fault == old @fault and @backlog() <= (old self).backlog()

  if @is_faulty(core) { return }
  spec before = @snapshot()
  @cores.mark_faulty(core)
  @log.push(:marked_faulty(core))
  take_homes_if_retired(edit @tasks, edit @interrupts, @cores, core)
  proof if @cores.change is not none { turn_keeps_journal(before, @snapshot()) }
}

pub fn Machine.is_faulty(self, core: Int) -> Bool fails Refusal {
  claim never panics
  claim if @has_core(core) { succeeds and result == @cores.is_faulty(core) } else { fails }

  @check_core(core)
  @cores.faulty[core]
}

// A core that's both faulty and offline is nobody's home, whichever it became first. The claims
// judge this by Lifecycle.is_retired, so it makes its own test.
inline fn take_homes_if_retired(
  edit tasks: Roster<Task>,
  edit interrupts: Roster<Interrupt>,
  cores: Lifecycle,
  core: Int,
) {
  if cores.faulty[core] and cores.states[core] == :offline {
    retired = CoreSet.range(core, core + 1)
    tasks.forget_homes(retired)
    interrupts.forget_homes(retired)
  }
}
