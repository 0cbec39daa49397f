// The slots that were given one core as their home, numbered in the order that they left it.
import ./limits { too_many_items }

pub data Leaver { position: u32, slot: u32 }

// Those that have lost the home can be dropped from `listed`. The rest keep their positions, so
// that doesn't change what each batch of a resume moves.
pub type Leavers {
  listed: List<Leaver> = [],
  lost: Size = 0,  // How many of those have lost the home.
  pub readonly given: u32 = 0,
  pub readonly ends_with_running: Bool = false,
}
  claim @lost <= @listed.size
  claim every j in 0..@listed.size {
    @listed[j].position < @given and every i in 0..j { @listed[i].position < @listed[j].position }
  }

pub fn Leavers.new() -> Leavers {
  claim result.given == 0

  Leavers {}
}

pub fn Leavers.slot_at(self, position: u32) -> u32? {
  claim never panics
  claim every slot: u32 { (result == slot) == @has(Leaver { position, slot }) }

  // There's no need to search unless an earlier one was dropped.
  if @listed.get(position) is some(leaver) and leaver.position == position { return leaver.slot }
  leaver = try @listed.get(@listed.partition_point(each => each.position < position))
  if leaver.position == position { leaver.slot } else { none }
}

// Returns the slot's position.
pub fn Leavers.push(edit self, slot: u32, was_running: Bool) -> u32 {
  claim never panics except [too_many_items]
  claim result == old @given and @given == result + 1
  claim every leaver: Leaver {
    @has(leaver) == ((old self).has(leaver) or leaver == Leaver { position: result, slot })
  }

  position = @given
  @given = u32.of(Int(position) + 1) else too_many_items(Int(position) + 1)
  @listed.push(Leaver { position, slot })
  @ends_with_running = was_running
  position
}

// Notes that one has lost the home. Once half have, it keeps only those that still have it.
pub fn Leavers.count_loss(edit self, has_home: pure fn(Leaver) -> Bool) {
  claim @given == old @given and @ends_with_running == old @ends_with_running
  claim every leaver: Leaver {
    @has(leaver) == (old self).has(leaver) or not (@has(leaver) or has_home(leaver))
  }

  if @lost < @listed.size / 2 {
    @lost += 1
    return
  }

  @listed.retain(has_home)
  @listed.shrink_to_fit()
  @lost = 0
}

// For proofs

pub spec fn Leavers.has(self, leaver: Leaver) -> Bool {
  opaque

  claim if result { leaver.position < @given }

  @listed.has(leaver)
}
