// The slots that were given one core as their home, numbered in the order that they left it.
import ./limits { too_many_items }

// slot is none once it has lost the home.
type Leaver { position: u32, slot: u32? }

// Those that have lost the home can be dropped from `listed`. The rest keep their positions, so
// that doesn't change what each batch of a resume moves.
pub type Leavers {
  listed: List<Leaver> = [],
  lost: Size = 0,  // How many of those have lost the home.
  pub readonly given: u32 = 0,
  pub readonly ends_with_running: Bool = false,
}
  claim @lost <= @listed.size
  claim every j in 0..@listed.size {
    @listed[j].position < @given and every i in 0..j { @listed[i].position < @listed[j].position }
  }

pub fn Leavers.new() -> Leavers {
  claim result.given == 0

  Leavers {}
}

pub fn Leavers.slot_at(self, position: u32) -> u32? {
  claim never panics
  claim every slot: u32 { (result == slot) == @has(position, slot) }

  @listed[try @index_of(position)].slot
}

// Returns the slot's position.
pub fn Leavers.push(edit self, slot: u32, was_running: Bool) -> u32 {
  claim never panics except [too_many_items]
  claim result == old @given and @given == result + 1
  claim every position: u32 {
    every other: u32 {
      @has(position, other)
        == ((old self).has(position, other) or (position == result and other == slot))
    }
  }

  position = @given
  @given = u32.of(Int(position) + 1) else too_many_items(Int(position) + 1)
  @listed.push(Leaver { position, slot })
  @ends_with_running = was_running
  position
}

// Once half have lost the home, they're dropped.
pub fn Leavers.forget(edit self, position: u32) {
  claim never panics
  claim @given == old @given and @ends_with_running == old @ends_with_running
  claim every other: u32 {
    every slot: u32 {
      @has(other, slot) == (other != position and (old self).has(other, slot))
    }
  }

  at = @index_of(position) else return
  @listed[at].slot = none
  if @lost < @listed.size / 2 {
    @lost += 1
    return
  }

  @listed.retain(leaver => leaver.slot is not none)
  @listed.shrink_to_fit()
  @lost = 0
}

fn Leavers.index_of(self, position: u32) -> Int? {
  claim never panics
  claim if result is some(at) { 0 <= at < @listed.size }
  claim every at, leaver in @listed { (result == at) == (leaver.position == position) }

  // There's no need to search unless an earlier one was dropped.
  if @listed.get(position)?.position == position { return Int(position) }
  at = @listed.partition_point(leaver => leaver.position < position)
  if @listed.get(at)?.position == position { at } else { none }
}

// For proofs

pub spec fn Leavers.has(self, position: u32, slot: u32) -> Bool {
  opaque

  claim if result { position < @given }

  @listed.has(Leaver { position, slot })
}
