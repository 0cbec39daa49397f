// A set of slots that can be gone through a few at a time, while others join and leave.
import ./limits { too_many_items }
import ./queues { Queues }

const only_queue = 0

// A slot goes to the back when it joins or is reviewed. So those that the review has yet to see
// are at the front, and there are at most `unreviewed` of them.
pub type WaitingList { queues: Queues, size: Size = 0, pub readonly unreviewed: Size = 0 }
  claim @queues.queue_count == 1 and @unreviewed <= @size
  claim @size == @queues.items(only_queue).size

pub fn WaitingList.new() -> WaitingList {
  claim result.unreviewed == 0 and every slot: u32 { not result.has(slot) }

  WaitingList { queues: Queues.new(1) }
}

pub fn WaitingList.add(edit self, slot: u32) {
  proved require not @has(slot)
  claim never panics except [too_many_items]
  claim @has(slot) and @keeps_others(old self, slot)

  @queues.push_back(only_queue, slot)
  @size = Size(u32.of(@size + 1) else too_many_items(@size + 1))
}

pub fn WaitingList.remove(edit self, slot: u32) {
  proved require @has(slot)
  claim never panics except [too_many_items]
  claim not @has(slot) and @keeps_others(old self, slot)

  @queues.remove(slot)
  @size -= 1
  @unreviewed = min(@unreviewed, @size)
}

// A review sees every slot that's here from its start to its end, and may see some twice.
pub fn WaitingList.start_review(edit self) {
  claim every slot: u32 {
    @has(slot) == (old self).has(slot) and @awaits_review(slot) == @has(slot)
  }

  @unreviewed = @size
}

pub fn WaitingList.is_reviewed(self) -> Bool { @unreviewed == 0 }

pub fn WaitingList.review_next(edit self) -> u32? {
  claim if result is some(slot) {
    (old self).has(slot)
      and @has(slot)
      and @keeps_others(old self, slot)
      and @unreviewed == old @unreviewed - 1
  } else {
    @unreviewed == 0 and identical(self, old self)
  }

  claim never panics except [too_many_items]

  if @is_reviewed() { return none }
  slot = @queues.first(only_queue) else panic("no more are unreviewed than are waiting")
  @queues.remove(slot)
  @queues.push_back(only_queue, slot)
  @unreviewed -= 1
  slot
}

// For proofs

pub spec fn WaitingList.has(self, slot: u32) -> Bool { @queues.home(slot) is not none }

pub spec fn WaitingList.awaits_review(self, slot: u32) -> Bool {
  opaque

  claim if result { @has(slot) and @unreviewed > 0 }

  @has(slot) and @queues.position(slot) < @unreviewed
}

// No other slot has joined, left or missed its review, and the review has got no longer.
pub spec fn WaitingList.keeps_others(self, before: WaitingList, slot: u32) -> Bool {
  @unreviewed <= before.unreviewed
    and (every other: u32 { other == slot or @has(other) == before.has(other) })
    and every other: u32 {
      if other != slot and before.awaits_review(other) { @awaits_review(other) }
    }
}
