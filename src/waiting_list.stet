// A set of slots that can be gone through a few at a time, while others join and leave.
import ./limits { too_many_items }
import ./queues { Queues }

const only_queue = 0

// A slot goes to the back when it joins or is reviewed. So those that the review has yet to see
// are at the front, and there are at most `unreviewed` of them.
pub type WaitingList {
  queues: Queues,
  pub readonly size: Size = 0,
  pub readonly unreviewed: Size = 0,
  // While a review is part way through, the first of the slots that it has sent to the back.
  first_seen: u32? = none,
}
  claim @queues.queue_count == 1 and @unreviewed <= @size
  claim @size == @queues.items(only_queue).size
  claim if @first_seen is some(slot) { @has(slot) }

pub fn WaitingList.new() -> WaitingList {
  claim result.unreviewed == 0 and every slot: u32 { not result.has(slot) }

  WaitingList { queues: Queues.new(1) }
}

pub fn WaitingList.add(edit self, slot: u32) {
  proved require not @has(slot)
  claim never panics except [too_many_items]
  claim @has(slot) and @keeps_others(old self, slot)

  @queues.push_back(only_queue, slot)
  @size = Size(u32.of(@size + 1) else too_many_items(@size + 1))
}

pub fn WaitingList.remove(edit self, slot: u32) {
  proved require @has(slot)
  claim never panics except [too_many_items]
  claim not @has(slot) and @keeps_others(old self, slot)
  claim @unreviewed == min(old @unreviewed, old @size - 1)

  if @first_seen == slot { @first_seen = @queues.after(slot) }
  @queues.remove(slot)
  @size -= 1
  @unreviewed = min(@unreviewed, @size)
}

// Returns the slot that was ahead of this one before the review sent either to the back.
pub fn WaitingList.ahead_of(self, slot: u32) -> u32? {
  proved require @has(slot)
  claim never panics except [too_many_items]
  claim if result is some(ahead) { @has(ahead) }

  if @first_seen == slot { none } else { @queues.before(slot) }
}

// Puts a slot behind another, or else at the front. That starts a review, so that none is missed.
pub fn WaitingList.put_behind(edit self, slot: u32, ahead: u32?) {
  proved require @has(slot) and if ahead is some(other) { @has(other) and other != slot }
  claim never panics except [too_many_items]
  claim @has_started_review(old self)

  @start_review()
  @queues.remove(slot)
  if ahead is some(other) {
    @queues.insert_after(other, slot)
  } else {
    @queues.push_front(only_queue, slot)
  }

  // This spares the prover a long search.
  prove every other: u32 { @has(other) == (old self).has(other) }
}

// A review sees every slot that's here from its start to its end, and may see some twice. If one
// was part way through, the slots that it had seen go back to the front.
pub fn WaitingList.start_review(edit self) {
  claim never panics except [too_many_items]
  claim @has_started_review(old self)

  if @first_seen.take() is some(slot) { @queues.rotate_to(only_queue, slot) }
  @unreviewed = @size
}

pub fn WaitingList.is_reviewed(self) -> Bool { @unreviewed == 0 }

pub fn WaitingList.review_next(edit self) -> u32? {
  claim if result is some(slot) {
    (old self).has(slot)
      and @has(slot)
      and @keeps_others(old self, slot)
      and @unreviewed == old @unreviewed - 1
      and @unreviewed < @size
  } else {
    @unreviewed == 0 and identical(self, old self)
  }

  claim never panics except [too_many_items]

  if @is_reviewed() { return none }
  slot = @queues.first(only_queue) else panic("no more are unreviewed than are waiting")
  @queues.remove(slot)
  @queues.push_back(only_queue, slot)
  @unreviewed -= 1
  @first_seen = if @is_reviewed() { none } else { some(@first_seen else slot) }
  slot
}

// For proofs

pub spec fn WaitingList.has(self, slot: u32) -> Bool { @queues.queue_of(slot) is not none }

pub spec fn WaitingList.awaits_review(self, slot: u32) -> Bool {
  opaque

  claim if result { @has(slot) and @unreviewed > 0 }

  @has(slot) and @queues.position(slot) < @unreviewed
}

pub spec fn WaitingList.has_started_review(self, before: WaitingList) -> Bool {
  every slot: u32 {
    @has(slot) == before.has(slot) and @awaits_review(slot) == @has(slot)
  }
}

// No other slot has joined, left or missed its review, and the review has got no longer.
pub spec fn WaitingList.keeps_others(self, before: WaitingList, slot: u32) -> Bool {
  @unreviewed <= before.unreviewed
    and (every other: u32 { other == slot or @has(other) == before.has(other) })
    and every other: u32 {
      if other != slot and before.awaits_review(other) { @awaits_review(other) }
    }
}
