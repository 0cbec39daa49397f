// The line in which displaced tasks, or interrupts, wait for a core that they permit.
//
// They wait in the order that they became displaced, and one that's moved or given other permitted
// cores keeps its place for as long as it's displaced. When cores open, a *review* goes along the
// line, a few at a time, and those that permit one of them leave. It sends each that it sees to the
// back, so when it ends, the rest are in their old order. Only one that joins or ends part way
// through a review can upset that.
//
// A rollback restores the order in three steps:
// 1. The move of each that leaves the line records the one that it waited behind (`ahead_of`).
// 2. Closing a core again returns those that the review has seen to the front (`rewind_review`).
// 3. The moves are undone newest first, and each puts its slot back where it waited (`put_behind`).
import ./limits { too_many_items }
import ./queues { Queues }

const only_queue = 0

// A slot goes to the back when it joins or is reviewed. So those that the review has yet to see
// are at the front, and there are at most `unreviewed` of them.
pub type WaitingList {
  queues: Queues,
  pub readonly size: Size = 0,
  pub readonly unreviewed: Size = 0,
  // While a review is part way through, the first of the slots that it has sent to the back.
  first_seen: u32? = none,
}
  claim @queues.queue_count == 1 and @unreviewed <= @size
  claim @size == @queues.items(only_queue).size
  claim if @first_seen is some(slot) { @has(slot) and @unreviewed > 0 }

pub fn WaitingList.new() -> WaitingList {
  claim result.unreviewed == 0 and every slot: u32 { not result.has(slot) }

  WaitingList { queues: Queues.new(1) }
}

pub fn WaitingList.add(edit self, slot: u32) {
  proved require not @has(slot)
  claim never panics except [too_many_items]
  claim @has(slot) and @keeps_others(old self, slot)

  @queues.push_back(only_queue, slot)
  @size = Size(u32.of(@size + 1) else too_many_items(@size + 1))
}

pub fn WaitingList.remove(edit self, slot: u32) {
  proved require @has(slot)
  claim never panics except [too_many_items]
  claim not @has(slot) and @keeps_others(old self, slot)
  claim @unreviewed == min(old @unreviewed, old @size - 1)

  if @first_seen == slot { @first_seen = @queues.after(slot) }
  @queues.remove(slot)
  @size -= 1
  @unreviewed = min(@unreviewed, @size)
}

// Returns the slot that was ahead of this one before the review sent either to the back.
pub fn WaitingList.ahead_of(self, slot: u32) -> u32? {
  proved require @has(slot)
  claim never panics except [too_many_items]
  claim if result is some(ahead) { @has(ahead) }

  if @first_seen == slot { none } else { @queues.before(slot) }
}

// Puts a slot behind another, or else at the front. It mustn't be done during a review.
pub fn WaitingList.put_behind(edit self, slot: u32, ahead: u32?) {
  proved require @has(slot) and if ahead is some(other) { @has(other) and other != slot }
  claim never panics except [too_many_items]
  claim @has_same_slots(old self) and @unreviewed == old @unreviewed

  @queues.remove(slot)
  if ahead is some(other) {
    @queues.insert_after(other, slot)
  } else {
    @queues.push_front(only_queue, slot)
  }
}

// A review sees every slot that's here from its start to its end, and may see some twice. The last
// one has ended or been rewound by now.
pub fn WaitingList.start_review(edit self) {
  claim never panics
  claim @has_same_slots(old self) and every slot: u32 { @awaits_review(slot) == @has(slot) }

  @unreviewed = @size
}

// If a review is part way through, takes it back to its start, with the slots in their old order.
pub fn WaitingList.rewind_review(edit self) {
  claim never panics except [too_many_items]
  claim @has_same_slots(old self) and (@unreviewed == 0) == (old @unreviewed == 0)
  claim every slot: u32 {
    if (old self).awaits_review(slot) { @awaits_review(slot) }
  }

  first = @first_seen.take() else return
  @queues.rotate_to(only_queue, first)
  @unreviewed = @size
}

pub fn WaitingList.is_reviewed(self) -> Bool { @unreviewed == 0 }

pub fn WaitingList.review_next(edit self) -> u32? {
  claim if result is some(slot) {
    (old self).has(slot)
      and @has(slot)
      and @keeps_others(old self, slot)
      and @unreviewed == old @unreviewed - 1
      and @unreviewed < @size
  } else {
    @unreviewed == 0 and identical(self, old self)
  }

  claim never panics except [too_many_items]

  if @is_reviewed() { return none }
  slot = @queues.first(only_queue) else panic("no more are unreviewed than are waiting")
  @queues.remove(slot)
  @queues.push_back(only_queue, slot)
  @unreviewed -= 1
  @first_seen = if @unreviewed == 0 { none } else { some(@first_seen else slot) }
  slot
}

// For proofs

pub spec fn WaitingList.has(self, slot: u32) -> Bool { @queues.queue_of(slot) is not none }

pub spec fn WaitingList.awaits_review(self, slot: u32) -> Bool {
  opaque

  claim if result { @has(slot) and @unreviewed > 0 }

  @has(slot) and @queues.position(slot) < @unreviewed
}

pub spec fn WaitingList.has_same_slots(self, before: WaitingList) -> Bool {
  every slot: u32 { @has(slot) == before.has(slot) }
}

// No other slot has joined, left or missed its review, and the review has got no longer.
pub spec fn WaitingList.keeps_others(self, before: WaitingList, slot: u32) -> Bool {
  @unreviewed <= before.unreviewed
    and (every other: u32 { other == slot or @has(other) == before.has(other) })
    and every other: u32 {
      if other != slot and before.awaits_review(other) { @awaits_review(other) }
    }
}
