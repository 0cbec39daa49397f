// A set of slots that can be gone through a few at a time, while others join and leave.
import ./queues { Queues }

const only_queue = 0

// A slot goes to the back when it joins or is reviewed. So those that the review has yet to see
// are at the front, and there are at most `unreviewed` of them.
pub type WaitingList { queues: Queues, size: Size = 0, unreviewed: Size = 0 }

pub fn WaitingList.new() -> WaitingList { WaitingList { queues: Queues.new(1) } }

pub fn WaitingList.add(edit self, slot: u32) {
  @queues.push_back(only_queue, slot)
  @size += 1
}

pub fn WaitingList.remove(edit self, slot: u32) {
  @queues.remove(slot)
  @size -= 1
  @unreviewed = min(@unreviewed, @size)
}

// A review sees every slot that's here from its start to its end, and may see some twice.
pub fn WaitingList.start_review(edit self) { @unreviewed = @size }
pub fn WaitingList.is_reviewed(self) -> Bool { @unreviewed == 0 }

pub fn WaitingList.review_next(edit self) -> u32? {
  if @is_reviewed() { return none }
  slot = @queues.first(only_queue) else panic("no more are unreviewed than are waiting")
  @queues.remove(slot)
  @queues.push_back(only_queue, slot)
  @unreviewed -= 1
  slot
}
