test "slots join and leave at any position" {
  var queues = Queues.new(2)
  queues.push_back(0, 5)
  queues.push_front(0, 1)
  queues.insert_after(1, 3)
  expect queues.list(0) == [1, 3, 5] and queues.first(1) is none
  expect queues.before(1) is none and queues.before(5) == 3 and queues.after(5) is none

  slot: u32 = each(1, 3, 5)
  rest = queues.list(0).filter(other => other != slot)
  queues.remove(slot)
  queues.push_back(1, slot)
  expect queues.list(0) == rest and queues.list(1) == [slot]
}

test "a queue can be rotated to any of its slots" {
  var queues = Queues.new(2)
  slots: List<u32> = [4, 0, 2]
  for slot in slots { queues.push_back(1, slot) }
  at = each(0..3)
  queues.rotate_to(1, slots[at])
  queues.push_back(1, 7)
  expect queues.list(1) == slots[at..] + slots[..at] + [7] and queues.before(slots[at]) is none
}
