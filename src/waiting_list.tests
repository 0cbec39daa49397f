fn waiting(slots: [u32]) -> WaitingList {
  var list = WaitingList.new()
  for slot in slots { list.add(slot) }
  list
}

fn WaitingList.whole_review(edit self) -> List<u32> {
  var seen = List<u32>()
  @start_review()
  while @review_next() is some(slot) { seen.push(slot) }
  seen
}

test "a review sees the slots in the order that they joined, and leaves them so" {
  var list = waiting([4, 0, 2])
  for _ in 0..2 { expect list.whole_review() == [4, 0, 2] }
}

test "a rollback restores the order, however far the review had got" {
  slots: List<u32> = [4, 0, 2, 7]
  var list = waiting(slots), departures = List<(u32, u32?)>()
  list.start_review()
  for _ in 0..each(0..=4) {
    if list.review_next() is some(slot) and each(true, false) {
      departures.push((slot, list.ahead_of(slot)))
      list.remove(slot)
    }
  }

  list.rewind_review()
  while departures.pop() is some((slot, ahead)) {
    list.add(slot)
    list.put_behind(slot, ahead)
  }

  expect list.whole_review() == slots
}
