test "a stale id doesn't find the value that took its slot" {
  var names = Arena<Text>.new()
  slot = names.insert("init")
  stale: Id<Text> = names.id_at(slot)
  names.remove(slot)
  expect names.slot_of(stale) is none

  expect names.insert("shell") == slot
  fresh: Id<Text> = names.id_at(slot)
  expect names.slot_of(stale) is none and names.slot_of(fresh) == slot
  expect (stale.number, fresh.number) == (1, 2) and names.at(slot) == "shell"
}
