// Counts and slot numbers are stored in 32 bits. Claims that nothing panics let this off, so a
// caller has to prove that its number really doesn't fit.
pub fn too_many_items(number: Int) -> never {
  proved require number >= 1 << 32

  panic("{number} is too many, as a machine holds fewer than 2^32 items of each kind")
}

// Ids and calls are numbered one after another, and no number is reused.
pub fn next_number(last: Int) -> Int { last.checked_add(1) else too_many_numbers(last) }

pub fn too_many_numbers(last: Int) -> never {
  proved require last == Int.max_value()

  panic("no number comes after {last}")
}
