// Counts and slot numbers are stored in 32 bits. This is the only panic that a change may reach, so
// a caller has to prove that its number really doesn't fit.
pub fn too_many_items(number: Int) -> never {
  proved require number >= 1 << 32

  panic("{number} is too many, as a machine holds fewer than 2^32 items of each kind")
}
