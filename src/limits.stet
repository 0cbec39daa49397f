// Counts and slot numbers are stored in 32 bits. This is the only panic that a change may reach.
pub fn too_many_items() -> never { panic("a machine holds fewer than 2^32 items of each kind") }
