// Says when a core's list should free its spare memory. Otherwise every core would keep room for
// the most that it had ever held.

// A list this short keeps its room, so that everyday traffic doesn't allocate.
const always_kept = 64

// The most that a list has held since it last shrank.
pub type HighWater { peak: Size }

pub fn HighWater.new() -> HighWater { HighWater { peak: 0 } }

// Call this whenever items leave the list, with its sizes before and after, and shrink the list if
// it returns true. By then three items have left for each that has to be copied.
pub fn HighWater.has_ebbed(edit self, from: Size, to: Size) -> Bool {
  claim never panics

  @peak = max(@peak, from)
  if @peak <= always_kept or to > @peak / 4 { return false }
  @peak = to
  true
}
