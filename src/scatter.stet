// Breaks ties without a pattern. If they went by position, a regular mesh would repeat one poor
// choice all along its length.

// A hash that orders positions as a shuffle would, but the same way every time. It isn't negative.
pub fn scattered(position: Int) -> Int {
  mixed = u64.wrap(position) *% 0x9E37_79B9_7F4A_7C15
  Int(((mixed ^ (mixed >> 32)) *% 0x9E37_79B9_7F4A_7C15) >> 1)
}
