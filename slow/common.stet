// What the slow programs share: the size of the largest store, and their way to check a result.

import tether

pub const block_count = (1 << 26) - 1
pub const store_size = block_count * tether.block_size

pub fn check(holds: Bool, what: Str) {
  if not holds { panic("it's false that {what}") }
}
