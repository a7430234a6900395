// Makes lists that are really in memory, so that the system has nothing to supply in mid-dive.
//
// List.filled doesn't write a list of zeros, whose pages then come only as they're first used. No
// claim can tell the difference, so test/memory.sh measures it.

pub fn filled<T: Copy + Owned>(size: Int, item: T) -> List<T> { filled_if(true, size, item) }

// The same, but if it isn't needed yet, its memory is left untouched.
pub fn filled_if<T: Copy + Owned>(is_needed: Bool, size: Int, item: T) -> List<T> {
  var list = List.filled(size, item)
  if is_needed { list.fill(item) }
  list
}
