// A message whose bytes depend on its serial number and their position, so that a block that's
// misplaced or overwritten shows.
pub fn sample(serial: Int, size: Int) -> List<u8> {
  List.filled_by(size, at => u8((serial * 37 + at) % 251))
}
