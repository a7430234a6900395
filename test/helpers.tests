import tether { Scheduler }

// A message whose bytes depend on its serial number and their position, so that a block that's
// misplaced or overwritten shows.
pub fn sample(serial: Int, size: Int) -> List<u8> {
  List.filled_by(size, at => u8((serial * 37 + at) % 251))
}

// Sends everything that's waiting, and returns it as "queue:text" in the order that it went.
pub fn drain(edit link: Scheduler) -> List<Text> {
  var buffer = [u8(0); 1024], lines = List<Text>()
  loop {
    sent = link.dequeue(edit buffer) else return lines
    lines.push("{sent.queue}:{buffer[..sent.size].utf8_lossy()}")
  }
}
