// Tries the largest store that's allowed: first with one message that fills it, and then with a
// message in every block. It needs about 10 GB of memory, so it's run by hand.

import tether { Scheduler, Sent }

const block_count = (1 << 26) - 1
const store_size = block_count * tether.block_size

fn check(holds: Bool, what: Str) {
  if not holds { panic("it's false that {what}") }
}

fn main() {
  var link = Scheduler.new([1, 1 << 30], block_count, quantum: 1)
  var buffer = List.filled_by(store_size, at => u8(at % 251))

  check(link.enqueue(0, buffer) == :queued, "the largest message fits")
  buffer.fill(0)
  check(link.dequeue(edit buffer) == Sent { queue: 0, size: store_size }, "it's sent")
  for at, byte in buffer { check(byte == at % 251, "it's intact") }

  check(link.enqueue(0, buffer) == :queued, "it fits again")
  for _ in 0..block_count {
    check(link.enqueue(1, "x") == :queued, "each tiny message fits")
  }

  check(link.stats(0).dropped.bytes == store_size, "the largest message was dropped")
  check(link.enqueue(0, buffer[..1 << 20]) == :queued, "tiny messages give way")
  while link.dequeue(edit buffer) is not none {}
  check(link.stats(1).sent.messages == block_count - (1 << 14), "the rest are sent")
  check(link.free_blocks() == block_count, "every block is free again")
  Console.print("ok")
}
