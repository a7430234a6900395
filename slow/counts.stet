// Offers the largest message to a full store until its queue's count of bytes runs out. A dropped
// arrival isn't copied, so that takes only half a minute. It needs about 10 GB of memory, so it's
// run by hand.

import tether { Scheduler, Sent }
import ./common { block_count, check, store_size }

fn main() {
  var link = Scheduler.new([1, 1], block_count)
  var buffer = List.filled(store_size, u8(0))
  _ = link.enqueue(1, "4.02 C")

  loop {
    _ = link.enqueue(0, buffer) catch :count_is_full { break }
  }

  dropped = link.stats(0).dropped
  check(dropped.messages == Int.max_value() / store_size, "every ping that could be counted was")
  check(link.dequeue(edit buffer) == Sent { queue: 1, size: 6 }, "the reading is still sent")
  Console.print("ok")
}
