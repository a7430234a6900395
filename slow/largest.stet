// Tries the largest store that's allowed: first with one message that fills it, and then with a
// message in every block. Then it lets each of those expire, by the clock and by a new limit. It
// needs about 10 GB of memory, so it's run by hand.

import tether { Dated, Scheduler, Sent, Tally }
import ./common { block_count, check, store_size }

fn fill_and_send() {
  var link = Scheduler.new([1, 1 << 30], block_count, quantum: 1)
  var buffer = List.filled_by(store_size, at => u8(at % 251))

  check(link.enqueue(0, buffer) == :queued, "the largest message fits")
  buffer.fill(0)
  check(link.dequeue(edit buffer) == Sent { queue: 0, size: store_size }, "it's sent")
  for at, byte in buffer { check(byte == at % 251, "it's intact") }

  check(link.enqueue(0, buffer) == :queued, "it fits again")
  for _ in 0..block_count {
    check(link.enqueue(1, "x") == :queued, "each tiny message fits")
  }

  check(link.stats(0).dropped.bytes == store_size, "the largest message was dropped")
  check(link.enqueue(0, buffer[..1 << 20]) == :queued, "tiny messages give way")
  while link.dequeue(edit buffer) is not none {}
  check(link.stats(1).sent.messages == block_count - (1 << 14), "the rest are sent")
  check(link.free_blocks() == block_count, "every block is free again")
}

fn fill_and_expire() {
  var link = Scheduler.new([1, 1], block_count, age_limits: [1, Int.max_value()])
  var buffer = List.filled(store_size - tether.block_size, u8(0))

  check(link.enqueue(0, buffer) == :queued and link.enqueue(1, "x") == :queued, "the store fills")
  link.set_time(2)
  check(link.expired(0) == Tally { messages: 1, bytes: buffer.size }, "the huge message expires")

  for _ in 1..block_count {
    check(link.enqueue(0, "x") == :queued, "its blocks are free")
  }

  link.set_time(Int.max_value())
  check(link.expired(0).messages == block_count, "each tiny message expires")
  survivor = Dated { queue: 1, size: 1, age: Int.max_value() }
  check(link.dequeue_dated(edit buffer) == survivor, "the one that's at its limit is sent")
  check(link.free_blocks() == block_count, "every block is free again")
}

fn fill_and_limit() {
  var link = Scheduler.new([1, 1], block_count)
  var buffer = List.filled(store_size, u8(0))

  check(link.enqueue(0, buffer) == :queued, "the largest message fits")
  link.set_time(2)
  link.set_age_limit(0, 1)
  check(link.expired(0) == Tally { messages: 1, bytes: store_size }, "a new limit expires it")

  for now in 2..2 + block_count {
    link.set_time(now)
    check(link.enqueue(1, "x") == :queued, "its blocks are free")
  }

  link.set_time(2 + block_count)
  link.set_age_limit(1, 1)
  check(link.expired(1).messages == block_count - 1, "all but the newest tiny message expire")
  check(link.dequeue_dated(edit buffer) == Dated { queue: 1, size: 1, age: 1 }, "that one is sent")
  check(link.free_blocks() == block_count, "every block is free again")
}

fn main() {
  fill_and_send()
  fill_and_expire()
  fill_and_limit()
  Console.print("ok")
}
