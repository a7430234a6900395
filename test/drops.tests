// Which messages a full store drops.

import tether { Arrival, BufferTooSmall, Scheduler, Sent, Tally }
import ./helpers { drain, sample }

test "a full store costs the queue with the most blocks its newest message" {
  var link = Scheduler.new([1, 1, 1], 5)
  for text in ["a", "b", "c"] { _ = link.enqueue(0, text) }
  for text in ["ping1", "ping2"] { _ = link.enqueue(1, text) }
  expect link.enqueue(2, "4C") == :queued
  expect link.stats(0).dropped == Tally { messages: 1, bytes: 1 }
  expect drain(edit link) == ["0:a", "0:b", "1:ping1", "1:ping2", "2:4C"]
}

test "each tiny arrival counts as a whole block toward its own queue" {
  var link = Scheduler.new([1, 1], 5)
  expect link.enqueue(0, sample(0, 128)) == :queued
  for _ in 0..3 { expect link.enqueue(1, "x") == :queued }
  expect link.enqueue(1, "x") == :dropped
  expect link.stats(0).dropped == Tally {}
}

test "a flood of tiny readings gives way to a ping" {
  var link = Scheduler.new([3, 1], 16_384), buffer = [u8(0); 40_000]
  for serial in 0..16_384 { _ = link.enqueue(1, u16(serial).le_bytes()) }
  expect link.enqueue(0, sample(0, 40_000)) == :queued
  expect link.stats(1).dropped == Tally { messages: 625, bytes: 1250 }
  expect link.stats(1).waiting == Tally { messages: 15_759, bytes: 31_518 }
  expect link.free_blocks() == 0

  // It's the newest readings that went.
  var readings = List<u16>()
  while link.dequeue(edit buffer) is some(sent) {
    if sent.queue == 1 { readings.push(buffer.load_le16(0)) }
  }

  expect readings == List.filled_by(15_759, serial => u16(serial))
}

test "a huge arrival can't push out shorter queues" {
  var link = Scheduler.new([1, 1], 4)
  _ = link.enqueue(0, "4C")
  expect link.enqueue(1, sample(0, 256)) == :dropped
  expect drain(edit link) == ["0:4C"]
}

test "an arrival that ties with the longest queue is the one that's dropped" {
  var link = Scheduler.new([1, 1], 1)
  _ = link.enqueue(1, "abc")
  expect link.enqueue(0, "xyz") == :dropped
  expect link.enqueue(0, "xy") == :dropped
  expect drain(edit link) == ["1:abc"]
}

test "an arrival that ties in blocks is dropped, however few bytes its queue has" {
  var link = Scheduler.new([1, 1], 5)
  expect link.enqueue(0, sample(0, 192)) == :queued
  for _ in 0..2 { expect link.enqueue(1, "x") == :queued }
  expect link.enqueue(1, "x") == :dropped
  expect link.stats(0).dropped == Tally {}
}

test "of other queues that tie in blocks, the one with the highest number loses" {
  var link = Scheduler.new([1, 1, 1], 4)
  for (queue, size) in [(0, 128), (1, 1), (1, 2), (2, 64)] {
    expect link.enqueue(queue, sample(0, size)) == :queued
  }

  expect link.stats(1).dropped == Tally { messages: 1, bytes: 2 }
  expect link.stats(0).dropped == Tally {} and link.free_blocks() == 0
}

test "one arrival can take room from several queues" {
  var link = Scheduler.new([1, 1, 1], 10)
  for serial in 0..10 { _ = link.enqueue(serial % 2, sample(serial, 64)) }
  expect link.enqueue(2, sample(10, 129)) == :queued
  expect link.stats(0).dropped.messages == 1 and link.stats(1).dropped.messages == 2
}

test "other queues can lose messages to an arrival that's then dropped too" {
  var link = Scheduler.new([1, 1, 1], 8)
  for serial in 0..8 { _ = link.enqueue(serial / 4, sample(serial, 64)) }
  expect link.enqueue(2, sample(8, 192)) == :dropped
  expect link.stats(0).dropped.messages == 1 and link.stats(1).dropped.messages == 1
  expect link.free_blocks() == 2
}

test "a queue that has been sending is judged by what it holds now" {
  var link = Scheduler.new([1, 1, 1], 4), buffer = [u8(0); 192]
  _ = link.enqueue(0, sample(0, 192))
  _ = link.enqueue(0, "p")
  _ = link.dequeue(edit buffer)
  for text in ["b1", "b2", "b3"] { _ = link.enqueue(1, text) }
  expect link.enqueue(2, "c") == :queued
  expect drain(edit link) == ["0:p", "1:b1", "1:b2", "2:c"]
}

test "a message that held up the link can be dropped, and the link then moves again" {
  var link = Scheduler.new([1, 1], 4), buffer = [u8(0); 64]
  for (queue, size) in [(0, 192), (1, 10)] {
    expect link.enqueue(queue, sample(0, size)) == :queued
    expect link.dequeue(edit buffer) fails BufferTooSmall { needed: 192 }
  }

  expect link.enqueue(1, sample(0, 20)) == :queued
  expect link.stats(0).dropped == Tally { messages: 1, bytes: 192 }
  for size in [10, 20] { expect link.dequeue(edit buffer) == Sent { queue: 1, size } }
}

test "a message that's over an equal share of the store is dropped, whatever its weight" {
  (size, arrival, kept, free) =
    each((32_000, Arrival.dropped, [500, 500], 24), (21_824, Arrival.queued, [342, 341], 0))
  var link = Scheduler.new([100, 1, 1], 1024)
  for serial in 0..1024 { _ = link.enqueue(1 + serial % 2, sample(serial, 64)) }
  expect link.enqueue(0, sample(0, size)) == arrival
  expect [link.stats(1).waiting.messages, link.stats(2).waiting.messages] == kept
  expect link.free_blocks() == free
}
