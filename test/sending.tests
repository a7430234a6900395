// What a dequeue hands over, and in what order.

import tether { BufferTooSmall, Scheduler, Sent, Stats, Tally }
import ./helpers { drain, sample }

test "queues take turns by weight, and each keeps its order" {
  var link = Scheduler.new([1, 2], 16, quantum: 2)
  for text in ["a1", "a2", "a3"] { expect link.enqueue(0, text) == :queued }
  for text in ["b1", "b2", "b3", "b4"] { expect link.enqueue(1, text) == :queued }
  expect drain(edit link) == ["0:a1", "1:b1", "1:b2", "0:a2", "1:b3", "1:b4", "0:a3"]
  expect link.free_blocks() == 16
}

test "a scheduler with no queues has nothing to send" {
  var link = Scheduler.new([], 1)
  expect link.enqueue(0, "x") fails :unknown_queue(0)
  expect drain(edit link) == []
}

test "a message can fill the whole store" {
  var link = Scheduler.new([1], 2), buffer = [u8(0); 128]
  expect link.enqueue(0, sample(0, 128)) == :queued
  expect link.enqueue(0, "x") == :dropped
  expect link.dequeue(edit buffer) == Sent { queue: 0, size: 128 }
  expect buffer[..] == sample(0, 128)

  counts = link.stats(0)
  expect counts.accepted == Tally { messages: 2, bytes: 129 }
  expect counts.sent == Tally { messages: 1, bytes: 128 }
  expect counts.dropped == Tally { messages: 1, bytes: 1 }
  expect counts.waiting == Tally {}
}

test "a buffer that's too small loses neither the message nor its turn" {
  var link = Scheduler.new([1, 1], 4), small = [u8(0); 4]
  _ = link.enqueue(0, "sonar")
  _ = link.enqueue(1, "4C")
  expect link.dequeue(edit small) fails BufferTooSmall { needed: 5 }
  expect drain(edit link) == ["0:sonar", "1:4C"]
}

test "a message that's alone keeps the turn only once a dequeue has chosen it" {
  is_chosen = each(false, true)
  var link = Scheduler.new([1, 1], 4, quantum: 2), small = [u8(0); 4]
  _ = link.enqueue(0, "sonar")
  if is_chosen {
    expect link.dequeue(edit small) fails BufferTooSmall { needed: 5 }
  }

  expect link.stats(0).waiting == Tally { messages: 1, bytes: 5 } and link.free_blocks() == 3
  _ = link.enqueue(1, "4C")
  expect drain(edit link) == if is_chosen { ["0:sonar", "1:4C"] } else { ["1:4C", "0:sonar"] }
}

test "the rest of the buffer is left alone" {
  var link = Scheduler.new([1], 1), buffer = [u8('.'); 6]
  _ = link.enqueue(0, "secret")
  _ = drain(edit link)
  _ = link.enqueue(0, "4C")
  _ = link.dequeue(edit buffer)
  expect buffer[..].utf8_lossy() == "4C...."
}

test "a program that names every field of a Sent or a Stats still builds" {
  var link = Scheduler.new([1], 1), buffer = [u8(0); 2]
  expect link.enqueue(0, "4C") == :queued
  Sent { queue, size } = link.dequeue(edit buffer) else panic("a message is waiting")
  Stats { accepted, sent, waiting, dropped } = link.stats(queue)
  expect size == 2 and accepted == sent and waiting == dropped
}
