import ./helpers { sample }

// Sends everything that's waiting, and returns it as "queue:text" in the order that it went.
fn Scheduler.drain(edit self) -> List<Text> {
  var buffer = [u8(0); 1024], lines = List<Text>()
  loop {
    sent = @dequeue(edit buffer) else return lines
    lines.push("{sent.queue}:{buffer[..sent.size].utf8_lossy()}")
  }
}

test "queues take turns by weight, and each keeps its order" {
  var link = Scheduler.new([1, 2], 16, quantum: 2)
  for text in ["a1", "a2", "a3"] { expect link.enqueue(0, text) == :queued }
  for text in ["b1", "b2", "b3", "b4"] { expect link.enqueue(1, text) == :queued }
  expect link.drain() == ["0:a1", "1:b1", "1:b2", "0:a2", "1:b3", "1:b4", "0:a3"]
  expect link.free_blocks() == 16
}

test "a refused message isn't counted, and costs nobody anything" {
  var link = Scheduler.new([1], 2)
  _ = link.enqueue(0, "kept")
  expect link.enqueue(1, "x") fails :unknown_queue(1)
  expect link.enqueue(-1, "x") fails :unknown_queue(-1)
  expect link.enqueue(0, "") fails :empty
  expect link.enqueue(0, sample(0, 129)) fails :larger_than_store(129)
  expect link.stats(0).accepted == Tally { messages: 1, bytes: 4 }
  expect link.drain() == ["0:kept"]
}

test "a scheduler with no queues has nothing to send" {
  var link = Scheduler.new([], 1)
  expect link.enqueue(0, "x") fails :unknown_queue(0)
  expect link.drain() == []
}

test "a message can fill the whole store" {
  var link = Scheduler.new([1], 2), buffer = [u8(0); 128]
  expect link.enqueue(0, sample(0, 128)) == :queued
  expect link.enqueue(0, "x") == :dropped
  expect link.dequeue(edit buffer) == Sent { queue: 0, size: 128 }
  expect buffer[..] == sample(0, 128)

  counts = link.stats(0)
  expect counts.accepted == Tally { messages: 2, bytes: 129 }
  expect counts.sent == Tally { messages: 1, bytes: 128 }
  expect counts.dropped == Tally { messages: 1, bytes: 1 }
  expect counts.waiting == Tally {}
}

test "a buffer that's too small loses neither the message nor its turn" {
  var link = Scheduler.new([1, 1], 4), small = [u8(0); 4]
  _ = link.enqueue(0, "sonar")
  _ = link.enqueue(1, "4C")
  expect link.dequeue(edit small) fails BufferTooSmall { needed: 5 }
  expect link.drain() == ["0:sonar", "1:4C"]
}

test "the rest of the buffer is left alone" {
  var link = Scheduler.new([1], 1), buffer = [u8('.'); 6]
  _ = link.enqueue(0, "secret")
  _ = link.drain()
  _ = link.enqueue(0, "4C")
  _ = link.dequeue(edit buffer)
  expect buffer[..].utf8_lossy() == "4C...."
}

test "a full store costs the queue with the most bytes its newest message" {
  var link = Scheduler.new([1, 1, 1], 6)
  for text in ["a", "b", "c"] { _ = link.enqueue(0, text) }
  for text in ["ping1", "ping2", "ping3"] { _ = link.enqueue(1, text) }
  expect link.enqueue(2, "4C") == :queued
  expect link.stats(1).dropped == Tally { messages: 1, bytes: 5 }
  expect link.drain() == ["0:a", "0:b", "0:c", "1:ping1", "1:ping2", "2:4C"]
}

test "a huge arrival can't push out shorter queues" {
  var link = Scheduler.new([1, 1], 4)
  _ = link.enqueue(0, "4C")
  expect link.enqueue(1, sample(0, 256)) == :dropped
  expect link.drain() == ["0:4C"]
}

test "an arrival that ties with the longest queue is the one that's dropped" {
  var link = Scheduler.new([1, 1], 1)
  _ = link.enqueue(1, "abc")
  expect link.enqueue(0, "xyz") == :dropped
  expect link.enqueue(0, "xy") == :queued
  expect link.drain() == ["0:xy"]
}

test "one arrival can take room from several queues" {
  var link = Scheduler.new([1, 1, 1], 8)
  for serial in 0..8 { _ = link.enqueue(serial % 2, sample(serial, 64)) }
  expect link.enqueue(2, sample(8, 129)) == :queued
  expect link.stats(0).dropped.messages == 1 and link.stats(1).dropped.messages == 2
}

test "a queue that has been sending is judged by what it holds now" {
  var link = Scheduler.new([1, 1, 1], 4), buffer = [u8(0); 64]
  for text in ["a long first ping", "p"] { _ = link.enqueue(0, text) }
  _ = link.dequeue(edit buffer)
  for text in ["b1", "b2", "b3"] { _ = link.enqueue(1, text) }
  expect link.enqueue(2, "c") == :queued
  expect link.drain() == ["0:p", "1:b1", "1:b2", "2:c"]
}
