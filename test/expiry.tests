// What an age limit does to a queue's messages, counts and turns.

import tether { AgeLimit, BufferTooSmall, Dated, Scheduler, Tally, TimeWentBack }
import ./helpers { sample }

fn offer(edit link: Scheduler, queue: Int, sizes: [Int]) {
  for size in sizes { expect link.enqueue(queue, sample(size, size)) == :queued }
}

// Takes this many messages, checks that each is intact, and returns their queues, sizes and ages.
fn receive(edit link: Scheduler, count: Int) -> List<(Int, Int, Int?)> {
  var buffer = [u8(0); 256], received = List<(Int, Int, Int?)>()
  for _ in 0..count {
    sent = link.dequeue_dated(edit buffer) else panic("a message is waiting")
    expect buffer[..sent.size] == sample(sent.size, sent.size)
    received.push((sent.queue, sent.size, sent.age))
  }

  received
}

fn has_nothing_to_send(edit link: Scheduler) -> Bool {
  var buffer = [u8(0); 256]
  link.dequeue_dated(edit buffer) is none
}

test "a message expires once it's over the limit, and not when it's exactly at it" {
  var link = Scheduler.new([1], 8, age_limits: [100])
  offer(edit link, 0, [10])
  link.set_time(50)
  offer(edit link, 0, [70])
  link.set_time(100)
  expect link.stats(0).waiting.messages == 2 and link.free_blocks() == 5

  link.set_time(101)
  expect link.stats(0).dropped == Tally { messages: 1, bytes: 10 }
  expect link.expired(0) == Tally { messages: 1, bytes: 10 } and link.free_blocks() == 6
  expect receive(edit link, 1) == [(0, 70, 51)] and has_nothing_to_send(edit link)
}

test "a queue with no limit keeps its messages, and gives no age" {
  var link = Scheduler.new([1, 1], 8, age_limits: [10, none])
  offer(edit link, 0, [20])
  offer(edit link, 1, [30])
  link.set_time(1_000_000)
  expect receive(edit link, 1) == [(1, 30, none)] and has_nothing_to_send(edit link)
  expect link.expired(0) == Tally { messages: 1, bytes: 20 } and link.free_blocks() == 8
  expect link.expired(1) == Tally {}
}

test "a full store drops the newest message whatever its age, and that isn't an expiry" {
  var link = Scheduler.new([1, 1], 4, age_limits: [10])
  offer(edit link, 0, [128])
  link.set_time(5)
  offer(edit link, 0, [128])
  offer(edit link, 1, [64])
  expect link.stats(0).dropped.messages == 1 and link.expired(0) == Tally {}

  link.set_time(11)
  expect link.stats(0).dropped == Tally { messages: 2, bytes: 256 }
  expect link.expired(0) == Tally { messages: 1, bytes: 128 } and link.free_blocks() == 3
  offer(edit link, 1, [192])
  expect link.stats(0).dropped.messages == 2 and link.stats(1).dropped == Tally {}
}

test "a queue that still has messages keeps its credit" {
  var link = Scheduler.new([1, 1], 64, quantum: 100, age_limits: [10])
  offer(edit link, 0, [250])
  offer(edit link, 1, [100, 100, 100, 100])
  link.set_time(5)
  offer(edit link, 0, [150, 150])
  expect receive(edit link, 2) == [(1, 100, none), (1, 100, none)]

  link.set_time(11)
  expect link.expired(0) == Tally { messages: 1, bytes: 250 }
  expect receive(edit link, 4) == [(0, 150, 6), (0, 150, 6), (1, 100, none), (1, 100, none)]
}

test "a queue that expiry empties loses its place and its credit" {
  var link = Scheduler.new([1, 1], 64, quantum: 100, age_limits: [10])
  offer(edit link, 0, [250])
  offer(edit link, 1, [100, 100, 100, 100])
  link.set_time(5)
  expect receive(edit link, 2) == [(1, 100, none), (1, 100, none)]

  link.set_time(11)
  offer(edit link, 0, [150, 150])
  expect receive(edit link, 4) == [(1, 100, none), (0, 150, 0), (1, 100, none), (0, 150, 0)]
}

test "a queue keeps the turn when the message that held up the link expires" {
  var link = Scheduler.new([1, 1], 64, age_limits: [10]), buffer = [u8(0); 100]
  offer(edit link, 0, [200])
  offer(edit link, 1, [6])
  link.set_time(5)
  offer(edit link, 0, [50])
  expect link.dequeue_dated(edit buffer) fails BufferTooSmall { needed: 200 }

  link.set_time(11)
  expect link.dequeue_dated(edit buffer) == Dated { queue: 0, size: 50, age: 6 }
  expect link.dequeue_dated(edit buffer) == Dated { queue: 1, size: 6, age: none }
  expect link.dequeue_dated(edit buffer) is none
}

test "the credit that a failed dequeue paid out outlasts the message that it was for" {
  (has_failed, sent_first) = each((true, 10), (false, 1))
  var link = Scheduler.new([1, 1], 64, quantum: 100, age_limits: [10]), buffer = [u8(0); 100]
  offer(edit link, 0, [950])
  link.set_time(5)
  offer(edit link, 0, List.filled(12, 100))
  if has_failed {
    expect link.dequeue(edit buffer) fails BufferTooSmall { needed: 950 }
  }

  offer(edit link, 1, [6])
  link.set_time(11)
  expect receive(edit link, 13).find_where(sent => sent.0 == 1) == sent_first
}

test "a huge message that was alone keeps its time once another arrives" {
  var link = Scheduler.new([1, 1], 2048, age_limits: [100]), buffer = List.filled(70_000, u8(0))
  link.set_time(7)
  offer(edit link, 0, [70_000])
  link.set_time(20)
  offer(edit link, 1, [6])
  if each(false, true) {
    link.set_time(108)
    expect link.expired(0) == Tally { messages: 1, bytes: 70_000 } and link.free_blocks() == 2047
  } else {
    link.set_time(107)
    expect receive(edit link, 1) == [(1, 6, none)]
    expect link.dequeue_dated(edit buffer) == Dated { queue: 0, size: 70_000, age: 100 }
    expect buffer == sample(70_000, 70_000)
  }
}

// Offers ten readings a second for a minute, to a store that holds 100, and takes none. Expects 500
// to be dropped, and the rest to be those from `first` to `last`.
fn check_outage(limit: AgeLimit?, first: Int, last: Int, expired: Int) {
  var link = Scheduler.new([1], 100, age_limits: [limit]), buffer = [u8(0); 64]
  for now in 100..=60_000 by 100 {
    link.set_time(now)
    buffer.store_le64(0, u64(now))
    _ = link.enqueue(0, buffer)
  }

  expect link.stats(0).dropped.messages == 500 and link.expired(0).messages == expired
  for now in first..=last by 100 {
    expect link.dequeue(edit buffer) is not none and buffer.load_le64(0) == now
  }

  expect has_nothing_to_send(edit link)
}

test "in an outage, the latest readings get in only if there's room for a limit's worth" {
  check_outage(none, first: 100, last: 10_000, expired: 0)
  check_outage(15_000, first: 45_400, last: 55_300, expired: 300)
  check_outage(9_900, first: 50_100, last: 60_000, expired: 500)
}

test "a limit and the time may be the largest Int" {
  var link = Scheduler.new([1, 1], 8, age_limits: [Int.max_value(), 1])
  link.set_time(7)
  for queue in 0..2 { offer(edit link, queue, [5]) }
  expect link.set_time(5) fails TimeWentBack { from: 7, to: 5 }
  link.set_time(7)
  expect link.stats(0).waiting.messages == 1 and link.stats(1).waiting.messages == 1

  link.set_time(Int.max_value())
  expect link.expired(1) == Tally { messages: 1, bytes: 5 }
  expect receive(edit link, 1) == [(0, 5, Int.max_value() - 7)] and has_nothing_to_send(edit link)
}

test "an arrival that's dropped doesn't change the age of the message that's waiting" {
  var link = Scheduler.new([1], 2, age_limits: [10])
  offer(edit link, 0, [128])
  link.set_time(8)
  expect link.enqueue(0, "x") == :dropped
  link.set_time(11)
  offer(edit link, 0, [128])
  link.set_time(21)
  expect receive(edit link, 1) == [(0, 128, 10)]

  counts = link.stats(0)
  expect counts.accepted == Tally { messages: 3, bytes: 257 }
  expect counts.sent == Tally { messages: 1, bytes: 128 }
  expect counts.dropped == Tally { messages: 2, bytes: 129 }
  expect link.expired(0) == Tally { messages: 1, bytes: 128 }
}

test "a message that's alone expires, and takes its turn with it" {
  var link = Scheduler.new([1, 1], 8, quantum: 2, age_limits: [10]), small = [u8(0); 4]
  offer(edit link, 0, [5])
  expect link.dequeue(edit small) fails BufferTooSmall { needed: 5 }
  link.set_time(11)
  expect link.expired(0) == Tally { messages: 1, bytes: 5 } and link.free_blocks() == 8

  offer(edit link, 0, [5])
  offer(edit link, 1, [2])
  expect receive(edit link, 2) == [(1, 2, none), (0, 5, 0)]
}

// This is the README's example. While the ping earns its credit, the other queue sends three
// quarters as many bytes, which take 750 ms at 32 KB/s.
test "a rare ping never goes if its limit is shorter than it takes to earn its credit" {
  (limit_ms, pings_sent) = each((700, 0), (800, 3))
  var link = Scheduler.new([4, 3], 1000, age_limits: [limit_ms]), buffer = [u8(0); 32_000]
  for now_ms in 0..15_000 by 25 {
    link.set_time(now_ms)
    if now_ms % 5000 == 0 { _ = link.enqueue(0, buffer) }
    while link.stats(1).waiting.messages < 2 { _ = link.enqueue(1, buffer[..800]) }
    _ = link.dequeue(edit buffer)
  }

  expect link.stats(0).sent.messages == pings_sent and link.expired(0).messages == 3 - pings_sent
}

test "after a bad clock reading, adding the refusal's difference lets messages expire again" {
  var link = Scheduler.new([1], 8, age_limits: [500]), offset = 0
  link.set_time(1_000)
  offer(edit link, 0, [5])
  link.set_time(1 << 40)
  expect link.expired(0) == Tally { messages: 1, bytes: 5 }

  link.set_time(1_001) catch refusal {
    expect refusal == TimeWentBack { from: 1 << 40, to: 1_001 }
    offset = refusal.from - refusal.to
  }

  offer(edit link, 0, [7])
  link.set_time(1_501 + offset)
  expect link.stats(0).waiting == Tally { messages: 1, bytes: 7 }
  link.set_time(1_502 + offset)
  expect link.stats(0).waiting == Tally {} and link.expired(0) == Tally { messages: 2, bytes: 12 }
}

test "a limit that's raised holds for a message that's already waiting" {
  var link = Scheduler.new([1], 8, age_limits: [10])
  offer(edit link, 0, [10])
  link.set_time(10)
  link.set_age_limit(0, 100)
  link.set_time(100)
  expect receive(edit link, 1) == [(0, 10, 100)] and link.expired(0) == Tally {}
}

test "lowering a limit expires what's over it at once, and raising it brings nothing back" {
  var link = Scheduler.new([1], 8, age_limits: [100])
  for (now, size) in [(0, 10), (20, 70), (30, 5)] {
    link.set_time(now)
    offer(edit link, 0, [size])
  }

  link.set_time(50)
  for limit in [30, 100] {
    link.set_age_limit(0, limit)
    expect link.stats(0).dropped == Tally { messages: 1, bytes: 10 }
    expect link.expired(0) == Tally { messages: 1, bytes: 10 } and link.free_blocks() == 5
  }

  expect receive(edit link, 2) == [(0, 70, 30), (0, 5, 20)]
}

test "a queue that had no limit can be given one, and no other queue loses by it" {
  var link = Scheduler.new([1, 1], 8, age_limits: [1000, none])
  offer(edit link, 0, [6])
  offer(edit link, 1, [20])
  link.set_time(40)
  offer(edit link, 1, [30])
  link.set_time(50)
  link.set_age_limit(1, 25)
  expect link.expired(1) == Tally { messages: 1, bytes: 20 } and link.free_blocks() == 6
  expect receive(edit link, 2) == [(0, 6, 50), (1, 30, 10)]
}

test "a scheduler that was made with no limits knows its messages' ages too" {
  var link = Scheduler.new([1], 8)
  for (now, size) in [(0, 10), (20, 70), (30, 5)] {
    link.set_time(now)
    offer(edit link, 0, [size])
  }

  link.set_time(50)
  link.set_age_limit(0, 30)
  expect link.expired(0) == Tally { messages: 1, bytes: 10 }
  expect receive(edit link, 1) == [(0, 70, 30)]

  link.set_time(61)
  expect link.expired(0) == Tally { messages: 2, bytes: 15 } and has_nothing_to_send(edit link)
}

test "ages still count while a limit is taken away, though none is given" {
  var link = Scheduler.new([1], 8, age_limits: [10])
  offer(edit link, 0, [10])
  link.set_age_limit(0, none)
  for (now, size) in [(500, 20), (600, 30)] {
    link.set_time(now)
    offer(edit link, 0, [size])
  }

  expect receive(edit link, 1) == [(0, 10, none)]
  link.set_time(700)
  link.set_age_limit(0, 150)
  expect link.expired(0) == Tally { messages: 1, bytes: 20 }
  expect receive(edit link, 1) == [(0, 30, 100)]
}

test "a queue that a lower limit leaves with messages keeps its credit" {
  var link = Scheduler.new([1, 1], 64, quantum: 100, age_limits: [1000, none])
  offer(edit link, 0, [250])
  offer(edit link, 1, [100, 100, 100, 100])
  link.set_time(5)
  offer(edit link, 0, [150, 150])
  expect receive(edit link, 2) == [(1, 100, none), (1, 100, none)]

  link.set_time(11)
  link.set_age_limit(0, 10)
  expect link.expired(0) == Tally { messages: 1, bytes: 250 }
  expect receive(edit link, 4) == [(0, 150, 6), (0, 150, 6), (1, 100, none), (1, 100, none)]
}

test "a queue that a lower limit empties loses its place and its credit" {
  var link = Scheduler.new([1, 1], 64, quantum: 100, age_limits: [1000, none])
  offer(edit link, 0, [250])
  offer(edit link, 1, [100, 100, 100, 100])
  link.set_time(5)
  expect receive(edit link, 2) == [(1, 100, none), (1, 100, none)]

  link.set_time(11)
  link.set_age_limit(0, 10)
  offer(edit link, 0, [150, 150])
  expect receive(edit link, 4) == [(1, 100, none), (0, 150, 0), (1, 100, none), (0, 150, 0)]
}

test "a message that's alone expires only by its own queue's new limit" {
  var link = Scheduler.new([1, 1], 8)
  offer(edit link, 0, [5])
  link.set_time(Int.max_value())
  link.set_age_limit(1, 1)
  link.set_age_limit(0, Int.max_value())
  expect link.stats(0).waiting.messages == 1

  link.set_age_limit(0, Int.max_value() - 1)
  expect link.expired(0) == Tally { messages: 1, bytes: 5 } and link.free_blocks() == 8
  expect link.expired(1) == Tally {} and has_nothing_to_send(edit link)
}
