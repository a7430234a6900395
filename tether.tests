import ./test/helpers { sample }
import ./pages

// Sends everything that's waiting, and returns it as "queue:text" in the order that it went.
fn Scheduler.drain(edit self) -> List<Text> {
  var buffer = [u8(0); 1024], lines = List<Text>()
  loop {
    sent = @dequeue(edit buffer) else return lines
    lines.push("{sent.queue}:{buffer[..sent.size].utf8_lossy()}")
  }
}

test "queues take turns by weight, and each keeps its order" {
  var link = Scheduler.new([1, 2], 16, quantum: 2)
  for text in ["a1", "a2", "a3"] { expect link.enqueue(0, text) == :queued }
  for text in ["b1", "b2", "b3", "b4"] { expect link.enqueue(1, text) == :queued }
  expect link.drain() == ["0:a1", "1:b1", "1:b2", "0:a2", "1:b3", "1:b4", "0:a3"]
  expect link.free_blocks() == 16
}

test "a refused message isn't counted, and costs nobody anything" {
  var link = Scheduler.new([1], 2)
  _ = link.enqueue(0, "kept")
  expect link.enqueue(1, "x") fails :unknown_queue(1)
  expect link.enqueue(-1, "x") fails :unknown_queue(-1)
  expect link.enqueue(0, "") fails :empty
  expect link.enqueue(0, sample(0, 129)) fails :larger_than_store(129)
  expect link.stats(0).accepted == Tally { messages: 1, bytes: 4 }
  expect link.drain() == ["0:kept"]
}

// Stands in for the billions of dropped arrivals that slow/counts.stet really offers.
fn Scheduler.count_as_dropped(edit self, queue: Int, bytes: Size, times: Int) {
  for _ in 0..times {
    @queues[queue].accepted.add(bytes)
    @losses.add_drop(queue, bytes)
  }
}

test "a queue that can't count any more bytes refuses them, and the link carries on" {
  var link = Scheduler.new([1, 1], 4)
  link.count_as_dropped(0, (1 << 56) - 1, 128)
  expect link.stats(0).accepted.bytes == Int.max_value() - 127

  expect link.enqueue(1, "4C") == :queued
  expect link.enqueue(0, sample(0, 128)) fails :count_is_full
  expect link.enqueue(0, "a".repeat(127)) == :queued
  expect link.enqueue(0, "x") fails :count_is_full
  expect link.stats(0).accepted == Tally { messages: 129, bytes: Int.max_value() }

  expect link.enqueue(1, "5C") == :queued
  expect link.drain() == ["1:4C", "1:5C", "0:" + "a".repeat(127)]
}

test "a message that's over the limit is refused, and one of exactly the limit is sent" {
  var link = Scheduler.new([1, 1], 64, size_limit: 1000), buffer = [u8(0); 1000]
  expect link.enqueue(0, sample(0, 1001)) fails :larger_than_limit(1001, 1000)
  expect link.enqueue(0, sample(1, 1000)) == :queued
  expect link.enqueue(1, "4.02 C") == :queued
  expect link.dequeue(edit buffer) == Sent { queue: 1, size: 6 }
  expect link.dequeue(edit buffer) == Sent { queue: 0, size: 1000 }
  expect link.dequeue(edit buffer) is none
  expect link.stats(0).accepted == Tally { messages: 1, bytes: 1000 }
  expect link.stats(0).dropped == Tally {}
}

test "a refusal gives the first reason that applies" {
  var link = Scheduler.new([1], 2, size_limit: 100)
  expect link.enqueue(1, sample(0, 101)) fails :unknown_queue(1)
  expect link.enqueue(0, "") fails :empty
  expect link.enqueue(0, sample(0, 129)) fails :larger_than_store(129)
  expect link.enqueue(0, sample(0, 128)) fails :larger_than_limit(128, 100)
  counts = link.stats(0)
  expect [counts.accepted, counts.sent, counts.waiting, counts.dropped].all(it => it == Tally {})
  expect link.free_blocks() == 2

  link.count_as_dropped(0, (1 << 56) - 1, 128)
  expect link.enqueue(0, "x") == :queued
  link.count_as_dropped(0, 100, 1)
  expect link.enqueue(0, sample(0, 101)) fails :larger_than_limit(101, 100)
  expect link.enqueue(0, sample(0, 100)) fails :count_is_full
}

test "a limit may exceed the store, and a buffer that's too small still fails" {
  var link = Scheduler.new([1], 2, size_limit: each(1000, 1 << 32, Int.max_value()))
  var buffer = [u8(0); 128]
  expect link.enqueue(0, sample(0, 129)) fails :larger_than_store(129)
  expect link.enqueue(0, sample(0, 128)) == :queued
  expect link.dequeue(edit buffer[..127]) fails BufferTooSmall { needed: 128 }
  expect link.dequeue(edit buffer) == Sent { queue: 0, size: 128 }
}

expect SizeLimit.of(0) is none and SizeLimit.of(1) == 1

test "a scheduler with no queues has nothing to send" {
  var link = Scheduler.new([], 1)
  expect link.enqueue(0, "x") fails :unknown_queue(0)
  expect link.drain() == []
}

test "a message can fill the whole store" {
  var link = Scheduler.new([1], 2), buffer = [u8(0); 128]
  expect link.enqueue(0, sample(0, 128)) == :queued
  expect link.enqueue(0, "x") == :dropped
  expect link.dequeue(edit buffer) == Sent { queue: 0, size: 128 }
  expect buffer[..] == sample(0, 128)

  counts = link.stats(0)
  expect counts.accepted == Tally { messages: 2, bytes: 129 }
  expect counts.sent == Tally { messages: 1, bytes: 128 }
  expect counts.dropped == Tally { messages: 1, bytes: 1 }
  expect counts.waiting == Tally {}
}

test "a buffer that's too small loses neither the message nor its turn" {
  var link = Scheduler.new([1, 1], 4), small = [u8(0); 4]
  _ = link.enqueue(0, "sonar")
  _ = link.enqueue(1, "4C")
  expect link.dequeue(edit small) fails BufferTooSmall { needed: 5 }
  expect link.drain() == ["0:sonar", "1:4C"]
}

test "a message that's alone keeps the turn only once a dequeue has chosen it" {
  is_chosen = each(false, true)
  var link = Scheduler.new([1, 1], 4, quantum: 2), small = [u8(0); 4]
  _ = link.enqueue(0, "sonar")
  if is_chosen {
    expect link.dequeue(edit small) fails BufferTooSmall { needed: 5 }
  }

  expect link.stats(0).waiting == Tally { messages: 1, bytes: 5 } and link.free_blocks() == 3
  _ = link.enqueue(1, "4C")
  expect link.drain() == if is_chosen { ["0:sonar", "1:4C"] } else { ["1:4C", "0:sonar"] }
}

test "the rest of the buffer is left alone" {
  var link = Scheduler.new([1], 1), buffer = [u8('.'); 6]
  _ = link.enqueue(0, "secret")
  _ = link.drain()
  _ = link.enqueue(0, "4C")
  _ = link.dequeue(edit buffer)
  expect buffer[..].utf8_lossy() == "4C...."
}

test "a full store costs the queue with the most blocks its newest message" {
  var link = Scheduler.new([1, 1, 1], 5)
  for text in ["a", "b", "c"] { _ = link.enqueue(0, text) }
  for text in ["ping1", "ping2"] { _ = link.enqueue(1, text) }
  expect link.enqueue(2, "4C") == :queued
  expect link.stats(0).dropped == Tally { messages: 1, bytes: 1 }
  expect link.drain() == ["0:a", "0:b", "1:ping1", "1:ping2", "2:4C"]
}

test "each tiny arrival counts as a whole block toward its own queue" {
  var link = Scheduler.new([1, 1], 5)
  expect link.enqueue(0, sample(0, 128)) == :queued
  for _ in 0..3 { expect link.enqueue(1, "x") == :queued }
  expect link.enqueue(1, "x") == :dropped
  expect link.stats(0).dropped == Tally {}
}

test "a flood of tiny readings gives way to a ping" {
  var link = Scheduler.new([3, 1], 16_384), buffer = [u8(0); 40_000]
  for serial in 0..16_384 { _ = link.enqueue(1, u16(serial).le_bytes()) }
  expect link.enqueue(0, sample(0, 40_000)) == :queued
  expect link.stats(1).dropped == Tally { messages: 625, bytes: 1250 }
  expect link.stats(1).waiting == Tally { messages: 15_759, bytes: 31_518 }
  expect link.free_blocks() == 0

  // It's the newest readings that went.
  var readings = List<u16>()
  while link.dequeue(edit buffer) is some(sent) {
    if sent.queue == 1 { readings.push(buffer.load_le16(0)) }
  }

  expect readings == List.filled_by(15_759, serial => u16(serial))
}

test "a huge arrival can't push out shorter queues" {
  var link = Scheduler.new([1, 1], 4)
  _ = link.enqueue(0, "4C")
  expect link.enqueue(1, sample(0, 256)) == :dropped
  expect link.drain() == ["0:4C"]
}

test "an arrival that ties with the longest queue is the one that's dropped" {
  var link = Scheduler.new([1, 1], 1)
  _ = link.enqueue(1, "abc")
  expect link.enqueue(0, "xyz") == :dropped
  expect link.enqueue(0, "xy") == :dropped
  expect link.drain() == ["1:abc"]
}

test "an arrival that ties in blocks is dropped, however few bytes its queue has" {
  var link = Scheduler.new([1, 1], 5)
  expect link.enqueue(0, sample(0, 192)) == :queued
  for _ in 0..2 { expect link.enqueue(1, "x") == :queued }
  expect link.enqueue(1, "x") == :dropped
  expect link.stats(0).dropped == Tally {}
}

test "of other queues that tie in blocks, the one with the highest number loses" {
  var link = Scheduler.new([1, 1, 1], 4)
  for (queue, size) in [(0, 128), (1, 1), (1, 2), (2, 64)] {
    expect link.enqueue(queue, sample(0, size)) == :queued
  }

  expect link.stats(1).dropped == Tally { messages: 1, bytes: 2 }
  expect link.stats(0).dropped == Tally {} and link.free_blocks() == 0
}

test "one arrival can take room from several queues" {
  var link = Scheduler.new([1, 1, 1], 10)
  for serial in 0..10 { _ = link.enqueue(serial % 2, sample(serial, 64)) }
  expect link.enqueue(2, sample(10, 129)) == :queued
  expect link.stats(0).dropped.messages == 1 and link.stats(1).dropped.messages == 2
}

test "other queues can lose messages to an arrival that's then dropped too" {
  var link = Scheduler.new([1, 1, 1], 8)
  for serial in 0..8 { _ = link.enqueue(serial / 4, sample(serial, 64)) }
  expect link.enqueue(2, sample(8, 192)) == :dropped
  expect link.stats(0).dropped.messages == 1 and link.stats(1).dropped.messages == 1
  expect link.free_blocks() == 2
}

test "a queue that has been sending is judged by what it holds now" {
  var link = Scheduler.new([1, 1, 1], 4), buffer = [u8(0); 192]
  _ = link.enqueue(0, sample(0, 192))
  _ = link.enqueue(0, "p")
  _ = link.dequeue(edit buffer)
  for text in ["b1", "b2", "b3"] { _ = link.enqueue(1, text) }
  expect link.enqueue(2, "c") == :queued
  expect link.drain() == ["0:p", "1:b1", "1:b2", "2:c"]
}

test "a message that held up the link can be dropped, and the link then moves again" {
  var link = Scheduler.new([1, 1], 4), buffer = [u8(0); 64]
  for (queue, size) in [(0, 192), (1, 10)] {
    expect link.enqueue(queue, sample(0, size)) == :queued
    expect link.dequeue(edit buffer) fails BufferTooSmall { needed: 192 }
  }

  expect link.enqueue(1, sample(0, 20)) == :queued
  expect link.stats(0).dropped == Tally { messages: 1, bytes: 192 }
  for size in [10, 20] { expect link.dequeue(edit buffer) == Sent { queue: 1, size } }
}

test "a message that's over an equal share of the store is dropped, whatever its weight" {
  (size, arrival, kept, free) =
    each((32_000, Arrival.dropped, [500, 500], 24), (21_824, Arrival.queued, [342, 341], 0))
  var link = Scheduler.new([100, 1, 1], 1024)
  for serial in 0..1024 { _ = link.enqueue(1 + serial % 2, sample(serial, 64)) }
  expect link.enqueue(0, sample(0, size)) == arrival
  expect [link.stats(1).waiting.messages, link.stats(2).waiting.messages] == kept
  expect link.free_blocks() == free
}

test "the time starts at 0, and may stay the same but can't go back" {
  var link = Scheduler.new([1], 8)
  expect link.set_time(-1) fails TimeWentBack { from: 0, to: -1 }
  for now in [0, 7, 7] { link.set_time(now) }
  expect link.set_time(5) fails TimeWentBack { from: 7, to: 5 }
  expect link.set_time(6) fails TimeWentBack { from: 7, to: 6 }

  link.set_time(Int.max_value())
  expect link.set_time(Int.min_value()) fails TimeWentBack { .. }
}

test "with no age limits, setting the time has no queue to visit" {
  link = Scheduler.new([1, 1], 8, age_limits: List<AgeLimit?>.filled(each(0..=2), none))
  expect link.limited_count == 0
  expect link.expired(1) == Tally {}
}

test "once the last age limit is taken away, setting the time has no queue to visit" {
  var link = Scheduler.new([1, 1], 8, age_limits: [5])
  for queue in 0..2 { link.set_age_limit(queue, 7) }
  expect link.limited_count == 2
  for queue in [0, 0, 1] { link.set_age_limit(queue, none) }
  expect link.limited_count == 0
}

test "a program that never sets the time doesn't touch the memory for times" {
  var link = Scheduler.new([1, 1], 8)
  for queue in [0, 1, 0] { _ = link.enqueue(queue, "4C") }
  expect not store.has_written_times(link.store)

  link.set_time(1)
  _ = link.enqueue(1, "5C")
  expect store.has_written_times(link.store)
}

expect AgeLimit.of(0) is none and AgeLimit.of(1) == 1

test "each failure says what was wrong" {
  expect "{Refused.unknown_queue(7)}" == "there's no queue 7"
  expect "{Refused.empty}" == "a message can't be empty"
  expect "{Refused.larger_than_store(99)}" == "a message of 99 bytes is larger than the whole store"
  over_limit = Refused.larger_than_limit(1001, 1000)
  expect "{over_limit}" == "a message of 1001 bytes is larger than the limit of 1000"
  expect "{Refused.count_is_full}" == "the queue has accepted too many bytes to count this message"
  too_small = BufferTooSmall { needed: 5 }
  expect "{too_small}" == "the next message needs a buffer of 5 bytes"
  went_back = TimeWentBack { from: 7, to: 5 }
  expect "{went_back}" == "the time can't go back from 7 to 5"
  expect "{LimitRefused.unknown_queue(2)}" == "there's no queue 2"
  expect "{LimitRefused.unknown_queue(-1)}" == "there's no queue -1"
  expect "{LimitRefused.under_one(0)}" == "an age limit has to be 1 or more, and 0 isn't"
}

// These let test/pair.tests and test/generated.tests reach the store.
pub type PageShift = pages.PageShift

pub fn use_pages(edit link: Scheduler, block_count: BlockCount, shift: PageShift) {
  link.store = Store.with_pages(block_count, link.queue_count(), shift, has_limits: false)
}

pub fn blocks_per_page(link: Scheduler) -> Int { link.store.pages.blocks_each() }

pub fn owns_each_block_once(link: Scheduler) -> Bool {
  store.owns_each_block_once(link.store, link.queues.map(queue => queue.chain), link.lone.size)
}
