import random
import ./test/helpers { sample }
import ./test/model { Message, Model }
import ./pages { PageShift }

// Sends everything that's waiting, and returns it as "queue:text" in the order that it went.
fn Scheduler.drain(edit self) -> List<Text> {
  var buffer = [u8(0); 1024], lines = List<Text>()
  loop {
    sent = @dequeue(edit buffer) else return lines
    lines.push("{sent.queue}:{buffer[..sent.size].utf8_lossy()}")
  }
}

test "queues take turns by weight, and each keeps its order" {
  var link = Scheduler.new([1, 2], 16, quantum: 2)
  for text in ["a1", "a2", "a3"] { expect link.enqueue(0, text) == :queued }
  for text in ["b1", "b2", "b3", "b4"] { expect link.enqueue(1, text) == :queued }
  expect link.drain() == ["0:a1", "1:b1", "1:b2", "0:a2", "1:b3", "1:b4", "0:a3"]
  expect link.free_blocks() == 16
}

test "a refused message isn't counted, and costs nobody anything" {
  var link = Scheduler.new([1], 2)
  _ = link.enqueue(0, "kept")
  expect link.enqueue(1, "x") fails :unknown_queue(1)
  expect link.enqueue(-1, "x") fails :unknown_queue(-1)
  expect link.enqueue(0, "") fails :empty
  expect link.enqueue(0, sample(0, 129)) fails :larger_than_store(129)
  expect link.stats(0).accepted == Tally { messages: 1, bytes: 4 }
  expect link.drain() == ["0:kept"]
}

// Stands in for the billions of dropped arrivals that slow/counts.stet really offers.
fn Scheduler.count_as_dropped(edit self, queue: Int, bytes: Size, times: Int) {
  for _ in 0..times {
    @queues[queue].accepted.add(bytes)
    @losses.add_drop(queue, bytes)
  }
}

test "a queue that can't count any more bytes refuses them, and the link carries on" {
  var link = Scheduler.new([1, 1], 4)
  link.count_as_dropped(0, (1 << 56) - 1, 128)
  expect link.stats(0).accepted.bytes == Int.max_value() - 127

  expect link.enqueue(1, "4C") == :queued
  expect link.enqueue(0, sample(0, 128)) fails :count_is_full
  expect link.enqueue(0, "a".repeat(127)) == :queued
  expect link.enqueue(0, "x") fails :count_is_full
  expect link.stats(0).accepted == Tally { messages: 129, bytes: Int.max_value() }

  expect link.enqueue(1, "5C") == :queued
  expect link.drain() == ["1:4C", "1:5C", "0:" + "a".repeat(127)]
}

test "a message that's over the limit is refused, and one of exactly the limit is sent" {
  var link = Scheduler.new([1, 1], 64, size_limit: 1000), buffer = [u8(0); 1000]
  expect link.enqueue(0, sample(0, 1001)) fails :larger_than_limit(1001, 1000)
  expect link.enqueue(0, sample(1, 1000)) == :queued
  expect link.enqueue(1, "4.02 C") == :queued
  expect link.dequeue(edit buffer) == Sent { queue: 1, size: 6 }
  expect link.dequeue(edit buffer) == Sent { queue: 0, size: 1000 }
  expect link.dequeue(edit buffer) is none
  expect link.stats(0).accepted == Tally { messages: 1, bytes: 1000 }
  expect link.stats(0).dropped == Tally {}
}

test "a refusal gives the first reason that applies" {
  var link = Scheduler.new([1], 2, size_limit: 100)
  expect link.enqueue(1, sample(0, 101)) fails :unknown_queue(1)
  expect link.enqueue(0, "") fails :empty
  expect link.enqueue(0, sample(0, 129)) fails :larger_than_store(129)
  expect link.enqueue(0, sample(0, 128)) fails :larger_than_limit(128, 100)
  counts = link.stats(0)
  expect [counts.accepted, counts.sent, counts.waiting, counts.dropped].all(it => it == Tally {})
  expect link.free_blocks() == 2

  link.count_as_dropped(0, (1 << 56) - 1, 128)
  expect link.enqueue(0, "x") == :queued
  link.count_as_dropped(0, 100, 1)
  expect link.enqueue(0, sample(0, 101)) fails :larger_than_limit(101, 100)
  expect link.enqueue(0, sample(0, 100)) fails :count_is_full
}

test "a limit may exceed the store, and a buffer that's too small still fails" {
  var link = Scheduler.new([1], 2, size_limit: each(1000, 1 << 32, Int.max_value()))
  var buffer = [u8(0); 128]
  expect link.enqueue(0, sample(0, 129)) fails :larger_than_store(129)
  expect link.enqueue(0, sample(0, 128)) == :queued
  expect link.dequeue(edit buffer[..127]) fails BufferTooSmall { needed: 128 }
  expect link.dequeue(edit buffer) == Sent { queue: 0, size: 128 }
}

expect SizeLimit.of(0) is none and SizeLimit.of(1) == 1

test "a scheduler with no queues has nothing to send" {
  var link = Scheduler.new([], 1)
  expect link.enqueue(0, "x") fails :unknown_queue(0)
  expect link.drain() == []
}

test "a message can fill the whole store" {
  var link = Scheduler.new([1], 2), buffer = [u8(0); 128]
  expect link.enqueue(0, sample(0, 128)) == :queued
  expect link.enqueue(0, "x") == :dropped
  expect link.dequeue(edit buffer) == Sent { queue: 0, size: 128 }
  expect buffer[..] == sample(0, 128)

  counts = link.stats(0)
  expect counts.accepted == Tally { messages: 2, bytes: 129 }
  expect counts.sent == Tally { messages: 1, bytes: 128 }
  expect counts.dropped == Tally { messages: 1, bytes: 1 }
  expect counts.waiting == Tally {}
}

test "a buffer that's too small loses neither the message nor its turn" {
  var link = Scheduler.new([1, 1], 4), small = [u8(0); 4]
  _ = link.enqueue(0, "sonar")
  _ = link.enqueue(1, "4C")
  expect link.dequeue(edit small) fails BufferTooSmall { needed: 5 }
  expect link.drain() == ["0:sonar", "1:4C"]
}

test "a message that's alone keeps the turn only once a dequeue has chosen it" {
  is_chosen = each(false, true)
  var link = Scheduler.new([1, 1], 4, quantum: 2), small = [u8(0); 4]
  _ = link.enqueue(0, "sonar")
  if is_chosen {
    expect link.dequeue(edit small) fails BufferTooSmall { needed: 5 }
  }

  expect link.stats(0).waiting == Tally { messages: 1, bytes: 5 } and link.free_blocks() == 3
  _ = link.enqueue(1, "4C")
  expect link.drain() == if is_chosen { ["0:sonar", "1:4C"] } else { ["1:4C", "0:sonar"] }
}

test "the rest of the buffer is left alone" {
  var link = Scheduler.new([1], 1), buffer = [u8('.'); 6]
  _ = link.enqueue(0, "secret")
  _ = link.drain()
  _ = link.enqueue(0, "4C")
  _ = link.dequeue(edit buffer)
  expect buffer[..].utf8_lossy() == "4C...."
}

test "a full store costs the queue with the most blocks its newest message" {
  var link = Scheduler.new([1, 1, 1], 5)
  for text in ["a", "b", "c"] { _ = link.enqueue(0, text) }
  for text in ["ping1", "ping2"] { _ = link.enqueue(1, text) }
  expect link.enqueue(2, "4C") == :queued
  expect link.stats(0).dropped == Tally { messages: 1, bytes: 1 }
  expect link.drain() == ["0:a", "0:b", "1:ping1", "1:ping2", "2:4C"]
}

test "each tiny arrival counts as a whole block toward its own queue" {
  var link = Scheduler.new([1, 1], 5)
  expect link.enqueue(0, sample(0, 128)) == :queued
  for _ in 0..3 { expect link.enqueue(1, "x") == :queued }
  expect link.enqueue(1, "x") == :dropped
  expect link.stats(0).dropped == Tally {}
}

test "a flood of tiny readings gives way to a ping" {
  var link = Scheduler.new([3, 1], 16_384), buffer = [u8(0); 40_000]
  for serial in 0..16_384 { _ = link.enqueue(1, u16(serial).le_bytes()) }
  expect link.enqueue(0, sample(0, 40_000)) == :queued
  expect link.stats(1).dropped == Tally { messages: 625, bytes: 1250 }
  expect link.stats(1).waiting == Tally { messages: 15_759, bytes: 31_518 }
  expect link.free_blocks() == 0

  // It's the newest readings that went.
  var readings = List<u16>()
  while link.dequeue(edit buffer) is some(sent) {
    if sent.queue == 1 { readings.push(buffer.load_le16(0)) }
  }

  expect readings == List.filled_by(15_759, serial => u16(serial))
}

test "a huge arrival can't push out shorter queues" {
  var link = Scheduler.new([1, 1], 4)
  _ = link.enqueue(0, "4C")
  expect link.enqueue(1, sample(0, 256)) == :dropped
  expect link.drain() == ["0:4C"]
}

test "an arrival that ties with the longest queue is the one that's dropped" {
  var link = Scheduler.new([1, 1], 1)
  _ = link.enqueue(1, "abc")
  expect link.enqueue(0, "xyz") == :dropped
  expect link.enqueue(0, "xy") == :dropped
  expect link.drain() == ["1:abc"]
}

test "an arrival that ties in blocks is dropped, however few bytes its queue has" {
  var link = Scheduler.new([1, 1], 5)
  expect link.enqueue(0, sample(0, 192)) == :queued
  for _ in 0..2 { expect link.enqueue(1, "x") == :queued }
  expect link.enqueue(1, "x") == :dropped
  expect link.stats(0).dropped == Tally {}
}

test "of other queues that tie in blocks, the one with the highest number loses" {
  var link = Scheduler.new([1, 1, 1], 4)
  for (queue, size) in [(0, 128), (1, 1), (1, 2), (2, 64)] {
    expect link.enqueue(queue, sample(0, size)) == :queued
  }

  expect link.stats(1).dropped == Tally { messages: 1, bytes: 2 }
  expect link.stats(0).dropped == Tally {} and link.free_blocks() == 0
}

test "one arrival can take room from several queues" {
  var link = Scheduler.new([1, 1, 1], 10)
  for serial in 0..10 { _ = link.enqueue(serial % 2, sample(serial, 64)) }
  expect link.enqueue(2, sample(10, 129)) == :queued
  expect link.stats(0).dropped.messages == 1 and link.stats(1).dropped.messages == 2
}

test "other queues can lose messages to an arrival that's then dropped too" {
  var link = Scheduler.new([1, 1, 1], 8)
  for serial in 0..8 { _ = link.enqueue(serial / 4, sample(serial, 64)) }
  expect link.enqueue(2, sample(8, 192)) == :dropped
  expect link.stats(0).dropped.messages == 1 and link.stats(1).dropped.messages == 1
  expect link.free_blocks() == 2
}

test "a queue that has been sending is judged by what it holds now" {
  var link = Scheduler.new([1, 1, 1], 4), buffer = [u8(0); 192]
  _ = link.enqueue(0, sample(0, 192))
  _ = link.enqueue(0, "p")
  _ = link.dequeue(edit buffer)
  for text in ["b1", "b2", "b3"] { _ = link.enqueue(1, text) }
  expect link.enqueue(2, "c") == :queued
  expect link.drain() == ["0:p", "1:b1", "1:b2", "2:c"]
}

test "a message that held up the link can be dropped, and the link then moves again" {
  var link = Scheduler.new([1, 1], 4), buffer = [u8(0); 64]
  for (queue, size) in [(0, 192), (1, 10)] {
    expect link.enqueue(queue, sample(0, size)) == :queued
    expect link.dequeue(edit buffer) fails BufferTooSmall { needed: 192 }
  }

  expect link.enqueue(1, sample(0, 20)) == :queued
  expect link.stats(0).dropped == Tally { messages: 1, bytes: 192 }
  for size in [10, 20] { expect link.dequeue(edit buffer) == Sent { queue: 1, size } }
}

test "a message that's over an equal share of the store is dropped, whatever its weight" {
  (size, arrival, kept, free) =
    each((32_000, Arrival.dropped, [500, 500], 24), (21_824, Arrival.queued, [342, 341], 0))
  var link = Scheduler.new([100, 1, 1], 1024)
  for serial in 0..1024 { _ = link.enqueue(1 + serial % 2, sample(serial, 64)) }
  expect link.enqueue(0, sample(0, size)) == arrival
  expect [link.stats(1).waiting.messages, link.stats(2).waiting.messages] == kept
  expect link.free_blocks() == free
}

test "the time starts at 0, and may stay the same but can't go back" {
  var link = Scheduler.new([1], 8)
  expect link.set_time(-1) fails TimeWentBack { from: 0, to: -1 }
  for now in [0, 7, 7] { link.set_time(now) }
  expect link.set_time(5) fails TimeWentBack { from: 7, to: 5 }
  expect link.set_time(6) fails TimeWentBack { from: 7, to: 6 }

  link.set_time(Int.max_value())
  expect link.set_time(Int.min_value()) fails TimeWentBack { .. }
}

test "with no age limits, setting the time has no queue to visit" {
  link = Scheduler.new([1, 1], 8, age_limits: List<AgeLimit?>.filled(each(0..=2), none))
  expect link.limited_count == 0
  expect link.expired(1) == Tally {}
}

test "once the last age limit is taken away, setting the time has no queue to visit" {
  var link = Scheduler.new([1, 1], 8, age_limits: [5])
  for queue in 0..2 { link.set_age_limit(queue, 7) }
  expect link.limited_count == 2
  for queue in [0, 0, 1] { link.set_age_limit(queue, none) }
  expect link.limited_count == 0
}

test "a program that never sets the time doesn't touch the memory for times" {
  var link = Scheduler.new([1, 1], 8)
  for queue in [0, 1, 0] { _ = link.enqueue(queue, "4C") }
  expect not store.has_written_times(link.store)

  link.set_time(1)
  _ = link.enqueue(1, "5C")
  expect store.has_written_times(link.store)
}

expect AgeLimit.of(0) is none and AgeLimit.of(1) == 1

// The real scheduler and the model side by side, with counts of what went in and came out.
type Pair {
  link: Scheduler,
  model: Model,
  offered: List<Tally>,
  received: List<Tally>,
  serial: Int = 0,
}

fn Pair.new(
  weights: [Weight],
  blocks: BlockCount,
  quantum: Quantum,
  size_limit: SizeLimit? = none,
  age_limits: [AgeLimit?] = [],
) -> Pair {
  ages = age_limits.map(limit => limit.map(age => Int(age)))
  Pair {
    link: Scheduler.new(weights, blocks, quantum, size_limit, age_limits),
    model: Model.new(weights.map(weight => Int(weight)), blocks, quantum, size_limit, ages),
    offered: weights.map(_ => Tally {}),
    received: weights.map(_ => Tally {}),
  }
}

// A small store would have pages of one block, so this lets a test choose their size.
fn Pair.paged(
  weights: [Weight],
  blocks: BlockCount,
  quantum: Quantum,
  shift: PageShift,
  age_limits: [AgeLimit?] = [],
) -> Pair {
  var pair = Pair.new(weights, blocks, quantum, age_limits: age_limits)
  pair.link.store = Store.with_pages(blocks, weights.size, shift, has_limits: false)
  pair
}

fn Pair.enqueue(edit self, queue: Int, size: Int) {
  @serial += 1
  message = sample(@serial, size)
  if @model.is_over_limit(message) {
    expect @link.enqueue(queue, message) fails :larger_than_limit(_, _)
    return
  }

  @offered[queue].messages += 1
  @offered[queue].bytes += size
  expect (@link.enqueue(queue, message) == :queued) == @model.enqueue(queue, message)
}

// Offers a buffer of this size, and checks that nothing but the message is written to it.
fn Pair.dequeue(edit self, room: Int, is_dated: Bool = false) {
  var buffer = List.filled(room, u8(255))
  needed = @model.choose().map(queue => @model.waiting[queue][0].bytes.size) else 0
  if needed > room {
    reported = {
      if is_dated { _ = @link.dequeue_dated(edit buffer) } else { _ = @link.dequeue(edit buffer) }
      0
    } catch e {
      e.needed
    }

    expect reported == needed
    expect buffer == List.filled(room, u8(255))
    return
  }

  expected = @model.dequeue()
  if is_dated {
    sent = @link.dequeue_dated(edit buffer)
    expect sent.map(it => (it.queue, copy buffer[..it.size], it.age)) == expected
  } else {
    sent = @link.dequeue(edit buffer)
    expect sent.map(it => (it.queue, copy buffer[..it.size])) == expected.map(it => (it.0, it.1))
  }

  expect buffer[needed..] == List.filled(room - needed, u8(255))
  if expected is some((queue, bytes, _)) {
    @received[queue].messages += 1
    @received[queue].bytes += bytes.size
  }
}

fn Pair.set_time(edit self, now: Int) {
  if @model.set_time(now) {
    @link.set_time(now)
  } else {
    expect @link.set_time(now) fails TimeWentBack { .. }
  }
}

fn Pair.set_age_limit(edit self, queue: Int, limit: Int?) {
  is_changed = {
    @link.set_age_limit(queue, limit)
    true
  } catch _ {
    false
  }

  expect is_changed == @model.set_age_limit(queue, limit)
}

fn tally_of(messages: [Message]) -> Tally {
  Tally { messages: messages.size, bytes: messages.sum(message => message.bytes.size) }
}

// Checks the counts against the model, and that each block is free or in one waiting message.
fn Pair.audit(self) {
  for number in 0..@link.queue_count() {
    counts = @link.stats(number)
    expect counts.accepted == @offered[number]
    expect counts.sent == @received[number]
    expect counts.waiting == tally_of(@model.waiting[number])
    expect counts.dropped == tally_of(@model.dropped[number])
    expect @link.expired(number) == tally_of(@model.expired[number])
  }

  expect @link.free_blocks() == @model.free_blocks()
  chains = @link.queues.map(queue => queue.chain)
  expect store.owns_each_block_once(@link.store, chains, @link.lone.size)
}

type Small = Int where 1 <= it <= 8
type Step = enqueue(u8, u8) | dequeue | dequeue_into(u8)

// Any of those steps, dated or not, or one that has to do with age.
type TimedStep = plain(Step) | dated(Step) | wait(Small) | set_age_limit(u8, Small?)

fn Pair.play(edit self, step: Step, is_dated: Bool = false) {
  match step {
    :enqueue(queue, size) => @enqueue(queue % 3, Int(size) + 1)
    :dequeue => @dequeue(512, is_dated)
    :dequeue_into(room) => @dequeue(room, is_dated)
  }
}

test "it agrees with the model" (
  weights: [Small; 3],
  quantum: u8,
  spare: Small,
  shift: PageShift,
  steps: [Step],
) {
  var pair = Pair.paged([weights[0], weights[1], weights[2]], 3 + spare, Int(quantum) + 1, shift)
  for step in steps {
    pair.play(step)
    pair.audit()
  }
}

test "with a limit, it agrees with the model and a buffer of that size is enough" (seed: u32) {
  var rng = random.new(seed)
  limit = 1 + rng.below(1 << rng.below(9))
  var pair = Pair.new([1, 2, 3], rng.between(8, 20), 1 << rng.below(10), limit)
  for _ in 0..200 {
    if rng.chance(0.75) {
      pair.enqueue(
        rng.below(3),
        if rng.chance(0.3) { limit + rng.below(2) } else { 1 + rng.below(2 * limit) },
      )
    } else {
      expect pair.model.waiting.all(
        messages => messages.all(message => message.bytes.size <= limit)
      )
      pair.dequeue(limit)
    }
  }

  pair.audit()
}

// Generated lists are short, so this one runs for longer, through spells of overload and of quiet.
test "it agrees with the model over a long run" (seed: u32, shift: PageShift) {
  var rng = random.new(seed)
  weights = List<Weight>.filled_by(1 + rng.below(13), _ => 1 + rng.below(5))
  var pair = Pair.paged(weights, 8 + rng.below(40), 1 << rng.below(10), shift)
  for spell in 0..6 {
    for _ in 0..100 {
      if rng.chance(if spell % 2 == 0 { 0.8 } else { 0.3 }) {
        pair.enqueue(rng.below(weights.size), 1 + rng.below(1 << rng.below(10)))
      } else {
        pair.dequeue(if rng.chance(0.9) { 512 } else { rng.below(64) })
      }
    }

    pair.audit()
  }
}

// Mostly readings, with packets, pings and a few messages of over 64 KiB. Each spell has its own
// pace, so the store is by turns empty, holding a message or two, and overflowing.
test "it agrees with the model on a dive with large messages" (seed: u32, shift: PageShift) {
  set_time_limit(120s)
  var rng = random.new(seed)
  weights = List<Weight>.filled_by(1 + rng.below(6), _ => 1 + rng.below(8))
  var pair = Pair.paged(weights, 1100 + rng.below(2000), 256, shift)
  for offer_chance in [0.3, 0.9, 0.5, 0.1, 0.45] {
    for _ in 0..40 {
      if rng.chance(offer_chance) {
        largest = [64, 64, 64, 1500, 1500, 9000, 70_000][rng.below(7)]
        pair.enqueue(rng.below(weights.size), rng.between(largest / 8, largest))
      } else {
        pair.dequeue(if rng.chance(0.9) { 70_000 } else { rng.below(1500) })
      }
    }

    pair.audit()
  }
}

// Overfills the store twice, with messages of up to a queue's share of it, and drains it after
// each.
fn Pair.flood_and_drain(edit self, edit rng: random.Rng) {
  queue_count = @link.queue_count()
  largest = 64 * @model.block_count / queue_count
  for _ in 0..2 {
    for _ in 0..8 * queue_count + 40 {
      if rng.chance(0.85) {
        @enqueue(rng.below(queue_count), 1 + rng.below(if rng.chance(0.3) { 64 } else { largest }))
      } else {
        @dequeue(if rng.chance(0.9) { largest } else { rng.below(64) })
      }
    }

    @audit()
    while @model.choose() is not none { @dequeue(largest) }
    @audit()
  }

  expect @model.dropped.any(lost => not lost.is_empty())
}

test "with the store that it makes for itself, it agrees with the model on every size of page" {
  set_time_limit(120s)
  (queue_count, shift) = (each(1, 3, 14), each(0..=6))

  // This is the smallest store that gets such pages, so it has the fewest blocks to spare.
  block_count = queue_count * max(16 * ((1 << shift) - 1), 2)
  var rng = random.new(u32(block_count))
  var pair = Pair.new(List<Weight>.filled_by(queue_count, _ => 1 + rng.below(8)), block_count, 256)
  expect pair.link.store.pages.blocks_each() == 1 << shift
  pair.flood_and_drain(edit rng)
}

test "it agrees with the model on dozens or hundreds of queues" (seed: u32) {
  set_time_limit(120s)
  var rng = random.new(seed)
  queue_count = if rng.chance(0.8) { rng.between(14, 70) } else { rng.between(250, 300) }
  weights = List<Weight>.filled_by(queue_count, _ => 1 + rng.below(8))
  var pair = Pair.new(weights, queue_count * rng.between(1, 50), 1 << rng.below(10))
  pair.flood_and_drain(edit rng)
}

test "with age limits, it agrees with the model" (
  age_limits: [Small?; 3],
  quantum: u8,
  spare: Small,
  shift: PageShift,
  steps: [TimedStep],
) {
  limits = List<AgeLimit?>.filled_by(3, queue => AgeLimit.of(try age_limits[queue]))
  var pair = Pair.paged([1, 2, 3], 3 + spare, Int(quantum) + 1, shift, limits)
  for step in steps {
    match step {
      :plain(call) => pair.play(call)
      :dated(call) => pair.play(call, is_dated: true)
      :wait(time) => pair.set_time(pair.model.now + time)
      :set_age_limit(queue, limit) => pair.set_age_limit(queue % 3, limit)
    }

    pair.audit()
  }
}

// Most queues get a limit, and the list may stop short of the last ones.
fn draw_age_limits(edit rng: random.Rng, queue_count: Size) -> List<AgeLimit?> {
  List<AgeLimit?>.filled_by(queue_count - rng.below(2), _ => {
    if rng.chance(0.8) { AgeLimit.of(1 + rng.below(1 << rng.below(8))) } else { none }
  })
}

// The link by turns keeps up, falls behind and is down. The clock mostly creeps, but may also
// stand still, go back or jump. A test that calls this runs with fixed age limits, and again with
// ones that keep changing, some of them to a bad number or for an unknown queue.
fn Pair.dive_by_the_clock(edit self, edit rng: random.Rng, size_limits: [Int]) {
  do_limits_change = each(false, true)
  for offer_chance in [0.3, 0.8, 1.0, 0.5] {
    for _ in 0..80 {
      if do_limits_change and rng.chance(0.1) {
        limit = if rng.chance(0.8) { rng.between(-1, 1 << rng.below(8)) } else { none }
        @set_age_limit(rng.between(-1, @link.queue_count()), limit)
        @audit()
      }

      largest = size_limits[rng.below(size_limits.size)]
      if rng.chance(0.25) {
        @set_time(@model.now + rng.between(-1, if rng.chance(0.05) { 60 } else { 3 }))
      } else if rng.chance(offer_chance) {
        @enqueue(rng.below(@link.queue_count()), rng.between(largest / 8, largest))
      } else {
        room = if rng.chance(0.8) { size_limits[size_limits.size - 1] } else { rng.below(largest) }
        @dequeue(room, is_dated: rng.chance(0.8))
      }
    }

    @audit()
  }

  @set_time(Int.max_value())
  @audit()
}

test "with age limits, it agrees with the model over a long run" (seed: u32, shift: PageShift) {
  set_time_limit(120s)
  var rng = random.new(seed)
  weights = List<Weight>.filled_by(1 + rng.below(1 << rng.between(1, 6)), _ => 1 + rng.below(5))
  age_limits = draw_age_limits(edit rng, weights.size)
  var pair = Pair.paged(weights, 8 + rng.below(80), 1 << rng.below(10), shift, age_limits)
  pair.set_time([0, (1 << 32) - 50, Int.max_value() - 20_000][rng.below(3)])
  pair.dive_by_the_clock(edit rng, [8, 64, 64, 200, 512])
}

test "made with no age limits, it agrees with the model once it's given some" (seed: u32) {
  set_time_limit(120s)
  var rng = random.new(seed)
  weights = List<Weight>.filled_by(1 + rng.below(6), _ => 1 + rng.below(5))
  var pair = Pair.new(weights, 8 + rng.below(200), 1 << rng.below(10))
  for _ in 0..rng.below(20) { pair.enqueue(rng.below(weights.size), 1 + rng.below(512)) }
  pair.dive_by_the_clock(edit rng, [8, 64, 64, 200, 512])
}

test "with age limits, it agrees with the model on large messages" (seed: u32, shift: PageShift) {
  set_time_limit(120s)
  var rng = random.new(seed)
  weights = List<Weight>.filled_by(1 + rng.below(6), _ => 1 + rng.below(8))
  age_limits = draw_age_limits(edit rng, weights.size)
  var pair = Pair.paged(weights, 1100 + rng.below(2000), 256, shift, age_limits)
  pair.dive_by_the_clock(edit rng, [64, 64, 64, 1500, 1500, 9000, 70_000])
}

test "each failure says what was wrong" {
  expect "{Refused.unknown_queue(7)}" == "there's no queue 7"
  expect "{Refused.empty}" == "a message can't be empty"
  expect "{Refused.larger_than_store(99)}" == "a message of 99 bytes is larger than the whole store"
  over_limit = Refused.larger_than_limit(1001, 1000)
  expect "{over_limit}" == "a message of 1001 bytes is larger than the limit of 1000"
  expect "{Refused.count_is_full}" == "the queue has accepted too many bytes to count this message"
  too_small = BufferTooSmall { needed: 5 }
  expect "{too_small}" == "the next message needs a buffer of 5 bytes"
  went_back = TimeWentBack { from: 7, to: 5 }
  expect "{went_back}" == "the time can't go back from 7 to 5"
  expect "{LimitRefused.unknown_queue(2)}" == "there's no queue 2"
  expect "{LimitRefused.unknown_queue(-1)}" == "there's no queue -1"
  expect "{LimitRefused.under_one(0)}" == "an age limit has to be 1 or more, and 0 isn't"
}
